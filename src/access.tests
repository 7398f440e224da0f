import calls { Edit }
import test_tabs { css }
import server/access_test { Customer }
import server/scenarios { TestClient, anonymous, wait }
import server/two_worlds
import ../share/scope { Scope }
import ./account
import ./answers
import ./companies
import ./company_scores
import ./comparison
import ./helpers {
  answer, company_called, first_answer, follow_ups_sent_to, give_to, id_of, joined, joined_with_id,
  open_round, play_round, put_off_for, rename_to, signed_in,
}
import ./main { play }
import ./notes
import ./people
import ./put_offs
import ./roles { Role }
import ./rounds
import ./sample { firm_with_companies }

// This fails if a client can see or change what's another's, or use what's only for managers. It
// finds each export by itself.
test "each route keeps users apart" with scenarios {
  set_time_limit(5m)
  access_test.run(play_with_open_round, set_up_users, [:shared("/_calls/reset/*")])
}

// These play a scene twice, changing only a secret, and fail if any route then sends an outsider
// something different.
test "a client can't tell whether another has answered, or what they said" with scenarios {
  set_time_limit(5m)
  (is_closed, company) = (each(false, true), each("", "Acme"))
  two_worlds.run(play, worlds => {
    admin = signed_in("admin")
    (ann, bo) = (joined("ann", company: company), joined("bo", company: company))
    round = open_round(admin, "Q1")
    answer(bo, round, 8)
    _ = worlds.secretly(
      owner: ann,
      outsiders: [bo, anonymous()],
      () => ann.post_call(first_answer(round, 3, "Too slow")),
    )
    if is_closed { admin.send(Server.rounds.close(round)) }
  })
}

test "a client can't tell that there's a note about them" with scenarios {
  set_time_limit(5m)
  (has_round, is_closed) = each((false, false), (true, false), (true, true))
  two_worlds.run(play, worlds => {
    (admin, (ann, ann_id)) = (signed_in("admin"), joined_with_id("ann"))
    if has_round { answer(ann, open_round(admin, "Q1"), 3) }
    if is_closed { admin.send(Server.rounds.close(1)) }
    _ = worlds.secretly(
      owner: admin,
      outsiders: [ann, anonymous()],
      () => admin.post_call(Server.notes.add(ann_id, "May leave us")),
    )
    try_putting_off([ann, anonymous()], ann_id)
  })
}

test "only managers can tell what a client's email address is" with scenarios {
  set_time_limit(5m)
  two_worlds.run(play, worlds => {
    (admin, (bo, bo_id)) = (signed_in("admin"), joined_with_id("bo"))
    _ = worlds.secretly_either(
      owner: admin,
      outsiders: [bo, anonymous()],
      () => admin.post_call(Server.people.invite("Ann", "", "ann@example.com", :client)),
      () => admin.post_call(Server.people.invite("Ann", "", "amy@example.com", :client)),
    )
    try_putting_off([bo, anonymous()], bo_id)
  })
}

test "a client can't tell who their company's account manager is" with scenarios {
  set_time_limit(5m)
  two_worlds.run(play, worlds => {
    (admin, (ann, ann_id)) = (signed_in("admin"), joined_with_id("ann", company: "Acme"))
    (acme, admin_id) = (company_called(admin, "Acme"), id_of(admin, "admin"))
    _ = worlds.secretly(
      owner: admin,
      outsiders: [ann, anonymous()],
      () => admin.post_call(Server.companies.assign(acme.id, Edit.of(none, some(admin_id)))),
    )
    try_putting_off([ann, anonymous()], ann_id)
  })
}

test "a client can't tell that a call was put off, whether it's theirs or another's"
    with scenarios {
  set_time_limit(5m)
  is_round_open = each(false, true)
  two_worlds.run(play, worlds => {
    (admin, (ann, ann_id), bo) = (signed_in("admin"), joined_with_id("ann"), joined("bo"))
    play_round(admin, "Q1", [("ann", 3)])
    if is_round_open { _ = open_round(admin, "Q2") }
    _ = worlds.secretly(
      owner: admin,
      outsiders: [ann, bo, anonymous()],
      () => admin.post_call(Server.put_offs.put_off(ann_id, 30)),
    )
    try_putting_off([ann, bo, anonymous()], ann_id)
  })
}

// `two_worlds` can't make up this call, which needs a client on the list and an allowed time.
fn try_putting_off(outsiders: [TestClient], client_id: Text) {
  for outsider in outsiders {
    _ = outsider.post_call(Server.put_offs.put_off(client_id, 7))
  }
}

test "a client is refused putting off and bringing back, and their history stays as it was"
    with scenarios {
  play(() => {
    (mia, ann) = (firm_with_companies(), signed_in("Ann"))
    (history, details) = (ann.send(Server.answers.mine()), ann.send(Server.account.me()))
    put_off_for(mia, "Ann", 30)
    for id in [id_of(mia, "Ann"), id_of(mia, "Cy")] {
      expect ann.post_call(Server.put_offs.put_off(id, 7)).status() == 403
      expect ann.post_call(Server.put_offs.bring_back(id)).status() == 403
    }

    expect follow_ups_sent_to(mia) == ("Cy Bo Gus", "Ann")
    expect ann.send(Server.answers.mine()) == history and ann.send(Server.account.me()) == details
  })
}

test "a client is refused everything about companies, and their history stays as it was"
    with scenarios, test_tabs {
  play(() => {
    (mia, ann) = (firm_with_companies(), signed_in("Ann"))
    (acme, mia_id) = (company_called(mia, "Acme"), id_of(mia, "Mia"))
    for reply in [
      ann.post_call(Server.companies.list()),
      ann.post_call(Server.companies.managers()),
      ann.post_call(Server.companies.namesake(acme.id, "Birch")),
      ann.post_call(Server.companies.rename(acme.id, none, Edit.of(acme.name, "Elm"))),
      ann.post_call(Server.companies.assign(acme.id, Edit.of(none, some(mia_id)))),
      ann.post_call(Server.company_scores.latest()),
      ann.post_call(Server.company_scores.of_company(acme.id)),
    ] {
      expect reply.status() == 403
    }

    for scope in [Scope.firm, :company(acme.id), :no_company, :manager(mia_id), :unassigned] {
      expect ann.post_call(Server.comparison.between(1, 2, scope: scope)).status() == 403
      expect ann.get("/by-company.csv?from=1&to=2&only={scope.code()}").status() == 403
    }

    tab = ann.open_tab("/")
    for address in ["/companies", "/companies/{acme.id}", "/compare?only={acme.id}"] {
      tab.visit(address)
      expect not tab.received_text().contains("Acme") and tab.count(css("table")) == 0
    }

    history = ann.send(Server.answers.mine())
    give_to(mia, "Acme", "Mia")
    rename_to(mia, "Acme", "Birch")
    expect ann.send(Server.answers.mine()) == history
  })
}

// List what a lower role may use after `except`, so that a route that's added later is refused too.
const only_for_admins = """
  /_calls/people/* except /_calls/people/list /_calls/people/invite /_calls/people/withdraw
  /_calls/people/send_new_link /_calls/people/set_disabled /_calls/people/changes_by_inviting
  """

fn play_with_open_round(scene: fn()) {
  play(() => {
    _ = open_round(signed_in("admin"), "Q1")
    scene()
  })
}

// This is called for each of two users, on one server. If the test can't make an export work, it
// prints a line to add here, and a release waits for that.
fn set_up_users(name: Str) -> Customer {
  user = joined(name, company: "{name} Ltd")
  (signed_out, admin) = (joined("old-{name}"), signed_in("admin"))
  expect signed_out.post("/_calls/sign_out", "").status() == 204
  (clerk, (leaver, leaver_id)) =
    (joined("clerk-{name}", :manager), joined_with_id("left-{name}", :manager))

  // The user can't be promoted once they've answered, so this tries the higher roles on another.
  (_, recruit_id) = joined_with_id("recruit-{name}")
  for role in [Role.admin, Role.manager] { admin.send(Server.people.set_role(recruit_id, role)) }

  give_to(admin, "{name} Ltd", "left-{name}")
  rename_to(admin, "{name} Ltd", "{name} and Co")

  wait(25h)  // Reminders go out at most once a day.
  _ = admin.send(Server.rounds.remind(1))
  answer(user, 1, 9, "A comment from {name}")
  Customer {
    people: [user],
    staff: [copy admin, copy clerk],  // They may see every user's data.
    staff_only: [
      "/_calls/clients/*", "/_calls/companies/*", "/_calls/company_scores/*",
      "/_calls/comparison/*", "/_calls/notes/*", "/_calls/overview/*", "/_calls/people/*",
      "/_calls/put_offs/*", "/_calls/results/*", "/_calls/rounds/*", "/answers.csv",
      "/by-company.csv",
    ],
    refused: [(signed_out, "/_calls/account/me"), (clerk, only_for_admins)],
    leavers: [(leaver, admin.new_call(Server.people.set_disabled(leaver_id, true)))],
  }
}
