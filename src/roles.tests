// Who can come to be a manager or an admin.
import tasks
import test_tabs
import server/scenarios { TestClient, anonymous, checkpoint, wait }
import ./account
import ./helpers {
  agreed_invitation, answer, first_answer, id_of, invite, joined, joined_with_id, mailed_code,
  open_round, signed_in,
}
import ./main { play }
import ./notes
import ./older_release
import ./page_helpers { cancel, question }
import ./people
import ./reset
import ./sample { firm_with_companies }

// Returns the role that they get in with, or none if the link doesn't work.
fn follow_link(name: Str, code: Str) -> Role? {
  reply = anonymous().post_call(Server.reset.set_password(code, "a-password"))
  if reply.body.contains("This link has been used or has expired.") { return none }
  signed_in(name).send(Server.account.me()).role
}

fn disabled_names(staff: TestClient) -> List<Text> {
  everyone = staff.send(Server.people.list())
  everyone.filter(it => it.standing is :disabled).map(it => Text(it.details.name))
}

// ## Removing an admin

test "an admin who is removed can't come back by an invitation" with scenarios {
  play(() => {
    (admin, (lee, lee_id)) = (signed_in("admin"), joined_with_id("lee", :admin))
    (x_code, y_code, z_code) =
      (invite(lee, "x", :admin), invite(lee, "y", :client), invite(lee, "z", :client))
    y_id = id_of(lee, "y")
    lee.send(Server.people.set_role(y_id, :manager))

    admin.send(
      each(Server.people.set_disabled(lee_id, true), Server.people.set_role(lee_id, :manager))
    )
    expect follow_link("x", x_code) is none and follow_link("y", y_code) is none
    expect disabled_names(admin).filter(name => name != "lee") == ["x", "y"]
    expect follow_link("z", z_code) == :client

    since = checkpoint()
    wait(11m)  // Nobody is mailed twice in ten minutes.
    for name in ["x", "y"] {
      anonymous().send(Server.reset.send_link("{name}@example.com"))
      wait(1m)
      expect since.outgoing_calls("MAIL {name}@example.com").is_empty()
    }

    expect lee.send(Server.people.set_disabled(y_id, false)) fails _
    admin.send(Server.people.set_disabled(y_id, false))
    admin.send(Server.people.send_new_link(y_id))
    expect follow_link("y", mailed_code("y", since)) == :manager
  })
}

test "an invitee who races an admin's removal has either got in before it, or is kept out"
    with scenarios {
  play(() => {
    (admin, (lee, lee_id)) = (signed_in("admin"), joined_with_id("lee", :admin))
    code = invite(lee, "x", :admin)
    simulate(only: [], () => {
      replies = tasks.map_index(3, i => match i {
        0 => anonymous().post_call(Server.reset.set_password(code, "a-password"))
        1 => lee.post_call(Server.people.invite("y", "", "y@example.com", :admin))
        else => admin.post_call(Server.people.set_disabled(lee_id, true))
      })

      expect disabled_names(admin).has("x") == (replies[0].status() != 200)
      expect disabled_names(admin).has("y") == (replies[1].status() == 200)
      expect not admin.send(Server.people.list()).any(it => it.standing is :invited)
    })
  })
}

test "the page names whoever would be disabled with an admin, and asks first"
    with scenarios, test_tabs {
  (name, choice, yes, named, disabled) = each(
    ("lee", "Disable", "Disable them all", "x (x@example.com), y (y@example.com)", "lee x y"),
    ("lee", "Make manager", "Yes, make manager", "x (x@example.com), y (y@example.com)", "x y"),
    ("x", "Make manager", "Yes, make manager", "x (x@example.com), y (y@example.com)", "x y"),
    ("x", "Make client", "Yes, make client", "y (y@example.com)", "y"),
    ("x", "Withdraw invitation", "Withdraw it", "y (y@example.com)", "y"),
  )

  play(() => {
    (admin, lee) = (signed_in("admin"), joined("lee", :admin))
    _ = (invite(lee, "x", :admin), invite(admin, "y", :manager), invite(lee, "z", :client))
    tab = admin.open_tab("/people")
    for reply in ["Cancel", yes] {
      tab.click("Change {name}@example.com")
      tab.click(choice)
      expect question(tab).contains("hasn't accepted their invitation: {named}. An admin")
      expect disabled_names(admin).is_empty()
      tab.click(reply)
    }

    expect disabled_names(admin).join(" ") == disabled
  })
}

test "one question names both an admin's companies and those who are disabled with them"
    with scenarios, test_tabs {
  play(() => {
    (mia, admin) = (firm_with_companies(), signed_in("admin"))
    admin.send(Server.people.set_role(id_of(mia, "Mia"), :admin))
    _ = invite(admin, "Max", :manager)
    losses = "Their companies will become unassigned, and will stay so if they come back: Birch, Cole. This also disables each manager and admin who hasn't accepted their invitation: Max (max@example.com). An admin can enable them again."

    tab = admin.open_tab("/people")
    tab.click("Change mia@example.com")
    tab.click("Disable")
    expect question(tab) == "Disable mia@example.com? {losses} Cancel Disable them all"
    cancel(tab)

    tab.click("Change mia@example.com")
    tab.click("Make client")
    gains = "They'll be able to answer a round, and their answers will count toward the score."
    expect question(tab)
      == "Change the role of mia@example.com? {gains} {losses} Cancel Yes, make client"
  })
}

test "the page also asks before an admin is invited again in a lower role"
    with scenarios, test_tabs {
  play(() => {
    admin = signed_in("admin")
    _ = (invite(admin, "x", :admin), invite(admin, "y", :manager))
    tab = admin.open_tab("/clients")
    tab.click("Invite a client")
    tab.type("Their name", "x")
    tab.type("Their email", "X@example.com")
    for reply in ["Cancel", "Yes, make client"] {
      tab.click("Invite")
      expect question(tab).contains("hasn't accepted their invitation: y (y@example.com). An admin")
      expect disabled_names(admin).is_empty()
      tab.click(reply)
    }

    expect disabled_names(admin) == ["y"]
  })
}

test "the page names nobody if it isn't an admin who is disabled" with scenarios, test_tabs {
  play(() => {
    (admin, _) = (signed_in("admin"), joined("mia", :manager))
    _ = invite(admin, "y", :manager)
    tab = admin.open_tab("/people")
    tab.click("Change mia@example.com")
    tab.click("Disable")
    expect disabled_names(admin) == ["mia"]
  })
}

// ## Promoting a client

test "a client who has an answer or a note needs a separate account to be a manager"
    with scenarios {
  role = each(Role.manager, Role.admin)
  play(() => {
    (admin, (ann, ann_id), (cy, cy_id)) =
      (signed_in("admin"), joined_with_id("ann"), joined_with_id("cy"))
    answer(ann, open_round(admin, "Q1"), 9)
    bo_code = invite(admin, "bo", :client)
    admin.send(Server.notes.add(id_of(admin, "bo"), "Wants a call first"))

    before = admin.send(Server.people.list())
    for promotion in [
      Server.people.set_role(ann_id, role),
      Server.people.set_role(id_of(admin, "bo"), role),
      Server.people.invite("Anna", "", "ann@example.com", role),
      Server.people.invite("Robert", "", "Bo@example.com", role),
    ] {
      expect admin.send(promotion) fails e and e.message.contains("need a separate account")
    }

    expect admin.send(Server.people.list()) == before
    expect follow_link("bo", bo_code) == :client

    admin.send(Server.people.set_role(cy_id, role))
    expect cy.send(Server.account.me()).role == role
  })
}

test "the page says why a client can't be made a manager" with scenarios, test_tabs {
  play(() => {
    (admin, ann) = (signed_in("admin"), joined("ann"))
    answer(ann, open_round(admin, "Q1"), 9)
    tab = admin.open_tab("/people")
    tab.click("Change ann@example.com")
    tab.click("Make manager")
    tab.click("Yes, make manager")
    expect tab.screen().contains("they need a separate account")
  })
}

test "of a client's first answer and their promotion, only one is saved" with scenarios {
  play(() => {
    (admin, (ann, ann_id)) = (signed_in("admin"), joined_with_id("ann"))
    round = open_round(admin, "Q1")
    simulate(only: [], () => {
      replies = tasks.map_index(2, i => match i {
        0 => admin.post_call(Server.people.set_role(ann_id, :manager))
        else => ann.post_call(first_answer(round, 9))
      })

      expect (replies[0].status(), replies[1].status()) is (200, 403) | (400, 200)
    })
  })
}

test "someone whom an older release promoted keeps their role" with scenarios {
  older_release.play(() => {
    (admin, (ann, ann_id)) = (signed_in("admin"), joined_with_id("ann"))
    answer(ann, open_round(admin, "Q1"), 9)
    admin.send(Server.notes.add(ann_id, "Called"))
    older_release.promote(ann_id)

    expect ann.send(Server.account.me()).role is :manager
    expect ann.send(Server.notes.about(ann_id)).size == 1
    for role in [Role.admin, Role.manager, Role.client] {
      admin.send(Server.people.set_role(ann_id, role))
    }

    expect admin.send(Server.people.set_role(ann_id, :manager)) fails e and e.kind is :invalid
  })
}

// ## A plain model of the accounts

type Name = ann | bo | cy | di

type Step =
  | invite(Role)
  | follow_link
  | set_role(Role)
  | disable
  | enable
  | withdraw
  | answer
  | write_note

type Steps = List<(Name, Step)> where 20 <= it.size <= 30

data Account {
  role: Role,
  has_accepted: Bool = false,
  is_disabled: Bool = false,
  has_link: Bool = true,
  has_answer_or_note: Bool = false,
}

type Accounts = Map<Name, Account>

// Returns whether the step is allowed.
fn take_in_model(edit accounts: Accounts, name: Name, step: Step) -> Bool {
  if not accounts.has(name) and step is :invite(role) { accounts[name] = Account { role } }
  was = copy accounts.get(name) else return false
  match step {
    :invite(_) if was.has_accepted or was.is_disabled => return false
    :follow_link if not was.has_link => return false
    :withdraw if was.has_accepted => return false
    :answer if was.role is not :client or not was.has_accepted or was.is_disabled => return false
    :invite(role) | :set_role(role)
      if was.role is :client and role is not :client and was.has_answer_or_note => return false
    :answer | :write_note => accounts[name] = Account { ..was, has_answer_or_note: true }
    :invite(role) | :set_role(role) => accounts[name] = Account { ..was, role }
    :follow_link => accounts[name] = Account { ..was, has_accepted: true, has_link: false }
    :disable => accounts[name] = Account { ..was, is_disabled: true, has_link: false }
    :enable => accounts[name] = Account { ..was, is_disabled: false }
    :withdraw => accounts.retain((other, _) => other != name)
  }

  is_removed = accounts.get(name)?.role != :admin or (step is :disable and not was.is_disabled)
  if was.role is :admin and is_removed {
    for other in Name.all {
      if accounts.get(other) is some(it) and it.role is not :client and not it.has_accepted {
        accounts[other] = Account { ..it, is_disabled: true, has_link: false }
      }
    }
  }

  // The invitation that removes an admin isn't an earlier one.
  if step is :invite(role) { accounts[name] = Account { ..was, role, has_link: true } }
  true
}

// `codes` has the last link that each was mailed.
fn take_on_server(admin: TestClient, edit codes: Map<Name, Text>, name: Name, step: Step) -> Bool {
  (email, since) = ("{name.name}@example.com", checkpoint())
  id = admin.send(Server.people.list()).first_where(it => it.email == email)?.id else "nobody"
  reply = admin.post_call(match step {
    :follow_link => return follow_link(name.name, codes.get(name) else "") is not none
    :answer => return try_answering(name.name)
    :write_note => Server.notes.add(id, "Called")
    :invite(role) => agreed_invitation(admin, name.name, "", role)
    :set_role(role) => Server.people.set_role(id, role)
    :disable => Server.people.set_disabled(id, true)
    :enable => Server.people.set_disabled(id, false)
    :withdraw => Server.people.withdraw(id)
  })

  expect reply.status() < 500
  if reply.status() == 200 and step is :invite(_) { codes[name] = mailed_code(name.name, since) }
  reply.status() == 200
}

fn try_answering(name: Str) -> Bool {
  signing_in = Server.account.sign_in("{name}@example.com", "a-password")
  if anonymous().post_call(signing_in).status() != 200 { return false }
  answer(signed_in(name), 1, 5) catch refusal {
    expect refusal.message == "Only clients can answer a round."
    return false
  }

  true
}

fn check_against_model(steps: [(Name, Step)]) {
  admin = signed_in("admin")
  _ = open_round(admin, "Q1")
  var accounts: Accounts = Map(), codes = Map<Name, Text>()
  for (name, step) in steps + Name.all.map(it => (it, Step.follow_link)) {
    expect take_on_server(admin, edit codes, name, step) == take_in_model(edit accounts, name, step)
    listed = admin.send(Server.people.list())
    expect listed[1..].map(it => (Text(it.details.name), it.role, it.standing is :disabled))
      == accounts.map((who, it) => (Text(who.name), it.role, it.is_disabled))
  }
}

test "each way of removing an admin ends the invitations, and nothing else does" with scenarios {
  set_time_limit(5m)
  first = each(Step.enable, Step.follow_link, Step.disable, Step.set_role(:manager))
  role = each(Role.client, Role.manager, Role.admin)
  last = each(Step.invite(role), Step.set_role(role), Step.disable, Step.withdraw)
  play(() => check_against_model([
    (:ann, :invite(:admin)),
    (:ann, first),
    (:bo, :invite(:manager)),
    (:cy, :invite(role)),
    (:ann, last),
  ]))
}

test "an answer or a note stops a client's promotion, and no other change of role" with scenarios {
  set_time_limit(5m)
  (from, to) = (Role.all[each(0..Role.all.size)], Role.all[each(0..Role.all.size)])
  play(() => check_against_model([
    (:ann, :invite(from)),
    (:ann, :follow_link),
    (:ann, :answer),
    (:ann, :set_role(to)),
    (:bo, :invite(from)),
    (:bo, :write_note),
    (:bo, each(Step.invite(to), Step.set_role(to))),
  ]))
}

test "the accounts agree with a plain model" (first_roles: [Role; 4], steps: Steps) with scenarios {
  set_time_limit(5m)
  invitations = Name.all.map(name => (name, Step.invite(first_roles[Int(name)])))
  play(() => check_against_model(invitations + steps))
}
