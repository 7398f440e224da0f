// A click can land on the wrong control, especially as other people's changes move the screen.
import test_tabs { css }
import server/scenarios { TestClient }
import ./companies
import ./helpers { assignments, give_to, id_of, joined, open_round, signed_in }
import ./main { play }
import ./notes
import ./page_helpers { agree, question }
import ./people
import ./results
import ./roles { Role }
import ./rounds { Round }

// What can't be put right afterward. A role can be taken back, but not what was seen with it.
data Lasting { roles: List<(Text, Role)>, notes: List<Text>, rounds: List<Round>, companies: Text }

fn lasting(admin: TestClient) -> Lasting {
  everyone = admin.send(Server.people.list())
  Lasting {
    roles: everyone.map(person => (person.email, person.role)),
    notes: everyone
      .flat_map(person => admin.send(Server.notes.about(person.id)))
      .map(it => it.text),
    rounds: admin.send(Server.results.summaries()).map(summary => summary.round),
    companies: assignments(admin),
  }
}

// This finds the controls on the screen, so it also tries any that are added beside them.
test "no single click changes a role, closes a round, unassigns a company or deletes anything"
    with scenarios, test_tabs {
  set_time_limit(5m)
  play(() => {
    (admin, _, _) = (signed_in("admin"), joined("ann", company: "Acme"), joined("mia", :manager))
    give_to(admin, "Acme", "mia")
    admin.send(Server.people.invite("Bo", "", "bo@example.com", :client))
    (bo_id, round) = (id_of(admin, "bo"), open_round(admin, "Q1"))
    admin.send(Server.notes.add(bo_id, "Wants a call first"))
    before = lasting(admin)

    tab = admin.open_tab(each("/people", "/rounds/{round}", "/clients/{bo_id}"))
    has_menus = tab.address() == "/people"
    if has_menus { tab.click("Change {each("ann", "bo", "mia")}@example.com") }
    controls = if has_menus { "[role=menuitem]" } else { "main > header button, .notes button" }
    labels = tab.texts(css(controls))
    expect labels.size >= 2
    tab.click(css(controls, text: labels[each(0..labels.size)]))
    if tab.is_visible("Cancel") { tab.click("Cancel") }
    expect lasting(admin) == before
  })
}

// The companies are assigned behind the open menu, so the page's own copy of them would be stale.
test "whatever is chosen for an account manager, the question names just the companies that they lose"
    with scenarios, test_tabs {
  set_time_limit(5m)
  (role, has_invitee) = each((Role.manager, false), (Role.admin, false), (Role.admin, true))
  play(() => {
    (admin, _) = (signed_in("admin"), joined("mia", role))
    for name in ["Acme", "Birch", "Cole", "Dune"] {
      admin.send(Server.people.invite("Someone", name, "{name}@example.com", :client))
    }

    if has_invitee {
      admin.send(Server.people.invite("Eve", "", "eve@example.com", :manager))
    }

    tab = admin.open_tab("/people")
    tab.click("Change mia@example.com")
    for (company, manager) in [("Acme", "mia"), ("Birch", "admin"), ("Dune", "mia")] {
      give_to(admin, company, manager)
    }

    (before, labels) = (admin.send(Server.companies.list()), tab.texts(css("[role=menuitem]")))
    choice = labels[each(0..labels.size)]
    tab.click(css("[role=menuitem]", text: choice))
    asked = question(tab)
    if not asked.is_empty() { agree(tab) }
    for i, company in admin.send(Server.companies.list()) {
      expect asked.contains(company.name) == (company.manager != before[i].manager)
    }

    everyone = admin.send(Server.people.list())
    expect asked.contains("Eve")
      == everyone.any(it => it.details.name == "Eve" and it.standing is :disabled)
  })
}
