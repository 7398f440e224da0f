// A click can land on the wrong control, especially as other people's changes move the screen.
import test_tabs { css }
import server/scenarios { TestClient }
import ./account { signed_in }
import ./main { play }
import ./notes
import ./people { id_of, invited, joined }
import ./results
import ./roles { Role }
import ./rounds { open_round, Round }

// What can't be put right afterward. A role can be taken back, but not what was seen with it.
data Lasting { roles: List<(Text, Role)>, notes: List<Text>, rounds: List<Round> }

fn lasting(admin: TestClient) -> Lasting {
  everyone = admin.send(Server.people.list())
  Lasting {
    roles: everyone.map(person => (person.email, person.role)),
    notes: everyone
      .flat_map(person => admin.send(Server.notes.about(person.id)))
      .map(it => it.text),
    rounds: admin.send(Server.results.summaries()).map(summary => summary.round),
  }
}

// This finds the controls on the screen, so it also tries any that are added beside them.
test "no single click changes a role, closes a round or deletes anything"
    with scenarios, test_tabs {
  set_time_limit(5m)
  play(() => {
    (admin, _, _) = (signed_in("admin"), joined("ann"), invited("mia", :manager))
    admin.send(Server.people.invite("Bo", "", "bo@example.com", :client))
    (bo_id, round) = (id_of(admin, "bo"), open_round(admin, "Q1"))
    admin.send(Server.notes.add(bo_id, "Wants a call first"))
    before = lasting(admin)

    tab = admin.open_tab(each("/people", "/rounds/{round}", "/clients/{bo_id}"))
    has_menus = tab.address() == "/people"
    if has_menus { tab.click("Change {each("ann", "bo", "mia")}@example.com") }
    controls = if has_menus { "[role=menuitem]" } else { "main > header button, .notes button" }
    labels = tab.texts(css(controls))
    expect labels.size >= 2
    tab.click(css(controls, text: labels[each(0..labels.size)]))
    if tab.is_visible("Cancel") { tab.click("Cancel") }
    expect lasting(admin) == before
  })
}
