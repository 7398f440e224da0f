// Inviting an address whose invitation hasn't been accepted yet.
import test_tabs { BrowserTab, css }
import server/scenarios { Checkpoint, TestClient, anonymous, checkpoint, wait }
import ./account { mailed_code, signed_in }
import ./companies { assignments, give_to }
import ./main { play }
import ./people
import ./reset
import ./roles { Role }
import ./sample { firm_with_companies }

fn fill_in(tab: BrowserTab, name: Str, company: Str, email: Str, role: Role = :client) {
  tab.type("Their name", name)
  tab.type("Their company", company)
  tab.type("Their email", email)
  tab.type("Their role", role.name)
}

fn question(tab: BrowserTab) -> Text { tab.texts(css(".confirm")).join(" ") }

fn cancel(tab: BrowserTab) { tab.click(css(".confirm button", text: "Cancel")) }

// Gives their name, company and role.
fn listed_as(staff: TestClient, email: Str) -> (Text, Text, Role) {
  person =
    staff.send(Server.people.list()).first_where(it => it.email == email) else panic("not listed")
  (person.details.name, person.details.company, person.role)
}

// Lets any mail that's queued go out first.
fn mail_count(since: Checkpoint, email: Str) -> Int {
  wait(20s)
  since.outgoing_calls("MAIL {email}").size
}

test "the page asks before an invitation changes someone's role" with scenarios, test_tabs {
  play(() => {
    admin = signed_in("admin")
    admin.send(Server.people.invite("Max", "", "max@example.com", :manager))
    wait(20s)
    (tab, since) = (admin.open_tab("/clients"), checkpoint())
    tab.click("Invite a client")
    fill_in(tab, "Max", "", "MAX@example.com")
    tab.click("Invite")
    expect question(tab).contains("Their role will change from manager to client.")
    if each(false, true) { cancel(tab) } else { tab.press("escape") }
    expect listed_as(admin, "max@example.com") == ("Max", "", :manager)
    expect mail_count(since, "max@example.com") == 0
    expect tab.value("Their name") == "Max" and tab.value("Their email") == "MAX@example.com"

    tab.click("Invite")
    tab.click("Yes, make client")
    expect listed_as(admin, "max@example.com") == ("Max", "", :client)
    code = mailed_code("max", since)

    tab.visit("/people")
    tab.click("Invite someone")
    fill_in(tab, "Max", "", "max@example.com", :admin)
    tab.click("Invite")
    expect question(tab).contains("Their role will change from client to admin.")
    cancel(tab)
    anonymous().send(Server.reset.set_password(code, "a-password"))
    expect signed_in("max").send(Server.account.me()).role is :client
  })
}

test "the page asks before an invitation changes someone's details, and names a company that would go"
    with scenarios, test_tabs {
  play(() => {
    mia = firm_with_companies()
    mia.send(Server.people.invite("Zoe Quinn", "Zed", "zoe@example.com", :client))
    give_to(mia, "Zed", "Mia")
    wait(20s)
    (tab, since) = (mia.open_tab("/clients"), checkpoint())
    tab.click("Invite a client")
    fill_in(tab, "Zoe Quinn", " ZED ", "zoe@example.com")
    tab.click("Invite")
    expect question(tab) == "" and mail_count(since, "zoe@example.com") == 1

    fill_in(tab, "Zoe", "", "zoe@example.com")
    tab.click("Invite")
    for sentence in [
      "Their name will change from “Zoe Quinn” to “Zoe”.",
      "Their company will change from “Zed” to no company.",
      "Zed would cease to exist.",
    ] {
      expect question(tab).contains(sentence)
    }

    cancel(tab)
    expect listed_as(mia, "zoe@example.com") == ("Zoe Quinn", "Zed", :client)
    expect assignments(mia) == "Acme, Birch (Mia), Cole (Mia), Dune, Zed (Mia)"

    tab.click("Invite")
    tab.click("Yes, change them")
    expect listed_as(mia, "zoe@example.com") == ("Zoe", "", :client)
    expect assignments(mia) == "Acme, Birch (Mia), Cole (Mia), Dune"
    expect mail_count(since, "zoe@example.com") == 2
  })
}
