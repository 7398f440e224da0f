// Inviting an address whose invitation hasn't been accepted yet.
import test_tabs { BrowserTab }
import server/scenarios { TestClient, anonymous, checkpoint, wait }
import ./account
import ./companies
import ./helpers { assignments, give_to, id_of, joined, mail_counts, mailed_code, signed_in }
import ./main { play }
import ./page_helpers { agree, cancel, question }
import ./people
import ./reset
import ./roles { Role }
import ./sample { firm_with_companies }

fn fill_in(tab: BrowserTab, name: Str, company: Str, email: Str, role: Role = :client) {
  tab.type("Their name", name)
  tab.type("Their company", company)
  tab.type("Their email", email)
  tab.type("Their role", role.name)
}

// Gives their name, company and role.
fn listed_as(staff: TestClient, email: Str) -> (Text, Text, Role) {
  person =
    staff.send(Server.people.list()).first_where(it => it.email == email) else panic("not listed")
  (person.details.name, person.details.company, person.role)
}

test "the page asks before an invitation changes someone's role" with scenarios, test_tabs {
  play(() => {
    admin = signed_in("admin")
    admin.send(Server.people.invite("Max", "", "max@example.com", :manager))
    wait(3s)
    (tab, since) = (admin.open_tab("/clients"), checkpoint())
    tab.click("Invite a client")
    fill_in(tab, "Max", "", "MAX@example.com")
    tab.click("Invite")
    expect question(tab).contains("Their role will change from manager to client.")
    if each(false, true) { cancel(tab) } else { tab.press("escape") }
    expect listed_as(admin, "max@example.com") == ("Max", "", :manager)
    expect mail_counts(since, ["max"], waiting: 3s) == [0]
    expect tab.value("Their name") == "Max" and tab.value("Their email") == "MAX@example.com"

    tab.click("Invite")
    tab.click("Yes, make client")
    expect listed_as(admin, "max@example.com") == ("Max", "", :client)
    code = mailed_code("max", since)

    tab.visit("/people")
    tab.click("Invite someone")
    fill_in(tab, "Max", "", "max@example.com", :admin)
    tab.click("Invite")
    expect question(tab).contains("Their role will change from client to admin.")
    cancel(tab)
    anonymous().send(Server.reset.set_password(code, "a-password"))
    expect signed_in("max").send(Server.account.me()).role is :client
  })
}

test "the page asks before an invitation changes someone's details, and names a company that would go"
    with scenarios, test_tabs {
  play(() => {
    mia = firm_with_companies()
    mia.send(Server.people.invite("Zoe Quinn", "Zed", "zoe@example.com", :client))
    give_to(mia, "Zed", "Mia")
    wait(3s)
    (tab, since) = (mia.open_tab("/clients"), checkpoint())
    tab.click("Invite a client")
    fill_in(tab, "Zoe Quinn", " ZED ", "zoe@example.com")
    tab.click("Invite")
    expect question(tab) == "" and mail_counts(since, ["zoe"], waiting: 3s) == [1]

    fill_in(tab, "Zoe", "", "zoe@example.com")
    tab.click("Invite")
    for sentence in [
      "Their name will change from “Zoe Quinn” to “Zoe”.",
      "Their company will change from “Zed” to no company.",
      "Zed would cease to exist.",
    ] {
      expect question(tab).contains(sentence)
    }

    cancel(tab)
    expect listed_as(mia, "zoe@example.com") == ("Zoe Quinn", "Zed", :client)
    expect assignments(mia) == "Acme, Birch (Mia), Cole (Mia), Dune, Zed (Mia)"

    tab.click("Invite")
    tab.click("Yes, change them")
    expect listed_as(mia, "zoe@example.com") == ("Zoe", "", :client)
    expect assignments(mia) == "Acme, Birch (Mia), Cole (Mia), Dune"
    expect mail_counts(since, ["zoe"], waiting: 3s) == [2]
  })
}

test "however the address is typed, its role isn't changed unasked" with scenarios, test_tabs {
  play(() => {
    admin = signed_in("admin")
    admin.send(Server.people.invite("Max", "", "max@example.com", :manager))
    tab = admin.open_tab("/clients")
    tab.click("Invite a client")
    fill_in(tab, "Max", "", each(" max@example.com ", "max@EXAMPLE.com"))
    tab.click("Invite")
    expect question(tab).contains("from manager to client")
    expect listed_as(admin, "max@example.com") == ("Max", "", :manager)
  })
}

test "outer spaces in a name are no change, and nor is the case of a manager's company"
    with scenarios {
  play(() => {
    admin = signed_in("admin")
    admin.send(Server.people.invite("Max", "The firm", "max@example.com", :manager))
    admin.send(Server.people.invite("Max ", "THE FIRM", "max@example.com", :manager))
    expect listed_as(admin, "max@example.com") == ("Max", "The firm", :manager)
  })
}

test "the page doesn't ask about an invitation that it can't change" with scenarios, test_tabs {
  play(() => {
    (admin, mia, _) = (signed_in("admin"), joined("Mia", :manager), joined("Ann"))
    admin.send(Server.people.invite("Max", "", "max@example.com", :manager))
    (tab, before) = (mia.open_tab("/clients"), everything(admin))
    tab.click("Invite a client")
    fill_in(tab, "Someone", "Elm", each("max@example.com", "ann@example.com"))
    tab.click("Invite")
    expect question(tab) == "" and everything(admin) == before
    expect tab.value("Their name") == "Someone"
      and not tab.is_visible("The invitation is on its way.")
  })
}

// ## Whatever is typed, and whenever it arrives

table Typed | text: Str | company: Str {
  blank     | " "       | ""
  zed       | "Zed"     | "zed"
  shouted   | " ZED "   | "zed"
  elm       | "Elm"     | "elm"
}

data Entry { is_renamed: Bool, typed: Typed, role: Role }

fn Entry.name(self) -> Str {
  if @is_renamed { "Zoe Quinn" } else { "Zoe" }
}

// Everyone, and every company with its account manager.
fn everything(admin: TestClient) -> (List<people.Person>, List<companies.Company>) {
  (admin.send(Server.people.list()), admin.send(Server.companies.list()))
}

// Compares each question with what agreeing to it then does.
test "inviting again changes nothing unasked, and the question says just what will change" (
  first: Entry,
  entries: [Entry; 2],
  colleague: Role?,
) with scenarios, test_tabs {
  set_time_limit(5m)
  play(() => {
    (admin, email) = (signed_in("admin"), "zoe@example.com")
    if colleague is some(role) { _ = joined("Al", role, company: "Zed") }
    admin.send(Server.people.invite(first.name(), first.typed.text, email, first.role))
    wait(3s)
    tab = admin.open_tab("/people")
    tab.click("Invite someone")
    var last = first
    for entry in entries {
      (before, since) = (everything(admin), checkpoint())
      (name, company, role) = listed_as(admin, email)
      fill_in(tab, entry.name(), entry.typed.text, email, entry.role)
      tab.click("Invite")
      asked = question(tab)
      expect everything(admin) == before
      expect asked.contains("from {role.name} to {entry.role.name}.") == (entry.role != role)
      expect asked.contains("from “{name}” to “{entry.name()}”.") == (entry.name() != name)
      is_moved = entry.typed.company != last.typed.company
      expect asked.contains("Their company will change") == is_moved
      expect asked.is_empty() == (entry.role == role and entry.name() == name and not is_moved)
      if not asked.is_empty() {
        cancel(tab)
        expect everything(admin) == before and mail_counts(since, ["zoe"], waiting: 3s) == [0]
        tab.click("Invite")
        agree(tab)
      }

      (new_name, new_company, new_role) = listed_as(admin, email)
      expect (new_name[..], new_role) == (entry.name(), entry.role)
      expect new_company.lower_ascii() == entry.typed.company
        and mail_counts(since, ["zoe"], waiting: 3s) == [1]
      expect not is_moved or [company, new_company].all(it => asked.contains(it))
      left = admin.send(Server.companies.list()).map(it => it.id)
      for was in before.1 {
        expect asked.contains("{was.name} would cease to exist.") == not left.has(was.id)
      }

      last = entry
    }
  })
}

test "an invitation that arrives late changes nothing that the page didn't ask about"
    with scenarios, test_tabs {
  (was_invited, role) = each((false, Role.client), (true, Role.manager), (true, Role.client))
  (company, is_colleague_withdrawn) = each(("Zed", false), ("", true))
  play(() => {
    (admin, email) = (signed_in("admin"), "zoe@example.com")
    admin.send(Server.people.invite("Al", "Zed", "al@example.com", :client))
    if was_invited {
      admin.send(Server.people.invite("Zoe", "Zed", email, :client))
    }

    tab = admin.open_tab("/people")
    tab.click("Invite someone")
    fill_in(tab, "Zoe", company, email, role)
    tab.set_network(:late_request(5s))
    tab.click("Invite")
    if not question(tab).is_empty() { agree(tab) }

    if not was_invited {
      admin.send(Server.people.invite("Zoe", "Zed", email, :manager))
    } else if is_colleague_withdrawn {
      admin.send(Server.people.withdraw(id_of(admin, "al")))
    } else {
      admin.send(Server.people.set_role(id_of(admin, "zoe"), :admin))
    }

    before = everything(admin)
    wait(10s)
    expect everything(admin) == before and tab.value("Their email") == email
    expect tab.screen().contains("Press Invite again to see what it would change.")
  })
}
