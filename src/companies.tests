import tasks
import test_tabs { css }
import server/scenarios
import ./clients
import ./helpers {
  assignments, clients_companies, company_called, give_to, id_of, joined, joined_with_id, move_to,
  rename_to, signed_in,
}
import ./main { play }
import ./page_helpers { cancel, question }
import ./people
import ./sample { firm_with_companies }

// ## Account managers

test "a company can only be given to a manager or an admin who has accepted and isn't disabled"
    with scenarios {
  play(() => {
    (mia, admin, (_, lee_id)) =
      (firm_with_companies(), signed_in("admin"), joined_with_id("Lee", :manager))
    admin.send(Server.people.invite("Max", "", "max@example.com", :manager))
    admin.send(Server.people.set_disabled(lee_id, true))
    for name in ["Ann", "Max", "Lee"] {
      expect give_to(mia, "Acme", name) fails e and e.kind is :invalid
    }

    expect assignments(mia) == "Acme, Birch (Mia), Cole (Mia), Dune"
    give_to(mia, "Birch", "Admin")
    give_to(mia, "Cole", none)
    expect assignments(mia) == "Acme, Birch (Admin), Cole, Dune"
  })
}

test "an account manager who is disabled or made a client loses their companies for good"
    with scenarios {
  play(() => {
    (_, admin) = (firm_with_companies(), signed_in("admin"))
    id = id_of(admin, "Mia")
    give_to(admin, "Dune", "Admin")
    admin.send(Server.people.set_role(id, :admin))
    admin.send(Server.people.set_role(id, :manager))
    expect assignments(admin) == "Acme, Birch (Mia), Cole (Mia), Dune (Admin)"

    (leaving, returning) = each(
      (Server.people.set_disabled(id, true), Server.people.set_disabled(id, false)),
      (Server.people.set_role(id, :client), Server.people.set_role(id, :manager)),
    )

    for step in [leaving, returning] {
      admin.send(step)
      expect assignments(admin) == "Acme, Birch, Cole, Dune (Admin)"
    }
  })
}

test "a company that ceases to exist loses its account manager" with scenarios {
  play(() => {
    mia = firm_with_companies()
    give_to(mia, "Dune", "Mia")
    move_to(mia, "Jo", "DUNE")
    expect assignments(mia) == "Acme, Birch (Mia), Cole (Mia), Dune (Mia)"
    move_to(mia, "Jo", "Acme")
    move_to(mia, "Jo", "Dune")
    expect assignments(mia) == "Acme, Birch (Mia), Cole (Mia), Dune"
  })
}

test "a company that's given to someone just as they're disabled ends up unassigned"
    with scenarios {
  play(() => {
    (admin, (_, mia_id), _) =
      (signed_in("admin"), joined_with_id("Mia", :manager), joined("Ann", company: "Acme"))
    giving = Server.companies.assign(company_called(admin, "Acme").id, Edit.of(none, some(mia_id)))
    simulate(only: [], () => {
      replies = tasks.map_index(2, i => match i {
        0 => admin.post_call(giving)
        else => admin.post_call(Server.people.set_disabled(mia_id, true))
      })

      expect (replies[0].status(), replies[1].status()) is (200 | 400, 200)
      expect assignments(admin) == "Acme"
    })
  })
}

// ## Renaming and merging

test "a company that's renamed keeps its clients and its account manager" with scenarios {
  play(() => {
    mia = firm_with_companies()
    id = company_called(mia, "Birch").id
    rename_to(mia, "Birch", "BIRCH")
    expect assignments(mia) == "Acme, BIRCH (Mia), Cole (Mia), Dune"
    rename_to(mia, "BIRCH", " Beech ")
    expect rename_to(mia, "Beech", each("", " ", "\u{a0}")) fails e and e.kind is :invalid
    expect assignments(mia) == "Acme, Beech (Mia), Cole (Mia), Dune"
    expect company_called(mia, "Beech").id == id
    expect clients_companies(mia).join(",") == "Acme,Acme,Acme,Beech,Beech,Beech,Cole,Cole,,Dune"
  })
}

test "a name that shows as blank is no company's" with scenarios, test_tabs {
  play(() => {
    mia = firm_with_companies()
    tab = mia.open_tab("/companies/{company_called(mia, "Acme").id}")
    tab.click("Rename")
    tab.type("Name", each("\u{200b}", "\u{2060}", " \u{200b} "))
    tab.click("Save")
    expect tab.is_visible("Enter a name for the company.")

    move_to(mia, "Jo", "\u{200b}")
    expect assignments(mia) == "Acme, Birch (Mia), Cole (Mia)"
    expect clients_companies(mia).join(",") == "Acme,Acme,Acme,Birch,Birch,Birch,Cole,Cole,,"
  })
}

test "in a merge the other company keeps its spelling, and its account manager if it has one"
    with scenarios {
  (company, name, expected) = each(
    ("Cole", "acme", "Acme (Mia), Birch (Mia), Dune (Admin)"),
    ("Cole", " DUNE", "Acme, Birch (Mia), Dune (Admin)"),
    ("Acme", "cole", "Birch (Mia), Cole (Mia), Dune (Admin)"),
  )

  play(() => {
    mia = firm_with_companies()
    give_to(mia, "Dune", "Admin")
    rename_to(mia, company, name)
    expect assignments(mia) == expected
  })
}

test "no merge is made but the one that was agreed to" with scenarios {
  play(() => {
    mia = firm_with_companies()
    (cole, dune) = (company_called(mia, "Cole"), company_called(mia, "Dune"))
    tries: List<(CompanyName, Text?)> = [
      ("Acme", none),
      ("Acme", dune.id),
      ("Elm", dune.id),
      ("COLE", cole.id),
    ]
    for (name, agreed) in tries {
      renaming = Server.companies.rename(cole.id, agreed, Edit.of(cole.name, name))
      expect mia.send(renaming) fails e and e.kind is :invalid
    }

    expect assignments(mia) == "Acme, Birch (Mia), Cole (Mia), Dune"
  })
}

test "of two companies that are given one name at once, only one gets it" with scenarios {
  play(() => {
    admin = signed_in("admin")
    _ = (joined("Ann", company: "Acme"), joined("Bo", company: "Birch"))
    both = admin.send(Server.companies.list())
    simulate(only: [], () => {
      replies = tasks.map_index(2, i => {
        admin.post_call(Server.companies.rename(both[i].id, none, Edit.of(both[i].name, "Elm")))
      })

      expect (replies[0].status(), replies[1].status()) is (200, 400) | (400, 200)
      expect assignments(admin)
        == if replies[0].status() == 200 { "Birch, Elm" } else { "Acme, Elm" }
    })
  })
}

// ## Through the page

test "a manager gives a company an account manager, or none" with scenarios, test_tabs {
  play(() => {
    mia = firm_with_companies()
    signed_in("admin").send(Server.people.invite("Max", "", "max@example.com", :manager))
    tab = mia.open_tab("/companies/{company_called(mia, "Acme").id}")
    for (choice, name) in [("Admin (admin@example.com)", "Admin"), ("Unassigned", "Unassigned")] {
      tab.click("Assign")
      expect tab.count(css("dialog option")) == 3
      tab.type("Account manager", choice)
      tab.click("Save")
      expect tab.is_visible("Account manager: {name}")
    }
  })
}

test "the page asks before an account manager loses their companies, and names them"
    with scenarios, test_tabs {
  (choice, yes) = each(("Disable", "Yes, disable"), ("Make client", "Yes, make client"))
  play(() => {
    (mia, tab) = (firm_with_companies(), signed_in("admin").open_tab("/people"))
    tab.click("Change mia@example.com")
    tab.click("Make admin")
    expect not question(tab).contains("Birch")
    cancel(tab)

    for reply in ["Cancel", yes] {
      tab.click("Change mia@example.com")
      tab.click(choice)
      expect question(tab)
        .contains("will become unassigned, and will stay so if they come back: Birch, Cole.")
      expect assignments(mia) == "Acme, Birch (Mia), Cole (Mia), Dune"
      tab.click(reply)
    }

    expect assignments(signed_in("admin")) == "Acme, Birch, Cole, Dune"
  })
}

test "disabling a client, or a manager who has no company, doesn't ask" with scenarios, test_tabs {
  play(() => {
    (mia, _) = (firm_with_companies(), joined("Max", :manager))
    (tab, name) = (signed_in("admin").open_tab("/people"), each("ed", "max"))
    tab.click("Change {name}@example.com")
    tab.click("Disable")
    expect mia.send(Server.clients.one(id_of(mia, name))).person.standing is :disabled
  })
}

test "the page renames a company, though not to a blank" with scenarios, test_tabs {
  play(() => {
    mia = firm_with_companies()
    tab = mia.open_tab("/companies/{company_called(mia, "Birch").id}")
    for name in ["BIRCH", "Beech"] {
      tab.click("Rename")
      tab.type("Name", " ")
      tab.click("Save")
      expect tab.is_visible("Enter a name for the company.")
      tab.type("Name", name)
      tab.click("Save")
      expect tab.texts(css("h1")) == [name] and tab.is_visible("Account manager: Mia")
    }
  })
}

test "the page asks before a merge, and then shows the company that's left"
    with scenarios, test_tabs {
  play(() => {
    mia = firm_with_companies()
    address: Text = "/companies/{company_called(mia, "Cole").id}"
    tab = mia.open_tab(address)
    tab.click("Rename")
    tab.type("Name", "acme")
    tab.click("Save")
    expect tab.is_visible("Merge Cole into Acme?") and question(tab).contains("which will be Mia's")
    cancel(tab)
    expect assignments(mia) == "Acme, Birch (Mia), Cole (Mia), Dune"

    tab.click("Save")
    tab.click("Merge them")
    expect tab.texts(css("h1")) == ["Acme"] and tab.is_visible("Account manager: Mia")
    expect tab.texts(css("tbody a")) == ["Ann", "Bo", "Cy", "Gus", "Hal"]
    expect not tab.screen().contains("There's no such company.")
    tab.visit(address)
    expect tab.screen().contains("There's no such company.")
  })
}

test "the forms suggest the companies that exist, and take a new one too"
    with scenarios, test_tabs {
  play(() => {
    mia = firm_with_companies()
    tab = mia.open_tab("/clients")
    tab.click("Invite a client")
    tab.type("Their name", "Kit")
    tab.type("Their email", "kit@example.com")
    tab.type("Their company", " C")
    expect tab.texts(css("[role=option]")) == ["Cole", "Acme", "Birch"]
    tab.click(css("[role=option]", text: "Cole"))
    tab.click("Invite")
    expect tab.value("Their company") == ""

    tab.visit("/clients/{id_of(mia, "Kit")}")
    expect tab.is_visible("Cole · kit@example.com")
    tab.click("Edit details")
    tab.type("Their company", "x".repeat(101))
    tab.click("Save")
    expect tab.is_visible("Enter a company of up to 100 characters.")
    tab.type("Their company", "du")
    tab.click(css("[role=option]", text: "Dune"))
    tab.click("Save")
    expect tab.is_visible("Dune · kit@example.com")

    for (typed, shown) in [("birch ", "Birch"), ("Elm", "Elm")] {
      tab.click("Edit details")
      tab.type("Their company", typed)
      tab.press("enter")
      expect tab.is_visible("{shown} · kit@example.com") and tab.count(css("dialog")) == 0
    }
  })
}
