import test_tabs { css }
import server/scenarios
import ./companies
import ./helpers { answer, company_called, id_of, joined, open_round, play_round, signed_in }
import ./main { play }
import ./older_release
import ./page_helpers { narrow_to }
import ./people
import ./rounds
import ./sample { firm_with_companies }

test "each company is listed with its account manager, current clients and last closed round"
    with scenarios, test_tabs {
  play(() => {
    mia = firm_with_companies()
    tab = mia.open_tab("/")
    tab.click("Companies")
    expect tab.texts(css("tbody tr")) == [
      "Acme Unassigned 3 −2 2",
      "Birch Mia 3 +2 3",
      "Cole Mia 2 +1 1",
      "Dune Unassigned 1 No answers 0",
    ]

    answer(signed_in("Jo"), open_round(mia, "Q3"), 7)
    mia.send(Server.people.set_disabled(id_of(mia, "Ann"), true))
    mia.send(Server.people.invite("Kit", "dune", "kit@example.com", :client))
    tab.reload()
    expect tab.texts(css("tbody tr")) == [
      "Acme Unassigned 2 −2 2",
      "Birch Mia 3 +2 3",
      "Cole Mia 2 +1 1",
      "Dune Unassigned 2 No answers 0",
    ]

    mia.send(Server.rounds.close(3))
    tab.reload()
    expect tab.texts(css("tbody tr"))[2..] == ["Cole Mia 2 No answers 0", "Dune Unassigned 2 0 1"]
  })
}

test "a new firm has no companies, and then no scores" with scenarios, test_tabs {
  play(() => {
    tab = signed_in("admin").open_tab("/companies")
    expect tab.is_visible("No client has a company yet.")
      and tab.is_visible("No round has closed yet.")
    _ = joined("Ann", company: "Acme")
    tab.reload()
    expect tab.texts(css("tbody tr")) == ["Acme Unassigned 1 No answers 0"]
  })
}

test "a company's page has its clients, and its own chart" with scenarios, test_tabs {
  play(() => {
    tab = firm_with_companies().open_tab("/companies")
    tab.click("Acme")
    expect tab.texts(css("tbody a")) == ["Ann", "Bo", "Cy"]
    expect tab.texts(css(".trend text")) == ["+2", "−2"]

    tab.back()
    tab.click("Dune")
    expect tab.is_visible("There are no answers from Dune in any closed round.")
    expect tab.texts(css("tbody a")) == ["Jo"] and tab.count(css(".trend")) == 0
  })
}

test "a company's chart has no score for a round that's open, or that nobody there answered"
    with scenarios, test_tabs {
  play(() => {
    mia = firm_with_companies()
    play_round(mia, "Q3", [("Di", 9)])
    play_round(mia, "Q4", [("Ann", 7)])
    answer(signed_in("Ann"), open_round(mia, "Q5"), 10)
    tab = mia.open_tab("/companies/{company_called(mia, "Acme").id}")
    expect tab.texts(css(".trend .axis a")) == ["Q1", "Q2", "Q3 No answers", "Q4"]
    expect tab.texts(css(".trend text")) == ["+2", "−2", "0"]
    expect tab.count(css(".trend line.total")) == 1
  })
}

test "any of 500 companies can be found, and all begin unassigned" with scenarios, test_tabs {
  set_time_limit(5m)
  names: List<Text> = List.filled_by(500, i => "Firm {i + 1}")
  older_release.play_with_typed_companies(names.map(name => name[..]), () => {
    admin = signed_in("admin")
    expect admin.send(Server.companies.list()).count(it => it.manager is none) == 500
    for name in ["Q1", "Q2"] { play_round(admin, name, []) }

    tab = admin.open_tab("/companies")
    tab.type(css("[type=search]"), "499")
    scenarios.wait(1s)
    tab.click("Firm 499")
    tab.back()
    expect tab.texts(css("tbody tr")) == ["Firm 499 Unassigned 1 No answers 0"]

    tab.click("Compare")
    narrow_to(tab, "500")
    expect tab.is_visible("Narrowed to Firm 500")
  })
}
