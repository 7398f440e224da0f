// Comparisons of just some of the clients.
import test_tabs { css }
import server/scenarios { TestClient }
import ../share/explanation { Bridge }
import ../share/scope { Scope }
import ./comparison { Comparison }
import ./helpers { company_called, id_of, play_round, rename_to, signed_in }
import ./main { play }
import ./page_helpers { chart_figures, narrow_to, table_rows }
import ./people
import ./sample { firm_with_companies }

fn narrowed(manager: TestClient, scope: Scope) -> Comparison {
  manager.send(Server.comparison.between(1, 2, scope: scope)) else panic("both rounds exist")
}

fn figures(bridge: Bridge) -> (Int, Int, Int, Int, Int) {
  (bridge.start, bridge.went_silent, bridge.changed_minds, bridge.new_voices, bridge.end)
}

test "a comparison can be of one company, or of those who have none" with scenarios {
  play(() => {
    mia = firm_with_companies()
    acme = narrowed(mia, :company(company_called(mia, "Acme").id))
    expect acme.movers.map(it => it.client.name) == ["Ann", "Bo", "Cy"]
    expect acme.points.map(figures) == (100, 0, -200, 0, -100)
    expect figures(narrowed(mia, :no_company).bridge) == (-1, 0, 1, 0, 0)

    cole = Scope.company(company_called(mia, "Cole").id)
    expect narrowed(mia, cole).points is none
    rename_to(mia, "Cole", "Coal")
    expect figures(narrowed(mia, cole).bridge) == (1, -1, 0, 1, 1)
    rename_to(mia, "Coal", "acme")
    expect narrowed(mia, cole) fails e and e.kind is :not_found
  })
}

test "a comparison can be of an account manager's companies, or of the unassigned" with scenarios {
  play(() => {
    mia = firm_with_companies()
    hers = narrowed(mia, :manager(id_of(mia, "Mia")))
    expect figures(hers.bridge) == (0, -1, 2, 2, 3)
    expect hers.points.map(figures) == (0, -50, 100, 25, 75)
    expect hers.company_rows.map(it => it.name) == ["Cole", "Birch"]
    expect figures(narrowed(mia, :unassigned).bridge) == (1, -1, -1, -1, -2)
    expect narrowed(mia, :manager(id_of(mia, "admin"))).movers.is_empty()
    expect narrowed(mia, :manager("nobody")) fails e and e.kind is :not_found
  })
}

test "once the only account manager has gone, the unassigned are the whole firm" with scenarios {
  play(() => {
    (_, admin) = (firm_with_companies(), signed_in("admin"))
    id = id_of(admin, "Mia")
    admin.send(each(Server.people.set_disabled(id, true), Server.people.set_role(id, :client)))
    admin.send(Server.people.set_disabled(id, false))
    expect figures(narrowed(admin, :unassigned).bridge) == (1, -2, 1, 1, 1)
    expect narrowed(admin, :manager(id)).movers.is_empty()
  })
}

// ## Through the page

test "a row of the table narrows the whole page, through a reload and a change of rounds"
    with scenarios, test_tabs {
  play(() => {
    mia = firm_with_companies()
    play_round(mia, "Q3", [("Ann", 8), ("Di", 0)])
    tab = mia.open_tab("/compare?from=1&to=2")
    tab.click(css(".by-company a", text: "Acme"))
    tab.reload()
    expect tab.is_visible("Narrowed to Acme")
      and tab.is_visible("The score fell by 4, from +2 to −2")
    expect tab.texts(css(".mover a")) == ["Bo", "Ann", "Cy"] and tab.count(css(".steady")) == 0
    expect tab.texts(css(".earlier .lane")) == ["Fans 2", "No answer 1"]
    expect table_rows(tab) == ["Acme +2 −1 −2 −1 −2 −4", "Total +2 −1 −2 −1 −2 −4"]
    tab.click("NPS")
    expect chart_figures(tab) == ["+100", "0", "−200", "0", "−100"]

    tab.type("To", "Q3")
    expect tab.is_visible("Narrowed to Acme")
    expect table_rows(tab) == ["Acme +2 −1 −1 0 0 −2", "Total +2 −1 −1 0 0 −2"]
    tab.click("Show the whole firm")
    expect tab.address() == "/compare?from=1&to=3" and tab.count(css(".narrowed")) == 0
    tab.click(css(".by-company a", text: "No company"))
    expect tab.is_visible("Narrowed to No company") and tab.texts(css(".mover a")) == ["Ivy"]
  })
}

test "the picker narrows to an account manager, the unassigned or a company"
    with scenarios, test_tabs {
  play(() => {
    tab = firm_with_companies().open_tab("/compare")
    tab.click("Narrow to")
    expect tab.texts(css("[role=option] span")).join(", ")
      == "Admin's companies, Mia's companies, Unassigned, No company, Acme, Birch, Cole, Dune"

    narrow_to(tab, "unas")
    expect tab.is_visible("Narrowed to Unassigned, which includes clients with no company")
    expect chart_figures(tab) == ["+1", "−1", "−1", "−1", "−2"]

    narrow_to(tab, "mia")
    expect tab.is_visible("Narrowed to Mia's companies")
    expect table_rows(tab)
      == ["Cole +1 −1 0 +1 +1 0", "Birch −1 0 +2 +1 +2 +3", "Total 0 −1 +2 +2 +3 +3"]
    tab.click("NPS")
    expect chart_figures(tab) == ["0", "−50", "+100", "+25", "+75"]

    narrow_to(tab, "cole")
    expect chart_figures(tab) == ["+1", "−1", "0", "+1", "+1"]
    expect tab.is_disabled("NPS")
  })
}

test "the page says so if nobody there answered, and shows no figures" with scenarios, test_tabs {
  play(() => {
    tab = firm_with_companies().open_tab("/companies")
    tab.click("Dune")
    tab.click("Compare its rounds")
    expect tab.is_visible("Narrowed to Dune")
      and tab.is_visible("Nobody there answered either Q1 or Q2.")
    expect tab.count(css(".waterfall, .by-company, .part")) == 0
  })
}

test "the page says so if the company has gone, even while it's being looked at"
    with scenarios, test_tabs {
  play(() => {
    mia = firm_with_companies()
    tab = mia.open_tab("/compare")
    narrow_to(tab, "Cole")
    saved = tab.address()
    rename_to(mia, "Cole", "acme")
    scenarios.wait(5s)
    expect tab.screen().contains("There's no such company.") and tab.count(css(".waterfall")) == 0

    other = mia.open_tab(each(saved, "/compare?only=%20", "/compare?from=x&only=unasigned"))
    expect other.screen().contains("There's no such company.")
      and other.count(css(".waterfall")) == 0
  })
}
