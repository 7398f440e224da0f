// Comparisons of just some of the clients.
import server/scenarios { TestClient }
import ../share/explanation { Bridge }
import ../share/scope { Scope }
import ./account { signed_in }
import ./companies { company_called, rename_to }
import ./comparison { Comparison }
import ./main { play }
import ./people { id_of }
import ./sample { firm_with_companies }

fn narrowed(manager: TestClient, scope: Scope) -> Comparison {
  manager.send(Server.comparison.between(1, 2, scope: scope)) else panic("both rounds exist")
}

fn figures(bridge: Bridge) -> (Int, Int, Int, Int, Int) {
  (bridge.start, bridge.went_silent, bridge.changed_minds, bridge.new_voices, bridge.end)
}

test "a comparison can be of one company, or of those who have none" with scenarios {
  play(() => {
    mia = firm_with_companies()
    acme = narrowed(mia, :company(company_called(mia, "Acme").id))
    expect acme.movers.map(it => it.client.name) == ["Ann", "Bo", "Cy"]
    expect acme.points.map(figures) == (100, 0, -200, 0, -100)
    expect figures(narrowed(mia, :no_company).bridge) == (-1, 0, 1, 0, 0)

    cole = Scope.company(company_called(mia, "Cole").id)
    expect narrowed(mia, cole).points is none
    rename_to(mia, "Cole", "Coal")
    expect figures(narrowed(mia, cole).bridge) == (1, -1, 0, 1, 1)
    rename_to(mia, "Coal", "acme")
    expect narrowed(mia, cole) fails e and e.kind is :not_found
  })
}

test "a comparison can be of an account manager's companies, or of the unassigned" with scenarios {
  play(() => {
    mia = firm_with_companies()
    hers = narrowed(mia, :manager(id_of(mia, "Mia")))
    expect figures(hers.bridge) == (0, -1, 2, 2, 3)
    expect hers.points.map(figures) == (0, -50, 100, 25, 75)
    expect hers.company_rows.map(it => it.name) == ["Cole", "Birch"]
    expect figures(narrowed(mia, :unassigned).bridge) == (1, -1, -1, -1, -2)
    expect narrowed(mia, :manager(id_of(mia, "admin"))).movers.is_empty()
    expect narrowed(mia, :manager("nobody")) fails e and e.kind is :not_found
  })
}

test "once the only account manager has gone, the unassigned are the whole firm" with scenarios {
  play(() => {
    (_, admin) = (firm_with_companies(), signed_in("admin"))
    id = id_of(admin, "Mia")
    admin.send(each(Server.people.set_disabled(id, true), Server.people.set_role(id, :client)))
    admin.send(Server.people.set_disabled(id, false))
    expect figures(narrowed(admin, :unassigned).bridge) == (1, -2, 1, 1, 1)
    expect narrowed(admin, :manager(id)).movers.is_empty()
  })
}
