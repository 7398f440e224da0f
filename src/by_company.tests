import test_tabs { css }
import server/scenarios
import ../share/explanation { Move }
import ./clients { Client }
import ./helpers { answer, id_of, joined, move_to, open_round, rename_to }
import ./main { play }
import ./page_helpers { column, table_rows }
import ./people
import ./rounds
import ./sample { firm_with_companies }

fn mover_at(company: Str, move: Move) -> Mover {
  Mover {
    client: Client { id: "", name: "", company },
    company_id: if company.is_empty() { none } else { company },
    move,
    comment: "",
    is_returning: false,
  }
}

test "ties go by name, whatever its case or accents, and no company is last even if it fell most" {
  tied = ["Zed", "Émile", "de Vries", "No company"].map(name => mover_at(name, Move { after: 7 }))
  movers = [mover_at("", Move { before: 10, after: 0 }), mover_at("Acme", Move { after: 9 })].list()
    + tied
    + [mover_at("Yew", Move { before: 9 })]
  rows = rows_for(movers)
  expect rows.map(it => it.name)
    == ["Yew", "de Vries", "Émile", "No company", "Zed", "Acme", "No company"]
  expect rows[6].company_id is none and rows_for([]).is_empty()
}

// ## Through the page

test "the table has each company where someone answered, and the firm's total"
    with scenarios, test_tabs {
  play(() => {
    mia = firm_with_companies()
    if each(false, true) { mia.send(Server.people.set_disabled(id_of(mia, "Bo"), true)) }
    tab = mia.open_tab("/compare")
    tab.click("NPS")
    expect tab.texts(css(".by-company thead th"))
      == ["Company", "Q1", "Went silent", "Changed minds", "New voices", "Q2", "Change"]
    expect table_rows(tab) == [
      "Acme +2 −1 −2 −1 −2 −4",
      "Cole +1 −1 0 +1 +1 0",
      "Birch −1 0 +2 +1 +2 +3",
      "No company −1 0 +1 0 0 +1",
      "Total +1 −2 +1 +1 +1 0",
    ]
  })
}

test "correcting a client's company corrects the table, and leaves the total"
    with scenarios, test_tabs {
  play(() => {
    mia = firm_with_companies()
    move_to(mia, "Ann", "birch")
    expect table_rows(mia.open_tab("/compare")) == [
      "Acme +1 −1 0 −1 −1 −2",
      "Cole +1 −1 0 +1 +1 0",
      "Birch 0 0 0 +1 +1 +1",
      "No company −1 0 +1 0 0 +1",
      "Total +1 −2 +1 +1 +1 0",
    ]
  })
}

test "a company that's called No company has a row of its own" with scenarios, test_tabs {
  play(() => {
    mia = firm_with_companies()
    move_to(mia, "Cy", "No company")
    expect column(mia.open_tab("/companies"), 1) == ["Acme", "Birch", "Cole", "Dune", "No company"]
    expect table_rows(mia.open_tab("/compare")) == [
      "Acme +2 −1 −2 0 −1 −3",
      "No company 0 0 0 −1 −1 −1",
      "Cole +1 −1 0 +1 +1 0",
      "Birch −1 0 +2 +1 +2 +3",
      "No company −1 0 +1 0 0 +1",
      "Total +1 −2 +1 +1 +1 0",
    ]
  })
}

test "a merge makes two rows one, and leaves the total" with scenarios, test_tabs {
  play(() => {
    mia = firm_with_companies()
    rename_to(mia, "Cole", "acme")
    expect table_rows(mia.open_tab("/compare")) == [
      "Acme +3 −2 −2 0 −1 −4",
      "Birch −1 0 +2 +1 +2 +3",
      "No company −1 0 +1 0 0 +1",
      "Total +1 −2 +1 +1 +1 0",
    ]
  })
}

test "a long table is in pages, and each has the total of them all" with scenarios, test_tabs {
  set_time_limit(5m)
  play(() => {
    manager = joined("mia", :manager)
    manager.send(Server.rounds.close(open_round(manager, "Q4 2026")))
    round = open_round(manager, "Q1 2027")
    for i in 1..=27 {
      answer(joined("c{i}", company: "Firm {i}"), round, if i == 27 { 0 } else { 10 })
    }

    tab = manager.open_tab("/compare")
    total = "Total of all pages 0 0 0 +25 +25 +25"
    expect table_rows(tab)[0] == "Firm 27 0 0 0 −1 −1 −1" and table_rows(tab)[25..] == [total]
    tab.click("Next page")
    expect table_rows(tab) == ["Firm 25 0 0 0 +1 +1 +1", "Firm 26 0 0 0 +1 +1 +1", total]
  })
}
