import test_tabs
import server/scenarios { anonymous }
import ./helpers { answer, joined, lines_of, open_round, rename_to, signed_in }
import ./main { play }
import ./page_helpers { narrow_to }
import ./sample { firm_with_companies }

test "only a manager gets the spreadsheet, in which a comment can't run as a formula"
    with scenarios {
  play(() => {
    (manager, ann) = (signed_in("admin"), joined("Ann", company: "Acme"))
    answer(ann, open_round(manager, "Spring"), 6, "=1+1")
    expect lines_of(manager, "/answers.csv")[1..] == ["Spring,Ann,Acme,6,Critic,'=1+1"]
    expect ann.get("/answers.csv").status() == 403
    expect anonymous().get("/answers.csv").status() == 401
  })
}

test "the table by company is downloaded as it's narrowed" with scenarios, test_tabs {
  play(() => {
    mia = firm_with_companies()
    tab = mia.open_tab("/compare")
    expect lines_of(mia, tab.attribute("Download the table", "href") else "") == [
      "Company,Start (Q1),Went silent,Changed minds,New voices,End (Q2),Change",
      "Acme,2,-1,-2,-1,-2,-4",
      "Cole,1,-1,0,1,1,0",
      "Birch,-1,0,2,1,2,3",
      "No company,-1,0,1,0,0,1",
      "Total,1,-2,1,1,1,0",
    ]

    narrow_to(tab, "Cole")
    link = tab.attribute("Download the table", "href") else ""
    rename_to(mia, "Cole", "=1+1")
    expect lines_of(mia, link)[1..] == ["'=1+1,1,-1,0,1,1,0", "Total,1,-1,0,1,1,0"]

    rename_to(mia, "=1+1", "Acme")
    expect mia.get(link).status() == 404 and mia.get(link).body.contains("no such company")
    expect mia.get("/by-company.csv?from=1&to=1").status() == 400
  })
}
