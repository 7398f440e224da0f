import test_tabs { BrowserTab, css }
import server/scenarios
import ./account { signed_in }
import ./main { play }
import ./sample { sample_firm }

// Columns are numbered from 1.
pub fn column(tab: BrowserTab, number: Int) -> List<Text> {
  tab.texts(css("tbody tr > :nth-child({number})"))
}

test "the rounds are listed with their scores, newest first" with scenarios, test_tabs {
  play(() => {
    tab = sample_firm().open_tab("/rounds")
    expect column(tab, 1) == ["Q3", "Q2", "Q1"]
    expect column(tab, 3) == ["5", "6", "5"]
    expect tab.texts(css(".group-bar .fan")) == ["2", "4", "2"]
    expect tab.texts(css(".group-bar .critic")) == ["1", "1", "3"]
    expect column(tab, 5) == ["+1", "+3", "−1"]
    expect column(tab, 6) == ["−2", "+4", ""]
    expect column(tab, 7) == ["+20", "+50", "−20"]
  })
}

test "a new round is named for the quarter, and no second one is offered"
    with scenarios, test_tabs {
  play(() => {
    tab = signed_in("admin").open_tab("/rounds")
    expect tab.is_visible("No round has been opened yet.")
    tab.click("Open a round")
    expect tab.value("Closing time") == "2027-03-15T17:00"
    tab.type("Closing time", "2027-02-28T17:00")
    tab.click("Open the round")
    expect tab.is_visible("That time has already passed.")

    tab.type("Closing time", "2027-03-31T17:00")
    tab.click("Open the round")
    expect tab.address() == "/rounds/1"
    tab.visit("/rounds")
    expect column(tab, 1) == ["Q1 2027"] and column(tab, 2) == ["Open until Mar 31, 2027, 5:00 PM"]
    expect not tab.is_visible("Open a round")
  })
}
