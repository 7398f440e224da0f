import test_tabs { css }
import server/scenarios { becomes_true }
import ./helpers { answer, id_of, signed_in }
import ./main { play }
import ./page_helpers { column }
import ./people
import ./sample { sample_firm }

test "the rounds are listed with their scores, newest first" with scenarios, test_tabs {
  play(() => {
    tab = sample_firm().open_tab("/rounds")
    expect column(tab, 1) == ["Q3", "Q2", "Q1"]
    expect column(tab, 3) == ["5", "6", "5"]
    expect tab.texts(css(".group-bar .fan")) == ["2", "4", "2"]
    expect tab.texts(css(".group-bar .critic")) == ["1", "1", "3"]
    expect column(tab, 5) == ["+1", "+3", "−1"]
    expect column(tab, 6) == ["−2", "+4", ""]
    expect column(tab, 7) == ["+20", "+50", "−20"]
  })
}

test "a new round is named for the quarter, and no second one is offered"
    with scenarios, test_tabs {
  play(() => {
    tab = signed_in("admin").open_tab("/rounds")
    expect tab.is_visible("No round has been opened yet.")
    tab.click("Open a round")
    expect tab.value("Closing time") == "2027-03-15T17:00"
    tab.type("Closing time", "2027-02-28T17:00")
    tab.click("Open the round")
    expect tab.is_visible("That time has already passed.")

    tab.type("Closing time", "2027-03-31T17:00")
    tab.click("Open the round")
    expect tab.address() == "/rounds/1"
    tab.visit("/rounds")
    expect column(tab, 1) == ["Q1 2027"] and column(tab, 2) == ["Open until Mar 31, 2027, 5:00 PM"]
    expect not tab.is_visible("Open a round")
  })
}

test "a round shows its figures, how the ratings are spread, and each answer"
    with scenarios, test_tabs {
  play(() => {
    tab = sample_firm().open_tab("/rounds/2")
    expect tab.texts(css(".stats dt + dd")) == ["+3", "4", "1", "1"]
    expect tab.texts(css(".stats dd + dd"))
      == ["NPS +50", "67% of answers", "17% of answers", "17% of answers"]
    expect tab.texts(css(".spread text")) == ["1", "1", "3", "1"]
    expect tab.attribute(css(`[data-tip="3 clients said 9"]`), "height") == "120"
    expect tab.attribute(css(`[data-tip="1 client said 3"]`), "height") == "40"
    expect tab.texts(css("tbody a")) == ["Ann", "Hal", "Bo", "Cy", "Ed", "Di"]
    expect column(tab, 2) == ["3", "7", "9", "9", "9", "10"]
    expect column(tab, 3) == ["Critic", "Neutral", "Fan", "Fan", "Fan", "Fan"]
    expect column(tab, 4)[0] == "Ann on Q2"
  })
}

test "an open round follows the answers as they come, and doesn't wait for a former client"
    with scenarios, test_tabs {
  play(() => {
    manager = sample_firm(leave_last_open: true)
    tab = manager.open_tab("/rounds/3")
    expect tab.texts(css(".waiting a")) == ["Di", "Ed", "Hal"]

    answer(signed_in("Di"), 3, 10)
    manager.send(Server.people.set_disabled(id_of(manager, "Hal"), true))
    expect becomes_true(15s, () => tab.texts(css(".waiting a")) == ["Ed"])
    expect tab.texts(css(".stats dt + dd")) == ["+2", "3", "2", "1"]
  })
}

test "a client who goes to a round's address is turned away" with scenarios, test_tabs {
  play(() => {
    _ = sample_firm()
    tab = signed_in("Bo").open_tab("/rounds/2")
    expect tab.is_visible("Go to the start") and not tab.received_text().contains("Ann")
  })
}
