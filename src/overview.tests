import calls
import test_tabs { css }
import server/scenarios
import ./helpers { answer, joined, open_round, signed_in }
import ./main { play }
import ./rounds
import ./sample { sample_firm }

test "a new firm is shown how to begin" with scenarios, test_tabs {
  play(() => {
    tab = signed_in("admin").open_tab("/")
    expect tab.is_visible("Invite your clients")
    tab.click("Open a round")
    tab.click("Open the round")
    tab.click("Overview")
    expect tab.is_visible("0 of 0 clients have answered")
  })
}

test "the overview follows the open round, and explains the last closed one"
    with scenarios, test_tabs {
  play(() => {
    tab = sample_firm(leave_last_open: true).open_tab("/")
    expect tab.is_visible("5 of 8 clients have answered")
    expect tab.is_visible("The score rose by 4, from −1 to +3")
  })
}

test "the trend has each closed round's score, to scale" with scenarios, test_tabs {
  play(() => {
    tab = sample_firm(leave_last_open: true).open_tab("/")
    expect tab.texts(css(".trend .axis a")) == ["Q1", "Q2"]
    expect tab.texts(css(".trend text")) == ["−1", "+3"]

    // The 200 pixels below the margin of 16 run from 4 fans down to 3 critics.
    expect tab.attribute(css(".trend text", text: "−1"), "y")?.starts_with("158.8") == true
    expect tab.attribute(css(`.trend [data-tip="Fans: 4"]`), "y") == "16"
    expect tab.attribute(css(`.trend [data-tip="Critics: 3"]`), "height")?.starts_with("85.7")
      == true
  })
}

test "after years of rounds, the charts and the list of clients show the latest"
    with scenarios, test_tabs {
  play(() => {
    (manager, ann) = (signed_in("admin"), joined("ann"))
    for number in 1..=9 {
      round = open_round(manager, "R{number}")
      answer(ann, round, number)
      manager.send(Server.rounds.close(round))
    }

    (tab, anns_tab) = (manager.open_tab("/"), ann.open_tab("/"))
    expect tab.texts(css(".trend .axis a")).join(" ") == "R2 R3 R4 R5 R6 R7 R8 R9"
    tab.click("Clients")
    expect tab.texts(css(".chips")) == ["4 5 6 7 8 9"]
    expect anns_tab.texts(css(".point")).join(" ") == "2 3 4 5 6 7 8 9"
    expect anns_tab.count(css(".history li")) == 9
  })
}
