import test_tabs { css }
import server/scenarios
import ./helpers { joined }
import ./main { play }
import ./page_helpers { column }
import ./sample { sample_firm }

test "each client is listed with their ratings, and leads to their history"
    with scenarios, test_tabs {
  play(() => {
    tab = sample_firm().open_tab("/clients")
    expect tab.texts(css("tbody a")) == ["Ann", "Bo", "Cy", "Di", "Ed", "Flo", "Gus", "Hal"]
    expect column(tab, 2)
      == ["9 3 10", "10 9 8", "5 9 10", "4 10 –", "– 9 –", "6 – 2", "– – 7", "– 7 –"]
    expect column(tab, 3) == ["10", "8", "10", "10", "9", "2", "7", "7"]

    tab.click("Di")
    expect tab.is_visible("Di Ltd · di@example.com")
    expect tab.texts(css(".history .rating")) == ["–", "10", "4"]
  })
}

test "a client who has just been invited is listed as such" with scenarios, test_tabs {
  play(() => {
    tab = joined("mia", :manager).open_tab("/clients")
    expect tab.is_visible("Nobody has been invited yet.")
    tab.click("Invite a client")
    tab.type("Their name", "Ivy")
    tab.type("Their email", "ivy@example.com")
    tab.click("Invite")
    expect tab.value("Their name") == ""
    tab.click("Done")
    expect column(tab, 1) == ["Ivy"] and column(tab, 4) == ["Invited"]
  })
}
