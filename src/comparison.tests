import test_tabs { BrowserTab, css }
import server/scenarios
import ./account { signed_in }
import ./main { play }
import ./rounds { open_round }
import ./sample { sample_firm }

test "any two rounds can be compared, and the older always comes first" with scenarios {
  play(() => {
    manager = sample_firm()
    for (from, to) in [(1, 3), (3, 1)] {
      expect manager.send(Server.comparison.between(from, to))?.bridge
        == Bridge { start: -1, went_silent: 1, changed_minds: 1, new_voices: 0, end: 1 }
    }

    expect manager.send(Server.comparison.between(2, 2)) fails e and e.kind is :invalid
    expect manager.send(Server.comparison.between(2, 9)) fails e and e.kind is :not_found
    expect signed_in("Ann").send(Server.comparison.between(1, 2)) fails e and e.kind is :forbidden
  })
}

test "an open round is only compared unasked if there's no other pair" with scenarios {
  play(() => {
    manager = signed_in("admin")
    expected: List<(Int, Int)?> = [none, (1, 2), (1, 2), (2, 3)]
    for i, ids in expected {
      id = open_round(manager, "Q{i}")
      compared = manager.send(Server.comparison.between(none, none))
      expect compared.map(it => (it.earlier.id, it.later.id)) == ids
      manager.send(Server.rounds.close(id))
    }
  })
}

// ## Through the page

// Gives a bar's top and its height.
fn bar(tab: BrowserTab, part: Str) -> (F64?, F64?) {
  target = css(".waterfall .{part}")
  (tab.attribute(target, "y")?.to_float(), tab.attribute(target, "height")?.to_float())
}

test "the chart leads from one score to the other, for whichever rounds are chosen"
    with scenarios, test_tabs {
  play(() => {
    tab = sample_firm().open_tab("/compare")
    expect tab.is_visible("The score fell by 2, from +3 to +1")
    expect tab.is_visible("The biggest reason is clients who went silent.")
    expect tab.texts(css(".waterfall .axis span"))
      == ["Q2", "Went silent", "Changed minds", "New voices", "Q3"]
    expect tab.texts(css(".waterfall .figure")) == ["+3", "−2", "+1", "−1", "+1"]

    // A score of 3 is 30 pixels from the top, and each client is 70 pixels.
    expect bar(tab, "went_silent") == (30.0, 140.0)
    expect bar(tab, "changed_minds") == (100.0, 70.0) and bar(tab, "new_voices") == (100.0, 70.0)

    tab.type("To", "Q1")
    expect tab.value("From") == "1" and tab.value("To") == "2"
    expect tab.texts(css(".waterfall .figure")) == ["−1", "+1", "+2", "+1", "+3"]
    expect bar(tab, "went_silent") == (187.5, 52.5)
  })
}

test "a comparison needs two rounds, and says if one is still open" with scenarios, test_tabs {
  play(() => {
    tab = signed_in("admin").open_tab("/compare")
    expect tab.is_visible("Once there are two rounds, you'll see here why the score moved.")
    tab.close()
    later_tab = sample_firm(leave_last_open: true).open_tab("/compare?from=2&to=3")
    expect later_tab.has_text(css(".alert"), "Q3 is still open")
  })
}
