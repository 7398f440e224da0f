import test_tabs { BrowserTab, css }
import server/scenarios { anonymous, checkpoint }
import ./helpers { answer, id_of, joined, mailed_code, open_round, signed_in }
import ./main { play }
import ./page_helpers { chart_figures, follow_ups_shown_to, table_rows }
import ./people
import ./reset
import ./rounds
import ./sample { answer_as_in_q2, firm_of_fans, firm_with_companies, sample_firm }

test "any two rounds can be compared, and the older always comes first" with scenarios {
  play(() => {
    manager = sample_firm()
    for (from, to) in [(1, 3), (3, 1)] {
      expect manager.send(Server.comparison.between(from, to))?.bridge
        == Bridge { start: -1, went_silent: 1, changed_minds: 1, new_voices: 0, end: 1 }
    }

    expect manager.send(Server.comparison.between(2, 2)) fails e and e.kind is :invalid
    expect manager.send(Server.comparison.between(2, 9)) fails e and e.kind is :not_found
    expect signed_in("Ann").send(Server.comparison.between(1, 2)) fails e and e.kind is :forbidden
  })
}

test "an open round is only compared unasked if there's no other pair" with scenarios {
  play(() => {
    manager = signed_in("admin")
    expected: List<(Int, Int)?> = [none, (1, 2), (1, 2), (2, 3)]
    for i, ids in expected {
      id = open_round(manager, "Q{i}")
      compared = manager.send(Server.comparison.between(none, none))
      expect compared.map(it => (it.earlier.id, it.later.id)) == ids
      manager.send(Server.rounds.close(id))
    }
  })
}

// ## Through the page

// Gives a bar's top and its height.
fn bar(tab: BrowserTab, part: Str) -> (F64?, F64?) {
  target = css(".waterfall .{part}")
  (tab.attribute(target, "y")?.to_float(), tab.attribute(target, "height")?.to_float())
}

test "the chart leads from one score to the other, for whichever rounds are chosen"
    with scenarios, test_tabs {
  play(() => {
    tab = sample_firm().open_tab("/compare")
    expect tab.is_visible("The score fell by 2, from +3 to +1")
    expect tab.is_visible("The biggest reason is clients who went silent.")
    expect tab.texts(css(".waterfall .axis > div"))
      == ["Q2", "Went silent", "Changed minds", "New voices", "Q3"]
    expect chart_figures(tab) == ["+3", "−2", "+1", "−1", "+1"]

    // A score of 3 is 30 pixels from the top, and each client is 70 pixels.
    expect bar(tab, "went_silent") == (30.0, 140.0)
    expect bar(tab, "changed_minds") == (100.0, 70.0) and bar(tab, "new_voices") == (100.0, 70.0)

    tab.type("To", "Q1")
    expect tab.value("From") == "1" and tab.value("To") == "2"
    expect chart_figures(tab) == ["−1", "+1", "+2", "+1", "+3"]
    expect bar(tab, "went_silent") == (187.5, 52.5)
  })
}

test "on a phone, each word under the chart is whole, and no label overlaps the next"
    with scenarios, test_tabs {
  set_time_limit(2m)
  play(() => {
    tab = firm_with_companies().open_tab("/compare")
    for width in [375, 360, 320] {
      tab.resize(width, 800)
      words = tab.bounding_boxes(css(".waterfall .word"))

      // A word that's broken is two lines tall, and "Went" is too short to be.
      expect words.size == 6 and words.all(word => word.height < 1.5 * words[0].height)
      expect not tab.overflows_horizontally(css(".waterfall .axis, .waterfall .axis > div"))
      labels = tab.bounding_boxes(css(".waterfall .axis > div"))
      for i in 1..labels.size {
        expect labels[i - 1].x + labels[i - 1].width < labels[i].x + 0.1
      }
    }
  })
}

test "a comparison needs two rounds, and says if one is still open" with scenarios, test_tabs {
  play(() => {
    tab = signed_in("admin").open_tab("/compare")
    expect tab.is_visible("Once there are two rounds, you'll see here why the score moved.")
    tab.close()
    later_tab = sample_firm(leave_last_open: true).open_tab("/compare?from=2&to=3")
    expect later_tab.has_text(css(".alert"), "Q3 is still open")
  })
}

test "each client is listed once, in their own part, with what they did to the score"
    with scenarios, test_tabs {
  play(() => {
    tab = sample_firm().open_tab("/compare")
    expect tab.texts(css(".part h2"))
      == ["Went silent (3) −2", "Changed minds (2) +1", "New voices (2) −1"]
    expect tab.texts(css(".part.went_silent a")) == ["Di", "Ed", "Hal"]
    expect tab.texts(css(".part.changed_minds a")) == ["Ann", "Bo"]
    expect tab.texts(css(".part.new_voices a")) == ["Flo", "Gus"]
    expect tab.texts(css(".part .chips"))
      == ["10 → –", "9 → –", "7 → –", "3 → 10", "9 → 8", "– → 2", "– → 7"]
    expect tab.texts(css(".part li .change")) == ["−1", "−1", "0", "+2", "−1", "−1", "0"]
    expect tab.texts(css("li:has(.badge) a")) == ["Flo"]
    expect tab.is_visible("Di on Q2") and tab.is_visible("Ann on Q3")
    expect tab.count(css(".alert")) == 0
    tab.click("1 client stayed in the same group")
    expect tab.texts(css(".steady a")) == ["Cy"]

    tab.visit("/compare?from=1&to=2")
    expect tab.has_text(css(".alert"), "1 critic went silent.")
  })
}

test "a client who joined between the two rounds isn't marked as returning"
    with scenarios, test_tabs {
  play(() => {
    tab = firm_of_fans().open_tab("/compare?from=2&to=4")
    expect tab.texts(css(".part.new_voices a")) == ["A", "C"]
    expect tab.texts(css("li:has(.badge) a")) == ["A"]
  })
}

test "a client at a new address is one who went silent, and one new voice"
    with scenarios, test_tabs {
  play(() => {
    mia = firm_with_companies()
    mia.send(Server.people.set_disabled(id_of(mia, "Di"), true))
    since = checkpoint()
    mia.send(Server.people.invite("Di", "Birch", "di2@example.com", :client))
    anonymous().send(Server.reset.set_password(mailed_code("di2", since), "a-password"))
    third = open_round(mia, "Q3")
    answer_as_in_q2(third, apart_from: ["Di"])
    answer(signed_in("di2"), third, 9)
    mia.send(Server.rounds.close(third))

    tab = mia.open_tab("/compare?from=2&to=3")
    expect chart_figures(tab) == ["+1", "−1", "0", "+1", "+1"]
    expect table_rows(tab).has("Birch +2 −1 0 +1 +2 0")
    expect tab.texts(css(".part.went_silent a, .part.new_voices a")) == ["Di", "Di"]
    expect not tab.is_visible("Returning") and follow_ups_shown_to(mia).names == "Ann Cy"
  })
}

test "a disabled client counts as silent, and is only worth a call once they're enabled"
    with scenarios, test_tabs {
  play(() => {
    mia = firm_with_companies()
    mia.send(Server.people.set_disabled(id_of(mia, "Cy"), true))
    third = open_round(mia, "Q3")
    answer_as_in_q2(third, apart_from: ["Cy"])
    mia.send(Server.rounds.close(third))

    tab = mia.open_tab("/compare?from=2&to=3")
    expect chart_figures(tab) == ["+1", "+1", "0", "0", "+2"]
    expect tab.has_text(css(".alert"), "1 critic went silent.")
    expect follow_ups_shown_to(mia).names == "Ann"
    mia.send(Server.people.set_disabled(id_of(mia, "Cy"), false))
    expect follow_ups_shown_to(mia).names == "Ann Cy"
  })
}

test "a long list is folded, but all of it is counted" with scenarios, test_tabs {
  play(() => {
    manager = signed_in("admin")
    manager.send(Server.rounds.close(open_round(manager, "Q1")))
    round = open_round(manager, "Q2")
    for i in 1..=9 { answer(joined("fan{i}"), round, 10) }
    tab = manager.open_tab("/compare")
    expect tab.texts(css(".new_voices h2")) == ["New voices (9) +9"]
    expect tab.count(css(".mover")) == 8
    tab.click("Show all 9")
    expect tab.count(css(".mover")) == 9
  })
}

test "the chart can be in NPS points, whose rounded parts still add up" with scenarios, test_tabs {
  play(() => {
    tab = sample_firm().open_tab("/compare")
    tab.click("NPS")
    expect tab.is_visible("NPS fell by 30, from +50 to +20")
    expect tab.is_visible("The biggest reason is new voices.")

    // The three who answered both rounds went from 33 to 67.
    expect chart_figures(tab) == ["+50", "−17", "+34", "−47", "+20"]
  })
}

test "rounds with no client in common have only the count, even if NPS was showing"
    with scenarios, test_tabs {
  play(() => {
    tab = firm_of_fans().open_tab("/compare?from=3&to=4")
    tab.click("NPS")
    expect chart_figures(tab) == ["+100", "0", "0", "0", "+100"]
    expect not tab.screen().contains("There's no NPS")

    tab.type("To", "Q5")
    tab.type("From", "Q4")
    expect chart_figures(tab) == ["+2", "−2", "0", "0", "0"]
    expect tab.is_visible("The score fell by 2, from +2 to 0")
    expect tab.is_visible(
      "There's no NPS for this comparison, since no client answered both Q4 and Q5."
    )
    expect tab.is_disabled("NPS") and tab.attribute("Fans − critics", "aria-pressed") == "true"

    tab.type("From", "Q1")
    tab.type("To", "Q2")
    expect chart_figures(tab) == ["+1", "−1", "0", "+1", "+1"]
    expect tab.is_visible(
      "There's no NPS for this comparison, since no client answered both Q1 and Q2."
    )
  })
}

test "the ribbons join each group to where its clients went" with scenarios, test_tabs {
  play(() => {
    tab = sample_firm().open_tab("/compare")
    expect tab.texts(css(".earlier .lane")) == ["Fans 4", "Neutrals 1", "Critics 1", "No answer 2"]
    expect tab.texts(css(".later .lane")) == ["Fans 2", "Neutrals 2", "Critics 1", "No answer 3"]
    expect tab.count(css(".flow-chart path")) == 7
    expect tab.count(css(`.went_silent[data-tip="Fans → No answer: 2"]`)) == 1

    // Ann starts below five clients of 27.5 units each, two gaps and the heading, and ends below
    // Cy.
    anns_ribbon = tab.attribute(css(`.changed_minds[data-tip="Critics → Fans: 1"]`), "d") else ""
    expect anns_ribbon.starts_with("M110 203.5 C200 203.5 200 57.5 290 57.5 V85")
  })
}

test "a ribbon's count can be read with only a keyboard" with scenarios, test_tabs {
  play(() => {
    tab = sample_firm().open_tab("/compare")
    tab.focus("NPS")
    for _ in 0..3 { tab.press("tab") }
    scenarios.wait(1s)
    expect tab.texts(css("[role=tooltip]")) == ["Fans → No answer: 2"]
  })
}
