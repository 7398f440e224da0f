import calls { Edit }
import test_tabs { css }
import server/scenarios
import ./helpers {
  answer, give_to, id_of, joined, joined_with_id, open_round, play_round, signed_in,
}
import ./main { play }
import ./notes
import ./page_helpers { ShownCalls, calls_shown_in, calls_shown_to }
import ./people { Details }
import ./rounds
import ./sample { firm_with_companies, sample_firm }

test "a critic is worth a call even if they always were one, and a steady neutral isn't" {
  expect is_worth_a_call(Move { before: 2, after: 5 })
  expect not is_worth_a_call(Move { before: 8, after: 7 })
}

test "a client isn't silent until the round has closed, or for longer than one round"
    with scenarios, test_tabs {
  play(() => {
    (manager, _) = (signed_in("admin"), joined("A"))
    play_round(manager, "Q1", [("A", 9)])
    second = open_round(manager, "Q2")
    expect calls_shown_to(manager).rows.is_empty()
    manager.send(Server.rounds.close(second))
    expect calls_shown_to(manager).rows == ["A Unassigned Q2 9 → –"]
    play_round(manager, "Q3", [])
    expect calls_shown_to(manager).rows.is_empty()
  })
}

test "ties go by name, whatever its case or accents" with scenarios {
  play(() => {
    manager = signed_in("admin")
    round = open_round(manager, "Q1")
    for i, name in ["Zoe", "Émile", "de Vries", "Ann"] {
      (client, id) = joined_with_id("c{i}")
      renaming = Edit.of(Details { name: "c{i}", company: "" }, Details { name, company: "" })
      _ = manager.send(Server.people.change_details(id, renaming))
      answer(client, round, 3)
    }

    expect manager.send(Server.overview.show()).follow_ups.map(it => it.client.name)
      == ["Ann", "de Vries", "Émile", "Zoe"]
  })
}

// A scene can't put two calls off in the same instant.
test "calls that are put off until the same time go by name, whatever its case or accents" {
  start = Moment.epoch()
  waits: List<(Text, Duration)> = [
    ("Ann", 2ms),
    ("Zoe", 1ms),
    ("Émile", 1ms),
    ("de Vries", 1ms),
    ("Yves", 0ms),
  ]
  put_off = waits.map(((name, time)) => PutOffCall {
    follow_up: FollowUp {
      client: Client { id: name, name, company: "" },
      round: Round { id: 1, name: "Q1", opened_at: start, closes_at: start, is_open: false },
      move: Move { after: 3 },
      is_noted: false,
      account_manager: none,
      is_mine: false,
      may_put_off: true,
    },
    manager_name: "Mia",
    until: start + time,
  })

  expect soonest_first(put_off).map(it => it.follow_up.client.name)
    == ["Yves", "de Vries", "Émile", "Zoe", "Ann"]
}

test "a new firm is shown how to begin" with scenarios, test_tabs {
  play(() => {
    tab = signed_in("admin").open_tab("/")
    expect tab.is_visible("Invite your clients")
    tab.click("Open a round")
    tab.click("Open the round")
    tab.click("Overview")
    expect tab.is_visible("0 of 0 clients have answered")
  })
}

test "the overview follows the open round, and explains the last closed one"
    with scenarios, test_tabs {
  play(() => {
    tab = sample_firm(leave_last_open: true).open_tab("/")
    expect tab.is_visible("5 of 8 clients have answered")
    expect tab.is_visible("The score rose by 4, from −1 to +3")
  })
}

test "those who fell or went silent are worth a call, until there's a note"
    with scenarios, test_tabs {
  play(() => {
    manager = sample_firm()
    manager.send(Server.notes.add(id_of(manager, "Di"), "She's on leave"))
    expect calls_shown_to(manager) is ShownCalls { names: "Flo Bo Ed Hal Di", noted: "Di", .. }
  })
}

test "each client is judged on the open round if they've answered it, and the lowest come first"
    with scenarios, test_tabs {
  play(() => {
    manager = signed_in("admin")
    for name in ["A", "B", "C", "D", "E", "F"] { _ = joined(name) }
    play_round(manager, "Q1", [("A", 9), ("C", 10), ("D", 10), ("E", 3), ("F", 5)])
    play_round(manager, "Q2", [("A", 8), ("B", 2), ("C", 10), ("E", 3), ("F", 5)])
    manager.send(Server.people.set_disabled(id_of(manager, "E"), true))
    expect calls_shown_to(manager).rows == [
      "B Unassigned Q2 – → 2",
      "F Unassigned Q2 5 → 5",
      "A Unassigned Q2 9 → 8",
      "D Unassigned Q2 10 → –",
    ]

    third = open_round(manager, "Q3")
    answer(signed_in("C"), third, 0, "We are leaving")
    answer(signed_in("F"), third, 9)
    expect calls_shown_to(manager).rows == [
      "C Unassigned Q3 10 → 0",
      "B Unassigned Q2 – → 2",
      "A Unassigned Q2 9 → 8",
      "D Unassigned Q2 10 → –",
    ]

    manager.send(Server.notes.add(id_of(manager, "C"), "Called"))
    expect calls_shown_to(manager).rows == [
      "B Unassigned Q2 – → 2",
      "A Unassigned Q2 9 → 8",
      "D Unassigned Q2 10 → –",
      "C Unassigned Noted Q3 10 → 0",
    ]
  })
}

test "a critic is worth a call from the very first round" with scenarios, test_tabs {
  play(() => {
    manager = signed_in("admin")
    first = open_round(manager, "Q1")
    answer(joined("A"), first, 6)
    answer(joined("B"), first, 7)
    expect calls_shown_to(manager).rows == ["A Unassigned Q1 – → 6"]
    manager.send(Server.rounds.close(first))
    expect calls_shown_to(manager).rows == ["A Unassigned Q1 – → 6"]
    _ = open_round(manager, "Q2")
    expect calls_shown_to(manager).rows == ["A Unassigned Q1 – → 6"]
  })
}

test "each call has its account manager, and the list can be just one's own"
    with scenarios, test_tabs {
  play(() => {
    mia = firm_with_companies()
    tab = mia.open_tab("/")
    expect calls_shown_in(tab).names == "Ann Cy Bo Gus"
    expect calls_shown_in(tab).whose == ["Unassigned", "Unassigned", "Unassigned", "Mia's call"]
    tab.click("My companies")
    expect calls_shown_in(tab).names == "Gus" and tab.is_visible("Worth a call (1)")

    for (manager, own) in [("Admin", "Gus"), ("Mia", "Ann Cy Bo Gus")] {
      give_to(mia, "Acme", manager)
      tab.reload()
      expect calls_shown_in(tab).whose[0] == "{manager}'s call"
      tab.click("My companies")
      expect calls_shown_in(tab).names == own
    }
  })
}

test "the trend has each closed round's score, to scale" with scenarios, test_tabs {
  play(() => {
    tab = sample_firm(leave_last_open: true).open_tab("/")
    expect tab.texts(css(".trend .axis a")) == ["Q1", "Q2"]
    expect tab.texts(css(".trend text")) == ["−1", "+3"]

    // The 200 pixels below the margin of 16 run from 4 fans down to 3 critics.
    expect tab.attribute(css(".trend text", text: "−1"), "y")?.starts_with("158.8") == true
    expect tab.attribute(css(`.trend [data-tip="Fans: 4"]`), "y") == "16"
    expect tab.attribute(css(`.trend [data-tip="Critics: 3"]`), "height")?.starts_with("85.7")
      == true
  })
}

test "a note from before the latest round doesn't count as following it up" with scenarios {
  play(() => {
    (manager, (ann, ann_id)) = (signed_in("admin"), joined_with_id("ann"))
    first = open_round(manager, "Q1")
    manager.send(Server.notes.add(ann_id, "All is well"))
    manager.send(Server.rounds.close(first))
    scenarios.wait(1h)
    answer(ann, open_round(manager, "Q2"), 1)
    expect manager.send(Server.overview.show()).follow_ups is [FollowUp { is_noted: false, .. }]
  })
}

test "only a note that's written since an answer was last saved marks it as noted"
    with scenarios, test_tabs {
  play(() => {
    mia = firm_with_companies()
    (ann, ann_id, third) = (signed_in("Ann"), id_of(mia, "Ann"), open_round(mia, "Q3"))
    mia.send(Server.notes.add(ann_id, "Called about Q2"))
    answer(ann, third, 0)
    answer(signed_in("Cy"), third, 6)
    expect calls_shown_to(mia) is ShownCalls { names: "Ann Cy Bo Gus", noted: "", .. }
    mia.send(Server.notes.add(ann_id, "Called about Q3"))
    expect calls_shown_to(mia) is ShownCalls { names: "Cy Bo Gus Ann", noted: "Ann", .. }
    answer(ann, third, 0, "And another thing")
    expect calls_shown_to(mia) is ShownCalls { names: "Ann Cy Bo Gus", noted: "", .. }
    mia.send(Server.notes.add(id_of(mia, "Bo"), "Left a message"))
    expect calls_shown_to(mia) is ShownCalls { names: "Ann Cy Gus Bo", noted: "Bo", .. }
  })
}

test "a client is noted until the last note about them is deleted" with scenarios, test_tabs {
  play(() => {
    (mia, admin) = (firm_with_companies(), signed_in("admin"))
    ann_id = id_of(mia, "Ann")
    for author in [mia, admin] { author.send(Server.notes.add(ann_id, "Called")) }
    [admins, mias] = mia.send(Server.notes.about(ann_id)) else panic("each wrote one")

    mia.send(Server.notes.delete(ann_id, mias.id))
    expect calls_shown_to(mia) is ShownCalls { names: "Cy Bo Gus Ann", noted: "Ann", .. }
    admin.send(Server.notes.delete(ann_id, admins.id))
    expect calls_shown_to(mia) is ShownCalls { names: "Ann Cy Bo Gus", noted: "", .. }
  })
}

test "after years of rounds, the charts and the list of clients show the latest"
    with scenarios, test_tabs {
  play(() => {
    (manager, ann) = (signed_in("admin"), joined("ann"))
    for number in 1..=9 {
      round = open_round(manager, "R{number}")
      answer(ann, round, number)
      manager.send(Server.rounds.close(round))
    }

    (tab, anns_tab) = (manager.open_tab("/"), ann.open_tab("/"))
    expect tab.texts(css(".trend .axis a")).join(" ") == "R2 R3 R4 R5 R6 R7 R8 R9"
    tab.click("Clients")
    expect tab.texts(css(".chips")) == ["4 5 6 7 8 9"]
    expect anns_tab.texts(css(".point")).join(" ") == "2 3 4 5 6 7 8 9"
    expect anns_tab.count(css(".history li")) == 9
  })
}
