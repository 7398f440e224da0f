import calls { Edit }
import test_tabs
import server/scenarios
import ./helpers {
  answer, give_to, id_of, joined, joined_with_id, open_round, play_round, signed_in,
}
import ./main { play }
import ./notes
import ./overview
import ./page_helpers { ShownFollowUps, follow_ups_shown_in, follow_ups_shown_to }
import ./people { Details }
import ./rounds
import ./sample { firm_with_companies, sample_firm }

test "a critic is worth a call even if they always were one, and a steady neutral isn't" {
  expect is_worth_a_call(Move { before: 2, after: 5 })
  expect not is_worth_a_call(Move { before: 8, after: 7 })
}

test "a client isn't silent until the round has closed, or for longer than one round"
    with scenarios, test_tabs {
  play(() => {
    (manager, _) = (signed_in("admin"), joined("A"))
    play_round(manager, "Q1", [("A", 9)])
    second = open_round(manager, "Q2")
    expect follow_ups_shown_to(manager).rows.is_empty()
    manager.send(Server.rounds.close(second))
    expect follow_ups_shown_to(manager).rows == ["A Unassigned Q2 9 → –"]
    play_round(manager, "Q3", [])
    expect follow_ups_shown_to(manager).rows.is_empty()
  })
}

test "ties go by name, whatever its case or accents" with scenarios {
  play(() => {
    manager = signed_in("admin")
    round = open_round(manager, "Q1")
    for i, name in ["Zoe", "Émile", "de Vries", "Ann"] {
      (client, id) = joined_with_id("c{i}")
      renaming = Edit.of(Details { name: "c{i}", company: "" }, Details { name, company: "" })
      _ = manager.send(Server.people.change_details(id, renaming))
      answer(client, round, 3)
    }

    expect manager.send(Server.overview.show()).follow_ups.map(it => it.client.name)
      == ["Ann", "de Vries", "Émile", "Zoe"]
  })
}

// A scene can't put two calls off in the same instant.
test "calls that are put off until the same time go by name, whatever its case or accents" {
  start = Moment.epoch()
  waits: List<(Text, Duration)> = [
    ("Ann", 2ms),
    ("Zoe", 1ms),
    ("Émile", 1ms),
    ("de Vries", 1ms),
    ("Yves", 0ms),
  ]
  put_off = waits.map(((name, time)) => PutOffFollowUp {
    follow_up: FollowUp {
      client: Client { id: name, name, company: "" },
      round: Round { id: 1, name: "Q1", opened_at: start, closes_at: start, is_open: false },
      move: Move { after: 3 },
      is_noted: false,
      account_manager: none,
      is_mine: false,
      may_put_off: true,
    },
    manager_name: "Mia",
    until: start + time,
  })

  expect soonest_first(put_off).map(it => it.follow_up.client.name)
    == ["Yves", "de Vries", "Émile", "Zoe", "Ann"]
}

test "those who fell or went silent are worth a call, until there's a note"
    with scenarios, test_tabs {
  play(() => {
    manager = sample_firm()
    manager.send(Server.notes.add(id_of(manager, "Di"), "She's on leave"))
    expect follow_ups_shown_to(manager)
      is ShownFollowUps { names: "Flo Bo Ed Hal Di", noted: "Di", .. }
  })
}

test "each client is judged on the open round if they've answered it, and the lowest come first"
    with scenarios, test_tabs {
  play(() => {
    manager = signed_in("admin")
    for name in ["A", "B", "C", "D", "E", "F"] { _ = joined(name) }
    play_round(manager, "Q1", [("A", 9), ("C", 10), ("D", 10), ("E", 3), ("F", 5)])
    play_round(manager, "Q2", [("A", 8), ("B", 2), ("C", 10), ("E", 3), ("F", 5)])
    manager.send(Server.people.set_disabled(id_of(manager, "E"), true))
    expect follow_ups_shown_to(manager).rows == [
      "B Unassigned Q2 – → 2",
      "F Unassigned Q2 5 → 5",
      "A Unassigned Q2 9 → 8",
      "D Unassigned Q2 10 → –",
    ]

    third = open_round(manager, "Q3")
    answer(signed_in("C"), third, 0, "We are leaving")
    answer(signed_in("F"), third, 9)
    expect follow_ups_shown_to(manager).rows == [
      "C Unassigned Q3 10 → 0",
      "B Unassigned Q2 – → 2",
      "A Unassigned Q2 9 → 8",
      "D Unassigned Q2 10 → –",
    ]

    manager.send(Server.notes.add(id_of(manager, "C"), "Called"))
    expect follow_ups_shown_to(manager).rows == [
      "B Unassigned Q2 – → 2",
      "A Unassigned Q2 9 → 8",
      "D Unassigned Q2 10 → –",
      "C Unassigned Noted Q3 10 → 0",
    ]
  })
}

test "a critic is worth a call from the very first round" with scenarios, test_tabs {
  play(() => {
    manager = signed_in("admin")
    first = open_round(manager, "Q1")
    answer(joined("A"), first, 6)
    answer(joined("B"), first, 7)
    expect follow_ups_shown_to(manager).rows == ["A Unassigned Q1 – → 6"]
    manager.send(Server.rounds.close(first))
    expect follow_ups_shown_to(manager).rows == ["A Unassigned Q1 – → 6"]
    _ = open_round(manager, "Q2")
    expect follow_ups_shown_to(manager).rows == ["A Unassigned Q1 – → 6"]
  })
}

test "each call has its account manager, and the list can be just one's own"
    with scenarios, test_tabs {
  play(() => {
    mia = firm_with_companies()
    tab = mia.open_tab("/")
    expect follow_ups_shown_in(tab).names == "Ann Cy Bo Gus"
    expect follow_ups_shown_in(tab).whose
      == ["Unassigned", "Unassigned", "Unassigned", "Mia's call"]
    tab.click("My companies")
    expect follow_ups_shown_in(tab).names == "Gus" and tab.is_visible("Worth a call (1)")

    for (manager, own) in [("Admin", "Gus"), ("Mia", "Ann Cy Bo Gus")] {
      give_to(mia, "Acme", manager)
      tab.reload()
      expect follow_ups_shown_in(tab).whose[0] == "{manager}'s call"
      tab.click("My companies")
      expect follow_ups_shown_in(tab).names == own
    }
  })
}

test "a note from before the latest round doesn't count as following it up" with scenarios {
  play(() => {
    (manager, (ann, ann_id)) = (signed_in("admin"), joined_with_id("ann"))
    first = open_round(manager, "Q1")
    manager.send(Server.notes.add(ann_id, "All is well"))
    manager.send(Server.rounds.close(first))
    scenarios.wait(1h)
    answer(ann, open_round(manager, "Q2"), 1)
    expect manager.send(Server.overview.show()).follow_ups is [FollowUp { is_noted: false, .. }]
  })
}

test "only a note that's written since an answer was last saved marks it as noted"
    with scenarios, test_tabs {
  play(() => {
    mia = firm_with_companies()
    (ann, ann_id, third) = (signed_in("Ann"), id_of(mia, "Ann"), open_round(mia, "Q3"))
    mia.send(Server.notes.add(ann_id, "Called about Q2"))
    answer(ann, third, 0)
    answer(signed_in("Cy"), third, 6)
    expect follow_ups_shown_to(mia) is ShownFollowUps { names: "Ann Cy Bo Gus", noted: "", .. }
    mia.send(Server.notes.add(ann_id, "Called about Q3"))
    expect follow_ups_shown_to(mia) is ShownFollowUps { names: "Cy Bo Gus Ann", noted: "Ann", .. }
    answer(ann, third, 0, "And another thing")
    expect follow_ups_shown_to(mia) is ShownFollowUps { names: "Ann Cy Bo Gus", noted: "", .. }
    mia.send(Server.notes.add(id_of(mia, "Bo"), "Left a message"))
    expect follow_ups_shown_to(mia) is ShownFollowUps { names: "Ann Cy Gus Bo", noted: "Bo", .. }
  })
}

test "a client is noted until the last note about them is deleted" with scenarios, test_tabs {
  play(() => {
    (mia, admin) = (firm_with_companies(), signed_in("admin"))
    ann_id = id_of(mia, "Ann")
    for author in [mia, admin] { author.send(Server.notes.add(ann_id, "Called")) }
    [admins, mias] = mia.send(Server.notes.about(ann_id)) else panic("each wrote one")

    mia.send(Server.notes.delete(ann_id, mias.id))
    expect follow_ups_shown_to(mia) is ShownFollowUps { names: "Cy Bo Gus Ann", noted: "Ann", .. }
    admin.send(Server.notes.delete(ann_id, admins.id))
    expect follow_ups_shown_to(mia) is ShownFollowUps { names: "Ann Cy Bo Gus", noted: "", .. }
  })
}
