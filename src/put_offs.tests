// Most of these begin from `firm_with_companies`, whose list is Ann, Cy, Bo, Gus.
import tasks
import test_tabs { BrowserTab, css }
import server/scenarios { TestClient, checkpoint, kill, move_clock, start, wait }
import ../share/explanation { Bridge }
import ./comparison
import ./helpers {
  answer, follow_ups_sent_to, id_of, joined, joined_with_id, mail_counts, open_round, play_round,
  put_off_for, ratings_of, signed_in,
}
import ./main { play }
import ./notes
import ./older_release
import ./overview
import ./page_helpers { ShownFollowUps, follow_ups_shown_in, follow_ups_shown_to }
import ./people
import ./results
import ./rounds { Plan }
import ./sample { answer_as_in_q2, firm_with_companies }
import ./worth_a_call { PutOffFollowUp }

const day = 24h

fn bring_back_call(manager: TestClient, name: Str) {
  manager.send(Server.put_offs.bring_back(id_of(manager, name)))
}

fn put_off_follow_ups(manager: TestClient) -> List<PutOffFollowUp> {
  manager.send(Server.overview.show()).put_off
}

test "a call that's put off leaves every manager's list, through a restart, and moves no figure"
    with scenarios {
  play(() => {
    (mia, admin) = (firm_with_companies(), signed_in("admin"))
    expect follow_ups_sent_to(mia) == ("Ann Cy Bo Gus", "")
    (compared, earliest) = (mia.send(Server.comparison.between(1, 2)), Clock.now())
    put_off_for(mia, "Cy", 30)
    found = put_off_follow_ups(mia)
    expect found is [cy]
      and cy.manager_name == "Mia"
      and earliest + 720h <= cy.until <= Clock.now() + 720h

    if each(false, true) {
      kill()
      start([])
    }

    for manager in [mia, admin] {
      expect follow_ups_sent_to(manager) == ("Ann Bo Gus", "Cy")
        and put_off_follow_ups(manager)[0].until == found[0].until
      expect manager.send(Server.comparison.between(1, 2)) == compared
    }

    expect compared?.bridge
      == Bridge { start: 1, went_silent: -2, changed_minds: 1, new_voices: 1, end: 1 }
    expect compared?.movers.any(it => it.client.name == "Cy" and it.move.part() == :new_voices)
      == true
  })
}

test "the soonest comes first, however little sooner it is" with scenarios {
  play(() => {
    mia = firm_with_companies()
    put_off_for(mia, "Ann", 90)
    put_off_for(mia, "Gus", 7)
    wait(1m)
    put_off_for(mia, "Bo", 7)
    expect follow_ups_sent_to(mia) == ("Cy", "Gus Bo Ann")
  })
}

test "when the time is up they're back in their place, and can be put off again" with scenarios {
  play(() => {
    mia = firm_with_companies()
    put_off_for(mia, "Bo", 7)
    wait(7 * day - 1m)
    expect follow_ups_sent_to(mia) == ("Ann Cy Gus", "Bo")
    wait(1m)
    expect follow_ups_sent_to(mia) == ("Ann Cy Bo Gus", "")
    put_off_for(mia, "Bo", 7)
    expect follow_ups_sent_to(mia) == ("Ann Cy Gus", "Bo")
  })
}

test "any manager brings a call back, and putting off has nothing to do with notes" with scenarios {
  play(() => {
    (mia, admin) = (firm_with_companies(), signed_in("admin"))
    (before, ann_id) = (mia.send(Server.overview.show()), id_of(mia, "Ann"))
    put_off_for(mia, "Ann", 30)
    expect mia.send(Server.notes.about(ann_id)).is_empty()
    for _ in 0..2 {
      bring_back_call(admin, "Ann")
      expect follow_ups_sent_to(mia) == ("Ann Cy Bo Gus", "")
        and mia.send(Server.overview.show()) == before
    }

    put_off_for(mia, "Ann", 30)
    mia.send(Server.notes.add(ann_id, "Away until April"))
    expect follow_ups_sent_to(mia) == ("Cy Bo Gus", "Ann")
    bring_back_call(admin, "Ann")
    expect follow_ups_sent_to(mia) == ("Cy Bo Gus Ann", "")
  })
}

test "the time runs on through a round, in which they're still mailed, waited for and reminded"
    with scenarios {
  play(() => {
    mia = firm_with_companies()
    for name in ["Ann", "Bo"] { put_off_for(mia, name, 90) }
    wait(day)
    since = checkpoint()
    third = open_round(mia, "Q3")
    answer(signed_in("Di"), third, 8)
    expect mail_counts(since, ["ann", "bo"]) == [1, 1]
    waiting = mia.send(Server.results.of_round(third)).waiting.map(it => it.name)
    expect waiting.has("Ann") and waiting.has("Bo")
    expect mia.send(Server.overview.show()).waiting_count == 9
    expect mia.send(Server.rounds.remind(third)) == 9
    expect mail_counts(since, ["ann", "bo"]) == [2, 2]
    expect follow_ups_sent_to(mia) == ("Cy Di Gus", "Ann Bo")

    wait(7 * day)
    mia.send(Server.rounds.close(third))
    expect follow_ups_sent_to(mia) == ("Di Cy Ed Flo Hal Ivy", "Ann")
  })
}

test "the time runs on while either person is disabled" with scenarios {
  play(() => {
    (mia, admin) = (firm_with_companies(), signed_in("admin"))
    put_off_for(mia, "Cy", 30)
    until = put_off_follow_ups(admin)[0].until
    admin.send(Server.people.set_disabled(id_of(admin, "Mia"), true))
    expect follow_ups_sent_to(admin) == ("Ann Bo Gus", "Cy")
      and put_off_follow_ups(admin)[0].manager_name == "Mia"
    admin.send(Server.people.set_disabled(id_of(admin, "Cy"), true))
    expect follow_ups_sent_to(admin) == ("Ann Bo Gus", "")
    wait(day)
    admin.send(Server.people.set_disabled(id_of(admin, "Cy"), false))
    expect follow_ups_sent_to(admin) == ("Ann Bo Gus", "Cy")
      and put_off_follow_ups(admin)[0].until == until
  })
}

test "putting off is refused for anyone who isn't on the list, and for any other time"
    with scenarios {
  play(() => {
    (mia, admin) = (firm_with_companies(), signed_in("admin"))
    admin.send(Server.people.set_disabled(id_of(admin, "Gus"), true))
    for name in ["Di", "Jo", "Mia", "Gus"] {
      expect put_off_for(mia, name, 7) fails e and e.kind is :invalid
    }

    expect mia.send(Server.put_offs.put_off("nobody", 7)) fails e and e.kind is :not_found
    for days in [0, 14, -7, 1 << 52] {
      expect put_off_for(mia, "Bo", days) fails e and e.kind is :invalid
    }

    admin.send(Server.people.set_disabled(id_of(admin, "Gus"), false))
    expect follow_ups_sent_to(mia) == ("Ann Cy Bo Gus", "")

    put_off_for(mia, "Cy", 7)
    first = put_off_follow_ups(mia)
    expect put_off_for(admin, "Cy", 90) fails e and e.kind is :invalid
    expect put_off_follow_ups(mia) == first
  })
}

test "a critic in the open round stays on the list, even if their call was put off before"
    with scenarios {
  play(() => {
    mia = firm_with_companies()
    for name in ["Ann", "Bo"] { put_off_for(mia, name, 30) }
    third = open_round(mia, "Q3")
    answer(signed_in("Ann"), third, 6)
    answer(signed_in("Ed"), third, 0)
    expect follow_ups_sent_to(mia) == ("Ed Ann Cy Gus", "Bo")
    for name in ["Ann", "Ed"] {
      expect put_off_for(mia, name, 7) fails e
        and e.message == "A critic in the open round can't be put off."
    }

    // Cy was only a critic in the last round, and Di has slipped without becoming one.
    answer(signed_in("Di"), third, 7)
    for name in ["Cy", "Di"] { put_off_for(mia, name, 90) }
    expect follow_ups_sent_to(mia) == ("Ed Ann Gus", "Bo Cy Di")

    mia.send(Server.rounds.close(third))
    expect follow_ups_sent_to(mia) == ("Ed Ann Flo Hal Ivy", "Cy Di")
    put_off_for(mia, "Ed", 7)
  })
}

test "a putting off is over once a round closes with a critic's answer that came after it"
    with scenarios {
  is_by_hand = each(false, true)
  play(() => {
    (mia, bo) = (firm_with_companies(), signed_in("Bo"))
    put_off_for(mia, "Bo", 90)
    closes_at = Clock.now() + day * if is_by_hand { 14 } else { 7 }
    third = mia.send(Server.rounds.open(Plan { name: "Q3", closes_at }))
    answer(bo, third, 0)
    answer_as_in_q2(third)
    expect follow_ups_sent_to(mia) == ("Bo Ann Cy Gus", "")

    move_clock(7 * day)
    if is_by_hand { mia.send(Server.rounds.close(third)) }
    expect follow_ups_sent_to(mia) == ("Bo Ann Cy", "")
    kill()
    start([])
    expect follow_ups_sent_to(mia) == ("Bo Ann Cy", "")
      and ratings_of(bo) == [some(10), none, some(0)]

    put_off_for(mia, "Bo", 7)
    expect follow_ups_sent_to(mia) == ("Ann Cy", "Bo")
  })
}

test "a putting off that's over stays so when the critic then goes silent" with scenarios {
  play(() => {
    mia = firm_with_companies()
    put_off_for(mia, "Bo", 90)
    play_round(mia, "Q3", [("Bo", 0)])
    play_round(mia, "Q4", [])
    expect follow_ups_sent_to(mia) == ("Bo", "")
  })
}

test "silence, or a final answer that isn't a critic's, leaves a putting off running"
    with scenarios {
  play(() => {
    mia = firm_with_companies()
    for name in ["Cy", "Ann"] { put_off_for(mia, name, 90) }
    (until, third) = (put_off_follow_ups(mia)[0].until, open_round(mia, "Q3"))
    for rating in [0, 7] { answer(signed_in("Cy"), third, rating) }
    answer_as_in_q2(third, apart_from: ["Ann", "Cy"])
    mia.send(Server.rounds.close(third))
    expect follow_ups_sent_to(mia) == ("", "Ann")

    fourth = open_round(mia, "Q4")
    answer_as_in_q2(fourth, apart_from: ["Ann", "Cy"])
    mia.send(Server.rounds.close(fourth))
    expect follow_ups_sent_to(mia) == ("", "Cy") and put_off_follow_ups(mia)[0].until == until
  })
}

test "of two managers who put off a call at the same time, just one succeeds" with scenarios {
  play(() => {
    (managers, (_, ann_id)) = ([signed_in("admin"), joined("Mia", :manager)], joined_with_id("Ann"))
    play_round(managers[0], "Q1", [("Ann", 3)])
    simulate(only: [], () => {
      replies =
        tasks.map_index(2, i => managers[i].post_call(Server.put_offs.put_off(ann_id, [7, 90][i])))
      expect (replies[0].status(), replies[1].status()) is (200, 400) | (400, 200)
      expect put_off_follow_ups(managers[0]) is [call]
        and (call.manager_name[..], call.until > Clock.now() + 7 * day)
          == if replies[0].status() == 200 { ("Admin", false) } else { ("Mia", true) }
    })
  })
}

test "older data opens with no call put off, and one can then be" with scenarios {
  older_release.play_with_typed_companies(["Acme"], () => {
    (admin, _) = (signed_in("admin"), joined("Ann"))
    play_round(admin, "Q1", [("Ann", 3)])
    expect follow_ups_sent_to(admin) == ("Ann", "")
    put_off_for(admin, "Ann", 7)
    expect follow_ups_sent_to(admin) == ("", "Ann")
  })
}

// Ann is a critic in Q1, and again in Q2. The figures are days, counted from when Q1 closed. Her
// putting off ends on day 91, so it was made on day 1, 61 or 84.
test "an older release's putting off is over if its data shows that the critic's answer came later"
    with scenarios {
  (answered, closed, upgraded, is_over) = each(
    (0, 0, 3, false),
    (5, 7, 10, true),
    (5, 7, 62, false),   // It may have been made on day 61.
    (60, 62, 63, true),  // On day 61 she was a critic in the open round, who can't be put off.
    (70, 72, 80, true),
    (70, 72, 85, false),
    (70, 72, 2, true),
  )

  older_release.play(() => {
    (_, ann_id) = joined_with_id("Ann")
    play_round(signed_in("admin"), "Q1", [("Ann", 3)])
    first_day = Clock.now()
    for today in 0..=90 {
      if today == upgraded { older_release.put_off(ann_id, until: first_day + 91 * day) }
      if today == answered {
        closes_at = Clock.now() + (closed - answered) * day + 1h
        second = signed_in("admin").send(Server.rounds.open(Plan { name: "Q2", closes_at }))
        answer(signed_in("Ann"), second, 0)
      }

      if today < 90 { move_clock(day) }
    }

    // A later start mustn't date it afresh.
    start([])
    expect follow_ups_sent_to(signed_in("admin")) == if is_over { ("Ann", "") } else { ("", "Ann") }
  })
}

// ## Through the page

fn put_off_in(tab: BrowserTab, name: Str, days: Int) {
  tab.click("Put off the call to {name}")
  tab.click("Put off for {days} days")
}

test "a call is put off from the list, and another manager sees who did it and brings it back"
    with scenarios, test_tabs {
  play(() => {
    (tab, admins_tab) = (firm_with_companies().open_tab("/"), signed_in("admin").open_tab("/"))
    expect follow_ups_shown_in(tab).put_off_rows is none
    put_off_in(tab, "Cy", 30)
    expect tab.is_visible("The call to Cy is put off for 30 days.")
    wait(3s)
    for seen in [tab, admins_tab] {
      expect seen.is_visible("Worth a call (3)") and follow_ups_shown_in(seen).names == "Ann Bo Gus"
      expect follow_ups_shown_in(seen).put_off_rows is some([])
      seen.click("Put off (1)")
      expect follow_ups_shown_in(seen).put_off_rows
        == ["Cy Acme By Mia, until Mar 31, 2027 Bring back"]
    }

    admins_tab.click("Bring back the call to Cy")
    wait(3s)
    for seen in [tab, admins_tab] {
      expect seen.is_visible("Worth a call (4)")
        and follow_ups_shown_in(seen).names == "Ann Cy Bo Gus"
      expect follow_ups_shown_in(seen).put_off_rows is none and not seen.is_visible("Noted")
    }
  })
}

test "the calls that are put off follow the switch to one's own companies"
    with scenarios, test_tabs {
  play(() => {
    tab = firm_with_companies().open_tab("/")
    put_off_in(tab, "Ann", 90)
    tab.click("My companies")
    expect follow_ups_shown_in(tab).names == "Gus" and follow_ups_shown_in(tab).put_off_rows is none
    put_off_in(tab, "Gus", 7)
    tab.click("Put off (1)")
    tab.click("Everyone")
    wait(1m)
    put_off_in(tab, "Bo", 7)
    expect follow_ups_shown_in(tab).names == "Cy" and tab.is_visible("Put off (3)")
    expect follow_ups_shown_in(tab).put_off_rows == [
      "Gus Cole By Mia, until Mar 8, 2027 Bring back",
      "Bo Acme By Mia, until Mar 8, 2027 Bring back",
      "Ann Acme By Mia, until May 30, 2027 Bring back",
    ]

    tab.click("My companies")
    expect tab.is_visible("Worth a call (0)") and tab.is_visible("Nobody")
    expect tab.is_visible("Put off (1)") and follow_ups_shown_in(tab).put_off_names == "Gus"
  })
}

test "a putting off outlasts an empty round that's closed and then deleted"
    with scenarios, test_tabs {
  play(() => {
    mia = firm_with_companies()
    put_off_for(mia, "Bo", 30)
    until = put_off_follow_ups(mia)[0].until
    play_round(mia, "Q3", [])
    expect follow_ups_shown_to(mia)
      is ShownFollowUps { names: "Ann Cy Di Ed Flo Hal Ivy", put_off_rows: none, .. }

    mia.send(Server.rounds.delete(3))
    tab = mia.open_tab("/")
    tab.click("Put off (1)")
    expect follow_ups_shown_in(tab)
      is ShownFollowUps { names: "Ann Cy Gus", put_off_names: "Bo", .. }
    expect put_off_follow_ups(mia)[0].until == until
  })
}

test "a page that's left open shows a call again when its time is up" with scenarios, test_tabs {
  play(() => {
    tab = firm_with_companies().open_tab("/")
    put_off_in(tab, "Bo", 7)
    move_clock(7 * day - 1m)
    wait(10s)
    expect follow_ups_shown_in(tab).names == "Ann Cy Gus"
    wait(1m)
    expect follow_ups_shown_in(tab).names == "Ann Cy Bo Gus"
      and follow_ups_shown_in(tab).put_off_rows is none
  })
}

test "the page says why a call can't be put off" with scenarios, test_tabs {
  play(() => {
    (mia, admin) = (firm_with_companies(), signed_in("admin"))
    answer(signed_in("Ed"), open_round(mia, "Q3"), 0)
    tab = mia.open_tab("/")
    tab.click("Put off the call to Ed")
    expect tab.texts(css("[role=menuitem]")) == ["A critic in the open round can't be put off."]
    tab.press("escape")

    tab.click("Put off the call to Cy")
    put_off_for(admin, "Cy", 7)
    tab.click("Put off for 90 days")
    expect tab.is_visible("That call has already been put off.")
  })
}
