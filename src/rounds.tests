import tasks
import test_tabs { css }
import server/scenarios { TestClient, kill, move_clock, start, wait }
import ./helpers { answer, joined, open_round, signed_in }
import ./main { play }
import ./page_helpers { question }
import ./results

fn all_rounds(manager: TestClient) -> List<Round> {
  manager.send(Server.results.summaries()).map(summary => summary.round)
}

fn replan(manager: TestClient, name: RoundName, delay: Duration) {
  round = copy all_rounds(manager)[0]
  was = Plan { name: round.name, closes_at: round.closes_at }
  wanted = Plan { name, closes_at: round.closes_at + delay }
  _ = manager.send(Server.rounds.change(round.id, Edit.of(was, wanted)))
}

test "the next round can open once the last has closed by itself, under a new name" with scenarios {
  play(() => {
    manager = signed_in("admin")
    _ = manager.send(Server.rounds.open(Plan { name: "Q1", closes_at: Clock.now() + 1h }))
    expect open_round(manager, "Q2") fails e and e.message.starts_with("Another round is still")
    wait(61m)
    expect open_round(manager, " q1") fails e and e.message == "Another round has that name."
    expect open_round(manager, "Q2") == 2
  })
}

test "the next round can open as soon as the last is shown as closed" with scenarios {
  play(() => {
    manager = signed_in("admin")
    _ = open_round(manager, "Q1")
    move_clock(337h)  // This gets ahead of the job that marks it as closed.
    expect all_rounds(manager) is [Round { is_open: false, .. }]
    expect open_round(manager, "Q2") == 2
  })
}

test "a round can't be set to close in the past" with scenarios {
  play(() => {
    opening = Server.rounds.open(Plan { name: "Q1", closes_at: Clock.now() - 1s })
    expect signed_in("admin").send(opening) fails e and e.message == "That time has already passed."
  })
}

test "an open round can be extended, but a closed one can only be renamed" with scenarios {
  play(() => {
    manager = signed_in("admin")
    id = open_round(manager, "Q1")
    replan(manager, "Q1", 24h)
    expect replan(manager, "Q1", -400h) fails e and e.message == "That time has already passed."

    manager.send(Server.rounds.close(id))
    expect replan(manager, "Q1", 24h) fails e and e.message.contains("can't be opened again")
    replan(manager, "Spring", 0s)
    expect all_rounds(manager) is [Round { name: "Spring", is_open: false, .. }]
  })
}

test "a round whose time passes while the server is down is closed" with scenarios {
  play(() => {
    manager = signed_in("admin")
    _ = manager.send(Server.rounds.open(Plan { name: "Q1", closes_at: Clock.now() + 1h }))
    kill()
    wait(2h)
    start([])
    expect all_rounds(manager) is [Round { is_open: false, .. }]
  })
}

test "if three managers open a round at once, only one opens" with scenarios {
  play(() => {
    managers = ["mia", "max", "mo"].map(name => joined(name, :manager))
    simulate(only: [], () => {
      replies = tasks.map_index(3, i => {
        plan = Plan { name: "Q{i}", closes_at: Clock.now() + 1h }
        managers[i].post_call(Server.rounds.open(plan))
      })

      expect replies.count(reply => reply.status() == 200) == 1
    })
  })
}

test "a deleted round's number isn't used again, so an old page can't act on the next"
    with scenarios {
  play(() => {
    manager = signed_in("admin")
    mistake = open_round(manager, "Oops")
    manager.send(Server.rounds.delete(mistake))
    _ = open_round(manager, "Q1")
    expect manager.send(Server.rounds.close(mistake)) fails e and e.kind is :not_found
  })
}

test "a client can't run the rounds" with scenarios {
  play(() => {
    (id, ann) = (open_round(signed_in("admin"), "Q1"), joined("ann"))
    expect open_round(ann, "Q2") fails e and e.kind is :forbidden
    expect ann.send(Server.rounds.close(id)) fails e and e.kind is :forbidden
    expect ann.send(Server.rounds.delete(id)) fails e and e.kind is :forbidden
  })
}

// ## Through the page

test "a manager extends a round, closes it and renames it" with scenarios, test_tabs {
  play(() => {
    (manager, _) = (signed_in("admin"), joined("ann"))
    tab = manager.open_tab("/rounds/{open_round(manager, "Q1")}")
    tab.click("Edit")
    tab.type("Closing time", "2027-04-01T12:00")
    tab.click("Save")
    expect tab.is_visible("Open until Apr 1, 2027, 12:00 PM")

    tab.click("Close the round")
    expect question(tab).contains("1 client hasn't answered.")
    tab.click("Close it")
    expect tab.is_visible("Closed Mar 1, 2027") and not tab.is_visible("Close the round")

    tab.click("Edit")
    tab.type("Name", "Spring")
    tab.click("Save")
    expect tab.texts(css("h1")) == ["Spring"]
  })
}

test "a round is deleted, unless a client answers while the manager is deciding"
    with scenarios, test_tabs {
  play(() => {
    (manager, ann) = (signed_in("admin"), joined("ann"))
    id = open_round(manager, "Q1")
    tab = manager.open_tab("/rounds/{id}")
    tab.click("Delete")
    is_answered = each(false, true)
    if is_answered { answer(ann, id, 5) }
    tab.click("Delete it")
    if is_answered {
      expect tab.is_visible("A client has answered this round, so it can't be deleted.")
    } else {
      expect tab.address() == "/rounds" and tab.is_visible("No round has been opened yet.")
    }
  })
}
