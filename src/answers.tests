import calls
import tasks
import test_tabs { css, role }
import server/scenarios { anonymous, becomes_true, wait }
import ./helpers { answer, first_answer, joined, open_round, ratings_of, signed_in }
import ./main { play }
import ./rounds { Plan }
import ./sample { sample_firm }

test "a client can change their answer until the round closes, by hand or on time" with scenarios {
  play(() => {
    (manager, ann, bo) = (signed_in("admin"), joined("ann"), joined("bo"))
    round = manager.send(Server.rounds.open(Plan { name: "Q1", closes_at: Clock.now() + 1h }))
    answer(ann, round, 4)
    answer(ann, round, 9)
    if each(true, false) { manager.send(Server.rounds.close(round)) } else { wait(1h) }

    expect answer(ann, round, 0) fails e and e.message.starts_with("This round has closed")
    expect answer(bo, round, 0) fails e and e.message.starts_with("This round has closed")
    expect ratings_of(ann) == [some(9)] and ratings_of(bo) == [none]
  })
}

test "neither a manager nor a visitor can answer" with scenarios {
  play(() => {
    manager = signed_in("admin")
    answering = first_answer(open_round(manager, "Q1"), 10)
    expect manager.send(answering) fails e and e.message == "Only clients can answer a round."
    expect anonymous().send(answering) fails e and e.kind is :signed_out
  })
}

test "a rating outside the scale is refused, however it's sent" with scenarios {
  play(() => {
    (round, ann) = (open_round(signed_in("admin"), "Q1"), joined("ann"))
    for (rating, status) in [(11, 400), (-1, 400), (10, 200)] {
      change = `{"was":null,"now":{"comment":"","rating":` + "{rating}}}"
      body = "\{\"round_id\":{round},\"change\":{change}}"
      expect ann.post("/_calls/answers/give", body).status() == status
    }
  })
}

test "a round that has an answer can't be deleted" with scenarios {
  play(() => {
    manager = signed_in("admin")
    round = open_round(manager, "Q1")
    answer(joined("ann"), round, 2)
    expect manager.send(Server.rounds.delete(round)) fails e and e.message.contains("has answered")
  })
}

test "of answers that race the round's closing, just those that were accepted count"
    with scenarios {
  play(() => {
    (manager, clients) = (signed_in("admin"), ["ann", "bo", "cy"].map(name => joined(name)))
    round = open_round(manager, "Q1")
    simulate(only: [], () => {
      replies = tasks.map_index(4, i => {
        if i == 3 { return manager.post_call(Server.rounds.close(round)) }
        clients[i].post_call(first_answer(round, 9))
      })

      for i, client in clients {
        expect ratings_of(client) == [if replies[i].status() == 200 { some(9) } else { none }]
      }
    })
  })
}

test "an answer that's sent again after a crash is saved" with scenarios {
  play(() => {
    (round, ann) = (open_round(signed_in("admin"), "Q1"), joined("ann"))
    same_call = ann.with_header("idempotency-key", "first-answer")
    _ = simulate(() => same_call.post_call(first_answer(round, 7)))
    _ = same_call.send(first_answer(round, 7))
    expect ratings_of(ann) == [some(7)]
  })
}

// ## Through the page

test "a client answers, changes their mind, and then sees the round close"
    with scenarios, test_tabs {
  play(() => {
    (manager, ann) = (signed_in("admin"), joined("ann"))
    round = open_round(manager, "Q1")
    tab = ann.open_tab("/")
    tab.click("0")
    tab.type("What's the main reason? (optional)", "Too slow")
    tab.click("Send my answer")
    expect tab.is_visible("Thank you. You gave us 0 out of 10.") and tab.is_visible("Too slow")

    tab.click("Change my answer")
    expect tab.is_checked("0")
    tab.click(role(:radio, "10"))
    tab.click("Send my answer")
    expect ratings_of(ann) == [some(10)]

    manager.send(Server.rounds.close(round))
    expect becomes_true(15s, () => tab.screen().contains("Q1 closed on Mar 1, 2027"))
    expect not tab.is_visible("Change my answer")
  })
}

test "an answer with no number is explained, and not saved" with scenarios, test_tabs {
  play(() => {
    (_, ann) = (open_round(signed_in("admin"), "Q1"), joined("ann"))
    tab = ann.open_tab("/")
    tab.click("Send my answer")
    expect tab.is_visible("Choose a number from 0 to 10.")
    tab.type("What's the main reason? (optional)", "Too slow")
    tab.click("Send my answer")
    expect tab.is_visible("This is required.") and ratings_of(ann) == [none]
  })
}

test "a client is told if the round closes while their answer is on its way"
    with scenarios, test_tabs {
  play(() => {
    (manager, ann) = (signed_in("admin"), joined("ann"))
    round = open_round(manager, "Q1")
    tab = ann.open_tab("/")
    tab.click("9")
    tab.set_network(:late_request(2s))
    tab.click("Send my answer")
    manager.send(Server.rounds.close(round))
    refusal = "This round has closed, so that answer wasn't saved."
    expect becomes_true(10s, () => tab.is_visible(refusal)) and ratings_of(ann) == [none]
  })
}

test "an answer is saved whatever the network does" with scenarios, test_tabs {
  play(() => {
    (_, ann) = (open_round(signed_in("admin"), "Q1"), joined("ann"))
    tab = ann.open_tab("/")
    tab.click("7")
    tab.set_network(each(:lost_request(1), :lost_reply(1), :repeat(5s)))
    tab.click("Send my answer")
    wait(45s)
    expect tab.is_visible("Thank you. You gave us 7 out of 10.") and ratings_of(ann) == [some(7)]
  })
}

test "an answer from one device isn't overwritten unseen from another" with scenarios, test_tabs {
  play(() => {
    (round, ann) = (open_round(signed_in("admin"), "Q1"), joined("ann"))
    laptop = ann.open_tab("/")
    laptop.click("3")
    answer(ann, round, 9)
    wait(15s)
    laptop.click("Send my answer")
    expect ratings_of(ann) == [some(9)]
    laptop.click("Keep mine")
    laptop.click("Send my answer")
    expect ratings_of(ann) == [some(3)]
  })
}

test "a client's history has just their answers, with a gap for a skipped round"
    with scenarios, test_tabs {
  play(() => {
    _ = sample_firm()
    flo = signed_in("Flo").open_tab("/")
    expect flo.texts(css(".history strong")) == ["Q3", "Q2", "Q1"]
    expect flo.texts(css(".history .rating")) == ["2", "–", "6"]
    expect flo.texts(css(".history .comment")) == ["Flo on Q3", "Flo on Q1"]
    expect flo.texts(css(".point")) == ["6", "2"] and flo.count(css(".trail")) == 0
    expect flo.attribute(css(".point", text: "6"), "y") == "84"
    expect not flo.received_text().contains("Ann")

    expect signed_in("Ann").open_tab("/").count(css(".trail")) == 2
    expect signed_in("Gus").open_tab("/").texts(css(".history strong")) == ["Q3"]
    expect joined("Ivy").open_tab("/").is_visible("There are no answers yet.")
  })
}
