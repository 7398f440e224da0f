import calls { Edit }
import test_tabs
import server/scenarios { checkpoint, kill, start, wait }
import ./helpers { answer, joined, joined_with_id, last_mail, mail_counts, open_round, signed_in }
import ./main { play }
import ./people
import ./rounds { Plan }
import ./sample { firm_with_companies }

test "opening a round mails each client who can answer it" with scenarios {
  play(() => {
    (manager, _, (_, former_id)) = (signed_in("admin"), joined("ann"), joined_with_id("former"))
    manager.send(Server.people.set_disabled(former_id, true))
    manager.send(Server.people.invite("New", "", "new@example.com", :client))
    wait(1m)

    since = checkpoint()
    _ = open_round(manager, "Q1")
    expect mail_counts(since, ["ann", "former", "new", "admin"]) == [1, 0, 0, 0]
    text = last_mail("ann", since)
    expect text.contains("https://app.example")
      and text.contains("Q1 until March 15, 2027, at 09:01 UTC")
  })
}

test "a reminder goes only to those who haven't answered, and at most once a day"
    with scenarios, test_tabs {
  play(() => {
    (manager, ann, _) = (signed_in("admin"), joined("ann"), joined("bo"))
    round = open_round(manager, "Q1")
    answer(ann, round, 9)
    wait(1m)

    (since, tab) = (checkpoint(), manager.open_tab("/rounds/{round}"))
    tab.click("Remind them")
    expect tab.is_visible("A reminder is on its way to 1 client.")
    tab.click("Remind them")
    expect tab.is_visible("They were reminded less than a day ago.")
    tab.close()
    expect mail_counts(since, ["ann", "bo"]) == [0, 1]

    wait(24h)
    expect manager.send(Server.rounds.remind(round)) == 1
    manager.send(Server.rounds.close(round))
    expect manager.send(Server.rounds.remind(round)) fails e
      and e.message == "This round has closed."
  })
}

test "changing the closing time mails nobody, and a reminder then gives the new time"
    with scenarios {
  play(() => {
    mia = firm_with_companies()
    clients = ["ann", "bo", "cy", "di", "ed", "flo", "gus", "hal", "ivy", "jo"]
    wait(1m)
    (since, now) = (checkpoint(), Clock.now())
    planned = Plan { name: "Q3", closes_at: now + 14 * 24h }
    third = mia.send(Server.rounds.open(planned))
    expect mail_counts(since, clients).all(count => count == 1)
    expect last_mail("ann", since).contains("Q3 until March 15, 2027")

    sooner = Plan { ..planned, closes_at: now + 2 * 24h }
    _ = mia.send(Server.rounds.change(third, Edit.of(planned, sooner)))
    expect mail_counts(since, clients).all(count => count == 1)

    expect mia.send(Server.rounds.remind(third)) == 10
    expect mail_counts(since, clients).all(count => count == 2)
    expect clients.all(name => last_mail(name, since).contains("Q3 until March 3, 2027"))
  })
}

test "a round opens while mail is broken, and its mail later goes only to those it could help"
    with scenarios {
  play(() => {
    (manager, ann, _) = (signed_in("admin"), joined("ann"), joined("bo"))
    wait(1m)
    kill()
    start(["MAIL_FROM=nobody"])
    (since, round) = (checkpoint(), open_round(manager, "Q1"))
    expect manager.send(Server.rounds.remind(round)) fails e
      and e.message.contains("can't send email")

    answer(ann, round, 9)
    is_closed = each(false, true)
    if is_closed { manager.send(Server.rounds.close(round)) }
    kill()
    start(["MAIL_FROM=app@example.com"])
    expect mail_counts(since, ["ann", "bo"]) == [0, if is_closed { 0 } else { 1 }]
  })
}
