import server/scenarios { TestClient, wait }
import ./account { signed_in }
import ./main { play }

// Opens a round that closes in two weeks, and returns its id.
pub fn open_round(manager: TestClient, name: RoundName) -> Int {
  manager.send(Server.rounds.open(Plan { name, closes_at: Clock.now() + 336h }))
}

test "the next round can open once the last has closed by itself, under a new name" with scenarios {
  play(() => {
    manager = signed_in("admin")
    _ = manager.send(Server.rounds.open(Plan { name: "Q1", closes_at: Clock.now() + 1h }))
    expect open_round(manager, "Q2") fails e and e.message.starts_with("Another round is still")
    wait(61m)
    expect open_round(manager, " q1") fails e and e.message == "Another round has that name."
    expect open_round(manager, "Q2") == 2
  })
}

test "a round can't be set to close in the past" with scenarios {
  play(() => {
    opening = Server.rounds.open(Plan { name: "Q1", closes_at: Clock.now() - 1s })
    expect signed_in("admin").send(opening) fails e and e.message == "That time has already passed."
  })
}
