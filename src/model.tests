// Plays generated rounds on the real server, and compares what it then shows with a plain list of
// who said what. The figures here are worked out from NOTES.md, with none of the app's arithmetic.
import server/scenarios { TestClient, kill, move_clock, start, wait }
import ../share/explanation { Bridge, Move }
import ../share/score { Rating, Tally }
import ./account { signed_in }
import ./answers { answer, ratings_of }
import ./comparison { Comparison }
import ./notes
import ./older_release { play }
import ./overview
import ./people { invited }
import ./results
import ./rounds { open_round, Plan }

type Person = ann | bo | cy | di
type Ending = by_hand | on_time | ahead_of_the_job | while_down

// Someone who is in `answers` twice has changed their answer.
type Answers = List<(Person, Rating)> where it.size <= 6
data Quarter { follows_a_mistake: Bool, answers: Answers, noted: Person?, ending: Ending }
type Quarters = List<Quarter> where 2 <= it.size <= 4

data Played { id: Int, answers: Answers, noted: Person? }

test "the server agrees with a plain list of answers" (quarters: Quarters, is_last_open: Bool)
    with scenarios {
  set_time_limit(5m)
  play(() => {
    accounts = Person.all.map(person => invited(person.name))
    (manager, clients) = (signed_in("admin"), accounts.map(it => it.0))
    var played = List<Played>()
    for i, quarter in quarters {
      if quarter.follows_a_mistake {
        manager.send(Server.rounds.delete(open_round(manager, "Oops")))
      }

      id = manager.send(Server.rounds.open(Plan { name: "Q{i}", closes_at: Clock.now() + 10m }))
      for (person, rating) in quarter.answers {
        answer(clients[Int(person)], id, rating, "In {id}")
      }

      if quarter.noted is some(person) {
        manager.send(Server.notes.add(accounts[Int(person)].1, "Called"))
        wait(1s)  // So that the next round opens after it.
      }

      played.push(Played { id, answers: quarter.answers, noted: quarter.noted })
      check_calls(manager, Person.all, played, is_last_open: true)
      if i + 1 < quarters.size or not is_last_open {
        end_round(manager, id, quarter.ending)
        check_calls(manager, Person.all, played, is_last_open: false)
      }
    }

    for person in Person.all {
      expect ratings_of(clients[Int(person)])
        == played.map(round => round.said(person).map(it => Int(it)))
    }

    // Their answers still count, though they're no longer worth a call.
    manager.send(Server.people.set_disabled(accounts[0].1, true))
    older_release.promote(accounts[1].1)
    check_calls(manager, Person.all[2..], played, is_last_open)

    expect manager.send(Server.results.summaries()).map(it => it.tally)
      == played.map(round => round.tally(Person.all))
    sheet = manager.get("/answers.csv").body.lines().map(line => line.replace("\"", ""))
    expect sheet[1..].sorted() == sheet_rows(played)
    for i, later in played {
      for j, earlier in played[..i] {
        compared = manager.send(Server.comparison.between(earlier.id, later.id))
        expect manager.send(Server.comparison.between(later.id, earlier.id)) == compared
        check_comparison(compared else panic("both exist"), earlier, later, played[..j])
      }
    }
  })
}

fn end_round(manager: TestClient, id: Int, ending: Ending) {
  match ending {
    :by_hand => manager.send(Server.rounds.close(id))
    :on_time => wait(11m)
    :ahead_of_the_job => move_clock(11m)
    :while_down => {
      kill()
      wait(10m)
      start([])
    }
  }
}

fn check_comparison(compared: Comparison, earlier: Played, later: Played, older: [Played]) {
  stayers = Person.all.filter(it => earlier.said(it) is not none and later.said(it) is not none)
  stages = [
    earlier.tally(Person.all),
    earlier.tally(stayers),
    later.tally(stayers),
    later.tally(Person.all),
  ]
  expect compared.bridge == bridge_through(stages.map(it => Int(it.fans) - it.critics))
  expect compared.points
    == if stayers.is_empty() { none } else { some(bridge_through(stages.map(nps))) }

  expected = Person.all.filter_map(person => {
    move = Move { before: earlier.said(person), after: later.said(person) }
    if move == Move {} { return none }
    comment: Text = "In {if move.after is none { earlier.id } else { later.id }}"
    is_returning = move.before is none and older.any(round => round.said(person) is not none)
    some((Text(person.name), move, comment, is_returning))
  })

  listed = compared.movers.sorted_by(it => it.client.name[..])
  expect listed.map(it => (it.client.name, it.move, it.comment, it.is_returning)) == expected
}

fn check_calls(manager: TestClient, current: [Person], played: [Played], is_last_open: Bool) {
  var expected = List<(Text, Int, Move, Bool)>()
  for person in current {
    var until_judged = copy played
    if is_last_open and played.last()?.said(person) is none { _ = until_judged.pop() }
    judged = until_judged.pop() else continue
    move = Move { before: until_judged.last()?.said(person), after: judged.said(person) }
    if (move.before, move.after) is (_, some(0..=6))
        | (some(9..=10), some(7..=8))
        | (some(_), none) {
      is_noted = played.any(round => round.id >= judged.id and round.noted == person)
      expected.push((person.name, judged.id, move, is_noted))
    }
  }

  // They're in order of name, and each sort is stable.
  expected.sort_by(((_, _, move, _)) => move.after.map(rating => Int(rating)) else 11)
  expected.sort_by(((_, _, _, is_noted)) => is_noted)
  listed = manager.send(Server.overview.show()).follow_ups
  expect listed.map(it => (it.client.name, it.round.id, it.move, it.is_noted)) == expected
}

fn Played.said(self, person: Person) -> Rating? {
  @answers.last_where(it => it.0 == person).map(it => it.1)
}

fn Played.tally(self, among: [Person]) -> Tally {
  ratings = among.filter_map(person => @said(person))
  Tally {
    fans: ratings.count(it => it is 9 | 10),
    neutrals: ratings.count(it => it is 7 | 8),
    critics: ratings.count(it => it < 7),
  }
}

fn nps(tally: Tally) -> Int {
  count = tally.fans + tally.neutrals + tally.critics
  (100.0 * (F64(tally.fans) - F64(tally.critics)) / F64(count)).round().to_int()
    else panic("it's a percentage")
}

fn bridge_through(levels: [Int]) -> Bridge {
  Bridge {
    start: levels[0],
    went_silent: levels[1] - levels[0],
    changed_minds: levels[2] - levels[1],
    new_voices: levels[3] - levels[2],
    end: levels[3],
  }
}

fn sheet_rows(played: [Played]) -> List<Text> {
  var rows = List<Text>()
  for i, round in played {
    for person in Person.all {
      rating = round.said(person) else continue
      group = if rating > 8 { "Fan" } else if rating > 6 { "Neutral" } else { "Critic" }
      rows.push("Q{i},{person.name},,{rating},{group},In {round.id}")
    }
  }

  rows
}
