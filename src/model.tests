// Plays generated rounds on the real server, and compares what it then shows with a plain list of
// who said what. The figures here are worked out from NOTES.md, with none of the app's arithmetic.
import server/scenarios { TestClient, kill, move_clock, start, wait }
import ../share/explanation { Bridge, Move }
import ../share/score { Rating, Tally }
import ./comparison { Comparison }
import ./helpers { answer, joined_with_id, lines_of, open_round, ratings_of, signed_in }
import ./notes
import ./older_release { play }
import ./overview
import ./people
import ./put_offs
import ./results
import ./rounds { Plan }

type Person = ann | bo | cy | di
type Ending = by_hand | on_time | ahead_of_the_job | while_down

// Someone who is in `answers` twice has changed their answer.
type Answers = List<(Person, Rating)> where it.size <= 6

table Delay | days: Int {
  week      | 7
  month     | 30
  season    | 90
}

// These come after the round's `answers`.
type Event = put_off(Person, Delay) | bring_back(Person) | answer(Person, Rating) | note(Person)
type Events = List<Event> where it.size <= 6

// `pause` is how long passes before it opens.
data Quarter {
  pause: Delay? = none,
  follows_a_mistake: Bool = false,
  answers: Answers = [],
  while_open: Events = [],
  ending: Ending = :by_hand,
  once_closed: Events = [],
}

type Quarters = List<Quarter> where 2 <= it.size <= 4

// `noted` has those with a note since it opened, or if they've answered it, since they last did.
data Played { id: Int, answers: List<(Person, Rating)> = [], noted: List<Person> = [] }

// `said_since` is the last rating that they've given since their call was put off.
data Waiting { person: Person, days_left: Int, said_since: Rating? = none }

// `waiting` has those who are put off, in the order that it was done.
data Model { played: List<Played> = [], waiting: List<Waiting> = [], is_last_open: Bool = false }

test "the server agrees with a plain list of answers" (quarters: Quarters, is_last_open: Bool)
    with scenarios {
  set_time_limit(5m)
  check_against_model(quarters, is_last_open)
}

// Few generated rounds have so much happen to one client. Di has just gone silent.
test "the calls agree with the model, whichever of a manager and a client acts first"
    with scenarios {
  set_time_limit(5m)
  events: List<Event> = [:put_off(:di, :season), :note(:di), :answer(:di, 6), :answer(:di, 7)]
  picks = [each(0..events.size), each(0..events.size), each(0..events.size)]
  quarters = [
    Quarter { answers: [(:di, 9)] },
    Quarter {},
    Quarter {
      while_open: picks.map(i => events[i]),
      ending: Ending.all[picks.sum() % Ending.all.size],
    },
    Quarter { once_closed: [:put_off(:di, :week)] },
  ]

  check_against_model(quarters, is_last_open: false)
}

fn check_against_model(quarters: [Quarter], is_last_open: Bool) {
  play(() => {
    accounts = Person.all.map(person => joined_with_id(person.name))
    var manager = signed_in("admin"), clients = accounts.map(it => it.0)
    ids = accounts.map(it => it.1)
    var model = Model {}
    for i, quarter in quarters {
      if quarter.pause is some(pause) {
        move_clock(24h * pause.days)
        for edit it in model.waiting { it.days_left -= pause.days }
        model.waiting.retain(it => it.days_left > 0)

        // A session only lasts 30 days.
        manager = signed_in("admin")
        clients = Person.all.map(person => signed_in(person.name))
      }

      if quarter.follows_a_mistake {
        manager.send(Server.rounds.delete(open_round(manager, "Oops")))
      }

      id = manager.send(Server.rounds.open(Plan { name: "Q{i}", closes_at: Clock.now() + 10m }))
      model.played.push(Played { id })
      model.is_last_open = true
      for (person, rating) in quarter.answers { model.give_answer(clients, person, rating) }
      model.play_events(manager, clients, ids, quarter.while_open)
      if i + 1 < quarters.size or not is_last_open {
        end_round(manager, id, quarter.ending)
        model.is_last_open = false
        model.waiting.retain(it => it.said_since is not some(0..=6))
        model.play_events(manager, clients, ids, quarter.once_closed)
      }
    }

    played = model.played
    for person in Person.all {
      expect ratings_of(clients[Int(person)])
        == played.map(round => round.said(person).map(it => Int(it)))
    }

    // Their answers still count, though they're no longer worth a call.
    manager.send(Server.people.set_disabled(accounts[0].1, true))
    older_release.promote(accounts[1].1)
    model.check_calls(manager, Person.all[2..])

    expect manager.send(Server.results.summaries()).map(it => it.tally)
      == played.map(round => round.tally(Person.all))
    expect lines_of(manager, "/answers.csv")[1..].sorted() == sheet_rows(played)
    for i, later in played {
      for j, earlier in played[..i] {
        compared = manager.send(Server.comparison.between(earlier.id, later.id))
        expect manager.send(Server.comparison.between(later.id, earlier.id)) == compared
        check_comparison(compared else panic("both exist"), earlier, later, played[..j])
      }
    }
  })
}

fn end_round(manager: TestClient, id: Int, ending: Ending) {
  match ending {
    :by_hand => manager.send(Server.rounds.close(id))
    :on_time => wait(11m)
    :ahead_of_the_job => move_clock(11m)
    :while_down => {
      kill()
      wait(10m)
      start([])
    }
  }
}

fn check_comparison(compared: Comparison, earlier: Played, later: Played, older: [Played]) {
  stayers = Person.all.filter(it => earlier.said(it) is not none and later.said(it) is not none)
  stages = [
    earlier.tally(Person.all),
    earlier.tally(stayers),
    later.tally(stayers),
    later.tally(Person.all),
  ]
  expect compared.bridge == bridge_through(stages.map(it => Int(it.fans) - it.critics))
  expect compared.points
    == if stayers.is_empty() { none } else { some(bridge_through(stages.map(nps))) }

  expected = Person.all.filter_map(person => {
    move = Move { before: earlier.said(person), after: later.said(person) }
    if move == Move {} { return none }
    comment: Text = "In {if move.after is none { earlier.id } else { later.id }}"
    is_returning = move.before is none and older.any(round => round.said(person) is not none)
    some((Text(person.name), move, comment, is_returning))
  })

  listed = compared.movers.sorted_by(it => it.client.name[..])
  expect listed.map(it => (it.client.name, it.move, it.comment, it.is_returning)) == expected
}

fn Model.give_answer(edit self, clients: [TestClient], person: Person, rating: Rating) {
  edit round = @played[@played.size - 1]
  answer(clients[Int(person)], round.id, rating, "In {round.id}")
  round.answers.push((person, rating))
  round.noted.retain(it => it != person)
  for edit it in @waiting {
    if it.person == person { it.said_since = rating }
  }
}

// Checks the lists before the first event, and after each.
fn Model.play_events(
  edit self,
  manager: TestClient,
  clients: [TestClient],
  ids: [Text],
  events: [Event],
) {
  @check_calls(manager, Person.all)
  for event in events {
    match event {
      :put_off(person, delay) => {
        is_allowed = @call_to(person) is not none
          and not @waiting.any(it => it.person == person)
          and not @must_be_listed(person)
        reply = manager.post_call(Server.put_offs.put_off(ids[Int(person)], delay.days))
        expect reply.status() == if is_allowed { 200 } else { 400 }
        if is_allowed { @waiting.push(Waiting { person, days_left: delay.days }) }
      }
      :bring_back(person) => {
        manager.send(Server.put_offs.bring_back(ids[Int(person)]))
        @waiting.retain(it => it.person != person)
      }
      :note(person) => {
        manager.send(Server.notes.add(ids[Int(person)], "Called"))
        for edit round in @played { round.noted.push(person) }
      }
      :answer(person, rating) => if @is_last_open { @give_answer(clients, person, rating) }
    }

    @check_calls(manager, Person.all)
  }
}

fn Model.check_calls(self, manager: TestClient, current: [Person]) {
  put_off = @waiting.sorted_by(it => it.days_left).map(it => it.person).filter(person => {
    current.has(person) and @call_to(person) is not none and not @must_be_listed(person)
  })

  var expected = current.filter(it => not put_off.has(it)).filter_map(it => @call_to(it))

  // They're in order of name, and each sort is stable.
  expected.sort_by(((_, _, move, _)) => move.after.map(rating => Int(rating)) else 11)
  expected.sort_by(((_, _, _, is_noted)) => is_noted)
  shown = manager.send(Server.overview.show())
  expect shown.follow_ups.map(it => (it.client.name, it.round.id, it.move, it.is_noted)) == expected
  expect shown.put_off.map(it => it.follow_up.client.name) == put_off.map(it => Text(it.name))
}

// Gives their row, if they're worth a call.
fn Model.call_to(self, person: Person) -> (Text, Int, Move, Bool)? {
  var until_judged = copy @played
  if @is_last_open and @played.last()?.said(person) is none { _ = until_judged.pop() }
  judged = try until_judged.pop()
  move = Move { before: until_judged.last()?.said(person), after: judged.said(person) }
  if (move.before, move.after) is (_, some(0..=6)) | (some(9..=10), some(7..=8)) | (some(_), none) {
    return (person.name, judged.id, move, judged.noted.has(person))
  }

  none
}

// This is rule 16.
fn Model.must_be_listed(self, person: Person) -> Bool {
  @is_last_open and @played.last()?.said(person) is some(0..=6)
}

fn Played.said(self, person: Person) -> Rating? {
  @answers.last_where(it => it.0 == person).map(it => it.1)
}

fn Played.tally(self, among: [Person]) -> Tally {
  ratings = among.filter_map(person => @said(person))
  Tally {
    fans: ratings.count(it => it is 9 | 10),
    neutrals: ratings.count(it => it is 7 | 8),
    critics: ratings.count(it => it < 7),
  }
}

fn nps(tally: Tally) -> Int {
  count = tally.fans + tally.neutrals + tally.critics
  (100.0 * (F64(tally.fans) - F64(tally.critics)) / F64(count)).round().to_int()
    else panic("it's a percentage")
}

fn bridge_through(levels: [Int]) -> Bridge {
  Bridge {
    start: levels[0],
    went_silent: levels[1] - levels[0],
    changed_minds: levels[2] - levels[1],
    new_voices: levels[3] - levels[2],
    end: levels[3],
  }
}

fn sheet_rows(played: [Played]) -> List<Text> {
  var rows = List<Text>()
  for i, round in played {
    for person in Person.all {
      rating = round.said(person) else continue
      group = if rating > 8 { "Fan" } else if rating > 6 { "Neutral" } else { "Critic" }
      rows.push("Q{i},{person.name},,{rating},{group},In {round.id}")
    }
  }

  rows
}
