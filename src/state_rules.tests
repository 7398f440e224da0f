// These tests break each rule in `State.rules` on purpose. The mutations never do, so nothing else
// would notice if a rule were weakened or removed.

const deadline = Moment.epoch() + 48h

// Round 1 was closed early, and round 2 is open until the deadline. Ann answered both. There was a
// round 3, which has been deleted. Mia has written a note about Cy. Di answered round 1, and is at
// Dune. Mia has put off the call to Di until the deadline.
fn sample_state() -> State {
  var sample = State { last_round_id: 3 }
  for id in ["ann", "bo", "cy", "max", "mia"] {
    sample.profiles.insert(id, Profile { name: "Someone" })
  }

  sample.rounds.insert(1, Round { ..unclosed_round(), name: "Q1", is_closed: true })
  sample.rounds.insert(2, unclosed_round())
  for round_id in [1, 2] { put_answer(edit sample, round_id, "ann", rating: 9) }
  put_note(edit sample, "cy", author: "mia")
  sample.profiles.insert("di", Profile { name: "Di", company: "Dune" })
  sample.companies.insert("dune", Company { name: "Dune" })
  put_answer(edit sample, 1, "di")
  sample.put_offs.insert("di", PutOff { manager_id: "mia", until: deadline })
  sample
}

fn put_answer(edit db: State, round_id: Int, client: Str, rating: Rating = 0, owner: Str? = none) {
  answer = Answer { rating, comment: "", given_at: Moment.epoch() }
  db.answers.put((round_id, client), Private(owner else client, answer))
}

fn put_note(edit db: State, about: Str, author: Str, text: NoteText = "Called") {
  note = Note { text, author_id: author, written_at: Moment.epoch() }
  db.notes.put((about, "1"), Private(author, note))
}

fn unclosed_round() -> Round {
  Round { name: "Q2", opened_at: Moment.epoch(), closes_at: deadline }
}

// Returns the rule that `user_id` would break by this edit. Mia and Max are the managers.
fn broken_rule(user_id: Str, at: Moment = Moment.epoch(), make_edit: fn(edit State)) -> Text? {
  role = if user_id is "mia" | "max" { Role.manager } else { Role.client }
  before = sample_state()
  var after = copy before, tx = saved_state.fake_tx(user_id, at, role.rank())
  make_edit(edit after)
  saved_state.run_rules(before, after, edit tx)
  tx.broken_rule.map(rule => "{rule.text()}")
}

fn set_closed(edit db: State, id: Int, is_closed: Bool) {
  _ = db.rounds.update(id, round => { round.is_closed = is_closed })
}

test "only a manager can set someone else's name" {
  expect broken_rule(each("ann", "mia"), db => db.profiles.put("ann", Profile { name: "Ann" }))
    is none
  expect broken_rule("bo", db => db.profiles.put("ann", Profile { name: "Ann" })) is not none
}

test "only an admin makes a manager or an admin" {
  (giver, given) =
    (each(Role.client, Role.manager, Role.admin), each(Role.client, Role.manager, Role.admin))
  var tx = saved_state.fake_tx("mia", Moment.epoch(), giver.rank())
  account = members.add_account(edit tx, "di@example.com", members.no_password(), database)
  members.set_role(edit tx, account.id, given.rank(), members.allowed_by_app(), database)
  saved_state.run_rules(State {}, State {}, edit tx)
  expect (tx.broken_rule is none) == (giver is :admin or given is :client)
}

test "a profile is only removed with its account" {
  var before = State {}, tx = saved_state.fake_tx("mia", Moment.epoch(), Role.manager.rank())
  account = members.add_account(edit tx, "di@example.com", members.no_password(), database)
  before.profiles.insert(account.id, Profile { name: "Di" })
  var after = copy before
  after.profiles.remove(account.id)
  saved_state.run_rules(before, after, edit tx)
  expect tx.broken_rule.map(rule => "{rule.text()}") == "a profile is only removed with its account"
}

test "only one round is open at a time" {
  opening = broken_rule("mia", db => {
    db.rounds.put(4, unclosed_round())
    db.last_round_id = 4
  })

  expect opening == "only one round is open at a time"
}

// It's closed, since another is open.
fn add_round(edit db: State, id: Int, counter: Int, name: RoundName = "New") {
  db.rounds.insert(id, Round { ..unclosed_round(), name, is_closed: true })
  db.last_round_id = counter
}

test "round numbers only rise, so a deleted round never comes back" {
  rule = "round numbers only rise"
  expect broken_rule("mia", db => add_round(edit db, 4, counter: 4)) is none
  expect broken_rule("mia", db => add_round(edit db, 3, counter: each(3, 4))) == rule
  expect broken_rule("mia", db => add_round(edit db, 0, counter: 4)) == rule
  expect broken_rule("mia", db => { db.last_round_id = 2 }) == rule
  expect broken_rule("mia", db => add_round(edit db, 4, counter: 3))
    == "no round's number is past the counter"
}

test "no two rounds have the same name" {
  (rule, name) = ("no two rounds have the same name", each("Q1", " q1"))
  expect broken_rule("mia", db => add_round(edit db, 4, counter: 4, name)) == rule
  expect broken_rule("mia", db => db.rounds.put(2, Round { ..unclosed_round(), name })) == rule
  expect broken_rule("mia", db => db.rounds.put(2, Round { ..unclosed_round(), name: "q2" }))
    is none
}

test "a closed round never opens again" {
  rule = "a closed round never opens again"
  extended = Round { ..unclosed_round(), closes_at: deadline + 1h }
  expect broken_rule("mia", at: deadline - 1ms, db => db.rounds.put(2, extended)) is none
  expect broken_rule("mia", at: deadline, db => db.rounds.put(2, extended)) == rule

  reopening = broken_rule("mia", db => {
    set_closed(edit db, 2, true)
    set_closed(edit db, 1, false)
  })

  expect reopening == rule
}

test "only a closed round's name changes, whether it was closed by hand or its time has passed" {
  (id, at) = each((1, Moment.epoch()), (2, deadline))
  closed = Round { ..unclosed_round(), name: "Q{id}", is_closed: true }
  expect broken_rule("mia", at, db => db.rounds.put(id, Round { ..closed, name: "Spring" })) is none

  edited = each(
    Round { ..closed, opened_at: Moment.epoch() + 1h },
    Round { ..closed, closes_at: deadline - 1h },
    Round { ..closed, closes_at: deadline + 1h },
    Round { ..closed, reminded_at: deadline },
  )

  expect broken_rule("mia", at, db => db.rounds.put(id, edited))
    == "only a closed round's name changes"
}

test "only a manager runs the rounds, apart from closing one on time" {
  rule = "only a manager runs the rounds"
  expect broken_rule("mia", db => set_closed(edit db, 2, true)) is none
  expect broken_rule("", at: deadline, db => set_closed(edit db, 2, true)) is none
  expect broken_rule(each("", "ann"), db => set_closed(edit db, 2, true)) == rule

  renamed = Round { ..unclosed_round(), name: "Mine", is_closed: true }
  expect broken_rule("ann", at: deadline, db => db.rounds.put(2, renamed)) == rule
  expect broken_rule("ann", db => add_round(edit db, 4, counter: 4)) == rule
  expect broken_rule("ann", db => db.rounds.remove(2)) == rule
}

test "a closed round's answers never change" {
  (rule, client) = ("a closed round's answers never change", each("ann", "bo"))
  expect broken_rule(client, at: deadline - 1ms, db => put_answer(edit db, 2, client)) is none
  expect broken_rule(client, at: deadline, db => put_answer(edit db, 2, client)) == rule
  expect broken_rule(client, db => put_answer(edit db, 1, client)) == rule
  expect broken_rule("ann", db => db.answers.remove((1, "ann"))) == rule
}

test "only its client gives an answer, and nobody deletes it" {
  rule = "only its client gives an answer, and nobody deletes it"
  expect broken_rule(each("bo", "mia", ""), db => put_answer(edit db, 2, "ann")) == rule
  expect broken_rule("bo", db => put_answer(edit db, 2, "ann", owner: "bo")) == rule
  expect broken_rule("bo", db => put_answer(edit db, 2, "bo", owner: "ann")) == rule
  expect broken_rule("mia", db => put_answer(edit db, 2, "mia")) == rule
  expect broken_rule("ann", db => db.answers.remove((2, "ann"))) == rule
}

test "no answer is saved for a manager" {
  var before = sample_state(), tx = saved_state.fake_tx("mia", Moment.epoch(), Role.admin.rank())
  id = members.add_account(edit tx, "di@example.com", members.no_password(), database).id
  members.set_role(edit tx, id, Role.manager.rank(), members.allowed_by_app(), database)
  before.profiles.insert(id, Profile { name: "Di" })
  var after = copy before
  put_answer(edit after, 2, id)
  saved_state.run_rules(before, after, edit tx)
  expect tx.broken_rule.map(rule => "{rule.text()}") == "no answer is saved for a manager"
}

test "a round with answers isn't deleted" {
  expect broken_rule("mia", db => db.rounds.remove(1)) == "a round with answers isn't deleted"
}

test "whoever has answered keeps a profile" {
  rule = "whoever has answered keeps a profile"
  expect broken_rule("mia", db => db.profiles.remove("bo")) is none
  expect broken_rule(each("mia", "ann"), db => db.profiles.remove("ann")) == rule
  expect broken_rule("stranger", db => put_answer(edit db, 2, "stranger"))
    == "an answer has a round, and its client a profile"
}

test "only a manager keeps notes" {
  expect broken_rule("mia", db => put_note(edit db, "ann", author: "mia")) is none
  expect broken_rule("ann", db => put_note(edit db, "ann", author: "ann"))
    == "only a manager keeps notes"
}

test "only its author writes or deletes a note" {
  rule = "only its author writes or deletes a note"
  expect broken_rule("mia", db => db.notes.remove(("cy", "1"))) is none
  expect broken_rule("max", db => db.notes.remove(("cy", "1"))) == rule
  expect broken_rule("max", db => put_note(edit db, "cy", author: each("max", "mia"), "Edited"))
    == rule
  expect broken_rule("mia", db => put_note(edit db, each("ann", "cy"), author: "max")) == rule
}

test "the notes about someone go with their profile, whoever wrote them" {
  withdrawing = broken_rule("max", db => {
    db.profiles.remove("cy")
    db.notes.remove(("cy", "1"))
  })

  expect withdrawing is none
  rule = "a note is about someone with a profile"
  expect broken_rule("max", db => db.profiles.remove("cy")) == rule
  expect broken_rule("max", db => put_note(edit db, "stranger", author: "max")) == rule
}

test "a company exists just while someone belongs to it" {
  (rule, ann) =
    ("a company exists just while someone belongs to it", Profile { name: "Ann", company: "acme" })
  expect broken_rule("mia", db => db.profiles.put("ann", ann)) == rule
  expect broken_rule("mia", db => db.companies.put("1", Company { name: "Acme" })) == rule

  joining = broken_rule("mia", db => {
    db.profiles.put("ann", ann)
    db.companies.put("1", Company { name: "Acme" })
  })

  expect joining is none
}

test "a company's name isn't blank" {
  name = CompanyName(each("", " ", "\u{200b}"))
  renaming = broken_rule("mia", db => {
    db.profiles.put("di", Profile { name: "Di", company: name })
    db.companies.put(each("dune", "1"), Company { name })
  })

  expect renaming == "a company's name isn't blank"
}

test "only a manager renames, merges or assigns a company" {
  rule = "only a manager renames, merges or assigns a company"
  expect broken_rule("mia", db => db.companies.put("dune", Company { name: "DUNE" })) is none
  edited = each(Company { name: "DUNE" }, Company { name: "Dune", manager_id: "mia" })
  expect broken_rule(each("di", ""), db => db.companies.put("dune", edited)) == rule

  leaving = broken_rule("di", db => {
    db.profiles.put("di", Profile { name: "Di" })
    db.companies.remove("dune")
  })

  expect leaving == rule
}

test "an account manager is an active manager or admin" {
  var after = sample_state(), tx = saved_state.fake_tx("mia", Moment.epoch(), Role.manager.rank())
  client = members.add_account(edit tx, "ed@example.com", members.no_password(), database)
  after.companies.put("dune", Company { name: "Dune", manager_id: each(client.id, "nobody") })
  saved_state.run_rules(sample_state(), after, edit tx)
  expect tx.broken_rule.map(rule => "{rule.text()}")
    == "an account manager is an active manager or admin"
}

test "only a manager puts a call off or brings it back" {
  rule = "only a manager puts a call off or brings it back"
  (put_off, outsider) = (PutOff { manager_id: "max", until: deadline }, each("ann", "di", ""))
  expect broken_rule("max", db => db.put_offs.put("ann", put_off)) is none
  expect broken_rule("max", db => db.put_offs.remove("di")) is none
  expect broken_rule(outsider, db => db.put_offs.put("ann", put_off)) == rule
  expect broken_rule(outsider, db => db.put_offs.remove("di")) == rule
}

test "a call that's put off isn't put off again until its time is up" {
  second = PutOff { manager_id: each("max", "mia"), until: deadline + 168h }
  expect broken_rule("max", at: deadline, db => db.put_offs.put("di", second)) is none
  expect broken_rule("max", at: deadline - 1ms, db => db.put_offs.put("di", second))
    == "a call that's put off isn't put off again"
}

test "a call is put off afresh once a round has closed on a critic's answer that came after it" {
  (made_at, rating) = (each(none, some(deadline - 1ms), some(deadline)), each(6, 7))
  at = each(deadline - 1ms, deadline)
  var before = sample_state(), tx = saved_state.fake_tx("mia", at, Role.manager.rank())
  before.put_offs.put("bo", PutOff { manager_id: "mia", until: deadline + 24h, made_at })
  put_answer(edit before, 2, "bo", rating)
  var after = copy before
  after.put_offs.put("bo", PutOff { manager_id: "mia", until: at + 168h, made_at: at })
  saved_state.run_rules(before, after, edit tx)
  expect (tx.broken_rule is none) == (made_at == deadline - 1ms and rating == 6 and at == deadline)
}

test "a change that isn't a manager's can date an older release's putting off, and nothing more" {
  rule = "only a manager puts a call off or brings it back"
  dated = PutOff { manager_id: "mia", until: deadline, made_at: Moment.epoch() }
  expect broken_rule("", db => db.put_offs.put("di", dated)) is none
  edited = each(PutOff { ..dated, manager_id: "max" }, PutOff { ..dated, until: deadline + 1h })
  expect broken_rule("", db => db.put_offs.put("di", edited)) == rule

  var before = sample_state(), tx = saved_state.fake_tx("", Moment.epoch(), Role.client.rank())
  var after = copy before
  before.put_offs.put("di", dated)
  after.put_offs.put("di", PutOff { ..dated, made_at: deadline })
  saved_state.run_rules(before, after, edit tx)
  expect tx.broken_rule.map(it => "{it.text()}") == rule
}
