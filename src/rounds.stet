// What managers do with rounds.
import calls { Edit }
import fields
import unicode
import server/backend { After, Now, Staff, Tx }
import server/jobs
import ./access
import ./account_mail
import ./round_mail
import ./state { database, State }

pub type RoundName = state.RoundName

// What a manager chooses for a round.
pub data Plan { name: RoundName, closes_at: Moment }

pub data Round { key id: Int, name: RoundName, opened_at: Moment, closes_at: Moment, is_open: Bool }

pub Round is fields.Fields

fn shown(id: Int, saved: state.Round, now: Moment) -> Round {
  state.Round { name, opened_at, closes_at, .. } = saved
  Round { id, name, opened_at, closes_at, is_open: saved.is_open(now) }
}

pub fn with_id(db: State, now: Moment, id: Int) -> Round { shown(id, access.round(db, id), now) }

pub fn oldest_first(db: State, now: Moment) -> List<Round> {
  claim every round in result {
    db.rounds.row(round.id) is some(saved)
      and round.is_open == (not saved.is_closed and now < saved.closes_at)
  }

  claim every id: Int {
    db.rounds.row(id) is none or any round in result { round.id == id }
  }

  claim every j in 0..result.size {
    every i in 0..j { result[i].id < result[j].id }
  }

  db.rounds.all().to_list().map(((id, saved)) => shown(id, saved, now))
}

export mutation open(manager: Staff, edit db: State, edit tx: Tx, plan: Plan) -> Int {
  // The new round is then the only one that isn't closed.
  claim if succeeds {
    every other: Int {
      (db.rounds.row(other)?.is_closed == false) == (other == result)
    }
  }

  // The job that marks the last round as closed may be late.
  last_id = db.last_round_id
  if db.rounds.has(last_id) { close_on_time(edit db, edit tx, last_id) }
  if db.unclosed_count() > 0 {
    fail calls.invalid("Another round is still open. Close it before you open a new one.")
  }

  id = last_id + 1
  check_name_is_free(db, id, plan.name)
  check_is_ahead(plan.closes_at, tx.now)
  db.last_round_id = id
  db.rounds.insert(id, state.Round {
    name: plan.name,
    opened_at: tx.now,
    closes_at: plan.closes_at,
  })

  _ = round_mail.ask_those_yet_to_answer(db, edit tx, manager, id, is_reminder: false)
  id
}

// A closed round can still be renamed.
export mutation change(_: Staff, edit db: State, edit tx: Tx, id: Int, change: Edit<Plan>) -> Plan {
  saved = access.round(db, id)
  plan = change.over(Plan { name: saved.name, closes_at: saved.closes_at })
  is_closed = not saved.is_open(tx.now)
  check_name_is_free(db, id, plan.name)
  if plan.closes_at != saved.closes_at {
    if is_closed {
      fail calls.invalid("This round has closed, and can't be opened again.")
    }

    check_is_ahead(plan.closes_at, tx.now)
  }

  db.rounds.put(id, state.Round { ..saved, name: plan.name, closes_at: plan.closes_at, is_closed })
  plan
}

export mutation close(_: Staff, edit db: State, edit tx: Tx, id: Int) {
  // The store's rules keep a closed round's answers, which is no use unless this closes it.
  claim if (old db).rounds.row(id) is not none {
    succeeds and db.rounds.row(id) is some(round) and (round.is_closed or round.closes_at <= tx.now)
  }

  saved = access.round(db, id)
  if saved.is_open(tx.now) {
    db.rounds.put(id, state.Round { ..saved, closes_at: tx.now, is_closed: true })
  }
}

// Returns how many clients will get a mail. Checking the mail settings needs a port, which a
// transaction can't use, so Reminder's `save` is the transaction.
export mutation remind(_: Staff, id: Int) -> After<Reminder, Int> {
  account_mail.check_can_send()
  After(Reminder { round_id: id })
}

data Reminder { round_id: Int }

Reminder is backend.Change {
  fn save(self, manager: Staff, edit db: State, edit tx: Tx) -> Int {
    saved = access.round(db, @round_id)
    if not saved.is_open(tx.now) { fail calls.invalid("This round has closed.") }
    if saved.reminded_at is some(last) and tx.now - last < 24h {
      fail calls.invalid("They were reminded less than a day ago.")
    }

    count = round_mail.ask_those_yet_to_answer(db, edit tx, manager, @round_id, is_reminder: true)
    if count == 0 {
      fail calls.invalid("Everyone who has accepted their invitation has answered.")
    }

    db.rounds.put(@round_id, state.Round { ..saved, reminded_at: tx.now })
    count
  }
}

// For a round that was opened by mistake.
export mutation delete(_: Staff, edit db: State, id: Int) {
  if db.answers.count_under(id) > 0 {
    fail calls.invalid("A client has answered this round, so it can't be deleted.")
  }

  db.rounds.remove(id)
}

fn check_name_is_free(db: State, id: Int, name: Str) {
  claim if succeeds {
    every other_id: Int {
      if other_id != id and db.rounds.row(other_id) is some(other) {
        unicode.name_key(other.name) != unicode.name_key(name)
      }
    }
  }

  wanted = unicode.name_key(name)
  for (other_id, other) in db.rounds.all().to_list() {
    if other_id != id and unicode.name_key(other.name) == wanted {
      fail calls.invalid("Another round has that name.", field: "name")
    }
  }
}

fn check_is_ahead(closes_at: Moment, now: Moment) {
  if closes_at <= now {
    fail calls.invalid("That time has already passed.", field: "closes_at")
  }
}

// Runs until the server stops.
pub fn close_each_on_time() {
  jobs.when_due(database, db => db.rounds.times(it => it.closing), close_on_time)
}

fn close_on_time(edit db: State, edit tx: Tx, id: Int) {
  round = db.rounds.get(id) else panic("a round that's due is there")
  if round.closes_at <= tx.now { db.rounds.put(id, state.Round { ..round, is_closed: true }) }
}
