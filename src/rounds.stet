// What managers do with rounds.
import calls
import unicode
import server/backend { Staff, Tx }
import server/jobs
import ./state { database, State }

pub type RoundName = state.RoundName

// What a manager chooses for a round.
pub data Plan { name: RoundName, closes_at: Moment }

export mutation open(_: Staff, edit db: State, edit tx: Tx, plan: Plan) -> Int {
  if db.unclosed_count() > 0 {
    fail calls.invalid("Another round is still open. Close it before you open a new one.")
  }

  id = db.last_round_id + 1
  check_name_is_free(db, id, plan.name)
  check_is_ahead(plan.closes_at, tx.now)
  db.last_round_id = id
  db.rounds.insert(id, state.Round {
    name: plan.name,
    opened_at: tx.now,
    closes_at: plan.closes_at,
  })

  id
}

fn check_name_is_free(db: State, id: Int, name: Str) {
  wanted = unicode.name_key(name)
  for other in db.rounds.all() {
    if other.key() != id and unicode.name_key(other.value().name) == wanted {
      fail calls.invalid("Another round has that name.", field: "name")
    }
  }
}

fn check_is_ahead(closes_at: Moment, now: Moment) {
  if closes_at <= now {
    fail calls.invalid("That time has already passed.", field: "closes_at")
  }
}

// Runs until the server stops.
pub fn close_each_on_time() {
  jobs.when_due(database, db => db.rounds.times(it => it.closing), close_on_time)
}

fn close_on_time(edit db: State, edit tx: Tx, id: Int) {
  round = db.rounds.get(id) else panic("a round that's due is there")
  if round.closes_at <= tx.now { db.rounds.put(id, state.Round { ..round, is_closed: true }) }
}
