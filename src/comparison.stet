// Comparing two rounds. share/explanation.stet does the arithmetic.
import calls
import server/backend { Now, Staff }
import ../share/explanation { Bridge, explain, in_points, Move }
import ./access
import ./clients { Client }
import ./rounds { Round }
import ./state { State }

// A client who answered either round. `comment` came with the later of their answers, and
// `is_returning` marks a new voice who has answered some other round before.
pub data Mover { client: Client, move: Move, comment: Text, is_returning: Bool }

// `bridge` counts clients, and `points` is the same in NPS points.
pub data Comparison {
  earlier: Round,
  later: Round,
  bridge: Bridge,
  points: Bridge,
  movers: List<Mover>,
}

// The ids may come in either order. If one is left out, this compares the last two closed rounds,
// or the first two while the second is open. It gives none until there are two.
export query between(manager: Staff, db: State, now: Now, from: Int?, to: Int?) -> Comparison? {
  (earlier, later) = try choose_rounds(db, now, from, to)
  explained =
    explain(access.ratings_in(db, manager, earlier.id), access.ratings_in(db, manager, later.id))

  movers = explained.moves.map((id, move) => {
    last_heard = if move.after is none { earlier.id } else { later.id }
    Mover {
      client: clients.named(db, manager, id),
      move,
      comment: access.answer_by(db, manager, last_heard, id)?.comment else "",
      is_returning: move.before is none and has_answered_before(db, manager, later.id, id),
    }
  })

  Comparison {
    earlier,
    later,
    bridge: explained.bridge,
    points: in_points(explained.moves.values()),
    movers,
  }
}

fn choose_rounds(db: State, now: Moment, from: Int?, to: Int?) -> (Round, Round)? {
  if from is some(one) and to is some(other) {
    if one == other {
      fail calls.invalid("Choose two different rounds to compare.")
    }

    return (rounds.with_id(db, now, min(one, other)), rounds.with_id(db, now, max(one, other)))
  }

  var candidates = rounds.oldest_first(db, now)
  if candidates.size > 2 { candidates.retain(round => not round.is_open) }
  later = try candidates.pop()
  (try candidates.pop(), later)
}

fn has_answered_before(db: State, manager: Staff, round_id: Int, client_id: Str) -> Bool {
  db.rounds.all()
    .before(round_id)
    .keys()
    .any(id => access.answer_by(db, manager, id, client_id) is not none)
}
