// Comparing two rounds. share/explanation.stet does the arithmetic.
import calls
import server/backend { Now, Staff }
import ../share/explanation {
  adds_up, are_points_of, Bridge, explain, has_stayer, in_points, is_bridge_of, Move, Ratings,
}
import ../share/scope { Scope }
import ./access
import ./by_company { columns_add_up, CompanyRow, is_split_of }
import ./clients { Client }
import ./rounds { Round }
import ./state { State }

// A client who answered either round. `comment` came with the later of their answers, and
// `is_returning` marks a new voice who answered a round that's older than both.
pub data Mover { client: Client, company_id: Text?, move: Move, comment: Text, is_returning: Bool }

// `bridge` counts clients, and `points` is the same in NPS points, if any client answered both.
pub data Comparison {
  scope: Scope,
  scope_name: Text,
  earlier: Round,
  later: Round,
  bridge: Bridge,
  points: Bridge?,
  movers: List<Mover>,
  company_rows: List<CompanyRow>,
}

// The ids may come in either order. If one is left out, this compares the last two closed rounds,
// or the first two while the second is open. It gives none until there are two.
export query between(
  manager: Staff,
  db: State,
  now: Now,
  from: Int?,
  to: Int?,
  scope: Scope = :firm,
) -> Comparison? {
  // It compares the rounds that were asked for, with the older first.
  claim if succeeds and result is some(compared) {
    are_chosen(db, now, from, to, compared.earlier.id, compared.later.id)
  }

  // It lists each client in the scope who answered either of them once, with the ratings that they
  // gave.
  claim if succeeds and result is some(compared) { lists_each_client_once(db, scope, compared) }

  // A new voice is marked as returning just if they answered a round that's older than both.
  claim if succeeds and result is some(compared) {
    every mover in compared.movers {
      mover.is_returning
        == (mover.move.before is none
          and has_older_answer(db, compared.earlier.id, mover.client.id))
    }
  }

  // Every figure comes from just those ratings, and the parts add up.
  claim if succeeds and result is some(Comparison { bridge, points, movers, .. }) {
    is_bridge_of(bridge, movers.map(mover => mover.move))
      and adds_up(bridge)
      and (points is not none) == has_stayer(movers.map(mover => mover.move))
      and if points is some(nps) {
        are_points_of(nps, movers.map(mover => mover.move)) and adds_up(nps)
      }
  }

  // The table has each of them under their present company, and adds up to those figures.
  claim if succeeds and result is some(Comparison { bridge, movers, company_rows, .. }) {
    every mover in movers { mover.company_id == db.company_id_of(mover.client.id) }
      and is_split_of(company_rows, movers)
      and columns_add_up(company_rows, bridge)
  }

  // Nothing stands in for a company that has gone.
  claim if not is_known(db, scope) { fails }

  // Any two rounds can be compared, and the usual two never fail.
  claim if db.is_valid() and is_known(db, scope) and (from is none or to is none) { succeeds }
  claim if db.is_valid() and is_known(db, scope) and are_two_rounds(db, from, to) {
    succeeds and result is not none
  }

  scope_name = name_of(db, manager, scope)
  (earlier, later) = try choose_rounds(db, now, from, to)
  explained = explain(
    ratings_within(db, manager, scope, earlier.id),
    ratings_within(db, manager, scope, later.id),
  )

  movers = movers_for(db, manager, earlier.id, later.id, explained.moves)
  Comparison {
    scope,
    scope_name,
    earlier,
    later,
    bridge: explained.bridge,
    points: in_points(explained.moves.values()),
    company_rows: by_company.rows_for(movers),
    movers,
  }
}

fn movers_for(
  db: State,
  manager: Staff,
  earlier_id: Int,
  later_id: Int,
  moves: Map<Text, Move>,
) -> List<Mover> {
  claim if every id, _ in moves { db.profiles.row(id) is not none } { succeeds }
  claim if succeeds {
    result.map(mover => mover.client.id) == moves.keys()
      and result.map(mover => mover.move) == moves.values()
  }

  claim if succeeds {
    every mover in result {
      mover.company_id == db.company_id_of(mover.client.id)
        and mover.is_returning
          == (mover.move.before is none and has_older_answer(db, earlier_id, mover.client.id))
    }
  }

  var movers = List<Mover>()
  for id, move in moves {
    last_heard = if move.after is none { earlier_id } else { later_id }
    movers.push(Mover {
      client: clients.named(db, manager, id),
      company_id: db.company_id_of(id),
      move,
      comment: comment_by(db, manager, last_heard, id),
      is_returning: move.before is none and has_answered_before(db, earlier_id, id),
    })
  }

  movers
}

// Fails if there's no such company or person.
fn name_of(db: State, manager: Staff, scope: Scope) -> Text {
  match scope {
    :firm => "The whole firm"
    :company(id) => access.company(db, manager, id).name
    :no_company => "No company"
    :manager(id) => "{access.profile(db, manager, id).name}'s companies"
    :unassigned => "Unassigned"
  }
}

fn ratings_within(db: State, manager: Staff, scope: Scope, round_id: Int) -> Ratings {
  claim every id: Text {
    result.get(id)
      == if is_in_scope(db, scope, id) {
        access.saved_answer(db, round_id, id)?.rating
      } else {
        none
      }
  }

  var ratings = access.ratings_in(db, manager, round_id)
  ratings.retain((client_id, _) => is_within(db, scope, client_id))
  ratings
}

fn is_within(db: State, scope: Scope, client_id: Text) -> Bool {
  match scope {
    :firm => true
    :company(id) => db.company_id_of(client_id) == id
    :no_company => db.company_id_of(client_id) is none
    :manager(id) => db.manager_id_of(client_id) == id
    :unassigned => db.manager_id_of(client_id) is none
  }
}

fn choose_rounds(db: State, now: Moment, from: Int?, to: Int?) -> (Round, Round)? {
  claim if succeeds and result is some((earlier, later)) {
    are_chosen(db, now, from, to, earlier.id, later.id)
  }

  claim if are_two_rounds(db, from, to) { succeeds and result is not none }

  if from is some(one) and to is some(other) {
    if one == other {
      fail calls.invalid("Choose two different rounds to compare.")
    }

    return (rounds.with_id(db, now, min(one, other)), rounds.with_id(db, now, max(one, other)))
  }

  var candidates = rounds.oldest_first(db, now)
  if candidates.size > 2 { candidates.retain(round => not round.is_open) }
  prove every round in candidates { is_candidate(db, now, round.id) or candidates.size < 2 }
  prove every id: Int {
    if is_candidate(db, now, id) {
      any round in candidates { round.id == id }
    }
  }

  prove every j in 0..candidates.size {
    every i in 0..j { candidates[i].id < candidates[j].id }
  }

  later = try candidates.pop()
  (try candidates.pop(), later)
}

fn comment_by(db: State, manager: Staff, round_id: Int, client_id: Str) -> Text {
  access.answer_by(db, manager, round_id, client_id)?.comment else panic("they answered that round")
}

fn has_answered_before(db: State, round_id: Int, client_id: Text) -> Bool {
  claim result == has_older_answer(db, round_id, client_id)

  db.rounds.all().before(round_id).keys().any(id => db.answers.has((id, client_id)))
}

// ## What the claims mean

spec fn is_known(db: State, scope: Scope) -> Bool {
  match scope {
    :company(id) => db.companies.row(id) is not none
    :manager(id) => db.profiles.row(id) is not none
    else => true
  }
}

spec fn is_in_scope(db: State, scope: Scope, client_id: Text) -> Bool {
  if scope is :firm { return true }
  company_id = db.company_id_of(client_id) else return scope is :no_company | :unassigned
  if scope == :company(company_id) { return true }
  manager_id = db.companies.row(company_id)?.manager_id else return scope is :unassigned
  scope == :manager(manager_id)
}

spec fn are_two_rounds(db: State, from: Int?, to: Int?) -> Bool {
  (some(one), some(other)) = (from, to) else return false
  one != other and db.rounds.row(one) is not none and db.rounds.row(other) is not none
}

spec fn are_chosen(db: State, now: Moment, from: Int?, to: Int?, earlier: Int, later: Int) -> Bool {
  if earlier >= later { return false }
  if from is some(one) and to is some(other) {
    return (earlier, later) == (one, other) or (earlier, later) == (other, one)
  }

  // From the earlier one on, they're the only two candidates.
  every id: Int {
    if id >= earlier { is_candidate(db, now, id) == (id == earlier or id == later) }
  }
}

spec fn is_candidate(db: State, now: Moment, id: Int) -> Bool {
  round = db.rounds.row(id) else return false
  round.is_closed or round.closes_at <= now or db.rounds.entries().size == 2
}

spec fn lists_each_client_once(db: State, scope: Scope, compared: Comparison) -> Bool {
  compared.movers.all_distinct(mover => mover.client.id)
    and every mover in compared.movers {
      mover.move == saved_move(db, compared, mover.client.id)
        and mover.move != Move {}
        and is_in_scope(db, scope, mover.client.id)
    }
    and every id: Text {
      saved_move(db, compared, id) == Move {}
        or not is_in_scope(db, scope, id)
        or any mover in compared.movers { mover.client.id == id }
    }
}

spec fn saved_move(db: State, compared: Comparison, client_id: Text) -> Move {
  Move {
    before: access.saved_answer(db, compared.earlier.id, client_id)?.rating,
    after: access.saved_answer(db, compared.later.id, client_id)?.rating,
  }
}

spec fn has_older_answer(db: State, round_id: Int, client_id: Text) -> Bool {
  any id: Int {
    id < round_id and db.rounds.row(id) is not none and db.answers.row((id, client_id)) is not none
  }
}
