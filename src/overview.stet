// What a manager sees first.
import server/backend { Now, Request, Staff }
import ../share/explanation { Move }
import ../share/score { group_of }
import ./access
import ./clients { Client }
import ./comparison { Comparison }
import ./results { Summary }
import ./state { database, State }

// `is_noted` says that a manager has written a note about them since the later round opened.
pub data FollowUp { client: Client, move: Move, is_noted: Bool }

// `waiting_count` is how many current clients haven't answered the latest round.
pub data Overview {
  summaries: List<Summary>,
  waiting_count: Int,
  compared: Comparison?,
  follow_ups: List<FollowUp>,
}

export query show(manager: Staff, request: Request, now: Now) -> Overview {
  accounts = database.members()
  database.read(request, db => {
    summaries = results.summaries(manager, db, now)
    compared = comparison.between(manager, db, now, none, none)
    waiting = summaries.last().map(it => access.yet_to_answer(db, manager, accounts, it.round.id))
    follow_ups = compared.map(it => follow_ups_after(db, manager, it)) else []
    Overview { summaries, waiting_count: waiting?.size else 0, compared, follow_ups }
  })
}

// Those with no note come first, and then those who cost the score most.
fn follow_ups_after(db: State, manager: Staff, compared: Comparison) -> List<FollowUp> {
  compared.movers
    .filter(mover => is_worth_a_call(mover.move, compared.later.is_open))
    .map(mover => {
      written = access.notes_about(db, manager, mover.client.id)
      is_noted = written.any(((_, note)) => note.written_at >= compared.later.opened_at)
      FollowUp { client: mover.client, move: mover.move, is_noted }
    })
    .sorted_by(it => (it.is_noted, it.move.effect(), it.client.name[..]))
}

fn is_worth_a_call(move: Move, may_still_answer: Bool) -> Bool {
  rating = move.after else return not may_still_answer
  group_of(rating) is :critic or move.effect() < 0
}
