// A client's own answers. Nothing here depends on anyone else's.
import calls { Edit }
import server/backend { Now, Tx, User }
import server/private_rows { Private }
import ../share/score { Rating }
import ./access
import ./rounds { Round }
import ./state { State }

pub type Comment = state.Comment

pub data Answer { rating: Rating, comment: Comment = "" }

pub fn shown(saved: state.Answer) -> Answer {
  Answer { rating: saved.rating, comment: saved.comment }
}

// A round, and what one client said in it.
pub data Entry { round: Round, answer: Answer? }

// Has every round, with the oldest first.
export query mine(user: User, db: State, now: Now) -> List<Entry> {
  // It has just what they said in each.
  claim if db.is_valid() {
    succeeds and every entry in result {
      entry.answer?.rating == access.saved_answer(db, entry.round.id, user.id)?.rating
        and entry.answer?.comment == access.saved_answer(db, entry.round.id, user.id)?.comment
    }
  }

  claim succeeds and every id: Int {
    db.rounds.row(id) is none or any entry in result { entry.round.id == id }
  }

  rounds.oldest_first(db, now)
    .map(round => Entry { round, answer: access.own_answer(db, user, round.id).map(shown) })
}

// An Edit can't overwrite an answer that was given meanwhile on another device.
export mutation give(
  user: User,
  edit db: State,
  edit tx: Tx,
  round_id: Int,
  change: Edit<Answer?>,
) -> Answer? {
  // A server that refused every answer would keep the store's rules too. This one accepts a
  // client's in any open round, unless they've changed it meanwhile, and saves what they said.
  spec is_open = (old db).rounds.row(round_id) is some(round)
    and not round.is_closed
    and old tx.now < round.closes_at
  spec was = access.own_answer(old db, user, round_id).map(shown)
  spec is_client = old tx.role == 0 and (old tx).members.get(old tx.user_id)?.role == 0
  claim if is_open and is_client and change.over(was) returns some(wanted) {
    succeeds
      and access.saved_answer(db, round_id, tx.user_id) is some(kept)
      and kept.rating == wanted.rating
      and kept.comment == wanted.comment
  }

  access.check_may_answer(tx)
  if not db.profiles.has(tx.user_id) { panic("every account has a profile") }
  if not access.round(db, round_id).is_open(tx.now) {
    fail calls.invalid("This round has closed, so that answer wasn't saved.")
  }

  answer = change.over(access.own_answer(db, user, round_id).map(shown))
    else fail calls.invalid("Choose a number from 0 to 10.")

  saved = state.Answer { rating: answer.rating, comment: answer.comment, given_at: tx.now }
  db.answers.put((round_id, tx.user_id), Private(tx.user_id, saved))
  answer
}
