// What managers see of a round's answers.
import server/backend { Now, Staff }
import ../share/score { Tally }
import ./access
import ./rounds { Round }
import ./state { State }

pub data Summary { round: Round, tally: Tally }

// Gives the oldest round first.
export query summaries(manager: Staff, db: State, now: Now) -> List<Summary> {
  rounds.oldest_first(db, now).map(round => Summary {
    round,
    tally: Tally.of(access.ratings_in(db, manager, round.id).values()),
  })
}
