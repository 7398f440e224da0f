// Who may see what. Queries and mutations get their rows from these functions.
import calls
import ./state { Round, State }

// A round's name and times are no secret from anyone who has signed in.
pub fn round(db: State, id: Int) -> Round {
  db.rounds.get(id) else fail calls.not_found("There's no such round. It may have been deleted.")
}
