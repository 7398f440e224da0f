// Who may see what. Queries and mutations get their rows from these functions.
import calls
import server/backend { Staff }
import ./state { Profile, Round, State }

// Only managers may know who the firm's clients are.
pub fn profile(db: State, _manager: Staff, id: Str) -> Profile {
  db.profiles.get(id) else fail calls.not_found("There's no such person.")
}

// A round's name and times are no secret from anyone who has signed in.
pub fn round(db: State, id: Int) -> Round {
  db.rounds.get(id) else fail calls.not_found("There's no such round. It may have been deleted.")
}
