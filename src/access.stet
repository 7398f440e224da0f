// Who may see what. Queries and mutations get their rows from these functions.
import calls
import server/backend { Staff, Tx, User }
import server/members { Member, Members }
import server/private_rows { Private }
import server/saved_state
import ../share/explanation { Ratings }
import ./roles { Role }
import ./state { Answer, Company, Note, Profile, PutOff, Round, State }

// Only managers may know who the firm's clients are.
pub fn profile(db: State, _manager: Staff, id: Str) -> Profile {
  db.profiles.get(id) else fail calls.not_found("There's no such person.")
}

pub fn company(db: State, _manager: Staff, id: Str) -> Company {
  db.companies.get(id) else fail calls.not_found(
    "There's no such company. It may have been merged, or lost its last client."
  )
}

pub fn member(accounts: Members, _manager: Staff, id: Str) -> Member {
  accounts.get(id) else fail calls.not_found("There's no such person.")
}

// The accounts are read just before `db` is, so this leaves out one that was withdrawn in between.
pub fn everyone(db: State, _manager: Staff, accounts: Members) -> List<Member> {
  accounts.list().items.filter(it => db.profiles.has(it.id))
}

// The library holds this rule, and the page asks here which buttons to offer.
pub fn may_change_account(staff: Staff, member: Member) -> Bool {
  member.role < staff.role or (staff.role >= Role.admin.rank() and member.id != staff.id)
}

pub fn may_edit_details(staff: Staff, member: Member) -> Bool {
  member.id == staff.id or may_change_account(staff, member)
}

// A round's name and times are no secret from anyone who has signed in.
pub fn round(db: State, id: Int) -> Round {
  db.rounds.get(id) else fail calls.not_found("There's no such round. It may have been deleted.")
}

// These two are the only ways to look inside an answer, as main.stet claims.
pub fn read_answer(user: User, stored: Private<Answer>) -> Answer? {
  claim if result is not none { stored.owner == user.id or user.role >= Role.manager.rank() }

  is_manager = user.role >= Role.manager.rank()
  stored.read(private_rows.read_as(if is_manager { stored.owner } else { user.id }))
}

// The store's rules have no User, only the role of whoever made the change.
pub fn read_answer_for_rule(tx: saved_state.Tx, stored: Private<Answer>) -> Answer? {
  claim if result is not none { tx.role >= Role.manager.rank() }

  if tx.role < Role.manager.rank() { return none }
  stored.read(private_rows.read_as(stored.owner))
}

pub fn own_answer(db: State, user: User, round_id: Int) -> Answer? {
  read_answer(user, try db.answers.get((round_id, user.id)))
}

pub fn answer_by(db: State, manager: Staff, round_id: Int, client_id: Str) -> Answer? {
  read_answer(User.of_staff(manager), try db.answers.get((round_id, client_id)))
}

// What the store holds, whoever is asking. Only a claim can call this.
pub spec fn saved_answer(db: State, round_id: Int, client_id: Text) -> Answer? {
  stored = try db.answers.row((round_id, client_id))
  stored.read(private_rows.read_as(stored.owner))
}

// By client id.
pub fn answers_in(db: State, manager: Staff, round_id: Int) -> Map<Text, Answer> {
  claim every id: Text { result.get(id) == saved_answer(db, round_id, id) }

  user = User.of_staff(manager)
  rows = db.answers.all().under(round_id).to_list()
  prove every (key, stored) in rows {
    key.0 == round_id and identical(db.answers.row((round_id, key.1)), some(stored))
  }

  prove every id: Text {
    if db.answers.row((round_id, id)) is not none {
      any row in rows { row.0.1 == id }
    }
  }

  var answers = Map<Text, Answer>()
  for at, (key, stored) in rows {
    invariant every id, answer in answers { saved_answer(db, round_id, id) == answer }
    invariant every i in 0..at { answers.has(rows[i].0.1) }

    answers[key.1] = read_answer(user, stored) else panic("a manager may read every answer")
  }

  answers
}

pub fn ratings_in(db: State, manager: Staff, round_id: Int) -> Ratings {
  claim every id: Text { result.get(id) == saved_answer(db, round_id, id)?.rating }

  var ratings: Ratings = Map()
  for client_id, answer in answers_in(db, manager, round_id) { ratings[client_id] = answer.rating }
  ratings
}

// Gives their ids.
pub fn yet_to_answer(db: State, manager: Staff, accounts: Members, round_id: Int) -> List<Text> {
  everyone(db, manager, accounts).filter(it => is_awaited(db, it, round_id)).map(it => it.id)
}

pub fn is_awaited(db: State, member: Member, round_id: Int) -> Bool {
  is_current_client(member) and not db.answers.has((round_id, member.id))
}

pub fn is_current_client(member: Member) -> Bool {
  member.role < Role.manager.rank() and not member.disabled
}

// Otherwise the firm could move its own score.
pub fn check_may_answer(tx: Tx) {
  // They may have been promoted while the answer was on its way.
  is_promoted = tx.members.get(tx.user_id) is some(caller) and caller.role >= Role.manager.rank()
  if is_promoted or tx.role >= Role.manager.rank() {
    fail calls.forbidden("Only clients can answer a round.")
  }
}

// Otherwise they'd read the notes about themselves, or leave Clients while their answers count.
pub fn check_may_become(db: State, member: Member, role: Role) {
  is_promotion = member.role < Role.manager.rank() and role is not :client
  if is_promotion and (db.has_answered(member.id) or db.notes.count_under(member.id) > 0) {
    fail calls.invalid(
      "This client has answered a round or is the subject of a note, so they need a separate account to be a manager or an admin."
    )
  }
}

// This is the only way to look inside a note, as main.stet claims.
pub fn read_note(user: User, stored: Private<Note>) -> Note? {
  claim (result is not none) == (user.role >= Role.manager.rank())

  if user.role < Role.manager.rank() { return none }
  stored.read(private_rows.read_as(stored.owner))
}

pub spec fn saved_note(db: State, client_id: Text, id: Text) -> Note? {
  stored = try db.notes.row((client_id, id))
  stored.read(private_rows.read_as(stored.owner))
}

// Gives each note with its id, and the newest first.
pub fn notes_about(db: State, manager: Staff, client_id: Text) -> List<(Text, Note)> {
  claim every (id, note) in result { saved_note(db, client_id, id) == note }
  claim every id: Text {
    saved_note(db, client_id, id) is none or any found in result { found.0 == id }
  }

  user = User.of_staff(manager)
  db.notes.all().under(client_id).reversed().to_list().map(((key, stored)) => {
    (key.1, read_note(user, stored) else panic("a manager may read every note"))
  })
}

pub fn may_delete_note(db: State, user_id: Str, client_id: Str, id: Str) -> Bool {
  db.notes.get((client_id, id))?.owner == user_id
}

// Only managers may know that a call was put off. It's none once that's over.
pub fn running_put_off(db: State, manager: Staff, now: Moment, client_id: Text) -> PutOff? {
  require manager.role >= Role.manager.rank()

  claim result == if db.is_put_off(now, client_id) { db.put_offs.row(client_id) } else { none }

  (put_off, user) = (try db.put_offs.get(client_id), User.of_staff(manager))
  has_ended = db.has_put_off_ended(put_off, client_id, now, it => read_answer(user, it))
  if has_ended { none } else { put_off }
}
