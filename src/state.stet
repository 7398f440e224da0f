// What the server saves. Rows are held in memory, and each change is synced to a log on disk before
// the reply is sent. state_rules.stet has the rules that each change has to keep.
import unicode
import server/members { Member, Members }
import server/private_rows { Private }
import server/saved_state
import server/store
import ../share/score { group_of, Rating }
import ./access
import ./roles { Role }

part state_rules

// A form shows the message that follows each `where`.
pub type UserName = Text
  where not it.is_blank() and it.char_count() <= 100, "Enter a name of up to 100 characters."

pub type CompanyName = Text where it.char_count() <= 100, "Enter a company of up to 100 characters."

// `company` is as it was typed, and may be blank. To show it, use `State.spelling_of`.
pub data Profile { name: UserName, company: CompanyName = "" }

pub data ProfileIndexes { company: store.Index<Text> }

pub ProfileIndexes is store.Indexes<Text, Profile> {
  fn add_keys(edit self, _id: Text, profile: Profile) {
    @company.add(unicode.name_key(profile.company))
  }
}

pub data Company { name: CompanyName, manager_id: Text? = none }

pub fn may_be_account_manager(member: Member?) -> Bool {
  member is some(it) and it.role >= Role.manager.rank() and not it.invited and not it.disabled
}

pub data CompanyIndexes { name: store.Index<Text> }

pub CompanyIndexes is store.Indexes<Text, Company> {
  fn add_keys(edit self, _id: Text, company: Company) {
    @name.add_unique(unicode.name_key(company.name))
  }
}

pub type RoundName = Text
  where not it.is_blank() and it.char_count() <= 30, "Enter a name of up to 30 characters."

pub data Round {
  name: RoundName,
  opened_at: Moment,
  closes_at: Moment,
  is_closed: Bool = false,
  reminded_at: Moment? = none,
}

// A job marks a round as closed when its time comes. It may run late, so the time counts too.
pub fn Round.is_open(self, now: Moment) -> Bool { not @is_closed and now < @closes_at }

pub data RoundIndexes { is_closed: store.Index<Bool>, closing: store.Due }

pub RoundIndexes is store.Indexes<Int, Round> {
  fn add_keys(edit self, _id: Int, round: Round) {
    @is_closed.add(round.is_closed)
    if not round.is_closed { @closing.add(round.closes_at) }
  }
}

pub type Comment = Text where it.char_count() <= 1_000, "Keep it to 1,000 characters."

pub data Answer { rating: Rating, comment: Comment, given_at: Moment }

pub type NoteText = Text
  where not it.is_blank() and it.char_count() <= 2_000, "Write a note of up to 2,000 characters."

pub data Note { text: NoteText, author_id: Text, written_at: Moment }

// An older release didn't save `made_at`, so put_offs.stet gives it the latest that it could be.
pub data PutOff { manager_id: Text, until: Moment, made_at: Moment? = none }

pub type State {
  // By user id.
  pub profiles: store.Table<Text, Profile, store.InMemory, ProfileIndexes> = store.Table(),

  // By an id that outlasts a renaming. company_upkeep.stet keeps them in step with the people.
  pub companies: store.Table<Text, Company, store.InMemory, CompanyIndexes> = store.Table(),

  // Rounds are numbered as they open, and a number is never used twice.
  pub rounds: store.Table<Int, Round, store.InMemory, RoundIndexes> = store.Table(),
  pub last_round_id: Int = 0,

  // By round and client, so nobody has two in one round. Each is owned by its client.
  pub answers: store.Table<(Int, Text), Private<Answer>> = store.Table(),

  // By the client that it's about, and its id. Each is owned by its author.
  pub notes: store.Table<(Text, Text), Private<Note>> = store.Table(),

  // The calls that have been put off, by client. A row stays after it's over.
  pub put_offs: store.Table<Text, PutOff> = store.Table(),
}

pub fn State.unclosed_count(self) -> Int {
  // Opening a round and the rule that checks it both go by this index, so it mustn't miss one.
  claim if result == 0 {
    every id: Int { @rounds.row(id)?.is_closed != false }
  }

  @rounds.count_by(it => it.is_closed, false)
}

pub fn State.has_answered(self, client_id: Str) -> Bool {
  @rounds.all().keys().any(round_id => @answers.has((round_id, client_id)))
}

// Gives its id too.
pub fn State.company_named(self, name: Str) -> (Text, Company)? {
  claim if result is some((id, company)) {
    @companies.row(id) == company and unicode.name_key(company.name) == unicode.name_key(name)
  } else {
    every id: Text {
      if @companies.row(id) is some(other) {
        unicode.name_key(other.name) != unicode.name_key(name)
      }
    }
  }

  @companies.find(it => it.name, unicode.name_key(name))
}

// It's none for someone who falls under "No company".
pub fn State.company_id_of(self, person_id: Str) -> Text? {
  claim if result is some(id) {
    @belongs_to(person_id, id)
  } else {
    every id: Text { not @belongs_to(person_id, id) }
  }

  (id, _) = try @company_named(try @profiles.get(person_id)?.company)
  id
}

spec fn State.belongs_to(self, person_id: Str, company_id: Text) -> Bool {
  @profiles.row(person_id) is some(profile)
    and @companies.row(company_id) is some(company)
    and unicode.name_key(profile.company) == unicode.name_key(company.name)
}

// Gives the id of their company's account manager.
pub fn State.manager_id_of(self, person_id: Str) -> Text? {
  (_, company) = try @company_named(try @profiles.get(person_id)?.company)
  company.manager_id
}

// Gives their ids.
pub fn State.people_at(self, name: Str) -> List<Text> {
  @profiles.all_with_key(it => it.company, unicode.name_key(name)).keys()
}

// What's typed for a manager needn't be any company's name.
pub fn State.spelling_of(self, name: CompanyName) -> CompanyName {
  if name.is_blank() { return "" }
  if @company_named(name) is some((_, company)) { company.name } else { trimmed(name) }
}

pub fn trimmed(name: CompanyName) -> CompanyName { Text(unicode.trim(name)) }

// A putting off is over at its time, or once a round has closed on a critic's answer that came
// after it. A critic in the open round can't be put off, so one from before the round closed is
// from before their answer.
pub fn State.is_over(
  self,
  put_off: PutOff,
  client_id: Str,
  now: Moment,
  read_answer: fn(Private<Answer>) -> Answer?,
) -> Bool {
  if put_off.until <= now { return true }
  made_at = put_off.made_at else return false
  @rounds.all().to_list().any(((id, round)) => {
    made_at < round.closes_at
      and not round.is_open(now)
      and @answers.get((id, client_id)) is some(stored)
      and read_answer(stored).map(it => group_of(it.rating)) is some(:critic)
  })
}

// The earliest of those who make a company of that name exist. They're its clients, and anyone
// else there who has answered.
pub fn State.first_person_at(
  self,
  accounts: Members,
  name: Str,
  apart_from: Str? = none,
) -> Profile? {
  if name.is_blank() { return none }
  for row in @profiles.all_with_key(it => it.company, unicode.name_key(name)) {
    if row.key() == apart_from { continue }
    is_client = accounts.get(row.key())?.role == Role.client.rank()
    if is_client or @has_answered(row.key()) { return row.value() }
  }

  none
}

// What the queries' proofs rest on. It's true of a new State, and `invariants` shows that every
// change keeps it so.
pub spec fn State.is_valid(self) -> Bool {
  every key: (Int, Text) {
    if @answers.row(key) is some(answer) {
      @rounds.row(key.0) is not none and @profiles.row(key.1) is not none and answer.owner == key.1
    }
  }
}

// The firm's figures come from these two tables alone.
pub spec fn State.has_same_results(self, other: State) -> Bool {
  identical(@answers, other.answers) and identical(@rounds, other.rounds)
}

pub spec fn State.is_put_off(self, now: Moment, client_id: Text) -> Bool {
  @put_offs.row(client_id) is some(put_off) and now < put_off.until and every id: Int {
    if @rounds.row(id) is some(round)
        and (round.is_closed or round.closes_at <= now)
        and put_off.made_at is some(made_at)
        and made_at < round.closes_at {
      access.saved_answer(self, id, client_id)?.rating is not some(0..=6)
    }
  }
}

pub proof fn new_state_is_valid() { claim State {}.is_valid() }

pub State is store.Tables

pub const database = saved_state.Database<State>.new()

// Users sign in with an email address that they've shown is theirs. Their session is in a cookie.
pub const store_options: saved_state.Options = saved_state.Options {
  members: members.Options {
    token_transport: :cookie,
    names: :confirmed_emails,
    // So that an admin who leaves can be removed by another.
    top_role: Role.admin.rank(),
  },
}
