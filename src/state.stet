// What the server saves. Rows are held in memory, and each change is synced to a log on disk before
// the reply is sent. state_rules.stet has the rules that each change has to keep, and
// state_lookups.stet has the lookups that those share with the rest of the server.
import unicode
import server/members { Member, Members }
import server/private_rows { Private }
import server/saved_state
import server/store
import ../share/score { group_of, Rating }
import ./access
import ./roles { Role }
import ./upgrades

part state_lookups, state_rules

// A form shows the message that follows each `where`.
pub type UserName = Text
  where not it.is_blank() and it.char_count() <= 100, "Enter a name of up to 100 characters."

pub type CompanyName = Text where it.char_count() <= 100, "Enter a company of up to 100 characters."

// `company` is as it was typed, and may be blank. To show it, use `State.spelling_of`.
pub data Profile { name: UserName, company: CompanyName = "" }

pub data ProfileIndexes { company: store.Index<Text> }

pub ProfileIndexes is store.Indexes<Text, Profile> {
  fn add_keys(edit self, _id: Text, profile: Profile) {
    @company.add(unicode.name_key(profile.company))
  }
}

pub data Company { name: CompanyName, manager_id: Text? = none }

pub data CompanyIndexes { name: store.Index<Text> }

pub CompanyIndexes is store.Indexes<Text, Company> {
  fn add_keys(edit self, _id: Text, company: Company) {
    @name.add_unique(unicode.name_key(company.name))
  }
}

pub type RoundName = Text
  where not it.is_blank() and it.char_count() <= 30, "Enter a name of up to 30 characters."

pub data Round {
  name: RoundName,
  opened_at: Moment,
  closes_at: Moment,
  is_closed: Bool = false,
  reminded_at: Moment? = none,
}

// A job marks a round as closed when its time comes. It may run late, so the time counts too.
pub fn Round.is_open(self, now: Moment) -> Bool { not @is_closed and now < @closes_at }

pub data RoundIndexes { is_closed: store.Index<Bool>, closing: store.Due }

pub RoundIndexes is store.Indexes<Int, Round> {
  fn add_keys(edit self, _id: Int, round: Round) {
    @is_closed.add(round.is_closed)
    if not round.is_closed { @closing.add(round.closes_at) }
  }
}

pub type Comment = Text where it.char_count() <= 1_000, "Keep it to 1,000 characters."

pub data Answer { rating: Rating, comment: Comment, given_at: Moment }

pub type NoteText = Text
  where not it.is_blank() and it.char_count() <= 2_000, "Write a note of up to 2,000 characters."

pub data Note { text: NoteText, author_id: Text, written_at: Moment }

// An older release didn't save `made_at`, so upgrades.stet gives it the latest that it could be.
pub data PutOff { manager_id: Text, until: Moment, made_at: Moment? = none }

pub type State {
  // By user id.
  pub profiles: store.Table<Text, Profile, store.InMemory, ProfileIndexes> = store.Table(),

  // By an id that outlasts a renaming. company_upkeep.stet keeps them in step with the people.
  pub companies: store.Table<Text, Company, store.InMemory, CompanyIndexes> = store.Table(),

  // Rounds are numbered as they open, and a number is never used twice.
  pub rounds: store.Table<Int, Round, store.InMemory, RoundIndexes> = store.Table(),
  pub last_round_id: Int = 0,

  // By round and client, so nobody has two in one round. Each is owned by its client.
  pub answers: store.Table<(Int, Text), Private<Answer>> = store.Table(),

  // By the client that it's about, and its id. Each is owned by its author.
  pub notes: store.Table<(Text, Text), Private<Note>> = store.Table(),

  // The calls that have been put off, by client. A row stays after it's over.
  pub put_offs: store.Table<Text, PutOff> = store.Table(),
}

// What the queries' proofs rest on. It's true of a new State, and `invariants` shows that every
// change keeps it so.
pub spec fn State.is_valid(self) -> Bool {
  every key: (Int, Text) {
    if @answers.row(key) is some(answer) {
      @rounds.row(key.0) is not none and @profiles.row(key.1) is not none and answer.owner == key.1
    }
  }
}

pub proof fn new_state_is_valid() { claim State {}.is_valid() }

// The firm's figures come from these two tables alone.
pub spec fn State.has_same_results(self, other: State) -> Bool {
  identical(@answers, other.answers) and identical(@rounds, other.rounds)
}

pub State is store.Tables

pub const database = saved_state.Database<State>.new()

// Users sign in with an email address that they've shown is theirs. Their session is in a cookie.
pub const store_options: saved_state.Options = saved_state.Options {
  members: members.Options {
    token_transport: :cookie,
    names: :confirmed_emails,
    // So that an admin who leaves can be removed by another.
    top_role: Role.admin.rank(),
  },
}
