// What the server saves, and the rules that it follows. Rows are held in memory, and each change is
// synced to a log on disk before the reply is sent.
import unicode
import server/members { Member, Members }
import server/private_rows { Private }
import server/saved_state
import server/store
import ../share/score { group_of, Rating }
import ./access
import ./roles { Role }

// A form shows the message that follows each `where`.
pub type UserName = Text
  where not it.is_blank() and it.char_count() <= 100, "Enter a name of up to 100 characters."

pub type CompanyName = Text where it.char_count() <= 100, "Enter a company of up to 100 characters."

// `company` is as it was typed, and may be blank. To show it, use `State.spelling_of`.
pub data Profile { name: UserName, company: CompanyName = "" }

pub data ProfileIndexes { company: store.Index<Text> }

pub ProfileIndexes is store.Indexes<Text, Profile> {
  fn add_keys(edit self, _id: Text, profile: Profile) {
    @company.add(unicode.name_key(profile.company))
  }
}

pub data Company { name: CompanyName, manager_id: Text? = none }

pub fn may_be_account_manager(member: Member?) -> Bool {
  member is some(it) and it.role >= Role.manager.rank() and not it.invited and not it.disabled
}

pub data CompanyIndexes { name: store.Index<Text> }

pub CompanyIndexes is store.Indexes<Text, Company> {
  fn add_keys(edit self, _id: Text, company: Company) {
    @name.add_unique(unicode.name_key(company.name))
  }
}

pub type RoundName = Text
  where not it.is_blank() and it.char_count() <= 30, "Enter a name of up to 30 characters."

pub data Round {
  name: RoundName,
  opened_at: Moment,
  closes_at: Moment,
  is_closed: Bool = false,
  reminded_at: Moment? = none,
}

// A job marks a round as closed when its time comes. It may run late, so the time counts too.
pub fn Round.is_open(self, now: Moment) -> Bool { not @is_closed and now < @closes_at }

pub data RoundIndexes { is_closed: store.Index<Bool>, closing: store.Due }

pub RoundIndexes is store.Indexes<Int, Round> {
  fn add_keys(edit self, _id: Int, round: Round) {
    @is_closed.add(round.is_closed)
    if not round.is_closed { @closing.add(round.closes_at) }
  }
}

pub type Comment = Text where it.char_count() <= 1_000, "Keep it to 1,000 characters."

pub data Answer { rating: Rating, comment: Comment, given_at: Moment }

pub type NoteText = Text
  where not it.is_blank() and it.char_count() <= 2_000, "Write a note of up to 2,000 characters."

pub data Note { text: NoteText, author_id: Text, written_at: Moment }

// An older release didn't save `made_at`, so put_offs.stet gives it the latest that it could be.
pub data PutOff { manager_id: Text, until: Moment, made_at: Moment? = none }

pub type State {
  // By user id.
  pub profiles: store.Table<Text, Profile, store.InMemory, ProfileIndexes> = store.Table(),

  // By an id that outlasts a renaming. company_upkeep.stet keeps them in step with the people.
  pub companies: store.Table<Text, Company, store.InMemory, CompanyIndexes> = store.Table(),

  // Rounds are numbered as they open, and a number is never used twice.
  pub rounds: store.Table<Int, Round, store.InMemory, RoundIndexes> = store.Table(),
  pub last_round_id: Int = 0,

  // By round and client, so nobody has two in one round. Each is owned by its client.
  pub answers: store.Table<(Int, Text), Private<Answer>> = store.Table(),

  // By the client that it's about, and its id. Each is owned by its author.
  pub notes: store.Table<(Text, Text), Private<Note>> = store.Table(),

  // The calls that have been put off, by client. A row stays after it's over.
  pub put_offs: store.Table<Text, PutOff> = store.Table(),
}

pub fn State.unclosed_count(self) -> Int {
  // Opening a round and the rule that checks it both go by this index, so it mustn't miss one.
  claim if result == 0 {
    every id: Int { @rounds.row(id)?.is_closed != false }
  }

  @rounds.count_by(it => it.is_closed, false)
}

pub fn State.has_answered(self, client_id: Str) -> Bool {
  @rounds.all().keys().any(round_id => @answers.has((round_id, client_id)))
}

// Gives its id too.
pub fn State.company_named(self, name: Str) -> (Text, Company)? {
  claim if result is some((id, company)) {
    @companies.row(id) == company and unicode.name_key(company.name) == unicode.name_key(name)
  } else {
    every id: Text {
      if @companies.row(id) is some(other) {
        unicode.name_key(other.name) != unicode.name_key(name)
      }
    }
  }

  @companies.find(it => it.name, unicode.name_key(name))
}

// It's none for someone who falls under "No company".
pub fn State.company_id_of(self, person_id: Str) -> Text? {
  claim if result is some(id) {
    @belongs_to(person_id, id)
  } else {
    every id: Text { not @belongs_to(person_id, id) }
  }

  (id, _) = try @company_named(try @profiles.get(person_id)?.company)
  id
}

spec fn State.belongs_to(self, person_id: Str, company_id: Text) -> Bool {
  @profiles.row(person_id) is some(profile)
    and @companies.row(company_id) is some(company)
    and unicode.name_key(profile.company) == unicode.name_key(company.name)
}

// Gives the id of their company's account manager.
pub fn State.manager_id_of(self, person_id: Str) -> Text? {
  (_, company) = try @company_named(try @profiles.get(person_id)?.company)
  company.manager_id
}

// Gives their ids.
pub fn State.people_at(self, name: Str) -> List<Text> {
  @profiles.all_with_key(it => it.company, unicode.name_key(name)).keys()
}

// What's typed for a manager needn't be any company's name.
pub fn State.spelling_of(self, name: CompanyName) -> CompanyName {
  if name.is_blank() { return "" }
  if @company_named(name) is some((_, company)) { company.name } else { trimmed(name) }
}

pub fn trimmed(name: CompanyName) -> CompanyName { Text(unicode.trim(name)) }

// A putting off is over at its time, or once a round has closed on a critic's answer that came
// after it. A critic in the open round can't be put off, so one from before the round closed is
// from before their answer.
pub fn State.is_over(
  self,
  put_off: PutOff,
  client_id: Str,
  now: Moment,
  read_answer: fn(Private<Answer>) -> Answer?,
) -> Bool {
  if put_off.until <= now { return true }
  made_at = put_off.made_at else return false
  @rounds.all().to_list().any(((id, round)) => {
    made_at < round.closes_at
      and not round.is_open(now)
      and @answers.get((id, client_id)) is some(stored)
      and read_answer(stored).map(it => group_of(it.rating)) is some(:critic)
  })
}

// The earliest of those who make a company of that name exist. They're its clients, and anyone
// else there who has answered.
pub fn State.first_person_at(
  self,
  accounts: Members,
  name: Str,
  apart_from: Str? = none,
) -> Profile? {
  if name.is_blank() { return none }
  for row in @profiles.all_with_key(it => it.company, unicode.name_key(name)) {
    if row.key() == apart_from { continue }
    is_client = accounts.get(row.key())?.role == Role.client.rank()
    if is_client or @has_answered(row.key()) { return row.value() }
  }

  none
}

// What the queries' proofs rest on. It's true of a new State, and `invariants` shows that every
// change keeps it so.
pub spec fn State.is_valid(self) -> Bool {
  every key: (Int, Text) {
    if @answers.row(key) is some(answer) {
      @rounds.row(key.0) is not none and @profiles.row(key.1) is not none and answer.owner == key.1
    }
  }
}

// The firm's figures come from these two tables alone.
pub spec fn State.has_same_results(self, other: State) -> Bool {
  identical(@answers, other.answers) and identical(@rounds, other.rounds)
}

pub spec fn State.is_put_off(self, now: Moment, client_id: Text) -> Bool {
  @put_offs.row(client_id) is some(put_off) and now < put_off.until and every id: Int {
    if @rounds.row(id) is some(round)
        and (round.is_closed or round.closes_at <= now)
        and put_off.made_at is some(made_at)
        and made_at < round.closes_at {
      access.saved_answer(self, id, client_id)?.rating is not some(0..=6)
    }
  }
}

pub proof fn new_state_is_valid() { claim State {}.is_valid() }

pub State is store.Tables

pub const database = saved_state.Database<State>.new()

// Users sign in with an email address that they've shown is theirs. Their session is in a cookie.
pub const store_options: saved_state.Options = saved_state.Options {
  members: members.Options {
    token_transport: :cookie,
    names: :confirmed_emails,
    // So that an admin who leaves can be removed by another.
    top_role: Role.admin.rank(),
  },
}

pub State is saved_state.Stored {
  keeps_members = true
  keeps_jobs = true
  staff_role = Role.manager.rank()  // The lowest rank for an export that takes `Staff`.

  // This runs after every change, whichever mutation or job made it. If a rule is broken,
  // nothing is saved. `stet prove` shows that no change can break one that has `proved require`.
  fn rules(before: State, after: State, edit tx: saved_state.Tx) {
    // A new table won't compile until it's listed here. Give it a rule, or write `name: _`.
    State { profiles, companies, rounds, last_round_id, answers, notes, put_offs } = after
    is_manager = tx.role >= Role.manager.rank()

    // Who may read the answers goes by role, and the library would let a manager give their own.
    gives_no_rank = tx.members.new_roles().all(given => given.role == Role.client.rank())
    is_admin = tx.role >= Role.admin.rank()
    tx.guard_rule("only an admin makes a manager or an admin", is_admin or gives_no_rank)

    only_own_profile = profiles.all_changes(before.profiles, (id, _, _) => id == tx.user_id)
    kept_names =
      tx.keeps_rule("only a manager can set someone else's name", is_manager or only_own_profile)
    proved require kept_names

    // Otherwise any manager could be rid of the notes about a client by removing their profile.
    go_with_accounts = profiles.all_changes(before.profiles, (id, _, profile) => {
      profile is not none or tx.members.get(id) is none
    })

    // A proof doesn't know what the library does to an account, so this one is only checked.
    tx.guard_rule("a profile is only removed with its account", go_with_accounts)

    are_named = companies.all_new_values(before.companies, it => it.name, it => not it.is_blank())
    tx.guard_rule("a company's name isn't blank", are_named)

    tx.guard_rule(
      "a company exists just while someone belongs to it",
      companies_follow_people(before, after, tx.members),
    )

    // The change that finds an older release's companies, and drops any blank one, has no user.
    are_only_upgraded = companies.all_changes(before.companies, (_, old_company, new_company) => {
      was = old_company else return new_company?.manager_id is none
      was.name.is_blank() and new_company is none
    })

    kept_companies = tx.keeps_rule(
      "only a manager renames, merges or assigns a company",
      is_manager or are_only_upgraded,
    )
    proved require kept_companies

    // Nobody else can assign a company, or change an account's role or standing.
    if is_manager {
      manager_ids = companies.all().values().filter_map(company => company.manager_id)
      are_fit = manager_ids.all(id => may_be_account_manager(tx.members.get(id)))
      tx.guard_rule("an account manager is an active manager or admin", are_fit)
    }

    notes_are_untouched = notes.all_changes(before.notes, (_, _, _) => false)
    kept_notes = tx.keeps_rule("only a manager keeps notes", is_manager or notes_are_untouched)
    proved require kept_notes

    only_own_notes = notes.all_changes(before.notes, (key, old_note, new_note) => {
      goes_with_profile = new_note is none and not profiles.has(key.0)
      was_own = old_note is none or old_note?.owner == tx.user_id
      is_own = new_note is none or new_note?.owner == tx.user_id
      goes_with_profile or (was_own and is_own)
    })

    kept_only_own_notes = tx.keeps_rule("only its author writes or deletes a note", only_own_notes)
    proved require kept_only_own_notes

    // The change that dates an older release's rows has no user.
    are_only_dated = put_offs.all_changes(before.put_offs, (_, was, now) => is_only_dated(was, now))
    kept_calls = tx.keeps_rule(
      "only a manager puts a call off or brings it back",
      is_manager or are_only_dated,
    )
    proved require kept_calls

    first_stands = put_offs.all_changes(before.put_offs, (client_id, old_put_off, new_put_off) => {
      (some(first), some(second)) = (old_put_off, new_put_off) else return true
      second == first
        or is_only_dated(old_put_off, new_put_off)
        or before.is_over(first, client_id, tx.now, it => access.read_answer_for_rule(tx, it))
    })

    kept_first_stands = tx.keeps_rule("a call that's put off isn't put off again", first_stands)
    proved require kept_first_stands

    one_at_a_time = after.unclosed_count() <= max(1, before.unclosed_count())
    kept_one_at_a_time = tx.keeps_rule("only one round is open at a time", one_at_a_time)
    proved require kept_one_at_a_time

    names_differ = rounds.all_changes(before.rounds, (id, old_round, new_round) => {
      round = new_round else return true
      old_round?.name == round.name or rounds.all().to_list().all(((other_id, other)) => {
        other_id == id or unicode.name_key(other.name) != unicode.name_key(round.name)
      })
    })

    kept_names_differ = tx.keeps_rule("no two rounds have the same name", names_differ)
    proved require kept_names_differ

    // The counter is past every round that there has been, even one that was deleted, so long as
    // it never falls. `invariants` keeps it up with the rounds that are added.
    numbers_rise = last_round_id >= before.last_round_id
      and rounds.all_changes(before.rounds, (id, old_round, _) => {
        old_round is not none or id > before.last_round_id
      })

    kept_numbers_rise = tx.keeps_rule("round numbers only rise", numbers_rise)
    proved require kept_numbers_rise

    stays_closed = rounds.all_changes(before.rounds, (_, old_round, new_round) => {
      was_closed = old_round is some(round) and (round.is_closed or round.closes_at <= tx.now)
      not was_closed or new_round?.is_closed != false
    })

    kept_stays_closed = tx.keeps_rule("a closed round never opens again", stays_closed)
    proved require kept_stays_closed

    // One whose time has passed may still have to be marked as closed.
    only_renamed = rounds.all_changes(before.rounds, (_, old_round, new_round) => {
      (some(was), some(now)) = (old_round, new_round) else return true
      was_open = not was.is_closed and tx.now < was.closes_at
      was_open or now == Round { ..was, name: now.name, is_closed: true }
    })

    kept_only_renamed = tx.keeps_rule("only a closed round's name changes", only_renamed)
    proved require kept_only_renamed

    // The job that closes a round on time has no user.
    closes_on_time = rounds.all_changes(before.rounds, (_, old_round, new_round) => {
      due = old_round else return false
      due.closes_at <= tx.now and new_round == Round { ..due, is_closed: true }
    })

    kept_rounds = tx.keeps_rule("only a manager runs the rounds", is_manager or closes_on_time)
    proved require kept_rounds

    only_while_open = answers.all_changes(before.answers, (key, _, _) => {
      before.rounds.get(key.0) is some(round) and not round.is_closed and tx.now < round.closes_at
    })

    kept_only_while_open = tx.keeps_rule("a closed round's answers never change", only_while_open)
    proved require kept_only_while_open

    // `tx.role` is from when the request began, and they may have been promoted since.
    not_promoted = answers.all_changes(before.answers, (key, _, _) => {
      not (tx.members.get(key.1) is some(member) and member.role >= Role.manager.rank())
    })

    kept_not_promoted = tx.keeps_rule("no answer is saved for a manager", not_promoted)
    proved require kept_not_promoted

    // An answer that's being deleted has no owner afterward, so this rules that out too.
    only_own_answers = answers.all_changes(before.answers, (key, _, answer) => {
      not is_manager and key.1 == tx.user_id and answer?.owner == tx.user_id
    })

    kept_only_own_answers =
      tx.keeps_rule("only its client gives an answer, and nobody deletes it", only_own_answers)
    proved require kept_only_own_answers
  }

  // This runs after `rules`. A new release also runs it on all the rows that it finds, and doesn't
  // start if one is broken.
  fn invariants(before: State, after: State, edit checks: saved_state.Checks) {
    State { profiles, companies: _, rounds, last_round_id, answers, notes, put_offs: _ } = after

    are_counted = rounds.all_changes(
      before.rounds,
      (id, old_round, _) => old_round is not none or id <= last_round_id,
    )
    kept_are_counted = checks.keeps_rule("no round's number is past the counter", are_counted)
    proved require kept_are_counted

    are_filed = answers.all_changes(before.answers, (key, _, answer) => {
      saved = answer else return true
      rounds.has(key.0) and profiles.has(key.1) and saved.owner == key.1
    })

    kept_are_filed = checks.keeps_rule("an answer has a round, and its client a profile", are_filed)
    proved require kept_are_filed

    answered_rounds_stay = rounds.all_changes(before.rounds, (id, _, round) => {
      round is not none or answers.count_under(id) == 0
    })

    kept_answered_rounds =
      checks.keeps_rule("a round with answers isn't deleted", answered_rounds_stay)
    proved require kept_answered_rounds

    profiles_stay = profiles.all_changes(before.profiles, (id, _, profile) => {
      profile is not none or not after.has_answered(id)
    })

    kept_profiles_stay = checks.keeps_rule("whoever has answered keeps a profile", profiles_stay)
    proved require kept_profiles_stay

    // Any manager may remove a note whose person has no profile, so none is ever left like that.
    have_subjects = notes.all_changes(
      before.notes,
      (key, _, note) => note is none or profiles.has(key.0),
    )
      and profiles.all_changes(before.profiles, (id, _, profile) => {
        profile is not none or notes.count_under(id) == 0
      })

    kept_have_subjects = checks.keeps_rule("a note is about someone with a profile", have_subjects)
    proved require kept_have_subjects

    proved require if before.is_valid() and checks.have_passed() { after.is_valid() }
  }
}

fn is_only_dated(before: PutOff?, after: PutOff?) -> Bool {
  (some(was), some(now)) = (before, after) else return false
  was == PutOff { ..now, made_at: none }
}

// Looks at each name that a change has touched, by way of a company, a profile or a role.
fn companies_follow_people(before: State, after: State, accounts: Members) -> Bool {
  after.companies.all_changes(before.companies, (_, was, now) => {
    is_in_step(after, accounts, was?.name) and is_in_step(after, accounts, now?.name)
  })
    and after.profiles.all_changes(before.profiles, (_, was, now) => {
      is_in_step(after, accounts, was?.company) and is_in_step(after, accounts, now?.company)
    })
    and accounts.new_roles()
      .all(it => is_in_step(after, accounts, after.profiles.get(it.id)?.company))
}

fn is_in_step(db: State, accounts: Members, touched: CompanyName?) -> Bool {
  name = touched else return true
  (db.company_named(name) is none) == (db.first_person_at(accounts, name) is none)
}
