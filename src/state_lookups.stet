// Questions about the saved rows, which take no account of who is asking.
part of state

// ## Rounds and answers

pub fn State.unclosed_count(self) -> Int {
  // Opening a round and the rule that checks it both go by this index, so it mustn't miss one.
  claim if result == 0 {
    every id: Int { @rounds.row(id)?.is_closed != false }
  }

  @rounds.count_by(it => it.is_closed, false)
}

pub fn State.has_answered(self, client_id: Str) -> Bool {
  @rounds.all().keys().any(round_id => @answers.has((round_id, client_id)))
}

// ## Companies

// Gives its id too.
pub fn State.company_named(self, name: Str) -> (Text, Company)? {
  claim if result is some((id, company)) {
    @companies.row(id) == company and unicode.name_key(company.name) == unicode.name_key(name)
  } else {
    every id: Text {
      if @companies.row(id) is some(other) {
        unicode.name_key(other.name) != unicode.name_key(name)
      }
    }
  }

  @companies.find(it => it.name, unicode.name_key(name))
}

// It's none for someone who falls under "No company".
pub fn State.company_id_of(self, person_id: Str) -> Text? {
  claim if result is some(id) {
    @belongs_to(person_id, id)
  } else {
    every id: Text { not @belongs_to(person_id, id) }
  }

  (id, _) = try @company_named(try @profiles.get(person_id)?.company)
  id
}

spec fn State.belongs_to(self, person_id: Str, company_id: Text) -> Bool {
  @profiles.row(person_id) is some(profile)
    and @companies.row(company_id) is some(company)
    and unicode.name_key(profile.company) == unicode.name_key(company.name)
}

// Gives the id of their company's account manager.
pub fn State.manager_id_of(self, person_id: Str) -> Text? {
  (_, company) = try @company_named(try @profiles.get(person_id)?.company)
  company.manager_id
}

// Gives their ids.
pub fn State.people_at(self, name: Str) -> List<Text> {
  @profiles.all_with_key(it => it.company, unicode.name_key(name)).keys()
}

// What's typed for a manager needn't be any company's name.
pub fn State.spelling_of(self, name: CompanyName) -> CompanyName {
  if name.is_blank() { return "" }
  if @company_named(name) is some((_, company)) { company.name } else { trimmed(name) }
}

pub fn trimmed(name: CompanyName) -> CompanyName { Text(unicode.trim(name)) }

// Says whether a company of that name has anyone to keep it in being.
pub fn State.has_anyone_at(self, accounts: Members, name: Str, apart_from: Str? = none) -> Bool {
  @first_person_at(accounts, name, apart_from) is not none
}

// The earliest of those who keep a company of that name in being. They're its clients, and anyone
// else there who has answered.
pub fn State.first_person_at(
  self,
  accounts: Members,
  name: Str,
  apart_from: Str? = none,
) -> Profile? {
  if name.is_blank() { return none }
  for row in @profiles.all_with_key(it => it.company, unicode.name_key(name)) {
    if row.key() == apart_from { continue }
    is_client = accounts.get(row.key())?.role == Role.client.rank()
    if is_client or @has_answered(row.key()) { return row.value() }
  }

  none
}

pub fn may_be_account_manager(member: Member?) -> Bool {
  member is some(it) and it.role >= Role.manager.rank() and not it.invited and not it.disabled
}

// ## Calls that are put off

// A putting off ends at its time, or once a round closes on a critic's answer that came after it.
//
// Answers are private, and only access.stet can look inside one. A manager's request has a User to
// show it, and a rule of the store has only a Tx, so each passes its own `read_answer`.
pub fn State.has_put_off_ended(
  self,
  put_off: PutOff,
  client_id: Str,
  now: Moment,
  read_answer: fn(Private<Answer>) -> Answer?,
) -> Bool {
  if put_off.until <= now { return true }
  made_at = put_off.made_at else return false
  @rounds.all().to_list().any(((id, round)) => {
    // The answer's own time isn't needed. A critic in the open round can't be put off, so if the
    // call was put off before the round closed, that answer came later.
    has_closed_since = made_at < round.closes_at and not round.is_open(now)
    has_closed_since
      and @answers.get((id, client_id)) is some(stored)
      and read_answer(stored).map(it => group_of(it.rating)) is some(:critic)
  })
}

// What the claims mean by a call that's put off. It's written apart from `has_put_off_ended`, and
// `access.running_put_off` is proved to agree with it.
pub spec fn State.is_put_off(self, now: Moment, client_id: Text) -> Bool {
  @put_offs.row(client_id) is some(put_off) and now < put_off.until and every id: Int {
    if @rounds.row(id) is some(round)
        and (round.is_closed or round.closes_at <= now)
        and put_off.made_at is some(made_at)
        and made_at < round.closes_at {
      access.saved_answer(self, id, client_id)?.rating is not some(0..=6)
    }
  }
}
