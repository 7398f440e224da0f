// The rules that the store holds every change to, table by table. They're written apart from the
// mutations, so that a slip in one of those saves nothing.
part of state

pub State is saved_state.Stored {
  keeps_members = true
  keeps_jobs = true
  staff_role = Role.manager.rank()  // The lowest rank for an export that takes `Staff`.

  // This runs after every change, whichever mutation or job made it. If a rule is broken,
  // nothing is saved. `stet prove` shows that no change can break one that has `proved require`.
  fn rules(before: State, after: State, edit tx: saved_state.Tx) {
    // A new table won't compile until it's listed here. Give it rules of its own too.
    State {
      profiles: _,
      companies: _,
      rounds: _,
      last_round_id: _,
      answers: _,
      notes: _,
      put_offs: _,
    } = after

    account_rules(edit tx)
    profile_rules(before, after, edit tx)
    company_rules(before, after, edit tx)
    note_rules(before, after, edit tx)
    put_off_rules(before, after, edit tx)
    round_rules(before, after, edit tx)
    answer_rules(before, after, edit tx)

    // A function only passes its helpers' `proved require` lines on to its callers, which here are
    // the changes, if it has such a line itself (`stet doc SPEC.18.2`).
    proved require true
  }

  // This runs after `rules`. A new release also runs it on all the rows that it finds, and doesn't
  // start if one is broken.
  fn invariants(before: State, after: State, edit checks: saved_state.Checks) {
    State { profiles, companies: _, rounds, last_round_id, answers, notes, put_offs: _ } = after

    are_counted = rounds.all_changes(
      before.rounds,
      (id, old_round, _) => old_round is not none or id <= last_round_id,
    )
    kept_are_counted = checks.keeps_rule("no round's number is past the counter", are_counted)
    proved require kept_are_counted

    are_filed = answers.all_changes(before.answers, (key, _, answer) => {
      saved = answer else return true
      rounds.has(key.0) and profiles.has(key.1) and saved.owner == key.1
    })

    kept_are_filed = checks.keeps_rule("an answer has a round, and its client a profile", are_filed)
    proved require kept_are_filed

    answered_rounds_stay = rounds.all_changes(before.rounds, (id, _, round) => {
      round is not none or answers.count_under(id) == 0
    })

    kept_answered_rounds =
      checks.keeps_rule("a round with answers isn't deleted", answered_rounds_stay)
    proved require kept_answered_rounds

    profiles_stay = profiles.all_changes(before.profiles, (id, _, profile) => {
      profile is not none or not after.has_answered(id)
    })

    kept_profiles_stay = checks.keeps_rule("whoever has answered keeps a profile", profiles_stay)
    proved require kept_profiles_stay

    // Any manager may remove a note whose person has no profile, so none is ever left like that.
    have_subjects = notes.all_changes(
      before.notes,
      (key, _, note) => note is none or profiles.has(key.0),
    )
      and profiles.all_changes(before.profiles, (id, _, profile) => {
        profile is not none or notes.count_under(id) == 0
      })

    kept_have_subjects = checks.keeps_rule("a note is about someone with a profile", have_subjects)
    proved require kept_have_subjects

    proved require if before.is_valid() and checks.have_passed() { after.is_valid() }
  }
}

fn is_by_manager(tx: saved_state.Tx) -> Bool { tx.role >= Role.manager.rank() }

// ## People

fn account_rules(edit tx: saved_state.Tx) {
  // Who may read the answers goes by role, and the library would let a manager give their own.
  gives_no_rank = tx.members.new_roles().all(given => given.role == Role.client.rank())
  is_admin = tx.role >= Role.admin.rank()
  tx.guard_rule("only an admin makes a manager or an admin", is_admin or gives_no_rank)
}

fn profile_rules(before: State, after: State, edit tx: saved_state.Tx) {
  only_own_profile = after.profiles.all_changes(before.profiles, (id, _, _) => id == tx.user_id)
  kept_names = tx.keeps_rule(
    "only a manager can set someone else's name",
    is_by_manager(tx) or only_own_profile,
  )
  proved require kept_names

  // Otherwise any manager could be rid of the notes about a client by removing their profile.
  go_with_accounts = after.profiles.all_changes(before.profiles, (id, _, profile) => {
    profile is not none or tx.members.get(id) is none
  })

  // A proof doesn't know what the library does to an account, so this one is only checked.
  tx.guard_rule("a profile is only removed with its account", go_with_accounts)
}

// ## Companies

fn company_rules(before: State, after: State, edit tx: saved_state.Tx) {
  are_named =
    after.companies.all_new_values(before.companies, it => it.name, it => not it.is_blank())
  tx.guard_rule("a company's name isn't blank", are_named)

  tx.guard_rule(
    "a company exists just while someone belongs to it",
    companies_follow_people(before, after, tx.members),
  )

  are_only_upgraded = after.companies.all_changes(
    before.companies,
    (_, was, now) => upgrades.is_company_upgrade(was, now),
  )
  kept_companies = tx.keeps_rule(
    "only a manager renames, merges or assigns a company",
    is_by_manager(tx) or are_only_upgraded,
  )
  proved require kept_companies

  // Nobody else can assign a company, or change an account's role or standing.
  if is_by_manager(tx) {
    manager_ids = after.companies.all().values().filter_map(company => company.manager_id)
    are_fit = manager_ids.all(id => may_be_account_manager(tx.members.get(id)))
    tx.guard_rule("an account manager is an active manager or admin", are_fit)
  }
}

// Looks at each name that a change has touched, by way of a company, a profile or a role.
fn companies_follow_people(before: State, after: State, accounts: Members) -> Bool {
  after.companies.all_changes(before.companies, (_, was, now) => {
    is_in_step(after, accounts, was?.name) and is_in_step(after, accounts, now?.name)
  })
    and after.profiles.all_changes(before.profiles, (_, was, now) => {
      is_in_step(after, accounts, was?.company) and is_in_step(after, accounts, now?.company)
    })
    and accounts.new_roles()
      .all(it => is_in_step(after, accounts, after.profiles.get(it.id)?.company))
}

fn is_in_step(db: State, accounts: Members, touched: CompanyName?) -> Bool {
  name = touched else return true
  (db.company_named(name) is not none) == db.has_anyone_at(accounts, name)
}

// ## Notes

fn note_rules(before: State, after: State, edit tx: saved_state.Tx) {
  notes_are_untouched = after.notes.all_changes(before.notes, (_, _, _) => false)
  kept_notes = tx.keeps_rule("only a manager keeps notes", is_by_manager(tx) or notes_are_untouched)
  proved require kept_notes

  only_own_notes = after.notes.all_changes(before.notes, (key, old_note, new_note) => {
    goes_with_profile = new_note is none and not after.profiles.has(key.0)
    was_own = old_note is none or old_note?.owner == tx.user_id
    is_own = new_note is none or new_note?.owner == tx.user_id
    goes_with_profile or (was_own and is_own)
  })

  kept_only_own_notes = tx.keeps_rule("only its author writes or deletes a note", only_own_notes)
  proved require kept_only_own_notes
}

// ## Calls that are put off

fn put_off_rules(before: State, after: State, edit tx: saved_state.Tx) {
  are_only_upgraded = after.put_offs.all_changes(
    before.put_offs,
    (_, was, now) => upgrades.is_put_off_upgrade(was, now),
  )
  kept_calls = tx.keeps_rule(
    "only a manager puts a call off or brings it back",
    is_by_manager(tx) or are_only_upgraded,
  )
  proved require kept_calls

  first_stands = after.put_offs.all_changes(
    before.put_offs,
    (client_id, old_put_off, new_put_off) => {
      (some(first), some(second)) = (old_put_off, new_put_off) else return true
      second == first
        or upgrades.is_put_off_upgrade(old_put_off, new_put_off)
        or before.has_put_off_ended(
          first,
          client_id,
          tx.now,
          it => access.read_answer_for_rule(tx, it),
        )
    },
  )

  kept_first_stands = tx.keeps_rule("a call that's put off isn't put off again", first_stands)
  proved require kept_first_stands
}

// ## Rounds

fn round_rules(before: State, after: State, edit tx: saved_state.Tx) {
  one_at_a_time = after.unclosed_count() <= max(1, before.unclosed_count())
  kept_one_at_a_time = tx.keeps_rule("only one round is open at a time", one_at_a_time)
  proved require kept_one_at_a_time

  names_differ = after.rounds.all_changes(before.rounds, (id, old_round, new_round) => {
    round = new_round else return true
    old_round?.name == round.name or after.rounds.all().to_list().all(((other_id, other)) => {
      other_id == id or unicode.name_key(other.name) != unicode.name_key(round.name)
    })
  })

  kept_names_differ = tx.keeps_rule("no two rounds have the same name", names_differ)
  proved require kept_names_differ

  // The counter is past every round that there has been, even one that was deleted, so long as
  // it never falls. `invariants` keeps it up with the rounds that are added.
  numbers_rise = after.last_round_id >= before.last_round_id
    and after.rounds.all_changes(before.rounds, (id, old_round, _) => {
      old_round is not none or id > before.last_round_id
    })

  kept_numbers_rise = tx.keeps_rule("round numbers only rise", numbers_rise)
  proved require kept_numbers_rise

  stays_closed = after.rounds.all_changes(before.rounds, (_, old_round, new_round) => {
    was_closed = old_round is some(round) and (round.is_closed or round.closes_at <= tx.now)
    not was_closed or new_round?.is_closed != false
  })

  kept_stays_closed = tx.keeps_rule("a closed round never opens again", stays_closed)
  proved require kept_stays_closed

  // One whose time has passed may still have to be marked as closed.
  only_renamed = after.rounds.all_changes(before.rounds, (_, old_round, new_round) => {
    (some(was), some(now)) = (old_round, new_round) else return true
    was_open = not was.is_closed and tx.now < was.closes_at
    was_open or now == Round { ..was, name: now.name, is_closed: true }
  })

  kept_only_renamed = tx.keeps_rule("only a closed round's name changes", only_renamed)
  proved require kept_only_renamed

  // The job that closes a round on time has no user.
  closes_on_time = after.rounds.all_changes(before.rounds, (_, old_round, new_round) => {
    due = old_round else return false
    due.closes_at <= tx.now and new_round == Round { ..due, is_closed: true }
  })

  kept_rounds = tx.keeps_rule("only a manager runs the rounds", is_by_manager(tx) or closes_on_time)
  proved require kept_rounds
}

// ## Answers

fn answer_rules(before: State, after: State, edit tx: saved_state.Tx) {
  only_while_open = after.answers.all_changes(before.answers, (key, _, _) => {
    before.rounds.get(key.0) is some(round) and not round.is_closed and tx.now < round.closes_at
  })

  kept_only_while_open = tx.keeps_rule("a closed round's answers never change", only_while_open)
  proved require kept_only_while_open

  // `tx.role` is from when the request began, and they may have been promoted since.
  not_promoted = after.answers.all_changes(before.answers, (key, _, _) => {
    not (tx.members.get(key.1) is some(member) and member.role >= Role.manager.rank())
  })

  kept_not_promoted = tx.keeps_rule("no answer is saved for a manager", not_promoted)
  proved require kept_not_promoted

  // An answer that's being deleted has no owner afterward, so this rules that out too.
  only_own_answers = after.answers.all_changes(before.answers, (key, _, answer) => {
    not is_by_manager(tx) and key.1 == tx.user_id and answer?.owner == tx.user_id
  })

  kept_only_own_answers =
    tx.keeps_rule("only its client gives an answer, and nobody deletes it", only_own_answers)
  proved require kept_only_own_answers
}
