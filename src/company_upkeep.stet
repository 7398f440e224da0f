// Nobody adds or deletes a company. Each comes and goes with the people who belong to it.
import server/backend { Tx }
import ./state { Company, may_be_account_manager, Profile, State, trimmed }

// Call this once the account has the role that it's to have.
pub fn save_profile(edit db: State, edit tx: Tx, id: Text, profile: Profile) {
  left = db.profiles.get(id)?.company else ""
  db.profiles.put(id, profile)
  remove_if_empty(edit db, tx, left)
  add_if_missing(edit db, edit tx, profile.company)
}

pub fn remove_profile(edit db: State, tx: Tx, id: Text) {
  left = db.profiles.get(id)?.company else ""
  db.profiles.remove(id)
  remove_if_empty(edit db, tx, left)
}

// Goes with disabling someone, and with any change to their role.
pub fn follow_account(edit db: State, edit tx: Tx, id: Text) {
  profile = db.profiles.get(id) else panic("every account has a profile")
  remove_if_empty(edit db, tx, profile.company)
  add_if_missing(edit db, edit tx, profile.company)

  if may_be_account_manager(tx.members.get(id)) { return }
  for (company_id, company) in db.companies.all().to_list() {
    if company.manager_id == id {
      db.companies.put(company_id, Company { ..company, manager_id: none })
    }
  }
}

pub fn add_if_missing(edit db: State, edit tx: Tx, name: Str) {
  if db.company_named(name) is none and db.first_person_at(tx.members, name) is some(first) {
    db.companies.insert(tx.new_id(), Company { name: trimmed(first.company) })
  }
}

fn remove_if_empty(edit db: State, tx: Tx, name: Str) {
  if db.company_named(name) is some((id, _)) and not db.has_anyone_at(tx.members, name) {
    db.companies.remove(id)
  }
}
