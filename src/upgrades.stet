// All that a start does to the rows that an older release saved. Each step finds nothing to do in
// newer data, so they run at every start.
import server/backend { Tx }
import server/rules
import ./company_upkeep
import ./state { Company, database, PutOff, State }

pub fn run() {
  database.change(rules.no_caller(), (db, tx) => {
    add_typed_companies(edit db, edit tx)
    remove_blank_companies(edit db)
    date_put_offs(edit db, tx.now)
  })
}

// Before there was a table of companies, there was only the name that's typed in each profile.
fn add_typed_companies(edit db: State, edit tx: Tx) {
  for profile in db.profiles.all().values() {
    company_upkeep.add_if_missing(edit db, edit tx, profile.company)
  }
}

// The first releases with that table let a name be blank, if it had a character that can't be seen.
fn remove_blank_companies(edit db: State) {
  for (id, company) in db.companies.all().to_list() {
    if company.name.is_blank() { db.companies.remove(id) }
  }
}

// The numbers of days that were on offer before `made_at` was saved. They're a fact about those
// rows, so they mustn't follow share/delays.stet if that changes.
const days_once_offered: List<Int> = [7, 30, 90]

// The first release that put calls off saved only when each ends. It was made one of those numbers
// of days before that, and before this start. The latest such time is taken, so that a doubt leaves
// the call put off.
fn date_put_offs(edit db: State, now: Moment) {
  for (client_id, saved) in db.put_offs.all().to_list() {
    if saved.made_at is not none { continue }
    possible = days_once_offered.map(days => saved.until - 24h * days).filter(it => it <= now)
    db.put_offs.put(client_id, PutOff { ..saved, made_at: possible.max() else now })
  }
}

// ## What the store's rules let through
//
// An upgrade has no user, so the rules in state_rules.stet make these exceptions for it. Each looks
// at one row, before and after. They're there to check the steps above, so they share no code with
// those.

// A company is added with no account manager, or one with a blank name is removed.
pub fn is_company_upgrade(before: Company?, after: Company?) -> Bool {
  was = before else return after?.manager_id is none
  was.name.is_blank() and after is none
}

// A putting off that had no `made_at` is given one, and nothing else about it changes.
pub fn is_put_off_upgrade(before: PutOff?, after: PutOff?) -> Bool {
  (some(was), some(now)) = (before, after) else return false
  was == PutOff { ..now, made_at: none }
}
