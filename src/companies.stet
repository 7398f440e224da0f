// What managers do with companies.
import calls { Edit }
import extra/text_order
import server/backend { Request, Staff, Tx }
import ./access
import ./people { Person }
import ./state { database, may_be_account_manager, State, trimmed }

pub type CompanyName = state.CompanyName

pub data AccountManager { id: Text, name: Text }

pub fn account_manager(db: State, id: Text) -> AccountManager {
  AccountManager { id, name: db.profiles.get(id)?.name else panic("every account has a profile") }
}

pub data Company { key id: Text, name: CompanyName, manager: AccountManager? }

fn shown(db: State, id: Text, saved: state.Company) -> Company {
  Company { id, name: saved.name, manager: saved.manager_id.map(it => account_manager(db, it)) }
}

pub fn with_id(db: State, staff: Staff, id: Text) -> Company {
  shown(db, id, access.company(db, staff, id))
}

// In order of name.
export query list(_: Staff, db: State) -> List<Company> {
  found = db.companies.all().to_list().map(((id, saved)) => shown(db, id, saved))
  found.sorted_by(it => text_order.sort_key(it.name))
}

// Those who can be given a company, in order of name.
export query managers(staff: Staff, request: Request) -> List<Person> {
  accounts = database.members()
  database.read(request, db => {
    fit = access.everyone(db, staff, accounts).filter(it => may_be_account_manager(it))
    fit.map(it => people.shown(db, staff, it)).sorted_by(it => text_order.sort_key(it.details.name))
  })
}

// `change` is of its account manager's id.
export mutation assign(
  staff: Staff,
  edit db: State,
  edit tx: Tx,
  id: Text,
  change: Edit<Text?>,
) -> Text? {
  claim db.has_same_results(old db)

  saved = access.company(db, staff, id)
  manager_id = change.over(saved.manager_id)
  if manager_id is some(chosen) and not may_be_account_manager(tx.members.get(chosen)) {
    fail calls.invalid(
      "An account manager has to be a manager or an admin who has accepted their invitation and isn't disabled."
    )
  }

  db.companies.put(id, state.Company { ..saved, manager_id })
  manager_id
}

// The company that this one would be merged into, if it were given that name.
export query namesake(_: Staff, db: State, id: Text, name: Text) -> Company? {
  (other_id, other) = try db.company_named(name)
  if other_id == id { none } else { shown(db, other_id, other) }
}

// A merge can't be undone, so `merge_into` has to be the id of the namesake that they agreed to.
export mutation rename(
  staff: Staff,
  edit db: State,
  id: Text,
  merge_into: Text?,
  change: Edit<CompanyName>,
) -> CompanyName {
  claim db.has_same_results(old db)

  saved = access.company(db, staff, id)
  var name = trimmed(change.over(saved.name))
  if name.is_blank() { fail calls.invalid("Enter a name for the company.") }
  if namesake(staff, db, id, name)?.id != merge_into {
    fail calls.invalid("Another company has just taken or given up that name. Try again.")
  }

  if merge_into is some(other_id) {
    var other = access.company(db, staff, other_id)
    if other.manager_id is none { other.manager_id = saved.manager_id }
    name = other.name
    db.companies.remove(id)
    db.companies.put(other_id, other)
  } else {
    db.companies.put(id, state.Company { ..saved, name })
  }

  for person_id in db.people_at(saved.name) {
    _ = db.profiles.update(person_id, profile => { profile.company = name })
  }

  name
}
