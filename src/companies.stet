// What managers do with companies.
import calls { Edit }
import extra/text_order
import server/backend { Request, Staff, Tx }
import ./access
import ./people { Person }
import ./state { database, may_be_account_manager, State }

pub type CompanyName = state.CompanyName

pub data AccountManager { id: Text, name: Text }

pub data Company { key id: Text, name: CompanyName, manager: AccountManager? }

fn shown(db: State, id: Text, saved: state.Company) -> Company {
  manager = saved.manager_id.map(manager_id => AccountManager {
    id: manager_id,
    name: db.profiles.get(manager_id)?.name else panic("every account has a profile"),
  })

  Company { id, name: saved.name, manager }
}

// In order of name.
export query list(_: Staff, db: State) -> List<Company> {
  found = db.companies.all().to_list().map(((id, saved)) => shown(db, id, saved))
  found.sorted_by(it => text_order.sort_key(it.name))
}

// Those who can be given a company, in order of name.
export query managers(staff: Staff, request: Request) -> List<Person> {
  accounts = database.members()
  database.read(request, db => {
    fit = access.everyone(db, staff, accounts).filter(it => may_be_account_manager(it))
    fit.map(it => people.shown(db, staff, it)).sorted_by(it => text_order.sort_key(it.details.name))
  })
}

// `change` is of its account manager's id.
export mutation assign(
  staff: Staff,
  edit db: State,
  edit tx: Tx,
  id: Text,
  change: Edit<Text?>,
) -> Text? {
  saved = access.company(db, staff, id)
  manager_id = change.over(saved.manager_id)
  if manager_id is some(chosen) and not may_be_account_manager(tx.members.get(chosen)) {
    fail calls.invalid(
      "An account manager has to be a manager or an admin who has accepted their invitation and isn't disabled."
    )
  }

  db.companies.put(id, state.Company { ..saved, manager_id })
  manager_id
}
