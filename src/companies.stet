// What managers do with companies.
import fields
import extra/text_order
import server/backend { Staff }
import ./state { State }

pub type CompanyName = state.CompanyName

pub data Company { key id: Text, name: CompanyName }

pub Company is fields.Fields

fn shown(id: Text, saved: state.Company) -> Company { Company { id, name: saved.name } }

// In order of name.
export query list(_: Staff, db: State) -> List<Company> {
  db.companies.all()
    .to_list()
    .map(((id, saved)) => shown(id, saved))
    .sorted_by(it => text_order.sort_key(it.name))
}
