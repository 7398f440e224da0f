// A comparison's figures, split by company.
import fields
import extra/text_order
import ../share/explanation { Bridge }
import ./comparison { Mover }

// `company_id` is none for "No company".
pub data CompanyRow { company_id: Text?, name: Text, bridge: Bridge }

pub CompanyRow is fields.Fields

// The biggest fall comes first, and "No company" last.
pub fn rows_for(movers: [Mover]) -> List<CompanyRow> {
  var rows = Map<Text?, CompanyRow>()
  for mover in movers {
    so_far = rows.get(mover.company_id)?.bridge else Bridge.of_nobody()
    rows[mover.company_id] = CompanyRow {
      company_id: mover.company_id,
      name: if mover.company_id is none { "No company" } else { mover.client.company },
      bridge: so_far.plus(mover.move),
    }
  }

  rows.values()
    .sorted_by(it => (it.company_id is none, it.bridge.change(), text_order.sort_key(it.name)))
}
