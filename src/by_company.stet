// A comparison's figures, split by company.
import fields
import extra/text_order
import ../share/explanation { adds_up, Bridge, is_bridge_of, Move, share_of, worth }
import ./comparison { Mover }

// `company_id` is none for "No company".
pub data CompanyRow { company_id: Text?, name: Text, bridge: Bridge }

pub CompanyRow is fields.Fields

// The biggest fall comes first, and "No company" last.
pub fn rows_for(movers: [Mover]) -> List<CompanyRow> {
  claim is_split_of(result, movers)
  claim every whole: Bridge {
    if is_bridge_of(whole, movers.map(mover => mover.move)) { columns_add_up(result, whole) }
  }

  var rows = Map<Text?, CompanyRow>()
  for at, mover in movers {
    invariant every id, row in rows { row.company_id == id and adds_up(row.bridge) }
    invariant every id: Text? {
      rows.has(id) == any done in movers[..at] { done.company_id == id }
    }

    invariant every id: Text? {
      is_bridge_of(rows.get(id)?.bridge else Bridge.of_nobody(), moves_at(movers[..at], id))
    }

    invariant are_columns_of(rows.values(), movers[..at].map(done => done.move))

    so_far = rows.get(mover.company_id)?.bridge else Bridge.of_nobody()
    rows[mover.company_id] = CompanyRow {
      company_id: mover.company_id,
      name: if mover.company_id is none { "No company" } else { mover.client.company },
      bridge: so_far.plus(mover.move),
    }

    prove every id: Text? {
      moves_at(movers[..at + 1], id)
        == if id == mover.company_id {
          moves_at(movers[..at], id) + [mover.move]
        } else {
          moves_at(movers[..at], id)
        }
    }

    prove movers[..at + 1].map(done => done.move)
      == movers[..at].map(done => done.move) + [mover.move]
  }

  rows.values()
    .sorted_by(it => (it.company_id is none, it.bridge.change(), text_order.sort_key(it.name)))
}

// ## What the claims mean

// Each client is in exactly one row. Each row has someone in it, and its figures come from just its
// own clients, and add up.
pub spec fn is_split_of(rows: [CompanyRow], movers: [Mover]) -> Bool {
  rows.all_distinct(row => row.company_id)
    and every mover in movers {
      any row in rows { row.company_id == mover.company_id }
    }
    and every row in rows {
      any mover in movers { row.company_id == mover.company_id }
    }
    and every row in rows {
      is_bridge_of(row.bridge, moves_at(movers, row.company_id)) and adds_up(row.bridge)
    }
}

spec fn moves_at(movers: [Mover], company_id: Text?) -> [Move] {
  movers.filter(mover => mover.company_id == company_id).map(mover => mover.move)
}

pub spec fn columns_add_up(rows: [CompanyRow], total: Bridge) -> Bool {
  rows.sum(row => row.bridge.start) == total.start
    and rows.sum(row => row.bridge.went_silent) == total.went_silent
    and rows.sum(row => row.bridge.changed_minds) == total.changed_minds
    and rows.sum(row => row.bridge.new_voices) == total.new_voices
    and rows.sum(row => row.bridge.end) == total.end
}

spec fn are_columns_of(rows: [CompanyRow], moves: [Move]) -> Bool {
  rows.sum(row => row.bridge.start) == moves.sum(move => worth(move.before))
    and rows.sum(row => row.bridge.went_silent) == share_of(moves, :went_silent)
    and rows.sum(row => row.bridge.changed_minds) == share_of(moves, :changed_minds)
    and rows.sum(row => row.bridge.new_voices) == share_of(moves, :new_voices)
    and rows.sum(row => row.bridge.end) == moves.sum(move => worth(move.after))
}
