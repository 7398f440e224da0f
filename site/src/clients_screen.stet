// Every client, with their recent ratings.
import fields
import extra/data_table { DataTable }
import ../../src/clients { Client, Roster }
import ../../src/people { Standing }
import ./layout { Shell }
import ./marks { ClientLink, RatingChip, StandingBadge }
import ./person_forms { InviteButton }

// `position` is the client's place in the Roster, and `latest` is the last rating that it has.
data ClientRow { position: Int, client: Client, standing: Standing, latest: Int? }

ClientRow is fields.Fields

fn rows_for(roster: Roster) -> List<ClientRow> {
  List.filled_by(roster.clients.size, position => {
    clients.Listed { client, standing, ratings } = roster.clients[position]
    latest = ratings.filter_map(rating => rating).last().map(rating => Int(rating))
    ClientRow { position, client, standing, latest }
  })
}

view ClientsScreen() at "/clients" in Shell {
  live roster = await Server.clients.list()

  <title>"Clients"</title>
  <header><h1>"Clients"</h1><InviteButton label="Invite a client"/></header>
  <div class="card stack">
    <ClientTable roster={@roster} label="All clients" empty="Nobody has been invited yet."/>
  </div>
}

pub view ClientTable(roster: Roster, label: Str, empty: Str) {
  live columns = [
    data_table.column("client.name", "Client", also_shows: ["client.company"]),
    data_table.column("ratings", "Recent rounds, oldest first", has_data: false),
    data_table.column("latest", "Latest rating", cell_class: "wide-only"),
    data_table.column("standing", "Status", filter: true, cell_class: "card-top"),
  ]
  live table =
    data_table.table(rows_for(roster), row => row.client.id, @columns, default_sort: "client.name")

  <DataTable table={@table} label={label} empty={empty}>
    view cell(row, field) {
      match field {
        "client.name" => <ClientLink client={row.client}/>
        "ratings" => <RecentRatings roster={roster} position={row.position}/>
        "standing" => <StandingBadge standing={row.standing}/>
        else => "{@table.cell_text(row, field)}"
      }
    }
  </DataTable>
}

view RecentRatings(roster: Roster, position: Int) {
  listed = roster.clients.get(position) else return

  <span class="chips">
    for i, round in roster.rounds {
      <RatingChip rating={listed.ratings[i]} data-tip={round.name}/>
    }
  </span>
}
