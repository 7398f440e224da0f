// Every company, with its account manager and its latest score.
import fields
import extra/data_table { DataTable, Query }
import ../../src/company_scores { Scored }
import ./layout { Shell }
import ./marks { signed }

data ListedCompany { id: Text, name: Text, manager: Text, clients: Int, score: Int?, answers: Int }

ListedCompany is fields.Fields

fn row_for(scored: Scored) -> ListedCompany {
  Scored { company, client_count, tally } = scored
  ListedCompany {
    id: company.id,
    name: company.name,
    manager: company.manager?.name else "Unassigned",
    clients: client_count,
    score: if tally.total() == 0 { none } else { tally.score() },
    answers: tally.total(),
  }
}

// The table's query is in the address, so that Back from a company leads to the same rows.
view CompaniesScreen(
  edit search: Text = "",
  edit filter: Text = "",
  edit sort: Text = "",
  edit page: Int = 1,
  edit page_size: Int = 25,
) at "/companies" in Shell {
  live scores = await Server.company_scores.latest()
  live columns = [
    data_table.column("name", "Company", cell_class: "wrap"),
    data_table.column("manager", "Account manager", filter: true, cell_class: "wrap"),
    data_table.column("clients", "Current clients"),
    data_table.column("score", "Score"),
    data_table.column("answers", "Answers"),
  ]
  live query = Query {
    search: @search,
    filter: @filter,
    sort: @sort,
    page: @page,
    page_size: @page_size,
  }

  live table = data_table.table(
    @scores.companies.map(row_for),
    row => row.id,
    @columns,
    @query,
    default_sort: "name",
    on.query: (@search, @filter, @sort, @page, @page_size) = value.parts(),
  )

  <title>"Companies"</title>
  <header>
    <hgroup>
      <h1>"Companies"</h1>
      if @scores.last_closed is some(round) {
        <p>"Scores and answers are from {round.name}, the last closed round."</p>
      } else {
        <p>"No round has closed yet."</p>
      }
    </hgroup>
  </header>
  <div class="card stack">
    <DataTable table={@table} label="All companies" empty="No client has a company yet.">
      view cell(row, field) {
        match field {
          "name" => <a class="row-link" href="/companies/{row.id}">{row.name}</a>
          "score" => if row.score is some(score) {
            <strong>{signed(score)}</strong>
          } else {
            <span class="muted">"No answers"</span>
          }
          else => "{@table.cell_text(row, field)}"
        }
      }
    </DataTable>
  </div>
}
