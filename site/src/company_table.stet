// A comparison's figures for each company, and their total.
import icons { Icon }
import extra/data_table
import ../../share/explanation { Bridge, Part }
import ../../share/scope { Scope }
import ../../src/by_company { CompanyRow }
import ../../src/comparison { Comparison }
import ./marks { Change, signed }
import ./narrowing { narrowed_address }

fn figure_column(field: Str, label: Str) -> data_table.Column {
  data_table.column(field, label, numeric: true, has_data: false)
}

fn scope_of(row: CompanyRow) -> Scope {
  if row.company_id is some(id) { :company(id) } else { :no_company }
}

pub view CompanyTable(compared: Comparison) {
  live columns = [
    data_table.column("name", "Company", sortable: false, cell_class: "wrap"),
    figure_column("start", compared.earlier.name),
  ].list()
    + Part.all.map(part => figure_column(part.name, part.label))
    + [figure_column("end", compared.later.name), figure_column("change", "Change")]
  live table = data_table.table(compared.company_rows, row => row.company_id else "none", @columns)
  live total = CompanyRow { company_id: none, name: "Total", bridge: compared.bridge }

  <section class="card stack by-company">
    <div class="row">
      <hgroup>
        <h2>"By company"</h2>
        <p>
          "Fans minus critics, with the biggest fall first. Choose a row to see just its clients."
        </p>
      </hgroup>
      <a
        class="button end"
        href="/by-company.csv?from={compared.earlier.id}&to={compared.later.id}&only={compared.scope.code()}"
        rel="external"
      >
        <Icon name={icons.download}/>"Download the table"
      </a>
    </div>
    <data_table.Table table={@table} label="By company" cards={false}>
      view body() {
        <data_table.Rows table={@table}>
          view row(index, row) {
            <data_table.TableRow table={@table} index={index} row={row}>
              view cell(record, field) {
                if field == "name" {
                  <a class="row-link" href={narrowed_address(compared, scope_of(record))}>
                    {record.name}
                  </a>
                } else {
                  <Figure bridge={record.bridge} field={field}/>
                }
              }
            </data_table.TableRow>
          }
        </data_table.Rows>
        <data_table.TableRow
          class="total-row"
          table={@table}
          index={@table.page.size}
          row={data_table.Row { id: "total", label: "Total", record: @total }}
        >
          view cell(record, field) {
            if field == "name" {
              if @table.page_count > 1 { "Total of all pages" } else { "Total" }
            } else {
              <Figure bridge={record.bridge} field={field}/>
            }
          }
        </data_table.TableRow>
      }
    </data_table.Table>
    if compared.company_rows.size > 10 { <data_table.Footer table={@table}/> }
  </section>
}

view Figure(bridge: Bridge, field: Str) {
  match (field, Part.from_name(field)) {
    (_, some(part)) => "{signed(bridge.step(part))}"
    ("start", _) => "{signed(bridge.start)}"
    ("end", _) => "{signed(bridge.end)}"
    else => <Change by={bridge.change()}/>
  }
}
