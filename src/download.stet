// The spreadsheets for managers.
import calls { CallError }
import csv
import error
import server/backend { Request, Staff }
import server/http
import server/sheets
import server/verbs { Verbs }
import ../share/explanation { Bridge, Part }
import ../share/scope { Scope }
import ./comparison { Comparison }
import ./results { Response }
import ./state { database, State }

// As in the address of the Compare screen.
data Asked is http.Query { from: Int, to: Int, only: Text = "" }

pub fn add_routes(edit router: backend.Router) {
  router.read("GET /answers.csv", (manager: Staff, request: Request) => {
    database.read(request, db => {
      sheet = all_answers(db, manager) catch _ { panic("whoever has answered has a profile") }
      sheets.download("answers.csv", sheet)
    })
  })

  router.read("GET /by-company.csv", (manager: Staff, request: Request, asked: Asked) => {
    (now, scope) = (Clock.now(), Scope.with_code(asked.only))
    database.read(request, db => {
      found = comparison.between(
        manager,
        db,
        now,
        asked.from,
        asked.to,
        scope: scope,
      ) catch CallError(refusal) {
        if refusal.kind is :invalid { fail error.bad_request("Choose two different rounds.") }
        fail error.not_found("There's no such company, account manager or round.")
      }

      sheets.download("by-company.csv", by_company(found else panic("two rounds were named")))
    })
  })
}

fn all_answers(db: State, manager: Staff) -> csv.Writer {
  claim if db.is_valid() { succeeds }

  var sheet = csv.Writer.for_people(',', [:words, :words, :words, :general, :words, :words])
  sheet.write_row(["Round", "Client", "Company", "Rating", "Group", "Reason"])
  for (id, round) in db.rounds.all().to_list() {
    for Response { client, rating, group, comment } in results.responses_to(db, manager, id) {
      sheet.write_row([round.name, client.name, client.company, "{rating}", group.label, comment])
    }
  }

  sheet
}

fn by_company(compared: Comparison) -> csv.Writer {
  var sheet = csv.Writer.for_people(',', [:words])
  sheet.write_cell("Company")
  sheet.write_cell("Start ({compared.earlier.name})")
  for part in Part.all { sheet.write_cell(part.label) }
  sheet.write_cell("End ({compared.later.name})")
  sheet.write_cell("Change")
  sheet.end_row()

  for row in compared.company_rows { write_figures(edit sheet, row.name, row.bridge) }
  write_figures(edit sheet, "Total", compared.bridge)
  sheet
}

fn write_figures(edit sheet: csv.Writer, name: Str, bridge: Bridge) {
  sheet.write_cell(name)
  sheet.write_cell("{bridge.start}")
  for part in Part.all { sheet.write_cell("{bridge.step(part)}") }
  sheet.write_cell("{bridge.end}")
  sheet.write_cell("{bridge.change()}")
  sheet.end_row()
}
