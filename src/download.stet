// Every answer, as a spreadsheet for managers.
import csv
import server/backend { Request, Staff }
import server/sheets
import server/verbs { Verbs }
import ./results { Response }
import ./state { database, State }

pub fn add_route(edit router: backend.Router) {
  router.read("GET /answers.csv", (manager: Staff, request: Request) => {
    database.read(request, db => {
      sheet = all_answers(db, manager) catch _ { panic("whoever has answered has a profile") }
      sheets.download("answers.csv", sheet)
    })
  })
}

fn all_answers(db: State, manager: Staff) -> csv.Writer {
  claim if db.is_valid() { succeeds }

  var sheet = csv.Writer.for_people(',', [:words, :words, :words, :general, :words, :words])
  sheet.write_row(["Round", "Client", "Company", "Rating", "Group", "Reason"])
  for (id, round) in db.rounds.all().to_list() {
    for Response { client, rating, group, comment } in results.responses_to(db, manager, id) {
      sheet.write_row([round.name, client.name, client.company, "{rating}", group.label, comment])
    }
  }

  sheet
}
