// What the tests share for acting on the server, and reading it back, without a page. A person goes
// by their name, and their address is that name at example.com. page_helpers.tests has the helpers
// that use a tab, and sample.tests has whole firms.
import calls { Edit, ExportCall }
import server/scenarios {
  Checkpoint, TestClient, anonymous, as_user, becomes_true, checkpoint, last_as_reply, wait,
}
import ../share/score { Rating }
import ./account
import ./answers { Answer, Comment }
import ./clients
import ./companies { Company, CompanyName }
import ./overview
import ./people { Details }
import ./put_offs
import ./reset
import ./roles { Role }
import ./rounds { Plan, RoundName }

// ## People

fn address_of(name: Str) -> Text { "{name.lower_ascii()}@example.com" }

// The settings in `play` add an admin, who is `signed_in("admin")`.
pub fn signed_in(name: Str) -> TestClient {
  signing_in = Server.account.sign_in("{name}@example.com", "a-password")
  as_user(name).with_login(anonymous().post_call(signing_in))
}

// Returns the code in their link, which is left unused.
pub fn invite(staff: TestClient, name: Str, role: Role = :client, company: Str = "") -> Text {
  since = checkpoint()
  staff.send(Server.people.invite(name, company, address_of(name), role))
  mailed_code(name, since)
}

// Returns someone new, who has accepted the admin's invitation and signed in.
pub fn joined(name: Str, role: Role = :client, company: Str = "") -> TestClient {
  code = invite(signed_in("admin"), name, role, company)
  anonymous().send(Server.reset.set_password(code, "a-password"))
  signed_in(name)
}

pub fn joined_with_id(name: Str, role: Role = :client, company: Str = "") -> (TestClient, Text) {
  (joined(name, role, company), id_of(signed_in("admin"), name))
}

// Agrees to whatever it would change.
pub fn agreed_invitation(staff: TestClient, name: Str, company: Str, role: Role) -> ExportCall<()> {
  email = address_of(name)
  agreed = staff.send(Server.people.changes_by_inviting(name, company, email, role))
  Server.people.invite(name, company, email, role, agreed: agreed)
}

pub fn id_of(staff: TestClient, name: Str) -> Text {
  everyone = staff.send(Server.people.list())
  copy (everyone.first_where(it => it.email == address_of(name)) else panic("not listed")).id
}

// ## Companies

pub fn move_to(staff: TestClient, name: Str, company: CompanyName) {
  id = id_of(staff, name)
  was = staff.send(Server.clients.one(id)).person.details
  _ = staff.send(Server.people.change_details(id, Edit.of(was, Details { ..was, company })))
}

pub fn company_called(staff: TestClient, name: Str) -> Company {
  staff.send(Server.companies.list()).first_where(it => it.name == name) else panic("not listed")
}

pub fn give_to(staff: TestClient, company: Str, manager: Str?) {
  was = company_called(staff, company)
  change = Edit.of(was.manager?.id, manager.map(name => id_of(staff, name)))
  _ = staff.send(Server.companies.assign(was.id, change))
}

// Agrees to any merge.
pub fn rename_to(staff: TestClient, company: Str, name: CompanyName) {
  was = company_called(staff, company)
  other = staff.send(Server.companies.namesake(was.id, name))
  _ = staff.send(Server.companies.rename(was.id, other?.id, Edit.of(was.name, name)))
}

// Each company, with any account manager in brackets.
pub fn assignments(staff: TestClient) -> Text {
  listed = staff.send(Server.companies.list())
  listed.map(it => "{it.name}{it.manager.map(manager => " ({manager.name})") else ""}").join(", ")
}

pub fn company_names(staff: TestClient) -> List<Text> {
  staff.send(Server.companies.list()).map(it => Text(it.name))
}

pub fn clients_companies(staff: TestClient) -> List<Text> {
  staff.send(Server.clients.list()).clients.map(it => it.client.company)
}

// ## Rounds and answers

// Opens a round that closes in two weeks, and returns its id.
pub fn open_round(manager: TestClient, name: RoundName) -> Int {
  manager.send(Server.rounds.open(Plan { name, closes_at: Clock.now() + 336h }))
}

// Opens a round, in which those clients answer, and closes it.
pub fn play_round(manager: TestClient, name: RoundName, ratings: [(Str, Rating)]) {
  round = open_round(manager, name)
  for (client, rating) in ratings { answer(signed_in(client), round, rating) }
  manager.send(Server.rounds.close(round))
}

pub fn first_answer(round_id: Int, rating: Rating, comment: Comment = "") -> ExportCall<Answer?> {
  Server.answers.give(round_id, Edit.of(none, some(Answer { rating, comment })))
}

// Gives an answer, or changes the one that they gave.
pub fn answer(client: TestClient, round_id: Int, rating: Rating, comment: Comment = "") {
  was = client.send(Server.answers.mine()).first_where(it => it.round.id == round_id)?.answer
  _ = client.send(Server.answers.give(round_id, Edit.of(was, some(Answer { rating, comment }))))
}

pub fn ratings_of(client: TestClient) -> List<Int?> {
  client.send(Server.answers.mine()).map(entry => entry.answer.map(it => Int(it.rating)))
}

// ## "Worth a call"

pub fn put_off_for(manager: TestClient, name: Str, days: Int) {
  manager.send(Server.put_offs.put_off(id_of(manager, name), days))
}

// Gives the names on the list, and those under "Put off".
pub fn follow_ups_sent_to(manager: TestClient) -> (Text, Text) {
  shown = manager.send(Server.overview.show())
  (
    shown.follow_ups.map(it => it.client.name).join(" "),
    shown.put_off.map(it => it.follow_up.client.name).join(" "),
  )
}

// ## Mail and spreadsheets

// Waits for a mail to them, and gives the text of the newest.
pub fn last_mail(name: Str, since: Checkpoint) -> Text {
  to_them: Text = "MAIL {address_of(name)}"
  expect becomes_true(20s, () => not since.outgoing_calls(to_them).is_empty())
  last_as_reply(since.outgoing_calls(to_them)).body
}

// Returns the code in the newest mail to them, which starts with a link that ends in it.
pub fn mailed_code(name: Str, since: Checkpoint) -> Text {
  line = copy last_mail(name, since).lines()[0]
  Text(line.cut('#').1 else line)
}

// Gives how many mails each person has been sent, once any that are queued have had time to go.
pub fn mail_counts(since: Checkpoint, names: [Str], waiting: Duration = 1m) -> List<Int> {
  wait(waiting)
  names.map(name => Int(since.outgoing_calls("MAIL {address_of(name)}").size))
}

// Downloads a spreadsheet. Quotes are dropped, since the library may put them around any cell.
pub fn lines_of(manager: TestClient, address: Str) -> List<Text> {
  manager.get(address).body.lines().map(line => line.replace("\"", ""))
}
