// Data as an older release left it, for testing upgrades.stet and whatever else has to cope with
// it. No route leaves such data now, so these helpers save it straight to the store, just before
// the server starts.
import json { Json }
import server/marks
import server/members { NewMember }
import server/private_rows { Private }
import server/saved_state { Database, Draft }
import server/scenarios
import server/store
import ../share/score { Rating }
import ./main as app
import ./roles { Role }
import ./state { Answer, Company, database, Profile, PutOff, Round, State }

// Plays a scene that may call `promote` or `put_off`.
pub fn play(scene: fn()) { play_with([], scene) }

// Plays a scene on data that has a client for each of those companies, and nothing else.
pub fn play_with_typed_companies(typed: [Str], scene: fn()) {
  play_with(settings_for(:typed_companies(typed.map(it => Text(it))), saved_by: "admin"), scene)
}

// Plays a scene on data with two closed rounds. Ann went from 9 to 3 at Acme, and Bo from 5 to 8 at
// a company that's named with a zero-width space. Both companies are the admin's.
pub fn play_with_blank_company(scene: fn()) {
  play_with(settings_for(:blank_company("\u{200b}"), saved_by: "admin"), scene)
}

// Restarts the server, with that client as a manager. The first releases allowed that even if they
// had answered.
pub fn promote(client_id: Str) {
  start_with(settings_for(:promotion(client_id), saved_by: "promoter"))
}

// Restarts the server, with that client's call put off, and no record of when that was done.
pub fn put_off(client_id: Str, until: Moment) {
  start_with(settings_for(:undated_put_off(client_id, until), saved_by: "putter"))
}

// Restarts the server, without saving the older rows again.
pub fn restart() { start_with(["OLDER_ROWS="]) }

// ## How the rows are saved

type OlderRows =
  | typed_companies(List<Text>)
  | blank_company(name: Text)
  | promotion(client_id: Text)
  | undated_put_off(client_id: Text, until: Moment)

OlderRows is Json

// `saved_by` names an admin who doesn't exist yet.
fn settings_for(rows: OlderRows, saved_by: Str) -> List<Text> {
  ["OLDER_ROWS={json.encode(rows)}", "OLDER_ADMIN={saved_by}@example.com"]
}

fn play_with(more: [Text], scene: fn()) {
  app.with_settings(usual => scenarios.run(main, settings: usual + more.map(it => it[..]), scene))
}

fn start_with(more: [Text]) { scenarios.start(more.map(it => it[..])) }

fn main() -> u8 {
  if Env.get("OLDER_ROWS") is some(encoded) and not encoded.is_empty() {
    match json.decode<OlderRows>(encoded) {
      :typed_companies(typed) =>
        save(before_companies, (draft, admin) => add_typed_companies(edit draft, admin, typed))
      :blank_company(name) =>
        save(before_blank_rule, (draft, admin) => add_blank_company(edit draft, admin, name))
      :promotion(id) => save(database, (draft, admin) => add_promotion(edit draft, admin, id))
      :undated_put_off(id, until) =>
        save(database, (draft, admin) => add_put_off(edit draft, admin, id, until))
    }
  }

  app.serve()
}

// Only an admin's change may save some of these rows, and the one that adds an admin counts as
// theirs.
fn save<S: saved_state.Stored>(into: Database<S>, add_rows: marks.ChangeWith<Draft<S>, NewMember>) {
  with saved_state.Store = into.open(state.store_options) {
    members.add_admin_from_env_with(
      "OLDER_ADMIN",
      "ADMIN_PASSWORD",
      into,
      Role.admin.rank(),
      add_rows,
    )
  }
}

// ## Rows that today's State can hold

fn add_promotion(edit draft: Draft<State>, admin: NewMember, client_id: Str) {
  draft.state.profiles.insert(admin.id, Profile { name: "Promoter" })
  members.set_role(
    edit draft.tx,
    client_id,
    Role.manager.rank(),
    members.allowed_by_app(),
    database,
  )
}

fn add_put_off(edit draft: Draft<State>, admin: NewMember, client_id: Str, until: Moment) {
  draft.state.profiles.insert(admin.id, Profile { name: "Putter" })
  draft.state.put_offs.insert(client_id, PutOff { manager_id: admin.id, until })
}

// ## The releases before there was a table of companies
//
// Their layout is saved/0001. This has just the table that the tests fill.

type StateBeforeCompanies { profiles: store.Table<Text, Profile> = store.Table() }

StateBeforeCompanies is store.Tables

StateBeforeCompanies is saved_state.Stored {
  keeps_members = true
  keeps_jobs = true

  fn rules(_before: StateBeforeCompanies, _after: StateBeforeCompanies, edit _tx: saved_state.Tx) {}
}

const before_companies = Database<StateBeforeCompanies>.new()

fn add_typed_companies(edit draft: Draft<StateBeforeCompanies>, admin: NewMember, typed: [Text]) {
  draft.state.profiles.insert(admin.id, Profile { name: "Admin", company: "The firm" })
  var ids = List<Text>()
  for i in 0..typed.size {
    (email, password) = ("c{i}@example.com", members.no_password())
    ids.push(members.add_account(edit draft.tx, email, password, before_companies).id)
  }

  // Accounts that are added in the same instant get their ids in no order.
  for i, id in ids.sorted() {
    draft.state.profiles.insert(id, Profile { name: "c{i}", company: typed[i] })
  }
}

// ## The releases that had companies, but no rule against a blank name
//
// Their layouts are saved/0003 and saved/0004. This has just the tables that the tests fill.

type StateBeforeBlankRule {
  profiles: store.Table<Text, Profile> = store.Table(),
  companies: store.Table<Text, Company> = store.Table(),
  rounds: store.Table<Int, Round> = store.Table(),
  last_round_id: Int = 0,
  answers: store.Table<(Int, Text), Private<Answer>> = store.Table(),
}

StateBeforeBlankRule is store.Tables

StateBeforeBlankRule is saved_state.Stored {
  keeps_members = true
  keeps_jobs = true

  fn rules(_before: StateBeforeBlankRule, _after: StateBeforeBlankRule, edit _tx: saved_state.Tx) {}
}

const before_blank_rule = Database<StateBeforeBlankRule>.new()

fn add_blank_company(edit draft: Draft<StateBeforeBlankRule>, admin: NewMember, blank: Str) {
  clients: List<(Text, Text, [Rating; 2])> = [("Ann", "Acme", [9, 3]), ("Bo", blank, [5, 8])]
  now = draft.tx.now
  draft.state.profiles.insert(admin.id, Profile { name: "Admin" })
  draft.state.last_round_id = 2
  for id in 1..=2 {
    round = Round { name: "Q{id}", opened_at: now, closes_at: now, is_closed: true }
    draft.state.rounds.insert(id, round)
  }

  for (name, company, ratings) in clients {
    (email, password) = ("{name.lower_ascii()}@example.com", members.no_password())
    id = members.add_account(edit draft.tx, email, password, before_blank_rule).id
    draft.state.profiles.insert(id, Profile { name, company })
    draft.state.companies.insert(draft.tx.new_id(), Company { name: company, manager_id: admin.id })
    for i, rating in ratings {
      answer = Answer { rating, comment: "", given_at: now }
      draft.state.answers.insert((i + 1, id), Private(id, answer))
    }
  }
}
