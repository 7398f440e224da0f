// Older releases let a client who had answered become a manager, had no table of companies, let one
// have a blank name, and didn't save when a call was put off. No route leaves data like that now,
// so these helpers save it straight to the store.
import time
import server/members
import server/private_rows { Private }
import server/saved_state
import server/scenarios
import server/store
import ../share/score { Rating }
import ./main as app
import ./roles { Role }
import ./state { Answer, Company, database, Profile, PutOff, Round }

// Plays a scene that may call `promote` or `put_off`.
pub fn play(scene: fn()) {
  app.with_settings(settings => scenarios.run(main, settings: settings, scene))
}

// Restarts the server, with that client as a manager.
pub fn promote(client_id: Str) {
  scenarios.start(["PROMOTED={client_id}", "PROMOTER=promoter@example.com"])
}

// Restarts the server, with that client's call put off by an older release.
pub fn put_off(client_id: Str, until: Moment) {
  scenarios.start(["PUT_OFF={client_id}", "UNTIL={until}", "PUTTER=putter@example.com"])
}

// Only an admin's change may do these things, and the one that adds an admin counts as theirs.
fn main() -> u8 {
  if Env.get("TYPED") is some(typed) and not typed.is_empty() { save_older_clients(typed) }
  if Env.get("BLANK") == "yes" { save_blank_company() }
  if Env.get("PROMOTED") is some(id) {
    with saved_state.Store = database.open(state.store_options) {
      members.add_admin_from_env_with(
        "PROMOTER",
        "ADMIN_PASSWORD",
        database,
        Role.admin.rank(),
        (draft, admin) => {
          draft.state.profiles.insert(admin.id, Profile { name: "Promoter" })
          members.set_role(
            edit draft.tx,
            id,
            Role.manager.rank(),
            members.allowed_by_app(),
            database,
          )
        },
      )
    }
  }

  if Env.get("PUT_OFF") is some(id) and time.parse(Env.get("UNTIL") else "") is some(until) {
    with saved_state.Store = database.open(state.store_options) {
      members.add_admin_from_env_with(
        "PUTTER",
        "ADMIN_PASSWORD",
        database,
        Role.admin.rank(),
        (draft, admin) => {
          draft.state.profiles.insert(admin.id, Profile { name: "Putter" })
          draft.state.put_offs.insert(copy Str(id), PutOff { manager_id: admin.id, until })
        },
      )
    }
  }

  app.serve()
}

// ## Before there were companies

type OlderState { profiles: store.Table<Text, Profile> = store.Table() }

OlderState is store.Tables

OlderState is saved_state.Stored {
  keeps_members = true
  keeps_jobs = true

  fn rules(_before: OlderState, _after: OlderState, edit _tx: saved_state.Tx) {}
}

const older_database = saved_state.Database<OlderState>.new()

// Plays a scene on data that has a client for each of those companies, and nothing else.
pub fn play_with_typed_companies(typed: [Str], scene: fn()) {
  app.with_settings(settings => {
    setting: Text = "TYPED={typed.join(",")}"
    scenarios.run(main, settings: settings + [setting[..]], scene)
  })
}

fn save_older_clients(typed: Str) {
  with saved_state.Store = older_database.open(state.store_options) {
    members.add_admin_from_env_with(
      "ADMIN_EMAIL",
      "ADMIN_PASSWORD",
      older_database,
      Role.admin.rank(),
      (draft, admin) => {
        draft.state.profiles.insert(admin.id, Profile { name: "Admin", company: "The firm" })
        companies = typed.split(',').list()
        var ids = List<Text>()
        for i in 0..companies.size {
          (email, password) = ("c{i}@example.com", members.no_password())
          ids.push(members.add_account(edit draft.tx, email, password, older_database).id)
        }

        // Accounts that are added in the same instant get their ids in no order.
        for i, id in ids.sorted() {
          draft.state.profiles.insert(id, Profile { name: "c{i}", company: companies[i] })
        }
      },
    )
  }
}

// ## When a company could have a blank name

type LaxState {
  profiles: store.Table<Text, Profile> = store.Table(),
  companies: store.Table<Text, Company> = store.Table(),
  rounds: store.Table<Int, Round> = store.Table(),
  last_round_id: Int = 0,
  answers: store.Table<(Int, Text), Private<Answer>> = store.Table(),
}

LaxState is store.Tables

LaxState is saved_state.Stored {
  keeps_members = true
  keeps_jobs = true

  fn rules(_before: LaxState, _after: LaxState, edit _tx: saved_state.Tx) {}
}

const lax_database = saved_state.Database<LaxState>.new()

// Plays a scene on data with two closed rounds. Ann went from 9 to 3 at Acme, and Bo from 5 to 8 at
// a company that's named with a zero-width space. Both companies are the admin's.
pub fn play_with_blank_company(scene: fn()) {
  app.with_settings(settings => scenarios.run(main, settings: settings + ["BLANK=yes"], scene))
}

fn save_blank_company() {
  clients: List<(Text, Text, [Rating; 2])> = [("Ann", "Acme", [9, 3]), ("Bo", "\u{200b}", [5, 8])]
  with saved_state.Store = lax_database.open(state.store_options) {
    members.add_admin_from_env_with(
      "ADMIN_EMAIL",
      "ADMIN_PASSWORD",
      lax_database,
      Role.admin.rank(),
      (draft, admin) => {
        now = draft.tx.now
        draft.state.profiles.insert(admin.id, Profile { name: "Admin" })
        draft.state.last_round_id = 2
        for id in 1..=2 {
          draft.state.rounds.insert(id, Round {
            name: "Q{id}",
            opened_at: now,
            closes_at: now,
            is_closed: true,
          })
        }

        for (name, company, ratings) in clients {
          (email, password) = ("{name.lower_ascii()}@example.com", members.no_password())
          id = members.add_account(edit draft.tx, email, password, lax_database).id
          draft.state.profiles.insert(id, Profile { name, company })
          draft.state.companies.insert(draft.tx.new_id(), Company {
            name: company,
            manager_id: admin.id,
          })

          for i, rating in ratings {
            draft.state.answers.insert((i + 1, id), Private(id, Answer {
              rating,
              comment: "",
              given_at: now,
            }))
          }
        }
      },
    )
  }
}
