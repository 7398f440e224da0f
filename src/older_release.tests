// Older releases let a client who had answered become a manager, had no table of companies, and
// didn't save when a call was put off. No route leaves data like that now, so these helpers save it
// straight to the store.
import time
import server/members
import server/saved_state
import server/scenarios
import server/store
import ./main as app
import ./roles { Role }
import ./state { database, Profile, PutOff }

// Plays a scene that may call `promote` or `put_off`.
pub fn play(scene: fn()) {
  app.with_settings(settings => scenarios.run(main, settings: settings, scene))
}

// Restarts the server, with that client as a manager.
pub fn promote(client_id: Str) {
  scenarios.start(["PROMOTED={client_id}", "PROMOTER=promoter@example.com"])
}

// Restarts the server, with that client's call put off by an older release.
pub fn put_off(client_id: Str, until: Moment) {
  scenarios.start(["PUT_OFF={client_id}", "UNTIL={until}", "PUTTER=putter@example.com"])
}

// Only an admin's change may do these things, and the one that adds an admin counts as theirs.
fn main() -> u8 {
  if Env.get("TYPED") is some(typed) and not typed.is_empty() { save_older_clients(typed) }
  if Env.get("PROMOTED") is some(id) {
    with saved_state.Store = database.open(state.store_options) {
      members.add_admin_from_env_with(
        "PROMOTER",
        "ADMIN_PASSWORD",
        database,
        Role.admin.rank(),
        (draft, admin) => {
          draft.state.profiles.insert(admin.id, Profile { name: "Promoter" })
          members.set_role(
            edit draft.tx,
            id,
            Role.manager.rank(),
            members.allowed_by_app(),
            database,
          )
        },
      )
    }
  }

  if Env.get("PUT_OFF") is some(id) and time.parse(Env.get("UNTIL") else "") is some(until) {
    with saved_state.Store = database.open(state.store_options) {
      members.add_admin_from_env_with(
        "PUTTER",
        "ADMIN_PASSWORD",
        database,
        Role.admin.rank(),
        (draft, admin) => {
          draft.state.profiles.insert(admin.id, Profile { name: "Putter" })
          draft.state.put_offs.insert(copy Str(id), PutOff { manager_id: admin.id, until })
        },
      )
    }
  }

  app.serve()
}

// ## Before there were companies

type OlderState { profiles: store.Table<Text, Profile> = store.Table() }

OlderState is store.Tables

OlderState is saved_state.Stored {
  keeps_members = true
  keeps_jobs = true

  fn rules(_before: OlderState, _after: OlderState, edit _tx: saved_state.Tx) {}
}

const older_database = saved_state.Database<OlderState>.new()

// Plays a scene on data that has a client for each of those companies, and nothing else.
pub fn play_with_typed_companies(typed: [Str], scene: fn()) {
  app.with_settings(settings => {
    setting: Text = "TYPED={typed.join(",")}"
    scenarios.run(main, settings: settings + [setting[..]], scene)
  })
}

fn save_older_clients(typed: Str) {
  with saved_state.Store = older_database.open(state.store_options) {
    members.add_admin_from_env_with(
      "ADMIN_EMAIL",
      "ADMIN_PASSWORD",
      older_database,
      Role.admin.rank(),
      (draft, admin) => {
        draft.state.profiles.insert(admin.id, Profile { name: "Admin", company: "The firm" })
        companies = typed.split(',').list()
        var ids = List<Text>()
        for i in 0..companies.size {
          (email, password) = ("c{i}@example.com", members.no_password())
          ids.push(members.add_account(edit draft.tx, email, password, older_database).id)
        }

        // Accounts that are added in the same instant get their ids in no order.
        for i, id in ids.sorted() {
          draft.state.profiles.insert(id, Profile { name: "c{i}", company: companies[i] })
        }
      },
    )
  }
}
