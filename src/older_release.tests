// An older release let a client who had answered become a manager. No route does now, so these
// helpers save that straight to the store.
import server/members
import server/saved_state
import server/scenarios
import ./main as app
import ./roles { Role }
import ./state { database, Profile }

// Plays a scene that may call `promote`.
pub fn play(scene: fn()) {
  app.with_settings(settings => scenarios.run(main, settings: settings, scene))
}

// Restarts the server, with that client as a manager.
pub fn promote(client_id: Str) {
  scenarios.start(["PROMOTED={client_id}", "PROMOTER=promoter@example.com"])
}

// Only an admin's change may give a role, and the one that adds an admin counts as theirs.
fn main() -> u8 {
  if Env.get("PROMOTED") is some(id) {
    with saved_state.Store = database.open(state.store_options) {
      members.add_admin_from_env_with(
        "PROMOTER",
        "ADMIN_PASSWORD",
        database,
        Role.admin.rank(),
        (draft, admin) => {
          draft.state.profiles.insert(admin.id, Profile { name: "Promoter" })
          members.set_role(
            edit draft.tx,
            id,
            Role.manager.rank(),
            members.allowed_by_app(),
            database,
          )
        },
      )
    }
  }

  app.serve()
}
