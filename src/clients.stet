// What managers see of each client.
import fields
import server/backend { Staff }
import ./access
import ./state { State }

pub data Client { key id: Text, name: Text, company: Text }

pub Client is fields.Fields

pub fn named(db: State, manager: Staff, id: Str) -> Client {
  profile = access.profile(db, manager, id)
  Client { id, name: profile.name, company: profile.company }
}
