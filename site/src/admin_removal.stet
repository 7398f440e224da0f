// What the page says before an admin is removed, since the server then disables other people too.
import ../../src/people { Person }

// Names who would be disabled if `removed` were disabled or lost their role. It's none if nobody
// would be. An invited admin who is to be a manager is among them.
pub fn warning(everyone: [Person], removed: Person, becomes_manager: Bool = false) -> Text? {
  if removed.role is not :admin { return none }
  names = everyone
    .filter(it => it.role is not :client and it.standing is :invited)
    .filter(it => it.id != removed.id or becomes_manager)
    .map(it => "{it.details.name} ({it.email})")
  if names.is_empty() { return none }
  "This also disables each manager and admin who hasn't accepted their invitation: {names.join(", ")}. An admin can enable them again."
}
