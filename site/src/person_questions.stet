// What the page asks before it changes someone's account. Each question is a list of sentences, and
// each `confirm_` function returns whether to go ahead.
import widgets/dialog
import ../../src/companies
import ../../src/people { InviteeChanges, Person }
import ../../src/roles { Role }

pub fn confirm_role(everyone: [Person], person: Person, role: Role) -> Bool {
  var said: List<Text> = [what_role_allows(role)]
  if role is :client and await companies_warning(person) is some(lost) { said.push(lost) }
  if invitees_warning(everyone, person, becomes_manager: role is :manager) is some(others) {
    said.push(others)
  }

  await ask("Change the role of {person.email}?", said, accept: "Yes, make {role.name}")
}

// Disabling can be undone, so this only asks if something else would go with it.
pub fn confirm_disabling(everyone: [Person], person: Person) -> Bool {
  var said = List<Text>(), accept = "Yes, disable"
  if await companies_warning(person) is some(lost) { said.push(lost) }
  if invitees_warning(everyone, person) is some(others) {
    said.push(others)
    accept = "Disable them all"
  }

  if said.is_empty() { return true }
  await ask("Disable {person.email}?", said, accept: accept, is_destructive: true)
}

pub fn confirm_withdrawing(everyone: [Person], person: Person) -> Bool {
  var said: List<Text> = [
    "Their link will stop working, and every manager's notes about them will be deleted.",
  ]

  if invitees_warning(everyone, person) is some(others) { said.push(others) }
  title: Text = "Withdraw the invitation to {person.email}?"
  await ask(title, said, accept: "Withdraw it", is_destructive: true)
}

pub fn confirm_inviting_again(email: Str, changes: InviteeChanges) -> Bool {
  var said: List<Text> = ["They've already been invited."], accept = "Yes, change them"
  if changes.role is some((from, to)) {
    said.push("Their role will change from {from.name} to {to.name}.")
    accept = "Yes, make {to.name}"
  }

  if changes.name is some((from, to)) {
    said.push("Their name will change from “{from}” to “{to}”.")
  }

  if changes.company is some((from, to)) {
    said.push("Their company will change from {quoted(from)} to {quoted(to)}.")
  }

  if changes.lost_company is some(lost) { said.push("{lost} would cease to exist.") }
  var is_destructive = changes.lost_company is not none

  // Inviting an admin again in another role removes an admin.
  if changes.role is some((:admin, _)) {
    everyone = await Server.people.list()
    if everyone.first_where(it => it.id == changes.person_id) is some(invitee)
        and invitees_warning(everyone, invitee) is some(others) {
      said.push(others)
      is_destructive = true
    }
  }

  await ask("Invite {email} again?", said, accept: accept, is_destructive: is_destructive)
}

fn ask(title: Str, said: [Text], accept: Str, is_destructive: Bool = false) -> Bool {
  await dialog.confirm(
    title,
    detail: said.join(" "),
    accept: accept,
    is_destructive: is_destructive,
  )
}

// ## The sentences

table what_role_allows(role: Role) -> Str {
  :client  => "They'll be able to answer a round, and their answers will count toward the score."
  :manager => "They'll be able to read every client's answers, and all the notes."
  :admin   => "They'll be able to read every answer and note, and to demote or disable you."
}

// For someone who is to be disabled or made a client. It's none unless they're an account manager.
fn companies_warning(person: Person) -> Text? {
  listed = await Server.companies.list()
  names = listed.filter(it => it.manager?.id == person.id).map(it => Text(it.name))
  if names.is_empty() { return none }
  "Their companies will become unassigned, and will stay so if they come back: {names.join(", ")}."
}

// Names who else the server would disable if `removed`, an admin, were disabled or lost their role.
// It's none if nobody would be. An invited admin who is to be a manager is among them.
fn invitees_warning(everyone: [Person], removed: Person, becomes_manager: Bool = false) -> Text? {
  if removed.role is not :admin { return none }
  names = everyone
    .filter(it => it.role is not :client and it.standing is :invited)
    .filter(it => it.id != removed.id or becomes_manager)
    .map(it => "{it.details.name} ({it.email})")
  if names.is_empty() { return none }
  "This also disables each manager and admin who hasn't accepted their invitation: {names.join(", ")}. An admin can enable them again."
}

fn quoted(company: Str) -> Text {
  if company.is_empty() { "no company" } else { "“{company}”" }
}
