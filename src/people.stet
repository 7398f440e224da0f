// What managers and admins do to other people's accounts. Each can change those of a lower rank,
// and admins can also demote or disable each other. Nobody can change their own, so an admin is
// always left.
//
// Nothing here sets a password or an address, since whoever can do that can sign in as anyone, and
// read what's private to them. People choose their own passwords, by a link that's mailed to them.
import calls { Edit }
import fields
import unicode
import server/backend { After, Request, Staff, Tx }
import server/members { Member, Members }
import server/password_reset
import ./access
import ./account_mail
import ./company_upkeep
import ./roles { Role }
import ./state { database, Profile, State }

pub type UserName = state.UserName
pub type CompanyName = state.CompanyName

// If the role went to whoever joined first, a stranger could take over a new server. If no admin
// can sign in, a new ADMIN_EMAIL adds another, who can then disable the old ones.
pub fn add_first_admin() {
  members.add_admin_from_env_with(
    "ADMIN_EMAIL",
    "ADMIN_PASSWORD",
    database,
    Role.admin.rank(),
    (draft, admin) => {
      draft.state.profiles.insert(admin.id, Profile { name: "Admin" })
    },
  )
}

pub data Details { name: UserName, company: CompanyName }

pub Details is fields.Fields

fn details_of(db: State, staff: Staff, id: Str) -> Details {
  Profile { name, company } = access.profile(db, staff, id)
  Details { name, company: db.spelling_of(company) }
}

pub type Standing = active | invited | disabled

pub Standing is fields.Fields

pub fn standing_of(member: Member) -> Standing {
  if member.disabled { :disabled } else if member.invited { :invited } else { :active }
}

// `may_edit` is about their details, and `may_change` about their account.
pub data Person {
  key id: Text,
  details: Details,
  email: Text,
  role: Role,
  standing: Standing,
  may_edit: Bool,
  may_change: Bool,
}

pub Person is fields.Fields

pub fn shown(db: State, staff: Staff, member: Member) -> Person {
  Person {
    id: member.id,
    details: details_of(db, staff, member.id),
    email: member.name,
    role: roles.with_rank(member.role),
    standing: standing_of(member),
    may_edit: access.may_edit_details(staff, member),
    may_change: access.may_change_account(staff, member),
  }
}

export query list(staff: Staff, request: Request) -> List<Person> {
  accounts = database.members()
  database.read(request, db => {
    access.everyone(db, staff, accounts).map(member => shown(db, staff, member))
  })
}

export mutation change_details(
  staff: Staff,
  edit db: State,
  edit tx: Tx,
  id: Text,
  change: Edit<Details>,
) -> Details {
  claim db.has_same_results(old db)

  if not access.may_edit_details(staff, access.member(tx.members, staff, id)) {
    fail calls.forbidden("Only an admin can edit another manager's details.")
  }

  Details { name, company } = change.over(details_of(db, staff, id))
  company_upkeep.save_profile(edit db, edit tx, id, Profile { name, company })
  details_of(db, staff, id)
}

// What inviting someone again would change. Each pair is the old value and the new, and
// `lost_company` names one that would cease to exist.
pub data Changes {
  person_id: Text,
  role: (Role, Role)? = none,
  name: (Text, Text)? = none,
  company: (Text, Text)? = none,
  lost_company: Text? = none,
}

// It's none if nothing would change, as for an address that `invite` would add or refuse.
export query changes_by_inviting(
  staff: Staff,
  request: Request,
  name: UserName,
  company: CompanyName,
  email: Text,
  role: Role,
) -> Changes? {
  accounts = database.members()
  member = try accounts.by_name(email)
  if standing_of(member) is not :invited or not access.may_change_account(staff, member) {
    return none
  }

  database.read(request, db => changes_to(db, accounts, member, Profile { name, company }, role))
}

fn changes_to(
  db: State,
  accounts: Members,
  invitee: Member,
  profile: Profile,
  role: Role,
) -> Changes? {
  // A change of role never passes for no change.
  claim if db.profiles.row(invitee.id) is not none and roles.with_rank(invitee.role) != role {
    result is some(found) and found.role == (roles.with_rank(invitee.role), role)
  }

  (was, old_role) = (try db.profiles.get(invitee.id), roles.with_rank(invitee.role))
  (left, joined) = (db.spelling_of(was.company), db.spelling_of(profile.company))
  var changes = Changes { person_id: invitee.id }
  if role != old_role { changes.role = (old_role, role) }
  if unicode.trim(profile.name) != unicode.trim(was.name) {
    changes.name = (was.name, profile.name)
  }

  if unicode.name_key(joined) != unicode.name_key(left) { changes.company = (left, joined) }

  // An invitee has no answers, so they only keep a company in being as its client.
  if (changes.company is not none or role is not :client)
      and db.company_named(left) is not none
      and not db.has_anyone_at(accounts, left, apart_from: invitee.id) {
    changes.lost_company = left
  }

  if changes == (Changes { person_id: invitee.id }) { none } else { changes }
}

// Adds a member, and mails them a link. Until they've used it, inviting them again sends a new one,
// and is refused if it would change them in any other way than was `agreed`.
// Checking the mail settings needs a port, which a transaction can't use. So this returns `After`,
// and Invitation's `save` is the transaction.
export mutation invite(
  _: Staff,
  name: UserName,
  company: CompanyName,
  email: Text,
  role: Role,
  agreed: Changes? = none,
) -> After<Invitation, ()> {
  account_mail.check_can_send()
  After(Invitation { profile: Profile { name, company }, email, role, agreed })
}

data Invitation { profile: Profile, email: Text, role: Role, agreed: Changes? }

Invitation is backend.Change {
  fn save(self, staff: Staff, edit db: State, edit tx: Tx) {
    if @role is not :client { roles.check_at_least(staff.role, :admin) }

    // For someone who has accepted, the library would only say that the address is taken.
    if tx.members.by_name(@email) is some(known) { access.check_may_become(db, known, @role) }
    member = password_reset.invite(edit tx, @email, members.as_staff(staff), database)
    if db.profiles.has(member.id) {
      changes = changes_to(db, tx.members, member, @profile, @role) else return
      if changes != @agreed {
        fail calls.invalid(
          "That invitation or its company has just changed, so nothing was sent. Press Invite again to see what it would change."
        )
      }
    }

    give_role(staff, db, edit tx, member.id, @role)
    if is_admin(member) and @role is not :admin {
      disable_invited_staff(staff, edit tx, just_invited: member.id)
    }

    company_upkeep.save_profile(edit db, edit tx, member.id, @profile)
  }
}

// Takes only the id, since the page's copy of their name and role may be out of date.
export mutation send_new_link(_: Staff, id: Text) -> After<NewLink, ()> {
  account_mail.check_can_send()
  After(NewLink { id })
}

data NewLink { id: Text }

NewLink is backend.Change {
  fn save(self, staff: Staff, edit _db: State, edit tx: Tx) {
    member = access.member(tx.members, staff, @id)
    if standing_of(member) is not :invited {
      fail calls.invalid("They've already accepted their invitation, or have been disabled.")
    }

    _ = password_reset.invite(edit tx, member.name, members.as_staff(staff), database)
  }
}

// Removes someone who hasn't accepted, which ends their link and frees their address.
export mutation withdraw(staff: Staff, edit db: State, edit tx: Tx, id: Text) {
  member = access.member(tx.members, staff, id)
  members.withdraw_invitation(edit tx, id, members.as_staff(staff), database)
  if is_admin(member) { disable_invited_staff(staff, edit tx) }
  if db.has_answered(id) { panic("nobody can answer before they've accepted") }
  company_upkeep.remove_profile(edit db, tx, id)
  _ = db.notes.remove_range(:under(id))
}

export mutation set_role(staff: Staff, edit db: State, edit tx: Tx, id: Text, role: Role) {
  roles.check_at_least(staff.role, :admin)
  member = access.member(tx.members, staff, id)
  give_role(staff, db, edit tx, id, role)
  company_upkeep.follow_account(edit db, edit tx, id)
  if is_admin(member) and role is not :admin { disable_invited_staff(staff, edit tx) }
}

// This is the only way to change a role, as main.stet claims.
pub fn give_role(staff: Staff, db: State, edit tx: Tx, id: Text, role: Role) {
  spec was_client = (old tx).members.get(id)?.role == Role.client.rank()
  claim if succeeds and db.is_valid() and was_client and role is not :client {
    every round_id: Int { db.answers.row((round_id, id)) is none }
      and every note_id: Text { db.notes.row((id, note_id)) is none }
  }

  access.check_may_become(db, access.member(tx.members, staff, id), role)
  members.set_role(edit tx, id, role.rank(), members.as_staff(staff), database)
}

// For someone who has left. They're signed out and can't sign in, and their rows stay.
export mutation set_disabled(
  staff: Staff,
  edit db: State,
  edit tx: Tx,
  id: Text,
  is_disabled: Bool,
) {
  if is_disabled {
    member = access.member(tx.members, staff, id)
    members.disable(edit tx, id, members.as_staff(staff), database)
    company_upkeep.follow_account(edit db, edit tx, id)
    if is_admin(member) and not member.disabled { disable_invited_staff(staff, edit tx) }
  } else {
    members.enable(edit tx, id, members.as_staff(staff), database)
  }
}

fn is_admin(member: Member) -> Bool { roles.with_rank(member.role) is :admin }

// Goes with any change that removes an admin, who could otherwise come back by a second address.
// It doesn't matter who sent an invitation, since they may have raised its role afterward.
fn disable_invited_staff(staff: Staff, edit tx: Tx, just_invited: Str? = none) {
  invitees = tx.members.list().items.filter(it => standing_of(it) is :invited)
  for invitee in invitees {
    if invitee.role >= Role.manager.rank() and invitee.id != just_invited {
      members.disable(edit tx, invitee.id, members.as_staff(staff), database)
    }
  }
}
