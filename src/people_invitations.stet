// Inviting someone, inviting them again, and withdrawing an invitation.
part of people

// What inviting someone again would change. Each pair is the old value and the new, and
// `lost_company` names one that would cease to exist.
pub data InviteeChanges {
  person_id: Text,
  role: (Role, Role)? = none,
  name: (Text, Text)? = none,
  company: (Text, Text)? = none,
  lost_company: Text? = none,
}

// It's none if nothing would change, as for an address that `invite` would add or refuse.
export query changes_by_inviting(
  staff: Staff,
  request: Request,
  name: UserName,
  company: CompanyName,
  email: Text,
  role: Role,
) -> InviteeChanges? {
  accounts = database.members()
  member = try accounts.by_name(email)
  if standing_of(member) is not :invited or not access.may_change_account(staff, member) {
    return none
  }

  database.read(request, db => changes_to(db, accounts, member, Profile { name, company }, role))
}

fn changes_to(
  db: State,
  accounts: Members,
  invitee: Member,
  profile: Profile,
  role: Role,
) -> InviteeChanges? {
  // A change of role never passes for no change.
  claim if db.profiles.row(invitee.id) is not none and roles.with_rank(invitee.role) != role {
    result is some(found) and found.role == (roles.with_rank(invitee.role), role)
  }

  (was, old_role) = (try db.profiles.get(invitee.id), roles.with_rank(invitee.role))
  (left, joined) = (db.spelling_of(was.company), db.spelling_of(profile.company))
  var changes = InviteeChanges { person_id: invitee.id }
  if role != old_role { changes.role = (old_role, role) }
  if unicode.trim(profile.name) != unicode.trim(was.name) {
    changes.name = (was.name, profile.name)
  }

  if unicode.name_key(joined) != unicode.name_key(left) { changes.company = (left, joined) }

  // An invitee has no answers, so they only keep a company in being as its client.
  if (changes.company is not none or role is not :client)
      and db.company_named(left) is not none
      and not db.has_anyone_at(accounts, left, apart_from: invitee.id) {
    changes.lost_company = left
  }

  if changes == (InviteeChanges { person_id: invitee.id }) { none } else { changes }
}

// Adds a member, and mails them a link. Until they've used it, inviting them again sends a new one,
// and is refused if it would change them in any other way than was `agreed`.
// Checking the mail settings needs a port, which a transaction can't use. So this returns `After`,
// and Invitation's `save` is the transaction.
export mutation invite(
  _: Staff,
  name: UserName,
  company: CompanyName,
  email: Text,
  role: Role,
  agreed: InviteeChanges? = none,
) -> After<Invitation, ()> {
  account_mail.check_can_send()
  After(Invitation { profile: Profile { name, company }, email, role, agreed })
}

data Invitation { profile: Profile, email: Text, role: Role, agreed: InviteeChanges? }

Invitation is backend.Change {
  fn save(self, staff: Staff, edit db: State, edit tx: Tx) {
    if @role is not :client { roles.check_at_least(staff.role, :admin) }

    // For someone who has accepted, the library would only say that the address is taken.
    if tx.members.by_name(@email) is some(known) { access.check_may_become(db, known, @role) }

    // This queues the link, and adds an account if the address has none.
    member = password_reset.invite(edit tx, @email, members.as_staff(staff), database)
    was_already_invited = db.profiles.has(member.id)
    if was_already_invited {
      changes = changes_to(db, tx.members, member, @profile, @role)

      // With nothing to change, only the new link goes, and their details stay as first typed.
      if changes is none { return }
      if changes != @agreed {
        fail calls.invalid(
          "That invitation or its company has just changed, so nothing was sent. Press Invite again to see what it would change."
        )
      }
    }

    give_role(staff, db, edit tx, member.id, @role)
    disable_invitees_if_admin_left(staff, edit tx, was: member, just_invited: member.id)
    company_upkeep.save_profile(edit db, edit tx, member.id, @profile)
  }
}

// Takes only the id, since the page's copy of their name and role may be out of date.
export mutation send_new_link(_: Staff, id: Text) -> After<NewLink, ()> {
  account_mail.check_can_send()
  After(NewLink { id })
}

data NewLink { id: Text }

NewLink is backend.Change {
  fn save(self, staff: Staff, edit _db: State, edit tx: Tx) {
    member = access.member(tx.members, staff, @id)
    if standing_of(member) is not :invited {
      fail calls.invalid("They've already accepted their invitation, or have been disabled.")
    }

    _ = password_reset.invite(edit tx, member.name, members.as_staff(staff), database)
  }
}

// Removes someone who hasn't accepted, which ends their link and frees their address.
export mutation withdraw(staff: Staff, edit db: State, edit tx: Tx, id: Text) {
  member = access.member(tx.members, staff, id)
  members.withdraw_invitation(edit tx, id, members.as_staff(staff), database)
  disable_invitees_if_admin_left(staff, edit tx, was: member)
  if db.has_answered(id) { panic("nobody can answer before they've accepted") }
  company_upkeep.remove_profile(edit db, tx, id)
  _ = db.notes.remove_range(:under(id))
}
