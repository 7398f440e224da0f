// Changing a role, disabling an account, and what follows when either removes an admin.
part of people

export mutation set_role(staff: Staff, edit db: State, edit tx: Tx, id: Text, role: Role) {
  roles.check_at_least(staff.role, :admin)
  member = access.member(tx.members, staff, id)
  give_role(staff, db, edit tx, id, role)
  company_upkeep.follow_account(edit db, edit tx, id)
  disable_invitees_if_admin_left(staff, edit tx, was: member)
}

// This is the only way to change a role, as main.stet claims.
pub fn give_role(staff: Staff, db: State, edit tx: Tx, id: Text, role: Role) {
  spec was_client = (old tx).members.get(id)?.role == Role.client.rank()
  claim if succeeds and db.is_valid() and was_client and role is not :client {
    every round_id: Int { db.answers.row((round_id, id)) is none }
      and every note_id: Text { db.notes.row((id, note_id)) is none }
  }

  access.check_may_become(db, access.member(tx.members, staff, id), role)
  members.set_role(edit tx, id, role.rank(), members.as_staff(staff), database)
}

// For someone who has left. They're signed out and can't sign in, and their rows stay.
export mutation set_disabled(
  staff: Staff,
  edit db: State,
  edit tx: Tx,
  id: Text,
  is_disabled: Bool,
) {
  if is_disabled {
    member = access.member(tx.members, staff, id)
    members.disable(edit tx, id, members.as_staff(staff), database)
    company_upkeep.follow_account(edit db, edit tx, id)
    disable_invitees_if_admin_left(staff, edit tx, was: member)
  } else {
    members.enable(edit tx, id, members.as_staff(staff), database)
  }
}

// Goes with each change that could remove an admin, and takes the account as it `was`. If one was
// removed, it disables each manager and admin who hasn't accepted, since the admin could otherwise
// come back by a second address. It doesn't matter who sent an invitation, since they may have
// raised its role afterward.
fn disable_invitees_if_admin_left(
  staff: Staff,
  edit tx: Tx,
  was: Member,
  just_invited: Str? = none,
) {
  if not has_admin_left(was, tx.members.get(was.id)) { return }
  invitees = tx.members.list().items.filter(it => standing_of(it) is :invited)
  for invitee in invitees {
    if invitee.role >= Role.manager.rank() and invitee.id != just_invited {
      members.disable(edit tx, invitee.id, members.as_staff(staff), database)
    }
  }
}

// An admin leaves by being withdrawn, given another role or disabled.
fn has_admin_left(before: Member, after: Member?) -> Bool {
  if not is_admin(before) { return false }
  now = after else return true
  not is_admin(now) or (now.disabled and not before.disabled)
}

fn is_admin(member: Member) -> Bool { roles.with_rank(member.role) is :admin }
