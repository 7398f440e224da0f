// What managers and admins do to other people's accounts. This file has the list of people and
// their details, and its parts have the rest. Each manager or admin can change the accounts of a
// lower rank, and admins can also demote or disable each other. Nobody can change their own, so an
// admin is always left.
//
// Nothing here sets a password or an address, since whoever can do that can sign in as anyone, and
// read what's private to them. People choose their own passwords, by a link that's mailed to them.
import calls { Edit }
import fields
import unicode
import server/backend { After, Request, Staff, Tx }
import server/members { Member, Members }
import server/password_reset
import ./access
import ./account_mail
import ./company_upkeep
import ./roles { Role }
import ./state { database, Profile, State }

// These are parts, and not modules, so that their exports stay under /_calls/people.
part people_invitations, people_roles

pub type UserName = state.UserName
pub type CompanyName = state.CompanyName

// If the role went to whoever joined first, a stranger could take over a new server. If no admin
// can sign in, a new ADMIN_EMAIL adds another, who can then disable the old ones.
pub fn add_first_admin() {
  members.add_admin_from_env_with(
    "ADMIN_EMAIL",
    "ADMIN_PASSWORD",
    database,
    Role.admin.rank(),
    (draft, admin) => {
      draft.state.profiles.insert(admin.id, Profile { name: "Admin" })
    },
  )
}

pub data Details { name: UserName, company: CompanyName }

pub Details is fields.Fields

fn details_of(db: State, staff: Staff, id: Str) -> Details {
  Profile { name, company } = access.profile(db, staff, id)
  Details { name, company: db.spelling_of(company) }
}

pub type Standing = active | invited | disabled

pub Standing is fields.Fields

pub fn standing_of(member: Member) -> Standing {
  if member.disabled { :disabled } else if member.invited { :invited } else { :active }
}

// `may_edit` is about their details, and `may_change` about their account.
pub data Person {
  key id: Text,
  details: Details,
  email: Text,
  role: Role,
  standing: Standing,
  may_edit: Bool,
  may_change: Bool,
}

pub Person is fields.Fields

pub fn shown(db: State, staff: Staff, member: Member) -> Person {
  Person {
    id: member.id,
    details: details_of(db, staff, member.id),
    email: member.name,
    role: roles.with_rank(member.role),
    standing: standing_of(member),
    may_edit: access.may_edit_details(staff, member),
    may_change: access.may_change_account(staff, member),
  }
}

export query list(staff: Staff, request: Request) -> List<Person> {
  accounts = database.members()
  database.read(request, db => {
    access.everyone(db, staff, accounts).map(member => shown(db, staff, member))
  })
}

export mutation change_details(
  staff: Staff,
  edit db: State,
  edit tx: Tx,
  id: Text,
  change: Edit<Details>,
) -> Details {
  claim db.has_same_results(old db)

  if not access.may_edit_details(staff, access.member(tx.members, staff, id)) {
    fail calls.forbidden("Only an admin can edit another manager's details.")
  }

  Details { name, company } = change.over(details_of(db, staff, id))
  company_upkeep.save_profile(edit db, edit tx, id, Profile { name, company })
  details_of(db, staff, id)
}
