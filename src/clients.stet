// What managers see of each client.
import fields
import server/backend { Now, Request, Staff }
import server/members { Member }
import ../share/score { Rating }
import ./access
import ./answers { Entry }
import ./people { Person, Standing }
import ./roles
import ./rounds { Round }
import ./state { database, State }

pub data Client { key id: Text, name: Text, company: Text }

pub Client is fields.Fields

pub fn named(db: State, manager: Staff, id: Str) -> Client {
  profile = access.profile(db, manager, id)
  Client { id, name: profile.name, company: db.spelling_of(profile.company) }
}

// How many rounds the list shows for each client.
const recent_count = 6

// `ratings` has one for each of the Roster's rounds.
pub data Listed { client: Client, standing: Standing, ratings: List<Rating?> }

pub data Roster { rounds: List<Round>, clients: List<Listed> }

export query list(manager: Staff, request: Request, now: Now) -> Roster {
  accounts = database.members()
  database.read(
    request,
    db => roster_among(db, manager, now, access.everyone(db, manager, accounts)),
  )
}

pub fn roster_among(db: State, manager: Staff, now: Moment, everyone: [Member]) -> Roster {
  all_rounds = rounds.oldest_first(db, now)
  recent = all_rounds[max(0, all_rounds.size - recent_count)..]
  members = everyone.filter(it => roles.with_rank(it.role) is :client)
  clients = members.map(member => Listed {
    client: named(db, manager, member.id),
    standing: people.standing_of(member),
    ratings: recent.map(round => access.answer_by(db, manager, round.id, member.id)?.rating),
  })

  Roster { rounds: recent, clients }
}

// `entries` has every round, with the oldest first.
pub data ClientRecord { person: Person, entries: List<Entry> }

export query one(manager: Staff, request: Request, now: Now, id: Text) -> ClientRecord {
  member = access.member(database.members(), manager, id)
  database.read(request, db => ClientRecord {
    person: people.shown(db, manager, member),
    entries: rounds.oldest_first(db, now).map(round => Entry {
      round,
      answer: access.answer_by(db, manager, round.id, id).map(answers.shown),
    }),
  })
}
