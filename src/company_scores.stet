// What managers see of each company's answers.
import server/backend { Now, Request, Staff }
import ../share/score { Rating, Tally }
import ./access
import ./clients { Roster }
import ./companies { Company }
import ./results { Summary }
import ./rounds { Round }
import ./state { database }

// `client_count` is of its current clients, and `tally` is of the last closed round.
pub data Scored { company: Company, client_count: Int, tally: Tally }

pub data Scores { last_closed: Round?, companies: List<Scored> }

export query latest(manager: Staff, request: Request, now: Now) -> Scores {
  accounts = database.members()
  database.read(request, db => {
    var client_counts = Map<Text, Int>()
    for member in access.everyone(db, manager, accounts).filter(access.is_current_client) {
      company_id = db.company_id_of(member.id) else continue
      client_counts.get_or_insert(company_id, 0) += 1
    }

    var ratings = Map<Text, List<Rating>>()
    last_closed = rounds.oldest_first(db, now).last_where(round => not round.is_open)
    if last_closed is some(round) {
      for client_id, rating in access.ratings_in(db, manager, round.id) {
        company_id = db.company_id_of(client_id) else continue
        ratings.get_or_insert(company_id, []).push(rating)
      }
    }

    scored = companies.list(manager, db).map(company => Scored {
      company,
      client_count: client_counts.get(company.id) else 0,
      tally: if ratings.get(company.id) is some(given) { Tally.of(given) } else { Tally {} },
    })

    Scores { last_closed, companies: scored }
  })
}

// `summaries` has every closed round, with the oldest first.
pub data CompanyRecord { company: Company, roster: Roster, summaries: List<Summary> }

export query of_company(manager: Staff, request: Request, now: Now, id: Text) -> CompanyRecord {
  accounts = database.members()
  database.read(request, db => {
    company = companies.with_id(db, manager, id)
    person_ids = db.people_at(company.name)
    closed = rounds.oldest_first(db, now).filter(round => not round.is_open)
    summaries = closed.map(round => {
      ratings = person_ids.filter_map(it => access.answer_by(db, manager, round.id, it)?.rating)
      Summary { round, tally: Tally.of(ratings) }
    })

    roster = clients.roster_among(db, manager, now, person_ids.filter_map(it => accounts.get(it)))
    CompanyRecord { company, roster, summaries }
  })
}
