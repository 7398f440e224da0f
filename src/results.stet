// What managers see of a round's answers.
import fields
import server/backend { Now, Request, Staff }
import ../share/score { Group, group_of, Rating, Tally }
import ./access
import ./clients { Client }
import ./rounds { Round }
import ./state { database, State }

pub data Summary { round: Round, tally: Tally }

// Gives the oldest round first.
export query summaries(manager: Staff, db: State, now: Now) -> List<Summary> {
  rounds.oldest_first(db, now).map(round => Summary {
    round,
    tally: Tally.of(access.ratings_in(db, manager, round.id).values()),
  })
}

pub data Response { client: Client, rating: Rating, group: Group, comment: Text }

pub Response is fields.Fields

// `waiting` has the clients who could still answer, so it's empty once the round has closed.
pub data Results { summary: Summary, responses: List<Response>, waiting: List<Client> }

export query of_round(manager: Staff, request: Request, now: Now, id: Int) -> Results {
  accounts = database.members()
  database.read(request, db => {
    round = rounds.with_id(db, now, id)
    responses = responses_to(db, manager, id)
    waiting = if round.is_open { access.yet_to_answer(db, manager, accounts, id) } else { [] }
    Results {
      summary: Summary { round, tally: Tally.of(responses.map(response => response.rating)) },
      responses,
      waiting: waiting.map(client_id => clients.named(db, manager, client_id)),
    }
  })
}

pub fn responses_to(db: State, manager: Staff, round_id: Int) -> List<Response> {
  claim if db.is_valid() { succeeds }

  // It lists each client who answered once, with what they said.
  claim if succeeds { result.all_distinct(response => response.client.id) }
  claim if succeeds {
    every response in result {
      access.saved_answer(db, round_id, response.client.id) is some(saved)
        and (response.rating, response.comment) == (saved.rating, saved.comment)
    }
  }

  claim if succeeds {
    every id: Text {
      access.saved_answer(db, round_id, id) is none
        or any response in result { response.client.id == id }
    }
  }

  answers = access.answers_in(db, manager, round_id)
  var responses = List<Response>()
  for client_id, answer in answers {
    invariant responses.all_distinct(response => response.client.id)
    invariant every response in responses { not _rest.has(response.client.id) }

    responses.push(Response {
      client: clients.named(db, manager, client_id),
      rating: answer.rating,
      group: group_of(answer.rating),
      comment: answer.comment,
    })
  }

  responses
}
