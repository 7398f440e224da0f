// What a manager sees first.
import server/backend { Now, Request, Staff }
import ./access
import ./comparison { Comparison }
import ./results { Summary }
import ./state { database }
import ./worth_a_call { FollowUp, FollowUps, PutOffFollowUp }

// `waiting_count` is how many current clients haven't answered the latest round.
pub data Overview {
  summaries: List<Summary>,
  waiting_count: Int,
  compared: Comparison?,
  follow_ups: List<FollowUp>,
  put_off: List<PutOffFollowUp>,
}

export query show(manager: Staff, request: Request, now: Now) -> Overview {
  accounts = database.members()
  database.read(request, db => {
    summaries = results.summaries(manager, db, now)
    compared = comparison.between(manager, db, now, none, none)
    waiting = summaries.last().map(it => access.yet_to_answer(db, manager, accounts, it.round.id))
    FollowUps { follow_ups, put_off } =
      worth_a_call.follow_ups_among(db, manager, now, access.everyone(db, manager, accounts))
    Overview { summaries, waiting_count: waiting?.size else 0, compared, follow_ups, put_off }
  })
}
