// What a manager sees first.
import extra/text_order
import server/backend { Now, Request, Staff }
import server/members { Member }
import ../share/explanation { Move }
import ../share/score { group_of, Rating }
import ./access
import ./clients { Client }
import ./companies { AccountManager }
import ./comparison { Comparison }
import ./results { Summary }
import ./roles { Role }
import ./rounds { Round }
import ./state { database, State }

// A client who is worth a call. They're judged on `round`, and `move` is from the one just before
// it. `is_noted` says that a manager has written a note about them since they last saved their
// answer in it, or if they were silent, since it opened. `is_mine` says that whoever is asking is
// their account manager. `may_put_off` is false just for a critic in the open round, who always
// stays on the list.
pub data FollowUp {
  client: Client,
  round: Round,
  move: Move,
  is_noted: Bool,
  account_manager: AccountManager?,
  is_mine: Bool,
  may_put_off: Bool,
}

// A call that would otherwise be on the list. `manager_name` says who put it off.
pub data PutOffCall { follow_up: FollowUp, manager_name: Text, until: Moment }

data Calls { follow_ups: List<FollowUp>, put_off: List<PutOffCall> }

// `waiting_count` is how many current clients haven't answered the latest round.
pub data Overview {
  summaries: List<Summary>,
  waiting_count: Int,
  compared: Comparison?,
  follow_ups: List<FollowUp>,
  put_off: List<PutOffCall>,
}

export query show(manager: Staff, request: Request, now: Now) -> Overview {
  accounts = database.members()
  database.read(request, db => {
    summaries = results.summaries(manager, db, now)
    compared = comparison.between(manager, db, now, none, none)
    waiting = summaries.last().map(it => access.yet_to_answer(db, manager, accounts, it.round.id))
    Calls { follow_ups, put_off } =
      calls_among(db, manager, now, access.everyone(db, manager, accounts))
    Overview { summaries, waiting_count: waiting?.size else 0, compared, follow_ups, put_off }
  })
}

// Those with a note come last. In each half the lowest rating is first, and the silent are last.
fn calls_among(db: State, manager: Staff, now: Moment, everyone: [Member]) -> Calls {
  require manager.role >= Role.manager.rank()

  claim if every member in everyone { db.profiles.row(member.id) is not none } { succeeds }

  // A current client who is a critic in the open round is always listed.
  claim every member in everyone {
    if succeeds
        and member.role == 0
        and not member.disabled
        and is_open_critic(db, now, member.id) {
      any listed in result.follow_ups { listed.client.id == member.id }
    }
  }

  // So is a critic in the newest round, unless their call was put off after it had closed.
  claim every member in everyone {
    if succeeds
        and member.role == 0
        and not member.disabled
        and is_critic_since_put_off(db, member.id) {
      any listed in result.follow_ups { listed.client.id == member.id }
    }
  }

  // Only current clients are listed.
  claim if succeeds {
    every listed in result.follow_ups {
      any member in everyone {
        member.id == listed.client.id and member.role <= 0 and not member.disabled
      }
    }
  }

  // Nobody is listed while their call is put off, unless they're a critic in an open round.
  claim if succeeds {
    every listed in result.follow_ups { may_be_listed(db, now, listed) }
  }

  // Each call under "Put off" has the time that was saved, and isn't over yet.
  claim if succeeds {
    every call in result.put_off { is_as_saved(db, now, call) }
  }

  // Putting off never loses a call. Whoever is worth one is in one list or the other.
  claim every member in everyone {
    if succeeds
        and follow_up_for(db, manager, rounds.oldest_first(db, now), member) returns some(_) {
      is_in_either(result.follow_ups, result.put_off, member.id)
    }
  }

  all_rounds = rounds.oldest_first(db, now)
  var due = List<FollowUp>(), put_off = List<PutOffCall>()
  for at, member in everyone {
    invariant every listed in due { may_be_listed(db, now, listed) }
    invariant every call in put_off { is_as_saved(db, now, call) }
    invariant every done in everyone[..at] {
      if done.role == 0 and not done.disabled and is_open_critic(db, now, done.id) {
        any listed in due { listed.client.id == done.id }
      }
    }

    invariant every done in everyone[..at] {
      if done.role == 0 and not done.disabled and is_critic_since_put_off(db, done.id) {
        any listed in due { listed.client.id == done.id }
      }
    }

    invariant every done in everyone[..at] {
      if follow_up_for(db, manager, all_rounds, done) returns some(_) {
        is_in_either(due, put_off, done.id)
      }
    }

    follow_up = follow_up_for(db, manager, all_rounds, member) else continue
    if follow_up.may_put_off
        and access.running_put_off(db, manager, now, member.id) is some(saved) {
      manager_name =
        db.profiles.get(saved.manager_id)?.name else panic("every account has a profile")
      put_off.push(PutOffCall { follow_up, manager_name, until: saved.until })
    } else {
      due.push(follow_up)
    }
  }

  due.sort_by(it => (it.is_noted, rank(it.move.after), text_order.sort_key(it.client.name)))
  Calls { follow_ups: due, put_off: soonest_first(put_off) }
}

fn soonest_first(put_off: [PutOffCall]) -> List<PutOffCall> {
  put_off.sorted_by(it => (it.until, text_order.sort_key(it.follow_up.client.name)))
}

// It's none unless they're worth a call, and takes no account of whether that's been put off.
pub fn follow_up_for(db: State, manager: Staff, all_rounds: [Round], member: Member) -> FollowUp? {
  claim if succeeds
      and manager.role >= Role.manager.rank()
      and all_rounds.last() is some(newest)
      and access.is_current_client(member)
      and is_critic_in(db, newest.id, member.id) {
    result is some(found) and found.client.id == member.id and found.may_put_off != newest.is_open
  }

  claim if succeeds and result is some(found) {
    found.client.id == member.id
      and (found.may_put_off
        or (is_critic_in(db, found.round.id, member.id)
          and any round in all_rounds { round.id == found.round.id and round.is_open }))
  }

  // An answer is marked as dealt with just if there's a note that came after it.
  claim if succeeds
      and manager.role >= Role.manager.rank()
      and result is some(found)
      and access.saved_answer(db, found.round.id, member.id) is some(judged) {
    found.is_noted == any note_id: Text {
      access.saved_note(db, member.id, note_id) is some(note) and judged.given_at < note.written_at
    }
  }

  if not access.is_current_client(member) { return none }
  id = member.id
  at = try all_rounds.find_last_where(it => not it.is_open or db.answers.has((it.id, id)))
  round = all_rounds[at]
  answer = access.answer_by(db, manager, round.id, id)
  move = Move {
    before: if at > 0 {
      access.answer_by(db, manager, all_rounds[at - 1].id, id)?.rating
    } else {
      none
    },
    after: answer?.rating,
  }

  if not is_worth_a_call(move) { return none }
  is_noted = access.notes_about(db, manager, id).any(((_, note)) => match answer {
    some(given) => note.written_at > given.given_at
    none => note.written_at >= round.opened_at
  })

  account_manager = db.manager_id_of(id).map(it => companies.account_manager(db, it))
  is_mine = account_manager?.id == manager.id
  FollowUp {
    client: clients.named(db, manager, id),
    round,
    move,
    is_noted,
    account_manager,
    is_mine,
    may_put_off: not (round.is_open and move.after.map(group_of) is some(:critic)),
  }
}

fn is_worth_a_call(move: Move) -> Bool {
  rating = move.after else return move.before is not none
  group_of(rating) is :critic or move.effect() < 0
}

// Silence follows every rating.
fn rank(answer: Rating?) -> Int {
  if answer is some(rating) { rating } else { 11 }
}

// ## What the claims mean

// Only the newest round can be open.
spec fn is_open_critic(db: State, now: Moment, client_id: Text) -> Bool {
  any id: Int {
    db.rounds.row(id) is some(round)
      and not round.is_closed
      and now < round.closes_at
      and is_critic_in(db, id, client_id)
      and every newer: Int { newer <= id or db.rounds.row(newer) is none }
  }
}

spec fn is_critic_since_put_off(db: State, client_id: Text) -> Bool {
  any id: Int {
    db.rounds.row(id) is some(round)
      and is_critic_in(db, id, client_id)
      and (every newer: Int { newer <= id or db.rounds.row(newer) is none })
      and if db.put_offs.row(client_id) is some(put_off) {
        put_off.made_at is some(made_at) and made_at < round.closes_at
      }
  }
}

spec fn is_critic_in(db: State, round_id: Int, client_id: Text) -> Bool {
  access.saved_answer(db, round_id, client_id)?.rating is some(0..=6)
}

spec fn may_be_listed(db: State, now: Moment, listed: FollowUp) -> Bool {
  not db.is_put_off(now, listed.client.id)
    or (db.rounds.row(listed.round.id)?.is_open(now) == true
      and is_critic_in(db, listed.round.id, listed.client.id))
}

spec fn is_as_saved(db: State, now: Moment, call: PutOffCall) -> Bool {
  db.put_offs.row(call.follow_up.client.id)?.until == call.until
    and db.is_put_off(now, call.follow_up.client.id)
}

spec fn is_in_either(due: [FollowUp], put_off: [PutOffCall], client_id: Text) -> Bool {
  (any listed in due { listed.client.id == client_id })
    or (any call in put_off { call.follow_up.client.id == client_id })
}
