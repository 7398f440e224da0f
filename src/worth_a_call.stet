// Who is worth a call. Each entry in that list, or under "Put off", is a follow-up.
import extra/text_order
import server/backend { Staff }
import server/members { Member }
import ../share/explanation { Move }
import ../share/score { group_of, Rating }
import ./access
import ./clients { Client }
import ./companies { AccountManager }
import ./roles { Role }
import ./rounds { Round }
import ./state { State }

// The client is judged on `round`, and `move` is from the one just before it. `is_noted` says that
// a manager has written a note about them since they last saved their answer in it, or if they were
// silent, since it opened. `is_mine` says that whoever is asking is their account manager.
// `may_put_off` is false just for a critic in the open round, who always stays on the list.
pub data FollowUp {
  client: Client,
  round: Round,
  move: Move,
  is_noted: Bool,
  account_manager: AccountManager?,
  is_mine: Bool,
  may_put_off: Bool,
}

// One that would otherwise be on the list. `manager_name` says who put it off.
pub data PutOffFollowUp { follow_up: FollowUp, manager_name: Text, until: Moment }

pub data FollowUps { follow_ups: List<FollowUp>, put_off: List<PutOffFollowUp> }

// Finds each client in `everyone` who is worth a call. Their follow-up goes in `put_off` while it's
// put off, unless they're a critic in the open round, and otherwise in `follow_ups`, which is the
// list. Both are in the order that the page shows.
pub fn follow_ups_among(db: State, manager: Staff, now: Moment, everyone: [Member]) -> FollowUps {
  require manager.role >= Role.manager.rank()

  claim if every member in everyone { db.profiles.row(member.id) is not none } { succeeds }

  // A current client who is a critic in the open round is always on the list.
  claim every member in everyone {
    if succeeds and is_current(member) and is_critic_in_open_round(db, now, member.id) {
      has_follow_up(result.follow_ups, member.id)
    }
  }

  // So is a critic in the newest round, unless their call was put off after it had closed.
  claim every member in everyone {
    if succeeds and is_current(member) and is_critic_with_no_later_put_off(db, member.id) {
      has_follow_up(result.follow_ups, member.id)
    }
  }

  // Only current clients are on the list.
  claim if succeeds {
    every follow_up in result.follow_ups {
      any member in everyone { member.id == follow_up.client.id and is_current(member) }
    }
  }

  // Nobody is on it while their call is put off, unless they're a critic in an open round.
  claim if succeeds {
    every follow_up in result.follow_ups { may_be_on_list(db, now, follow_up) }
  }

  // Each under "Put off" has the time that was saved, and its putting off hasn't ended.
  claim if succeeds {
    every it in result.put_off { is_as_saved(db, now, it) }
  }

  // Putting off never loses a follow-up. Whoever is worth a call is in one list or the other.
  claim every member in everyone {
    if succeeds
        and follow_up_for(db, manager, rounds.oldest_first(db, now), member) returns some(_) {
      is_in_either(result.follow_ups, result.put_off, member.id)
    }
  }

  all_rounds = rounds.oldest_first(db, now)
  var follow_ups = List<FollowUp>(), put_off = List<PutOffFollowUp>()
  for at, member in everyone {
    invariant every it in follow_ups { may_be_on_list(db, now, it) }
    invariant every it in put_off { is_as_saved(db, now, it) }
    invariant every done in everyone[..at] {
      if is_current(done) and is_critic_in_open_round(db, now, done.id) {
        has_follow_up(follow_ups, done.id)
      }
    }

    invariant every done in everyone[..at] {
      if is_current(done) and is_critic_with_no_later_put_off(db, done.id) {
        has_follow_up(follow_ups, done.id)
      }
    }

    invariant every done in everyone[..at] {
      if follow_up_for(db, manager, all_rounds, done) returns some(_) {
        is_in_either(follow_ups, put_off, done.id)
      }
    }

    follow_up = follow_up_for(db, manager, all_rounds, member) else continue
    if follow_up.may_put_off
        and access.running_put_off(db, manager, now, member.id) is some(saved) {
      manager_name =
        db.profiles.get(saved.manager_id)?.name else panic("every account has a profile")
      put_off.push(PutOffFollowUp { follow_up, manager_name, until: saved.until })
    } else {
      follow_ups.push(follow_up)
    }
  }

  // The noted come last, and in each half the lowest rating is first.
  follow_ups.sort_by(
    it => (it.is_noted, silence_last(it.move.after), text_order.sort_key(it.client.name))
  )
  FollowUps { follow_ups, put_off: soonest_first(put_off) }
}

// A key for sorting, in which silence follows every rating.
fn silence_last(answer: Rating?) -> Int {
  if answer is some(rating) { rating } else { 11 }
}

fn soonest_first(put_off: [PutOffFollowUp]) -> List<PutOffFollowUp> {
  put_off.sorted_by(it => (it.until, text_order.sort_key(it.follow_up.client.name)))
}

// It's none unless they're worth a call, and takes no account of whether that's been put off.
pub fn follow_up_for(db: State, manager: Staff, all_rounds: [Round], member: Member) -> FollowUp? {
  claim if succeeds
      and manager.role >= Role.manager.rank()
      and all_rounds.last() is some(newest)
      and access.is_current_client(member)
      and is_critic_in(db, newest.id, member.id) {
    result is some(found) and found.client.id == member.id and found.may_put_off != newest.is_open
  }

  claim if succeeds and result is some(found) {
    found.client.id == member.id
      and (found.may_put_off
        or (is_critic_in(db, found.round.id, member.id)
          and any round in all_rounds { round.id == found.round.id and round.is_open }))
  }

  // An answer is marked as dealt with just if there's a note that came after it.
  claim if succeeds
      and manager.role >= Role.manager.rank()
      and result is some(found)
      and access.saved_answer(db, found.round.id, member.id) is some(judged) {
    found.is_noted == any note_id: Text {
      access.saved_note(db, member.id, note_id) is some(note) and judged.given_at < note.written_at
    }
  }

  if not access.is_current_client(member) { return none }
  id = member.id
  at = try all_rounds.find_last_where(it => not it.is_open or db.answers.has((it.id, id)))
  round = all_rounds[at]
  answer = access.answer_by(db, manager, round.id, id)
  move = Move {
    before: if at > 0 {
      access.answer_by(db, manager, all_rounds[at - 1].id, id)?.rating
    } else {
      none
    },
    after: answer?.rating,
  }

  if not is_worth_a_call(move) { return none }
  is_noted = access.notes_about(db, manager, id).any(((_, note)) => match answer {
    some(given) => note.written_at > given.given_at
    none => note.written_at >= round.opened_at
  })

  account_manager = db.manager_id_of(id).map(it => companies.account_manager(db, it))
  is_mine = account_manager?.id == manager.id
  FollowUp {
    client: clients.named(db, manager, id),
    round,
    move,
    is_noted,
    account_manager,
    is_mine,
    may_put_off: not (round.is_open and move.after.map(group_of) is some(:critic)),
  }
}

fn is_worth_a_call(move: Move) -> Bool {
  rating = move.after else return move.before is not none
  group_of(rating) is :critic or move.effect() < 0
}

// ## What the claims mean

// A current client. It's written apart from `access.is_current_client`, which the code goes by.
spec fn is_current(member: Member) -> Bool {
  member.role <= Role.client.rank() and not member.disabled
}

// Only the newest round can be open.
spec fn is_critic_in_open_round(db: State, now: Moment, client_id: Text) -> Bool {
  any id: Int {
    db.rounds.row(id) is some(round)
      and not round.is_closed
      and now < round.closes_at
      and is_critic_in(db, id, client_id)
      and is_newest_round(db, id)
  }
}

// A critic in the newest round, whose call was either never put off, or only before it closed.
spec fn is_critic_with_no_later_put_off(db: State, client_id: Text) -> Bool {
  any id: Int {
    db.rounds.row(id) is some(round)
      and is_critic_in(db, id, client_id)
      and is_newest_round(db, id)
      and if db.put_offs.row(client_id) is some(put_off) {
        put_off.made_at is some(made_at) and made_at < round.closes_at
      }
  }
}

spec fn is_newest_round(db: State, id: Int) -> Bool {
  every newer: Int { newer <= id or db.rounds.row(newer) is none }
}

spec fn is_critic_in(db: State, round_id: Int, client_id: Text) -> Bool {
  access.saved_answer(db, round_id, client_id)?.rating is some(0..=6)
}

spec fn may_be_on_list(db: State, now: Moment, follow_up: FollowUp) -> Bool {
  not db.is_put_off(now, follow_up.client.id)
    or (db.rounds.row(follow_up.round.id)?.is_open(now) == true
      and is_critic_in(db, follow_up.round.id, follow_up.client.id))
}

spec fn is_as_saved(db: State, now: Moment, put_off: PutOffFollowUp) -> Bool {
  db.put_offs.row(put_off.follow_up.client.id)?.until == put_off.until
    and db.is_put_off(now, put_off.follow_up.client.id)
}

spec fn has_follow_up(follow_ups: [FollowUp], client_id: Text) -> Bool {
  any follow_up in follow_ups { follow_up.client.id == client_id }
}

spec fn is_in_either(follow_ups: [FollowUp], put_off: [PutOffFollowUp], client_id: Text) -> Bool {
  has_follow_up(follow_ups, client_id) or any it in put_off { it.follow_up.client.id == client_id }
}
