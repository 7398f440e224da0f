// Proves that a client learns nothing of anyone else's answers, of the managers' notes, of the
// companies or of the calls that are put off. Nothing calls this code.
import calls { CallError, Edit }
import error
import server/backend { Now, Tx, User }
import server/private_rows { Private }
import ./account { Me }
import ./answers { Answer, Entry }
import ./state { State }

// Every export that takes the State and that a client may call. Add a case for each new one.
pub type Call = me | mine | give(round_id: Int, change: Edit<Answer?>)

type Reply =
  | account(Me)
  | history(List<Entry>)
  | saved(Answer?)
  | refused(CallError)
  | failed(error.Error)

fn reply_to(take db: State, take tx: Tx, user: User, now: Now, call: Call) -> Reply {
  {
    match call {
      :me => Reply.account(account.me(user, db))
      :mine => :history(answers.mine(user, db, now))
      // allow(lost-edit): each of the two runs has its own copy, and only the reply matters.
      :give(round_id, change) => :saved(answers.give(user, edit db, edit tx, round_id, change))
    }
  } catch refusal {
    match refusal {
      CallError(why) => :refused(why)
      error.Error(why) => :failed(why)
    }
  }
}

pub type Secret =
  | answer(round_id: Int, client_id: Text, row: Private<state.Answer>)
  | note(client_id: Text, id: Text, row: Private<state.Note>)
  | company(id: Text, row: state.Company)
  | put_off(client_id: Text, row: state.PutOff)

// Adding or changing a secret makes no difference to any reply or refusal.
pub fn secret_changes_no_reply(
  edit db: State,
  tx: Tx,
  user: User,
  now: Now,
  call: Call,
  secret: Secret,
) -> ProofOnly<Bool> fails nothing {
  claim result

  before = reply_to(copy db, copy tx, user, now, call)
  match secret {
    :answer(_, client_id, _) if client_id == user.id => return proof_only(true)
    :answer(round_id, client_id, row) => db.answers.put((round_id, client_id), row)
    :note(client_id, id, row) => db.notes.put((client_id, id), row)
    :company(id, row) => db.companies.put(id, row)
    :put_off(client_id, row) => db.put_offs.put(client_id, row)
  }

  after = reply_to(copy db, copy tx, user, now, call)
  proof_only(identical(before, after))
}
