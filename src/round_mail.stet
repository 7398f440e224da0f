// The mail that asks clients to answer, when a round opens and when a manager reminds them.
import error
import json { Json }
import smtp
import zone
import server/backend { Staff, Tx }
import server/jobs
import server/mail
import ./access
import ./account_mail
import ./mail_settings { Mailer }
import ./state { database, State }

data Ask { round_id: Int, client_id: Text, is_reminder: Bool }

Ask is Json { is_saved = true }

data Asks {}

Asks is jobs.Queue {
  name = "asks"
  Value = Ask
}

// Returns how many mails it queued. Someone who hasn't accepted their invitation gets none, since
// they couldn't sign in to answer.
pub fn ask_those_yet_to_answer(
  db: State,
  edit tx: Tx,
  manager: Staff,
  round_id: Int,
  is_reminder: Bool,
) -> Int {
  recipients = access.yet_to_answer(db, manager, tx.members, round_id)
    .filter(id => tx.members.get(id)?.invited == false)
  for client_id in recipients {
    Asks {}.add(edit tx, "{round_id}", Ask { round_id, client_id, is_reminder })
  }

  recipients.size
}

// Runs until the server stops. `account_mail.send_links` logs what's wrong with the settings.
pub fn send_queued() {
  (mailer, site_url) = account_mail.read_settings() catch _ { return }
  Asks {}.run_calls(database, :one_peer, job => send(mailer, site_url, job.value))
}

// A mail may have waited for the relay, so this first checks that it's still wanted.
fn send(mailer: Mailer, site_url: Href, ask: Ask) {
  round = database.state().rounds.get(ask.round_id) else return
  member = database.members().get(ask.client_id) else return
  if not round.is_open(Clock.now()) { return }
  if not access.is_awaited(database.state(), member, ask.round_id) { return }

  address = smtp.Address.parse_international(member.name)
    else fail jobs.give_up(error.other("a client's address can't be mailed"))
  message = smtp.Mail {
    sender: smtp.Mailbox { name: "", address: mailer.sender },
    to: [smtp.Mailbox { name: "", address }],
    subject: if ask.is_reminder { "A reminder: how are we doing?" } else { "How are we doing?" },
    text: """
      How likely are you to recommend us? It's one question, and takes under a minute:

      {site_url}

      You can answer for {round.name} until {zone.format("%B %-d, %Y, at %H:%M", round.closes_at)} UTC.

      """,
  }

  with mail.Transport = mailer.relay { jobs.require_sent(mail.try_send("", message)) }
}
