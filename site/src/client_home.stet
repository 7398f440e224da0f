// All that a client sees, which is the open round's question and their own history.
import locale
import ../../src/answers
import ./answer_form { OpenQuestion }
import ./history { History }

pub view ClientHome(name: Str) {
  live loaded = Server.answers.mine()

  <title>"Your feedback"</title>
  <h1>"Hello, {name}"</h1>

  entries = @loaded else return

  match entries.last() {
    some(latest) if latest.round.is_open => <OpenQuestion entry={latest} key={latest.round.id}/>
    some(latest) => <p class="alert">
      "{latest.round.name} closed on {locale.moment_date(latest.round.closes_at)}, so there's nothing to answer right now."
    </p>
    none => <p class="alert">"There's nothing to answer yet."</p>
  }
  <History title="Your answers" entries={entries}/>
}
