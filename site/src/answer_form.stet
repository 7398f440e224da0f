// Where a client answers the open round.
import editing { Draft }
import icons { Icon }
import locale
import ../../src/answers { Answer, Entry }

pub view OpenQuestion(entry: Entry) {
  var is_changing = false

  <section class="card stack question">
    <p class="row">
      <span class="badge primary">{entry.round.name}</span>
      <small class="muted">"Open until {locale.date_time(entry.round.closes_at)}"</small>
    </p>
    if entry.answer is some(answer) and not @is_changing {
      <h2>
        <Icon name={icons.circle_check} class="success"/>
        "Thank you. You gave us {answer.rating} out of 10."
      </h2>
      if not answer.comment.is_blank() { <blockquote>{answer.comment}</blockquote> }
      <div class="row">
        <button on.click={@is_changing = true}>"Change my answer"</button>
        <small class="muted">"It becomes final when the round closes."</small>
      </div>
    } else {
      // Once they've begun, the form stays even if an answer arrives from another device.
      <AnswerForm entry={entry} on.begin={@is_changing = true} on.close={@is_changing = false}/>
    }
  </section>
}

view AnswerForm(entry: Entry, on.begin, on.close) {
  var draft = Draft.of(entry.answer)

  <form
    edits={edit @draft}
    key={entry.round.id}
    on.input={on.begin()}
    on.submit={
      await Server.answers.give(entry.round.id, form)
      on.close()
    }
  >
    <fieldset>
      <legend>"How likely are you to recommend us to a friend or colleague?"</legend>
      // The groups aren't shown here, since that would steer the answer.
      <div class="scale">
        for rating in 0..=10 {
          <label>
            <input type="radio" value={rating} checked={edit @draft.rating}/>
            "{rating}"
          </label>
        }
      </div>
      <p class="row muted">
        <small>"0: not at all likely"</small><small class="end">"10: extremely likely"</small>
      </p>
    </fieldset>
    <div>
      <label>
        "What's the main reason? (optional)" <textarea rows="3" value={edit @draft.comment}/>
      </label>
    </div>
    <div class="row">
      <button class="primary">"Send my answer"</button>
      if entry.answer is not none {
        <button type="button" on.click={on.close()}>"Cancel"</button>
      }
      <small class="muted">
        "Our account managers will see your answer and your name. Other clients won't."
      </small>
    </div>
  </form>
}
