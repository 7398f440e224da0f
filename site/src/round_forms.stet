// The dialogs that open a round and edit one.
import editing { Draft }
import icons { Icon }
import locale
import router
import time
import widgets/dialog
import ../../src/rounds { Plan, Round }
import ./layout { Field }

// This stays on the screen when it isn't offered. Otherwise the dialog would go as soon as its
// round had opened, before it could lead there.
pub view OpenRoundButton(is_offered: Bool) {
  var is_asking = false

  if is_offered {
    <button class="primary" on.click={@is_asking = true}>
      <Icon name={icons.plus}/>"Open a round"
    </button>
  }
  if @is_asking { <NewRoundDialog on.close={@is_asking = false}/> }
}

view NewRoundDialog(on.close) {
  var today = locale.local_date(Clock.now()) else time.date(Clock.now())

  <dialog.Dialog aria-label="New round" on.close={on.close()}>
    // allow(unchecked-edit): The fields start from suggestions, and replace nothing that's saved.
    <form
      on.submit={
        id = await Server.rounds.open(form)
        router.push("/rounds/{id}")
      }
    >
      <h2>"New round"</h2>
      <p class="muted">
        "Your clients will get an email. They can answer, and change their answer, until the round closes."
      </p>
      <Field label="Name" name="name" value="Q{(@today.month + 2) / 3} {@today.year}" required/>
      <Field
        label="Closing time"
        name="closes_at"
        type="datetime-local"
        value="{@today.plus_days(14) else @today}T17:00"
        required
      />
      <footer>
        <button type="button" on.click={on.close()}>"Cancel"</button>
        <button class="primary">"Open the round"</button>
      </footer>
    </form>
  </dialog.Dialog>
}

pub view EditRoundDialog(round: Round, on.close) {
  var draft = Draft.of(Plan { name: round.name, closes_at: round.closes_at })

  <dialog.Dialog aria-label="Edit the round" on.close={on.close()}>
    <form
      edits={edit @draft}
      key={round.id}
      on.submit={
        await Server.rounds.change(round.id, form)
        on.close()
      }
    >
      <h2>"Edit the round"</h2>
      <Field label="Name" value={edit @draft.name} required/>
      if round.is_open {
        <Field label="Closing time" type="datetime-local" value={edit @draft.closes_at} required/>
      }
      <footer>
        <button type="button" on.click={on.close()}>"Cancel"</button>
        <button class="primary">"Save"</button>
      </footer>
    </form>
  </dialog.Dialog>
}
