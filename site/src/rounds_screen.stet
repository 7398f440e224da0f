import ../../src/account
import ../../src/rounds
import ./layout { Field, Shell }

view RoundsScreen() at "/rounds" in Shell {
  <form on.submit={_ = await Server.rounds.open(form)}>
    <Field label="Name" name="name" required/>
    <Field label="Closes" name="closes_at" type="datetime-local" required/>
    <button class="primary">"Open the round"</button>
  </form>
}
