import ../../src/account
import ../../src/rounds
import ./layout { Field, Layout }

view RoundsScreen() at "/" in Layout {
  live me = await Server.account.me()

  <header>
    <h1>{@me.name}</h1>
    <button on.click={Server.sign_out("/")}>"Sign out"</button>
  </header>
  <form on.submit={_ = await Server.rounds.open(form)}>
    <Field label="Name" name="name" required/>
    <Field label="Closes" name="closes_at" type="datetime-local" required/>
    <button class="primary">"Open the round"</button>
  </form>
}
