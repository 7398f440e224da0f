// The buttons that edit, close and delete a round.
import router
import widgets/dialog
import ../../src/results { Results }
import ../../src/rounds
import ./round_forms { EditRoundDialog }

pub view RoundActions(found: Results) {
  live round = found.summary.round
  var is_editing = false

  action close() {
    skip if running

    still_waiting = found.waiting.size.with_noun("client hasn't", "clients haven't")
    warning = if found.waiting.is_empty() { "" } else { "{still_waiting} answered. " }
    detail = "{warning}Its answers become final, and it can't be opened again."
    if await dialog.confirm("Close {@round.name}?", detail: detail, accept: "Close it") {
      await Server.rounds.close(@round.id)
    }
  }

  action delete() {
    skip if running

    if await dialog.confirm("Delete {@round.name}?", accept: "Delete it", is_destructive: true) {
      await Server.rounds.delete(@round.id)
      router.push("/rounds")
    }
  }

  if found.responses.is_empty() {
    <button class="ghost" on.click={delete()}>"Delete"</button>
  }
  <button class="ghost" on.click={@is_editing = true}>"Edit"</button>
  if @round.is_open {
    <button class="primary" on.click={close()}>"Close the round"</button>
  }
  if @is_editing {
    <EditRoundDialog round={@round} on.close={@is_editing = false}/>
  }
}
