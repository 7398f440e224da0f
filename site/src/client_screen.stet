// One client, as a manager sees them.
import ../../src/clients
import ../../src/notes
import ./history { History }
import ./layout { Shell }
import ./marks { StandingBadge }
import ./notes_card { NotesCard }
import ./person_forms { DetailsDialog }

view ClientScreen(id: Text) at "/clients/{id}" in Shell {
  live record = await Server.clients.one(id)
  live written = await Server.notes.about(id)
  live person = @record.person
  var is_editing = false

  <title>{@person.details.name}</title>
  <header>
    <hgroup>
      <h1>{@person.details.name}</h1>
      <p>
        if not @person.details.company.is_blank() { "{@person.details.company} · " }
        {@person.email}
      </p>
    </hgroup>
    <StandingBadge standing={@person.standing}/>
    if @person.may_edit {
      <button on.click={@is_editing = true}>"Edit details"</button>
    }
  </header>
  <div class="chart-and-aside">
    <History title="Their answers" entries={@record.entries}/>
    <NotesCard client_id={id} written={@written}/>
  </div>
  if @is_editing {
    <DetailsDialog id={id} details={@person.details} on.close={@is_editing = false}/>
  }
}
