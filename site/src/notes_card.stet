// The managers' notes on one client.
import icons { Icon }
import widgets/dialog
import widgets/relative_time { RelativeTime }
import ../../src/notes { Note }

pub view NotesCard(client_id: Str, written: List<Note>) {
  <section class="card stack">
    <hgroup><h2>"Follow-up notes"</h2><p>"Only managers can see these."</p></hgroup>
    <form
      on.submit={
        await Server.notes.add(client_id, form)
        form.reset()
      }
    >
      <div>
        <textarea
          name="text"
          aria-label="New note"
          placeholder="What did you hear, and what's next?"
          required
        />
      </div>
      <button class="primary">"Add note"</button>
    </form>
    <ul class="list notes">
      for note in written { <NoteRow client_id={client_id} note={note}/> }
    </ul>
  </section>
}

view NoteRow(client_id: Str, note: Note) {
  <li>
    <div>
      <p class="comment note">{note.text}</p>
      <small>"{note.author}, " <RelativeTime at={note.written_at} is_past={true}/></small>
    </div>
    if note.may_delete {
      <button
        class="ghost icon small"
        aria-label="Delete this note"
        on.click={
          if await dialog.confirm("Delete this note?", accept: "Delete it", is_destructive: true) {
            await Server.notes.delete(client_id, note.id)
          }
        }
      >
        <Icon name={icons.trash_2}/>
      </button>
    }
  </li>
}
