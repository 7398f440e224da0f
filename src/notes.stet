// The notes that managers keep on a client, such as what came of a call.
import calls
import server/backend { Staff, Tx }
import server/private_rows { Private }
import ./access
import ./state { State }

pub type NoteText = state.NoteText

pub data Note { key id: Text, text: Text, author: Text, written_at: Moment, may_delete: Bool }

// Gives the newest first.
export query about(manager: Staff, db: State, client_id: Text) -> List<Note> {
  access.notes_about(db, manager, client_id).map(((id, saved)) => Note {
    id,
    text: saved.text,
    author: access.profile(db, manager, saved.author_id).name,
    written_at: saved.written_at,
    may_delete: access.may_delete_note(db, manager.id, client_id, id),
  })
}

export mutation add(manager: Staff, edit db: State, edit tx: Tx, client_id: Text, text: NoteText) {
  _ = access.profile(db, manager, client_id)
  note = state.Note { text, author_id: tx.user_id, written_at: tx.now }
  db.notes.insert((client_id, tx.new_id()), Private(tx.user_id, note))
}

export mutation delete(_: Staff, edit db: State, edit tx: Tx, client_id: Text, id: Text) {
  if not db.notes.has((client_id, id)) { return }
  if not access.may_delete_note(db, tx.user_id, client_id, id) {
    fail calls.forbidden("Only its author can delete a note.")
  }

  db.notes.remove((client_id, id))
}
