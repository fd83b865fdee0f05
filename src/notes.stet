// Internal notes, which engineers keep for each other.
import server/backend { Staff, Tx }
import server/private_rows { Private }
import ../share/limits { Body }
import ./access
import ./account
import ./state { Note, State }

pub data ShownNote {
  key position: Int,
  author: Text,
  body: Text,
  written_at: Moment,
  messages_before: Int,
}

export query list(staff: Staff, db: State, id: Text) -> List<ShownNote> {
  access.notes(db, staff, id).map(((position, note)) => ShownNote {
    position,
    author: account.name_of(db, note.author_id),
    body: note.body,
    written_at: note.written_at,
    messages_before: note.messages_before,
  })
}

// A closed ticket takes notes too. The ticket's own row isn't touched, since its customer would see
// its time change.
export mutation add(staff: Staff, edit db: State, edit tx: Tx, id: Text, body: Body) {
  _ = access.desk_ticket(db, staff, id)
  messages_before = db.messages.count_under(id)
  note = Note { author_id: tx.user_id, body, written_at: tx.now, messages_before }
  db.notes.insert((id, db.notes.count_under(id)), Private(state.notes_owner, note))
}
