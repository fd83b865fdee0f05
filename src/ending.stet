// How a customer ends their ticket, and takes back what the desk holds of it.
import calls { Seen }
import server/backend { Tx, User }
import ./access
import ./state { State }
import ./threads

// `seen` is how many messages they were shown.
export mutation close(user: User, edit db: State, edit tx: Tx, id: Text, seen: Seen<Int>) {
  claim if succeeds { seen.value == (old db).messages.count_under(id) }

  ticket = access.own_ticket(db, user, id)
  threads.close(edit db, tx, id, ticket, seen)
}

// The ticket stays, and its customer then reads it with stand-ins, as engineers do.
export mutation erase_names(user: User, edit db: State, id: Text) {
  if access.own_ticket(db, user, id).status is not :closed {
    fail calls.invalid("Close the ticket first. Until then, its answers need your names.")
  }

  db.glossaries.remove(id)
}

// This is how a name that slipped through is taken back, so a new message doesn't stop it.
export mutation delete(user: User, edit db: State, id: Text) {
  _ = access.own_ticket(db, user, id)
  _ = db.messages.remove_range(:under(id))
  _ = db.notes.remove_range(:under(id))
  db.glossaries.remove(id)
  db.tickets.remove(id)
}
