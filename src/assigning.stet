// Who is looking after a ticket. That's a signal to colleagues, and any of them may still reply.
import calls { Seen }
import server/backend { Staff, Tx }
import ./access
import ./account
import ./state { database, State, Ticket }
import ./threads

pub data Colleague { key id: Text, name: Text, is_me: Bool }

pub fn colleague(db: State, staff: Staff, id: Str) -> Colleague {
  Colleague { id, name: account.name_of(db, id), is_me: id == staff.id }
}

// Everyone who can be given a ticket, with the caller first.
export query colleagues(staff: Staff) -> List<Colleague> {
  at_work = database.members().list().items.filter(access.works_the_desk)
  at_work
    .map(member => colleague(database.state(), staff, member.id))
    .sorted_by(it => (not it.is_me, it.name))
}

// `seen` is who was shown as having it, so two engineers can't both think that they've taken it.
export mutation assign(
  staff: Staff,
  edit db: State,
  edit tx: Tx,
  id: Text,
  seen: Seen<Text?>,
  assignee_id: Text?,
) {
  ticket = access.desk_ticket(db, staff, id)
  threads.check_open(ticket)
  seen.check_unchanged(ticket.assignee_id, message: "Someone else has just assigned this ticket.")
  if assignee_id is some(chosen) and tx.members.get(chosen).map(access.works_the_desk) != true {
    fail calls.invalid("That person no longer works on tickets.")
  }

  db.tickets.put(id, Ticket { ..ticket, assignee_id })
}
