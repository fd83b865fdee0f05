// Who may see and do what. Queries and mutations get their rows from these functions, and don't
// test the user themselves.
import calls
import server/backend { Staff, User }
import server/members { Member }
import server/private_rows { Private }
import ../share/glossary { Glossary }
import ../share/names { PrivateName }
import ../share/terms { Status, Tray }
import ./roles { Role }
import ./state { Note, State, Ticket }

// ## Customers
// Someone who has become an engineer is no longer one, even for the tickets that they opened.

fn is_customer(user: User) -> Bool { user.role < Role.engineer.rank() }

pub fn check_may_open(user: User) {
  if not is_customer(user) { fail calls.forbidden("Only customers can open tickets.") }
}

pub fn check_may_save_names(user: User) {
  if not is_customer(user) { fail calls.forbidden("Only customers can save names.") }
}

// Each is paired with its id.
pub fn own_tickets(db: State, user: User) -> List<(Text, Ticket)> {
  // They're this customer's tickets and no others, in the order of their ids.
  claim every (id, ticket) in result {
    db.tickets.row(id) == ticket and ticket.customer_id == user.id
  }

  claim every id: Text {
    if is_customer(user) and db.tickets.row(id) is some(ticket) and ticket.customer_id == user.id {
      result.has((id, ticket))
    }
  }

  claim result.strictly_sorted((a, b) => a.0 < b.0) and (is_customer(user) or result.is_empty())

  if not is_customer(user) { return [] }
  db.tickets.all_with_key(it => it.customer, user.id).to_list()
}

// Someone else's ticket is refused just as one that doesn't exist is.
pub fn own_ticket(db: State, user: User, id: Str) -> Ticket {
  claim succeeds
    == (user.role < Role.engineer.rank() and db.tickets.row(id)?.customer_id == user.id)

  if is_customer(user) and db.tickets.get(id) is some(ticket) and ticket.customer_id == user.id {
    return ticket
  }

  fail calls.not_found("You have no such ticket. It may have been deleted.")
}

// The only way to a ticket's private names.
pub fn own_glossary(db: State, user: User, id: Str) -> Glossary? {
  claim if result is not none { db.glossaries.row(id)?.owner == user.id }
  claim if roles.with_rank(user.role) is :engineer | :admin { result is none }

  if not is_customer(user) { return none }
  stored = try db.glossaries.get(id)
  stored.read(private_rows.read_as(user.id))
}

// The only way to a customer's saved names.
pub fn own_saved_names(db: State, user: User) -> List<PrivateName> {
  claim if not result.is_empty() { db.saved_lists.row(user.id)?.owner == user.id }
  claim if roles.with_rank(user.role) is :engineer | :admin { result.is_empty() }

  if not is_customer(user) { return [] }
  stored = db.saved_lists.get(user.id) else return []
  stored.read(private_rows.read_as(user.id))?.names else []
}

// ## Engineers and admins
// They all work on every ticket. The server only makes a `Staff` for one of them.

pub fn desk_ticket(db: State, _staff: Staff, id: Str) -> Ticket {
  db.tickets.get(id)
    else fail calls.not_found("There's no such ticket. Its customer may have deleted it.")
}

// Each is paired with its id.
pub fn tray_tickets(db: State, staff: Staff, tray: Tray) -> List<(Text, Ticket)> {
  if status_of(tray) is some(status) {
    db.tickets.all_with_key(it => it.status, Int(status)).to_list()
  } else if tray is :mine {
    db.tickets.all_with_key(it => it.open_with, staff.id).to_list()
  } else {
    db.tickets.all().to_list()
  }
}

pub fn tray_size(db: State, staff: Staff, tray: Tray) -> Int {
  if status_of(tray) is some(status) {
    db.tickets.count_by(it => it.status, Int(status))
  } else if tray is :mine {
    db.tickets.count_by(it => it.open_with, staff.id)
  } else {
    db.tickets.size()
  }
}

table status_of(tray: Tray) -> Status? {
  :needs_reply         => :needs_reply
  :answered            => :answered
  :closed              => :closed
  :mine or :everything => none
}

// The only way to a ticket's notes. Each is paired with its position.
pub fn notes(db: State, _staff: Staff, id: Str) -> List<(Int, Note)> {
  reader = private_rows.read_as(state.notes_owner)
  db.notes.all().under(id).to_list().filter_map(((key, stored)) => (key.1, try stored.read(reader)))
}

pub fn works_the_desk(member: Member) -> Bool {
  member.role >= Role.engineer.rank() and not member.disabled and not member.invited
}
