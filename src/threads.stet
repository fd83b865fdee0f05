// A ticket's conversation, which its customer and the engineers both get with stand-ins in it.
import calls { Seen }
import server/backend { Tx }
import ../share/terms { Side, Status }
import ../share/words { Dollars }
import ./account
import ./state { Message, State, Ticket }

pub data Entry {
  key position: Int,
  side: Side,
  author: Text,
  body: Text,
  dollars: Dollars,
  sent_at: Moment,
}

// Each is paired with its key.
pub fn messages(db: State, ticket_id: Str) -> List<((Text, Int), Message)> {
  // They're this ticket's messages and no others, in the order that they were sent.
  claim every (key, message) in result { key.0 == ticket_id and db.messages.row(key) == message }
  claim every key: (Text, Int) {
    if key.0 == ticket_id and db.messages.row(key) is some(message) { result.has((key, message)) }
  }

  claim result.strictly_sorted((a, b) => a.0.1 < b.0.1)

  db.messages.all().under(ticket_id).to_list()
}

pub fn entries(db: State, ticket_id: Str) -> List<Entry> {
  messages(db, ticket_id).map(((key, message)) => Entry {
    position: key.1,
    side: message.side,
    author: account.name_of(db, message.author_id),
    body: message.body,
    dollars: message.dollars,
    sent_at: message.sent_at,
  })
}

pub fn check_open(ticket: Ticket) {
  if ticket.status is :closed { fail calls.invalid("This ticket has been closed.") }
}

// Messages are only ever added, so their number tells whether someone has been shown them all.
pub fn check_all_seen(db: State, ticket_id: Str, seen: Seen<Int>) {
  seen.check_unchanged(
    db.messages.count_under(ticket_id),
    message: "There's a new message on this ticket. Read it, and then try again.",
  )
}

// Adds a message, and saves the ticket as waiting for the other side.
pub fn post(edit db: State, tx: Tx, id: Str, take ticket: Ticket, side: Side, body: Str) {
  position = db.messages.count_under(id)
  message = Message { side, author_id: tx.user_id, body, dollars: :end_words, sent_at: tx.now }
  db.messages.insert((id, position), message)
  status: Status = if side is :customer { :needs_reply } else { :answered }

  // A customer who adds to their question keeps their place in the queue.
  status_since = if status == ticket.status { ticket.status_since } else { tx.now }
  db.tickets.put(id, Ticket { ..ticket, status, status_since, updated_at: tx.now })
}

pub fn close(edit db: State, tx: Tx, id: Str, take ticket: Ticket, seen: Seen<Int>) {
  check_open(ticket)
  check_all_seen(db, id, seen)
  db.tickets.put(id, Ticket { ..ticket, status: :closed, status_since: tx.now, updated_at: tx.now })
}
