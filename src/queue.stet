// The engineers' lists of tickets. Like the rest of the desk, they search and sort only stand-ins.
import fields
import text_search
import extra/data_table { Query, ServerPage }
import server/backend { Staff }
import ../share/terms { Status, Topic, Tray, Urgency }
import ./access
import ./account
import ./state { State, Ticket }

// `since` is when it got its status, and `assignee` is empty if it has none.
pub data Row {
  id: Text,
  subject: Text,
  customer: Text,
  topic: Topic,
  urgency: Urgency,
  status: Status,
  assignee: Text,
  since: Moment,
}

pub Row is fields.Fields

pub data TraySize { tray: Tray, count: Int }

export query sizes(staff: Staff, db: State) -> List<TraySize> {
  Tray.all.map(tray => TraySize { tray, count: access.tray_size(db, staff, tray) })
}

export query list(staff: Staff, db: State, tray: Tray, query: Query) -> ServerPage<Row> {
  wanted = query.search_words()
  var rows = access.tray_tickets(db, staff, tray).map(((id, ticket)) => row_of(db, id, ticket))
  rows.retain(row => wanted.all(word => mentions(db, row, word)))
  sort(edit rows, query.order(tray.default_sort))
  query.page_of(rows)
}

fn row_of(db: State, id: Str, ticket: Ticket) -> Row {
  Row {
    id,
    subject: ticket.subject,
    customer: account.name_of(db, ticket.customer_id),
    topic: ticket.topic,
    urgency: ticket.urgency,
    status: ticket.status,
    assignee: ticket.assignee_id.map(it => account.name_of(db, it)) else "",
    since: ticket.status_since,
  }
}

fn mentions(db: State, row: Row, word: Str) -> Bool {
  text_search.contains("{row.id} {row.subject} {row.customer} {row.assignee}", word)
    or db.messages.all().under(row.id).values().any(it => text_search.contains(it.body, word))
}

// Of the rows that tie, the one that has waited longest comes first.
fn sort(edit rows: List<Row>, order: data_table.Sort) {
  rows.sort_by(row => row.since)
  if order.is_descending and order.field != "since" { rows.reverse() }
  match order.field {
    "urgency" => rows.sort_by(row => Int(row.urgency))
    "status" => rows.sort_by(row => (Int(row.status), Int(row.urgency)))
    "subject" => rows.sort_by(row => text_search.fold(row.subject))
    "customer" => rows.sort_by(row => text_search.fold(row.customer))
    "assignee" => rows.sort_by(row => text_search.fold(row.assignee))
    else => {}
  }

  if order.is_descending { rows.reverse() }
}
