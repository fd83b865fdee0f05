// What engineers do with a ticket. Nothing here reads a private name.
import calls { Seen }
import server/backend { Staff, Tx }
import ../share/limits { Body }
import ../share/stand_ins
import ../share/terms { Status, Topic, Urgency }
import ../share/words { Dollars }
import ./access
import ./account
import ./assigning { Colleague }
import ./reply_mail
import ./state { State }
import ./threads { Entry }

pub data DeskTicket {
  id: Text,
  subject: Text,
  subject_dollars: Dollars,
  customer: Text,
  topic: Topic,
  urgency: Urgency,
  status: Status,
  assignee: Colleague?,
  opened_at: Moment,
  stand_ins: List<Text>,
  entries: List<Entry>,
}

export query ticket(staff: Staff, db: State, id: Text) -> DeskTicket {
  stored = access.desk_ticket(db, staff, id)
  DeskTicket {
    id,
    subject: stored.subject,
    subject_dollars: stored.subject_dollars,
    customer: account.name_of(db, stored.customer_id),
    topic: stored.topic,
    urgency: stored.urgency,
    status: stored.status,
    assignee: stored.assignee_id.map(it => assigning.colleague(db, staff, it)),
    opened_at: stored.opened_at,
    stand_ins: stored.stand_ins,
    entries: threads.entries(db, id),
  }
}

// `seen` is how many messages the engineer was shown. A reply takes the ticket out of the queue, so
// one that crossed with a follow-up would leave that unread.
export mutation reply(
  staff: Staff,
  edit db: State,
  edit tx: Tx,
  id: Text,
  seen: Seen<Int>,
  body: Body,
) {
  spec position = (old db).messages.count_under(id)

  // They had been shown every message.
  claim if succeeds { seen.value == position }

  // What's saved is what they wrote, respelled by this ticket's stand-ins.
  claim if succeeds {
    (old db).tickets.row(id) is some(ticket)
      and db.messages.row((id, position))?.body == stand_ins.respell(ticket.stand_ins, body)
  }

  var stored = access.desk_ticket(db, staff, id)
  threads.check_open(stored)
  threads.check_all_seen(db, id, seen)
  if stored.assignee_id is none { stored.assignee_id = staff.id }
  reply_mail.add(edit tx, stored.customer_id, id)
  threads.post(edit db, tx, id, stored, :support, stand_ins.respell(stored.stand_ins, body))
}

export mutation close(staff: Staff, edit db: State, edit tx: Tx, id: Text, seen: Seen<Int>) {
  claim if succeeds { seen.value == (old db).messages.count_under(id) }

  stored = access.desk_ticket(db, staff, id)
  threads.close(edit db, tx, id, stored, seen)
}
