// What a customer does with their own tickets.
import calls
import fields
import server/backend { User }
import ../share/glossary { Glossary }
import ../share/names { PrivateName }
import ../share/terms { Status, Topic, Urgency }
import ../share/words { Dollars }
import ./access
import ./state { State }
import ./threads { Entry }

// Its subject has the real names.
pub data Listed { id: Text, subject: Text, topic: Topic, status: Status, updated_at: Moment }

pub Listed is fields.Fields

// Its texts have stand-ins, so that the page can show it both ways.
pub data OwnTicket {
  id: Text,
  subject: Text,
  subject_dollars: Dollars,
  topic: Topic,
  urgency: Urgency,
  status: Status,
  opened_at: Moment,
  stand_ins: List<Text>,
  entries: List<Entry>,
  glossary: Glossary?,  // It's none once the customer has erased it.
}

export query mine(user: User, db: State) -> List<Listed> {
  access.own_tickets(db, user).map(((id, ticket)) => Listed {
    id,
    subject: (access.own_glossary(db, user, id) else Glossary {}).restore(
      ticket.subject,
      dollars: ticket.subject_dollars,
    ),
    topic: ticket.topic,
    status: ticket.status,
    updated_at: ticket.updated_at,
  })
}

export query one(user: User, db: State, id: Text) -> OwnTicket {
  ticket = access.own_ticket(db, user, id)
  OwnTicket {
    id,
    subject: ticket.subject,
    subject_dollars: ticket.subject_dollars,
    topic: ticket.topic,
    urgency: ticket.urgency,
    status: ticket.status,
    opened_at: ticket.opened_at,
    stand_ins: ticket.stand_ins,
    entries: threads.entries(db, id),
    glossary: access.own_glossary(db, user, id),
  }
}

// The names that a new question starts with, which are an earlier ticket's if one is given. Returns
// none if those have gone, since a refusal would take the place of a question that's being written.
export query names_from(user: User, db: State, id: Text?) -> List<PrivateName>? {
  ticket_id = id else return some([])
  access.own_glossary(db, user, ticket_id)?.names
}
