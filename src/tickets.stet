// What a customer does with their own tickets.
import fields
import server/backend { User }
import ../share/terms { Status, Topic }
import ./access
import ./state { State }

pub data Listed { id: Text, subject: Text, topic: Topic, status: Status, updated_at: Moment }

pub Listed is fields.Fields

export query mine(user: User, db: State) -> List<Listed> {
  access.own_tickets(db, user).map(((id, ticket)) => Listed {
    id,
    subject: ticket.subject,
    topic: ticket.topic,
    status: ticket.status,
    updated_at: ticket.updated_at,
  })
}
