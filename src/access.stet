// Who may see and do what. Queries and mutations get their rows from these functions, and don't
// test the user themselves.
import server/backend { User }
import ./state { State, Ticket }

// The tickets that `user` has opened, each with its id.
pub fn own_tickets(db: State, user: User) -> List<(Text, Ticket)> {
  db.tickets.all_with_key(it => it.customer, user.id).to_list()
}
