// How much one customer may keep, so that no account can fill the server. Someone who was over a
// limit before there was one can still make any change that adds nothing to it.
import ../share/limits
import ./state { State }

pub fn allows_tickets(before: State, after: State, customer_id: Str) -> Bool {
  tickets_of(after, customer_id) <= max(tickets_of(before, customer_id), limits.max_tickets)
}

pub fn allows_bytes(before: State, after: State, customer_id: Str) -> Bool {
  bytes_of(after, customer_id) <= max(bytes_of(before, customer_id), limits.max_bytes)
}

fn tickets_of(db: State, customer_id: Str) -> Int {
  db.tickets.count_by(it => it.customer, customer_id)
}

// The indexes in state.stet say what counts. That includes private names, so nobody is shown this.
fn bytes_of(db: State, customer_id: Str) -> Int {
  Int(db.tickets.sum_by(it => it.customer, customer_id))
    + db.messages.sum_by(it => it.customer, customer_id)
    + db.glossaries.sum_by(it => it.customer, customer_id)
    + db.saved_lists.sum_by(it => it.customer, customer_id)
}
