// These tests break each rule in `State.rules` on purpose. The mutations never do, so nothing else
// would notice if a rule were weakened or removed.

// Returns whether the rules let `user_id` make this edit, starting from a State in which Ann has
// one ticket.
fn is_allowed(user_id: Str, role: Int = 0, make_edit: fn(edit State)) -> Bool {
  var before = State {}
  before.tickets.insert("1", ticket_of("ann"))
  var after = copy before, tx = saved_state.fake_tx(user_id, Moment.epoch(), role)
  make_edit(edit after)
  saved_state.run_rules(before, after, edit tx)
  tx.broken_rule is none  // It's an Error, whose text() is the rule's message, or else its name.
}

test "only staff can set someone else's name" {
  expect is_allowed("ann", current => current.names.put("ann", "Ann"))
  expect not is_allowed("bo", current => current.names.put("ann", "Ann"))
  expect is_allowed("bo", Role.engineer.rank(), current => current.names.put("ann", "Ann"))
}

test "nobody opens a ticket in someone else's name" {
  expect is_allowed("ann", current => current.tickets.put("2", ticket_of("ann")))
  expect not is_allowed("bo", current => current.tickets.put(each("1", "2"), ticket_of("cy")))
}

fn ticket_of(customer_id: Str) -> Ticket {
  Ticket {
    customer_id,
    subject: "table_1 is slow",
    topic: :slow_query,
    urgency: :normal,
    stand_ins: ["table_1"],
    status_since: Moment.epoch(),
    opened_at: Moment.epoch(),
    updated_at: Moment.epoch(),
  }
}
