// What a ticket can say about itself. These are choices and not free text, so none of them can give
// away a private name.

pub table Topic | label: Str {
  slow_query    | "Slow query"
  error         | "Error message"
  wrong_result  | "Wrong result"
  design        | "Schema design"
  other         | "Something else"
}

// The most urgent comes first, which is the order that the queue sorts them in.
pub table Urgency | label: Str | meaning: Str {
  urgent          | "Urgent"   | "production is affected"
  normal          | "Normal"   | "it's holding up work"
  low             | "Low"      | "whenever you can"
}

pub table Status | for_customer: Str     | for_staff: Str {
  needs_reply    | "Waiting for support" | "Needs a reply"
  answered       | "Answered"            | "Waiting on customer"
  closed         | "Closed"              | "Closed"
}

pub type Side = customer | support

// The lists that engineers work from.
pub table Tray | label: Str            | default_sort: Str | when_empty: Str {
  needs_reply  | "Needs a reply"       | "urgency"         | "Nobody is waiting for a reply."
  mine         | "Mine"                | "status"          | "No open ticket is assigned to you."
  answered     | "Waiting on customer" | "since"           | "No ticket is waiting on a customer."
  closed       | "Closed"              | "-since"          | "No ticket has been closed yet."
  everything   | "All"                 | "-since"          | "No ticket has been opened yet."
}
