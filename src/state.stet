// What the server saves, and the rules that it follows. Rows are held in memory, and each change is
// synced to a log on disk before the reply is sent.
import server/members
import server/private_rows { Private }
import server/saved_state
import server/store
import ../share/glossary { Glossary }
import ../share/terms { Side, Status, Topic, Urgency }
import ./roles { Role }

// A form shows the message that follows each `where`.
pub type UserName = Text
  where not it.is_blank() and it.char_count() <= 100, "Enter a name of up to 100 characters."

// Engineers may see all of this, so its subject has stand-ins in place of private names.
pub data Ticket {
  customer_id: Text,
  subject: Text,
  topic: Topic,
  urgency: Urgency,
  stand_ins: List<Text>,  // Those that the customer's texts have used.
  status: Status = :needs_reply,
  status_since: Moment,
  opened_at: Moment,
  updated_at: Moment,
}

// The question, a follow-up or a reply, as engineers see it.
pub data Message { side: Side, author_id: Text, body: Text, sent_at: Moment }

pub data TicketIndexes { customer: store.Index<Text> }

pub TicketIndexes is store.Indexes<Text, Ticket> {
  fn add_keys(edit self, _id: Text, ticket: Ticket) { @customer.add(ticket.customer_id) }
}

pub type State {
  // By user id. Show these to others, and not email addresses.
  pub names: store.Table<Text, UserName> = store.Table(),
  pub tickets: store.Table<Text, Ticket, store.InMemory, TicketIndexes> = store.Table(),

  // By ticket id and position. The first is the question.
  pub messages: store.Table<(Text, Int), Message> = store.Table(),

  // By ticket id. This is the only table that has private names, and each row is its customer's.
  pub glossaries: store.Table<Text, Private<Glossary>> = store.Table(),
}

pub State is store.Tables

pub const database = saved_state.Database<State>.new()

// Users sign in with an email address that they've shown is theirs. Their session is in a cookie.
pub const store_options: saved_state.Options = saved_state.Options {
  members: members.Options {
    token_transport: :cookie,
    names: :confirmed_emails,
    // So that an admin who leaves can be removed by another. Any admin can then demote or disable
    // the rest, so say that in your README.
    top_role: Role.admin.rank(),
  },
}

pub State is saved_state.Stored {
  keeps_members = true
  keeps_jobs = true
  staff_role = Role.engineer.rank()  // The lowest rank for an export that takes `Staff`.

  // This runs after every change, whichever mutation, job or sign-up made it. If a rule is broken,
  // nothing is saved. To add a rule, copy one of these, and test it in state.tests.
  fn rules(before: State, after: State, edit tx: saved_state.Tx) {
    // A new table won't compile until it's listed here. Give it a rule, or write `name: _`.
    State { names, tickets, messages: _, glossaries: _ } = after

    only_own_name = names.all_changes(before.names, (member_id, _, _) => member_id == tx.user_id)
    tx.guard_rule(
      "only staff can set someone else's name",
      only_own_name or tx.role >= Role.engineer.rank(),
    )

    is_own = tickets.all_new_values(before.tickets, it => it.customer_id, id => id == tx.user_id)
    tx.guard_rule("nobody opens a ticket in someone else's name", is_own)
  }
}
