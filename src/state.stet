// What the server saves, and the rules that it follows. Rows are held in memory, and each change is
// synced to a log on disk before the reply is sent.
import server/members
import server/private_rows { Private }
import server/saved_state
import server/store
import ../share/glossary { Glossary }
import ../share/names { PrivateName }
import ../share/terms { Side, Status, Topic, Urgency }
import ../share/words { Dollars }
import ./roles { Role }
import ./room
import ./rules

// A form shows the message that follows each `where`.
pub type UserName = Text
  where not it.is_blank() and it.char_count() <= 100, "Enter a name of up to 100 characters."

// Engineers may see all of this, so its subject has stand-ins in place of private names.
pub data Ticket {
  customer_id: Text,
  subject: Text,
  subject_dollars: Dollars = :continue_words,  // The default is for older rows.
  topic: Topic,
  urgency: Urgency,
  stand_ins: List<Text>,  // Those that the customer's texts have used.
  status: Status = :needs_reply,
  status_since: Moment,
  assignee_id: Text? = none,
  opened_at: Moment,
  updated_at: Moment,
}

// The question, a follow-up or a reply, as engineers see it.
pub data Message {
  side: Side,
  author_id: Text,
  body: Text,
  dollars: Dollars = :continue_words,  // The default is for older rows.
  sent_at: Moment,
}

// `messages_before` places it in the conversation.
pub data Note { author_id: Text, body: Text, written_at: Moment, messages_before: Int }

// Notes belong to all the staff together. This is no member's id.
pub const notes_owner = "support"

// The names that are hidden on all of a customer's tickets. They're one row, since a key for each
// name could be read by any code.
pub data SavedList { names: List<PrivateName> }

// Each table's `customer` index adds up the bytes that count toward that customer's room.
pub data TicketIndexes {
  customer: store.Index<Text>,
  status: store.Index<Int>,
  open_with: store.Index<Text>,
}

pub TicketIndexes is store.Indexes<Text, Ticket> {
  fn add_keys(edit self, _id: Text, ticket: Ticket) {
    @customer.add_amount(ticket.customer_id, ticket.subject.size)
    @status.add(Int(ticket.status))
    if ticket.assignee_id is some(id) and ticket.status is not :closed { @open_with.add(id) }
  }
}

pub data MessageIndexes { customer: store.Index<Text> }

pub MessageIndexes is store.Indexes<(Text, Int), Message> {
  fn add_keys(edit self, _key: (Text, Int), message: Message) {
    if message.side is :customer { @customer.add_amount(message.author_id, message.body.size) }
  }
}

pub data GlossaryIndexes { customer: store.Index<Text> }

pub GlossaryIndexes is store.Indexes<Text, Private<Glossary>> {
  fn add_keys(edit self, _id: Text, stored: Private<Glossary>) {
    @customer.add_amount(stored.owner, stored.read_for_index(@customer).private_bytes())
  }
}

pub data SavedListIndexes { customer: store.Index<Text> }

pub SavedListIndexes is store.Indexes<Text, Private<SavedList>> {
  fn add_keys(edit self, _id: Text, stored: Private<SavedList>) {
    size = stored.read_for_index(@customer).names.sum(name => name.text.size)
    @customer.add_amount(stored.owner, size)
  }
}

pub type State {
  // By user id. Show these to others, and not email addresses.
  pub names: store.Table<Text, UserName> = store.Table(),
  pub tickets: store.Table<Text, Ticket, store.InMemory, TicketIndexes> = store.Table(),

  // By ticket id and position. The first is the question.
  pub messages: store.Table<(Text, Int), Message, store.InMemory, MessageIndexes> = store.Table(),

  pub notes: store.Table<(Text, Int), Private<Note>> = store.Table(),  // keyed in the same way

  // Only these two tables have private names, and each row is its customer's. This is by ticket id.
  pub glossaries: store.Table<Text, Private<Glossary>, store.InMemory, GlossaryIndexes> =
    store.Table(),

  // By customer id.
  pub saved_lists: store.Table<Text, Private<SavedList>, store.InMemory, SavedListIndexes> =
    store.Table(),
}

pub State is store.Tables

pub const database = saved_state.Database<State>.new()

// Users sign in with an email address that they've shown is theirs. Their session is in a cookie.
pub const store_options: saved_state.Options = saved_state.Options {
  members: members.Options {
    token_transport: :cookie,
    names: :confirmed_emails,
    // So that an admin who leaves can be removed by another. Any admin can then demote or disable
    // the rest, so say that in your README.
    top_role: Role.admin.rank(),
  },
}

pub State is saved_state.Stored {
  keeps_members = true
  keeps_jobs = true
  staff_role = Role.engineer.rank()  // The lowest rank for an export that takes `Staff`.

  // This runs after every change, whichever mutation, job or sign-up made it. If a rule is broken,
  // nothing is saved. `stet prove` shows that no mutation breaks one that has a `proved require`.
  fn rules(before: State, after: State, edit tx: saved_state.Tx) {
    // A new table won't compile until it's listed here.
    State { names, tickets, messages, notes: _, glossaries, saved_lists: _ } = after
    is_staff = tx.role >= Role.engineer.rank()

    only_own_name = names.all_changes(before.names, (member_id, _, _) => member_id == tx.user_id)
    kept_names = tx.keeps_rule("only staff can set someone else's name", only_own_name or is_staff)
    proved require kept_names

    in_own_name = rules.is_in_own_name(before, after, tx.user_id, private_rows.read_as(notes_owner))
    kept_own_name = tx.keeps_rule("nobody writes in someone else's name", in_own_name)
    proved require kept_own_name

    same_customers = rules.keeps_customers(before, after)
    kept_customers = tx.keeps_rule("a ticket stays its customer's", same_customers)
    proved require kept_customers

    may_change = rules.may_change_tickets(before, after, tx.user_id, is_staff)
    kept_may_change = tx.keeps_rule(
      "only its customer or staff change a ticket, and staff can't delete it",
      may_change,
    )
    proved require kept_may_change

    on_own_side = rules.is_on_own_side(before, after, tx.user_id, is_staff)
    kept_on_own_side =
      tx.keeps_rule("only staff reply, and customers only write on their own tickets", on_own_side)
    proved require kept_on_own_side

    keeps_notes = rules.keeps_notes(before, after, is_staff)
    kept_notes =
      tx.keeps_rule("only staff add notes, which stay until their ticket goes", keeps_notes)
    proved require kept_notes

    unedited = rules.leaves_what_was_sent(before, after)
    kept_unedited =
      tx.keeps_rule("what was sent is never edited, and only goes with its ticket", unedited)
    proved require kept_unedited

    ends_words = rules.has_dollars_end_words(before, after)
    kept_dollars = tx.keeps_rule("$$ ends a word in every new text", ends_words)
    proved require kept_dollars

    stays_closed = rules.leaves_closed_tickets(before, after)
    kept_closed = tx.keeps_rule("a closed ticket stays closed, and takes no messages", stays_closed)
    proved require kept_closed

    // No mutation tests these first, so this is where a text or a name that has no room is refused.
    tx.guard_rule(
      "no change takes a customer over their number of tickets",
      room.allows_tickets(before, after, tx.user_id),
      message: "You have as many tickets as one account can keep. Open your tickets in another tab, delete an old ticket, and send this again.",
    )

    tx.guard_rule(
      "no change takes a customer over their number of bytes",
      room.allows_bytes(before, after, tx.user_id),
      message: "Your account has no room for this. Open your tickets in another tab, delete an old ticket, and send this again.",
    )

    apart = rules.keeps_saved_names_apart(before, after)
    kept_apart = tx.keeps_rule("no change is to both a saved list and a ticket", apart)
    proved require kept_apart

    own_glossaries = rules.changes_own_glossaries(before, after, tx.user_id)
    tx.guard_rule("only its customer changes a list of private names", own_glossaries)

    own_saved_list = rules.changes_own_saved_list(before, after, tx.user_id, is_staff)
    tx.guard_rule("only its customer changes a saved list", own_saved_list)

    // This looks inside private rows, so it isn't a function that a query could call.
    same_substitutions = glossaries.all_changes(before.glossaries, (id, old_row, new_row) => {
      previous = old_row else return true
      if tickets.get(id)?.status is none | some(:closed) { return true }
      reader = private_rows.read_as(previous.owner)
      new_row?.read(reader) is some(now) and previous.read(reader) is some(was) and now.extends(was)
    })

    kept_substitutions = tx.keeps_rule(
      "the substitutions stay the same until the ticket is closed",
      same_substitutions,
    )
    proved require kept_substitutions

    // Engineers' replies are respelled and checked by the ticket's list, and swapped back by the
    // glossary's. A closed ticket keeps its list when its glossary is erased.
    new_glossaries_agree = glossaries.all_changes(before.glossaries, (id, _, row) => {
      stored = row else return true
      rules.lists_agree(after, id, private_rows.read_as(stored.owner))
    })

    new_lists_agree = tickets.all_changes(before.tickets, (id, old_ticket, new_ticket) => {
      ticket = new_ticket else return true
      old_ticket?.stand_ins == ticket.stand_ins
        or rules.lists_agree(after, id, private_rows.read_as(ticket.customer_id))
    })

    lists_agree = new_glossaries_agree and new_lists_agree
    kept_lists = tx.keeps_rule("a ticket's list of stand-ins is its glossary's", lists_agree)
    proved require kept_lists

    // Today's mutations have claims that say more, and this covers any that's added.
    subjects_are_hidden = tickets.all_changes(before.tickets, (id, old_ticket, new_ticket) => {
      ticket = new_ticket else return true
      old_ticket is not none
        or not rules.gives_a_name_away(after, id, ticket.subject, private_rows.read_as(tx.user_id))
    })

    bodies_are_hidden = messages.all_changes(before.messages, (key, _, new_message) => {
      message = new_message else return true
      message.side is :support
        or not rules.gives_a_name_away(after, key.0, message.body, private_rows.read_as(tx.user_id))
    })

    tx.guard_rule(
      "a customer's text is saved without its private names",
      subjects_are_hidden and bodies_are_hidden,
    )
  }

  // A release also tests this on the rows that it starts with.
  fn invariants(before: State, after: State, edit checks: saved_state.Checks) {
    no_remains = rules.leaves_no_remains(before, after)
    kept_no_remains = checks.keeps_rule("a deleted ticket leaves nothing behind", no_remains)
    proved require kept_no_remains
  }
}
