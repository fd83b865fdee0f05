// Proves that no call about tickets depends on what its caller may not know. Each proof makes a
// call twice, with only a secret changed, and compares what comes of it. Nothing runs this code.
import calls { Seen }
import extra/data_table { Query, ServerPage }
import server/backend { Staff, Tx, User }
import ../share/limits { Body, NameList }
import ../share/names { PrivateName }
import ../share/terms { Tray }
import ./assigning
import ./desk
import ./ending
import ./follow_ups
import ./notes
import ./opening { Opening }
import ./queue
import ./roles
import ./state { State }
import ./tickets

// ## The calls
// These are all the exports about tickets, with their arguments. Add a case for each new one.

pub type StaffQuery = ticket(id: Text) | notes(id: Text) | tray_sizes | queue(Tray, Query)

pub type StaffMutation =
  | reply(id: Text, seen: Seen<Int>, body: Body)
  | add_note(id: Text, body: Body)
  | assign(id: Text, seen: Seen<Text?>, assignee_id: Text?)
  | close(id: Text, seen: Seen<Int>)

pub type UserQuery = mine | one(id: Text) | names_from(id: Text?)

// `opening.open` is given no data, so this has the change that it returns.
pub type UserMutation =
  | open(Opening)
  | follow_up(id: Text, added: NameList, body: Body, previewed: Text)
  | close(id: Text, seen: Seen<Int>)
  | erase_names(id: Text)
  | delete(id: Text)

type Reply =
  | desk_ticket(desk.DeskTicket)
  | notes(List<notes.ShownNote>)
  | tray_sizes(List<queue.TraySize>)
  | queue(ServerPage<queue.Row>)
  | own_tickets(List<tickets.Listed>)
  | own_ticket(tickets.OwnTicket)
  | names(List<PrivateName>)
  | id(Text)
  | done(())

fn StaffQuery.run(self, db: State, staff: Staff) -> Reply {
  match self {
    :ticket(id) => :desk_ticket(desk.ticket(staff, db, id))
    :notes(id) => :notes(notes.list(staff, db, id))
    :tray_sizes => :tray_sizes(queue.sizes(staff, db))
    :queue(tray, query) => :queue(queue.list(staff, db, tray, query))
  }
}

fn StaffMutation.run(self, edit db: State, edit tx: Tx, staff: Staff) -> Reply {
  :done(match self {
    :reply(id, seen, body) => desk.reply(staff, edit db, edit tx, id, seen, body)
    :add_note(id, body) => notes.add(staff, edit db, edit tx, id, body)
    :assign(id, seen, chosen) => assigning.assign(staff, edit db, edit tx, id, seen, chosen)
    :close(id, seen) => desk.close(staff, edit db, edit tx, id, seen)
  })
}

fn UserQuery.run(self, db: State, user: User) -> Reply {
  match self {
    :mine => :own_tickets(tickets.mine(user, db))
    :one(id) => :own_ticket(tickets.one(user, db, id))
    :names_from(id) => :names(tickets.names_from(user, db, id))
  }
}

fn UserMutation.run(self, edit db: State, edit tx: Tx, user: User) -> Reply {
  :done(match self {
    :open(change) => return :id(change.save(user, edit db, edit tx))
    :follow_up(id, added, body, previewed) =>
      follow_ups.send(user, edit db, edit tx, id, added, body, previewed)
    :close(id, seen) => ending.close(user, edit db, edit tx, id, seen)
    :erase_names(id) => ending.erase_names(user, edit db, id)
    :delete(id) => ending.delete(user, edit db, id)
  })
}

// A refusal can give a secret away too, so those are compared as well.
type Outcome<E> = replied(Reply) | refused(E)

fn outcome<E>(call: fn() -> Reply fails E) -> Outcome<E> {
  :replied(call() catch refusal { return :refused(refusal) })
}

// A mutation is made in two of these. The second brings the secret, and takes the rest from the
// first.
pub type World { db: State, tx: Tx }

// ## Staff can't tell anything about private names
// The second call has any other table of glossaries at all.

pub fn names_change_no_staff_query(
  edit db: State,
  other: State,
  staff: Staff,
  query: StaffQuery,
) -> ProofOnly<Bool> fails nothing {
  claim result

  before = outcome(() => query.run(db, staff))
  db.glossaries = copy other.glossaries
  after = outcome(() => query.run(db, staff))
  proof_only(identical(before, after))
}

pub fn names_change_no_staff_mutation(
  edit first: World,
  edit second: World,
  staff: Staff,
  mutation: StaffMutation,
) -> ProofOnly<Bool> fails nothing {
  claim result

  second = World {
    db: State { ..copy first.db, glossaries: copy second.db.glossaries },
    tx: copy first.tx,
  }

  one = outcome(() => mutation.run(edit first.db, edit first.tx, staff))
  other = outcome(() => mutation.run(edit second.db, edit second.tx, staff))
  proof_only(identical(one, other) and agree_but_for_names(first.db, second.db))
}

// Staff can call a customer's exports too, and may have been the ticket's customer.
pub fn names_change_no_other_query_by_staff(
  edit db: State,
  other: State,
  user: User,
  query: UserQuery,
) -> ProofOnly<Bool> fails nothing {
  claim result

  if roles.with_rank(user.role) is :customer { return proof_only(true) }
  before = outcome(() => query.run(db, user))
  db.glossaries = copy other.glossaries
  after = outcome(() => query.run(db, user))
  proof_only(identical(before, after))
}

pub fn staff_are_refused_other_mutations(
  edit first: World,
  edit second: World,
  user: User,
  mutation: UserMutation,
) -> ProofOnly<Bool> fails nothing {
  claim result

  if roles.with_rank(user.role) is :customer { return proof_only(true) }
  one = outcome(() => mutation.run(edit first.db, edit first.tx, user))
  other = outcome(() => mutation.run(edit second.db, edit second.tx, user))
  proof_only(one is :refused(_) and identical(one, other))
}

// ## Customers can't tell anything about notes

pub fn notes_change_no_customer_query(
  edit db: State,
  other: State,
  user: User,
  query: UserQuery,
) -> ProofOnly<Bool> fails nothing {
  claim result

  before = outcome(() => query.run(db, user))
  db.notes = copy other.notes
  after = outcome(() => query.run(db, user))
  proof_only(identical(before, after))
}

pub fn notes_change_no_customer_mutation(
  edit first: World,
  edit second: World,
  user: User,
  mutation: UserMutation,
) -> ProofOnly<Bool> fails nothing {
  claim result

  second = World { db: State { ..copy first.db, notes: copy second.db.notes }, tx: copy first.tx }
  one = outcome(() => mutation.run(edit first.db, edit first.tx, user))
  other = outcome(() => mutation.run(edit second.db, edit second.tx, user))
  proof_only(identical(one, other) and agree_but_for_notes(first.db, second.db))
}

// ## What the claims mean
// A mutation could copy a secret into another table, where a later query would show it.

spec fn agree_but_for_names(first: State, second: State) -> Bool {
  have_same_tickets(first, second) and identical(first.notes.contents(), second.notes.contents())
}

spec fn agree_but_for_notes(first: State, second: State) -> Bool {
  have_same_tickets(first, second)
    and identical(first.glossaries.contents(), second.glossaries.contents())
}

spec fn have_same_tickets(first: State, second: State) -> Bool {
  identical(first.names.contents(), second.names.contents())
    and identical(first.tickets.contents(), second.tickets.contents())
    and identical(first.messages.contents(), second.messages.contents())
}
