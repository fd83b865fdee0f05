// Proves that no call about tickets or saved names depends on what its caller may not know. Each
// proof makes a call twice, with only a secret changed, and compares what comes of it. Nothing runs
// this code.
import calls { Seen }
import extra/data_table { Query, ServerPage }
import server/backend { Staff, Tx, User }
import server/private_rows { Private }
import ../share/glossary { Glossary }
import ../share/limits { Body, NameList, NameToSave, NamesToSave }
import ../share/names { PrivateName }
import ../share/terms { Tray }
import ./access
import ./assigning
import ./desk
import ./ending
import ./follow_ups
import ./notes
import ./opening { Opening }
import ./queue
import ./roles
import ./saved_names
import ./state { Message, State, Ticket }
import ./threads
import ./tickets

// ## The calls
// These are all the exports about those, with their arguments. Add a case for each new one.

pub type StaffQuery = ticket(id: Text) | notes(id: Text) | tray_sizes | queue(Tray, Query)

pub type StaffMutation =
  | reply(id: Text, seen: Seen<Int>, body: Body)
  | add_note(id: Text, body: Body)
  | assign(id: Text, seen: Seen<Text?>, assignee_id: Text?)
  | close(id: Text, seen: Seen<Int>)

pub type UserQuery = mine | one(id: Text) | names_from(id: Text?) | saved_names

// `opening.open` is given no data, so this has the change that it returns.
pub type UserMutation =
  | open(Opening)
  | follow_up(id: Text, added: NameList, body: Body, previewed: Text)
  | close(id: Text, seen: Seen<Int>)
  | erase_names(id: Text)
  | delete(id: Text)
  | save_names(added: NamesToSave)
  | remove_name(text: Text)
  | remove_all_names(seen: Seen<Int>)

// These have proofs of their own, since with the rest they'd take too long.
pub type Freeing = free(text: Text, id: Text?) | put_back(name: NameToSave)

type Reply =
  | desk_ticket(desk.DeskTicket)
  | notes(List<notes.ShownNote>)
  | tray_sizes(List<queue.TraySize>)
  | queue(ServerPage<queue.Row>)
  | own_tickets(List<tickets.Listed>)
  | own_ticket(tickets.OwnTicket)
  | names(List<PrivateName>?)
  | name(PrivateName?)
  | id(Text)
  | count(Int)
  | done(())

fn StaffQuery.run(self, db: State, staff: Staff) -> Reply {
  match self {
    :ticket(id) => :desk_ticket(desk.ticket(staff, db, id))
    :notes(id) => :notes(notes.list(staff, db, id))
    :tray_sizes => :tray_sizes(queue.sizes(staff, db))
    :queue(tray, query) => :queue(queue.list(staff, db, tray, query))
  }
}

fn StaffMutation.run(self, edit db: State, edit tx: Tx, staff: Staff) -> Reply {
  :done(match self {
    :reply(id, seen, body) => desk.reply(staff, edit db, edit tx, id, seen, body)
    :add_note(id, body) => notes.add(staff, edit db, edit tx, id, body)
    :assign(id, seen, chosen) => assigning.assign(staff, edit db, edit tx, id, seen, chosen)
    :close(id, seen) => desk.close(staff, edit db, edit tx, id, seen)
  })
}

fn UserQuery.run(self, db: State, user: User) -> Reply {
  match self {
    :mine => :own_tickets(tickets.mine(user, db))
    :one(id) => :own_ticket(tickets.one(user, db, id))
    :names_from(id) => :names(tickets.names_from(user, db, id))
    :saved_names => :names(saved_names.list(user, db))
  }
}

// Opening a ticket and following up each have proofs of their own, since with the rest they'd take
// too long.
fn open(change: Opening, edit world: World, user: User) -> Reply {
  :id(change.save(user, edit world.db, edit world.tx))
}

fn UserMutation.run(self, edit db: State, edit tx: Tx, user: User) -> Reply {
  :done(match self {
    :open(change) => return :id(change.save(user, edit db, edit tx))
    :follow_up(id, added, body, previewed) =>
      follow_ups.send(user, edit db, edit tx, id, added, body, previewed)
    :close(id, seen) => ending.close(user, edit db, edit tx, id, seen)
    :erase_names(id) => ending.erase_names(user, edit db, id)
    :delete(id) => ending.delete(user, edit db, id)
    :save_names(added) => return :count(saved_names.add(user, edit db, added))
    :remove_name(text) => saved_names.remove(user, edit db, text)
    :remove_all_names(seen) => saved_names.remove_all(user, edit db, seen)
  })
}

fn Freeing.run(self, edit db: State, user: User) -> Reply {
  match self {
    :free(text, id) => :name(saved_names.free(user, edit db, text, id))
    :put_back(name) => :done(saved_names.put_back(user, edit db, name))
  }
}

// A refusal can give a secret away too, so those are compared as well.
type Outcome<E> = replied(Reply) | refused(E)

fn outcome<E>(call: fn() -> Reply fails E) -> Outcome<E> {
  :replied(call() catch refusal { return :refused(refusal) })
}

// A mutation is made in two of these. The second brings the secret, and takes the rest from the
// first.
pub type World { db: State, tx: Tx }

// ## Staff can't tell anything about private names
// The second call has any other glossaries and saved lists at all.

pub fn names_change_no_staff_query(
  edit db: State,
  other: State,
  staff: Staff,
  query: StaffQuery,
) -> ProofOnly<Bool> fails nothing {
  claim result

  before = outcome(() => query.run(db, staff))
  (db.glossaries, db.saved_lists) = (copy other.glossaries, copy other.saved_lists)
  after = outcome(() => query.run(db, staff))
  proof_only(identical(before, after))
}

pub fn names_change_no_staff_mutation(
  edit first: World,
  edit second: World,
  staff: Staff,
  mutation: StaffMutation,
) -> ProofOnly<Bool> fails nothing {
  claim result

  second = World {
    db: State {
      ..copy first.db,
      glossaries: copy second.db.glossaries,
      saved_lists: copy second.db.saved_lists,
    },
    tx: copy first.tx,
  }

  one = outcome(() => mutation.run(edit first.db, edit first.tx, staff))
  other = outcome(() => mutation.run(edit second.db, edit second.tx, staff))
  proof_only(identical(one, other) and agree_but_for_names(first.db, second.db))
}

// Staff can call a customer's exports too, and may have been the ticket's customer.
pub fn names_change_no_other_query_by_staff(
  edit db: State,
  other: State,
  user: User,
  query: UserQuery,
) -> ProofOnly<Bool> fails nothing {
  claim result

  if roles.with_rank(user.role) is :customer { return proof_only(true) }
  before = outcome(() => query.run(db, user))
  (db.glossaries, db.saved_lists) = (copy other.glossaries, copy other.saved_lists)
  after = outcome(() => query.run(db, user))
  proof_only(identical(before, after))
}

pub fn staff_are_refused_other_mutations(
  edit first: World,
  edit second: World,
  user: User,
  mutation: UserMutation,
) -> ProofOnly<Bool> fails nothing {
  claim result

  if roles.with_rank(user.role) is :customer { return proof_only(true) }
  one = outcome(() => mutation.run(edit first.db, edit first.tx, user))
  other = outcome(() => mutation.run(edit second.db, edit second.tx, user))
  proof_only(one is :refused(_) and identical(one, other))
}

pub fn staff_are_refused_freeing(
  edit first: State,
  edit second: State,
  user: User,
  call: Freeing,
) -> ProofOnly<Bool> fails nothing {
  claim result

  if roles.with_rank(user.role) is :customer { return proof_only(true) }
  one = outcome(() => call.run(edit first, user))
  other = outcome(() => call.run(edit second, user))
  proof_only(one is :refused(_) and identical(one, other))
}

// ## Customers can't tell anything about notes

pub fn notes_change_no_customer_query(
  edit db: State,
  other: State,
  user: User,
  query: UserQuery,
) -> ProofOnly<Bool> fails nothing {
  claim result

  before = outcome(() => query.run(db, user))
  db.notes = copy other.notes
  after = outcome(() => query.run(db, user))
  proof_only(identical(before, after))
}

pub fn notes_change_no_opening(
  edit first: World,
  edit second: World,
  user: User,
  change: Opening,
) -> ProofOnly<Bool> fails nothing {
  claim result

  second = World { db: State { ..copy first.db, notes: copy second.db.notes }, tx: copy first.tx }
  one = outcome(() => open(change, edit first, user))
  other = outcome(() => open(change, edit second, user))
  proof_only(identical(one, other) and agree_but_for_notes(first.db, second.db))
}

pub fn notes_change_no_follow_up(
  edit first: World,
  edit second: World,
  user: User,
  mutation: UserMutation,
) -> ProofOnly<Bool> fails nothing {
  claim result

  if mutation is not :follow_up(_, _, _, _) { return proof_only(true) }
  second = World { db: State { ..copy first.db, notes: copy second.db.notes }, tx: copy first.tx }
  one = outcome(() => mutation.run(edit first.db, edit first.tx, user))
  other = outcome(() => mutation.run(edit second.db, edit second.tx, user))
  prove identical(one, other)
  prove identical(first.db.glossaries.contents(), second.db.glossaries.contents())
  prove identical(first.db.tickets.contents(), second.db.tickets.contents())
  prove identical(first.db.messages.contents(), second.db.messages.contents())
  proof_only(identical(one, other) and agree_but_for_notes(first.db, second.db))
}

pub fn notes_change_no_other_mutation(
  edit first: World,
  edit second: World,
  user: User,
  mutation: UserMutation,
) -> ProofOnly<Bool> fails nothing {
  claim result

  if mutation is :open(_) | :follow_up(_, _, _, _) { return proof_only(true) }
  second = World { db: State { ..copy first.db, notes: copy second.db.notes }, tx: copy first.tx }
  one = outcome(() => mutation.run(edit first.db, edit first.tx, user))
  other = outcome(() => mutation.run(edit second.db, edit second.tx, user))
  proof_only(identical(one, other) and agree_but_for_notes(first.db, second.db))
}

pub fn notes_change_no_freeing(
  edit first: State,
  edit second: State,
  user: User,
  call: Freeing,
) -> ProofOnly<Bool> fails nothing {
  claim result

  second = State { ..copy first, notes: copy second.notes }
  one = outcome(() => call.run(edit first, user))
  other = outcome(() => call.run(edit second, user))
  proof_only(identical(one, other) and agree_but_for_notes(first, second))
}

// ## Customers can't tell anything about another's ticket

// What one ticket, its glossary and one of its messages are changed to, where none removes a row.
// Any other tickets at all can be reached by such changes, one after another.
pub type Rows {
  id: Text,
  ticket: Ticket?,
  glossary: Private<Glossary>?,
  position: Int,
  message: Message?,
}

fn Rows.save(self, edit db: State) {
  key = (@id, @position)
  if @ticket is some(ticket) { db.tickets.put(@id, ticket) } else { db.tickets.remove(@id) }
  if @glossary is some(row) { db.glossaries.put(@id, row) } else { db.glossaries.remove(@id) }
  if @message is some(message) { db.messages.put(key, message) } else { db.messages.remove(key) }
}

// Whether the ticket or its glossary is the user's, before the change or after it.
fn Rows.belong_to(self, db: State, user: User) -> Bool {
  db.tickets.get(@id)?.customer_id == user.id
    or db.glossaries.get(@id)?.owner == user.id
    or @ticket?.customer_id == user.id
    or @glossary?.owner == user.id
}

pub fn other_tickets_change_no_query(
  edit db: State,
  rows: Rows,
  user: User,
  query: UserQuery,
) -> ProofOnly<Bool> fails nothing {
  claim result

  if rows.belong_to(db, user) { return proof_only(true) }
  before = outcome(() => query.run(db, user))
  spec unchanged = db
  rows.save(edit db)
  proof finds_same_tickets(unchanged, db, user)
  proof if query is :one(id) and id != rows.id { finds_same_messages(unchanged, db, id) }
  after = outcome(() => query.run(db, user))
  proof_only(identical(before, after))
}

pub fn other_tickets_change_no_follow_up(
  edit first: World,
  edit second: World,
  rows: Rows,
  user: User,
  mutation: UserMutation,
) -> ProofOnly<Bool> fails nothing {
  claim result

  :follow_up(id, _, _, _) = mutation else return proof_only(true)
  if rows.belong_to(first.db, user) { return proof_only(true) }
  second = copy first
  rows.save(edit second.db)
  prove if id != rows.id {
    first.db.messages.count_under(id) == second.db.messages.count_under(id)
  }

  proof if id != rows.id { finds_same_messages(first.db, second.db, id) }
  one = outcome(() => mutation.run(edit first.db, edit first.tx, user))
  other = outcome(() => mutation.run(edit second.db, edit second.tx, user))
  prove identical(one, other)
  proof_only(identical(one, other) and agree_but_for_ticket(first.db, second.db, rows.id))
}

pub fn other_tickets_change_no_opening(
  edit first: World,
  edit second: World,
  rows: Rows,
  user: User,
  change: Opening,
) -> ProofOnly<Bool> fails nothing {
  claim result

  // A new ticket is refused if it has drawn another's id, which its customer is never told.
  if rows.belong_to(first.db, user) or change.id == rows.id { return proof_only(true) }
  second = copy first
  rows.save(edit second.db)
  proof finds_same_tickets(first.db, second.db, user)
  one = outcome(() => open(change, edit first, user))
  other = outcome(() => open(change, edit second, user))
  prove identical(one, other)
  proof_only(identical(one, other) and agree_but_for_ticket(first.db, second.db, rows.id))
}

pub fn other_tickets_change_no_other_mutation(
  edit first: World,
  edit second: World,
  rows: Rows,
  user: User,
  mutation: UserMutation,
) -> ProofOnly<Bool> fails nothing {
  claim result

  if rows.belong_to(first.db, user) or mutation is :open(_) | :follow_up(_, _, _, _) {
    return proof_only(true)
  }

  second = copy first
  rows.save(edit second.db)
  one = outcome(() => mutation.run(edit first.db, edit first.tx, user))
  other = outcome(() => mutation.run(edit second.db, edit second.tx, user))
  prove identical(one, other) by { cases mutation }
  proof_only(identical(one, other) and agree_but_for_ticket(first.db, second.db, rows.id))
}

pub fn other_tickets_change_no_freeing(
  edit first: State,
  edit second: State,
  rows: Rows,
  user: User,
  call: Freeing,
) -> ProofOnly<Bool> fails nothing {
  claim result

  if rows.belong_to(first, user) { return proof_only(true) }
  second = copy first
  rows.save(edit second)
  prove if call is :free(_, some(id)) {
    identical(access.own_glossary(first, user, id), access.own_glossary(second, user, id))
  }

  one = outcome(() => call.run(edit first, user))
  other = outcome(() => call.run(edit second, user))
  prove identical(one, other)
  proof_only(identical(one, other) and agree_but_for_ticket(first, second, rows.id))
}

// ## Customers can't tell anything about another's saved names
// The second call has any other saved lists at all, but for the caller's own.

fn keeps_own_list(db: State, other: State, user: User) -> Bool {
  db.saved_lists.get(user.id) == other.saved_lists.get(user.id)
}

fn World.with_lists_of(self, other: State) -> World {
  World { db: State { ..copy @db, saved_lists: copy other.saved_lists }, tx: copy @tx }
}

pub fn other_lists_change_no_query(
  edit db: State,
  other: State,
  user: User,
  query: UserQuery,
) -> ProofOnly<Bool> fails nothing {
  claim result

  if not keeps_own_list(db, other, user) { return proof_only(true) }
  before = outcome(() => query.run(db, user))
  db.saved_lists = copy other.saved_lists
  after = outcome(() => query.run(db, user))
  proof_only(identical(before, after))
}

pub fn other_lists_change_no_opening(
  edit first: World,
  edit second: World,
  user: User,
  change: Opening,
) -> ProofOnly<Bool> fails nothing {
  claim result

  if not keeps_own_list(first.db, second.db, user) { return proof_only(true) }
  second = first.with_lists_of(second.db)
  one = outcome(() => open(change, edit first, user))
  other = outcome(() => open(change, edit second, user))
  proof_only(identical(one, other) and agree_but_for_lists(first.db, second.db, user))
}

pub fn other_lists_change_no_follow_up(
  edit first: World,
  edit second: World,
  user: User,
  mutation: UserMutation,
) -> ProofOnly<Bool> fails nothing {
  claim result

  if not keeps_own_list(first.db, second.db, user) or mutation is not :follow_up(_, _, _, _) {
    return proof_only(true)
  }

  second = first.with_lists_of(second.db)
  one = outcome(() => mutation.run(edit first.db, edit first.tx, user))
  other = outcome(() => mutation.run(edit second.db, edit second.tx, user))
  proof_only(identical(one, other) and agree_but_for_lists(first.db, second.db, user))
}

pub fn other_lists_change_no_other_mutation(
  edit first: World,
  edit second: World,
  user: User,
  mutation: UserMutation,
) -> ProofOnly<Bool> fails nothing {
  claim result

  if not keeps_own_list(first.db, second.db, user)
      or mutation is :open(_) | :follow_up(_, _, _, _) {
    return proof_only(true)
  }

  second = first.with_lists_of(second.db)
  one = outcome(() => mutation.run(edit first.db, edit first.tx, user))
  other = outcome(() => mutation.run(edit second.db, edit second.tx, user))
  proof_only(identical(one, other) and agree_but_for_lists(first.db, second.db, user))
}

pub fn other_lists_change_no_freeing(
  edit first: State,
  edit second: State,
  user: User,
  call: Freeing,
) -> ProofOnly<Bool> fails nothing {
  claim result

  if not keeps_own_list(first, second, user) { return proof_only(true) }
  second = State { ..copy first, saved_lists: copy second.saved_lists }
  one = outcome(() => call.run(edit first, user))
  other = outcome(() => call.run(edit second, user))
  proof_only(identical(one, other) and agree_but_for_lists(first, second, user))
}

// ## What the claims mean
// A mutation could copy a secret into another table, where a later query would show it.

spec fn agree_but_for_names(first: State, second: State) -> Bool {
  have_same_tickets(first, second) and identical(first.notes.contents(), second.notes.contents())
}

spec fn agree_but_for_notes(first: State, second: State) -> Bool {
  have_same_tickets(first, second)
    and identical(first.glossaries.contents(), second.glossaries.contents())
    and identical(first.saved_lists.contents(), second.saved_lists.contents())
}

spec fn agree_but_for_lists(first: State, second: State, user: User) -> Bool {
  agree_but_for_names(first, second)
    and identical(first.glossaries.contents(), second.glossaries.contents())
    and identical(first.saved_lists.row(user.id), second.saved_lists.row(user.id))
}

spec fn agree_but_for_ticket(first: State, second: State, hidden_id: Text) -> Bool {
  identical(first.saved_lists.contents(), second.saved_lists.contents())
    and (every id: Text {
      id == hidden_id
        or (identical(first.tickets.row(id), second.tickets.row(id))
          and identical(first.glossaries.row(id), second.glossaries.row(id)))
    })
    and every key: (Text, Int) {
      key.0 == hidden_id or first.messages.row(key) == second.messages.row(key)
    }
}

spec fn have_same_tickets(first: State, second: State) -> Bool {
  identical(first.names.contents(), second.names.contents())
    and identical(first.tickets.contents(), second.tickets.contents())
    and identical(first.messages.contents(), second.messages.contents())
}

// A walk gives its rows in order, so it gives the same list wherever those rows are the same.
proof fn finds_same_tickets(first: State, second: State, user: User) {
  require every id: Text {
    first.tickets.row(id) == second.tickets.row(id)
      or (first.tickets.row(id)?.customer_id != user.id
        and second.tickets.row(id)?.customer_id != user.id)
  }

  claim if access.own_tickets(first, user) returns these
      and access.own_tickets(second, user) returns those {
    identical(these, those)
  }

  if access.own_tickets(first, user) returns these
      and access.own_tickets(second, user) returns those {
    same_members_sorted(these, those, (a, b) => a.0 < b.0)
  }
}

proof fn finds_same_messages(first: State, second: State, id: Text) {
  require every key: (Text, Int) {
    key.0 != id or first.messages.row(key) == second.messages.row(key)
  }

  claim if threads.messages(first, id) returns these
      and threads.messages(second, id) returns those {
    identical(these, those)
  }

  if threads.messages(first, id) returns these and threads.messages(second, id) returns those {
    same_members_sorted(these, those, (a, b) => a.0.1 < b.0.1)
  }
}
