// These tests break each rule in `State.rules` on purpose. The mutations never do, so nothing else
// would notice if a rule were weakened or removed.
import random
import ../share/names { tables }

// Ann and Bo are customers, and Eve is an engineer. Ann has the tickets "open" and "closed", and
// "erased", which has no private names.
fn sample_state() -> State {
  var sample = State {}
  for (id, status) in [("open", Status.answered), ("closed", Status.closed)] {
    sample.tickets.insert(id, ticket_of("ann", status))
    sample.messages.insert((id, 0), message_from("ann", :customer))
    sample.notes.insert((id, 0), note_saying("Hmm"))
    sample.glossaries.insert(id, glossary_of("ann", "patients"))
  }

  sample.tickets.insert("erased", ticket_of("ann", :closed))
  sample
}

fn ticket_of(customer_id: Str, status: Status = :needs_reply) -> Ticket {
  Ticket {
    customer_id,
    subject: "table_1 is slow",
    subject_dollars: :end_words,
    topic: :slow_query,
    urgency: :normal,
    stand_ins: ["table_1"],
    status,
    status_since: Moment.epoch(),
    opened_at: Moment.epoch(),
    updated_at: Moment.epoch(),
  }
}

fn message_from(author_id: Str, side: Side) -> Message {
  Message { side, author_id, body: "Hello", dollars: :end_words, sent_at: Moment.epoch() }
}

fn note_saying(body: Str, by: Str = "eve") -> Private<Note> {
  Private(notes_owner, Note { author_id: by, body, written_at: Moment.epoch(), messages_before: 1 })
}

// It lists `patients`, and table_1 stands for `real`.
fn glossary_of(owner: Str, real: Str) -> Private<Glossary> {
  var glossary = Glossary { names: tables(["patients"]) }
  glossary.swaps["table_1"] = real
  Private(owner, glossary)
}

fn is_allowed(user_id: Str, make_edit: fn(edit State)) -> Bool {
  broken_rule(user_id, make_edit) is none
}

// The name of the first rule that the edit breaks, or its message if it has one.
fn broken_rule(user_id: Str, make_edit: fn(edit State)) -> Text? {
  broken_in(sample_state(), user_id, make_edit)
}

fn broken_in(before: State, user_id: Str, make_edit: fn(edit State)) -> Text? {
  role = if user_id == "eve" { Role.engineer } else { Role.customer }
  var after = copy before, tx = saved_state.fake_tx(user_id, Moment.epoch(), role.rank())
  make_edit(edit after)
  saved_state.run_rules(before, after, edit tx)
  tx.broken_rule.map(broken => "{broken.text()}")
}

fn may_open(user_id: Str, ticket: Ticket) -> Bool {
  is_allowed(user_id, db => {
    db.tickets.put("new", ticket)
    db.glossaries.put("new", glossary_of(user_id, "patients"))
  })
}

// Saves a glossary of Ann's open ticket, and the list that goes with it.
fn save_glossary(edit db: State, glossary: Glossary) {
  db.glossaries.put("open", Private("ann", glossary))
  db.tickets.put("open", Ticket { ..ticket_of("ann"), stand_ins: glossary.stand_ins() })
}

fn may_post(user_id: Str, ticket_id: Str, message: Message) -> Bool {
  is_allowed(user_id, db => db.messages.put((ticket_id, 1), message))
}

fn delete(edit db: State, id: Str) {
  db.tickets.remove(id)
  db.messages.remove((id, 0))
  db.notes.remove((id, 0))
  db.glossaries.remove(id)
}

test "only staff can set someone else's name" {
  expect is_allowed(each("ann", "eve"), db => db.names.put("ann", "Ann"))
  expect not is_allowed("bo", db => db.names.put("ann", "Ann"))
}

test "nobody writes in someone else's name" {
  expect may_open("ann", ticket_of("ann"))
  expect not may_open(each("bo", "eve"), ticket_of("ann"))
  expect broken_rule(each("bo", "eve"), db => db.tickets.put("new", ticket_of("ann")))
    == "nobody writes in someone else's name"
  expect not may_post("eve", "open", message_from("ann", :support))
  expect broken_rule("eve", db => db.notes.put(("open", 1), note_saying("Aha", by: "fay")))
    == "nobody writes in someone else's name"
}

test "a ticket stays its customer's" {
  expect broken_rule("eve", db => db.tickets.put(each("open", "closed"), ticket_of("eve", :closed)))
    == "a ticket stays its customer's"
}

test "only its customer or staff change a ticket, and staff can't delete it" {
  expect is_allowed(each("ann", "eve"), db => db.tickets.put("open", ticket_of("ann", :closed)))
  expect not is_allowed("bo", db => db.tickets.put("open", ticket_of("ann", :closed)))
  expect is_allowed("ann", db => delete(edit db, each("open", "closed")))
  expect not is_allowed("eve", db => delete(edit db, "erased"))
}

test "only staff reply, and customers only write on their own tickets" {
  expect may_post("ann", "open", message_from("ann", :customer))
  expect may_post("eve", "open", message_from("eve", :support))
  expect not may_post("ann", "open", message_from("ann", :support))
  for other in ["eve", "bo"] {
    expect broken_rule(other, db => db.messages.put(("open", 1), message_from(other, :customer)))
      == "only staff reply, and customers only write on their own tickets"
  }
}

test "only staff add notes, which stay until their ticket goes" {
  expect is_allowed("eve", db => db.notes.put((each("open", "closed"), 1), note_saying("Aha")))
  expect not is_allowed("ann", db => db.notes.put(("open", 1), note_saying("Aha")))
  expect not is_allowed("eve", db => db.notes.put(("open", 0), note_saying("Aha")))
  expect not is_allowed(each("ann", "eve"), db => db.notes.remove(("open", 0)))
}

test "what was sent is never edited, and only goes with its ticket" {
  edited = Message { ..message_from("ann", :customer), body: "Goodbye" }
  expect not is_allowed("ann", db => db.messages.put(("open", 0), edited))
  expect not is_allowed("ann", db => db.messages.remove(("open", 0)))
  expect not is_allowed("ann", db => db.tickets.put("open", Ticket {
    ..ticket_of("ann"),
    subject: "Hi",
  }))
}

test "$$ ends a word in every new text" {
  older = Message { ..message_from("ann", :customer), dollars: :continue_words }
  expect not may_post("ann", "open", older)
  expect not may_open("ann", Ticket { ..ticket_of("ann"), subject_dollars: :continue_words })
}

test "an older subject keeps its rule for $$" {
  var before = sample_state()
  before.tickets.put("open", Ticket { ..ticket_of("ann"), subject_dollars: :continue_words })
  expect broken_in(before, "ann", db => db.tickets.put("open", ticket_of("ann")))
    == "what was sent is never edited, and only goes with its ticket"
}

test "a closed ticket stays closed, and takes no messages" {
  expect not is_allowed(each("ann", "eve"), db => db.tickets.put("closed", ticket_of("ann")))
  expect not may_post("ann", "closed", message_from("ann", :customer))
  expect not may_post("eve", "closed", message_from("eve", :support))
}

test "only its customer changes a list of private names" {
  expect is_allowed("ann", db => db.glossaries.remove("closed"))
  expect not is_allowed(each("bo", "eve"), db => db.glossaries.remove("closed"))
  expect not is_allowed(
    each("ann", "eve"),
    db => db.glossaries.put("closed", glossary_of("eve", "patients")),
  )
}

fn saved_list_of(owner: Str) -> Private<SavedList> {
  Private(owner, SavedList { names: tables(["größe", "dob"]) })
}

test "only its customer changes a saved list" {
  expect is_allowed("ann", db => db.saved_lists.put("ann", saved_list_of("ann")))
  for (user_id, key, owner) in [
    ("bo", "ann", "ann"), ("bo", "ann", "bo"), ("bo", "bo", "ann"), ("eve", "eve", "eve"),
  ] {
    expect broken_rule(user_id, db => db.saved_lists.put(key, saved_list_of(owner)))
      == "only its customer changes a saved list"
  }

  var before = sample_state()
  before.saved_lists.put("ann", saved_list_of("ann"))
  expect broken_in(before, each("bo", "eve"), db => db.saved_lists.remove("ann")) is not none
}

test "no change is to both a saved list and a ticket" {
  changed = each("ticket", "message", "names")
  expect "no change is to both a saved list and a ticket" == broken_rule("ann", db => {
    db.saved_lists.put("ann", saved_list_of("ann"))
    if changed == "ticket" { db.tickets.put("open", ticket_of("ann", :closed)) }
    if changed == "message" { db.messages.put(("open", 1), message_from("ann", :customer)) }
    if changed == "names" { db.glossaries.remove("closed") }
  })
}

test "the substitutions stay the same until the ticket is closed" {
  var grown = Glossary { names: tables(["patients", "visits"]) }
  grown.swaps["table_1"] = "patients"
  grown.swaps["table_2"] = "visits"
  expect is_allowed("ann", db => save_glossary(edit db, grown))

  unlisted = Glossary { ..grown, names: tables(["visits"]) }
  expect not is_allowed("ann", db => save_glossary(edit db, unlisted))
  expect not is_allowed("ann", db => db.glossaries.put("open", glossary_of("ann", "visits")))
  expect not is_allowed("ann", db => db.glossaries.remove("open"))
}

test "a ticket's list of stand-ins is its glossary's" {
  rule = "a ticket's list of stand-ins is its glossary's"
  listed = each<List<Text>>([], ["table_2"], ["table_1", "visits"])
  wrong = Ticket { ..ticket_of("ann"), stand_ins: listed }
  expect broken_rule(each("ann", "eve"), db => db.tickets.put("open", wrong)) == rule
  expect not may_open("ann", wrong)
  expect broken_rule("ann", db => db.tickets.put("new", ticket_of("ann"))) == rule
  expect broken_rule("ann", db => db.glossaries.put("new", glossary_of("ann", "patients"))) == rule

  var grown = Glossary { names: tables(["patients", "visits"]) }
  grown.swaps["table_1"] = "patients"
  grown.swaps["table_2"] = "visits"
  expect broken_rule("ann", db => db.glossaries.put("open", Private("ann", grown))) == rule
}

test "a customer's text is saved without its private names" {
  text: Text = each("patients", "FROM PATIENTS;")
  asked = Message { ..message_from("ann", :customer), body: text }
  expect broken_rule("ann", db => db.messages.put(("open", 1), asked))
    == "a customer's text is saved without its private names"
  expect not may_open("ann", Ticket { ..ticket_of("ann"), subject: text })
  expect may_post("ann", "open", Message { ..asked, body: "table_1, patients_old" })

  // Refusing an engineer's guess would tell them that it's right.
  expect may_post("eve", "open", Message { ..message_from("eve", :support), body: text })
}

test "a deleted ticket leaves nothing behind" {
  left = each("message", "note", "names")
  expect not is_allowed("ann", db => {
    db.tickets.remove("open")
    if left != "message" { db.messages.remove(("open", 0)) }
    if left != "note" { db.notes.remove(("open", 0)) }
    if left != "names" { db.glossaries.remove("open") }
  })
}

// ## A customer's room

const advice = "Open your tickets in another tab, delete an old ticket, and send this again."
const over_tickets = "You have as many tickets as one account can keep. {advice}"
const over_bytes = "Your account has no room for this. {advice}"

// Ann has four tickets, which leave her `spare` bytes.
fn nearly_full(spare: Int) -> State {
  var db = sample_state()
  counted = 3 * "table_1 is slow".size + 2 * "Hello".size + 4 * "patients".size
  add_closed(edit db, "large", "ann", "", "x".repeat(10_000 - spare - counted))
  filler = Message { ..message_from("ann", :customer), body: "x".repeat(10_000) }
  for position in 1..5_000 { db.messages.put(("large", position), filler) }
  db
}

fn add_closed(edit db: State, id: Str, owner: Str, subject: Str, question: Str) {
  db.tickets.put(id, Ticket { ..ticket_of(owner, :closed), subject })
  db.messages.put((id, 0), Message { ..message_from(owner, :customer), body: question })
}

// Adds a ticket with texts of any size, and returns how many of their bytes count toward Ann's
// room.
fn add_any_ticket(edit db: State, id: Str, edit rng: random.Rng) -> Int {
  texts = List.filled_by(6, _ => "é".repeat(1 + rng.below(100)))
  [subject, question, reply, note, name, spelling] = texts else panic("there are six")
  (owner, is_erased): (Str, Bool) =
    (if rng.below(3) == 0 { "bo" } else { "ann" }, rng.below(3) == 0)
  add_closed(edit db, id, owner, subject, question)

  // Ann may have been an engineer for a while.
  db.messages.put((id, 1), Message { ..message_from("ann", :support), body: reply })
  db.notes.put((id, 0), note_saying(note, by: "ann"))
  var glossary = Glossary { names: names.that_cover(name, :other) }
  glossary.swaps["table_1"] = spelling
  db.glossaries.put(id, Private(owner, glossary))
  if is_erased { db.glossaries.remove(id) }
  if owner != "ann" { return 0 }
  subject.size + question.size + if is_erased { 0 } else { name.size + spelling.size }
}

test "whatever is kept, a follow-up is refused just when it, its names and its spellings don't fit" {
  set_time_limit(2m)
  var grown = Glossary { names: tables(["patients", "größe"]) }
  grown.swaps["table_1"] = "patients"
  grown.swaps["TABLE_1"] = "PATIENTS"
  large = nearly_full(5_000)
  var rng = random.new(1)
  for count in 0..30 {
    var before = copy large, spare = 5_000 - "größe".size - "PATIENTS".size
    for at in 0..count % 6 { spare -= add_any_ticket(edit before, "{at}", edit rng) }
    for size in [spare, spare + 1] {
      broken = broken_in(before, "ann", db => {
        db.messages.put(("open", 1), Message {
          ..message_from("ann", :customer),
          body: "x".repeat(size),
        })

        save_glossary(edit db, grown)
      })

      expect broken == if size > spare { some(over_bytes) } else { none }
    }
  }
}

test "a ticket is refused just when it's one too many, or its subject and names don't fit" {
  needed = "table_1 is slow".size + 2 * "patients".size
  cases: [(Int, Int, Text?)] = [
    (999, needed, none),
    (1_000, needed, over_tickets),
    (999, needed - 1, over_bytes),
  ]
  for (count, spare, broken) in cases {
    before = with_tickets(nearly_full(spare), count)
    for (user_id, expected) in [("ann", broken), ("bo", none)] {
      expect expected == broken_in(before, user_id, db => {
        db.tickets.put("new", ticket_of(user_id))
        db.glossaries.put("new", glossary_of(user_id, "patients"))
      })
    }
  }
}

test "saved names count toward their own customer's bytes, and can always be removed" {
  for spare in [9, 10] {
    var db = nearly_full(spare)
    db.saved_lists.put("bo", saved_list_of("bo"))
    expect broken_in(db, "ann", it => it.saved_lists.put("ann", saved_list_of("ann")))
      == if spare < "größedob".size { some(over_bytes) } else { none }

    db.saved_lists.put("ann", saved_list_of("ann"))
    message = Message { ..message_from("ann", :customer), body: "x" }
    expect broken_in(db, "ann", it => it.messages.put(("open", 1), message)) == over_bytes
    expect broken_in(db, "ann", it => it.saved_lists.remove("ann")) is none
  }
}

fn with_tickets(take db: State, count: Int) -> State {
  for at in db.tickets.size()..count { add_closed(edit db, "{at}", "ann", "", "") }
  db
}

test "a customer who's over both limits can still close, erase, delete and be answered" {
  before = with_tickets(nearly_full(-1_000), 1_200)
  expect broken_in(before, "ann", db => db.tickets.put("open", ticket_of("ann", :closed))) is none
  expect broken_in(before, "ann", db => db.glossaries.remove("closed")) is none
  expect broken_in(before, "ann", db => delete(edit db, "open")) is none
  expect broken_in(before, "eve", db => db.messages.put(("open", 1), message_from("eve", :support)))
    is none
  expect broken_in(before, "eve", db => db.notes.put(("open", 1), note_saying("Aha"))) is none
  expect broken_in(
    before,
    "ann",
    db => db.messages.put(("open", 1), message_from("ann", :customer)),
  ) == over_bytes
}
