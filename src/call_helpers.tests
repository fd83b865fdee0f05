// What scenes share for calling the server with no page. Their users come from account.tests and
// people.tests, and page_helpers.tests has what they do in a tab.
import calls { ExportCall, Seen }
import tasks
import server/scenarios { TestClient, wait }
import ../share/limits { Body, Subject }
import ../share/names { PrivateName, columns, tables }
import ../share/saved_hiding
import ../share/terms { Urgency }
import ./desk
import ./follow_ups
import ./opening { Preview, Question }
import ./people { invited }
import ./saved_names
import ./tickets

// ## Tickets

// The call that the page would make, with its preview, for a customer who has these `saved` names.
pub fn asking(
  listed: [PrivateName],
  subject: Subject,
  body: Body,
  urgency: Urgency = :normal,
  saved: [PrivateName] = [],
) -> ExportCall<Text> {
  hidden = saved_hiding.hide_question(saved_hiding.prepare(saved), listed, subject, body) catch _ {
    panic("too many names")
  }

  question = Question { topic: :slow_query, urgency, names: listed, subject, body }
  Server.opening.open(question, Preview { subject: hidden.subject, body: hidden.body })
}

// Opens the ticket that most scenes start from, and returns its id. Engineers get "table_1 is slow"
// and "SELECT column_1 FROM table_1;". It doesn't use the name `visits`, which is listed too.
pub fn ask_about_patients(customer: TestClient) -> Text {
  listed = tables(["visits", "patients"]) + columns(["hiv_status"])
  customer.send(asking(listed, "patients is slow", "SELECT hiv_status FROM patients;"))
}

// The call that the customer's page would make now, with its preview.
pub fn following_up(
  customer: TestClient,
  id: Str,
  body: Body,
  added: [PrivateName] = [],
) -> ExportCall<()> {
  ticket = customer.send(Server.tickets.one(id))
  glossary = ticket.glossary else panic("it has its names")
  (saved, fresh) =
    (saved_hiding.prepare(saved_by(customer)), names.not_yet_in(glossary.names, added))
  earlier = [ticket.subject] + ticket.entries.map(entry => entry.body)
  hidden = saved_hiding.hide_follow_up(saved, glossary, fresh, body, earlier) catch _ {
    panic("too many names")
  }

  Server.follow_ups.send(id, added, body, hidden.body)
}

// The names on a ticket's list, sorted.
pub fn listed_on(customer: TestClient, id: Str) -> List<Text> {
  glossary = customer.send(Server.tickets.one(id)).glossary else panic("it has its names")
  glossary.names.map(name => Text(name.text)).sorted()
}

// ## Engineers

pub fn engineer(name: Str) -> TestClient { invited(name, :engineer).0 }

// A reply from someone who has read the whole ticket.
pub fn replying(staff: TestClient, id: Str, body: Body) -> ExportCall<()> {
  Server.desk.reply(id, Seen.of(Int(staff.send(Server.desk.ticket(id)).entries.size)), body)
}

// A ticket's messages, as engineers get them.
pub fn read_by(staff: TestClient, id: Str) -> List<Text> {
  staff.send(Server.desk.ticket(id)).entries.map(entry => entry.body)
}

// ## Saved names

pub fn save(customer: TestClient, added: [PrivateName]) {
  _ = customer.send(Server.saved_names.add(added))
}

pub fn saved_by(customer: TestClient) -> List<PrivateName> {
  customer.send(Server.saved_names.list())
}

// The columns c1, c2 and so on.
pub fn numbered(count: Size) -> List<PrivateName> {
  columns(List.filled_by(count, i => "c{i + 1}"))
}

// The names that start ticked in the first dump of reading_dumps.tests.
pub fn clinic_names() -> List<PrivateName> {
  others: [names.NameText] = ["clinic", "patients_pkey", "patients_dob_idx", "touch"]
  tables(["patients"])
    + columns(["id", "dob", "age", "Amount (incl. VAT)", "ssn"])
    + others.map(text => PrivateName { text, kind: :other })
}

// ## Several calls at once

// Starts the calls `gap` apart, and returns whether each was accepted. One that wasn't has to get
// a plain refusal.
pub fn race<T: Owned>(racers: [(TestClient, ExportCall<T>)], gap: Duration = 0s) -> List<Bool> {
  replies = tasks.map_index(racers.size, at => {
    wait(gap * at)
    racers[at].0.post_call(racers[at].1)
  })

  expect replies.all(reply => reply.status() < 500)
  replies.map(reply => reply.status() < 300)
}
