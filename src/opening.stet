// How a customer opens a ticket.
import calls
import server/backend { After, Tx, User }
import server/private_rows { Private }
import ../share/limits { Body, NameList, Subject }
import ../share/names { PrivateName }
import ../share/saved_hiding { Hidden }
import ../share/terms { Topic, Urgency }
import ./access
import ./refusals
import ./state { Message, State, Ticket }

pub data Question { topic: Topic, urgency: Urgency, names: NameList, subject: Subject, body: Body }

// What the customer was shown that engineers would get.
pub data Preview { subject: Text, body: Text }

// Returns the new ticket's id.
export mutation open(user: User, question: Question, previewed: Preview) -> After<Opening, Text> {
  claim if succeeds {
    result.value.question == question and result.value.previewed == previewed
  }

  access.check_may_open(user)
  After(Opening { id: new_reference(), question, previewed })
}

pub data Opening { id: Text, question: Question, previewed: Preview }

// The names are swapped here, and the preview is only compared.
fn Opening.hide(self, saved: [PrivateName]) -> Hidden {
  // What's to be saved is what the customer previewed.
  claim if succeeds {
    result.subject == @previewed.subject and result.body == @previewed.body
  }

  // It swaps back to what they wrote, and has none of the names that they listed.
  claim if succeeds {
    result.glossary.stands_for(@previewed.subject, @question.subject, @question.names)
      and result.glossary.stands_for(@previewed.body, @question.body, @question.names)
  }

  // Nor is any of its words a saved name.
  claim if succeeds and saved_hiding.prepare(saved) returns all {
    saved_hiding.shows_none(result.glossary.swaps, @previewed.subject, all)
      and saved_hiding.shows_none(result.glossary.swaps, @previewed.body, all)
  }

  (listed, prepared) = (names.not_yet_in([], @question.names), saved_hiding.prepare(saved))
  hidden = saved_hiding.hide_question(prepared, listed, @question.subject, @question.body) catch _ {
    fail refusals.too_much_to_hide()
  }

  if hidden.subject != @previewed.subject or hidden.body != @previewed.body {
    fail refusals.not_as_previewed()
  }

  hidden
}

// This swaps as it saves, so that the saved names can't change in between.
pub Opening is backend.Change {
  fn save(self, user: User, edit db: State, edit tx: Tx) -> Text {
    claim if succeeds {
      @hide(access.own_saved_names(old db, user)) returns hidden
        and db.tickets.row(result)?.subject == hidden.subject
        and db.messages.row((result, 0))?.body == hidden.body
        and identical(db.glossaries.row(result), some(Private(tx.user_id, hidden.glossary)))
    }

    claim db.tickets.differs_only_at(old db.tickets, @id)
      and db.messages.differs_only_at(old db.messages, (@id, 0))

    access.check_may_open(user)  // They may have been made an engineer meanwhile.
    hidden = @hide(access.own_saved_names(db, user))
    check_open_count(db, user)
    if db.tickets.has(@id) {
      fail calls.invalid("That didn't go through. Please send it again.")
    }

    db.tickets.insert(@id, Ticket {
      customer_id: tx.user_id,
      subject: hidden.subject,
      subject_dollars: :end_words,
      topic: @question.topic,
      urgency: @question.urgency,
      stand_ins: hidden.glossary.stand_ins(),
      status_since: tx.now,
      opened_at: tx.now,
      updated_at: tx.now,
    })

    question = Message {
      side: :customer,
      author_id: tx.user_id,
      body: hidden.body,
      dollars: :end_words,
      sent_at: tx.now,
    }

    db.messages.insert((@id, 0), question)
    db.glossaries.insert(@id, Private(tx.user_id, hidden.glossary))
    @id
  }
}

fn check_open_count(db: State, user: User) {
  open_count = access.own_tickets(db, user).count(((_, ticket)) => ticket.status is not :closed)
  if open_count >= limits.max_open_tickets {
    fail calls.invalid(
      "You have {limits.max_open_tickets} open tickets. Close one to open another."
    )
  }
}

// An id such as 7K2M-9QXD, which can be read out on a call. It's random, since a running number
// would tell a customer how many tickets the others open.
fn new_reference() -> Text {
  symbols = "23456789ABCDEFGHJKMNPQRSTUVWXYZ"
  var reference = ""
  for position in 0..8 {
    if position == 4 { reference.add("-") }
    at = Random.below(symbols.size)
    reference.add(symbols[at..at + 1])
  }

  reference
}
