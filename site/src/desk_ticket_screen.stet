// One ticket, as engineers read it.
import icons { Icon }
import ../../src/assigning
import ../../src/desk
import ../../src/notes
import ../../src/threads { Entry }
import ./assignment { Assignment }
import ./badges { StatusBadge }
import ./desk_forms { DeskForms }
import ./ending_buttons { CloseButton }
import ./layout { Shell }
import ./marked_text
import ./message_card { Card, Thread }
import ./ticket_heading { TicketHeading }

view DeskTicketScreen(id: Text) at "/queue/{id}" in Shell {
  live ticket = await Server.desk.ticket(id)
  live notes = await Server.notes.list(id)
  live colleagues = await Server.assigning.colleagues()
  live swaps = marked_text.unswapped(@ticket.stand_ins)

  <header>
    <TicketHeading
      id={id}
      subject={@ticket.subject}
      dollars={@ticket.subject_dollars}
      swaps={@swaps}
      topic={@ticket.topic}
      urgency={@ticket.urgency}
      opened_at={@ticket.opened_at}
    >
      <StatusBadge status={@ticket.status} reader={:support}/>
    </TicketHeading>
    if @ticket.status is not :closed {
      <CloseButton id={id} message_count={@ticket.entries.size} side={:support}/>
    }
  </header>
  <div class="with-sidebar">
    <div class="stack">
      <Thread cards={cards_of(@ticket.entries, @notes)} swaps={@swaps}/>
      <DeskForms ticket={@ticket}/>
    </div>
    <aside class="stack">
      <Assignment ticket={@ticket} colleagues={@colleagues}/>
      <AboutStandIns/>
    </aside>
  </div>
}

// Each note follows the message that was the latest when it was written.
fn cards_of(entries: [Entry], written: [notes.ShownNote]) -> List<Card> {
  var cards = List<Card>()
  for entry in entries {
    cards.push(Card.of(entry))
    for note in written {
      if note.messages_before != entry.position + 1 { continue }
      cards.push(Card {
        id: "note-{note.position}",
        author: note.author,
        voice: :note,
        sent_at: note.written_at,
        body: note.body,
        dollars: :end_words,  // A note is never swapped back.
      })
    }
  }

  cards
}

view AboutStandIns() {
  <section class="panel">
    <h2><Icon name={icons.venetian_mask}/>"About stand-ins"</h2>
    <p class="muted">
      "The customer's private names have been replaced. Write with the stand-ins, and they get your answer in their own names."
    </p>
    <p class="muted">
      "table_1, TABLE_1 and Table_1_2 are one name, typed with different capitals. word_1 is a word of theirs that looked like a stand-in."
    </p>
  </section>
}
