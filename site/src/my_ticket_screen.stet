// One ticket, as its customer reads it.
import icons { Icon }
import ../../share/glossary { Glossary }
import ../../src/saved_names
import ../../src/tickets
import ./badges { StatusBadge }
import ./ending_buttons { CloseButton, DeleteButton, EraseNamesButton }
import ./follow_up_form { FollowUpForm }
import ./glossary_table { GlossaryTable }
import ./layout { Shell }
import ./marked_text
import ./message_card { Card, Thread }
import ./saving { SaveNamesButton }
import ./ticket_heading { TicketHeading }

view MyTicket(id: Text) at "/tickets/{id}" in Shell {
  live ticket = await Server.tickets.one(id)
  live saved = await Server.saved_names.list()
  var shows_real = true
  live glossary = @ticket.glossary else Glossary {}
  live swaps = if @shows_real and @ticket.glossary is not none {
    @glossary.swaps
  } else {
    marked_text.unswapped(@ticket.stand_ins)
  }

  <header>
    <TicketHeading
      id={id}
      subject={@ticket.subject}
      dollars={@ticket.subject_dollars}
      swaps={@swaps}
      topic={@ticket.topic}
      urgency={@ticket.urgency}
      opened_at={@ticket.opened_at}
    >
      <StatusBadge status={@ticket.status} reader={:customer}/>
    </TicketHeading>
    if @ticket.glossary is not none { <ReadingSwitch shows_real={edit @shows_real}/> }
  </header>
  <div class="with-sidebar">
    <div class="stack">
      <Thread cards={@ticket.entries.map(Card.of)} swaps={@swaps}/>
      <FollowUpForm
        id={id}
        glossary={@glossary}
        saved={@saved}
        earlier={[@ticket.subject] + @ticket.entries.map(entry => entry.body)}
        is_closed={@ticket.status is :closed}
      />
    </div>
    <Sidebar ticket={@ticket}/>
  </div>
}

view Sidebar(ticket: tickets.OwnTicket) {
  <aside class="stack">
    <section class="panel">
      <h2><Icon name={icons.lock}/>"Private names"</h2>
      if ticket.glossary is some(glossary) {
        <p class="muted">"Engineers and administrators can't see this list."</p>
        <GlossaryTable glossary={glossary}/>
        if not glossary.names.is_empty() {
          <a href="/new?like={ticket.id}">"Ask another question with these names"</a>
          <SaveNamesButton listed={glossary.names}/>
        }
      } else {
        <p class="muted">
          "You've erased them, so this ticket now has only stand-ins. Your saved names are as they were."
        </p>
      }
    </section>
    <div class="row">
      if ticket.status is not :closed {
        <CloseButton id={ticket.id} message_count={ticket.entries.size} side={:customer}/>
      } else if ticket.glossary is not none {
        <EraseNamesButton id={ticket.id}/>
      }
      <DeleteButton id={ticket.id}/>
    </div>
  </aside>
}

view ReadingSwitch(edit shows_real: Bool) {
  <div class="segmented" role="group" aria-label="Show the ticket with">
    <button aria-pressed={@shows_real} on.click={@shows_real = true}>"Your names"</button>
    <button aria-pressed={not @shows_real} on.click={@shows_real = false}>
      "As engineers see it"
    </button>
  </div>
}
