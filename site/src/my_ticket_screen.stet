// One ticket, as its customer reads it.
import icons { Icon }
import ../../share/glossary { Glossary }
import ../../src/tickets
import ./badges { StatusBadge }
import ./follow_up_form { FollowUpForm }
import ./glossary_table { GlossaryTable }
import ./layout { Shell }
import ./marked_text
import ./message_card { MessageCard, Voice }
import ./ticket_heading { TicketHeading }

view MyTicket(id: Text) at "/tickets/{id}" in Shell {
  live ticket = await Server.tickets.one(id)
  var shows_real = true
  live glossary = @ticket.glossary else Glossary {}
  live swaps = if @shows_real {
    @glossary.swaps
  } else {
    marked_text.unswapped(@glossary.stand_ins())
  }

  <header>
    <TicketHeading
      id={id}
      subject={@ticket.subject}
      swaps={@swaps}
      topic={@ticket.topic}
      urgency={@ticket.urgency}
      opened_at={@ticket.opened_at}
    >
      <StatusBadge status={@ticket.status} reader={:customer}/>
    </TicketHeading>
    if @ticket.glossary is not none { <ReadingSwitch shows_real={edit @shows_real}/> }
  </header>
  <div class="ticket">
    <div class="stack">
      <ol class="thread">
        for entry in @ticket.entries {
          <MessageCard
            author={entry.author}
            voice={Voice.of(entry.side)}
            sent_at={entry.sent_at}
            body={entry.body}
            swaps={@swaps}
          />
        }
      </ol>
      <FollowUpForm
        id={id}
        glossary={@glossary}
        earlier={[@ticket.subject] + @ticket.entries.map(entry => entry.body)}
      />
    </div>
    <aside class="stack">
      <section class="panel">
        <h2><Icon name={icons.lock}/>"Private names"</h2>
        <p class="muted">"Engineers and administrators can't see this list."</p>
        <GlossaryTable glossary={@glossary}/>
      </section>
    </aside>
  </div>
}

view ReadingSwitch(edit shows_real: Bool) {
  <div class="segmented" role="group" aria-label="Show the ticket with">
    <button aria-pressed={@shows_real} on.click={@shows_real = true}>"Your names"</button>
    <button aria-pressed={not @shows_real} on.click={@shows_real = false}>
      "As engineers see it"
    </button>
  </div>
}
