// One ticket, as its customer reads it.
import icons { Icon }
import widgets/relative_time { RelativeTime }
import ../../share/glossary { Glossary }
import ../../src/tickets
import ./badges { StatusBadge }
import ./glossary_table { GlossaryTable }
import ./layout { Shell }
import ./marked_text { MarkedText }
import ./message_card { MessageCard }

view MyTicket(id: Text) at "/tickets/{id}" in Shell {
  live ticket = await Server.tickets.one(id)
  var shows_real = true
  live glossary = @ticket.glossary else Glossary {}
  live swaps = if @shows_real {
    @glossary.swaps
  } else {
    marked_text.unswapped(@glossary.stand_ins())
  }

  // The browser's history keeps the title, so it has no private name in it.
  <title>"Ticket {id}"</title>
  <header>
    <hgroup>
      <h1><MarkedText text={@ticket.subject} swaps={@swaps}/></h1>
      <p class="facts">
        <StatusBadge status={@ticket.status} reader={:customer}/>
        <span class="reference">{id}</span>
        <span>"{@ticket.topic.label} · {@ticket.urgency.label}"</span>
        <span>"Opened " <RelativeTime at={@ticket.opened_at} is_past={true}/></span>
      </p>
    </hgroup>
    if @ticket.glossary is not none { <ReadingSwitch shows_real={edit @shows_real}/> }
  </header>
  <div class="ticket">
    <div class="stack">
      <ol class="thread">
        for entry in @ticket.entries {
          <MessageCard
            author={entry.author}
            voice={if entry.side is :customer { :customer } else { :support }}
            sent_at={entry.sent_at}
            body={entry.body}
            swaps={@swaps}
          />
        }
      </ol>
    </div>
    <aside class="stack">
      <section class="panel">
        <h2><Icon name={icons.lock}/>"Private names"</h2>
        <p class="muted">"Engineers and administrators can't see this list."</p>
        <GlossaryTable glossary={@glossary}/>
      </section>
    </aside>
  </div>
}

view ReadingSwitch(edit shows_real: Bool) {
  <div class="segmented" role="group" aria-label="Show the ticket with">
    <button aria-pressed={@shows_real} on.click={@shows_real = true}>"Your names"</button>
    <button aria-pressed={not @shows_real} on.click={@shows_real = false}>
      "As engineers see it"
    </button>
  </div>
}
