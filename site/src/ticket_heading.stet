// A ticket's subject, and the facts about it that both sides see.
import widgets/relative_time { RelativeTime }
import ../../share/stand_ins { Swaps }
import ../../share/terms { Topic, Urgency }
import ../../share/words { Dollars }
import ./badges { UrgencyBadge }
import ./marked_text { MarkedText }

// `children` is its status, which each side has its own words for.
pub view TicketHeading(
  id: Str,
  subject: Str,
  dollars: Dollars,
  swaps: Swaps,
  topic: Topic,
  urgency: Urgency,
  opened_at: Moment,
  children: view(),
) {
  // The browser's history keeps the title, so it has no private name in it.
  <title>"Ticket {id}"</title>
  <hgroup>
    <h1><MarkedText text={subject} swaps={swaps} dollars={dollars}/></h1>
    <p class="facts">
      children()
      <UrgencyBadge urgency={urgency}/>
      <span>{topic.label}</span>
      <span>"Opened " <RelativeTime at={opened_at} is_past={true}/></span>
      <span class="reference">{id}</span>
    </p>
  </hgroup>
}
