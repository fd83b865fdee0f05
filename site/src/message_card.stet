// One message of a ticket, as either side reads it.
import avatar { Avatar }
import icons { Icon }
import extra/code_view
import widgets/relative_time { RelativeTime }
import widgets/toasts
import ../../share/stand_ins { Swaps }
import ../../share/swapping
import ../../share/terms { Side }
import ../../share/words { Dollars }
import ../../src/threads { Entry }
import ./blocks
import ./marked_text { MarkedText }

pub table Voice | label: Str      | style: Literal {
  customer      | "Customer"      | "from-customer"
  support       | "Support"       | "from-support"
  note          | "Internal note" | "is-note"
}

fn Voice.of(side: Side) -> Voice {
  if side is :customer { :customer } else { :support }
}

// A message or a note. `body` has stand-ins.
pub data Card {
  key id: Text,
  author: Text,
  voice: Voice,
  sent_at: Moment,
  body: Text,
  dollars: Dollars,
}

pub fn Card.of(entry: Entry) -> Card {
  Card {
    id: "message-{entry.position}",
    author: entry.author,
    voice: Voice.of(entry.side),
    sent_at: entry.sent_at,
    body: entry.body,
    dollars: entry.dollars,
  }
}

// A full ticket would take minutes to draw. Above this many bytes, a card is only drawn while it's
// near the screen.
const most_drawn_at_once = 40_000

// What's shown and copied has what `swaps` gives for each stand-in.
pub view Thread(cards: List<Card>, swaps: Swaps) {
  <ol class="thread">
    if cards.sum(card => card.body.size) <= most_drawn_at_once {
      for card in cards { <MessageCard card={card} swaps={swaps}/> }
    } else {
      for card in cards row_height 1000 { <MessageCard card={card} swaps={swaps}/> }
    }
  </ol>
}

view MessageCard(card: Card, swaps: Swaps) {
  Card { author, voice, sent_at, body, dollars, .. } = card

  <li class="message {voice.style}">
    <header>
      <Avatar name={author}/>
      <strong>{author}</strong>
      <span class="badge">{voice.label}</span>
      <RelativeTime class="muted" at={sent_at} is_past={true}/>
      <button
        class="ghost icon small end"
        aria-label="Copy the whole message"
        data-tip="Copy the whole message"
        on.click={await copy_text(swapping.restore(swaps, body, dollars: dollars))}
      >
        <Icon name={icons.clipboard}/>
      </button>
    </header>
    <MessageBody body={body} swaps={swaps} dollars={dollars}/>
  </li>
}

pub view MessageBody(body: Str, swaps: Swaps, dollars: Dollars) {
  for at, block in blocks.split(body) key at {
    if block.is_code {
      <code_view.Code
        text={swapping.restore(swaps, block.text(), dollars: dollars)}
        language="sql"
        line_numbers={false}
      />
    } else {
      <p class="prose"><MarkedText text={block.text()} swaps={swaps} dollars={dollars}/></p>
    }
  }
}

fn copy_text(text: Str) {
  if await Clipboard.write(text) {
    toasts.show("Copied", kind: :success)
  } else {
    toasts.show("This browser wouldn't copy it.", kind: :error)
  }
}
