// One message of a ticket, as either side reads it.
import avatar { Avatar }
import icons { Icon }
import extra/code_view
import widgets/relative_time { RelativeTime }
import widgets/toasts
import ../../share/stand_ins { Swaps }
import ../../share/swapping
import ../../share/terms { Side }
import ./blocks
import ./marked_text { MarkedText }

pub table Voice | label: Str      | style: Literal {
  customer      | "Customer"      | "from-customer"
  support       | "Support"       | "from-support"
  note          | "Internal note" | "is-note"
}

pub fn Voice.of(side: Side) -> Voice {
  if side is :customer { :customer } else { :support }
}

// `body` has stand-ins, and what's shown and copied has what `swaps` gives for them.
pub view MessageCard(author: Str, voice: Voice, sent_at: Moment, body: Str, swaps: Swaps) {
  <li class="message {voice.style}">
    <header>
      <Avatar name={author}/>
      <strong>{author}</strong>
      <span class="badge">{voice.label}</span>
      <RelativeTime class="muted" at={sent_at} is_past={true}/>
      <button
        class="ghost icon small end"
        aria-label="Copy the whole message"
        data-tip="Copy the whole message"
        on.click={await copy_text(swapping.restore(swaps, body))}
      >
        <Icon name={icons.clipboard}/>
      </button>
    </header>
    <MessageBody body={body} swaps={swaps}/>
  </li>
}

pub view MessageBody(body: Str, swaps: Swaps) {
  for at, block in blocks.split(body) key at {
    if block.is_code {
      <code_view.Code
        text={swapping.restore(swaps, block.text())}
        language="sql"
        line_numbers={false}
      />
    } else {
      <p class="prose"><MarkedText text={block.text()} swaps={swaps}/></p>
    }
  }
}

fn copy_text(text: Str) {
  if await Clipboard.write(text) {
    toasts.show("Copied", kind: :success)
  } else {
    toasts.show("This browser wouldn't copy it.", kind: :error)
  }
}
