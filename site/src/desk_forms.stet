// Where an engineer writes a reply or a note.
import browser
import calls
import icons { Icon }
import router
import widgets/tabs
import ../../share/stand_ins
import ../../share/words
import ../../src/desk { DeskTicket }
import ../../src/notes
import ./marked_text { Mark }

table Mode | label: Str {
  reply    | "Reply"
  note     | "Internal note"
}

// Each form has a draft of its own, so a change of tab can't turn a note into a reply.
pub view DeskForms(ticket: DeskTicket) {
  var chosen = Mode.reply
  var reply = ""
  var note = ""

  // A reply that was being written when the ticket was closed stays, so that it can be copied.
  live modes: List<Mode> = if ticket.status is :closed and @reply.is_blank() {
    [:note]
  } else {
    Mode.all
  }

  live mode = if @modes.has(@chosen) { @chosen } else { Mode.note }
  live decision = calls.deciding_on(Int(ticket.entries.size))

  // The page keeps what's in a field by itself, but the other tab's draft isn't in one.
  task guard_other_draft {
    run while not (if @mode is :reply { @note } else { @reply }).is_blank()

    await router.ask_before_leaving("Leave without sending what's in the other tab?")
  }

  <tabs.Tabs
    id="write"
    aria-label="Write"
    items={@modes}
    selected={@mode}
    on.select={@chosen = value}
  >
    view label(item) { {item.label} }
  </tabs.Tabs>
  <tabs.Panel id="write">
    match @mode {
      :reply => <ReplyForm ticket={ticket} seen={@decision.seen} draft={edit @reply}/>
      :note => <NoteForm ticket={ticket} draft={edit @note}/>
    }
  </tabs.Panel>
}

view ReplyForm(ticket: DeskTicket, seen: calls.Seen<Int>, edit draft: Text) {
  <form
    class="composer"
    key={ticket.id}
    on.submit={
      await Server.desk.reply(ticket.id, seen, form)
      @draft = ""
    }
  >
    <DeskField id="reply" label="Your reply" ticket={ticket} draft={edit @draft}/>
    <StrayWarning ticket={ticket} draft={@draft}/>
    <footer>
      <button class="primary"><Icon name={icons.send}/>"Send reply"</button>
      <span class="muted">"{ticket.customer} reads it with their own names."</span>
    </footer>
  </form>
}

view NoteForm(ticket: DeskTicket, edit draft: Text) {
  // allow(unchecked-edit): the draft starts empty, and is added as a new note.
  <form
    class="composer is-note"
    key={ticket.id}
    on.submit={
      await Server.notes.add(ticket.id, form)
      @draft = ""
    }
  >
    <DeskField id="note" label="Your note" ticket={ticket} draft={edit @draft}/>
    <footer>
      <button><Icon name={icons.sticky_note}/>"Add note"</button>
      <span class="muted">"Only engineers and administrators see it."</span>
    </footer>
  </form>
}

// A text field, with buttons that type a stand-in or a block of SQL at the caret.
view DeskField(id: HtmlName, label: Str, ticket: DeskTicket, edit draft: Text) {
  var field: HTMLTextAreaElement? = none

  fn insert(before_caret: Str, after_caret: Str = "") {
    textarea = @field else return
    head = String.slice(@draft, 0, textarea.selection_start) + before_caret
    tail = String.slice(@draft, textarea.selection_end, @draft.utf16_size())
    @draft = head + after_caret + tail
    Window.focus(id)
    Window.place_caret(id, head)
  }

  <div>
    <textarea
      id={id}
      class="writing"
      name="body"
      aria-label={label}
      value={edit @draft}
      on.mount={@field = element}
    ></textarea>
  </div>
  <div class="row inserts">
    <button type="button" class="small" on.click={insert("\n```sql\n", "\n```\n")}>
      <Icon name={icons.code}/>
      "SQL block"
    </button>
    for stand_in in ticket.stand_ins {
      <button
        type="button"
        class="plain"
        aria-label="Insert {stand_in}"
        on.click={insert(stand_in)}
      >
        <Mark stand_in={stand_in} text={stand_in}/>
      </button>
    }
  </div>
}

view StrayWarning(ticket: DeskTicket, draft: Str) {
  // The customer may really have a table that's called table_1.
  live customers_words = Set.of(
    words.all_in(ticket.subject) + ticket.entries
      .filter(entry => entry.side is :customer)
      .flat_map(entry => words.all_in(entry.body))
  )
  live strays =
    stand_ins.strays(ticket.stand_ins, draft).filter(word => not @customers_words.has(word))

  if not @strays.is_empty() {
    <p class="alert warning" role="status">
      "Only this ticket's stand-ins are swapped back, and only as whole words. The customer will read these as they are: {@strays.join(", ")}"
    </p>
  }
}
