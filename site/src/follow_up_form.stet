// Where a customer writes again on their ticket, with the same stand-ins as before.
import calls
import icons { Icon }
import router
import ../../share/glossary { Glossary }
import ../../share/limits { Body }
import ../../share/names { PrivateName }
import ../../share/saved_hiding
import ../../share/words
import ../../src/follow_ups
import ./already_read { AlreadyRead }
import ./drafts { DraftChecks }
import ./name_fields { NameFields }
import ./preview
import ./saved_count { SavedCount }
import ./typed_names { TypedName }

// `earlier` is the ticket's subject and messages, as engineers see them.
pub view FollowUpForm(
  id: Text,
  glossary: Glossary,
  saved: List<PrivateName>,
  earlier: List<Text>,
  is_closed: Bool,
) {
  var typed = List<TypedName>()
  var draft = ""
  var is_adding_names = false
  var sent_count = 0

  // Only which words came earlier matters, so a long ticket isn't read again at every key.
  live earlier_words = Set.of(earlier.flat_map(text => words.all_in(text))).keys()
  live prepared = saved_hiding.prepare(saved)
  live usable = typed_names.usable(@typed)
  live fresh = names.not_yet_in(glossary.names, @usable)
  live hidden = drafts.hide(@prepared, @fresh, @draft, :follow_up(glossary, @earlier_words))
  live joining = @hidden?.joining else []

  task guard_typing {
    run while not @draft.is_blank() or not (@typed.is_empty() or is_closed)

    await router.ask_before_leaving("Leave without sending your follow-up?")
  }

  action send(body: Body) {
    skip if running

    added = typed_names.to_send(@typed)
    shown = @hidden else fail calls.invalid(limits.too_much_to_hide)
    await Server.follow_ups.send(id, added, body, shown.body)
    (@typed, @draft, @is_adding_names) = ([], "", false)
    @sent_count += 1
  }

  if is_closed {
    <p class="alert">"This ticket is closed. If you need more help, ask a new question."</p>
  }

  // What was being written when the ticket was closed stays, so that it can be copied.
  if is_closed and @draft.is_blank() { return }
  <form class="composer" data-never-store="" on.submit={send(form)}>
    <preview.NoSendingByEnter/>
    <div>
      <label>
        "Follow up"
        <textarea
          class="writing"
          name="body"
          value={edit @draft}
          autocomplete="off"
          spellcheck="false"
          placeholder="Write with your real names. They get the same stand-ins as before."
        ></textarea>
      </label>
    </div>
    if @is_adding_names or not @typed.is_empty() { <NameFields typed={edit @typed}/> }
    <SavedCount count={saved.size} joining={@joining.size}/>
    <AlreadyRead
      glossary={glossary}
      typed={@usable}
      joining={@joining}
      earlier={earlier}
      earlier_words={@earlier_words}
    />
    <DraftChecks
      hidden={@hidden}
      body={@draft}
      saved={saved}
      typed={edit @typed}
      is_sending={send.running}
      ticket_id={id}
      ticket={glossary}
      sent_count={@sent_count}
    />
    <footer>
      <button class="primary"><Icon name={icons.send}/>"Send follow-up"</button>
      if not @is_adding_names and @typed.is_empty() {
        <button type="button" class="ghost" on.click={@is_adding_names = true}>
          <Icon name={icons.plus}/>
          "Add private names"
        </button>
      }
    </footer>
  </form>
}
