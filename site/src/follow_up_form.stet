// Where a customer writes again on their ticket, with the same stand-ins as before.
import calls
import icons { Icon }
import router
import ../../share/glossary { Glossary, HiddenFollowUp }
import ../../share/limits { Body }
import ../../share/names { Finder }
import ../../share/words
import ../../src/follow_ups
import ./hint_list { HintList }
import ./name_fields { NameFields }
import ./preview { Preview }
import ./typed_names { TypedName }

// `earlier` is the ticket's subject and messages, as engineers see them.
pub view FollowUpForm(id: Text, glossary: Glossary, earlier: List<Text>, is_closed: Bool) {
  var typed = List<TypedName>()
  var draft = ""
  var is_adding_names = false

  // Only which words came earlier matters, so a long ticket isn't read again at every key.
  live earlier_words = Set.of(earlier.flat_map(text => words.all_in(text))).keys()
  live hidden = preview_of(glossary, @typed, @draft, @earlier_words)
  live too_late = already_sent(glossary, @typed, earlier)

  task guard_typing {
    run while not @draft.is_blank() or not (@typed.is_empty() or is_closed)

    await router.ask_before_leaving("Leave without sending your follow-up?")
  }

  action send(body: Body) {
    skip if running

    added = typed_names.to_send(@typed)
    shown = @hidden else fail calls.invalid(limits.too_many_names)
    await Server.follow_ups.send(id, added, body, shown.body)
    (@typed, @draft, @is_adding_names) = ([], "", false)
  }

  if is_closed {
    <p class="alert">"This ticket is closed. If you need more help, ask a new question."</p>
  }

  // What was being written when the ticket was closed stays, so that it can be copied.
  if is_closed and @draft.is_blank() { return }
  <form class="composer" data-never-store="" on.submit={send(form)}>
    <preview.NoSendingByEnter/>
    <div>
      <label>
        "Follow up"
        <textarea
          class="writing"
          name="body"
          value={edit @draft}
          spellcheck="false"
          placeholder="Write with your real names. They get the same stand-ins as before."
        ></textarea>
      </label>
    </div>
    if @is_adding_names or not @typed.is_empty() { <NameFields typed={edit @typed}/> }
    if not @too_late.is_empty() {
      <p class="alert warning" role="status">
        "Engineers can already read {@too_late.join(", ")} earlier in this ticket. Only what you send from now on is hidden. To take back the rest, delete the ticket."
      </p>
    }
    if @hidden is some(hidden) and not @draft.is_blank() {
      <Preview glossary={hidden.glossary} body={hidden.body}/>
      <HintList glossary={hidden.glossary} hidden={[hidden.body]} typed={edit @typed}/>
    } else if @hidden is none {
      <preview.Unavailable body={@draft}/>
    }
    <footer>
      <button class="primary"><Icon name={icons.send}/>"Send follow-up"</button>
      if not @is_adding_names and @typed.is_empty() {
        <button type="button" class="ghost" on.click={@is_adding_names = true}>
          <Icon name={icons.plus}/>
          "Add private names"
        </button>
      }
    </footer>
  </form>
}

// Returns none if it's too long, or needs too many stand-ins.
fn preview_of(
  glossary: Glossary,
  typed: [TypedName],
  body: Str,
  earlier: [Text],
) -> HiddenFollowUp? {
  if preview.is_too_long(body) { return none }
  glossary.hide_follow_up(typed_names.usable(typed), body, earlier) catch _ { return none }
}

// Those of the names being added that earlier messages have in full.
fn already_sent(glossary: Glossary, typed: [TypedName], earlier: [Text]) -> List<Text> {
  if typed.is_empty() { return [] }
  finder = Finder(typed_names.usable(typed))

  // Looking for whole names in every message of a full ticket would take half a minute.
  keys = typed.map(name => words.key(name.text))
  likely = earlier.filter(text => {
    folded = words.key(text)
    keys.any(key => folded.contains(key))
  })

  found =
    likely.flat_map(text => finder.split(text)).filter(run => finder.kind_of_run(run) is not none)
  Set.of(found.map(run => run.text).filter(text => not glossary.swaps.has(text))).keys()
}
