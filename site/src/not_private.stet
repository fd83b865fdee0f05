// Lets a customer free a name that the preview replaces, and take that back.
import calls { CallError }
import icons { Icon }
import ../../share/freeing
import ../../share/glossary { Glossary }
import ../../share/names { PrivateName }
import ../../share/words
import ../../src/saved_names
import ./typed_names { TypedName }

// `saved` is the name as it was on the saved list, and `typed` is all that the fields had.
data Click { name: Text, saved: PrivateName?, typed: List<TypedName> }

// `replaced` are the names that the preview replaces. A follow-up has its `ticket_id`, and the
// `glossary` of what has been sent.
pub view NotPrivate(
  replaced: List<Text>,
  saved: List<PrivateName>,
  edit typed: List<TypedName>,
  is_sending: Bool,
  ticket_id: Text?,
  glossary: Glossary,
) {
  var clicks = List<Click>()
  var problem: Text? = none
  live is_busy = is_sending or free.running or undo.running

  action free(name: Text) {
    skip if running

    @problem = none
    was_saved = await take_off_list(name) catch error {
      @problem = explain("“{name}” wasn't freed.", error)
      return
    }

    @clicks.push(Click { name, saved: was_saved, typed: @typed })
    @typed = typed_names.without(@typed, name)
  }

  // A name that's only typed stays on the device.
  fn take_off_list(name: Text) -> PrivateName? {
    if freeing.obstacle(glossary, name) is some(reason) { fail calls.invalid(reason) }
    key = words.key(name)
    if not saved.any(it => words.key(it.text) == key) { return none }
    await Server.saved_names.free(name, ticket_id)
  }

  action undo() {
    skip if running

    click = copy @clicks.last() else return
    @problem = none
    if click.saved is some(name) {
      await Server.saved_names.put_back(name) catch error {
        @problem = explain("“{click.name}” wasn't put back.", error)
        return
      }
    }

    _ = @clicks.pop()
    @typed = typed_names.put_back(@typed, click.name, click.typed)
  }

  if replaced.is_empty() and @clicks.is_empty() and @problem is none { return }
  <div class="not-private" tabindex="-1">
    if not replaced.is_empty() {
      <div class="row offers">
        <span class="muted">"Not private? Free it:"</span>
        for name in replaced {
          <button
            type="button"
            class="small word"
            aria-label="Not private: {name}"
            aria-disabled={@is_busy}
            on.click={if not @is_busy { free(name) }}
          >
            <Icon name={icons.eye}/>
            {name}
          </button>
        }
      </div>
    }
    <div class="row freed">
      <p role="status">
        if @clicks.last() is some(click) {
          "Freed “{click.name}”."
          if click.saved is not none { " It's no longer saved." }
        }
      </p>
      if not @clicks.is_empty() {
        <button
          type="button"
          class="link"
          aria-disabled={@is_busy}
          on.click={if not @is_busy { undo() }}
        >
          "Undo"
        </button>
      }
    </div>
    if @problem is some(problem) { <p class="alert danger" role="alert">{problem}</p> }
  </div>
}

// An uncertain call may have been saved after all, and its own message says so.
fn explain(outcome: Str, error: CallError) -> Text {
  if error.kind is :uncertain { error.message } else { "{outcome} {error.message}" }
}
