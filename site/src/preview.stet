// Shows a customer exactly what engineers would get. It's worked out in the browser, so nothing
// leaves the device until they send it.
import icons { Icon }
import ../../share/glossary { Glossary }
import ../../share/limits
import ../../share/words
import ./marked_text { MarkedText }

// The texts have stand-ins, and `glossary` has all of those. A follow-up's subject is empty.
pub view Preview(glossary: Glossary, subject: Str, body: Str) {
  live swaps = marked_text.unswapped(glossary.stand_ins())
  live count = (words.all_in(subject) + words.all_in(body)).count(word => @swaps.has(word))

  <section class="panel preview" aria-label="Preview">
    <header>
      <h2><Icon name={icons.eye}/>"What engineers will see"</h2>
      if not (subject.is_blank() and body.is_blank()) {
        <span class="badge" class.success={@count > 0} class.warning={@count == 0}>
          if @count == 0 {
            "Nothing is replaced"
          } else {
            "{@count.with_noun("replacement", "replacements")}"
          }
        </span>
      }
    </header>
    <div class="sheet">
      if not subject.is_blank() { <h3><MarkedText text={subject} swaps={@swaps}/></h3> }
      if body.is_blank() {
        <p class="muted">
          "What you write appears here, with stand-ins in place of your private names."
        </p>
      } else {
        <pre><MarkedText text={body} swaps={@swaps}/></pre>
      }
    </div>
  </section>
}

// A whole log that's pasted by mistake would take seconds to preview, and couldn't be sent anyway.
pub fn is_too_long(body: Str) -> Bool { body.char_count() > limits.max_body }

pub view Unavailable(body: Str) {
  <p class="alert danger" role="alert">
    if is_too_long(body) {
      "That's {body.char_count().with_commas()} characters, and one message holds {limits.max_body.with_commas()}."
    } else {
      "{limits.too_much_to_hide}"
    }
  </p>
}

// Draw this first in a form. While a form's first button is disabled, Enter in a field can't send
// it before its preview has been read.
pub view NoSendingByEnter() { <button hidden disabled>"Not yet"</button> }
