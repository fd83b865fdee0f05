// What a question's form and a follow-up's share: swapping the draft, and showing it to be checked.
import ../../share/glossary { Glossary }
import ../../share/names { PrivateName }
import ../../share/saved_hiding { Hidden, SavedName }
import ./hint_list { HintList }
import ./not_private { NotPrivate }
import ./preview { Preview }
import ./saved_warning { SavedSpellings }
import ./typed_names { TypedName }

// What a draft is to be sent as. `earlier` is as for `Glossary.hide_follow_up`.
pub type Purpose = question(subject: Str) | follow_up(ticket: read Glossary, earlier: [Text])

// `added` are the typed names that it's to list. Returns none if it's too long, or needs too many
// names or stand-ins.
pub fn hide(saved: [SavedName], added: [PrivateName], body: Str, purpose: Purpose) -> Hidden? {
  if preview.is_too_long(body) { return none }
  match purpose {
    :question(subject) => saved_hiding.hide_question(saved, added, subject, body)
    :follow_up(ticket, earlier) => saved_hiding.hide_follow_up(saved, ticket, added, body, earlier)
  } catch _ {
    return none
  }
}

// The preview, "Not private" and the hints. `hidden` is what `hide` has made of `body`. A follow-up
// also has its ticket's id and glossary, and how many its form has sent.
pub view DraftChecks(
  hidden: Hidden?,
  body: Str,
  saved: List<PrivateName>,
  edit typed: List<TypedName>,
  is_sending: Bool,
  ticket_id: Text? = none,
  ticket: Glossary = Glossary {},
  sent_count: Int = 0,
) {
  live spellings = SavedSpellings(saved)
  live replaced = hidden.map(it => it.glossary.replaced_in([it.subject, it.body])) else []

  // A question's preview is there from the start, to say what it's for.
  live has_preview = ticket_id is none or not body.is_blank()

  if hidden is some(shown) and @has_preview {
    <Preview glossary={shown.glossary} subject={shown.subject} body={shown.body}/>
  } else if hidden is none {
    <preview.Unavailable body={body}/>
  }

  // Undo has to outlast the preview, but each follow-up starts with no names freed.
  <NotPrivate
    key={sent_count}
    replaced={@replaced}
    saved={saved}
    typed={edit @typed}
    is_sending={is_sending}
    ticket_id={ticket_id}
    glossary={ticket}
  />
  if hidden is some(shown) and @has_preview {
    <HintList
      glossary={shown.glossary}
      saved={@spellings}
      hidden={[shown.subject, shown.body]}
      typed={edit @typed}
    />
  }
}
