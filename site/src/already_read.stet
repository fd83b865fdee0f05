// Tells a customer that their follow-up lists a name too late, since engineers have been sent it.
import ../../share/finding { Finder }
import ../../share/glossary { Glossary }
import ../../share/names { PrivateName }
import ../../share/saved_hiding { Vocabulary }
import ../../share/words

// The follow-up lists the `typed` names, and the saved ones that are `joining`. `earlier` is the
// ticket's texts as engineers see them, and `earlier_words` has each of their words once.
pub view AlreadyRead(
  glossary: Glossary,
  typed: List<PrivateName>,
  joining: List<PrivateName>,
  earlier: List<Text>,
  earlier_words: List<Text>,
) {
  // Searching a long ticket is slow, so it's only searched for saved names whose words it has.
  live vocabulary = Vocabulary(earlier_words)
  live maybe_sent: List<PrivateName> = if joining.is_empty() {
    []
  } else {
    @vocabulary.may_have(saved_hiding.prepare(joining))
  }

  live too_late = already_sent(glossary, typed + @maybe_sent, earlier, earlier_words)

  if not @too_late.is_empty() {
    <p class="alert warning" role="status">
      "Engineers can already read {@too_late.join(", ")} earlier in this ticket. Only what you send from now on is hidden. To take back the rest, delete the ticket."
    </p>
  }
}

// Those of the names being added that earlier messages have in full.
fn already_sent(
  glossary: Glossary,
  added: [PrivateName],
  earlier: [Text],
  earlier_words: [Text],
) -> List<Text> {
  if added.is_empty() { return [] }
  finder = Finder(added)

  // Looking for whole names in every message of a full ticket would take half a minute.
  keys = added.map(name => words.key(name.text))
  searched = if added.all(name => words.is_word(name.text)) { earlier_words } else { earlier }
  likely = searched.filter(text => {
    folded = words.key(text)
    keys.any(key => folded.contains(key))
  })

  found =
    likely.flat_map(text => finder.split(text)).filter(run => finder.kind_of_run(run) is not none)
  Set.of(found.map(run => run.text).filter(text => not glossary.swaps.has(text))).keys()
}
