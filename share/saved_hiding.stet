// Hides a customer's saved names as if they were listed. A text is swapped with every saved name
// that it may have, and those that weren't replaced are then taken off the ticket's list again.
import unicode
import ./glossary { Glossary }
import ./limits
import ./names { PrivateName }
import ./stand_ins { Swaps }
import ./swapping
import ./words

// The saved names that were replaced would take the ticket's list over its limit.
pub data TooManyNames {}

// A saved name, with what a text has to have for the name to be in it. The page works that out just
// once, so that a key costs it only a lookup or two for each name.
pub type SavedName { pub readonly name: PrivateName, clue: Clue }
  claim if words.is_run_of(@name.text, true) { @clue == :word(words.key(@name.text)) }

// A name that's just a word has its `words.key`, and any other has the `core` of each of its words.
type Clue = word(Text) | cores(List<Text>)

pub fn prepare(saved: [PrivateName]) -> List<SavedName> {
  claim result.size == saved.size and every at, name in saved { result[at].name == name }

  saved.map(name => SavedName { name, clue: clue_to(name.text) })
}

fn clue_to(name: Str) -> Clue {
  if words.is_word(name) { return :word(words.key(name)) }
  :cores(words.all_in(name).map(word => core(words.key(word))).filter(it => not it.is_empty()))
}

// A word's key without the marks that begin it, since those may belong to a symbol before it, as
// when ≠ is typed as = and a mark.
fn core(key: Str) -> Text {
  unicode.split_prefix_where(key, char => unicode.mark_category(char) is not none).1
}

// The `words.key` and the `core` of every word in some texts.
pub type Vocabulary { keys: Set<Text>, cores: Set<Text> }

pub fn Vocabulary.new(texts: [Text]) -> Vocabulary {
  claim every text in texts { swapping.is_taken(result.keys, text) }

  var keys = Set<Text>()
  for text in texts {
    for run in words.split(text) {
      if run.is_word { keys.add(words.key(run.text)) }
    }
  }

  Vocabulary { cores: Set.of(keys.keys().map(key => core(key))), keys }
}

// It has every name that stands whole in those texts. A name that's just a word is only there if
// they have that word, so it can't make a stand-in's number be skipped.
pub fn Vocabulary.may_have(self, saved: [SavedName]) -> List<PrivateName> {
  saved.filter_map(it => if @has(it.clue) { some(it.name) } else { none })
}

fn Vocabulary.has(self, clue: Clue) -> Bool {
  match clue {
    :word(key) => @keys.has(key)
    :cores(cores) => cores.all(it => @cores.has(it))
  }
}

// A question or a follow-up as engineers get it, and the glossary that swaps it back. `joining` are
// the saved names that it adds to the ticket's list. A follow-up has no subject.
pub data Hidden { glossary: Glossary, subject: Text = "", body: Text, joining: List<PrivateName> }

pub fn hide_question(saved: [SavedName], listed: [PrivateName], subject: Str, body: Str) -> Hidden {
  // It swaps back to what was written, and has none of the names on the ticket's list.
  claim if succeeds { result.glossary.stands_for(result.subject, subject, listed) }
  claim if succeeds { result.glossary.stands_for(result.body, body, listed) }

  // Nor is any word that engineers get a saved name.
  claim if succeeds { shows_none(result.glossary.swaps, result.subject, saved) }
  claim if succeeds { shows_none(result.glossary.swaps, result.body, saved) }

  claim if succeeds { only_saved_join(listed, result.glossary.names, saved) }
  claim if succeeds { result.glossary.names == listed + result.joining }

  // Its texts and stand-ins are those that come of listing some of the saved names by hand, so
  // what glossary.stet proves of those holds here too.
  claim if succeeds {
    any more: List<PrivateName> {
      adds_saved(listed, more, saved)
        and glossary.hide_question(more, subject, body) returns by_hand
        and by_hand.subject == result.subject
        and by_hand.body == result.body
        and identical(by_hand.glossary.swaps, result.glossary.swaps)
    }
  }

  likely = likely_in([subject, body], saved, listed)
  hidden = glossary.hide_question(listed + likely, subject, body)
  proof hides_saved_words(hidden.glossary, subject, hidden.subject, saved)
  proof hides_saved_words(hidden.glossary, body, hidden.body, saved)
  joining = replaced_among(likely, hidden.glossary, [hidden.subject, hidden.body])
  kept = glossary_with(listed, joining, hidden.glossary.swaps)
  Hidden { glossary: kept, subject: hidden.subject, body: hidden.body, joining }
}

// `earlier` is as for `Glossary.hide_follow_up`.
pub fn hide_follow_up(
  saved: [SavedName],
  before: Glossary,
  added: [PrivateName],
  body: Str,
  earlier: [Text],
) -> Hidden {
  // These are as for a question.
  claim if succeeds { result.glossary.stands_for(result.body, body, added) }
  claim if succeeds { shows_none(result.glossary.swaps, result.body, saved) }
  claim if succeeds {
    only_saved_join(before.names + added, result.glossary.names, saved)
  }

  claim if succeeds {
    result.glossary.names == before.names + added + result.joining
  }

  claim if succeeds {
    any more: List<PrivateName> {
      adds_saved(added, more, saved)
        and before.hide_follow_up(more, body, earlier) returns by_hand
        and by_hand.body == result.body
        and identical(by_hand.glossary.swaps, result.glossary.swaps)
    }
  }

  // The substitutions stay the same, and everything that was sent before reads as it did.
  claim if succeeds { result.glossary.extends(before) }
  claim if succeeds {
    every text in earlier { result.glossary.reads_like(before, text) }
  }

  listed = before.names + added
  likely = likely_in([body], saved, listed)
  hidden = before.hide_follow_up(added + likely, body, earlier)
  prove hidden.glossary.names == listed + likely
  proof hides_saved_words(hidden.glossary, body, hidden.body, saved)
  joining = replaced_among(likely, hidden.glossary, [hidden.body])
  kept = glossary_with(listed, joining, hidden.glossary.swaps)
  Hidden { glossary: kept, body: hidden.body, joining }
}

// It leaves out a name that's listed, whose own kind wins.
fn likely_in(texts: [Text], saved: [SavedName], listed: [PrivateName]) -> List<PrivateName> {
  claim every name in result {
    any it in saved { it.name == name }
  }

  claim every text in texts { has_saved_words(listed + result, text, saved) }

  if saved.is_empty() { return [] }
  names.not_yet_in(listed, Vocabulary(texts).may_have(saved))
}

// `wide` lists all of `likely`, and has made the `hidden` texts.
fn replaced_among(likely: [PrivateName], wide: Glossary, hidden: [Text]) -> List<PrivateName> {
  claim every name in result { likely.has(name) }

  if likely.is_empty() { return [] }
  replaced = Set.of(wide.replaced_in(hidden))
  likely.filter(name => replaced.has(name.text))
}

fn glossary_with(listed: [PrivateName], joining: [PrivateName], swaps: Swaps) -> Glossary {
  if not joining.is_empty() and listed.size + joining.size > limits.max_names {
    fail TooManyNames {}
  }

  Glossary { names: listed + joining, swaps }
}

// ## What the claims mean

// Apart from its stand-ins, no word of the text is a saved name that's just a word.
pub spec fn shows_none(swaps: Swaps, hidden: Str, saved: [SavedName]) -> Bool {
  opaque

  every run in words.split(hidden) {
    swaps.has(run.text) or every it in saved { not is_saved_word(run, it.name) }
  }
}

// Each word of the text that's a saved name is among `listed`.
spec fn has_saved_words(listed: [PrivateName], text: Str, saved: [SavedName]) -> Bool {
  every run in words.split(text) {
    every it in saved {
      not is_saved_word(run, it.name) or names.has_name(listed, run.text)
    }
  }
}

spec fn is_saved_word(run: words.Run, name: PrivateName) -> Bool {
  run.is_word and words.is_run_of(name.text, true) and words.key(run.text) == words.key(name.text)
}

// The list keeps its own names and their kinds, and only grows by saved ones.
spec fn adds_saved(listed: [PrivateName], after: [PrivateName], saved: [SavedName]) -> Bool {
  listed.is_prefix_of(after) and every name in after[listed.size..] {
    any it in saved { it.name == name }
  }
}

// Nor do those take it over its limit.
spec fn only_saved_join(listed: [PrivateName], after: [PrivateName], saved: [SavedName]) -> Bool {
  opaque

  adds_saved(listed, after, saved) and after.size <= max(listed.size, 500)
}

// `wide` lists every saved word that was written, and leaves none of its own names.
proof fn hides_saved_words(wide: Glossary, written: Str, hidden: Str, saved: [SavedName]) {
  require swapping.adds_no_word(wide.swaps, written, hidden)
  require has_saved_words(wide.names, written, saved)
  require if words.split(hidden) returns runs {
    every run in runs {
      wide.swaps.has(run.text)
        or every name in wide.names { not glossary.is_spelling(run, name.text) }
    }
  }

  claim shows_none(wide.swaps, hidden, saved)
}
