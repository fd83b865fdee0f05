// One ticket's private names and their stand-ins, from its question through each follow-up. The
// page previews with these functions, and the server saves what they return.
import bytes
import json { Json }
import ./finding { Finder }
import ./names { Kind, PrivateName }
import ./stand_ins { Swaps }
import ./swapping { Plan }
import ./words { Dollars }

// A name only gets a stand-in once it's used, so one that's never used leaves no trace.
pub data Glossary { names: List<PrivateName> = [], swaps: Swaps = Map() }

pub Glossary is Json  // Its customer is sent all of it.

pub Glossary is bytes.Bytes<bytes.InStore> {
  version = 2

  fn upgrade(take old: GlossaryV1) -> Glossary {
    Glossary { names: relisted(old.names), swaps: old.swaps }
  }
}

// As it was saved when `names.is_name` accepted more.
data GlossaryV1 { names: List<PrivateNameV1> = [], swaps: Swaps = Map() }
data PrivateNameV1 { text: Text, kind: Kind }

pub GlossaryV1 is bytes.Bytes<bytes.InStore>

fn relisted(stored: [PrivateNameV1]) -> List<PrivateName> {
  names.not_yet_in([], stored.flat_map(name => names.that_cover(name.text, name.kind)))
}

pub fn Glossary.restore(self, text: Str, dollars: Dollars = :end_words) -> Text {
  swapping.restore(@swaps, text, dollars: dollars)
}

// Engineers may see these, since each is in a text that they've been sent.
pub fn Glossary.stand_ins(self) -> List<Text> {
  // The store's rule and the mutations both call this, so only these would notice a slip in it.
  claim every stand_in in result { @swaps.has(stand_in) }
  claim every stand_in, _ in @swaps { result.has(stand_in) }

  @swaps.keys().map(stand_in => Text(stand_in))
}

// The size of its listed names and its replaced spellings.
pub fn Glossary.private_bytes(self) -> Size {
  @names.sum(name => name.text.size) + @swaps.values().sum(real => real.size)
}

// The names that are replaced in the `hidden` texts, as they're listed and in order of first use.
pub fn Glossary.replaced_in(self, hidden: [Text]) -> List<Text> {
  if @swaps.is_empty() { return [] }
  listed = Map.of(@names, name => (words.key(name.text), Text(name.text)))
  shown = Set.of(hidden.flat_map(text => words.all_in(text))).keys()
  var spellings = shown.filter_map(word => @swaps.get(word))

  // What's neither a word nor a name is several names that touch. That's rare, and a Finder for a
  // long list is slow to make.
  if spellings.any(
    spelling => not words.is_word(spelling) and not listed.has(words.key(spelling))
  ) {
    finder = Finder(@names)
    spellings = spellings.flat_map(spelling => finder.names_in(spelling))
  }

  // This leaves out a word that was only replaced for looking like a stand-in.
  Set.of(spellings.filter_map(spelling => listed.get(words.key(spelling)))).keys()
}

// A question or a follow-up as engineers get it, and the glossary that swaps it back.
pub data HiddenQuestion { glossary: Glossary, subject: Text, body: Text }
pub data HiddenFollowUp { glossary: Glossary, body: Text }

pub fn hide_question(listed: [PrivateName], subject: Str, body: Str) -> HiddenQuestion {
  // Swapping there and back returns the customer's text exactly.
  claim if succeeds and result.glossary.restore(result.subject) returns back { back == subject }
  claim if succeeds and result.glossary.restore(result.body) returns back { back == body }

  // No stand-in matches a word that's already in the question.
  claim if succeeds {
    every stand_in, _ in result.glossary.swaps {
      not has_word(subject, stand_in) and not has_word(body, stand_in)
    }
  }

  // A stand-in only ever stands for a whole listed name, or for several that touch.
  claim if succeeds and Finder(listed) returns finder {
    every _, real in result.glossary.swaps {
      (any name in listed { words.key(name.text) == words.key(real) }) or finder.are_touching(real)
    }
  }

  // Every stand-in is in the text, so the list of them tells engineers nothing more.
  claim if succeeds
      and words.split(result.subject) returns first
      and words.split(result.body) returns second {
    every stand_in, _ in result.glossary.swaps {
      swapping.shows(first, stand_in) or swapping.shows(second, stand_in)
    }
  }

  claim if succeeds { result.glossary.names == listed }
  claim if succeeds {
    swapping.adds_no_word(result.glossary.swaps, subject, result.subject)
  }

  claim if succeeds {
    swapping.adds_no_word(result.glossary.swaps, body, result.body)
  }

  // No word that engineers get is a private name.
  claim if succeeds and words.split(result.subject) returns runs { names_none(runs, listed) }
  claim if succeeds and words.split(result.body) returns runs { names_none(runs, listed) }

  // Nor do several words in a row make one.
  claim if succeeds and words.split(result.subject) returns runs {
    leaves_none_whole(result.glossary, runs)
  }

  claim if succeeds and words.split(result.body) returns runs {
    leaves_none_whole(result.glossary, runs)
  }

  var swaps = Swaps(), taken = keys_of_names(listed)
  take_words(edit taken, subject)
  take_words(edit taken, body)
  plan = Plan { finder: Finder(listed), taken }
  hidden_subject = swapping.hide(edit swaps, plan, subject)
  proof gives_nothing_away(listed, plan, swaps, hidden_subject)
  spec after_subject = swaps
  hidden_body = swapping.hide(edit swaps, plan, body)
  proof gives_nothing_away(listed, plan, swaps, hidden_body)  // as for the subject
  proof swapping.reads_the_same(after_subject, swaps, plan.taken, hidden_subject, :end_words)
  glossary = Glossary { names: listed, swaps }
  proof hides_whole_names(glossary, plan.finder, after_subject, hidden_subject)
  proof hides_whole_names(glossary, plan.finder, glossary.swaps, hidden_body)  // likewise
  HiddenQuestion { glossary, subject: hidden_subject, body: hidden_body }
}

// `earlier` is the ticket's subject and messages, as engineers see them. It mustn't have their
// notes, since a number that was skipped would tell the customer what's in one.
pub fn Glossary.hide_follow_up(
  self,
  added: [PrivateName],
  body: Str,
  earlier: [Text],
) -> HiddenFollowUp {
  // Swapping there and back returns the customer's text exactly.
  claim if succeeds and result.glossary.restore(result.body) returns back { back == body }

  // The substitutions stay the same, and everything that was sent before reads as it did.
  claim if succeeds { result.glossary.extends(self) }
  claim if succeeds {
    every text in earlier { result.glossary.reads_like(self, text) }
  }

  // No new stand-in matches a word of the follow-up, or stands for a spelling that has another.
  claim if succeeds {
    every stand_in, real in result.glossary.swaps {
      @swaps.has(stand_in) or (not has_word(body, stand_in) and not @swaps.values().has(real))
    }
  }

  // Nor does it match a word that was sent before, whether that was replaced or not.
  claim if succeeds {
    every stand_in, _ in result.glossary.swaps {
      @swaps.has(stand_in)
        or ((every _, real in @swaps { not has_word(real, stand_in) })
          and every text in earlier { not has_own_word(@swaps, text, stand_in) })
    }
  }

  // All that's replaced is a whole listed name, several that touch, or a word that would be taken
  // for a stand-in.
  claim if succeeds
      and words.split(result.body) returns runs
      and Finder(result.glossary.names) returns finder {
    every run in runs {
      if run.is_word and result.glossary.swaps.get(run.text) is some(real) {
        (any name in @names + added { words.key(name.text) == words.key(real) })
          or finder.are_touching(real)
          or any stand_in, _ in @swaps { words.key(stand_in) == words.key(real) }
      }
    }
  }

  // Every new stand-in is in the text, so the list of them tells engineers nothing more.
  claim if succeeds and words.split(result.body) returns runs {
    every stand_in, _ in result.glossary.swaps {
      @swaps.has(stand_in) or swapping.shows(runs, stand_in)
    }
  }

  // Apart from stand-ins, no word that engineers get is a private name.
  claim if succeeds and words.split(result.body) returns runs {
    every run in runs {
      result.glossary.swaps.has(run.text)
        or every name in result.glossary.names { not is_spelling(run, name.text) }
    }
  }

  // Nor do several words in a row make one.
  claim if succeeds and words.split(result.body) returns runs {
    leaves_none_whole(result.glossary, runs)
  }

  claim if succeeds { result.glossary.names == @names + added }
  claim if succeeds {
    swapping.adds_no_word(result.glossary.swaps, body, result.body)
  }

  listed = @names + added
  var swaps = copy @swaps, taken = keys_of_names(listed)
  take_replaced_words(edit taken, @swaps)
  take_words(edit taken, body)
  for text in earlier { take_words(edit taken, text, except: @swaps) }
  stand_in_keys = Set.of(swaps.keys().map(stand_in => words.key(stand_in)))
  plan = Plan { finder: Finder(listed), stand_in_keys, taken }
  hidden = swapping.hide(edit swaps, plan, body)
  glossary = Glossary { names: listed, swaps }
  prove every text in earlier { glossary.reads_like(self, text) } by {
    swapping.reads_the_same(@swaps, glossary.swaps, plan.taken, text, :end_words)
    swapping.reads_the_same(@swaps, glossary.swaps, plan.taken, text, :continue_words)
  }

  proof hides_whole_names(glossary, plan.finder, glossary.swaps, hidden)
  HiddenFollowUp { glossary, body: hidden }
}

// Whether every name is still listed, and every stand-in still has its meaning.
pub fn Glossary.extends(self, before: Glossary) -> Bool {
  // The store's rule and the claim above both call this, so only these would notice a slip in it.
  claim if result {
    every name in before.names { @names.has(name) }
  }

  claim if result {
    every stand_in, real in before.swaps { @swaps.get(stand_in) == real }
  }

  before.names.all(name => @names.has(name))
    and before.swaps.all((stand_in, real) => @swaps.get(stand_in) == real)
}

// Whether a word of the text, apart from its stand-ins, is a listed name.
pub fn Glossary.is_given_away_by(self, text: Str) -> Bool {
  // The store refuses such a text, and this is just what the claims above rule out.
  claim if words.split(text) returns runs {
    result == any run in runs {
      not @swaps.has(run.text) and any name in @names { is_spelling(run, name.text) }
    }
  }

  listed = keys_of_names(@names)
  words.split(text)
    .any(run => run.is_word and not @swaps.has(run.text) and listed.has(words.key(run.text)))
}

fn keys_of_names(listed: [PrivateName]) -> Set<Text> {
  claim every name in listed { result.has(words.key(name.text)) }
  claim every key in result {
    any name in listed { words.key(name.text) == key }
  }

  Set.of(listed.map(name => words.key(name.text)))
}

// Keeps new stand-ins clear of a text's words. Those that are stand-ins already are left out, so
// that table_1 in an earlier message doesn't rule out TABLE_1 for the same name in capitals.
fn take_words(edit taken: Set<Text>, text: Str, except: Swaps = Map()) {
  claim swapping.is_settled(except, taken, text)
  claim every key in old taken { taken.has(key) }

  for run in words.split(text) {
    if run.is_word and not except.has(run.text) { taken.add(words.key(run.text)) }
  }
}

// A name of several words may have one that looks like a stand-in, and no stored text shows that.
fn take_replaced_words(edit taken: Set<Text>, swaps: Swaps) {
  claim every _, real in swaps { swapping.is_taken(taken, real) }
  claim every key in old taken { taken.has(key) }

  for _, real in swaps { take_words(edit taken, real) }
}

// ## What the claims mean

// `hidden` swaps back to `written`, and has none of this glossary's names, which include `listed`.
pub spec fn Glossary.stands_for(self, hidden: Str, written: Str, listed: [PrivateName]) -> Bool {
  @restore(hidden) == written
    and leaves_none_whole(self, words.split(hidden))
    and every name in listed { names.has_name(@names, name.text) }
}

// Both swap a text back alike, whenever it was saved.
pub spec fn Glossary.reads_like(self, other: Glossary, text: Str) -> Bool {
  @restore(text) == other.restore(text)
    and @restore(text, dollars: :continue_words) == other.restore(text, dollars: :continue_words)
}

pub spec fn is_spelling(run: words.Run, word: Str) -> Bool {
  run.is_word and words.key(run.text) == words.key(word)
}

// Whether the text has this word, in whatever capitals.
spec fn has_word(text: Str, word: Str) -> Bool {
  any run in words.split(text) { is_spelling(run, word) }
}

// The same, leaving out the text's stand-ins.
spec fn has_own_word(swaps: Swaps, text: Str, word: Str) -> Bool {
  any run in words.split(text) { is_spelling(run, word) and not swaps.has(run.text) }
}

spec fn names_none(runs: [words.Run], listed: [PrivateName]) -> Bool {
  every run in runs {
    every name in listed { not is_spelling(run, name.text) }
  }
}

// No runs in a row spell a listed name, unless a stand-in happens to be among them.
pub spec fn leaves_none_whole(glossary: Glossary, runs: [words.Run]) -> Bool {
  every end in 1..runs.size + 1 {
    every start in 0..end {
      swapping.has_stand_in(glossary.swaps, runs[start..end])
        or every name in glossary.names { not spells(runs[start..end], name.text) }
    }
  }
}

// This leaves out a spelling with more words than the name has, which is only tested.
spec fn spells(runs: [words.Run], name: Str) -> Bool {
  words.is_phrase(runs) and runs.size <= names.run_count(name) and any spelling: Text {
    spelling == words.joined(runs) and words.key(spelling) == words.key(name)
  }
}

// A question's stand-ins can't be private names themselves, since those are taken.
proof fn gives_nothing_away(listed: [PrivateName], plan: Plan, swaps: Swaps, hidden: Str) {
  require every name in listed {
    plan.finder.has_key(words.key(name.text)) and plan.taken.has(words.key(name.text))
  }

  require every stand_in, _ in swaps { not plan.taken.has(words.key(stand_in)) }
  require swapping.names_nothing(swaps, plan.finder, hidden)
  claim if words.split(hidden) returns runs { names_none(runs, listed) }
}

// `swaps` are those that the glossary had once this text was hidden.
proof fn hides_whole_names(glossary: Glossary, finder: Finder, swaps: Swaps, hidden: Str) {
  require every name in glossary.names {
    finder.has_key(words.key(name.text)) and finder.looks_ahead(names.run_count(name.text))
  }

  require every stand_in, _ in swaps { glossary.swaps.has(stand_in) }
  require if words.split(hidden) returns runs { swapping.leaves_no_name(swaps, finder, runs) }
  claim if words.split(hidden) returns runs { leaves_none_whole(glossary, runs) }
}
