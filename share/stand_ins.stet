// How stand-ins are spelled: table_1, column_2 and so on.
//
// SQL mostly ignores capitals, and yet each spelling of a name has to come back as it was typed. So
// the spellings of one name share a number, and each has a stand-in with capitals like its own.
import unicode
import ./names { Kind }
import ./words { Run }

pub type StandIn = Text where not it.is_empty() and it.char_list().all(words.is_word_char)

// What each stand-in stands for, in the order that they were first needed.
pub type Swaps = Map<StandIn, Text>

// For a word of the customer's own that would be mistaken for one of the ticket's stand-ins.
pub const literal_stem = "word"

// Makes the new stand-ins for one text. It remembers what it has been through, since going through
// a long ticket again for each of them would keep everyone else from saving for seconds.
pub type Chooser {
  // These have stand-ins in lower case. `firsts` has each name's first, by its `words.key`.
  in_use: Set<Text> = Set(),
  firsts: Map<Text, Text> = Map(),

  // For each prefix, the first number that hasn't been ruled out.
  next_numbers: Map<Text, Int> = Map(),
}

pub fn Chooser.new(swaps: Swaps) -> Chooser {
  var chooser = Chooser {}
  for stand_in, real in swaps { chooser.remember(stand_in, real) }
  chooser
}

// Makes a stand-in for a spelling that has none, which the caller then adds to `swaps`. `taken` has
// the keys of the words to stay clear of.
pub fn Chooser.choose(
  edit self,
  swaps: Swaps,
  spelling: Str,
  stem: Str,
  taken: Set<Text>,
) -> StandIn {
  claim not swaps.has(result) and not taken.has(words.key(result))

  stand_in = @first_free(swaps, spelling, stem, taken)
  @remember(stand_in, spelling)
  stand_in
}

fn Chooser.first_free(
  edit self,
  swaps: Swaps,
  spelling: Str,
  stem: Str,
  taken: Set<Text>,
) -> StandIn {
  claim not swaps.has(result) and not taken.has(words.key(result))

  var prefix: Text = stem, first_number = 1
  if @firsts.get(words.key(spelling)) is some(shared) {
    candidate = with_capitals_of(spelling, shared)
    if not swaps.has(candidate) and not taken.has(words.key(candidate)) { return candidate }
    (prefix, first_number) = (shared, 2)
  }

  edit number = @next_numbers.get_or_insert(prefix, first_number)
  loop {
    numbered: Text = "{prefix}_{number}"
    number += 1
    if @in_use.has(numbered) or taken.has(numbered) { continue }
    candidate = with_capitals_of(spelling, numbered)
    if not swaps.has(candidate) and not taken.has(words.key(candidate)) { return candidate }
  }
}

fn Chooser.remember(edit self, stand_in: Str, real: Str) {
  @in_use.add(stand_in.lower_ascii())
  _ = @firsts.get_or_insert(words.key(real), stand_in.lower_ascii())
}

fn with_capitals_of(spelling: Str, stand_in: Str) -> StandIn {
  styled = match (spelling.chars.any(unicode.is_upper), spelling.chars.any(unicode.is_lower)) {
    (false, _) => Text(stand_in)
    (true, false) => stand_in.upper_ascii()
    (true, true) => stand_in.first_chars(1).upper_ascii() + stand_in[1..]
  }

  StandIn.of(styled) else panic("a stem and its numbers make one word")
}

// ## In an engineer's reply
// These go by the stand-ins that a ticket has `used`, and never by what those stand for.

// An engineer may write Table_1 where the ticket only has table_1, and it should still be swapped.
pub fn respell(used: [Text], reply: Str) -> Text {
  // Nothing changes but capitals.
  claim result.lower_ascii() == reply.lower_ascii()

  // Those only change in a word that becomes a stand-in, and every word that can become one does.
  claim if words.split(reply) returns written and words.split(result) returns sent {
    sent.size == written.size and every at, run in written { is_respelled(used, run, sent[at]) }
  }

  firsts = first_spellings(used)
  runs = words.split(reply)
  var respelled = List<Run>()
  for at, run in runs {
    invariant respelled.size == at
      and every i, sent in respelled { is_respelled(used, runs[i], sent) }

    if run.is_word
        and firsts.get(run.text.lower_ascii()) is some(known)
        and not used.has(run.text) {
      respelled.push(Run { ..run, text: known })
    } else {
      respelled.push(run)
    }
  }

  proof only_capitals_differ(used, runs, respelled)
  proof keeps_dollars_in_place(used, runs, respelled)
  result = words.join(respelled)
  proof words.splits_one_way(words.split(result), respelled)
  result
}

// Each stand-in as it was first used, by its spelling in small letters.
fn first_spellings(used: [Text]) -> Map<Text, Text> {
  claim every lower, stand_in in result {
    used.has(stand_in) and words.is_run_of(stand_in, true) and stand_in.lower_ascii() == lower
  }

  claim every text in used {
    not words.is_run_of(text, true) or result.has(text.lower_ascii())
  }

  var firsts = Map<Text, Text>()
  for stand_in in used {
    if words.is_word(stand_in) { _ = firsts.get_or_insert(stand_in.lower_ascii(), stand_in) }
  }

  firsts
}

// The words that look like a stand-in, or have one inside them, and won't be swapped back.
pub fn strays(used: [Text], reply: Str) -> List<Text> {
  known = Set.of(used.map(stand_in => stand_in.lower_ascii())).keys()
  written = Set.of(words.all_in(respell(used, reply))).keys()
  written.filter(word => {
    lower = word.lower_ascii()
    lower.has('_')
      and not used.has(word)
      and (has_stem_and_number(lower) or known.any(stand_in => lower.contains(stand_in)))
  })
}

fn has_stem_and_number(lower: Str) -> Bool {
  parts = lower.split('_').list()
  for at in 1..parts.size {
    is_stem = parts[at - 1] == literal_stem or Kind.all.any(kind => kind.stem == parts[at - 1])
    if is_stem and parts[at].to_u64() is not none { return true }
  }

  false
}

// ## What the claims mean

// A word that's a stand-in in other capitals is sent as that stand-in, and all else as it was.
spec fn is_respelled(used: [Text], written: Run, sent: Run) -> Bool {
  lower = written.text.lower_ascii()
  is_misspelled = written.is_word and not used.has(written.text) and any stand_in in used {
    words.is_run_of(stand_in, true) and stand_in.lower_ascii() == lower
  }

  if is_misspelled {
    sent.is_word
      and words.is_run_of(sent.text, true)
      and used.has(sent.text)
      and sent.text.lower_ascii() == lower
  } else {
    sent == written
  }
}

proof fn only_capitals_differ(used: [Text], written: [Run], sent: [Run]) {
  require sent.size == written.size, every i, run in sent { is_respelled(used, written[i], run) }
  claim words.joined(sent).map(byte => byte.lower_ascii())
    == words.joined(written).map(byte => byte.lower_ascii())
  decreases written.size

  if written.size == 0 { return }
  only_capitals_differ(used, written[1..], sent[1..])
  prove words.joined(sent) == sent[0].text.bytes + words.joined(sent[1..])
}

proof fn keeps_dollars_in_place(used: [Text], written: [Run], sent: [Run]) {
  require sent.size == written.size, every i, run in sent { is_respelled(used, written[i], run) }
  require words.keeps_dollars_together(written)
  claim words.keeps_dollars_together(sent)

  prove every i, run in sent {
    run.text.size == written[i].text.size
      and every at in 0..run.text.size { (run.text[at] == '$') == (written[i].text[at] == '$') }
  } by {
    prove run.text.lower_ascii() == written[i].text.lower_ascii()
    prove every at in 0..run.text.size { run.text[at].lower_ascii() == run.text.lower_ascii()[at] }
  }
}
