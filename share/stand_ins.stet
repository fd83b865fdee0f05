// How stand-ins are spelled: table_1, column_2 and so on.
//
// SQL mostly ignores capitals, and yet each spelling of a name has to come back as it was typed. So
// the spellings of one name share a number, and each has a stand-in with capitals like its own.
import unicode
import ./names { Kind }
import ./words { Run }

pub type StandIn = Text where words.is_word(it)

// What each stand-in stands for, in the order that they were first needed.
pub type Swaps = Map<StandIn, Text>

// For a word of the customer's own that would be mistaken for one of the ticket's stand-ins.
pub const literal_stem = "word"

// Makes a stand-in for a spelling that has none. `taken` has the keys of the words to stay clear
// of.
pub fn choose(swaps: Swaps, spelling: Str, stem: Str, taken: Set<Text>) -> StandIn {
  claim not swaps.has(result) and not taken.has(words.key(result))

  var prefix: Text = stem, number = 1
  if shared_with_other_spellings(swaps, spelling) is some(shared) {
    candidate = with_capitals_of(spelling, shared)
    if not swaps.has(candidate) and not taken.has(words.key(candidate)) { return candidate }
    (prefix, number) = (shared, 2)
  }

  in_use = Set.of(swaps.keys().map(stand_in => stand_in.lower_ascii()))
  loop {
    numbered: Text = "{prefix}_{number}"
    number += 1
    if in_use.has(numbered) { continue }
    candidate = with_capitals_of(spelling, numbered)
    if not swaps.has(candidate) and not taken.has(words.key(candidate)) { return candidate }
  }
}

// The first stand-in of any spelling of this name, in lower case.
fn shared_with_other_spellings(swaps: Swaps, spelling: Str) -> Text? {
  key = words.key(spelling)
  for stand_in, real in swaps {
    if words.key(real) == key { return stand_in.lower_ascii() }
  }

  none
}

fn with_capitals_of(spelling: Str, stand_in: Str) -> StandIn {
  styled = match (spelling.chars.any(unicode.is_upper), spelling.chars.any(unicode.is_lower)) {
    (false, _) => Text(stand_in)
    (true, false) => stand_in.upper_ascii()
    (true, true) => stand_in.first_chars(1).upper_ascii() + stand_in[1..]
  }

  StandIn.of(styled) else panic("a stem and its numbers make one word")
}

// ## In an engineer's reply
// These go by the stand-ins that a ticket has `used`, and never by what those stand for.

// An engineer may write Table_1 where the ticket only has table_1, and it should still be swapped.
pub fn respell(used: [Text], reply: Str) -> Text {
  var first_spellings = Map<Text, Text>()
  for stand_in in used {
    _ = first_spellings.get_or_insert(stand_in.lower_ascii(), stand_in)
  }

  words.join(words.split(reply).map(run => {
    if first_spellings.get(run.text.lower_ascii()) is some(known) and not used.has(run.text) {
      Run { ..run, text: known }
    } else {
      run
    }
  }))
}

// The words that look like a stand-in, or have one inside them, and won't be swapped back.
pub fn strays(used: [Text], reply: Str) -> List<Text> {
  var found = Set<Text>()
  for word in words.all_in(respell(used, reply)) {
    if has_stem_and_number(word) and not used.has(word) { found.add(word) }
  }

  found.keys()
}

fn has_stem_and_number(word: Str) -> Bool {
  lower = word.lower_ascii()
  parts = lower.split('_').list()
  for at in 1..parts.size {
    is_stem = parts[at - 1] == literal_stem or Kind.all.any(kind => kind.stem == parts[at - 1])
    if is_stem and parts[at].to_u64() is not none { return true }
  }

  false
}
