// How stand-ins are spelled: table_1, column_2 and so on.
//
// SQL mostly ignores capitals, and yet each spelling of a name has to come back as it was typed. So
// the spellings of one name share a number, and each has a stand-in with capitals like its own.
import unicode
import ./words

pub type StandIn = Text where words.is_word(it)

// What each stand-in stands for, in the order that they were first needed.
pub type Swaps = Map<StandIn, Text>

// For a word of the customer's own that would be mistaken for one of the ticket's stand-ins.
pub const literal_stem = "word"

// Makes a stand-in for a spelling that has none. `taken` has the keys of the words to stay clear
// of.
pub fn choose(swaps: Swaps, spelling: Str, stem: Str, taken: Set<Text>) -> StandIn {
  claim not swaps.has(result) and not taken.has(words.key(result))

  var prefix: Text = stem, number = 1
  if shared_with_other_spellings(swaps, spelling) is some(shared) {
    candidate = with_capitals_of(spelling, shared)
    if not swaps.has(candidate) and not taken.has(words.key(candidate)) { return candidate }
    (prefix, number) = (shared, 2)
  }

  in_use = Set.of(swaps.keys().map(stand_in => stand_in.lower_ascii()))
  loop {
    numbered: Text = "{prefix}_{number}"
    number += 1
    if in_use.has(numbered) { continue }
    candidate = with_capitals_of(spelling, numbered)
    if not swaps.has(candidate) and not taken.has(words.key(candidate)) { return candidate }
  }
}

// The first stand-in of any spelling of this name, in lower case.
fn shared_with_other_spellings(swaps: Swaps, spelling: Str) -> Text? {
  key = words.key(spelling)
  for stand_in, real in swaps {
    if words.key(real) == key { return stand_in.lower_ascii() }
  }

  none
}

fn with_capitals_of(spelling: Str, stand_in: Str) -> StandIn {
  styled = match (spelling.chars.any(unicode.is_upper), spelling.chars.any(unicode.is_lower)) {
    (false, _) => Text(stand_in)
    (true, false) => stand_in.upper_ascii()
    (true, true) => stand_in.first_chars(1).upper_ascii() + stand_in[1..]
  }

  StandIn.of(styled) else panic("a stem and its numbers make one word")
}
