// What a private name is. finding.stet looks for them in a text.
import unicode
import ./signs
import ./words

// A kind's stem begins its stand-ins, so that an engineer can tell a table from a column.
pub table Kind | stem: Str | label: Str {
  of_table     | "table"   | "Tables"
  of_column    | "column"  | "Columns"
  other        | "name"    | "Other names"
}

// A name may have several words, as "Order Details" and db1.example.com do.
const max_words = 10

pub type NameText = Text
  where is_name(it) or was_name(it),
    "A name needs a letter or a digit, has no signs around it, and has up to 128 characters and 10 words."

pub data PrivateName { text: NameText, kind: Kind }

pub fn is_name(text: Str) -> Bool {
  if text.char_count() > 128 or text.has_controls() { return false }
  signs.bounds(text) == (0, text.size) and most_runs_of(text) < 2 * max_words
}

// A name that was listed while $$ was part of a word, such as patients$$, stays as it was listed.
// Those dollar signs are now its signs.
fn was_name(text: Str) -> Bool { is_name(text.replace("$", "_")) }

// What to list so that a text is hidden: all from its first word to its last, or if that's too much
// for one name, each of its words.
pub fn that_cover(text: Str, kind: Kind) -> List<PrivateName> {
  whole = if was_name(text) { Text(text) } else { words.trim(text) }
  parts: List<Text> = if was_name(whole) { [whole] } else { words.all_in(text) }
  parts.filter_map(part => PrivateName { text: try NameText.of(part), kind })
}

// How many runs there are from a name's first word to its last.
pub fn run_count(name: Str) -> Size { words.split(words.trim(name)).size }

// The most runs that any spelling of one of these names can have.
pub fn most_runs_among(listed: [PrivateName]) -> Size {
  listed.map(name => most_runs_of(name.text)).max() else 0
}

// A symbol such as ≠ can also be typed as = and a mark, and that mark counts as a word.
fn most_runs_of(name: Str) -> Size {
  run_count(name) + 2 * name.char_list().count(is_symbol_with_mark)
}

fn is_symbol_with_mark(char: Char) -> Bool {
  if words.is_word_char(char) { return false }
  var parts = List<Int>()
  unicode.push_nfd_codes(edit parts, char)
  parts.size > 1
}

// Those of `added` that aren't among `listed` in any spelling, each once.
pub fn not_yet_in(listed: [PrivateName], added: [PrivateName]) -> List<PrivateName> {
  // No name is lost, and none is made up.
  claim every name in added { has_name(listed, name.text) or has_name(result, name.text) }
  claim every name in result { added.has(name) }

  var keys = Set.of(listed.map(name => words.key(name.text))), fresh = List<PrivateName>()
  for name in added {
    if keys.add(words.key(name.text)) { fresh.push(name) }
  }

  fresh
}

// ## What the claims mean

pub spec fn has_name(names: [PrivateName], spelling: Str) -> Bool {
  any name in names { words.key(name.text) == words.key(spelling) }
}
