// How a person would read a text that engineers get, which isn't quite how it's split for swapping.
import unicode
import ../../share/glossary { Glossary }
import ../../share/words { Run }

// Two words with only something invisible between them, such as a soft hyphen, read as one.
pub fn runs_of(glossary: Glossary, text: Str) -> List<Run> {
  var runs = List<Run>()
  for run in words.split(text) {
    if run.is_word
        and runs.size >= 2
        and visible_part(runs[runs.size - 1].text).is_empty()
        and not glossary.swaps.has(runs[runs.size - 2].text)
        and not glossary.swaps.has(run.text) {
      gap = runs.remove(runs.size - 1)
      runs[runs.size - 1].text.add(gap.text + run.text)
    } else {
      runs.push(run)
    }
  }

  runs
}

pub fn visible_part(text: Str) -> Text {
  var visible = ""
  for char in text.chars {
    if not unicode.is_default_ignorable(char) { visible.push_char(char) }
  }

  visible
}

// One way to read a text, with a piece for each of its runs that shows. `position` is that run's.
pub type Reading = List<Piece>
pub data Piece { position: Size, content: Content }
pub type Content = gap | stand_in | word(Text)

// A backslash may or may not begin an escape. So a text that seems to have one is read as it's
// written, and then again without its escapes' letters.
pub fn all_ways(glossary: Glossary, runs: [Run]) -> List<Reading> {
  var as_written = Reading(), has_escapes = false
  for position in 0..runs.size {
    as_written.push(Piece { position, content: content_at(glossary, runs, position) })
    has_escapes = has_escapes or begins_with_escape(runs, position)
  }

  if not has_escapes { return [as_written] }
  unescaped = as_written.filter_map(piece => without_escape(runs, piece))
  [as_written, unescaped]
}

fn content_at(glossary: Glossary, runs: [Run], at: Size) -> Content {
  if not runs[at].is_word { return :gap }
  if glossary.swaps.has(runs[at].text) { return :stand_in }
  :word(visible_part(with_dollars(runs, at)))
}

// In obj$$$ the word is obj, and yet the name obj$ can be read there.
fn with_dollars(runs: [Run], at: Size) -> Text {
  before = if words.text_at(runs, at - 1).ends_with("$") { "$" } else { "" }
  after = if words.text_at(runs, at + 1).starts_with("$") { "$" } else { "" }
  "{before}{runs[at].text}{after}"
}

// Returns none if the escape's letter was all of its word.
fn without_escape(runs: [Run], piece: Piece) -> Piece? {
  :word(word) = piece.content else return piece
  if not begins_with_escape(runs, piece.position) { return piece }
  if word.size == 1 { none } else { Piece { ..piece, content: :word(word[1..]) } }
}

// Logs write line breaks and tabs as \n, \r and \t, whose letter then begins the next word.
pub fn begins_with_escape(runs: [Run], at: Size) -> Bool {
  words.text_at(runs, at - 1).ends_with("\\") and runs[at].text[0] is 'n' | 'r' | 't'
}

// A name is set off in a word if it begins and ends at an edge. That's anywhere but between two
// letters, unless the second begins a new part by its capital, as in userId or IDCard.
pub fn is_edge(word: Str, at: Size) -> Bool {
  if at == 0 { return true }
  match word.bytes[at - 1..] {
    ['A'..='Z', 'A'..='Z', 'a'..='z', ..] => true
    ['A'..='Z', 'A'..='Z', ..] | ['a'..='z' | 'A'..='Z', 'a'..='z', ..] => false
    else => true
  }
}
