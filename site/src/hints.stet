// Points out words that engineers would see, and that the customer may have meant to hide. These
// are guesses, so the customer decides.
import text_search
import unicode
import ../../share/glossary { Glossary }
import ../../share/names { Kind, PrivateName }
import ../../share/words { Run }
import ./guesses
import ./readings { visible_part }
import ./sql_words

// A word is revealing if it gives away some or all of a name that's listed, or all of one
// that's saved.
pub data Hint { key text: Text, kind: Kind, is_revealing: Bool }

// `hidden` are texts as engineers would get them. Each word is given once. The warnings are found
// first, and in whole texts, so that no guess at a name or at what's code can get in their way.
pub fn find(glossary: Glossary, saved: SavedSecrets, hidden: [Text]) -> List<Hint> {
  warnings = hidden.flat_map(text => warnings_in(glossary, saved, text))
  guessed = hidden.flat_map(text => guesses.find(glossary, text))
  var keys = Set<Text>()
  (warnings + guessed).filter(hint => keys.add(words.key(hint.text)))
}

fn warnings_in(glossary: Glossary, saved: SavedSecrets, text: Str) -> List<Hint> {
  secrets = secrets_of(glossary.names)
  runs = readings.runs_of(glossary, text)
  with_saved = saved.positions_in(glossary, runs)
  var hints = List<Hint>(), searched = Map<(Text, Bool), Bool>()
  for at, run in runs {
    if not run.is_word or glossary.swaps.has(run.text) { continue }

    // \temp may be a tab and emp, so it isn't taken for SQL's own word.
    is_escaped = begins_with_escape(runs, at)
    if not is_escaped and sql_words.has(words.key(run.text)) { continue }

    // A word is only searched once for all the listed names, however often it comes.
    word = with_dollars(runs, at)
    has_listed = searched.get((word, is_escaped))
      else (secrets.are_in(word) or (is_escaped and secrets.are_in(word[1..])))
    searched[(word, is_escaped)] = has_listed
    if has_listed or with_saved.has(at) {
      hints.push(Hint { text: run.text, kind: guesses.likely_kind(runs, at), is_revealing: true })
    }
  }

  hints
}

// Logs write line breaks and tabs as \n, \r and \t, whose letter then begins the next word.
fn begins_with_escape(runs: [Run], at: Size) -> Bool {
  words.text_at(runs, at - 1).ends_with("\\") and runs[at].text[0] is 'n' | 'r' | 't'
}

// In obj$$$ the word is obj, and yet the name obj$ can be read there.
fn with_dollars(runs: [Run], at: Size) -> Text {
  before = if words.text_at(runs, at - 1).ends_with("$") { "$" } else { "" }
  after = if words.text_at(runs, at + 1).starts_with("$") { "$" } else { "" }
  "{before}{runs[at].text}{after}"
}

// The words of the listed names, without capitals or accents.
data Secrets { folded: List<Text> }

fn secrets_of(listed: [PrivateName]) -> Secrets {
  all = listed.flat_map(name => words.all_in(text_search.fold(name.text)))
  Secrets { folded: all.map(word => visible_part(word)).filter(word => word.size > 1) }
}

// A name as short as `id` has to be set off from the rest, or `valid` would be pointed out.
fn Secrets.are_in(self, word: Str) -> Bool {
  visible = visible_part(word)
  folded = text_search.fold(visible)
  @folded.any(
    secret => folded.contains(secret) and (secret.size > 2 or is_set_off(secret, visible))
  )
}

fn is_set_off(part: Str, word: Str) -> Bool {
  text_search.find_all(word, part)
    .any(span => not runs_on(word, span.start) and not runs_on(word, span.end))
}

// The saved names, without capitals, accents or signs. They're sorted, so that ten thousand are
// searched nearly as quickly as ten.
pub type SavedSecrets { sorted: List<Text> }

pub fn SavedSecrets.new(saved: [PrivateName]) -> SavedSecrets {
  var spellings = List<Text>()
  for name in saved {
    parts = words.all_in(visible_part(text_search.fold(name.text)))
    spellings.push(parts.join(" "))

    // Order Details can also be read in PK_Order_Details and in OrderDetailsId.
    if parts.size > 1 { spellings.extend([parts.join("_"), parts.join("")]) }
  }

  SavedSecrets { sorted: spellings.filter(text => text.size > 1).sorted() }
}

// The positions of the runs that have some of a saved name. So many names would be in most words,
// so each has to be set off, whatever its length.
fn SavedSecrets.positions_in(self, glossary: Glossary, runs: [Run]) -> Set<Size> {
  var found = Set<Size>()
  if @sorted.is_empty() { return found }
  @add_positions(edit found, runs, parts_of(glossary, runs, skips_escapes: false))

  // A backslash may or may not begin an escape, so such a text is read both ways.
  if runs.any(run => run.text.has('\\')) {
    @add_positions(edit found, runs, parts_of(glossary, runs, skips_escapes: true))
  }

  found
}

fn SavedSecrets.add_positions(self, edit found: Set<Size>, runs: [Run], parts: [Part]) {
  for start, first in parts {
    if not runs[first.position].is_word { continue }
    var stretch = ""
    for last in start..parts.size {
      stretch.add(parts[last].folded)
      next = @sorted.get(@sorted.partition_point(secret => secret < stretch)) else break
      if not next.starts_with(stretch) { break }
      if next == stretch {
        for part in parts[start..last + 1] { found.add(part.position) }
      }
    }
  }
}

// As much of the run at `position` as lies between two places where a name would be set off.
data Part { position: Size, folded: Text }

fn parts_of(glossary: Glossary, runs: [Run], skips_escapes: Bool) -> List<Part> {
  var parts = List<Part>()
  for position, run in runs {
    if not run.is_word {
      // With its escapes skipped, \r\n is one gap.
      if parts.last()?.folded != " " { parts.push(Part { position, folded: " " }) }
      continue
    }

    if glossary.swaps.has(run.text) {
      // No name has a line break, so none is found in a stand-in or across one.
      parts.push(Part { position, folded: "\n" })
      continue
    }

    skipped = if skips_escapes and begins_with_escape(runs, position) { 1 } else { 0 }
    word = visible_part(with_dollars(runs, position)[skipped..])
    if skipped == 1 and word.is_empty() { continue }
    var start = 0, end = 0
    for char in word.chars {
      if end > 0 and not runs_on(word, end) and unicode.mark_category(char) is none {
        parts.push(Part { position, folded: text_search.fold(word[start..end]) })
        start = end
      }

      end += char.utf8_size()
    }

    parts.push(Part { position, folded: text_search.fold(word[start..]) })
  }

  parts
}

// Whether there are letters on both sides of this position, and the second doesn't begin a new part
// by its capital, as in userId or IDCard.
fn runs_on(word: Str, at: Size) -> Bool {
  if at == 0 { return false }
  match word.bytes[at - 1..] {
    ['A'..='Z', 'A'..='Z', 'a'..='z', ..] => false
    ['A'..='Z', 'A'..='Z', ..] | ['a'..='z' | 'A'..='Z', 'a'..='z', ..] => true
    else => false
  }
}
