// Cuts a text into its words and the gaps between them. Swapping only ever replaces whole runs, so
// this file decides what a whole name is.
import unicode

// A word, or all that lies between two words.
pub data Run { text: Text, is_word: Bool }

// These are the characters of an unquoted name in SQL, so `orders` isn't a word of `orders_2024`.
// Two or more dollar signs in a row are an exception, since they quote a function's body.
pub fn is_word_char(char: Char) -> Bool {
  char is '_' | '$' or (unicode.is_word_char(char) and not ends_an_emoji(char))
}

// To Unicode these are marks, as accents are, but they belong to the picture before them.
fn ends_an_emoji(char: Char) -> Bool { char is '\u{fe0e}' | '\u{fe0f}' | '\u{20e3}' }

pub fn is_word(text: Str) -> Bool {
  claim result == is_run_of(text, true)

  not text.is_empty() and text.char_list().all(is_word_char) and not text.contains("$$")
}

// Two spellings are the same name if they have the same key. It ignores capitals, how an accent was
// typed, and which white space lies between the words of a name.
pub fn key(spelling: Str) -> Text {
  spaced = unicode.words(spelling).join(" ")
  if spaced.is_ascii() { return spaced.lower_ascii() }

  // ß and ss have the same capitals, and so do ı and i. Turkish writes the capital of i as İ.
  unicode.fold_full(unicode.upper(unicode.nfd(spaced))).replace("i\u{307}", "i")
}

pub fn split(text: Str) -> List<Run> {
  claim joined(result) == text
  claim is_split(result)

  var runs = List<Run>(), rest = text, follows_dollar = false
  while rest.next_char() is some(char) {
    is_doubled = char == '$' and (follows_dollar or rest.starts_with("$"))
    follows_dollar = char == '$'
    in_word = is_word_char(char) and not is_doubled
    if runs.last()?.is_word != in_word { runs.push(Run { text: "", is_word: in_word }) }
    runs[runs.size - 1].text.push_char(char)
  }

  runs
}

// What two dollar signs in a row did when a text was saved. It goes on being read that way, since
// in an older question $$table_1$$ is what the customer typed, and not a stand-in.
pub type Dollars = continue_words | end_words

// Splits a saved text. What was only part of a word when it was saved doesn't count as one.
pub fn split_saved(text: Str, dollars: Dollars) -> List<Run> {
  var runs = split(text)
  if dollars is :end_words { return runs }
  for at in 0..runs.size {
    if text_at(runs, at - 1).ends_with("$") or text_at(runs, at + 1).starts_with("$") {
      runs[at].is_word = false
    }
  }

  runs
}

// It's empty before the first run, and after the last.
pub fn text_at(runs: [Run], at: Int) -> Str { runs.get(at)?.text else "" }

// Whether a cut here would come between two dollar signs, and so might make one part of a word.
pub fn is_between_dollars(text: [u8], at: Int) -> Bool {
  text.get(at - 1) == '$' and text.get(at) == '$'
}

pub fn join(runs: [Run]) -> Text {
  claim result == joined(runs)

  var text = ""
  for run in runs { text.add(run.text) }
  text
}

// The words of a text, in order.
pub fn all_in(text: Str) -> List<Text> {
  split(text).filter(run => run.is_word).map(run => run.text)
}

// Where a text's first word begins, and where its last one ends.
pub fn bounds(text: Str) -> (Size, Size)? {
  runs = split(text)
  first = try runs.find_where(run => run.is_word)
  last = try runs.find_last_where(run => run.is_word)
  (join(runs[..first]).size, text.size - join(runs[last + 1..]).size)
}

// All from a text's first word to its last.
pub fn trim(text: Str) -> Text {
  (start, end) = bounds(text) else return ""
  text[start..end]
}

// ## What the claims mean

pub spec fn joined(runs: [Run]) -> [u8] { runs.flat_map(run => run.text.bytes) }

spec fn is_word_code(code: Int) -> Bool {
  u32.of(code) is some(number) and Char.of(number) is some(char) and is_word_char(char)
}

// The text isn't empty, and has only a word's characters, or else only a gap's.
pub spec fn is_run_of(text: Str, is_word: Bool) -> Bool {
  text.size > 0 and every code in utf8_chars(text) { is_word_code(code) == is_word }
}

// They begin and end with a word, so no part of a word is beside them.
pub spec fn is_phrase(runs: [Run]) -> Bool {
  runs.size > 0 and runs[0].is_word and runs[runs.size - 1].is_word
}

// Words and gaps take turns, so no run could be any longer.
pub spec fn takes_turns(runs: [Run]) -> Bool {
  every i in 1..runs.size { runs[i - 1].is_word != runs[i].is_word }
}

pub spec fn is_split(runs: [Run]) -> Bool {
  takes_turns(runs) and every run in runs { is_run_of(run.text, run.is_word) }
}

// A text can be split in only one way. So if some words are swapped for others, splitting the new
// text finds just those, and none has merged with its neighbor.
pub proof fn splits_one_way(first: [Run], second: [Run]) {
  require is_split(first), is_split(second), joined(first) == joined(second)
  claim first == second
  decreases first.size

  if first.size == 0 or second.size == 0 { return }
  starts_with_first_run(first)
  starts_with_first_run(second)
  utf8_back(first[0].text, second[0].text)
  splits_one_way(first[1..], second[1..])
}

// The first run is all of the text up to the first character of the other kind.
proof fn starts_with_first_run(runs: [Run]) {
  require is_split(runs), runs.size > 0

  spec codes = utf8_chars(joined(runs))
  spec run = utf8_chars(runs[0].text)
  claim joined(runs) == runs[0].text.bytes + joined(runs[1..])
  claim 0 < run.size <= codes.size and codes[..run.size] == run
  claim run.size == codes.size or is_word_code(codes[run.size]) != runs[0].is_word

  if runs.size > 1 { utf8_chars_join(runs[1].text, joined(runs[2..])) }
}
