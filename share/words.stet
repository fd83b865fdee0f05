// Cuts a text into its words and the gaps between them. Swapping only ever replaces whole runs, so
// this file decides what a whole name is.
import unicode

// A word, or all that lies between two words.
pub data Run { text: Text, is_word: Bool }

// These are the characters of an unquoted name in SQL, so `orders` isn't a word of `orders_2024`.
// Two or more dollar signs in a row are an exception, since they quote a function's body.
pub fn is_word_char(char: Char) -> Bool {
  char is '_' | '$' or (unicode.is_word_char(char) and not ends_an_emoji(char))
}

// To Unicode these are marks, as accents are, but they belong to the picture before them.
fn ends_an_emoji(char: Char) -> Bool { char is '\u{fe0e}' | '\u{fe0f}' | '\u{20e3}' }

pub fn is_word(text: Str) -> Bool {
  claim result == is_run_of(text, true)

  not text.is_empty() and text.char_list().all(is_word_char) and not text.contains("$$")
}

// Two spellings are the same name if they have the same key. It ignores capitals, how an accent was
// typed, and which white space lies between the words of a name.
pub fn key(spelling: Str) -> Text {
  spaced = unicode.words(spelling).join(" ")
  if spaced.is_ascii() { return spaced.lower_ascii() }

  // ß and ss have the same capitals, and so do ı and i. Turkish writes the capital of i as İ.
  unicode.fold_full(unicode.upper(unicode.nfd(spaced))).replace("i\u{307}", "i")
}

pub fn split(text: Str) -> List<Run> {
  claim joined(result) == text
  claim is_split(result)

  var runs = List<Run>(), rest = text, follows_dollar = false
  while rest.next_char() is some(char) {
    invariant joined(runs) + rest.bytes == text and is_split_before(runs, rest)
    invariant follows_dollar == (runs.last() is some(last) and last.text.bytes.last() == '$')

    is_doubled = char == '$' and (follows_dollar or rest.starts_with("$"))
    follows_dollar = char == '$'
    in_word = is_word_char(char) and not is_doubled
    if runs.last()?.is_word != in_word { runs.push(Run { text: "", is_word: in_word }) }
    runs[runs.size - 1].text.push_char(char)
  }

  runs
}

// What two dollar signs in a row did when a text was stored. It goes on being read that way, since
// in an older question $$table_1$$ is what the customer typed, and not a stand-in.
pub type Dollars = continue_words | end_words

// Splits a stored text. What was only part of a word when it was stored doesn't count as one.
pub fn split_stored(text: Str, dollars: Dollars) -> List<Run> {
  claim split(text) returns _
  claim if dollars is :end_words { identical(result, split(text)) }
  claim every run in result { not run.is_word or split(text).has(run) }

  var runs = split(text)
  if dollars is :end_words { return runs }
  for at in 0..runs.size {
    if text_at(runs, at - 1).ends_with("$") or text_at(runs, at + 1).starts_with("$") {
      runs[at].is_word = false
    }
  }

  runs
}

// It's empty before the first run, and after the last.
pub fn text_at(runs: [Run], at: Int) -> Str { runs.get(at)?.text else "" }

// Whether a cut here would come between two dollar signs, and so might make one part of a word.
pub fn is_between_dollars(text: [u8], at: Int) -> Bool {
  text.get(at - 1) == '$' and text.get(at) == '$'
}

pub fn cut_gap(gap: Str, at: Size) -> (Text, Text) {
  require not is_between_dollars(gap, at)
  claim result.0.bytes + result.1.bytes == gap and result.0.size == at
  claim if is_gap(gap) { is_gap(result.0) and is_gap(result.1) }

  (left, right) = (Text(gap[..at]), Text(gap[at..]))
  proof if 0 < at < gap.size { cuts_into_runs(left, right, false) }
  (left, right)
}

pub fn join(runs: [Run]) -> Text {
  claim result == joined(runs)

  var text = ""
  for run in runs { text.add(run.text) }
  text
}

// The words of a text, in order.
pub fn all_in(text: Str) -> List<Text> {
  split(text).filter(run => run.is_word).map(run => run.text)
}

// Where a text's first word begins, and where its last one ends.
pub fn bounds(text: Str) -> (Size, Size)? {
  runs = split(text)
  first = try runs.find_where(run => run.is_word)
  last = try runs.find_last_where(run => run.is_word)
  (join(runs[..first]).size, join(runs[..last + 1]).size)
}

// All from a text's first word to its last.
pub fn trim(text: Str) -> Text {
  runs = split(text)
  first = runs.find_where(run => run.is_word) else return ""
  last = runs.find_last_where(run => run.is_word) else return ""
  join(runs[first..last + 1])
}

// ## What the claims mean

pub spec fn joined(runs: [Run]) -> [u8] { runs.flat_map(run => run.text.bytes) }

spec fn is_word_code(code: Int) -> Bool {
  u32.of(code) is some(number) and Char.of(number) is some(char) and is_word_char(char)
}

// The text isn't empty, and has only a word's characters, or else only a gap's. A dollar sign is a
// gap's if there's another beside it.
pub spec fn is_run_of(text: [u8], is_word: Bool) -> Bool {
  text.size > 0
    and (every code in utf8_chars(text) { code == Int('$') or is_word_code(code) == is_word })
    and every at in 0..text.size {
      text[at] != '$' or (text.get(at - 1) == '$' or text.get(at + 1) == '$') != is_word
    }
}

// It may be empty.
pub spec fn is_gap(text: [u8]) -> Bool { text.size == 0 or is_run_of(text, false) }

// One ends with a dollar sign, and the next begins with one.
pub spec fn share_dollars(left: [u8], right: [u8]) -> Bool {
  left.size > 0 and right.size > 0 and left[left.size - 1] == '$' and right[0] == '$'
}

// They begin and end with a word, so no part of a word is beside them.
pub spec fn is_phrase(runs: [Run]) -> Bool {
  runs.size > 0 and runs[0].is_word and runs[runs.size - 1].is_word
}

// Words and gaps take turns, so no run could be any longer.
pub spec fn takes_turns(runs: [Run]) -> Bool {
  every i in 1..runs.size { runs[i - 1].is_word != runs[i].is_word }
}

// Dollar signs in a row are all in one run.
pub spec fn keeps_dollars_together(runs: [Run]) -> Bool {
  every i in 1..runs.size { not share_dollars(runs[i - 1].text, runs[i].text) }
}

pub spec fn is_split(runs: [Run]) -> Bool {
  takes_turns(runs)
    and keeps_dollars_together(runs)
    and every run in runs { is_run_of(run.text, run.is_word) }
}

// The same, if the last run is given any dollar sign that follows its own.
spec fn is_split_before(runs: [Run], rest: [u8]) -> Bool {
  takes_turns(runs)
    and keeps_dollars_together(runs)
    and (every run in runs { run.text.size > 0 })
    and (every i in 0..runs.size - 1 { is_run_of(runs[i].text, runs[i].is_word) })
    and if runs.last() is some(last) { is_run_of(finished(last.text, rest), last.is_word) }
}

spec fn finished(text: [u8], rest: [u8]) -> [u8] {
  if share_dollars(text, rest) { text + rest[..1] } else { text }
}

// A text can be split in only one way. So if some words are swapped for others, splitting the new
// text finds just those, and none has merged with its neighbor.
pub proof fn splits_one_way(first: [Run], second: [Run]) {
  require is_split(first), is_split(second), joined(first) == joined(second)
  claim first == second
  decreases first.size

  if first.size == 0 or second.size == 0 { return }
  starts_with_first_run(first)
  starts_with_first_run(second)
  if first[0].text.size < second[0].text.size { runs_on(first, second) }
  if second[0].text.size < first[0].text.size { runs_on(second, first) }
  prove first[0].text == second[0].text
  splits_one_way(first[1..], second[1..])
}

spec fn begins_with_word(text: [u8]) -> Bool {
  utf8_chars(text).first() is some(code)
    and is_word_code(code)
    and not (text.get(0) == '$' and text.get(1) == '$')
}

proof fn starts_with_first_run(runs: [Run]) {
  require is_split(runs), runs.size > 0
  claim joined(runs) == runs[0].text.bytes + joined(runs[1..])
  claim not share_dollars(runs[0].text, joined(runs[1..]))
  claim begins_with_word(joined(runs)) == runs[0].is_word

  if runs.size > 1 {
    prove joined(runs[1..]) == runs[1].text.bytes + joined(runs[2..])
  }

  begins_as_its_run(runs[0].text, runs[0].is_word, joined(runs[1..]))
}

proof fn begins_as_its_run(run: [u8], is_word: Bool, rest: [u8]) {
  require is_utf8(run), is_run_of(run, is_word), not share_dollars(run, rest)
  claim begins_with_word(run + rest) == is_word

  utf8_chars_join(run, rest)
  utf8_rest(run)
  prove (utf8_chars(run)[0] == Int('$')) == (run[0] == '$')
}

// If the second's first run were longer, it would go on into a run of the other kind.
proof fn runs_on(first: [Run], second: [Run]) {
  require is_split(first), is_split(second), joined(first) == joined(second)
  require first.size > 0, second.size > 0
  claim first[0].text.size >= second[0].text.size

  starts_with_first_run(first)
  starts_with_first_run(second)
  (short, long) = (first[0].text.bytes, second[0].text.bytes)
  if short.size >= long.size { return }
  starts_with_first_run(first[1..])
  prove long == short + long[short.size..]
  prove joined(first[1..]) == long[short.size..] + joined(second[1..])
  cuts_into_runs(short, long[short.size..], second[0].is_word)
  begins_as_its_run(long[short.size..], second[0].is_word, joined(second[1..]))
}

// A run can be cut anywhere but between dollar signs, and two of a kind can be joined likewise.
pub proof fn cuts_into_runs(left: [u8], right: [u8], is_word: Bool) {
  require is_utf8(left), not share_dollars(left, right), left.size > 0, right.size > 0
  claim is_run_of(left + right, is_word) == (is_run_of(left, is_word) and is_run_of(right, is_word))

  utf8_chars_join(left, right)
  prove every at in 0..left.size { (left + right)[at] == left[at] }
  prove every at in 0..right.size { (left + right)[left.size + at] == right[at] }
}

// No part of a word is a gap.
pub proof fn parts_of_a_word(left: [u8], right: [u8]) {
  require is_utf8(left)
  claim if is_run_of(left + right, true) {
    not is_run_of(left, false) and (right.size == 0 or is_run_of(right, true))
  }

  if not is_run_of(left + right, true) or left.size == 0 { return }
  if right.size > 0 {
    prove (left + right)[left.size] == right[0]
      and (left + right)[left.size - 1] == left[left.size - 1]
    cuts_into_runs(left, right, true)
  }

  begins_as_its_run(left, true, [])
  if is_run_of(left, false) { begins_as_its_run(left, false, []) }
}
