// Guesses which words are names that the customer hasn't listed, and of what kind.
import unicode
import ../../share/glossary { Glossary }
import ../../share/names { Kind }
import ../../share/words { Run }
import ./blocks { Block, Role }
import ./hints { Hint }
import ./readings
import ./sql_words

// `text` is as engineers would get it.
pub fn find(glossary: Glossary, text: Str) -> List<Hint> {
  passages(text).flat_map(block => in_passage(glossary, block))
}

fn in_passage(glossary: Glossary, block: Block) -> List<Hint> {
  runs = readings.runs_of(glossary, block.text())
  var hints = List<Hint>()
  for at, run in runs {
    if not run.is_word or glossary.swaps.has(run.text) { continue }
    if looks_like_a_name(runs, at, block.is_code) and not sql_words.is_common(words.key(run.text)) {
      hints.push(Hint { text: run.text, kind: likely_kind(runs, at), is_revealing: false })
    }
  }

  hints
}

// Engineers get every line, so a fence is searched too. A wrong guess at SQL only costs a needless
// hint, so any statement counts, whether or not it's safe to offer for copying.
fn passages(text: Str) -> List<Block> {
  lines = blocks.lines_of(text)
  var roles = blocks.roles_of(lines).map(role => if role is :fence { Role.prose } else { role })
  var start: Int? = none
  for at, line in lines {
    if start is none and blocks.begins_statement(line) { start = at }
    if blocks.ends_statement(line) and start.take() is some(first) {
      roles[first..at + 1].fill(:code)
    }

    if blocks.ends_paragraph(line) { start = none }
  }

  blocks.group(lines, roles)
}

fn looks_like_a_name(runs: [Run], at: Size, is_code: Bool) -> Bool {
  word = runs[at].text
  is_call = runs.get(at + 1)?.text.starts_with("(") == true
  if word.char_count() < 3 or word[0] is '0'..='9' | '$' or not names.is_name(word) { return false }
  if sql_words.is_like_a_catalog(word) { return false }
  if is_call and likely_kind(runs, at) is not :of_table { return false }
  is_code or word.has('_') or is_camel_case(word) or introduces_a_table(word_before(runs, at))
}

fn is_camel_case(word: Str) -> Bool {
  chars = word.char_list()
  chars.find_where(unicode.is_lower) is some(first) and chars[first..].any(unicode.is_upper)
}

fn word_before(runs: [Run], at: Size) -> Text { runs.get(at - 2)?.text else "" }

// Only capitals count outside of code, where "from" is usually English.
fn introduces_a_table(word: Str) -> Bool { word is "FROM" | "JOIN" | "INTO" | "UPDATE" | "TABLE" }

pub fn likely_kind(runs: [Run], at: Size) -> Kind {
  before = word_before(runs, at).upper_ascii()
  is_qualifier = runs.get(at + 1)?.text == "." and at + 2 < runs.size
  if introduces_a_table(before) {
    return if is_qualifier { :other } else { :of_table }
  }

  if runs.get(at - 1)?.text == "."
      and introduces_a_table(word_before(runs, max(at - 2, 0)).upper_ascii()) {
    return :of_table
  }

  is_index =
    runs[at].text.lower_ascii().split('_').any(part => part is "idx" | "ix" | "pkey" | "fkey")
  is_value = runs.get(at - 1)?.text.ends_with("'") == true
  if is_index or is_value or before is "INDEX" | "USING" | "CONSTRAINT" {
    :other
  } else {
    :of_column
  }
}
