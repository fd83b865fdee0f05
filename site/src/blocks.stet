// Finds the code in a message, so that each query can be shown with a button that copies it.

pub data Block { text: Text, is_code: Bool }

const statement_words: List<Text> = [
  "alter", "analyze", "begin", "call", "commit", "create", "delete", "drop", "explain", "grant",
  "insert", "merge", "reindex", "rollback", "select", "set", "truncate", "update", "vacuum", "with",
]

// Code is whatever lies between two fences, and any statement that was pasted without them.
pub fn split(message: Str) -> List<Block> {
  lines = message.lines()
  var blocks = List<Block>(), prose = List<Str>(), at = 0
  while at < lines.size {
    rest = lines[at..]
    if is_fence(rest[0]) {
      size = rest[1..].find_where(is_fence) else rest.size - 1
      add(edit blocks, replace(edit prose, []), is_code: false)
      add(edit blocks, rest[1..size + 1], is_code: true)
      at += size + 2
    } else if lines_in_statements(rest) is some(size) {
      add(edit blocks, replace(edit prose, []), is_code: false)
      add(edit blocks, rest[..size], is_code: true)
      at += size
    } else {
      prose.push(rest[0])
      at += 1
    }
  }

  add(edit blocks, prose, is_code: false)
  blocks
}

// A fence may name a language, and has nothing else on its line.
fn is_fence(line: Str) -> Bool { line.trim().lower_ascii() is "```" | "```sql" | "```text" }

// Leaves out the blank lines at each end.
fn add(edit blocks: List<Block>, lines: [Str], is_code: Bool = false) {
  first = lines.find_where(line => not line.is_blank()) else return
  last = lines.find_last_where(line => not line.is_blank()) else return
  blocks.push(Block { text: lines[first..last + 1].join("\n"), is_code })
}

// Statements that follow one another are one block, so that a ROLLBACK is copied with the rest.
fn lines_in_statements(lines: [Str]) -> Int? {
  var size = try lines_in_statement(lines)
  loop {
    blanks = lines[size..].find_where(line => not line.is_blank()) else return size
    size += blanks + (lines_in_statement(lines[size + blanks..]) else return size)
  }
}

// Only a statement that reaches its semicolon counts, since half of a DELETE mustn't be offered to
// copy. A sentence seldom begins with one of these words unless it has just one capital.
fn lines_in_statement(lines: [Str]) -> Int? {
  (first_word, _) = lines[0].trim().cut_in(ascii_set(" \t(;"))
  lower = first_word.lower_ascii()
  is_one_case = first_word == lower or first_word == first_word.upper_ascii()
  if not (is_one_case and statement_words.has(lower)) { return none }

  for at, line in lines {
    if line.is_blank() or is_fence(line) or line.trim().ends_with(":") { return none }
    if line.cut_text("--").0.trim().ends_with(";") { return at + 1 }
  }

  none
}
