// Finds the code in a message, so that each query can be shown with a button that copies it.

pub data Block { text: Text, is_code: Bool }

const statement_words: List<Text> = [
  "alter", "analyze", "begin", "call", "commit", "create", "delete", "drop", "explain", "grant",
  "insert", "merge", "reindex", "rollback", "select", "set", "truncate", "update", "vacuum", "with",
]

// Code is whatever lies between two fences, and any statement that was pasted without them.
pub fn split(message: Str) -> List<Block> {
  lines = message.lines()
  ends = statement_ends(lines)
  var blocks = List<Block>(), prose = List<Str>(), at = 0
  while at < lines.size {
    rest = lines[at..]
    if is_fence(rest[0]) {
      size = rest[1..].find_where(is_fence) else rest.size - 1
      add(edit blocks, replace(edit prose, []), is_code: false)
      add(edit blocks, rest[1..size + 1], is_code: true)
      at += size + 2
    } else if end_of_statements(lines, ends, at) is some(end) {
      add(edit blocks, replace(edit prose, []), is_code: false)
      add(edit blocks, lines[at..end], is_code: true)
      at = end
    } else {
      prose.push(rest[0])
      at += 1
    }
  }

  add(edit blocks, prose, is_code: false)
  blocks
}

// A fence may name a language, and has nothing else on its line.
fn is_fence(line: Str) -> Bool { line.trim().lower_ascii() is "```" | "```sql" | "```text" }

// Leaves out the blank lines at each end.
fn add(edit blocks: List<Block>, lines: [Str], is_code: Bool = false) {
  first = lines.find_where(line => not line.is_blank()) else return
  last = lines.find_last_where(line => not line.is_blank()) else return
  blocks.push(Block { text: lines[first..last + 1].join("\n"), is_code })
}

// Statements that follow one another are one block, so that a ROLLBACK is copied with the rest.
fn end_of_statements(lines: [Str], ends: [Int?], start: Int) -> Int? {
  var end = try ends[start]
  loop {
    blanks = lines[end..].find_where(line => not line.is_blank()) else return end
    end = ends[end + blanks] else return end
  }
}

// For each line that begins a statement, this has the position after the statement's last line.
// Only one that reaches its semicolon counts, since half of a DELETE mustn't be offered to copy.
fn statement_ends(lines: [Str]) -> List<Int?> {
  var ends = List<Int?>.filled(lines.size, none), end: Int? = none
  for at, line in reverse lines {
    if line.is_blank() or is_fence(line) or line.trim().ends_with(":") {
      end = none
    } else if line.cut_text("--").0.trim().ends_with(";") {
      end = at + 1
    }

    if begins_statement(line) { ends[at] = end }
  }

  ends
}

// A sentence that begins with one of these words has just one capital.
fn begins_statement(line: Str) -> Bool {
  (word, _) = line.trim().cut_in(ascii_set(" \t(;"))
  lower = word.lower_ascii()
  statement_words.has(lower) and (word == lower or word == word.upper_ascii())
}
