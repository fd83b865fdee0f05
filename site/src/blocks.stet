// Finds the code in a message, so that each query can be shown with a button that copies it.
import unicode

pub data Block { text: Text, is_code: Bool }

// What one line of a message is.
pub type Role = fence | prose | code

const statement_words: List<Text> = [
  "alter", "analyze", "begin", "call", "commit", "create", "delete", "drop", "explain", "grant",
  "insert", "merge", "reindex", "rollback", "select", "set", "truncate", "update", "vacuum", "with",
]

pub fn split(message: Str) -> List<Block> {
  lines = message.lines()
  group(lines, roles_of(lines))
}

// Neighboring lines that have the same role make a block. Fences aren't shown.
pub fn group(lines: [Str], roles: [Role]) -> List<Block> {
  require roles.size == lines.size

  var blocks = List<Block>(), start = 0
  for at, role in roles {
    if roles.get(at + 1) == role { continue }
    if role is not :fence {
      add(edit blocks, lines[start..at + 1], is_code: role is :code)
    }

    start = at + 1
  }

  blocks
}

// Code is whatever lies between two fences, and any statement that was pasted without them.
pub fn roles_of(lines: [Str]) -> List<Role> {
  var roles = List<Role>(), is_fenced = false
  loop {
    rest = lines[roles.size..]
    size = rest.find_where(is_fence) else rest.size
    roles.append(if is_fenced { List.filled(size, Role.code) } else { guess_roles(rest[..size]) })
    if size == rest.size { return roles }
    roles.push(:fence)
    is_fenced = not is_fenced
  }
}

// For lines that are outside any fences, and have none among them.
fn guess_roles(lines: [Str]) -> List<Role> {
  claim result.size == lines.size and not result.has(:fence)

  // A box never begins in the middle of a paragraph.
  claim every at in 1..lines.size {
    if result[at] is :code { result[at - 1] is :code or ends_paragraph(lines[at - 1]) }
  }

  // It ends at a semicolon, and never leaves a later one of that paragraph behind.
  claim every at in 0..lines.size {
    if result[at] is :code and result.get(at + 1) != :code { ends_statement(lines[at]) }
  }

  claim every last in 0..lines.size {
    every at in 0..last {
      if result[at] is :code and ends_statement(lines[last]) and result[last] is not :code {
        any between in at..last { ends_paragraph(lines[between]) }
      }
    }
  }

  ends = statement_ends(lines)
  var roles = List.filled(lines.size, Role.prose), at = 0
  while at < lines.size {
    if end_of_statements(lines, ends, at) is some(end) {
      roles[at..end].fill(:code)
      at = end
    } else {
      at += 1
    }
  }

  roles
}

// One word may follow the backticks, such as the name of a language or a database.
fn is_fence(line: Str) -> Bool {
  unicode.trim(line).strip_prefix("```") is some(label)
    and not label.has('`')
    and unicode.words(label).size <= 1
}

// Leaves out the blank lines at each end.
fn add(edit blocks: List<Block>, lines: [Str], is_code: Bool = false) {
  first = lines.find_where(line => not line.is_blank()) else return
  last = lines.find_last_where(line => not line.is_blank()) else return
  blocks.push(Block { text: lines[first..last + 1].join("\n"), is_code })
}

// Statements that follow one another are one block, so that a ROLLBACK is copied with the rest.
fn end_of_statements(lines: [Str], ends: [Int?], start: Int) -> Int? {
  var end = try ends[start]
  loop {
    blanks = lines[end..].find_where(line => not line.is_blank()) else return end
    end = ends[end + blanks] else return end
  }
}

// For each line that begins a statement, this has the position after the statement's last line.
// Only one that reaches its semicolon counts, since half of a DELETE mustn't be offered to copy.
fn statement_ends(lines: [Str]) -> List<Int?> {
  var ends = List<Int?>.filled(lines.size, none), end: Int? = none
  for at, line in reverse lines {
    if ends_paragraph(line) { end = none } else if ends_statement(line) { end = at + 1 }

    if begins_statement(line) { ends[at] = end }
  }

  ends
}

pub fn ends_paragraph(line: Str) -> Bool {
  line.is_blank() or is_fence(line) or line.trim().ends_with(":")
}

pub fn ends_statement(line: Str) -> Bool { line.cut_text("--").0.trim().ends_with(";") }

// A sentence that begins with one of these words has just one capital.
pub fn begins_statement(line: Str) -> Bool {
  (word, _) = line.trim().cut_in(ascii_set(" \t(;"))
  lower = word.lower_ascii()
  statement_words.has(lower) and (word == lower or word == word.upper_ascii())
}
