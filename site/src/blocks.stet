// Finds the code in a message, so that each query can be shown with a button that copies it.
import unicode

pub data Block { lines: List<Str>, is_code: Bool }

pub fn Block.text(self) -> Text { @lines.join("\n") }

// What one line of a message is.
pub type Role = fence | prose | code

const statement_words: List<Text> = [
  "alter", "analyze", "begin", "call", "commit", "create", "declare", "delete", "describe", "do",
  "drop", "exec", "explain", "grant", "insert", "merge", "refresh", "reindex", "rollback", "select",
  "set", "show", "truncate", "update", "use", "vacuum", "with",
]

pub fn split(message: Str) -> List<Block> {
  // Apart from blank lines and a fence's backticks and label, all of it is shown once, in order.
  claim if message.lines() returns all { shown(result) == all.flat_map(content) }

  lines = lines_of(message)
  group(lines, roles_of(lines))
}

// SQL that's straight after a fence's backticks counts as the line after that fence.
pub fn lines_of(message: Str) -> List<Str> {
  claim if message.lines() returns typed { written(result) == typed.flat_map(content) }

  all = message.lines()
  var lines = List<Str>()
  for at, line in all {
    invariant written(lines) == all[..at].flat_map(content)

    lines.push(line)
    if fence_word(line) is some(word) and is_sql(word) {
      proof sql_is_written(word)
      lines.push(word)
    }
  }

  lines
}

// Neighboring lines that have the same role make a block. Fences aren't shown.
pub fn group(lines: [Str], roles: [Role]) -> List<Block> {
  proved require roles.size == lines.size
  proved require every at, role in roles { role is not :fence or is_fence(lines[at]) }
  claim shown(result) == written(lines)

  var blocks = List<Block>(), start = 0
  for at, role in roles {
    invariant 0 <= start <= at and shown(blocks) == written(lines[..start])
    invariant every other in start..at { at < roles.size and roles[other] == roles[at] }

    if roles.get(at + 1) == role { continue }
    if role is not :fence {
      add(edit blocks, lines[start..at + 1], is_code: role is :code)
    }

    start = at + 1
  }

  blocks
}

// Leaves out the blank lines at each end.
fn add(edit blocks: List<Block>, lines: [Str], is_code: Bool = false) {
  from lines

  claim shown(blocks) == shown(old blocks) + written(lines)

  first = lines.find_where(line => not line.is_blank()) else return
  last = lines.find_last_where(line => not line.is_blank()) else return
  prove written(lines[..first]).size == 0 and written(lines[last + 1..]).size == 0
  blocks.push(Block { lines: copy lines[first..last + 1], is_code })
}

// Code is whatever lies between two fences, and any paragraph of SQL that was pasted without them.
pub fn roles_of(lines: [Str]) -> List<Role> {
  claim result.size == lines.size
  claim every at, line in lines { (result[at] is :fence) == is_fence(line) }

  var roles = List<Role>(), is_fenced = false
  loop {
    rest = lines[roles.size..]
    size = rest.find_where(is_fence) else rest.size
    roles.append(if is_fenced { List.filled(size, Role.code) } else { guess_roles(rest[..size]) })
    if size == rest.size { return roles }
    roles.push(:fence)
    is_fenced = not is_fenced
  }
}

// For lines that are outside any fences, and have none among them.
fn guess_roles(lines: [Str]) -> List<Role> {
  claim result.size == lines.size and not result.has(:fence)

  // A box never begins in the middle of a paragraph.
  claim every at in 1..lines.size {
    if result[at] is :code { result[at - 1] is :code or ends_paragraph(lines[at - 1]) }
  }

  // It ends at a semicolon, and never leaves a later one of that paragraph behind.
  claim every at in 0..lines.size {
    if result[at] is :code and result.get(at + 1) != :code { ends_statement(lines[at]) }
  }

  claim every last in 0..lines.size {
    every at in 0..last {
      if result[at] is :code and ends_statement(lines[last]) and result[last] is not :code {
        any between in at..last { ends_paragraph(lines[between]) }
      }
    }
  }

  var roles = List.filled(lines.size, Role.prose), start = 0, box_end: Size? = none
  for at, line in lines {
    invariant start == 0 or start == lines.size or ends_paragraph(lines[start - 1])
    invariant if box_end is some(end) { 0 < end <= start and roles[end - 1] is :code }

    if not ends_paragraph(line) and at + 1 < lines.size { continue }
    if size_of_code(lines[start..at + 1]) is some(size) {
      // Pieces that follow one another are one box, so that a ROLLBACK is copied with the rest.
      from = if box_end is some(end) and lines[end..start].all(is_filler) { end } else { start }
      roles[from..start + size].fill(:code)
      box_end = start + size
    }

    start = at + 1
  }

  roles
}

// How many of a paragraph's first lines are code. A statement that doesn't reach its semicolon
// isn't, since half of a DELETE mustn't be offered to copy.
fn size_of_code(paragraph: [Str]) -> Size? {
  first = try paragraph.first_where(line => not is_comment(line))
  if not begins_statement(first) { return none }
  last = try paragraph.find_last_where(ends_statement)
  last + 1
}

fn is_fence(line: Str) -> Bool { fence_word(line) is not none }

// One word may follow a fence's backticks. It's empty if none does, and none if this isn't a fence.
fn fence_word(line: Str) -> Str? {
  word = unicode.trim(try unicode.trim(line).strip_prefix("```"))
  if word.has('`') or unicode.words(word).size > 1 { return none }
  word
}

// Any other word after a fence is a label, such as the name of a language or a database.
fn is_sql(word: Str) -> Bool { word.has(';') or statement_words.has(word.lower_ascii()) }

fn is_comment(line: Str) -> Bool { unicode.trim(line).starts_with("--") }

fn is_filler(line: Str) -> Bool { line.is_blank() or is_comment(line) }

pub fn ends_paragraph(line: Str) -> Bool {
  line.is_blank() or is_fence(line) or (unicode.trim(line).ends_with(":") and not is_comment(line))
}

pub fn ends_statement(line: Str) -> Bool { unicode.trim(without_comment(line)).ends_with(";") }

// Two dashes begin a comment, unless they're in quotes that close on this line. A quote that never
// closes may be an escaped one, or the end of a string from an earlier line.
fn without_comment(line: Str) -> Str {
  var awaited: Literal? = none, dashes: Size? = none
  for at in 0..line.size {
    rest = line.bytes[at..]
    if dashes is none and rest.starts_with("--") { dashes = at }
    if awaited is some(mark) {
      // The apostrophe in "-- it's fast" closes nothing.
      is_apostrophe = dashes is not none and rest.get(1) is some('a'..='z' | 'A'..='Z')
      if rest.starts_with(mark) and not is_apostrophe { (awaited, dashes) = (none, none) }
    } else if dashes is none {
      awaited = closing_mark(rest)
    }
  }

  line[..dashes else line.size]
}

// What ends the string, the quoted name or the /* comment that these bytes begin with.
fn closing_mark(bytes: [u8]) -> Literal? {
  match bytes {
    ['\'', ..] => "'"
    ['"', ..] => "\""
    ['`', ..] => "`"
    ['/', '*', ..] => "*/"
    else => none
  }
}

// A sentence that begins with one of these words has just one capital.
pub fn begins_statement(line: Str) -> Bool {
  (word, _) = unicode.trim(line).cut_in(ascii_set(" \t(;"))
  lower = word.lower_ascii()
  statement_words.has(lower) and (word == lower or word == word.upper_ascii())
}

// ## What the claims mean

spec fn shown(blocks: [Block]) -> [[u8]] { blocks.flat_map(block => written(block.lines)) }

spec fn written(lines: [Str]) -> [[u8]] {
  lines.filter(line => not line.is_blank() and not is_fence(line)).map(line => line.bytes)
}

// What a reader has to be shown of a line.
spec fn content(line: Str) -> [[u8]] {
  match fence_word(line) {
    some(word) => if is_sql(word) { [word.bytes] } else { [] }
    none => if line.is_blank() { [] } else { [line.bytes] }
  }
}

// SQL from after a fence is left out neither as a blank line nor as another fence.
proof fn sql_is_written(word: Str) {
  require is_sql(word), not word.has('`')
  claim not word.is_blank() and not is_fence(word)
}
