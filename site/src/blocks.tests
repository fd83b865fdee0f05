import unicode

fn shapes(message: Str) -> List<Text> {
  split(message).map(block => if block.is_code { "code: {block.text()}" } else { block.text() })
}

expect shapes("").is_empty()

expect shapes("Try:\n\n```sql\n  a\n\n  b\n```\n\nThen wait.\n\nThanks")
  == ["Try:", "code:   a\n\n  b", "Then wait.\n\nThanks"]

expect shapes("Try:\r\n```\r\nnever closed") == ["Try:", "code: never closed"]
expect shapes("```SELECT 1``` works") == ["```SELECT 1``` works"]

type Few = Int where 0 <= it <= 2

const first_words = """
  alter analyze begin call commit create declare delete describe do drop exec explain grant insert
  merge refresh reindex rollback select set show truncate update use vacuum with
  """

// A keyword has a capital for each bit that's set, and any other text is made into a word, or into
// nothing, by dropping its backticks and its white space.
type Word = keyword(pick: u8, capitals: u8, suffix: Few) | other(Text)

data Fence { indent: Few, gap: Few, after: Word }

fn Fence.word(self) -> Text {
  match @after {
    :keyword(pick, capitals, suffix) => {
      all = first_words.words().list()
      var word = ""
      for at, letter in all[Int(pick) % all.size].bytes {
        word.push(if (Int(capitals) >> at) & 1 == 1 { letter - 32 } else { letter })
      }

      word + ["", ";", "s"][suffix]
    }
    :other(text) => unicode.words(text.replace("`", "")).join("")
  }
}

fn Fence.line(self) -> Text { " ".repeat(@indent) + "```" + " ".repeat(@gap) + @word() }

fn Fence.has_label(self) -> Bool {
  not @word().contains(";") and not first_words.words().list().has(@word().lower_ascii())
}

// None of these is a fence, and none is code without one.
table Ordinary | line: Str {
  sentence     | "Send me the plan."
  query        | "  SELECT 1 FROM dual"
  two_words    | "```SELECT 1"
  quoted       | "```VACUUM```"
  four         | "````"
  two          | "``sql"
  late         | "Use ```"
}

test "text is code from one fence to the next or to the end, whatever labels follow them" (
  first: Ordinary,
  rest: List<(Fence, Ordinary)>,
) {
  var message = Text(first.line), expected: List<Text> = [first.line]
  for at, (fence, after) in rest.filter(((fence, _)) => fence.has_label()) {
    message.add("\n{fence.line()}\n{after.line}")
    expected.push(if at % 2 == 0 { "code: {after.line}" } else { after.line })
  }

  expect shapes(message) == expected
}

test "a statement needs no fences, if it ends in a semicolon" {
  expect shapes("Try:\nSELECT a\n  FROM b; -- fast\nThanks")
    == ["Try:", "code: SELECT a\n  FROM b; -- fast", "Thanks"]
  expect shapes("begin;\n\ndelete from a;\nrollback;\n\nOK?")
    == ["code: begin;\n\ndelete from a;\nrollback;", "OK?"]
  expect shapes("SELECT is slow here:\nSELECT 1;") == ["SELECT is slow here:", "code: SELECT 1;"]
}

test "two dashes in a string don't begin a comment" {
  script = "BEGIN;\nUPDATE a SET b = '--';"
  expect shapes(script) == ["code: {script}"]
  unfinished = "DELETE FROM a WHERE b = '; --'\nAND c"
  expect shapes(unfinished) == [unfinished]
}

table Quotes | open: Str | close: Str {
  string     | "'"       | "'"
  name       | "\""      | "\""
  mysql_name | "`"       | "`"
  remark     | "/*"      | "*/"
}

table Bit    | text: Str {
  dashes     | "--"
  semicolon  | ";"
  letter     | "a"
  space      | " "
  apostrophe | "'"
  quote      | "\""
}

fn text_of(bits: [Bit]) -> Text { bits.map(bit => bit.text).join("") }

test "only a semicolon outside quotes and comments ends a statement" (
  quoted: List<(Quotes, List<Bit>)>,
  has_semicolon: Bool,
  comment: List<Bit>?,
) {
  var line = "SELECT 1"
  for (quotes, bits) in quoted {
    inside = text_of(bits).replace(quotes.close, quotes.close.repeat(2))
    line.add(", {quotes.open}{inside}{quotes.close}")
  }

  if has_semicolon { line.add(";") }
  if comment is some(bits) { line.add(" --{text_of(bits)}") }
  expect shapes(line) == [if has_semicolon { "code: {line}" } else { line }]
}

test "a quote that's escaped, or was opened on an earlier line, doesn't hide a comment" {
  statement: Str = each("SELECT 'it\\'s';", "SELECT 'two\nlines';")
  comment: Str = each("-- fast", "-- it's fast")
  expect shapes("{statement} {comment}") == ["code: {statement} {comment}"]
}

test "a sentence or half of a statement isn't offered as code" {
  message: Str = each("Create an index first;", "DELETE FROM a\n\nWHERE b;", "SELECT 1")
  expect shapes(message) == [message]
}

test "each of the words begins a statement, in capitals or in small letters" {
  for word in first_words.words() {
    for statement in ["{word} a;", "{word.upper_ascii()} a;"] {
      expect shapes(statement) == ["code: {statement}"]
    }

    for sentence in ["{word[..1].upper_ascii()}{word[1..]} a;", "{word}s a;"] {
      expect shapes(sentence) == [sentence]
    }
  }
}

// What the rule asks about a line is written out here, so the model shares no helper with the code.
table Line        | text: Str               | begins: Bool | has_semicolon: Bool | is_last: Bool | is_comment: Bool {
  statement       | "DELETE FROM a; -- all" | true         | true                | false         | false
  head            | "update a -- set b;"    | true         | false               | false         | false
  tail            | "  WHERE b;"            | false        | true                | false         | false
  words           | "Update the rest"       | false        | false               | false         | false
  lead_in         | "Then run:"             | false        | false               | true          | false
  small_lead_in   | "use this: "            | true         | false               | true          | false
  noted           | "BEGIN; -- first:"      | true         | true                | true          | false
  comment         | "  -- DROP TABLE a;"    | false        | false               | false         | true
  comment_lead_in | "-- next:"              | false        | false               | false         | true
  blank           | " "                     | false        | false               | true          | false
  fence           | "```"                   | false        | false               | true          | false
}

fn is_fenced(lines: [Line], at: Int) -> Bool { lines[..at].count(line => line is :fence) % 2 == 1 }

// Whether a line is in its own paragraph's code.
fn is_in_piece(lines: [Line], at: Int) -> Bool {
  if lines[at] is :blank | :fence or is_fenced(lines, at) { return false }
  var start = at, end = at + 1
  while start > 0 and not lines[start - 1].is_last { start -= 1 }
  while end < lines.size and not lines[end - 1].is_last { end += 1 }
  lines[start..end].first_where(line => not line.is_comment)?.begins == true
    and lines[at..end].any(line => line.has_semicolon)
}

fn is_in_box(lines: [Line], at: Int) -> Bool {
  if is_fenced(lines, at) or is_in_piece(lines, at) { return true }
  var before = at, after = at
  while before > 0 and (lines[before] is :blank or lines[before].is_comment) { before -= 1 }
  while after < lines.size - 1 and (lines[after] is :blank or lines[after].is_comment) {
    after += 1
  }

  is_in_piece(lines, before) and is_in_piece(lines, after)
}

// A slow model of `shapes`, from the words of the rule.
fn model_shapes(lines: [Line]) -> List<Text> {
  var found = List<Text>(), last_shown: Int? = none
  for at, line in lines {
    if line is :fence { last_shown = none }
    if line is :fence | :blank { continue }
    if last_shown is some(last)
        and every other in last..at { is_in_box(lines, other) == is_in_box(lines, at) } {
      for added in lines[last + 1..at + 1] { found[found.size - 1].add("\n{added.text}") }
    } else {
      found.push(if is_in_box(lines, at) { "code: {line.text}" } else { line.text })
    }

    last_shown = at
  }

  found
}

fn expect_as_modeled(lines: [Line]) {
  expect shapes(lines.map(line => line.text).join("\n")) == model_shapes(lines)
}

test "a message is split as the rule says" (lines: List<Line>) { expect_as_modeled(lines) }

test "so is every message of four such lines" {
  for a in Line.all {
    for b in Line.all {
      for c in Line.all {
        for d in Line.all { expect_as_modeled([a, b, c, d]) }
      }
    }
  }
}

test "any word but a label counts as the line after its fence, so no other word is lost" (
  pieces: List<(List<Line>, Fence)>,
  last: List<Line>,
) {
  var message = "", spread_out = ""
  for (lines, fence) in pieces {
    before = lines.map(line => "{line.text}\n").join("")
    message.add("{before}{fence.line()}\n")
    spread_out.add(
      if fence.has_label() { "{before}```\n" } else { "{before}```\n{fence.word()}\n" }
    )
  }

  ending = last.map(line => line.text).join("\n")
  expect shapes(message + ending) == shapes(spread_out + ending)
  shown_text = split(message + ending).map(block => block.text()).join("\n")
  expect unicode.words(shown_text) == unicode.words((spread_out + ending).replace("```", ""))
}

test "any message can be split, and no block is blank" (message: Text) {
  expect split(message).all(block => not block.text().is_blank())
}

// Looking ahead from each of these lines would freeze the engineer's tab.
expect split("set x\n".repeat(30_000)).size == 1

// So would looking back from each of these pieces, or ahead from each of these quotes.
expect split("set x;\n\n-- next\n\n".repeat(30_000) + "set y;").size == 1
expect split("set x " + "/* ".repeat(100_000) + ";").size == 1
