import unicode

fn shapes(message: Str) -> List<Text> {
  split(message).map(block => if block.is_code { "code: {block.text}" } else { block.text })
}

expect shapes("").is_empty()

expect shapes("Try:\n\n```sql\n  a\n\n  b\n```\n\nThen wait.\n\nThanks")
  == ["Try:", "code:   a\n\n  b", "Then wait.\n\nThanks"]

expect shapes("Try:\r\n```\r\nnever closed") == ["Try:", "code: never closed"]
expect shapes("```SELECT 1``` works") == ["```SELECT 1``` works"]

type Few = Int where 0 <= it <= 2

// Any text is made into a word, or into nothing, by dropping its backticks and its white space.
data Fence { indent: Few, gap: Few, label: Text }

fn Fence.line(self) -> Text {
  word = unicode.words(@label.replace("`", "")).join("")
  " ".repeat(@indent) + "```" + " ".repeat(@gap) + word
}

// None of these is a fence, and none is code without one.
table Ordinary | line: Str {
  sentence     | "Send me the plan."
  query        | "  SELECT 1 FROM dual"
  two_words    | "```SELECT 1"
  quoted       | "```VACUUM```"
  four         | "````"
  two          | "``sql"
  late         | "Use ```"
}

test "text is code from one fence to the next or to the end, whatever words follow them" (
  first: Ordinary,
  rest: List<(Fence, Ordinary)>,
) {
  var message = Text(first.line), expected: List<Text> = [first.line]
  for at, (fence, after) in rest {
    message.add("\n{fence.line()}\n{after.line}")
    expected.push(if at % 2 == 0 { "code: {after.line}" } else { after.line })
  }

  expect shapes(message) == expected
}

test "a statement needs no fences, if it ends in a semicolon" {
  expect shapes("Try:\nSELECT a\n  FROM b; -- fast\nThanks")
    == ["Try:", "code: SELECT a\n  FROM b; -- fast", "Thanks"]
  expect shapes("begin;\n\ndelete from a;\nrollback;\n\nOK?")
    == ["code: begin;\n\ndelete from a;\nrollback;", "OK?"]
  expect shapes("SELECT is slow here:\nSELECT 1;") == ["SELECT is slow here:", "code: SELECT 1;"]
}

test "a sentence or half of a statement isn't offered as code" {
  message: Str = each("Create an index first;", "DELETE FROM a\n\nWHERE b;", "SELECT 1")
  expect shapes(message) == [message]
}

test "any message can be split, and no block is blank" (message: Text) {
  expect split(message).all(block => not block.text.is_blank())
}

// Looking ahead from each of these lines would freeze the engineer's tab.
expect split("set x\n".repeat(30_000)).size == 1
