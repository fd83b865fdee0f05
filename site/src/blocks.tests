fn shapes(message: Str) -> List<Text> {
  split(message).map(block => if block.is_code { "code: {block.text}" } else { block.text })
}

expect shapes("").is_empty()

expect shapes("Try:\n\n```sql\n  a\n\n  b\n```\n\nThen wait.\n\nThanks")
  == ["Try:", "code:   a\n\n  b", "Then wait.\n\nThanks"]

expect shapes("Try:\r\n```\r\nnever closed") == ["Try:", "code: never closed"]
expect shapes("```SELECT 1``` works") == ["```SELECT 1``` works"]

test "a statement needs no fences, if it ends in a semicolon" {
  expect shapes("Try:\nSELECT a\n  FROM b; -- fast\nThanks")
    == ["Try:", "code: SELECT a\n  FROM b; -- fast", "Thanks"]
  expect shapes("begin;\n\ndelete from a;\nrollback;\n\nOK?")
    == ["code: begin;\n\ndelete from a;\nrollback;", "OK?"]
  expect shapes("SELECT is slow here:\nSELECT 1;") == ["SELECT is slow here:", "code: SELECT 1;"]
}

test "a sentence or half of a statement isn't offered as code" {
  message: Str = each("Create an index first;", "DELETE FROM a\n\nWHERE b;", "SELECT 1")
  expect shapes(message) == [message]
}

test "any message can be split, and no block is blank" (message: Text) {
  expect split(message).all(block => not block.text.is_blank())
}

// Looking ahead from each of these lines would freeze the engineer's tab.
expect split("set x\n".repeat(30_000)).size == 1
