import ./names { PrivateName, columns, tables }

fn hidden(edit swaps: Swaps, listed: [PrivateName], text: Str) -> Text {
  taken = Set.of(words.all_in(text).map(words.key))
  stand_in_keys = Set.of(swaps.keys().map(stand_in => words.key(stand_in)))
  result = hide(edit swaps, Plan { finder: Finder(listed), stand_in_keys, taken }, text)
  expect restore(swaps, result) == text
  result
}

test "stand-ins are numbered as they're first needed, and say what kind of name they replace" {
  var swaps = Swaps()
  listed = tables(["unused", "visits", "patients"]) + columns(["dob"])
  expect hidden(edit swaps, listed, "SELECT patients.dob FROM patients, visits, patients_old")
    == "SELECT table_1.column_1 FROM table_1, table_2, patients_old"
  expect swaps.keys() == ["table_1", "column_1", "table_2"]
}

test "each spelling of a name has its own capitals, and the same number" {
  var swaps = Swaps()
  expect hidden(edit swaps, tables(["patients"]), "PATIENTS patients Patients paTients patients")
    == "TABLE_1 table_1 Table_1 Table_1_2 table_1"
}

test "a stand-in skips any word that's in the text, in whatever capitals" {
  var swaps = Swaps()
  expect hidden(edit swaps, tables(["patients"]), "patients table_1 TABLE_2")
    == "table_3 table_1 TABLE_2"
}

test "a later word that looks like a stand-in gets one of its own" {
  var swaps = Swaps()
  listed = tables(["patients"])
  expect hidden(edit swaps, listed, "patients") == "table_1"
  expect hidden(edit swaps, listed, "table_1 TABLE_1 patients") == "word_1 WORD_1 table_1"
  expect hidden(edit swaps, listed, "word_1 table_1") == "word_2 word_1"
}

test "a name of several words has one stand-in" {
  var swaps = Swaps()
  expect hidden(edit swaps, tables(["Order Details"]), "FROM [Order Details]") == "FROM [Table_1]"
}

test "only whole stand-ins are swapped back, and only once" {
  swaps: Swaps = Map.of([("table_1", "table_2"), ("table_2", "visits")], pair => pair)
  expect restore(swaps, "table_1.x, table_2, table_10, idx_table_1")
    == "table_2.x, visits, table_10, idx_table_1"
}

// How a text was swapped back while $$ was part of a word.
fn restored_as_before(swaps: Swaps, text: Str) -> Text {
  var restored = "", word = ""
  for char in "{text} ".chars {
    if words.is_word_char(char) {
      word.push_char(char)
    } else {
      restored.add("{swaps.get(word) else word}{char}")
      word.clear()
    }
  }

  restored[..restored.size - 1]
}

test "an older text is swapped back just as it was then" (picks: List<u8>) {
  swaps: Swaps = Map.of([("table_1", "patients"), ("table_2", "wards$$")], pair => pair)
  pieces: [Str] = ["table_1", "table_2", "$", "$$", " ", "é", "."]
  text = picks.map(pick => pieces[Int(pick) % pieces.size]).join("")
  expect restore(swaps, text, dollars: :continue_words) == restored_as_before(swaps, text)
}
