import ../../share/names { NameText, PrivateName }
import ../../share/saved_hiding

fn hints_for(listed: [NameText], text: Str) -> List<Text> {
  private = listed.map(name => PrivateName { text: name, kind: :of_table })
  hidden = glossary.hide_question(private, "", text)
  find(hidden.glossary, SavedSpellings([]), [hidden.body]).map(hint => {
    if hint.is_revealing { "{hint.text}!" } else { "{hint.kind.stem} {hint.text}" }
  })
}

test "a word that gives away a listed name is pointed out, once" {
  expect hints_for(
    ["patients"],
    "patients, idx_patients_dob, IDX_PATIENTS_DOB, \\npatients, patients表",
  ) == ["idx_patients_dob!", "npatients!", "patients表!"]
  expect hints_for(["café"], "The cafe") == ["cafe!"]
  expect hints_for(["id"], "A valid id, user_id") == ["user_id!"]
  expect hints_for(["id"], "VALID Idle, IDENTITY, IDCard") == ["IDCard!"]
  expect hints_for(["date"], "UPDATE pg_class").is_empty()
}

test "so is one that has a short name, begins as Postgres's own do, or is very long" {
  expect hints_for(["ssn"], "ssn2, \\nssn and ssn$ or ssn$$") == ["ssn2!", "nssn!", "ssn$!"]
  expect hints_for(["patients"], "pg_patients_backup") == ["pg_patients_backup!"]
  long = "patients" + "x".repeat(121)
  expect hints_for(["patients"], long) == ["{long}!"]
}

test "so is a name whose own dollar sign runs into others, or that's beside a tag" {
  expect hints_for(["obj$", "$rowid"], "$$$rowid from obj$$$") == ["rowid!", "obj!"]
  expect hints_for(["obj$"], "from obj").is_empty()
  expect hints_for(["patients"], "from patients$body$") == ["patients$body$!"]
}

test "so is a name that has something invisible inside it" {
  expect hints_for(["patients"], "pa\u{ad}tients is slow") == ["pa\u{ad}tients!"]
}

// What engineers get once the customer has hidden each word that's said to give a name away.
fn after_warnings(name: NameText, text: Str) -> Text {
  listed: List<PrivateName> = [PrivateName { text: name, kind: :of_table }]
  first = glossary.hide_question(listed, "", text)
  warned = find(first.glossary, SavedSpellings([]), [first.body]).filter(hint => hint.is_revealing)
  added =
    warned.filter_map(hint => PrivateName { text: try NameText.of(hint.text), kind: hint.kind })
  copy glossary.hide_question(listed + added, "", text).body
}

const invisible: List<Text> = ["", "\u{ad}", "\u{200b}", "\u{200d}", "\u{2060}", "\u{fe0f}"]

test "a customer who heeds the warnings sends nothing in which a listed name can be read" {
  set_time_limit(2m)
  listed: [NameText] = ["ssn", "a_b", "patients", "lab_results", "größe", "患者"]
  beside: [Str] = ["", "x", "X", "2", "_", "$", "$$", "pg_", "表", "é", "\\n", "'"]
  for name in listed {
    for mark in invisible {
      written = "{name.first_chars(1)}{mark}{name[name.first_chars(1).size..]}"
      for before in beside {
        for after in beside {
          var read = after_warnings(name, "See {before}{written}{after}.")
          for unseen in invisible[1..] { read = read.replace(unseen, "") }
          expect not read.contains(name)
        }
      }
    }
  }
}

// Two letters are in too many words to warn of each.
test "so does one whose name has two letters, unless they run on into others like them" {
  before: Str = each("", "user_", "t2", "$", "表")
  after: Str = each("", "_old", "2", "$$", "が", "Old")
  expect not after_warnings("id", "{before}id{after}").contains("id")
  expect not after_warnings("id", "userID{after}").contains("ID")
}

test "a name that follows an emoji is replaced, and needs no hint" {
  expect hints_for(["patients"], "\u{26a0}\u{fe0f}patients is slow").is_empty()
  expect hints_for(["dob"], "\u{26a0}\u{fe0f}dob is null").is_empty()
}

test "a word of a longer name is pointed out, as when a comma was left out of the list" {
  expect hints_for(["patients visits"], "It joins visits to patients.") == ["visits!", "patients!"]
}

test "so is the word of a name whose sign isn't there, or runs on into a word" {
  listed: [PrivateName] = [PrivateName { text: "Patient #", kind: :of_column }]
  asked = glossary.hide_question(listed, "", "Patient #, but Patient #12")
  expect asked.body == "Column_1, but Patient #12"
  expect hints_for(["Patient #"], each("Patient #, but Patient #12", "Patient")) == ["Patient!"]
}

test "names in a query are suggested with a likely kind, but keywords and functions aren't" {
  query = "select p.dob, lower(surname) from clinic.patients p join visits on kind = 'oncology';"
  expect hints_for([], query) == [
    "column dob", "column surname", "name clinic", "table patients", "table visits", "column kind",
    "name oncology",
  ]
  expect hints_for([], "INSERT INTO visits(id) VALUES (1000);") == ["table visits"]
}

test "in a sentence, only what's spelled like a name is suggested" {
  expect hints_for([], "From the start, visit_date and lastSeen are slow in PostgreSQL FROM wards.")
    == ["column visit_date", "column lastSeen", "table wards"]
}

test "names are suggested in a statement that begins in the middle of a paragraph" {
  expect hints_for([], "This one is slow\nselect dob\nfrom visits;\nThanks again")
    == ["column dob", "table visits"]
  expect hints_for([], "IF @n > 0\n  delete from visits;") == ["table visits"]
}

test "but not in a sentence that only begins like a statement" {
  gap: Str = each("\n\n", ":\n", "\n```\n```\n")
  expect hints_for([], "with luck{gap}This works;").is_empty()
}

test "the word after a fence's backticks is sent too, so it's searched like any other" {
  expect hints_for(["patients"], "```patients_db\n```") == ["patients_db!"]
  expect hints_for([], "```sql\ndob\n```") == ["column dob"]
  expect hints_for([], "```\n```select\ndob;") == ["column dob"]
}

test "any text can be searched" (text: Text) { _ = hints_for(["a b"], text) }

// ## Saved names

fn warnings_with_saved(texts: [NameText], text: Str) -> List<Text> {
  saved = texts.map(name => PrivateName { text: name, kind: :of_column })
  hidden = saved_hiding.hide_question(saved_hiding.prepare(saved), [], "", text)
  find(hidden.glossary, SavedSpellings(saved), [hidden.body])
    .filter(hint => hint.is_revealing)
    .map(hint => hint.text)
}

test "a saved name inside a longer word is only pointed out where it's set off" {
  expect warnings_with_saved(["patients", "age"], "The average of patients_1 and max_age")
    == ["patients_1", "max_age"]
  expect warnings_with_saved(["age"], "maxAge, AGEGroup, age2, AVERAGE, Ages, outpatients")
    == ["maxAge", "AGEGroup", "age2"]
  expect warnings_with_saved(["lab", "lab_results"], "old_lab_results, label, lab_resultset")
    == ["old_lab_results", "lab_resultset"]
  expect warnings_with_saved(["café", "obj$"], "cafe, x_cafe\u{301}, obj$$$")
    == ["cafe", "x_cafe\u{301}", "obj"]
  expect warnings_with_saved(["patients"], "pa\u{ad}tients") == ["pa\u{ad}tients"]
}

test "but not in a stand-in or a word of SQL's, nor if it has one letter" {
  expect warnings_with_saved(["dob", "column", "mem", "a"], "dob work_mem a_1").is_empty()
}

test "once a saved name is on the ticket's list, it needn't be set off" {
  expect warnings_with_saved(["age"], "The average age") == ["average"]
}

test "a saved name of several words is pointed out where they're all there in a row" {
  saved: [NameText] = ["Unit Price", "ssn"]
  expect warnings_with_saved(saved, "PK_Unit_Price, UnitPriceId, old_unit\n price2")
    == ["PK_Unit_Price", "UnitPriceId", "old_unit", "price2"]
  expect warnings_with_saved(saved, "price, unit_id, unit prices, unit ssn price").is_empty()
}

test "a word is pointed out even if it came earlier with no name set off in it" {
  query = "SELECT patientid FROM t;\nSELECT \"patientId\" FROM t;"
  expect warnings_with_saved(["patient"], query) == ["patientId"]
  expect warnings_with_saved(["dob"], `SELECT tdob, '\tdob';`) == ["tdob"]
  expect hints_for(["id"], "SELECT userid, userId;") == ["userId!"]
}

test "an escape sets off a name that would otherwise make one of SQL's words" {
  expect warnings_with_saved(["emp"], `FROM\n\temp`) == ["temp"]
}

type Picks = List<u8> where it.size <= 8

test "a saved name is set off just where a listed one of two letters is" (picks: Picks) {
  pieces: [Str] = [
    "id",
    "ID",
    "Id",
    "i",
    "d",
    "x",
    "X",
    "_",
    "2",
    "$",
    "é",
    "e\u{301}",
    "表",
    " ",
    `\`,
    `\t`,
    "n",
  ]
  text = picks.map(pick => pieces[Int(pick) % pieces.size]).join("")
  listed = hints_for(["id"], text).filter_map(hint => Text(try hint.strip_suffix("!")))
  expect warnings_with_saved(["id"], text) == listed
}

// These aren't meant, and no rule asks for them.
test "the two searches differ where a name overlaps itself, is before a mark or is half of a letter" {
  (name, word, if_listed): (NameText, Text, Bool) =
    each(("aa", "aAA", false), ("id", "id\u{93e}", true), ("se", "ße", true))
  expect hints_for([name], word).has("{word}!") == if_listed
  expect warnings_with_saved([name], word).has(word) != if_listed
}

// What's written before a name, what that adds to the name's word, and whether it sets it off.
table Lead     | written: Str | joined: Str | sets_off: Bool {
  underscore   | "x_"         | "x_"        | true
  digit        | "x2"         | "x2"        | true
  line_break   | `x\n`        | "n"         | true
  both_breaks  | `\n\r`       | "r"         | true
  tab          | `\t`         | "t"         | true
  escaped_tab  | `\\t`        | "t"         | true
  letter_n     | "n"          | "n"         | false
  letter_t     | `\ t`        | "t"         | false
  other_escape | `\b`         | "b"         | false
  two_letters  | `\tn`        | "tn"        | false
}

table Sample | text: NameText {
  usual      | "dob"
  short      | "id"
  sql_word   | "date"
  begins_so  | "notes"
}

// These decide which lines are taken for code.
table Between | text: Str {
  space       | " "
  line        | "\n"
  paragraph   | "\n\n"
  statement   | "\nSELECT "
  semicolon   | ";\n"
  fence       | "\n```\n"
}

test "a word is pointed out once if a saved name is set off in it anywhere, and otherwise never" (
  pieces: List<(Between, Lead, Sample)>,
) {
  var text = "", expected = Set<Text>()
  for (between, lead, sample) in pieces {
    text.add("{between.text}{lead.written}{sample.text}")
    if lead.sets_off { expected.add("{lead.joined}{sample.text}") }
  }

  expect warnings_with_saved(Sample.all.map(sample => sample.text), text).sorted()
    == expected.keys().sorted()
}

test "a name of several words is pointed out across escapes, and whatever is round it" (
  before: List<Between>,
  after: List<Between>,
) {
  // CALL is SQL's own word, and may begin a statement.
  (gap, warned): (Str, List<Text>) = each(
    ("\n", ["old_roll"]),
    (` \t `, ["old_roll"]),
    (`\n`, ["old_roll", "ncall"]),
    (`\r\n\t`, ["old_roll", "tcall"]),
  )
  (head, tail) = (before.map(it => it.text).join(""), after.map(it => it.text).join(""))
  expect warnings_with_saved(["roll call"], "{head}old_roll{gap}call date{tail}") == warned
}

test "a backslash only adds warnings, since it may not begin an escape" {
  expect warnings_with_saved(["notes", `corp\tom`], `C:\notes_old x_corp\tom`)
    == ["notes_old", "x_corp", "tom"]
  expect warnings_with_saved(["wards", "able"], `\wards, C:\temp`).is_empty()
}
