import ../../share/names { NameText }

fn hints_for(listed: [NameText], text: Str) -> List<Text> {
  private = listed.map(name => PrivateName { text: name, kind: :of_table })
  hidden = glossary.hide_question(private, "", text)
  find(hidden.glossary, [hidden.body]).map(hint => {
    if hint.is_revealing { "{hint.text}!" } else { "{hint.kind.stem} {hint.text}" }
  })
}

test "a word that gives away a listed name is pointed out, once" {
  expect hints_for(
    ["patients"],
    "patients, idx_patients_dob, IDX_PATIENTS_DOB, \\npatients, patients表",
  ) == ["idx_patients_dob!", "npatients!", "patients表!"]
  expect hints_for(["café"], "The cafe") == ["cafe!"]
  expect hints_for(["id"], "A valid id, user_id") == ["user_id!"]
  expect hints_for(["id"], "VALID Idle, IDENTITY, IDCard") == ["IDCard!"]
  expect hints_for(["date"], "UPDATE pg_class").is_empty()
}

test "so is one that has a short name, begins as Postgres's own do, or is very long" {
  expect hints_for(["ssn"], "ssn2, \\nssn and ssn$ or ssn$$") == ["ssn2!", "nssn!", "ssn$!"]
  expect hints_for(["patients"], "pg_patients_backup") == ["pg_patients_backup!"]
  long = "patients" + "x".repeat(121)
  expect hints_for(["patients"], long) == ["{long}!"]
}

test "so is a name whose own dollar sign runs into others, or that's beside a tag" {
  expect hints_for(["obj$", "$rowid"], "$$$rowid from obj$$$") == ["rowid!", "obj!"]
  expect hints_for(["obj$"], "from obj").is_empty()
  expect hints_for(["patients"], "from patients$body$") == ["patients$body$!"]
}

test "so is a name that has something invisible inside it" {
  expect hints_for(["patients"], "pa\u{ad}tients is slow") == ["pa\u{ad}tients!"]
}

// What engineers get once the customer has hidden each word that's said to give a name away.
fn after_warnings(name: NameText, text: Str) -> Text {
  listed: List<PrivateName> = [PrivateName { text: name, kind: :of_table }]
  first = glossary.hide_question(listed, "", text)
  warned = find(first.glossary, [first.body]).filter(hint => hint.is_revealing)
  added =
    warned.filter_map(hint => PrivateName { text: try NameText.of(hint.text), kind: hint.kind })
  copy glossary.hide_question(listed + added, "", text).body
}

const invisible: List<Text> = ["", "\u{ad}", "\u{200b}", "\u{200d}", "\u{2060}", "\u{fe0f}"]

test "a customer who heeds the warnings sends nothing in which a listed name can be read" {
  set_time_limit(2m)
  listed: [NameText] = ["ssn", "a_b", "patients", "lab_results", "größe", "患者"]
  beside: [Str] = ["", "x", "X", "2", "_", "$", "$$", "pg_", "表", "é", "\\n", "'"]
  for name in listed {
    for mark in invisible {
      written = "{name.first_chars(1)}{mark}{name[name.first_chars(1).size..]}"
      for before in beside {
        for after in beside {
          var read = after_warnings(name, "See {before}{written}{after}.")
          for unseen in invisible[1..] { read = read.replace(unseen, "") }
          expect not read.contains(name)
        }
      }
    }
  }
}

// Two letters are in too many words to warn of each.
test "so does one whose name has two letters, unless they run on into others like them" {
  before: Str = each("", "user_", "t2", "$", "表")
  after: Str = each("", "_old", "2", "$$", "が", "Old")
  expect not after_warnings("id", "{before}id{after}").contains("id")
  expect not after_warnings("id", "userID{after}").contains("ID")
}

test "a name that follows an emoji is replaced, and needs no hint" {
  expect hints_for(["patients"], "\u{26a0}\u{fe0f}patients is slow").is_empty()
  expect hints_for(["dob"], "\u{26a0}\u{fe0f}dob is null").is_empty()
}

test "a word of a longer name is pointed out, as when a comma was left out of the list" {
  expect hints_for(["patients visits"], "It joins visits to patients.") == ["visits!", "patients!"]
}

test "so is the word of a name whose sign isn't there, or runs on into a word" {
  listed: [PrivateName] = [PrivateName { text: "Patient #", kind: :of_column }]
  asked = glossary.hide_question(listed, "", "Patient #, but Patient #12")
  expect asked.body == "Column_1, but Patient #12"
  expect hints_for(["Patient #"], each("Patient #, but Patient #12", "Patient")) == ["Patient!"]
}

test "names in a query are suggested with a likely kind, but keywords and functions aren't" {
  query = "select p.dob, lower(surname) from clinic.patients p join visits on kind = 'oncology';"
  expect hints_for([], query) == [
    "column dob", "column surname", "name clinic", "table patients", "table visits", "column kind",
    "name oncology",
  ]
  expect hints_for([], "INSERT INTO visits(id) VALUES (1000);") == ["table visits"]
}

test "in a sentence, only what's spelled like a name is suggested" {
  expect hints_for([], "From the start, visit_date and lastSeen are slow in PostgreSQL FROM wards.")
    == ["column visit_date", "column lastSeen", "table wards"]
}

test "names are suggested in a statement that begins in the middle of a paragraph" {
  expect hints_for([], "This one is slow\nselect dob\nfrom visits;\nThanks again")
    == ["column dob", "table visits"]
  expect hints_for([], "IF @n > 0\n  delete from visits;") == ["table visits"]
}

test "but not in a sentence that only begins like a statement" {
  gap: Str = each("\n\n", ":\n", "\n```\n```\n")
  expect hints_for([], "with luck{gap}This works;").is_empty()
}

test "the word after a fence's backticks is sent too, so it's searched like any other" {
  expect hints_for(["patients"], "```patients_db\n```") == ["patients_db!"]
  expect hints_for([], "```sql\ndob\n```") == ["column dob"]
}

test "any text can be searched" (text: Text) { _ = hints_for(["a b"], text) }
