import unicode
import ./names { NameText, columns, tables }

test "the subject and the question share their stand-ins, which match no word of either" {
  asked = hide_question(tables(["patients", "table_3"]), "patients or table_2?", "Table_1 patients")
  expect (asked.subject, asked.body) == ("table_4 or table_2?", "Table_1 table_4")
}

test "a follow-up keeps the stand-ins, and new ones avoid what the engineer has written" {
  asked = hide_question(tables(["patients"]) + columns(["dob"]), "Slow", "FROM patients")
  earlier: [Text] = [asked.body, "Copy table_1 to table_2."]
  next =
    asked.glossary.hide_follow_up(tables(["visits"]), "visits, PATIENTS, patients.dob", earlier)
  expect next.body == "table_3, TABLE_1, table_1.column_1"
  expect next.glossary.restore(earlier[1]) == "Copy patients to table_2."
}

test "a name that's listed after it became a stand-in is swapped like any other" {
  asked = hide_question(tables(["patients"]), "Slow", "patients")
  next = asked.glossary.hide_follow_up(tables(["table_1"]), "table_1 patients", [asked.body])
  expect next.body == "table_2 table_1"
}

test "a follow-up's stand-in matches no word of the question, even one inside a longer name" {
  listed = tables(["patients", "visits", "table_2 archive"])
  asked = hide_question(listed, "Slow", "patients, table_2 archive")
  expect asked.body == "table_1, table_3"
  expect asked.glossary.hide_follow_up([], "visits", [asked.body]).body == "table_4"
}

test "of two listed names that overlap, the first is replaced and the second is broken up" {
  listed = tables(["order details", "details archive"])
  asked = hide_question(listed, "details archive", "order details archive")
  expect (asked.subject, asked.body) == ("table_1", "table_2 archive")
}

test "names that touch share a stand-in, since two in a row would be one word" {
  listed = columns(["Order #", "(net) total"])
  asked = hide_question(listed, "Order # (net) total", "Order #(net) total")
  expect (asked.subject, asked.body) == ("Column_1 column_2", "Name_1")
  expect asked.glossary.restore(asked.body) == "Order #(net) total"
}

// Returns the question as engineers get it, once it's known to swap back.
fn as_sent(name: NameText, body: Str) -> Text {
  asked = hide_question(tables([name]), "", body)
  expect asked.glossary.restore(asked.body) == body
  copy asked.body
}

test "two dollar signs end a word, and one doesn't" {
  written = "orders$1, v$orders, orders$$log, $$table_1$$"
  expect as_sent("orders", written) == "orders$1, v$orders, table_2$$log, $$table_1$$"
  asked = hide_question(tables(["orders", "orders$$log"]), "", written)
  expect asked.body == "orders$1, v$orders, table_2, $$table_1$$"
  expect asked.glossary.restore(asked.body) == written
}

test "a name is replaced in German and Turkish capitals" {
  expect as_sent("größe", "größe GRÖSSE") == "table_1 TABLE_1"
  expect as_sent("kullanıcı", "kullanıcı KULLANICI") == "table_1 TABLE_1"
  expect as_sent("İŞÇİ", "İŞÇİ işçi") == "TABLE_1 table_1"
}

// The ways that a database or a person changes a text's capitals. Turkish pairs i with İ, and ı
// with I.
fn recased(text: Str) -> List<Text> {
  [
    unicode.upper(text),
    unicode.lower(text),
    unicode.fold_full(text),
    unicode.upper(text.replace("i", "İ")),
    unicode.lower(text.replace("I", "ı").replace("İ", "i")),
  ]
}

// The claims take `words.key` as given, so this doesn't use it.
test "a name with any letter is replaced, however its capitals are changed" {
  set_time_limit(2m)
  for code in 0..0x11_0000 {
    char = Char.of(u32(code)) else continue
    if unicode.category(char) is not :uppercase_letter | :lowercase_letter | :titlecase_letter {
      continue
    }

    name = NameText.of("{char}x{char}") else panic("letters make a name")
    for spelling in recased(name).flat_map(text => [copy text, unicode.nfd(text)]) {
      expect (name, as_sent(name, spelling).lower_ascii()) == (name, "table_1")
    }
  }
}

test "a name is replaced straight after an emoji, and swapped back there" {
  expect as_sent("patients", "\u{26a0}\u{fe0f}patients") == "\u{26a0}\u{fe0f}table_1"
  expect as_sent("patients", "1\u{fe0f}\u{20e3}patients") == "1\u{fe0f}\u{20e3}table_1"
}

// Every emoji with each ending that one can have, and by itself too unless it's a letter or a
// digit.
fn all_emoji() -> List<Text> {
  (as_text, as_picture, keycap) = ("\u{fe0e}", "\u{fe0f}", "\u{20e3}")
  bounds = unicode.property_ranges("Emoji") else panic("that's a property")
  var found = List<Text>()
  for at in 0..bounds.size by 2 {
    for code in bounds[at]..=bounds[at + 1] {
      char = Char.of(u32(code)) else panic("an emoji is a character")
      for ending in [as_text, as_picture, keycap, "{as_picture}{keycap}", "{as_picture}\u{e007f}"] {
        found.push("{char}{ending}")
      }

      if not unicode.is_letter(char) and not char.is_digit() { found.push("{char}") }
    }
  }

  found
}

// The claims take `words.is_word_char` as given, so this doesn't use it.
test "a name is whole after any emoji" {
  set_time_limit(2m)
  for emoji in all_emoji() { expect as_sent("dob", "{emoji}dob") == "{emoji}table_1" }
}

test "a question is refused only when it needs over a thousand stand-ins" {
  many = List.filled_by(1_001, i => NameText.of("n{i}") else panic("that's a name"))
  expect hide_question(columns(many), "n0", many[..1_000].join(" ")).body.ends_with("column_1000")
  expect hide_question(columns(many), "n0", many.join(" ")) fails swapping.TooManySwaps {}
}

// Random text seldom has a name in it, so these texts are built from pieces that are meant to
// clash.
const pieces: List<Text> = [
  "orders", "Orders", "ORDERS", "order details", "Order\nDetails", "order", "details", "table_1",
  "TABLE_1", "table_2", "Table_1_2", "word_1", "é", "e\u{301}", "_", "$", " ", " ", " ", ".", "\"",
  "order #", "(é) order", "#", "(",
]

const pool: List<NameText> = [
  "orders", "order details", "details", "table_1", "word_1", "é", "order #", "(é) order",
]

fn text_from(picks: [u8]) -> Text { picks.map(pick => pieces[Int(pick) % pieces.size]).join("") }

fn names_from(picks: [u8]) -> List<PrivateName> {
  tables(picks.map(pick => pool[Int(pick) % pool.size]))
}

// A plain search, which tries every stretch of the text that has no part of a word beside it.
fn stands_whole(text: Str, name: Str) -> Bool {
  chars = text.char_list()
  for start in 0..chars.size {
    if start > 0 and words.is_word_char(chars[start - 1]) { continue }
    var stretch = ""
    for end in start..min(start + 20, chars.size) {
      stretch.push_char(chars[end])
      is_whole = end + 1 == chars.size or not words.is_word_char(chars[end + 1])
      if is_whole and words.key(stretch) == words.key(name) { return true }
    }
  }

  false
}

test "no listed name of any length is left whole, and nothing else is replaced" (
  listed: List<u8>,
  picks: List<u8>,
) {
  set_time_limit(2m)
  (private, body) = (names_from(listed), text_from(picks))
  asked = hide_question(private, "", body)
  distinct = Set.of(private.map(name => Text(name.text))).keys()
  expect distinct.all(name => not stands_whole(asked.body, name))
  for stand_in, real in asked.glossary.swaps {
    expect private.any(name => words.key(name.text) == words.key(real))
    expect stands_whole(body, real) and stands_whole(asked.body, stand_in)
  }
}

test "after a whole conversation, each of the customer's texts comes back exactly" (
  turns: List<(List<u8>, List<u8>, List<u8>)>,
) {
  var glossary = Glossary {}, earlier = List<Text>(), sent = List<(Text, Text)>()
  for (added, written, reply) in turns {
    next = glossary.hide_follow_up(names_from(added), text_from(written), earlier)
    glossary = next.glossary
    earlier.extend([next.body, text_from(reply)])
    sent.push((text_from(written), next.body))
  }

  for (written, hidden) in sent { expect glossary.restore(hidden) == written }
}

test "a name that's never used makes no difference to what engineers get" (
  listed: List<u8>,
  question: List<u8>,
  follow_up: List<u8>,
) {
  unused = columns(["wards", "order lines and their details"])
  seen = [names_from(listed), unused + names_from(listed)].map(private => {
    asked = hide_question(private, "", text_from(question))
    next = asked.glossary.hide_follow_up([], text_from(follow_up), [asked.body])
    (asked.body, next.body, next.glossary.stand_ins())
  })

  expect seen[0] == seen[1]
}

// The claims would allow a stand-in such as patients_1, or one that gave a name's length.
test "what engineers get is the same, whatever a name is" (
  letters: List<u8>,
  uses: List<(u8, Bool)>,
) {
  other = "qq" + letters[..min(letters.size, 100)].map(pick => "{Char('a' + pick % 26)}").join("")
  seen = ["patients", other].map(name => {
    spellings: [Text] = [name, name.upper_ascii(), name[..1].upper_ascii() + name[1..], "visits"]
    written = [true, false].map(is_first => {
      uses.filter(it => it.1 == is_first).map(it => spellings[Int(it.0) % 4]).join(" ")
    })

    listed = tables([NameText.of(name) else panic("letters make a name"), "visits"])
    asked = hide_question(listed, "", written[0])
    (asked.body, asked.glossary.hide_follow_up([], written[1], [asked.body]).body)
  })

  expect seen[0] == seen[1]
}

// README.md gives this among the limits.
test "a listed name that looks like a stand-in is never made one, even if it isn't used" {
  expect hide_question(tables(["patients", "table_1"]), "", "patients").body == "table_2"
}

// The page passes just the earlier words, and leaves in a name that's listed twice.
test "the page and the server swap a follow-up alike" (
  listed: List<u8>,
  added: List<u8>,
  texts: (List<u8>, List<u8>, List<u8>),
) {
  asked = hide_question(names_from(listed), "", text_from(texts.0))
  (earlier, body) = ([asked.body, text_from(texts.1)], text_from(texts.2))
  typed = names_from(added).map(name => PrivateName { ..name, kind: :other })
  earlier_words = Set.of(earlier.flat_map(text => words.all_in(text))).keys()
  on_server =
    asked.glossary.hide_follow_up(names.not_yet_in(asked.glossary.names, typed), body, earlier)
  expect asked.glossary.hide_follow_up(typed, body, earlier_words).body == on_server.body
}

test "the names in a glossary of the first version are still listed, each once" {
  texts: [Text] = ["\u{fe0f}patients", "patients", "done \u{2714}\u{fe0f}"]
  expect relisted(texts.map(text => PrivateNameV1 { text, kind: :of_table }))
    == tables(["patients", "done"])
}
