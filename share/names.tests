pub fn tables(texts: [NameText]) -> List<PrivateName> {
  texts.map(text => PrivateName { text, kind: :of_table })
}

pub fn columns(texts: [NameText]) -> List<PrivateName> {
  texts.map(text => PrivateName { text, kind: :of_column })
}

// `Finder` looks no further than a name's own runs reach, which these facts make enough.
test "no spelling of a name has more runs than its decomposed one" {
  set_time_limit(2m)
  for code in 0..0x11_0000 {
    char = Char.of(u32(code)) else continue
    is_word = words.is_word_char(char)
    for form in [unicode.nfd("{char}"), words.key("{char}")] {
      parts = form.char_list()
      if parts.is_empty() and unicode.trim("{char}").is_empty() { continue }
      expect words.is_word_char(parts[0]) == is_word and parts[1..].all(words.is_word_char)
    }
  }
}

test "so the finder looks far enough ahead" (picks: List<u8>) {
  pieces: [Str] = ["a", " ", "≠", "=", "\u{338}", "\u{385}", "é"]
  name = picks.map(pick => pieces[Int(pick) % pieces.size]).join("")
  expect run_count(unicode.nfd(name)) <= most_runs_of(name)
}

test "a name has no signs around it but those that it keeps, and isn't too long" {
  expect is_name(each("Order #", "(a) b.c.d.e.f.g.h.i (j)")) and not is_name(each("#", "(a)", "#a"))
  expect is_name(each("a", "_x$", "Order Details", "a.b.c.d.e.f.g.h.i.j", "größe"))
  expect not is_name(each("", " a", "a.", "--", "a\nb", "a.b.c.d.e.f.g.h.i.j.k"))
  expect is_name("a$$".repeat(9) + "a") and not is_name(each("a$$".repeat(10) + "a", "a$$", "$$"))
  expect is_name("é".repeat(128)) and not is_name("é".repeat(129))
  expect is_name("a" + "≠".repeat(8) + "b") and not is_name("a" + "≠".repeat(9) + "b")
}

expect not_yet_in(tables(["a"]), columns(["A", "b", "B", "c"])) == columns(["b", "c"])

test "a text that's no longer a name is still covered by some" {
  expect that_cover("Order Details", :of_table) == tables(["Order Details"])
  expect that_cover(each("\u{fe0f}done", "done \u{2714}\u{fe0f}"), :of_table) == tables(["done"])
  expect that_cover("a\u{fe0f}".repeat(11), :of_table) == tables(List.filled(11, "a"))
  expect that_cover("\u{fe0f}", :of_table).is_empty()
}

test "a name that could be listed while $$ was part of a word can still be read" (picks: List<u8>) {
  pieces: [Str] = ["a", "$", "$$", "$$a", " ", "(", ")", "#", "≠"]
  text = "$" + picks.map(pick => pieces[Int(pick) % pieces.size]).join("") + "$"
  chars = text.char_list().map(words.is_word_char)
  word_count =
    1 + List.filled_by(chars.size - 1, at => chars[at + 1] and not chars[at]).count(it => it)
  if chars.size > 128 or word_count + text.char_list().count(char => char == '≠') > 10 { return }
  expect that_cover(text, :of_table).map(name => name.text) == [text]
}
