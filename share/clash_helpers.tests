// Draws names that are meant to clash, and texts that have them. They overlap, touch, look like
// stand-ins or have several spellings.
import ./names { Kind, NameText, PrivateName }

pub const pool: List<NameText> = [
  "a", "b", "a b", "b a", "a #", "a#", "a (b)", "(a) b", "a (b", "b) a", "a$", "a$$b", "table_1",
  "column_1", "word_1", "name_1", "table_1 b", "é", "ß b", "a ≠b", "a =\u{338} b", "(≠ a) b",
]

pub const pieces: List<Text> = [
  " ", " ", "\n ", ",", "(", ")", "#", "$", "$$", "A", "e\u{301}", "SS B", "a =\u{338}b", "a ≠ b",
  "(=\u{338} a) b", "\u{338}table_1", "TABLE_1",
]

pub type Picks = List<u8> where it.size <= 10

pub fn names_from(picks: [u8], kind: Kind) -> List<PrivateName> {
  names.not_yet_in([], picks.map(pick => PrivateName { text: pool[Int(pick) % pool.size], kind }))
}

pub fn text_from(picks: [u8], among: [PrivateName]) -> Text {
  choices = among.map(name => Text(name.text)) + among.map(name => "{name.text} ") + pieces
  picks.map(pick => choices[Int(pick) % choices.size]).join("")
}
