// Compares what's replaced with a plain model of the rules in NOTES.md. It tries every stretch of a
// text, and knows nothing of how the text is cut into words.
import ./glossary
import ./names { NameText, PrivateName }
import ./stand_ins
import ./words

fn is_in_a_word(chars: [Char], at: Int) -> Bool {
  chars.get(at) is some(char)
    and words.is_word_char(char)
    and not (are_dollars(chars, at) or are_dollars(chars, at + 1))
}

// Whether this position lies between two dollar signs.
fn are_dollars(chars: [Char], at: Int) -> Bool { chars.get(at - 1) == '$' and chars.get(at) == '$' }

// Where the longest name ends that stands whole from `start`.
fn end_of_name(listed: [Text], chars: [Char], start: Int) -> Int? {
  if is_in_a_word(chars, start - 1) or chars[start].is_space() { return none }
  if are_dollars(chars, start) { return none }
  keys = listed.map(name => words.key(name))
  var stretch = "", found: Int? = none
  for at in start..chars.size {
    stretch.push_char(chars[at])
    if is_in_a_word(chars, at + 1) or chars[at].is_space() or are_dollars(chars, at + 1) {
      continue
    }

    if keys.has(words.key(stretch)) { found = at + 1 }
  }

  found
}

// The text with «» around what each stand-in should replace. Names that touch share one.
fn by_the_rules(listed: [Text], text: Str) -> Text {
  chars = text.char_list()
  var marked = "", at = 0
  while at < chars.size {
    end = end_of_name(listed, chars, at)
    stretch = chars[at..end else (at + 1)].map(char => "{char}").join("")
    marked.add(if end is none { copy stretch } else { "«{stretch}»" })
    at += stretch.char_count()
  }

  marked.replace("»«", "")
}

fn as_replaced(listed: [Text], text: Str) -> Text {
  private = listed.filter_map(name => PrivateName { text: try NameText.of(name), kind: :other })
  asked = glossary.hide_question(private, "", text)
  expect asked.glossary.restore(asked.body) == text
  var marked = copy asked.body
  for stand_in in asked.glossary.stand_ins().sorted_by(stand_in => -stand_in.size) {
    marked = marked.replace(stand_in, "«{asked.glossary.restore(stand_in)}»")
  }

  marked
}

const pool: List<Text> = [
  "a", "b", "a b", "a #", "a#", "a %", "a ##", "a (b)", "a(b)", "a (b", "a (b) %", "a [b %]",
  "(a) b", "( a) b", "[(a) b] a", "(a) (b)", "b) a", "a$", "$a", "a$$b",
  "a$$", "$$b",  // These two could only be listed while $$ was part of a word.
]

const signs: List<Text> = [
  "(", ")", "[", "]", "#", "%", " ", "\n ", ",", "é", "A", "B", "1", "$", "$$",
]

type Picks = List<u8> where it.size <= 12

test "a name is replaced wherever it stands whole, and nowhere else" (listed: Picks, picks: Picks) {
  set_time_limit(2m)
  chosen = listed.map(pick => pool[Int(pick) % pool.size])
  pieces = chosen + signs
  text = picks.map(pick => pieces[Int(pick) % pieces.size]).join("")
  expect as_replaced(chosen, text) == by_the_rules(chosen, text)
}

test "so are any two names, whatever lies between them and around them" {
  set_time_limit(2m)
  for first in pool {
    for second in pool {
      for beside in signs + [""] {
        for text in ["{first}{beside}{second}", "{beside}{first}{second}{beside}"] {
          expect as_replaced([first, second], text) == by_the_rules([first, second], text)
        }
      }
    }
  }
}

test "a stand-in in a reply is swapped back or warned of, among any number of dollar signs" {
  asked =
    glossary.hide_question([PrivateName { text: "patients", kind: :of_table }], "", "patients")
  used = asked.glossary.stand_ins()
  for before in ["", "$", "$$", "$$$", "x$", "x$$", "$body$"] {
    for after in ["", "$", "$$", "$$$", "$x", "$$x", "$body$"] {
      reply = "{before}TABLE_1{after}"
      is_whole =
        (before is "" or before.ends_with("$$")) and (after is "" or after.starts_with("$$"))
      read = asked.glossary.restore(stand_ins.respell(used, reply))
      expect read == if is_whole { "{before}patients{after}" } else { reply }
      expect stand_ins.strays(used, reply).is_empty() == is_whole
    }
  }
}
