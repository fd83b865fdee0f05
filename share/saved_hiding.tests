import ./clash_helpers { Picks, names_from, pieces, pool, text_from }
import ./names { columns, tables }

test "saved names are hidden, a ticket's own kind wins, and only those replaced join its list" {
  saved = prepare(columns(["ssn", "dob", "patients", "order", "order details"]))
  asked = hide_question(saved, tables(["Patients"]), "dob", "patients, order details, ssn2")
  expect (asked.subject, asked.body) == ("column_1", "table_1, column_2, ssn2")
  expect asked.glossary.names == tables(["Patients"]) + columns(["dob", "order details"])
  expect asked.joining == columns(["dob", "order details"])
}

test "a saved name that looks like a stand-in makes no difference until it's used" {
  saved = prepare(tables(["patients"]) + columns(["dob", "column_1"]))
  asked = hide_question(saved, [], "Slow", "SELECT dob FROM patients;")
  expect asked.body == "SELECT column_1 FROM table_1;"
  next = hide_follow_up(saved, asked.glossary, [], "and column_1?", [asked.body])
  expect next.body == "and column_2?"
  expect next.glossary.restore(asked.body) == "SELECT dob FROM patients;"
  expect next.glossary.restore(next.body) == "and column_1?"
}

test "each of the saved names that touch joins the list" {
  saved = columns(["Order #", "(net) total", "total", "Order"])
  asked = hide_question(prepare(saved), [], "", "Order #(net) total")
  expect asked.body == "Name_1" and asked.glossary.names == saved[..2]
}

test "a saved name doesn't join for having been replaced as a word of an earlier follow-up" {
  asked = hide_question([], tables(["a"]), "", "a")
  second = hide_follow_up([], asked.glossary, [], "table_1", [asked.body])
  saved = prepare(tables(["table_1", "table_1 b"]))
  third = hide_follow_up(saved, second.glossary, [], "table_1 b", [asked.body, second.body])
  expect third.glossary.names == tables(["a", "table_1 b"])
}

test "the saved names that are replaced have to fit among a ticket's 500" {
  all = columns(List.filled_by(501, i => "c{i}"))
  (saved, texts) = (prepare(all), all.map(name => Text(name.text)))
  full = hide_question(saved, all[..1], "c0", texts[..500].join(" "))
  expect full.glossary.names == all[..500]
  expect hide_question(saved, [], "c500", texts[..500].join(" ")) fails TooManyNames {}
  expect hide_follow_up(saved, full.glossary, [], "c499", []).body == "column_500"
  expect hide_follow_up(saved, full.glossary, [], "c500", []) fails TooManyNames {}
}

// ## Compared with listing by hand

// What each stand-in of a text stands for, with a mark in the stand-in's place.
fn replaced(glossary: Glossary, hidden: Str) -> List<Text> {
  words.split(hidden).map(run => match glossary.swaps.get(run.text) {
    some(real) => "«{real}»"
    none => run.text
  })
}

// `list` gives the glossary and the text that come of listing some more names by hand.
fn check_against_listing(
  glossary: Glossary,
  hidden: Str,
  own: [PrivateName],
  saved: [PrivateName],
  list: fn([PrivateName]) -> (Glossary, Text),
) {
  joined = glossary.names[own.size..]
  expect glossary.names[..own.size] == own and joined.all(name => saved.has(name))
  expect names.not_yet_in(own, joined) == joined

  // Staff get just what they'd get if those that joined had been listed by hand.
  by_hand = list(joined)
  expect by_hand == (glossary, hidden) and by_hand.0.stand_ins() == glossary.stand_ins()

  // Listing all the saved names would replace nothing more.
  (with_all, hidden_by_all) = list(saved)
  expect replaced(with_all, hidden_by_all) == replaced(glossary, hidden)

  // And each that joined was needed, unless it would be replaced anyway, for looking like one of
  // the ticket's stand-ins.
  shown = replaced(glossary, hidden).map(text => text.lower_ascii())
  for name in joined {
    expect list(joined.filter(it => it != name)).1 != hidden
      or (name.text.ends_with("_1") and shown.has("«{name.text}»"))
  }
}

fn check_question(saved: [PrivateName], listed: [PrivateName], body: Str) -> Hidden {
  asked = hide_question(prepare(saved), listed, "", body)
  check_against_listing(asked.glossary, asked.body, listed, saved, more => {
    by_hand = glossary.hide_question(listed + more, "", body)
    (by_hand.glossary, by_hand.body)
  })

  asked
}

test "any two saved names are hidden as if they were listed, whatever lies between them" {
  set_time_limit(2m)
  for first in pool {
    for second in pool {
      for between in pieces + [""] {
        _ = check_question(columns([first, second]), [], "{first}{between}{second}")
        if second == pool[0] { _ = check_question(columns(pool), [], "{between}{first}") }
      }
    }
  }
}

test "so are any saved names, through a whole conversation in which the list changes" (
  listed: Picks,
  turns: List<(Picks, Picks, Picks)>,
) {
  set_time_limit(2m)
  var glossary = Glossary { names: names_from(listed, :of_table) }, earlier = List<Text>()
  for (saved_picks, added_picks, picks) in turns[..min(turns.size, 5)] {
    saved = names_from(saved_picks, :of_column)
    added =
      names.not_yet_in(glossary.names, names_from(added_picks[..added_picks.size / 4], :other))
    body = text_from(picks, saved + glossary.names)
    _ = check_question(saved, glossary.names, body)
    next = hide_follow_up(prepare(saved), glossary, added, body, earlier)
    check_against_listing(next.glossary, next.body, glossary.names + added, saved, more => {
      by_hand = glossary.hide_follow_up(added + more, body, earlier)
      (by_hand.glossary, by_hand.body)
    })

    glossary = next.glossary
    earlier.push(next.body)
  }
}
