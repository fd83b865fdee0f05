// Which names "Not private" is offered for, and which of those can be freed.
import ./clash_helpers { Picks, names_from, text_from }
import ./finding { Finder }
import ./names { PrivateName, columns, tables }
import ./saved_hiding { hide_follow_up, hide_question, prepare }

fn offers_for(saved: [PrivateName], subject: Str, body: Str) -> List<Text> {
  asked = hide_question(prepare(saved), [], subject, body)
  asked.glossary.replaced_in([asked.subject, asked.body])
}

test "each replaced name comes once, as it's listed, and the subject's come first" {
  saved = columns(["ssn", "Dob", "unused", "größe"])
  expect offers_for(saved, "DOB", "ssn, dob, GRÖSSE, SSN") == ["Dob", "ssn", "größe"]
  expect offers_for(saved, "", "dobs").is_empty()
}

test "names that touch come one by one, and one that's only inside another doesn't come" {
  saved = columns(["total", "(net) total", "Order #", "Order"])
  expect offers_for(saved, "", "Order #(net) total, order") == ["Order #", "(net) total", "Order"]
}

test "a name that's listed twice, as an older ticket's may be, comes once" {
  asked = hide_question([], tables(["dob", "dob"]), "", "dob")
  expect asked.glossary.replaced_in([asked.body]) == ["dob"]
}

test "a follow-up has its own order, and a word that's only taken for a stand-in is no name" {
  asked = hide_question([], tables(["a", "b", "c"]), "", "a b c")
  next = hide_follow_up(prepare(columns(["d"])), asked.glossary, [], "c table_2 d a", [asked.body])
  expect next.body == "table_3 word_1 column_1 table_1"
  expect next.glossary.replaced_in([next.body]) == ["c", "d", "a"]
}

test "among names that clash, just those with no obstacle can be freed" (
  first: Picks,
  saved_picks: Picks,
  picks: Picks,
) {
  set_time_limit(2m)
  listed = names_from(first[..first.size / 2], :of_table)
  asked = hide_question([], listed, "", text_from(first, listed))
  saved = names_from(saved_picks, :of_column)
  body = text_from(picks, saved + listed)
  next = hide_follow_up(prepare(saved), asked.glossary, [], body, [asked.body])
  offers = next.glossary.replaced_in([next.body])

  // They're the names in what was written.
  found = Finder(listed + saved).names_in(body)
  expect offers.map(name => words.key(name)) == Set.of(found.map(name => words.key(name))).keys()

  // Once one is no longer saved, it's only still replaced if there's an obstacle.
  for name in offers {
    kept = saved.filter(it => words.key(it.text) != words.key(name))
    freed = hide_follow_up(prepare(kept), asked.glossary, [], body, [asked.body])
    is_replaced = words.all_in(freed.body).any(
      word => freed.glossary.swaps.get(word) is some(real) and words.key(real) == words.key(name)
    )
    is_offered = freed.glossary.replaced_in([freed.body]).has(name)
    expect (is_replaced or is_offered) == (obstacle(asked.glossary, name) is not none)
  }
}
