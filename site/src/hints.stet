// Points out words that engineers would see, and that the customer may have meant to hide. The
// customer decides.
//
// Both warnings search the same readings of a text, agree on what's set off, and pass over SQL's
// own words and names of one letter. They're meant to differ in just two ways, since a ticket lists
// few names, and some of ten thousand saved ones would be in most words:
// - Any one word of a listed name is enough, but a saved name needs all of its words in a row.
// - A listed word only has to be set off if it has two letters, but a saved name always has to be.
// Any other difference comes of how each one searches, and hints.tests has those that are known.
import ../../share/glossary { Glossary }
import ../../share/names { Kind }
import ../../share/words { Run }
import ./guesses
import ./listed_warning { ListedWords }
import ./readings
import ./saved_warning { SavedSpellings }
import ./sql_words

// A word is revealing if it gets a warning. Any other is only a guess at a name.
pub data Hint { key text: Text, kind: Kind, is_revealing: Bool }

// `hidden` are texts as engineers would get them. Each word is given once. The warnings are found
// first, and in whole texts, so that no guess at a name or at what's code can get in their way.
pub fn find(glossary: Glossary, saved: SavedSpellings, hidden: [Text]) -> List<Hint> {
  listed = ListedWords(glossary.names)
  warnings = hidden.flat_map(text => warnings_in(glossary, listed, saved, text))
  guessed = hidden.flat_map(text => guesses.find(glossary, text))
  var keys = Set<Text>()
  (warnings + guessed).filter(hint => keys.add(words.key(hint.text)))
}

fn warnings_in(
  glossary: Glossary,
  listed: ListedWords,
  saved: SavedSpellings,
  text: Str,
) -> List<Hint> {
  runs = readings.runs_of(glossary, text)
  all_ways = readings.all_ways(glossary, runs)
  (with_listed, with_saved) = (listed.positions_in(all_ways), saved.positions_in(all_ways))
  var hints = List<Hint>()
  for at, run in runs {
    if run.is_word and (with_listed.has(at) or with_saved.has(at)) and not is_sql_word(runs, at) {
      hints.push(Hint { text: run.text, kind: guesses.likely_kind(runs, at), is_revealing: true })
    }
  }

  hints
}

// \temp may be a tab and emp, so it isn't taken for SQL's own word.
fn is_sql_word(runs: [Run], at: Size) -> Bool {
  sql_words.is_common(words.key(runs[at].text)) and not readings.begins_with_escape(runs, at)
}
