// Swaps the private names in one text for stand-ins, and swaps them back.
import ./names { Finder }
import ./stand_ins { StandIn, Swaps }
import ./words { Run }

// This bounds the work that one ticket can ask of the server.
pub const max_swaps = 1_000

pub data TooManySwaps {}

// Replaces each word that's a stand-in with what it stands for, and changes nothing else.
pub fn restore(swaps: Swaps, text: Str) -> Text {
  words.join(words.split(text).map(run => restore_run(swaps, run)))
}

pub fn restore_run(swaps: Swaps, run: Run) -> Run {
  Run { text: swaps.get(run.text) else run.text, is_word: run.is_word }
}

// Returns the text for engineers, and adds any stand-ins that it needs to `swaps`. `taken` has the
// keys of the words that a new stand-in mustn't match.
pub fn hide(edit swaps: Swaps, finder: Finder, taken: Set<Text>, text: Str) -> Text {
  proved require every run in words.split(text) {
    if run.is_word { taken.has(words.key(run.text)) }
  }

  claim if succeeds { restore(swaps, result) == text }
  claim if fails { swaps.size >= max_swaps }

  // A follow-up may have a word, such as table_1, that was made a stand-in before it was written.
  // It would come back as a private name, so it gets a stand-in of its own.
  stand_in_keys = Set.of(swaps.keys().map(stand_in => words.key(stand_in)))
  runs = finder.split(text)
  var hidden = List<Run>()
  for run in runs {
    if not run.is_word {
      hidden.push(run)
    } else if finder.kind_of(run.text) is some(kind) {
      hidden.push(Run { text: stand_in_for(edit swaps, run.text, kind.stem, taken), is_word: true })
    } else if stand_in_keys.has(words.key(run.text)) {
      stand_in = stand_in_for(edit swaps, run.text, stand_ins.literal_stem, taken)
      hidden.push(Run { text: stand_in, is_word: true })
    } else {
      hidden.push(run)
    }
  }

  words.join(hidden)
}

// A spelling that has had a stand-in gets the same one again.
fn stand_in_for(edit swaps: Swaps, spelling: Str, stem: Str, taken: Set<Text>) -> StandIn {
  for stand_in, real in swaps {
    if real == spelling { return stand_in }
  }

  if swaps.size >= max_swaps { fail TooManySwaps {} }
  stand_in = stand_ins.choose(swaps, spelling, stem, taken)
  swaps[stand_in] = spelling
  stand_in
}
