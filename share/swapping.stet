// Swaps the private names in one text for stand-ins, and swaps them back.
import ./names { Finder }
import ./stand_ins { StandIn, Swaps }
import ./words { Run }

// This bounds the work that one ticket can ask of the server.
pub const max_swaps = 1_000

pub data TooManySwaps {}

// Replaces each word that's a stand-in with what it stands for, and changes nothing else.
pub fn restore(swaps: Swaps, text: Str) -> Text {
  words.join(restore_runs(swaps, words.split(text)))
}

fn restore_runs(swaps: Swaps, runs: [Run]) -> List<Run> {
  claim result.size == runs.size
  claim every i, run in runs { result[i] == restore_run(swaps, run) }

  runs.map(run => restore_run(swaps, run))
}

pub fn restore_run(swaps: Swaps, run: Run) -> Run {
  if run.is_word and swaps.get(run.text) is some(real) { Run { ..run, text: real } } else { run }
}

// Returns the text for engineers, and adds any stand-ins that it needs to `swaps`. `taken` has the
// keys of the words that a new stand-in mustn't match, which include the text's own.
pub fn hide(edit swaps: Swaps, finder: Finder, taken: Set<Text>, text: Str) -> Text {
  proved require is_taken(taken, text)
  claim if succeeds { restore(swaps, result) == text }
  claim if succeeds {
    names_nothing(swaps, finder, result) and is_settled(swaps, taken, result)
  }

  claim has_grown(old swaps, swaps, taken)
  claim if fails { swaps.size >= max_swaps }

  spec before = swaps
  stand_in_keys = Set.of(swaps.keys().map(stand_in => words.key(stand_in)))
  runs = finder.split(text)
  var hidden = List<Run>()
  for at, run in runs {
    invariant has_grown(before, swaps, taken) and hidden.size == at
    invariant every i, shown in hidden { stands_for(swaps, finder, taken, shown, runs[i]) }

    hidden.push(hide_run(edit swaps, finder, taken, stand_in_keys, run))
  }

  result = words.join(hidden)
  proof words.splits_one_way(words.split(result), hidden)
  result
}

fn hide_run(
  edit swaps: Swaps,
  finder: Finder,
  taken: Set<Text>,
  stand_in_keys: Set<Text>,
  run: Run,
) -> Run {
  proved require (run.is_word and finder.kind_of(run.text) is not none)
    or (words.is_run_of(run.text, run.is_word)
      and (not run.is_word or taken.has(words.key(run.text))))
  proved require every stand_in, _ in swaps {
    stand_in_keys.has(words.key(stand_in)) or not taken.has(words.key(stand_in))
  }

  claim if succeeds { stands_for(swaps, finder, taken, result, run) }
  claim has_grown(old swaps, swaps, taken)
  claim if fails { swaps.size >= max_swaps }

  if not run.is_word { return run }
  if finder.kind_of(run.text) is some(kind) {
    return Run { ..run, text: stand_in_for(edit swaps, run.text, kind.stem, taken) }
  }

  // A follow-up may have a word, such as table_1, that was made a stand-in before it was written.
  // It would come back as a private name, so it gets a stand-in of its own.
  if not stand_in_keys.has(words.key(run.text)) { return run }
  Run { ..run, text: stand_in_for(edit swaps, run.text, stand_ins.literal_stem, taken) }
}

// A spelling that has had a stand-in gets the same one again.
fn stand_in_for(edit swaps: Swaps, spelling: Str, stem: Str, taken: Set<Text>) -> StandIn {
  claim if succeeds { swaps.get(result) == spelling }
  claim has_grown(old swaps, swaps, taken)
  claim if fails { swaps.size >= max_swaps }

  for stand_in, real in swaps {
    if real == spelling { return stand_in }
  }

  if swaps.size >= max_swaps { fail TooManySwaps {} }
  stand_in = stand_ins.choose(swaps, spelling, stem, taken)
  swaps[stand_in] = spelling
  stand_in
}

// ## What the claims mean

pub spec fn is_taken(taken: Set<Text>, text: Str) -> Bool {
  every run in words.split(text) { not run.is_word or taken.has(words.key(run.text)) }
}

// `shown` is the stand-in for `run`, or else is `run` itself, which is safe to show.
spec fn stands_for(swaps: Swaps, finder: Finder, taken: Set<Text>, shown: Run, run: Run) -> Bool {
  shown.is_word == run.is_word
    and words.is_run_of(shown.text, shown.is_word)
    and if not run.is_word {
      shown == run
    } else if swaps.get(shown.text) is some(real) {
      real == run.text
    } else {
      shown == run and taken.has(words.key(run.text)) and not finder.has_key(words.key(run.text))
    }
}

// Every stand-in has kept its meaning. A new one matches no word that's taken, and stands for a
// spelling that has no other.
pub spec fn has_grown(before: Swaps, after: Swaps, taken: Set<Text>) -> Bool {
  (every stand_in, real in before { after.get(stand_in) == real })
    and every stand_in, real in after {
      before.has(stand_in)
        or (not taken.has(words.key(stand_in))
          and every other, its_real in after { its_real != real or other == stand_in })
    }
}

// Apart from its stand-ins, no word of the text is a spelling of a private name.
pub spec fn names_nothing(swaps: Swaps, finder: Finder, text: Str) -> Bool {
  every run in words.split(text) {
    not run.is_word or swaps.has(run.text) or not finder.has_key(words.key(run.text))
  }
}

// No word of the text can become a stand-in later, since each is one already or is taken.
pub spec fn is_settled(swaps: Swaps, taken: Set<Text>, text: Str) -> Bool {
  every run in words.split(text) {
    not run.is_word or swaps.has(run.text) or taken.has(words.key(run.text))
  }
}

// So new stand-ins never change how such a text reads.
pub proof fn reads_the_same(before: Swaps, after: Swaps, taken: Set<Text>, text: Str) {
  require is_settled(before, taken, text), has_grown(before, after, taken)
  claim restore(after, text) == restore(before, text)

  prove restore_runs(after, words.split(text)) == restore_runs(before, words.split(text))
}
