// Swaps the private names in one text for stand-ins, and swaps them back.
import ./finding { Finder }
import ./limits
import ./stand_ins { Chooser, StandIn, Swaps }
import ./words { Dollars, Run }

pub data TooManySwaps {}

// Replaces each word that's a stand-in with what it stands for, and changes nothing else.
pub fn restore(swaps: Swaps, text: Str, dollars: Dollars = :end_words) -> Text {
  claim words.split(text) returns _ and words.split_stored(text, dollars) returns _
  claim result == meaning(swaps, words.split_stored(text, dollars))

  var restored = ""
  for run in words.split_stored(text, dollars) { restored.add(restore_run(swaps, run).text) }
  restored
}

pub fn restore_run(swaps: Swaps, run: Run) -> Run {
  if run.is_word and swaps.get(run.text) is some(real) { Run { ..run, text: real } } else { run }
}

// What to replace, and what to stay clear of. The sets hold words by their `words.key`.
pub data Plan {
  finder: Finder,

  // The ticket's stand-ins so far. A follow-up may have a word, such as table_1, that was made one
  // before it was written. It would come back as a private name, so it gets a stand-in of its own.
  stand_in_keys: Set<Text> = Set(),

  // The words that a new stand-in mustn't match, which include the text's own.
  taken: Set<Text>,
}

// Returns the text for engineers, and adds any stand-ins that it needs to `swaps`.
pub fn hide(edit swaps: Swaps, plan: Plan, text: Str) -> Text {
  proved require is_taken(plan.taken, text) and knows_stand_ins(plan, swaps)
  claim if succeeds and words.split(result) returns found { meaning(swaps, found) == text }
  claim if succeeds {
    names_nothing(swaps, plan.finder, result) and is_settled(swaps, plan.taken, result)
  }

  claim if succeeds and words.split(result) returns found {
    leaves_no_name(swaps, plan.finder, found)
  }

  claim if succeeds { replaces_as_planned(swaps, plan, result) }
  claim if succeeds { adds_no_word(swaps, text, result) }
  claim if succeeds and words.split(result) returns found {
    every stand_in, _ in swaps { (old swaps).has(stand_in) or shows(found, stand_in) }
  }

  claim has_grown(old swaps, swaps, plan.taken) and follows(plan, old swaps, swaps)
  claim if fails { swaps.size >= limits.max_stand_ins }

  spec before = swaps
  runs = plan.finder.split(text)
  var hidden = List<Run>(), chooser = Chooser(swaps)
  for at, run in runs {
    invariant has_grown(before, swaps, plan.taken) and follows(plan, before, swaps)
    invariant hidden.size == at
      and every i, shown in hidden { stands_for(swaps, plan, shown, runs[i]) }
    invariant every stand_in, _ in swaps { before.has(stand_in) or shows(hidden, stand_in) }

    hidden.push(hide_run(edit swaps, edit chooser, plan, run))
  }

  proof stays_split(swaps, plan, hidden, runs)
  proof reads_back(swaps, plan, hidden, runs)
  proof hides_each_name(swaps, plan, hidden, runs)
  result = words.join(hidden)
  proof words.splits_one_way(words.split(result), hidden)
  result
}

fn hide_run(edit swaps: Swaps, edit chooser: Chooser, plan: Plan, run: Run) -> Run {
  proved require knows_stand_ins(plan, swaps)
  proved require words.is_run_of(run.text, run.is_word)
    or (plan.finder.is_name(run) and plan.finder.covers(run.text))
  proved require plan.finder.is_name(run) or not run.is_word or plan.taken.has(words.key(run.text))
  claim if succeeds { stands_for(swaps, plan, result, run) }
  claim if succeeds {
    every stand_in, _ in swaps {
      (old swaps).has(stand_in) or (result.is_word and result.text == stand_in)
    }
  }

  claim has_grown(old swaps, swaps, plan.taken) and follows(plan, old swaps, swaps)
  claim if fails { swaps.size >= limits.max_stand_ins }

  if not run.is_word { return run }
  kind = plan.finder.kind_of_run(run)
  if kind is none and not plan.stand_in_keys.has(words.key(run.text)) { return run }
  stem = kind?.stem else stand_ins.literal_stem
  stand_in = stand_in_for(edit swaps, edit chooser, run.text, stem, plan.taken)
  if stand_in.has('$') { panic("a stand-in has to stay a word of its own beside $$") }
  Run { ..run, text: stand_in }
}

// A spelling that has had a stand-in gets the same one again.
fn stand_in_for(
  edit swaps: Swaps,
  edit chooser: Chooser,
  spelling: Str,
  stem: Str,
  taken: Set<Text>,
) -> StandIn {
  claim if succeeds { swaps.get(result) == spelling }
  claim if succeeds {
    every stand_in, _ in swaps { (old swaps).has(stand_in) or stand_in == result }
  }

  claim every stand_in, real in swaps { (old swaps).has(stand_in) or real == spelling }
  claim has_grown(old swaps, swaps, taken)
  claim if fails { swaps.size >= limits.max_stand_ins }

  for stand_in, real in swaps {
    if real == spelling { return stand_in }
  }

  if swaps.size >= limits.max_stand_ins { fail TooManySwaps {} }
  stand_in = chooser.choose(swaps, spelling, stem, taken)
  swaps[stand_in] = spelling
  stand_in
}

// ## What the claims mean

// What a text's runs say, once each stand-in is read as what it stands for.
pub spec fn meaning(swaps: Swaps, runs: [Run]) -> [u8] {
  runs.flat_map(run => if run.is_word and swaps.get(run.text) is some(real) {
    real.bytes
  } else {
    run.text.bytes
  })
}

pub spec fn is_taken(taken: Set<Text>, text: Str) -> Bool {
  every run in words.split(text) { not run.is_word or taken.has(words.key(run.text)) }
}

// `shown` is the stand-in for `run`, or else is `run` itself, which is safe to show.
spec fn stands_for(swaps: Swaps, plan: Plan, shown: Run, run: Run) -> Bool {
  shown.is_word == run.is_word
    and words.is_run_of(shown.text, shown.is_word)
    and if not run.is_word {
      shown == run
    } else if swaps.get(shown.text) is some(real) {
      real == run.text and is_planned(plan, real) and not shown.text.has('$')
    } else {
      shown == run and plan.taken.has(words.key(run.text)) and not plan.finder.is_name(run)
    }
}

// Every stand-in has kept its meaning. A new one matches no word that's taken, and stands for a
// spelling that has no other.
pub spec fn has_grown(before: Swaps, after: Swaps, taken: Set<Text>) -> Bool {
  (every stand_in, real in before { after.get(stand_in) == real })
    and every stand_in, real in after {
      before.has(stand_in)
        or (not taken.has(words.key(stand_in))
          and every other, its_real in after { its_real != real or other == stand_in })
    }
}

// A stand-in that's also a word of the text is among those that the plan has.
pub spec fn knows_stand_ins(plan: Plan, swaps: Swaps) -> Bool {
  every stand_in, _ in swaps {
    plan.stand_in_keys.has(words.key(stand_in)) or not plan.taken.has(words.key(stand_in))
  }
}

// Each new stand-in is for something that the plan says to replace.
pub spec fn follows(plan: Plan, before: Swaps, after: Swaps) -> Bool {
  every stand_in, real in after { before.has(stand_in) or is_planned(plan, real) }
}

// So is each stand-in that's in the text, whether it's new or not.
pub spec fn replaces_as_planned(swaps: Swaps, plan: Plan, text: Str) -> Bool {
  every run in words.split(text) {
    if run.is_word and swaps.get(run.text) is some(real) { is_planned(plan, real) }
  }
}

pub spec fn is_planned(plan: Plan, real: Str) -> Bool {
  plan.finder.has_key(words.key(real))
    or plan.finder.are_touching(real)
    or plan.stand_in_keys.has(words.key(real))
}

// Whether one of the runs is this word, in just these capitals.
pub spec fn shows(runs: [Run], word: Str) -> Bool {
  any run in runs { run.is_word and run.text == word }
}

// Apart from its stand-ins, no word of the text is a spelling of a private name.
pub spec fn names_nothing(swaps: Swaps, finder: Finder, text: Str) -> Bool {
  every run in words.split(text) {
    not run.is_word or swaps.has(run.text) or not finder.has_key(words.key(run.text))
  }
}

// Nor do several words in a row make one, unless a stand-in happens to be among them.
pub spec fn leaves_no_name(swaps: Swaps, finder: Finder, runs: [Run]) -> Bool {
  every end in 1..runs.size + 1 {
    every start in 0..end {
      not finder.finds(runs[start..end]) or has_stand_in(swaps, runs[start..end])
    }
  }
}

pub spec fn has_stand_in(swaps: Swaps, runs: [Run]) -> Bool {
  any run in runs { run.is_word and swaps.has(run.text) }
}

// Apart from its stand-ins, each word of `hidden` is one that was written.
pub spec fn adds_no_word(swaps: Swaps, written: Str, hidden: Str) -> Bool {
  every run in words.split(hidden) {
    not run.is_word or swaps.has(run.text) or words.split(written).has(run)
  }
}

// No word of the text can become a stand-in later, since each is one already or is taken.
pub spec fn is_settled(swaps: Swaps, taken: Set<Text>, text: Str) -> Bool {
  every run in words.split(text) {
    not run.is_word or swaps.has(run.text) or taken.has(words.key(run.text))
  }
}

// So new stand-ins never change how such a text reads.
pub proof fn reads_the_same(
  before: Swaps,
  after: Swaps,
  taken: Set<Text>,
  text: Str,
  dollars: Dollars,
) {
  require is_settled(before, taken, text), has_grown(before, after, taken)
  claim meaning(after, words.split_stored(text, dollars))
    == meaning(before, words.split_stored(text, dollars))
}

// No stand-in runs into what's beside it.
proof fn stays_split(swaps: Swaps, plan: Plan, hidden: [Run], runs: [Run]) {
  require hidden.size == runs.size,
    plan.finder.is_split(runs),
    every i, shown in hidden { stands_for(swaps, plan, shown, runs[i]) }
  claim words.is_split(hidden)
}

// If each run stands for one of the text's, then together they say just what the text does.
proof fn reads_back(swaps: Swaps, plan: Plan, hidden: [Run], runs: [Run]) {
  require hidden.size == runs.size,
    every i, shown in hidden { stands_for(swaps, plan, shown, runs[i]) }
  claim meaning(swaps, hidden) == words.joined(runs)
  decreases runs.size

  if runs.size > 0 { reads_back(swaps, plan, hidden[1..], runs[1..]) }
}

// Runs that have no stand-in among them are as the finder left them.
proof fn hides_each_name(swaps: Swaps, plan: Plan, hidden: [Run], runs: [Run]) {
  require hidden.size == runs.size,
    plan.finder.leaves_no_name(runs),
    every i, shown in hidden { stands_for(swaps, plan, shown, runs[i]) }
  claim leaves_no_name(swaps, plan.finder, hidden)
}
