// A customer's private names, and where they stand whole in a text.
import unicode
import ./signs { Extent }
import ./words { Run }

// A kind's stem begins its stand-ins, so that an engineer can tell a table from a column.
pub table Kind | stem: Str | label: Str {
  of_table     | "table"   | "Tables"
  of_column    | "column"  | "Columns"
  other        | "name"    | "Other names"
}

// A name may have several words, as "Order Details" and db1.example.com do.
const max_words = 10

pub type NameText = Text
  where is_name(it) or was_name(it),
    "A name needs a letter or a digit, has no signs around it, and has up to 128 characters and 10 words."

pub data PrivateName { text: NameText, kind: Kind }

pub fn is_name(text: Str) -> Bool {
  if text.char_count() > 128 or text.has_controls() { return false }
  not text.is_empty() and signs.trim(text) == text and most_runs_of(text) < 2 * max_words
}

// A name that was listed while $$ was part of a word, such as patients$$, stays as it was listed.
// Those dollar signs are now its signs.
fn was_name(text: Str) -> Bool { is_name(text.replace("$", "_")) }

// What to list so that a text is hidden: all from its first word to its last, or if that's too much
// for one name, each of its words.
pub fn that_cover(text: Str, kind: Kind) -> List<PrivateName> {
  whole = if was_name(text) { Text(text) } else { words.trim(text) }
  parts: List<Text> = if was_name(whole) { [whole] } else { words.all_in(text) }
  parts.filter_map(part => PrivateName { text: try NameText.of(part), kind })
}

// Looks up a list of names, however they're capitalized.
pub type Finder { kinds: Map<Text, Kind>, signed: signs.Index, most_runs: Size }

pub fn Finder.new(names: [PrivateName]) -> Finder {
  claim every name in names { result.has_key(words.key(name.text)) }
  claim every key: Text {
    if result.has_key(key) {
      any name in names { words.key(name.text) == key }
    }
  }

  claim every name in names { result.looks_ahead(run_count(name.text)) }

  // Every word of a text is tried with all those that it looks ahead to, so that has to be few.
  claim if names.all(name => is_name(name.text)) { not result.looks_ahead(2 * max_words) }

  var kinds = Map<Text, Kind>(), signed = signs.Index()
  for name in names { _ = kinds.get_or_insert(words.key(name.text), name.kind) }
  for name in names { signed.add(name.text) }
  Finder { kinds, signed, most_runs: names.map(name => most_runs_of(name.text)).max() else 0 }
}

// How many runs there are from a name's first word to its last.
pub fn run_count(name: Str) -> Size { words.split(words.trim(name)).size }

// A symbol such as ≠ can also be typed as = and a mark, and that mark counts as a word.
fn most_runs_of(name: Str) -> Size {
  run_count(name) + 2 * name.char_list().count(is_symbol_with_mark)
}

fn is_symbol_with_mark(char: Char) -> Bool {
  if words.is_word_char(char) { return false }
  var parts = List<Int>()
  unicode.push_nfd_codes(edit parts, char)
  parts.size > 1
}

pub fn Finder.has_key(self, key: Str) -> Bool { @kinds.has(key) }

// Returns none if this isn't a spelling of any of the names.
pub fn Finder.kind_of(self, spelling: Str) -> Kind? { @kinds.get(words.key(spelling)) }

// The kind of name that a run from `split` is, or none if it isn't to be replaced.
pub fn Finder.kind_of_run(self, run: Run) -> Kind? {
  if not run.is_word { return none }
  if @kind_of(run.text) is some(kind) { return kind }
  if words.is_word(run.text) { none } else { :other }  // It's several names that touch.
}

// Splits a text as `words.split` does, except that a name is one run, with all its words and signs.
// Of names that overlap, the first wins, and then the longest. Names that touch, as in
// `Order #(net) total`, are one run too, since two stand-ins with nothing between would be one
// word.
pub fn Finder.split(self, text: Str) -> List<Run> {
  claim words.joined(result) == text and words.takes_turns(result)
  claim every run in result {
    (run.is_word and @kind_of(run.text) is not none)
      or (words.is_run_of(run.text, run.is_word) and words.split(text).has(run))
  }

  claim @leaves_no_name(result)

  runs = words.split(text)
  var merged = List<Run>(), at = 0
  spec var plain = 0  // How many runs there have been since the last name.
  while at < runs.size {
    invariant 0 <= at <= runs.size and words.joined(merged) == words.joined(runs[..at])
    invariant words.takes_turns(merged) and (merged.size == 0) == (at == 0)
    invariant if at > 0 { merged[merged.size - 1].is_word == runs[at - 1].is_word }

    // A name that was missed would have to begin among the last `plain` runs, and none does.
    invariant @leaves_no_name(merged) and @has_passed(runs, at, merged, plain)

    end = at + @runs_in_first_name(runs[at..])
    if @signed_name_at(runs, at, end, room: merged.last()?.text else "") is some(found) {
      add_signed(edit merged, found)
      at = found.next
      spec plain = 0
      continue
    }

    run = Run { text: words.join(runs[at..end]), is_word: runs[at].is_word }
    proof passes_one_more(self, runs, at, merged, plain, run, end)
    spec plain = if @is_name(run) { 0 } else { plain + 1 }
    merged.push(run)
    at = end
  }

  merged
}

// A name with its signs, and what's left of the gap on each side. `next` is the run after those.
data Signed { left: Text, text: Text, right: Text, next: Size }

// The name with signs whose first word is `runs[at]`, unless one without any, which ends at
// `plain_end`, is longer. `room` is what earlier names have left of the gap before it.
fn Finder.signed_name_at(self, runs: [Run], at: Size, plain_end: Size, room: Str) -> Signed? {
  if not runs[at].is_word { return none }
  extent = try @signed.find(runs, at, room.size, @most_runs)
  if extent < (Extent { before: 0, run_count: plain_end - at, after: 0 }) { return none }
  end = at + extent.run_count
  (start, gap) = (room.size - extent.before, words.text_at(runs, end))
  text = room[start..] + words.join(runs[at..end]) + gap[..extent.after]
  if @kind_of(text) is none { return none }
  Signed { left: room[..start], text, right: gap[extent.after..], next: min(end + 1, runs.size) }
}

// The last of `merged`, if there is one, is the gap before the name.
fn add_signed(edit merged: List<Run>, name: Signed) {
  _ = merged.pop()
  if not name.left.is_empty() { merged.push(Run { text: name.left, is_word: false }) }
  if merged.last()?.is_word != true { merged.push(Run { text: "", is_word: true }) }
  merged[merged.size - 1].text.add(name.text)
  if not name.right.is_empty() { merged.push(Run { text: name.right, is_word: false }) }
}

// Returns 1 if the runs don't begin with a name of several words.
fn Finder.runs_in_first_name(self, runs: [Run]) -> Size {
  require runs.size > 0
  claim 1 <= result <= runs.size
  claim if result > 1 {
    runs[0].is_word
      and runs[result - 1].is_word
      and @kind_of(words.join(runs[..result])) is not none
  }

  // No longer name begins there.
  claim every size in result + 1..runs.size + 1 { not @finds(runs[..size]) }

  if not runs[0].is_word { return 1 }
  for last in reverse 1..min(@most_runs, runs.size) {
    if runs[last].is_word and @kind_of(words.join(runs[..last + 1])) is not none { return last + 1 }
  }

  1
}

// Those of `added` that aren't among `listed` in any spelling, each once.
pub fn not_yet_in(listed: [PrivateName], added: [PrivateName]) -> List<PrivateName> {
  // No name is lost, and none is made up.
  claim every name in added { has_name(listed, name.text) or has_name(result, name.text) }
  claim every name in result { added.has(name) }

  var keys = Set.of(listed.map(name => words.key(name.text))), fresh = List<PrivateName>()
  for name in added {
    if keys.add(words.key(name.text)) { fresh.push(name) }
  }

  fresh
}

// ## What the claims mean

pub spec fn has_name(names: [PrivateName], spelling: Str) -> Bool {
  any name in names { words.key(name.text) == words.key(spelling) }
}

pub spec fn Finder.looks_ahead(self, count: Int) -> Bool { count <= @most_runs }

pub spec fn Finder.is_name(self, run: Run) -> Bool { run.is_word and @has_key(words.key(run.text)) }

// Whether these runs together are one of the names.
pub spec fn Finder.finds(self, runs: [Run]) -> Bool {
  opaque

  words.is_phrase(runs) and @looks_ahead(runs.size) and any spelling: Text {
    spelling == words.joined(runs) and @has_key(words.key(spelling))
  }
}

// Wherever some runs in a row make a name, one of them has been picked out as a name itself.
pub spec fn Finder.leaves_no_name(self, runs: [Run]) -> Bool {
  every end in 1..runs.size + 1 {
    every start in 0..end {
      if @finds(runs[start..end]) {
        any at in start..end { @is_name(runs[at]) }
      }
    }
  }
}

// The last `plain` of `merged` follow a name or the text's start. They're the runs before `at` as
// they were, and no name begins at any of them.
spec fn Finder.has_passed(self, runs: [Run], at: Int, merged: [Run], plain: Int) -> Bool {
  0 <= plain <= at <= runs.size
    and plain <= merged.size
    and merged[merged.size - plain..] == runs[at - plain..at]
    and (plain == merged.size or @is_name(merged[merged.size - plain - 1]))
    and every start in at - plain..at {
      every end in start + 1..runs.size + 1 { not @finds(runs[start..end]) }
    }
}

proof fn passes_one_more(
  finder: Finder,
  runs: [Run],
  at: Int,
  merged: [Run],
  plain: Int,
  run: Run,
  next: Int,
) {
  require finder.has_passed(runs, at, merged, plain),
    finder.leaves_no_name(merged),
    at < next <= runs.size
  require finder.is_name(run)
    or (next == at + 1
      and run == runs[at]
      and every size in 1..runs.size - at + 1 { not finder.finds(runs[at..][..size]) })
  claim finder.has_passed(
    runs,
    next,
    merged + [run],
    if finder.is_name(run) { 0 } else { plain + 1 },
  )
  claim finder.leaves_no_name(merged + [run])
}
