// Finds where a customer's private names stand whole in a text.
import ./names { Kind, PrivateName }
import ./signs { Extent }
import ./words { Run }

// Looks up a list of names, however they're capitalized.
pub type Finder { kinds: Map<Text, Kind>, signed: signs.Index, most_runs: Size }

pub fn Finder.new(listed: [PrivateName]) -> Finder {
  claim every name in listed { result.has_key(words.key(name.text)) }
  claim every key: Text {
    if result.has_key(key) {
      any name in listed { words.key(name.text) == key }
    }
  }

  claim every name in listed { result.looks_ahead(names.run_count(name.text)) }

  // Every word of a text is tried with all those that it looks ahead to, so that has to be few.
  claim if listed.all(name => names.is_name(name.text)) { not result.looks_ahead(20) }

  var kinds = Map<Text, Kind>(), signed = signs.Index()
  for name in listed { _ = kinds.get_or_insert(words.key(name.text), name.kind) }
  for name in listed { signed.add(name.text) }
  Finder { kinds, signed, most_runs: names.most_runs_among(listed) }
}

pub fn Finder.has_key(self, key: Str) -> Bool { @kinds.has(key) }

// Returns none if this isn't a spelling of any of the names.
pub fn Finder.kind_of(self, spelling: Str) -> Kind? { @kinds.get(words.key(spelling)) }

// The kind of name that a run from `split` is, or none if it isn't to be replaced.
pub fn Finder.kind_of_run(self, run: Run) -> Kind? {
  claim (result is not none) == @is_name(run)

  if not run.is_word { return none }
  if @kind_of(run.text) is some(kind) { return kind }
  if words.is_word(run.text) { none } else { :other }  // It's several names that touch.
}

// Splits a text as `words.split` does, except that a name is one run, with all its words and signs.
// Of names that overlap, the first wins, and then the longest. Names that touch, as in
// `Order #(net) total`, are one run too, since two stand-ins with nothing between would be one
// word.
pub fn Finder.split(self, text: Str) -> List<Run> {
  claim words.joined(result) == text and @is_split(result)
  claim every run in result {
    @is_name(run) or not run.is_word or words.split(text).has(run)
  }

  claim @leaves_no_name(result)

  @walk(text, _ => {})
}

// The names that `split` picks out of a text, as they're spelled there. Those that touch are given
// one by one.
pub fn Finder.names_in(self, text: Str) -> List<Text> {
  var found = List<Text>()
  _ = @walk(text, spelling => {
    if @kind_of(spelling) is not none { found.push(spelling) }
  })

  found
}

// Returns what `split` does. `visit` is given each name or other word, before any that touch are
// joined.
fn Finder.walk(self, text: Str, visit: fn(Str)) -> List<Run> {
  runs = words.split(text)
  var merged = List<Run>(), at = 0
  spec var plain = 0  // How many runs there have been since the last name.
  while at < runs.size {
    invariant 0 <= at <= runs.size and words.joined(merged) == words.joined(runs[..at])
    invariant @is_split(merged) and merged.size <= at and (merged.size == 0) == (at == 0)
    invariant if 0 < at < runs.size { @may_follow(merged[merged.size - 1], runs[at]) }
    invariant every run in merged { @is_name(run) or not run.is_word or runs.has(run) }

    // A name that was missed would have to begin among the last `plain` runs, and none does.
    invariant @leaves_no_name(merged) and @has_passed(runs, at, merged, plain)

    end = at + @runs_in_first_name(runs[at..])
    if @signed_name_at(runs, at, end, room: merged.last()?.text else "") is some(name) {
      visit(name.text)
      @add_signed(edit merged, name)
      prove words.joined(runs[..name.next])
        == words.joined(runs[..at]) + words.joined(runs[at..name.next])
      at = name.next
      spec plain = 0
      continue
    }

    run = Run { text: words.join(runs[at..end]), is_word: runs[at].is_word }
    if run.is_word { visit(run.text) }
    proof if end > at + 1 { is_listed(self, run.text) }
    proof passes_one_more(self, runs, at, merged, plain, run, end)
    spec plain = if @is_name(run) { 0 } else { plain + 1 }
    merged.push(run)
    at = end
  }

  merged
}

// A name with its signs, and what's left of the gap on each side. `next` is the run after those.
data Signed { left: Text, text: Text, right: Text, next: Size }

// The name with signs whose first word is `runs[at]`, unless one without any, which ends at
// `plain_end`, is longer. `room` is what earlier names have left of the gap before it.
fn Finder.signed_name_at(self, runs: [Run], at: Size, plain_end: Size, room: Str) -> Signed? {
  proved require words.is_split(runs) and at < runs.size
  proved require not runs[at].is_word or words.is_gap(room)
  claim if result is some(name) {
    runs[at].is_word
      and at < name.next <= runs.size
      and @kind_of(name.text) is not none
      and name.text.size > 0
      and name.left.bytes + name.text.bytes + name.right.bytes
        == room.bytes + words.joined(runs[at..name.next])
      and name.left.bytes.is_prefix_of(room)
      and words.is_gap(name.left)
      and words.is_gap(name.right)
      and (name.right.is_empty() or name.next > at + 1)
  }

  // It's whole, though it may touch a name that has taken the start of the gap before it.
  claim if result is some(name) and name.left.is_empty() and at > 1 and not room.is_empty() {
    room.size < runs[at - 1].text.size and not words.is_run_of(name.text, true)
  }

  claim if result is some(name) and name.next < runs.size {
    not name.right.is_empty()
      and runs[name.next].is_word
      and not words.share_dollars(name.right, runs[name.next].text)
  }

  if not runs[at].is_word { return none }
  extent = try @signed.find(runs, at, room.size, @most_runs)
  if extent < (Extent { before: 0, run_count: plain_end - at, after: 0 }) { return none }
  end = at + extent.run_count
  (left, before) = words.cut_gap(room, room.size - extent.before)
  (after, right) = words.cut_gap(words.text_at(runs, end), extent.after)
  text = before + words.join(runs[at..end]) + after
  if @kind_of(text) is none { return none }
  proof words.parts_of_a_word(before, words.joined(runs[at..end]) + after.bytes)
  prove words.joined(runs[at..min(end + 1, runs.size)])
    == words.joined(runs[at..end]) + after.bytes + right.bytes
  Signed { left, text, right, next: min(end + 1, runs.size) }
}

// The last of `merged`, if there is one, is the gap before the name.
fn Finder.add_signed(self, edit merged: List<Run>, name: Signed) {
  proved require @is_split(merged) and @leaves_no_name(merged) and name.text.size > 0
  proved require @kind_of(name.text) is not none
    and words.is_gap(name.left)
    and words.is_gap(name.right)
  proved require if merged.last() is some(gap) {
    not gap.is_word and name.left.bytes.is_prefix_of(gap.text)
  } else {
    name.left.is_empty()
  }

  proved require if name.left.is_empty() and merged.size > 1 {
    @covers(merged[merged.size - 2].text) and not words.is_run_of(name.text, true)
  }

  spec kept = (old merged)[..max((old merged).size - 1, 0)]
  claim words.joined(merged)
    == words.joined(kept) + name.left.bytes + name.text.bytes + name.right.bytes
  claim @is_split(merged)
    and @leaves_no_name(merged)
    and @ends_with_name(merged)
    and merged.size > 0
  claim merged.size <= (old merged).size + if name.right.is_empty() { 1 } else { 2 }
  claim name.right.is_empty() or merged[merged.size - 1] == Run { text: name.right, is_word: false }
  claim every run in merged { @is_name(run) or not run.is_word or (old merged).has(run) }

  _ = merged.pop()
  if not name.left.is_empty() {
    gap = Run { text: name.left, is_word: false }
    proof adds_a_gap(self, merged, gap)
    merged.push(gap)
  }

  touching = if merged.last()?.is_word == true { merged.remove(merged.size - 1).text } else { "" }
  prove @is_split(merged) and @leaves_no_name(merged)
  prove words.joined(merged) + touching.bytes == words.joined(kept) + name.left.bytes
  run = Run { text: touching + name.text, is_word: true }
  proof is_listed(self, name.text)
  proof if not touching.is_empty() { touch(self, touching, name.text) }
  prove @is_name(run) and @covers(run.text)
  merged.push(run)
  prove @is_split(merged) and @leaves_no_name(merged)
  prove words.joined(merged) == words.joined(kept) + name.left.bytes + name.text.bytes
  if name.right.is_empty() { return }
  gap = Run { text: name.right, is_word: false }
  proof adds_a_gap(self, merged, gap)
  merged.push(gap)
}

// Returns 1 if the runs don't begin with a name of several words.
fn Finder.runs_in_first_name(self, runs: [Run]) -> Size {
  require runs.size > 0
  claim 1 <= result <= runs.size
  claim if result > 1 {
    runs[0].is_word
      and runs[result - 1].is_word
      and @kind_of(words.join(runs[..result])) is not none
  }

  // No longer name begins there.
  claim every size in result + 1..runs.size + 1 { not @finds(runs[..size]) }

  if not runs[0].is_word { return 1 }
  for last in reverse 1..min(@most_runs, runs.size) {
    if runs[last].is_word and @kind_of(words.join(runs[..last + 1])) is not none { return last + 1 }
  }

  1
}

// ## What the claims mean

pub spec fn Finder.looks_ahead(self, count: Int) -> Bool { count <= @most_runs }

// In what `split` returns, a word that isn't one by itself is a name, or several that touch.
pub spec fn Finder.is_name(self, run: Run) -> Bool {
  run.is_word and (@has_key(words.key(run.text)) or not words.is_run_of(run.text, true))
}

pub spec data Parts { texts: List<List<u8>> }

pub spec fn Parts.make(self, text: [u8]) -> Bool { @texts.flat_map(part => part) == text }

pub spec fn Finder.lists(self, text: [u8]) -> Bool {
  opaque

  text.size <= Size.max_items() and is_utf8(text) and @kind_of(text) is not none
}

// The text isn't a word, and is several of the names with nothing between them.
pub spec fn Finder.are_touching(self, text: [u8]) -> Bool {
  opaque

  not words.is_run_of(text, true) and any parts: Parts {
    parts.make(text) and every part in parts.texts { @lists(part) }
  }
}

pub spec fn Finder.covers(self, text: [u8]) -> Bool { @lists(text) or @are_touching(text) }

// As `words.is_split`, once each name has a stand-in in its place.
pub spec fn Finder.is_split(self, runs: [Run]) -> Bool {
  (every i in 1..runs.size { @may_follow(runs[i - 1], runs[i]) }) and every run in runs {
    words.is_run_of(run.text, run.is_word) or (@is_name(run) and @covers(run.text))
  }
}

spec fn Finder.may_follow(self, run: Run, next: Run) -> Bool {
  run.is_word != next.is_word
    and (@is_name(run) or @is_name(next) or not words.share_dollars(run.text, next.text))
}

// Apart from a gap, there's nothing after their last name.
spec fn Finder.ends_with_name(self, runs: [Run]) -> Bool {
  last = runs.size - 1
  last < 0
    or @is_name(runs[last])
    or (last > 0
      and not runs[last].is_word
      and @is_name(runs[last - 1])
      and @covers(runs[last - 1].text))
}

// Whether these runs together are one of the names.
pub spec fn Finder.finds(self, runs: [Run]) -> Bool {
  opaque

  words.is_phrase(runs) and @looks_ahead(runs.size) and any spelling: Text {
    spelling == words.joined(runs) and @has_key(words.key(spelling))
  }
}

// Wherever some runs in a row make a name, one of them has been picked out as a name itself.
pub spec fn Finder.leaves_no_name(self, runs: [Run]) -> Bool {
  every end in 1..runs.size + 1 {
    every start in 0..end {
      if @finds(runs[start..end]) {
        any at in start..end { @is_name(runs[at]) }
      }
    }
  }
}

// The last `plain` of `merged` follow a name or the text's start. They're the runs before `at` as
// they were, and no name begins at any of them.
spec fn Finder.has_passed(self, runs: [Run], at: Int, merged: [Run], plain: Int) -> Bool {
  0 <= plain <= at <= runs.size
    and plain <= merged.size
    and merged[merged.size - plain..] == runs[at - plain..at]
    and @ends_with_name(merged[..merged.size - plain])
    and every start in at - plain..at {
      every end in start + 1..runs.size + 1 { not @finds(runs[start..end]) }
    }
}

proof fn passes_one_more(
  finder: Finder,
  runs: [Run],
  at: Int,
  merged: [Run],
  plain: Int,
  run: Run,
  next: Int,
) {
  require finder.has_passed(runs, at, merged, plain),
    finder.leaves_no_name(merged),
    at < next <= runs.size
  require finder.is_name(run)
    or (next == at + 1
      and run == runs[at]
      and every size in 1..runs.size - at + 1 { not finder.finds(runs[at..][..size]) })
  claim finder.has_passed(
    runs,
    next,
    merged + [run],
    if finder.is_name(run) { 0 } else { plain + 1 },
  )
  claim finder.leaves_no_name(merged + [run])
}

proof fn adds_a_gap(finder: Finder, runs: [Run], gap: Run) {
  require finder.leaves_no_name(runs), not gap.is_word
  claim finder.leaves_no_name(runs + [gap])

  prove every start in 0..=runs.size { not finder.finds((runs + [gap])[start..]) }
}

proof fn is_listed(finder: Finder, spelling: Text) {
  require finder.kind_of(spelling) is not none
  claim finder.lists(spelling) and finder.covers(spelling)
}

proof fn touch(finder: Finder, left: [u8], name: [u8]) {
  require finder.covers(left), is_utf8(left)
  require finder.lists(name), not words.is_run_of(name, true), name.size > 0
  claim finder.covers(left + name) and not words.is_run_of(left + name, true)

  words.parts_of_a_word(left, name)
  if finder.lists(left) {
    are_parts(finder, Parts { texts: [left, name] }, left + name)
  }

  prove every parts: Parts {
    if parts.make(left) and every part in parts.texts { finder.lists(part) } {
      finder.covers(left + name)
    }
  } by {
    adds_a_part(finder, parts, left, name)
  }
}

proof fn adds_a_part(finder: Finder, parts: Parts, left: [u8], name: [u8]) {
  require parts.make(left), finder.lists(name), not words.is_run_of(left + name, true)
  require every part in parts.texts { finder.lists(part) }
  claim finder.covers(left + name)

  spec more = Parts { texts: parts.texts + [name] }
  prove more.make(left + name)
  prove every at in 0..more.texts.size { finder.lists(more.texts[at]) }
  are_parts(finder, more, left + name)
}

proof fn are_parts(finder: Finder, parts: Parts, text: [u8]) {
  require parts.make(text), not words.is_run_of(text, true)
  require every part in parts.texts { finder.lists(part) }
  claim finder.covers(text)
}
