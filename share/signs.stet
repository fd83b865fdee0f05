// The signs at a name's ends, as in Amount (USD) and Order #: which of them it keeps, and where a
// text has them.
import unicode
import ./words { Run }

// The name in a text, with the signs that it keeps. It's empty if the text has no word.
pub fn trim(text: Str) -> Text {
  (start, end) = bounds(text) else return ""
  text[start..end]
}

// Where the name in a text begins and ends. It leaves out the signs around it, apart from a # or %
// that ends it, and a bracket whose partner lies between its words.
pub fn bounds(text: Str) -> (Int, Int)? {
  (first, last) = try words.bounds(text)
  partners = partners_in(text)
  var start = Int(first), end = Int(last)
  for at, partner in partners {
    if first <= partner < last { (start, end) = (min(start, at), max(end, Int(at) + 1)) }
  }

  // A name never reaches past half of a pair, so the % in Margin (%) goes with its brackets.
  var at = end
  while at < text.size {
    if text[at] is '#' | '%' { end = at + 1 }
    if text[at] is '(' | ')' | '[' | ']' {
      partner = partners.get(at) else break
      if partner < at { break }
      at = partner
    }

    at += 1
  }

  (start, end)
}

// The position of each bracket that has a partner, and that of its partner.
fn partners_in(text: Str) -> Map<Size, Size> {
  var partners = Map<Size, Size>()
  for pair in ["()", "[]"] {
    var unclosed = List<Size>()
    for at, byte in text.bytes {
      if byte == pair[0] { unclosed.push(at) }
      if byte == pair[1] and unclosed.pop() is some(opened) {
        (partners[opened], partners[at]) = (at, opened)
      }
    }
  }

  partners
}

// The names that have signs, by the `words.key` of all from their first word to their last. So a
// text that's full of signs costs no more lookups than another.
pub type Index { by_words: Map<Text, Set<Signs>> }

// Both are `normalized`.
data Signs { before: Text, after: Text }

pub fn Index.new() -> Index { Index { by_words: Map() } }

pub fn Index.add(edit self, name: Str) {
  // A symbol such as ≠ is a sign, unless it's typed as = and a mark, which counts as a word.
  for form in [Text(name), unicode.nfc(name), unicode.nfd(name)] {
    (first, last) = words.bounds(form) else continue
    if first == 0 and last == form.size { continue }
    signs = Signs { before: normalized(form[..first]), after: normalized(form[last..]) }
    @by_words.get_or_insert(words.key(form[first..last]), Set()).add(signs)
  }
}

// A gap's `words.key`, with any space at its ends left in.
fn normalized(gap: Str) -> Text {
  padded = words.key("|{gap}|")
  padded[1..padded.size - 1]
}

// A name takes `run_count` runs, from a word to a word, and so many bytes of the gap on each side.
// Of two names, the greater is the one that begins first, and then the longer.
pub data Extent is Ordered { before: Size, run_count: Size, after: Size }

// Finds a name that has signs, stands whole, and has the word `runs[at]` as its first. An earlier
// name has left it the last `room` bytes of the gap before that.
pub fn Index.find(self, runs: [Run], at: Size, room: Size, most_runs: Size) -> Extent? {
  claim if result is some(extent) { extent.before <= room and is_whole(runs, at, extent) }

  if @by_words.is_empty() { return none }
  var found = List<Extent>()
  for end in at + 1..=min(at + most_runs, runs.size) by 2 {
    listed = @by_words.get(words.key(words.join(runs[at..end]))) else continue
    (left, right) = (words.text_at(runs, at - 1), words.text_at(runs, end))
    (before, after) = (normalized(left), normalized(right))
    for signs in listed {
      if not (after.starts_with(signs.after) and before.ends_with(signs.before)) { continue }
      found.push(Extent {
        before: size_at_end(left, signs.before),
        run_count: end - at,
        after: size_at_start(right, signs.after),
      })
    }
  }

  found.filter(extent => extent.before <= room and is_whole(runs, at, extent)).max()
}

// It ends with a word, and no other is beside it, so it only takes all of a gap if that begins or
// ends the text.
fn is_whole(runs: [Run], at: Size, extent: Extent) -> Bool {
  end = at + extent.run_count
  (left, right) = (words.text_at(runs, at - 1), words.text_at(runs, end))
  at < end
    and runs.get(end - 1)?.is_word == true
    and (extent.before < left.size or at <= 1)
    and (extent.after < right.size or end >= runs.size - 1)
    and not words.is_between_dollars(left, left.size - extent.before)
    and not words.is_between_dollars(right, extent.after)
}

// How many of a gap's bytes these signs take. It may be spaced otherwise, so this counts its way to
// the outermost sign, which is always ASCII.
fn size_at_start(gap: [u8], signs: [u8]) -> Size {
  outermost = signs.last() else return 0
  var size = 0
  for _ in 0..signs.count(byte => byte == outermost) {
    size += (gap[size..].find(outermost) else panic("the gap has these signs")) + 1
  }

  size
}

fn size_at_end(gap: [u8], signs: [u8]) -> Size {
  outermost = signs.first() else return 0
  var start = gap.size
  for _ in 0..signs.count(byte => byte == outermost) {
    start = gap[..start].find_last(outermost) else panic("the gap has these signs")
  }

  gap.size - start
}
