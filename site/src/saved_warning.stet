// Finds the words of a text that give away a saved name. There are too many names to search a word
// for each, so this cuts the words at their edges, and looks up the parts that are in a row.
import text_search
import unicode
import ../../share/names { PrivateName }
import ../../share/words
import ./readings { Reading, is_edge, visible_part }

// The saved names, without capitals, accents or signs. They're sorted, so that ten thousand are
// searched nearly as quickly as ten.
pub type SavedSpellings { sorted: List<Text> }

pub fn SavedSpellings.new(saved: [PrivateName]) -> SavedSpellings {
  var spellings = List<Text>()
  for name in saved {
    parts = words.all_in(visible_part(text_search.fold(name.text)))
    spellings.push(parts.join(" "))

    // Order Details can also be read in PK_Order_Details and in OrderDetailsId.
    if parts.size > 1 { spellings.extend([parts.join("_"), parts.join("")]) }
  }

  SavedSpellings { sorted: spellings.filter(text => text.size > 1).sorted() }
}

// The positions of the runs that a saved name lies across, in any of the readings.
pub fn SavedSpellings.positions_in(self, all_ways: [Reading]) -> Set<Size> {
  var found = Set<Size>()
  if @sorted.is_empty() { return found }
  for reading in all_ways { @add_positions(edit found, parts_of(reading)) }
  found
}

fn SavedSpellings.add_positions(self, edit found: Set<Size>, parts: [Part]) {
  for start, first in parts {
    if first.folded == gap { continue }
    var stretch = ""
    for last in start..parts.size {
      stretch.add(parts[last].folded)
      next = @sorted.get(@sorted.partition_point(spelling => spelling < stretch)) else break
      if not next.starts_with(stretch) { break }
      if next == stretch {
        for part in parts[start..last + 1] { found.add(part.position) }
      }
    }
  }
}

// As much of the run at `position` as lies between two edges.
data Part { position: Size, folded: Text }

// Any gap matches the space in a name. No name has a line break, so none is found in a stand-in or
// across one.
const gap = " "
const stand_in = "\n"

fn parts_of(reading: Reading) -> List<Part> {
  var parts = List<Part>()
  for piece in reading {
    position = piece.position
    match piece.content {
      // With its escapes' letters left out, \r\n is two gaps in a row, which count as one.
      :gap => if parts.last()?.folded != gap { parts.push(Part { position, folded: gap }) }
      :stand_in => parts.push(Part { position, folded: stand_in })
      :word(word) => add_parts(edit parts, position, word)
    }
  }

  parts
}

// A mark belongs to the letter before it, so no part begins with one.
fn add_parts(edit parts: List<Part>, position: Size, word: Str) {
  var start = 0, end = 0
  for char in word.chars {
    if end > 0 and is_edge(word, end) and unicode.mark_category(char) is none {
      parts.push(Part { position, folded: text_search.fold(word[start..end]) })
      start = end
    }

    end += char.utf8_size()
  }

  parts.push(Part { position, folded: text_search.fold(word[start..]) })
}
