// Finds the words of a text that give away a name on the ticket's list.
import text_search
import ../../share/names { PrivateName }
import ../../share/words
import ./readings { Reading, is_edge, visible_part }

// Each word of each listed name, without capitals or accents.
pub type ListedWords { folded: List<Text> }

pub fn ListedWords.new(listed: [PrivateName]) -> ListedWords {
  folded = listed.flat_map(name => words.all_in(text_search.fold(name.text)))
  ListedWords { folded: folded.map(word => visible_part(word)).filter(word => word.size > 1) }
}

// The positions of the runs that have one of these words, in any of the readings.
pub fn ListedWords.positions_in(self, all_ways: [Reading]) -> Set<Size> {
  var found = Set<Size>(), answers = Map<Text, Bool>()
  for reading in all_ways {
    for piece in reading {
      :word(word) = piece.content else continue

      // A word is only searched once, however often it comes.
      if not answers.has(word) { answers[word] = @are_in(word) }
      if answers.get(word) == true { found.add(piece.position) }
    }
  }

  found
}

// A word as short as `id` has to be set off, or `valid` would be pointed out.
fn ListedWords.are_in(self, word: Str) -> Bool {
  folded = text_search.fold(word)
  @folded.any(listed => {
    folded.contains(listed)
      and (listed.size > 2
        or text_search.find_all(word, listed)
          .any(span => is_edge(word, span.start) and is_edge(word, span.end)))
  })
}
