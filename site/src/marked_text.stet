// Draws a text that has stand-ins, and marks each one in the color of its kind.
import ../../share/stand_ins { StandIn, Swaps }
import ../../share/swapping
import ../../share/words { Dollars }

// With these swaps, a text is drawn with its stand-ins as they are.
pub fn unswapped(used: [Text]) -> Swaps {
  Map.of(used.filter_map(text => StandIn.of(text)), stand_in => (stand_in, Text(stand_in)))
}

data Piece { text: Text, stand_in: Text? = none }

pub view MarkedText(text: Str, swaps: Swaps, dollars: Dollars = :end_words) {
  for at, piece in pieces(text, swaps, dollars) key at {
    if piece.stand_in is some(stand_in) {
      <Mark stand_in={stand_in} text={piece.text}/>
    } else {
      "{piece.text}"
    }
  }
}

// `text` is the stand-in, or what it stands for.
pub view Mark(stand_in: Str, text: Str) {
  <mark class={color_of(stand_in)} data-tip={if text != stand_in { "Engineers see {stand_in}" }}>
    {text}
  </mark>
}

fn color_of(stand_in: Str) -> Literal {
  match stand_in.lower_ascii().cut('_').0 {
    "table" => "is-table"
    "column" => "is-column"
    else => "is-other"
  }
}

// All that lies between two stand-ins is one piece, so that a long text makes few elements.
fn pieces(text: Str, swaps: Swaps, dollars: Dollars) -> List<Piece> {
  var found: List<Piece> = [Piece { text: "" }]
  for run in words.split_stored(text, dollars) {
    if run.is_word and swaps.has(run.text) {
      found.push(Piece { text: swapping.restore_run(swaps, run).text, stand_in: run.text })
      found.push(Piece { text: "" })
    } else {
      found[found.size - 1].text.add(run.text)
    }
  }

  found
}
