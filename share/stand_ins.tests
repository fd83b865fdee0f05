import ./swapping

const used: List<Text> = ["table_1", "TABLE_1", "Column_1"]

expect respell(used, "Table_1 TABLE_1 table_1.column_1 Table_2")
  == "table_1 TABLE_1 table_1.Column_1 Table_2"

// Other words keep their capitals, even if they have a stand-in inside them.
expect respell(used, "SELECT Ünit, IDX_TABLE_1 -- TABLE_10")
  == "SELECT Ünit, IDX_TABLE_1 -- TABLE_10"

expect respell([], "Table_1") == "Table_1" and respell(used, "") == ""

expect strays(used, "Table_1 table_2 COLUMN_7 table_2 idx_table_1_x table_1_2")
  == ["table_2", "COLUMN_7", "idx_table_1_x", "table_1_2"]

expect strays(used, "table_name information_schema.tables mytable_2 column_").is_empty()
expect strays(used, "mytable_1") == ["mytable_1"]

test "a chooser that has been used chooses just as a new one would" (
  asked: List<(u8, Kind)>,
  numbers_taken: List<(Kind, u8, u8)>,
) {
  spellings: [Str] = ["ab", "AB", "Ab", "aB", "c d", "c  d", "C D", "c\nd", "e", "f", "g"]
  taken = Set.of(numbers_taken.map(((kind, number, second)) => {
    if second % 4 < 2 {
      "{kind.stem}_{number % 6}"
    } else {
      "{kind.stem}_{number % 6}_{second % 4}"
    }
  }))

  var swaps = Swaps(), kept = Chooser(Swaps())
  for (pick, kind) in asked {
    spelling = spellings[Int(pick) % spellings.size]
    if swaps.values().has(spelling) { continue }
    var fresh = Chooser(swaps)
    stand_in = kept.choose(swaps, spelling, kind.stem, taken)
    expect stand_in == fresh.choose(swaps, spelling, kind.stem, taken)
    swaps[stand_in] = spelling
  }
}

test "an engineer is warned of a stand-in that runs into a closing quote or a letter" {
  expect strays(used, "DO $body$BEGIN DELETE FROM table_1$body$ to all the table_1s")
    == ["table_1$body$", "table_1s"]
}

test "an engineer is warned of every word in which the customer would still read a stand-in" {
  swaps: Swaps = Map.of(used, stand_in => (StandIn.of(stand_in) else panic("a word"), "real"))
  beside: [Str] = ["", "x", "X", "2", "_", "$", "$$", "に", "é", ".", " "]
  for stand_in in ["table_1", "Table_1", "COLUMN_1"] {
    for before in beside {
      for after in beside {
        reply = "Use {before}{stand_in}{after}, please."
        read = swapping.restore(swaps, respell(used, reply))
        expect strays(used, reply) == words.all_in(read).filter(word => word.contains(stand_in))
      }
    }
  }
}
