// A customer's private names, each beside its stand-in.
import fields
import extra/data_table
import ../../share/glossary { Glossary }
import ../../share/words
import ./marked_text { Mark }

// `stand_in` is empty for a name that's listed and hasn't been used.
data Row { real: Text, stand_in: Text }

Row is fields.Fields

pub view GlossaryTable(glossary: Glossary) {
  live columns = [data_table.column("real", "Your name"), data_table.column("stand_in", "Stand-in")]
  live table = data_table.table(rows_of(glossary), row => row.real, @columns)

  <data_table.Table
    class="glossary"
    table={@table}
    label="Private names"
    empty="You've listed no private names."
    cards={false}
  >
    view cell(row, field) {
      if field == "real" {
        <code>{row.real}</code>
      } else if row.stand_in.is_empty() {
        <span class="muted">"not used yet"</span>
      } else {
        <Mark stand_in={row.stand_in} text={row.stand_in}/>
      }
    }
  </data_table.Table>
  if @table.page_count > 1 { <data_table.Footer table={@table}/> }
}

fn rows_of(glossary: Glossary) -> List<Row> {
  used = Set.of(glossary.swaps.values().map(words.key))
  unused = glossary.names.filter(name => not used.has(words.key(name.text)))
  glossary.swaps.map((stand_in, real) => Row { real, stand_in })
    + unused.map(name => Row { real: name.text, stand_in: "" })
}
