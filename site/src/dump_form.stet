// Where a customer pastes a schema dump, and reviews its names before they're saved.
import calls
import fields
import extra/data_table
import ../../share/limits
import ../../share/names { Kind, PrivateName }
import ../../share/words
import ./dumps
import ./saving
import ./sql_words
import ./typed_names { TypedName }

// `dump` is the text that was read. `fresh` are its names that aren't saved yet, and `unusable` is
// what can't be a name.
data Found {
  dump: Text,
  fresh: List<PrivateName>,
  saved_count: Int,
  unusable: List<Text>,
  without_columns: List<Text?>,
}

pub view DumpForm(saved: List<PrivateName>, edit dump: Text) {
  var found: Found? = none
  var readings = 0  // Each starts with its own ticks.
  var is_left_unread = false

  fn read() {
    @found = none
    @readings += 1
    @found = find(@dump, saved)
    @is_left_unread = false
  }

  // Another dump may have been pasted since `source` was read, and even read during the wait.
  fn save(take chosen: List<PrivateName>, take source: Text) {
    await saving.save(chosen)
    if @found?.dump == source { @found = none }
    if @dump == source { @dump = "" }
    @is_left_unread = not @dump.is_blank() and @found?.dump != @dump
  }

  <form class="panel" on.submit={read()}>
    <h2>"Read a schema dump"</h2>
    <p class="muted">"It's read in your browser. Only the names that you save are sent."</p>

    // It has no name, so that nothing could send it with its form.
    <textarea
      class="writing dump"
      aria-label="Schema dump"
      value={edit @dump}
      wrap="off"
      spellcheck="false"
      autocomplete="off"
      placeholder="CREATE TABLE patients (…);"
    ></textarea>
    if @is_left_unread and not @dump.is_blank() {
      <p class="alert warning" role="status">
        "This text hasn't been read, so it may have names that aren't saved. Press “Find names” to read it."
      </p>
    }
    <div class="row"><button>"Find names"</button></div>
  </form>
  if @found is some(found) {
    <Review key={@readings} found={found} on.save={await save(value, found.dump)}/>
  }
}

fn find(dump: Str, saved: [PrivateName]) -> Found {
  size = dump.char_count()
  if size > limits.max_dump {
    fail calls.invalid(
      "That's {size.with_commas()} characters, and up to {limits.max_dump.with_commas()} can be read at once."
    )
  }

  reading = dumps.read(dump) catch unclosed {
    fail calls.invalid(
      "The {unclosed.opener.name} that opens on line {unclosed.line} never closes, so nothing was found."
    )
  }

  usable = typed_names.usable(reading.names)
  texts = Set.of(usable.map(name => Text(name.text)))
  fresh = names.not_yet_in(saved, usable)
  unusable = reading.names.map(name => name.text).filter(text => not texts.has(text))
  Found {
    dump,
    fresh,
    saved_count: usable.size - fresh.size,
    unusable,
    without_columns: reading.without_columns,
  }
}

view Review(found: Found, on.save: List<PrivateName>) {
  <section class="stack saved-names review" aria-label="Names in the dump">
    <h2 role="status">
      "Found {found.fresh.size.with_noun("new name", "new names")}"
      if found.saved_count > 0 { ", and {found.saved_count.with_commas()} already saved" }
    </h2>
    if not found.without_columns.is_empty() { <NoColumns tables={found.without_columns}/> }
    if not found.unusable.is_empty() {
      <div class="alert warning unusable">
        <p>
          "These can't be saved, since a name needs a letter or a digit, and has up to 128 characters and 10 words:"
        </p>
        <ul>
          for at, text in found.unusable key at { <li>"“{text.first_chars(200)}”"</li> }
        </ul>
      </div>
    }
    if not found.fresh.is_empty() {
      <Ticks fresh={found.fresh} on.save={await on.save(value)}/>
    }
  </section>
}

view NoColumns(tables: List<Text?>) {
  <div class="alert warning no-columns" role="status">
    <p>
      if tables.size == 1 {
        "No columns were found for this table. Add its columns by hand, or they won't be hidden:"
      } else {
        "No columns were found for these tables. Add their columns by hand, or they won't be hidden:"
      }
    </p>
    <ul>
      for at, name in tables key at {
        <li>
          if name is some(text) {
            "“{text.first_chars(200)}”"
          } else {
            "A table whose name couldn't be read"
          }
        </li>
      }
    </ul>
  </div>
}

data Row { text: Text, kind: Kind, would_garble: Bool }

Row is fields.Fields

fn row_of(name: PrivateName) -> Row {
  Row {
    text: name.text,
    kind: name.kind,
    would_garble: sql_words.would_garble(words.key(name.text)),
  }
}

// The ticks aren't the table's own selection, since a search drops the rows that it hides from
// that.
view Ticks(fresh: List<PrivateName>, on.save: List<PrivateName>) {
  var ticked = Set.of(fresh.map(row_of).filter(row => not row.would_garble).map(row => row.text))
  live rows = fresh.map(row_of)
  live columns = [
    data_table.column("text", "Name", cell_class: "wrap"),
    data_table.column("kind", "Kind", searchable: false),
  ]
  live table = data_table.table(@rows, row => row.text, @columns)

  fn tick(text: Str, is_ticked: Bool) {
    if is_ticked { @ticked.add(text) } else { _ = @ticked.swap_remove(text) }
  }

  <data_table.Search table={@table} label="Search new names" autocomplete="off" spellcheck="false"/>
  <data_table.Table table={@table} label="New names" cards={false}>
    view cell(row, field) {
      if field == "kind" {
        "{row.kind.label}"
      } else {
        <label class="tick">
          <input
            type="checkbox"
            aria-label="Save {row.text}"
            checked={@ticked.has(row.text)}
            on.change={tick(row.text, checked)}
          />
          <code>{row.text}</code>
          if row.would_garble { <small>"would garble queries"</small> }
        </label>
      }
    }
  </data_table.Table>
  if @table.page_count > 1 { <data_table.Footer table={@table}/> }
  <form on.submit={await on.save(fresh.filter(name => @ticked.has(name.text)))}>
    <div class="row">
      <button class="primary" disabled={@ticked.is_empty()}>
        "Save {@ticked.size.with_noun("ticked name", "ticked names")}"
      </button>
    </div>
  </form>
}
