// Where a customer keeps the names that are hidden on all their tickets.
import calls
import fields
import icons { Icon }
import router
import extra/data_table
import widgets/dialog
import ../../share/limits
import ../../share/names { Kind, PrivateName }
import ../../src/account
import ../../src/saved_names
import ./dump_form { DumpForm }
import ./layout { Shell }
import ./name_fields { NameFields }
import ./saving
import ./typed_names { TypedName }

view SavedNames() at "/names" in Shell {
  live saved = await Server.saved_names.list()
  live is_staff = await Server.account.is_staff()
  var typed = List<TypedName>()
  var dump = ""

  task guard_typing {
    run while not @typed.is_empty() or not @dump.is_blank()

    await router.ask_before_leaving("Leave without saving these names?")
  }

  fn save_typed() {
    if @typed.is_empty() { fail calls.invalid("Enter a name first.") }
    if typed_names.problem(@typed) is some(message) { fail calls.invalid(message) }
    sent = copy @typed
    await saving.save(typed_names.usable(sent))
    @typed = names_besides(@typed, sent)
  }

  <title>"Saved names"</title>
  if @is_staff {
    <h1>"Only customers have saved names."</h1>
    return
  }
  <header>
    <hgroup>
      <h1>"Saved names"</h1>
      <p>
        "These are hidden in every question and follow-up that you send from now on. Engineers and administrators can't see this list. Erasing a ticket's names or deleting the ticket leaves it alone."
      </p>
    </hgroup>
  </header>
  <div class="compose" data-never-store="">
    <div class="stack">
      <form class="panel" on.submit={await save_typed()}>
        <h2>"Add names"</h2>
        <p class="muted">"Type or paste them, with commas between. Capitals don't matter."</p>
        <NameFields typed={edit @typed}/>
        <div class="row"><button class="primary">"Save names"</button></div>
      </form>
      <DumpForm saved={@saved} dump={edit @dump}/>
    </div>
    <SavedTable saved={@saved}/>
  </div>
}

// What was typed while the rest was being saved stays in its field.
fn names_besides(typed: [TypedName], sent: [TypedName]) -> List<TypedName> {
  texts = Set.of(sent.map(name => name.text))
  typed.filter(name => not texts.has(name.text))
}

data Row { text: Text, kind: Kind }

Row is fields.Fields

view SavedTable(saved: List<PrivateName>) {
  live rows = saved.map(name => Row { text: name.text, kind: name.kind })
  live columns = [
    data_table.column("text", "Name", cell_class: "wrap"),
    data_table.column("kind", "Kind", searchable: false),
    data_table.actions_column("Remove"),
  ]
  live table = data_table.table(@rows, row => row.text, @columns, default_sort: "text")

  <section class="stack saved-names kept">
    <h2>"{saved.size.with_commas()} of {limits.max_saved_names.with_commas()} names"</h2>
    if not saved.is_empty() {
      <div class="row">
        <data_table.Search
          table={@table}
          label="Search saved names"
          autocomplete="off"
          spellcheck="false"
        />
        <RemoveAllButton count={saved.size}/>
      </div>
    }
    <data_table.Table
      table={@table}
      label="Saved names"
      empty="You've saved no names."
      cards={false}
    >
      view cell(row, field) {
        match field {
          "text" => <code>{row.text}</code>
          "kind" => "{row.kind.label}"
          else => <RemoveButton text={row.text}/>
        }
      }
    </data_table.Table>
    if @table.page_count > 1 { <data_table.Footer table={@table}/> }
  </section>
}

view RemoveButton(text: Text) {
  <button
    class="ghost icon"
    aria-label="Remove {text}"
    on.click={await Server.saved_names.remove(text)}
  >
    <Icon name={icons.x}/>
  </button>
}

view RemoveAllButton(count: Int) {
  live decision = calls.deciding_on(count)

  action remove_all() {
    skip if running

    detail = "They stay hidden on the tickets that already list them, and on no others."
    question = "Remove all your saved names?"
    if await dialog.confirm(question, detail: detail, accept: "Remove them", is_destructive: true) {
      await Server.saved_names.remove_all(@decision.seen)
    }
  }

  <button class="ghost end" on.click={remove_all()}><Icon name={icons.trash}/>"Remove all"</button>
}
