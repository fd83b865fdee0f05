// The fields in which a customer lists private names, with one for each kind.
import widgets/combobox { MultiSelect, Option }
import ../../share/names { Kind }
import ./typed_names { TypedName }

pub view NameFields(edit typed: List<TypedName>) {
  fn choose(kind: Kind, chosen: [Option]) {
    others = @typed.filter(name => name.kind != kind)
    entered = chosen.flat_map(option => typed_names.read(option.value, kind))
    @typed = typed_names.without_repeats(others + entered)
  }

  <div class="name-fields">
    for kind in Kind.all key kind {
      <label for="names-{kind.stem}">{kind.label}</label>
      <MultiSelect
        id="names-{kind.stem}"
        placeholder={example_of(kind)}
        autocomplete="off"
        spellcheck="false"
        allows_custom={true}
        options={[]}
        no_options=""
        chosen={chips(@typed, kind)}
        on.change={choose(kind, value)}
      />
    }
  </div>
  if typed_names.problem(@typed) is some(problem) {
    <p class="alert danger" role="alert">{problem}</p>
  }
}

fn chips(typed: [TypedName], kind: Kind) -> List<Option> {
  typed.filter(name => name.kind == kind).map(name => Option { value: name.text, label: name.text })
}

table example_of(kind: Kind) -> Literal {
  :of_table  => "Add tables"
  :of_column => "Add columns"
  :other     => "Add schemas, indexes, hosts or values"
}
