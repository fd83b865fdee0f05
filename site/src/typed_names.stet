// Turns what a customer has typed or pasted in the name fields into private names.
import calls
import ../../share/limits { NameList }
import ../../share/names { Kind, NameText, PrivateName }
import ../../share/signs
import ../../share/words

// One chip in a field.
pub data TypedName { text: Text, kind: Kind }

// An older ticket may list patients$$, which a new one lists as patients.
pub fn TypedName.of(name: PrivateName) -> TypedName {
  trimmed = signs.trim(name.text)
  TypedName { text: if trimmed.is_empty() { name.text } else { trimmed }, kind: name.kind }
}

// Quotes and brackets around a name aren't part of it. A table or a column may be qualified, as in
// billing.invoices, and each part is then listed by itself, since a query may use it alone.
pub fn read(text: Str, kind: Kind) -> List<TypedName> {
  parts: List<Str> = if kind is :other { [text] } else { split_at_dots(text) }
  found = parts.map(signs.trim).filter(part => not part.is_empty())
  if found.is_empty() { return [TypedName { text, kind }] }

  var typed = List<TypedName>()
  for at, part in found {
    qualifiers_below = found.size - 1 - at
    typed.push(TypedName { text: part, kind: qualifier_kind(kind, qualifiers_below) })
  }

  typed
}

// A dot between round brackets is part of a name, as in Amount (incl. VAT).
fn split_at_dots(text: Str) -> List<Str> {
  var dots = List<Size>(), dots_before_bracket = List<Size>()
  for at, byte in text.bytes {
    if byte == '.' { dots.push(at) }
    if byte == '(' { dots_before_bracket.push(dots.size) }
    if byte == ')' and dots_before_bracket.pop() is some(count) { dots.truncate(count) }
  }

  var parts = List<Str>(), start = 0
  for end in dots + [text.size] {
    parts.push(text[start..end])
    start = end + 1
  }

  parts
}

// In schema.table.column, each part is one kind up from the next.
table qualifier_kind(kind: Kind, steps_up: Int) -> Kind {
  :of_column | 0 => :of_column
  :of_column | 1 => :of_table
  :of_table  | 0 => :of_table
  _          | _ => :other
}

// Keeps only the first of each name, however it's capitalized.
pub fn without_repeats(typed: [TypedName]) -> List<TypedName> {
  var keys = Set<Text>()
  typed.filter(name => keys.add(words.key(name.text)))
}

// Leaves out a name, however it's capitalized. An older ticket's names can start a form with two
// chips for one.
pub fn without(typed: [TypedName], name: Str) -> List<TypedName> {
  claim every chip in typed {
    result.has(chip) == (words.key(chip.text) != words.key(name))
  }

  claim result == others(typed, words.key(name))

  typed.filter(it => words.key(it.text) != words.key(name))
}

// Gives a name the chips that it had in `before`, if it had any, in place of those that it has now.
pub fn put_back(typed: [TypedName], name: Str, before: [TypedName]) -> List<TypedName> {
  // It undoes `without` exactly, and loses no other name that has been typed since.
  claim if without(before, name) returns freed and typed == freed { result == before }
  claim every chip in typed { result.has(chip) or words.key(chip.text) == words.key(name) }

  key = words.key(name)
  if not before.any(it => words.key(it.text) == key) { return typed }
  var restored = without(typed, name)
  spec is_untouched = typed == restored and typed == others(before, key)
  for at, chip in before {
    invariant if is_untouched { restored == before[..at] + others(before[at..], key) }

    // Other chips may have been removed since.
    if words.key(chip.text) == key { restored.insert(min(at, restored.size), chip) }
  }

  restored
}

spec fn others(typed: [TypedName], key: Str) -> [TypedName] {
  typed.filter(it => words.key(it.text) != key)
}

pub fn usable(typed: [TypedName]) -> List<PrivateName> {
  typed
    .filter(name => names.is_name(name.text))
    .filter_map(name => PrivateName { text: try NameText.of(name.text), kind: name.kind })
}

// A name that can't be used wouldn't be hidden, so nothing is sent while there is one.
pub fn to_send(typed: [TypedName]) -> NameList {
  if problem(typed) is some(message) { fail calls.invalid(message) }
  NameList.of(usable(typed)) else fail calls.invalid(limits.too_much_to_hide)
}

pub fn problem(typed: [TypedName]) -> Text? {
  name = try typed.first_where(name => not names.is_name(name.text))
  "“{name.text.first_chars(40)}” can't be a name, which needs a letter or a digit, and has up to 128 characters and 10 words. Correct it or remove it."
}
