// Which names a customer may call not private while they write on a ticket.
import ./finding { Finder }
import ./glossary { Glossary }
import ./words

// The names that are replaced in the `hidden` texts, as they're listed and in order of first use.
pub fn replaced_names(glossary: Glossary, hidden: [Text]) -> List<Text> {
  if glossary.swaps.is_empty() { return [] }
  listed = Map.of(glossary.names, name => (words.key(name.text), Text(name.text)))
  shown = Set.of(hidden.flat_map(text => words.all_in(text))).keys()
  var spellings = shown.filter_map(word => glossary.swaps.get(word))

  // Names that touch share a stand-in, and a word that's only taken for a stand-in is no name.
  if not spellings.all(spelling => listed.has(words.key(spelling))) {
    finder = Finder(glossary.names)
    spellings = spellings.flat_map(spelling => finder.names_in(spelling))
  }

  Set.of(spellings.filter_map(spelling => listed.get(words.key(spelling)))).keys()
}

// Says why a ticket with this glossary would go on replacing the name, or returns none if it
// wouldn't.
pub fn obstacle(ticket: Glossary, name: Str) -> Text? {
  key = words.key(name)
  if ticket.names.any(listed => words.key(listed.text) == key) {
    return "It's already on this ticket's list, where a name stays until the ticket is closed."
  }

  if ticket.swaps.any((stand_in, _) => words.key(stand_in) == key) {
    return "It's also one of this ticket's stand-ins, so engineers would take it for another name."
  }

  none
}
