// Which names a customer may call not private while they write on a ticket.
import ./glossary { Glossary }
import ./words

// Says why a ticket with this glossary would go on replacing the name, or returns none if it
// wouldn't.
pub fn obstacle(ticket: Glossary, name: Str) -> Text? {
  key = words.key(name)
  if ticket.names.any(listed => words.key(listed.text) == key) {
    return "It's already on this ticket's list, where a name stays until the ticket is closed."
  }

  if ticket.swaps.any((stand_in, _) => words.key(stand_in) == key) {
    return "It's also one of this ticket's stand-ins, so engineers would take it for another name."
  }

  none
}
