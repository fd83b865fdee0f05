// How a customer writes again on their ticket.
import calls
import server/backend { Tx, User }
import server/private_rows { Private }
import ../share/limits { Body, NameList }
import ../share/names
import ../share/saved_hiding
import ./access
import ./refusals
import ./state { State }
import ./threads

// `added` are more private names, and `previewed` is what the customer was shown that engineers
// would get. A message that has arrived since can change which stand-ins are free, and the saved
// names may have changed too.
export mutation send(
  user: User,
  edit db: State,
  edit tx: Tx,
  id: Text,
  added: NameList,
  body: Body,
  previewed: Text,
) {
  var ticket = access.own_ticket(db, user, id)
  threads.check_open(ticket)
  earlier = [ticket.subject] + threads.messages(db, id).map(((_, message)) => message.body)
  prove earlier[0] == ticket.subject and earlier.has(ticket.subject)  // for `claims_of_send`
  if earlier.size > limits.max_messages {
    fail calls.invalid("This ticket has {limits.max_messages} messages. Please open a new one.")
  }

  glossary = access.own_glossary(db, user, id) else panic("an open ticket has its names")
  fresh = names.not_yet_in(glossary.names, added)
  if glossary.names.size + fresh.size > limits.max_names { fail refusals.too_much_to_hide() }
  prepared = saved_hiding.prepare(access.own_saved_names(db, user))
  hidden = saved_hiding.hide_follow_up(prepared, glossary, fresh, body, earlier) catch _ {
    fail refusals.too_much_to_hide()
  }

  if hidden.body != previewed { fail refusals.not_as_previewed() }
  prove hidden.glossary.stands_for(previewed, body, added)  // for `claims_of_send`
  ticket.stand_ins = hidden.glossary.stand_ins()
  db.glossaries.put(id, Private(user.id, hidden.glossary))
  threads.post(edit db, tx, id, ticket, :customer, hidden.body)
}

// What `send` saves. Nothing calls this. On `send` itself, these claims would make the proofs in
// privacy.stet too slow.
pub fn claims_of_send(
  user: User,
  edit db: State,
  edit tx: Tx,
  id: Text,
  added: NameList,
  body: Body,
  previewed: Text,
) {
  spec position = (old db).messages.count_under(id)

  // The one message that's saved is what the customer previewed.
  claim if succeeds { db.messages.row((id, position))?.body == previewed }
  claim db.messages.differs_only_at(old db.messages, (id, position))

  // By the glossary that's saved with it, it swaps back to what they wrote, and has none of the
  // names that they've listed.
  claim if succeeds {
    access.own_glossary(db, user, id) is some(glossary)
      and glossary.stands_for(previewed, body, added)
  }

  // Nor is any of its words one of their saved names.
  claim if succeeds
      and access.own_glossary(db, user, id) is some(glossary)
      and saved_hiding.prepare(access.own_saved_names(old db, user)) returns all {
    saved_hiding.shows_none(glossary.swaps, previewed, all)
  }

  // The subject and every earlier message read as they did.
  claim if succeeds
      and access.own_glossary(old db, user, id) is some(was)
      and access.own_glossary(db, user, id) is some(glossary) {
    (old db).tickets.row(id) is some(ticket)
      and glossary.reads_like(was, ticket.subject)
      and every (_, message) in threads.messages(old db, id) {
        glossary.reads_like(was, message.body)
      }
  }

  send(user, edit db, edit tx, id, added, body, previewed)
}
