// What every change to the saved data has to keep true. `State.rules` names each of these. They
// read only the rows that a change has touched.
import server/private_rows { Reader }
import ./state { State }

pub fn is_in_own_name(before: State, after: State, user_id: Str, notes_reader: Reader) -> Bool {
  after.tickets.all_new_values(before.tickets, it => it.customer_id, id => id == user_id)
    and after.messages.all_new_values(before.messages, it => it.author_id, id => id == user_id)
    and after.notes.all_changes(before.notes, (_, old_note, new_note) => {
      stored = new_note else return true
      old_note is not none or stored.read(notes_reader)?.author_id == user_id
    })
}

pub fn keeps_customers(before: State, after: State) -> Bool {
  after.tickets.all_changes(before.tickets, (_, old_ticket, new_ticket) => {
    old_ticket is none or new_ticket is none or old_ticket?.customer_id == new_ticket?.customer_id
  })
}

pub fn may_change_tickets(before: State, after: State, user_id: Str, is_staff: Bool) -> Bool {
  after.tickets.all_changes(before.tickets, (_, old_ticket, new_ticket) => {
    previous = old_ticket else return true
    previous.customer_id == user_id or (is_staff and new_ticket is not none)
  })
}

pub fn is_on_own_side(before: State, after: State, user_id: Str, is_staff: Bool) -> Bool {
  after.messages.all_changes(before.messages, (key, _, message) => match message?.side {
    some(:support) => is_staff
    some(:customer) => not is_staff and after.tickets.get(key.0)?.customer_id == user_id
    none => true
  })
}

pub fn keeps_notes(before: State, after: State, is_staff: Bool) -> Bool {
  after.notes.all_changes(before.notes, (key, old_note, new_note) => {
    if old_note is none { is_staff } else { new_note is none and not after.tickets.has(key.0) }
  })
}

pub fn leaves_what_was_sent(before: State, after: State) -> Bool {
  keeps_messages = after.messages.all_changes(before.messages, (key, old_message, new_message) => {
    old_message is none or (new_message is none and not after.tickets.has(key.0))
  })

  keeps_messages and after.tickets.all_changes(before.tickets, (_, old_ticket, new_ticket) => {
    (some(was), some(now)) = (old_ticket, new_ticket) else return true
    now.subject == was.subject and now.subject_dollars == was.subject_dollars
  })
}

pub fn has_dollars_end_words(before: State, after: State) -> Bool {
  after.messages.all_new_values(before.messages, it => it.dollars, it => it is :end_words)
    and after.tickets.all_new_values(
      before.tickets,
      it => it.subject_dollars,
      it => it is :end_words,
    )
}

pub fn leaves_closed_tickets(before: State, after: State) -> Bool {
  stays_closed = after.tickets.all_changes(before.tickets, (_, old_ticket, new_ticket) => {
    old_ticket?.status != :closed or new_ticket is none
  })

  stays_closed and after.messages.all_changes(before.messages, (key, _, message) => {
    message is none or before.tickets.get(key.0)?.status != :closed
  })
}

pub fn changes_own_glossaries(before: State, after: State, user_id: Str) -> Bool {
  after.glossaries.all_changes(before.glossaries, (_, old_row, new_row) => {
    (old_row is none or old_row?.owner == user_id)
      and (new_row is none or new_row?.owner == user_id)
  })
}

pub fn changes_own_saved_list(before: State, after: State, user_id: Str, is_staff: Bool) -> Bool {
  after.saved_lists.all_changes(before.saved_lists, (customer_id, _, row) => {
    not is_staff and customer_id == user_id and (row is none or row?.owner == user_id)
  })
}

// So saving a name changes nothing that was sent, and erasing or deleting leaves the list alone.
pub fn keeps_saved_names_apart(before: State, after: State) -> Bool {
  after.saved_lists.all_changes(before.saved_lists, (_, _, _) => false)
    or (after.tickets.all_changes(before.tickets, (_, _, _) => false)
      and after.messages.all_changes(before.messages, (_, _, _) => false)
      and after.glossaries.all_changes(before.glossaries, (_, _, _) => false))
}

pub fn lists_agree(after: State, id: Str, reader: Reader) -> Bool {
  after.tickets.get(id) is some(ticket)
    and after.glossaries.get(id) is some(stored)
    and stored.read(reader) is some(glossary)
    and ticket.stand_ins == glossary.stand_ins()
}

// A text that can't be checked, for want of a glossary, counts too.
pub fn gives_a_name_away(after: State, id: Str, text: Str, reader: Reader) -> Bool {
  stored = after.glossaries.get(id) else return true
  stored.read(reader)?.is_given_away_by(text) else true
}

pub fn leaves_no_remains(before: State, after: State) -> Bool {
  after.tickets.all_changes(before.tickets, (id, _, ticket) => {
    ticket is not none
      or (after.messages.count_under(id) == 0
        and after.notes.count_under(id) == 0
        and not after.glossaries.has(id))
  })
}
