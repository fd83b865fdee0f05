// How much a person may write and keep. A form shows the message that follows each `where`.
//
// Three limits are part of a stored type, and so stay with it, since editing that code counts as a
// change to the store. A private name has up to 128 characters and 10 words, in `names.is_name`,
// and a person's name 100 characters, in `UserName` in src/state.stet.
import ./names { PrivateName }

// ## One text

const max_subject = 150
pub const max_body = 20_000
pub const max_dump = 1_000_000

pub type Subject = Text
  where not it.is_blank() and it.char_count() <= max_subject,
    "Enter a subject of up to 150 characters."

pub type Body = Text
  where not it.is_blank() and it.char_count() <= max_body, "Write up to 20,000 characters."

// ## One ticket
// These bound the work of a follow-up, which is checked against all that came before it.

pub const max_messages = 200
pub const max_names = 500
pub const max_stand_ins = 1_000

// The refusal for too many names, and also for too many stand-ins.
pub const too_much_to_hide = "That's more private names than one ticket can hold."

pub type NameList = List<PrivateName>
  where it.size <= max_names and it.all(name => names.is_name(name.text)),
    "List up to 500 names, each of up to 10 words."

// ## One customer

pub const max_open_tickets = 50  // This keeps them from burying the queue.

// These keep them from filling the server. src/room.stet does the counting.
pub const max_tickets = 1_000
pub const max_bytes = 50_000_000

pub const max_saved_names = 10_000
pub const too_many_saved_names = "Nothing was saved, because the list holds 10,000 names."

pub type NamesToSave = List<PrivateName>
  where it.size <= max_saved_names and it.all(name => names.is_name(name.text)),
    "Save up to 10,000 names, each of up to 10 words."

pub type NameToSave = PrivateName where names.is_name(it.text), "Save a name of up to 10 words."
