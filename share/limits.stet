// How much a person may write. A form shows the message that follows each `where`.
import ./names { PrivateName }

pub const max_body = 20_000
pub const max_names = 500
pub const too_many_names = "That's more private names than one ticket can hold."
pub const max_saved_names = 10_000
pub const too_many_saved_names = "Nothing was saved, because the list holds 10,000 names."

pub type Subject = Text
  where not it.is_blank() and it.char_count() <= 150, "Enter a subject of up to 150 characters."

pub type Body = Text
  where not it.is_blank() and it.char_count() <= max_body, "Write up to 20,000 characters."

pub type NameList = List<PrivateName>
  where it.size <= max_names and it.all(name => names.is_name(name.text)),
    "List up to 500 names, each of up to 10 words."

pub type NamesToSave = List<PrivateName>
  where it.size <= max_saved_names and it.all(name => names.is_name(name.text)),
    "Save up to 10,000 names, each of up to 10 words."

pub type NameToSave = PrivateName where names.is_name(it.text), "Save a name of up to 10 words."
