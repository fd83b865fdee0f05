// How a customer keeps their list of saved names.
import calls { Seen }
import server/backend { User }
import server/private_rows { Private }
import ../share/freeing
import ../share/limits { NameToSave, NamesToSave }
import ../share/names { PrivateName }
import ../share/words
import ./access
import ./state { SavedList, State }

// It's empty for staff, since a refusal would take the place of a question that's being written.
export query list(user: User, db: State) -> List<PrivateName> { access.own_saved_names(db, user) }

// Returns how many of them weren't saved yet.
export mutation add(user: User, edit db: State, added: NamesToSave) -> Int {
  // Every name is then saved, those that already were keep their kinds, and there aren't too many.
  claim if succeeds
      and access.own_saved_names(old db, user) returns before
      and access.own_saved_names(db, user) returns after {
    (every name in added { names.has_name(after, name.text) })
      and after.size == before.size + result
      and after[..before.size] == before
      and after.size <= 10_000
  }

  claim if fails { identical(db, old db) }

  access.check_may_save_names(user)
  saved = access.own_saved_names(db, user)
  fresh = names.not_yet_in(saved, added)
  if saved.size + fresh.size > limits.max_saved_names {
    fail calls.invalid(limits.too_many_saved_names)
  }

  db.saved_lists.put(user.id, Private(user.id, SavedList { names: saved + fresh }))
  fresh.size
}

// `text` is spelled as it is on the list.
export mutation remove(user: User, edit db: State, text: Text) {
  access.check_may_save_names(user)
  kept = access.own_saved_names(db, user).filter(name => name.text != text)
  db.saved_lists.put(user.id, Private(user.id, SavedList { names: kept }))
}

// `seen` is how many names they were shown.
export mutation remove_all(user: User, edit db: State, seen: Seen<Int>) {
  access.check_may_save_names(user)
  seen.check_unchanged(
    access.own_saved_names(db, user).size,
    message: "Your saved names have changed. Look at them, and then try again.",
  )

  db.saved_lists.remove(user.id)
}

// ## "Not private", and its Undo

// `text` may be in any capitals, and `id` is the ticket that's being followed up, if there is one.
// Returns the name as it was saved, or none if it wasn't, since the page's list may be out of date.
export mutation free(user: User, edit db: State, text: Text, id: Text?) -> PrivateName? {
  // It takes off the name that it returns, which is this one, and changes no other.
  claim if succeeds
      and access.own_saved_names(old db, user) returns before
      and access.own_saved_names(db, user) returns after {
    if result is some(name) {
      words.key(name.text) == words.key(text) and any at in 0..before.size {
        before[at] == name and after == before[..at] + before[at + 1..]
      }
    } else {
      after == before and not names.has_name(before, text)
    }
  }

  claim if fails { identical(db, old db) }

  access.check_may_save_names(user)
  if id is some(ticket_id)
      and access.own_glossary(db, user, ticket_id) is some(glossary)
      and freeing.obstacle(glossary, text) is some(reason) {
    fail calls.invalid(reason)
  }

  var saved = access.own_saved_names(db, user)
  freed = saved.remove(try position_of(saved, text))
  db.saved_lists.put(user.id, Private(user.id, SavedList { names: saved }))
  freed
}

// Unlike `add`, this replaces the kind and the spelling of a name that has been saved again since.
export mutation put_back(user: User, edit db: State, name: NameToSave) {
  // It's then saved just as it's given, no other name is lost or added, and there aren't too many.
  claim if succeeds
      and access.own_saved_names(old db, user) returns before
      and access.own_saved_names(db, user) returns after {
    after.has(name)
      and (every it in before { after.has(it) or words.key(it.text) == words.key(name.text) })
      and (every it in after { before.has(it) or it == name })
      and after.size <= max(before.size, 10_000)
  }

  claim if fails { identical(db, old db) }

  access.check_may_save_names(user)
  var saved = access.own_saved_names(db, user)
  if position_of(saved, name.text) is some(at) {
    saved[at] = name
  } else if saved.size < limits.max_saved_names {
    saved.push(name)
  } else {
    fail calls.invalid(
      "Your list of saved names is full. Remove one in another tab, and try again."
    )
  }

  db.saved_lists.put(user.id, Private(user.id, SavedList { names: saved }))
}

fn position_of(saved: [PrivateName], text: Str) -> Size? {
  key = words.key(text)
  saved.find_where(name => words.key(name.text) == key)
}

// A click and its Undo leave the same names saved, each with its kind and its spelling. Nothing
// calls this.
pub fn claims_of_undo(user: User, edit db: State, text: Text, id: Text?) {
  claim if succeeds
      and access.own_saved_names(old db, user) returns before
      and access.own_saved_names(db, user) returns after
      and has_each_once(before) {
    (every name in before { after.has(name) }) and every name in after { before.has(name) }
  }

  freed = free(user, edit db, text, id) else return
  put_back(user, edit db, NameToSave.of(freed) else fail calls.invalid("That's not a name."))
}

spec fn has_each_once(saved: [PrivateName]) -> Bool {
  every i, one in saved {
    every j, other in saved { i == j or words.key(one.text) != words.key(other.text) }
  }
}
