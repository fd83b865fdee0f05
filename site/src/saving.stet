// Adds to a customer's saved names.
import calls
import icons { Icon }
import widgets/toasts
import ../../share/limits { NamesToSave }
import ../../share/names { PrivateName }
import ../../src/saved_names
import ./typed_names { TypedName }

// Tells the customer how many of them were new.
pub fn save(take chosen: List<PrivateName>) {
  added = NamesToSave.of(chosen) else fail calls.invalid(limits.too_many_saved_names)
  count = await Server.saved_names.add(added)
  outcome: Text = if count == 0 {
    "There was nothing new to save."
  } else {
    "Saved {count.with_noun("new name", "new names")}."
  }

  toasts.show(outcome, kind: :success)
}

// `listed` are a ticket's names.
pub view SaveNamesButton(listed: List<PrivateName>) {
  action save_listed() {
    skip if running

    typed = listed.map(TypedName.of)
    await save(typed_names.usable(typed))
    for name in typed.filter(it => not names.is_name(it.text)) {
      toasts.show("“{name.text}” can no longer be a name, so it wasn't saved.", kind: :error)
    }
  }

  <button on.click={save_listed()}><Icon name={icons.bookmark_plus}/>"Save these names"</button>
}
