// The refusals that several mutations give.
import calls { CallError }

pub fn too_many_names() -> CallError {
  calls.invalid("That's more private names than one ticket can hold.")
}

pub fn not_as_previewed() -> CallError {
  calls.invalid("Nothing was sent, because the stand-ins have changed. Check the preview again.")
}
