// The refusals that several mutations give.
import calls { CallError }
import ../share/limits

pub fn too_many_names() -> CallError { calls.invalid(limits.too_many_names) }

pub fn not_as_previewed() -> CallError {
  calls.invalid("Nothing was sent, because the stand-ins have changed. Check the preview again.")
}
