// The refusals that several mutations give.
import calls { CallError }
import ../share/limits

pub fn too_much_to_hide() -> CallError { calls.invalid(limits.too_much_to_hide) }

pub fn not_as_previewed() -> CallError {
  calls.invalid("Nothing was sent, because the stand-ins have changed. Check the preview again.")
}
