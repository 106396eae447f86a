// Copying a text, and telling the person whether that worked.
import widgets/toasts

// `what` follows "Copied" in the notice.
pub fn copy_and_tell(text: Str, what: Str) {
  if await Clipboard.write(text) {
    toasts.show("Copied {what}.", kind: :success)
  } else {
    toasts.show("Your browser didn't allow the copy.", kind: :error)
  }
}
