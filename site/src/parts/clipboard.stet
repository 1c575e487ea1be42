import widgets/toasts

// `noun` is what to call the text if it can't be copied.
pub fn copy_to_send(text: Str, noun: Str) {
  if await Clipboard.write(text) {
    toasts.show("Copied. Paste it into an email or a chat.")
  } else {
    toasts.show("This browser wouldn’t copy the {noun}.", kind: :error)
  }
}
