// How the list names a batch or a receipt, which has to be in a way that `dismiss` can be given.
import printf

// Linux refuses a longer one.
const max_argument_bytes = 128 * 1024 - 1
const shortened_bytes = 100

pub fn as_listed(name: Str) -> Text {
  claim result.size <= max_argument_bytes

  printed = printf.replace_control_chars(name)
  if printed.size <= max_argument_bytes {
    printed
  } else {
    "{printed.first_bytes(shortened_bytes)}..."
  }
}
