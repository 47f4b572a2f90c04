// What has to be given with each entry on a bill.
import unicode

pub type Reason = Text
  where can_be_seen(it) and it.char_count() <= 100,
    "Enter a reference or a reason, of up to 100 characters."

// Pasted text can have characters that are neither spaces nor visible.
pub fn can_be_seen(text: Str) -> Bool {
  for c in text.chars {
    if not c.is_space() and not unicode.is_default_ignorable(c) { return true }
  }

  false
}
