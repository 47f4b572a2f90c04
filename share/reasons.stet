// What has to be given with each entry on a bill.
import unicode

pub type Reason = Text
  where can_be_seen(it) and it.char_count() <= 100,
    "Enter a reference or a reason, of up to 100 characters."

pub fn can_be_seen(text: Str) -> Bool {
  for c in text.chars {
    if not c.is_space() and not is_invisible(c) { return true }
  }

  false
}

// Pasted text can have characters that are neither spaces nor visible. U+2800 is the blank Braille
// pattern. Tabs and line breaks are control characters too, but they count as spaces.
pub fn is_invisible(c: Char) -> Bool {
  is_control = c is '\u{0}'..='\u{1f}' | '\u{7f}'..='\u{9f}'
  (is_control and not c.is_space()) or c == '\u{2800}' or unicode.is_default_ignorable(c)
}
