// Whether a character that isn't a space leaves no mark, going by Unicode's own tables.
pub fn leaves_no_mark(c: Char) -> Bool {
  unicode.category(c) is :control or unicode.is_default_ignorable(c) or c == '\u{2800}'
}

test "a reason is accepted just if one of its characters can be seen" {
  for code in 0..0x11_0000 {
    c = Char.of(code) else continue
    expect (Reason.of("{c} {c}") is none) == (c.is_space() or leaves_no_mark(c))
  }

  expect Reason.of("\u{2800}\u{7}4\u{0}") is not none
}
