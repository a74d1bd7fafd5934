import ./spellings

// What a character should count as, in the middle of a word.
fn counts_as(c: Char) -> Text {
  typed = "{c}"
  if spellings.ignored.contains(typed) { return "" }
  for alike in [spellings.apostrophes, spellings.quotes, spellings.hyphens, spellings.spaces] {
    if alike.contains(typed) { return alike[..1] }
  }

  // Folding case turns ŉ into U+02BC and n.
  if c == 'ŉ' { "'n" } else { typed }
}

test "only the listed characters count as another, or as nothing" {
  for code in 0..=0x10ffff {
    c = Char.of(u32(code)) else continue
    expect key_of("x{c}x") == unicode.name_key("x{counts_as(c)}x")
  }
}

// Otherwise a start would take a new taste for an old one, and move it away from its name.
test "a key is its own key" (typed: Text) { expect key_of(key_of(typed)) == key_of(typed) }

test "the key of each character is its own key" {
  for code in 0..=0x10ffff {
    key = key_of("{Char.of(u32(code)) else continue}")
    expect key_of(key) == key
  }
}

test "a name is blank just if it has only spaces and ignored characters" {
  blanks = spellings.spaces + spellings.ignored
  expect Typed.of(blanks) is none
  for code in 0..=0xffff {
    c = Char.of(u32(code)) else continue
    expect (Typed.of("{c}") is none) == blanks.contains("{c}")
  }
}
