import ./old_release { Release }
import ./spellings

// What a character should count as, in the middle of a word.
fn counts_as(c: Char) -> Text {
  typed = "{c}"
  if spellings.is_ignored(c) { return "" }
  for alike in [
    spellings.letters_i,
    spellings.apostrophes,
    spellings.quotes,
    spellings.hyphens,
    spellings.spaces,
  ] {
    if alike.contains(typed) { return alike[..1] }
  }

  // Folding case turns ŉ into U+02BC and n.
  if c == 'ŉ' { "'n" } else { typed }
}

test "only the listed characters count as another, or as nothing" {
  for code in 0..=0x10ffff {
    c = Char.of(u32(code)) else continue
    expect key_of("x{c}x") == unicode.name_key("x{counts_as(c)}x")
  }
}

test "changing a name's case never changes its key" {
  for code in 0..=0x10ffff {
    c = Char.of(u32(code)) else continue
    for recased in [unicode.upper_char(c), unicode.lower_char(c), unicode.title_char(c)] {
      if recased != c { expect key_of("x{recased}x") == key_of("x{c}x") }
    }
  }
}

test "the forms of i are one letter under any mark, and the mark still matters" {
  for code in 0..=0x1ffff {
    mark = Char.of(u32(code)) else continue
    if not unicode.category(mark).label.starts_with("M") or mark == '\u{307}' { continue }
    shown = if spellings.is_ignored(mark) { "" } else { "{mark}" }
    for letter in ["i", "I", "İ", "ı", "i\u{307}", "I\u{307}"] {
      expect key_of("{letter}{mark}") == unicode.name_key("i{shown}")
    }
  }
}

test "a dot that's above another accent still matters" { expect key_of("í\u{307}") != key_of("í") }

// Characters that case or normal forms treat specially next to an i.
const tricky = "iIİıịíĭﬁe \u{ad}\u{200b}\u{301}\u{307}\u{315}\u{323}\u{328}\u{345}".char_list()

// A saved taste has only its old key, and not the name that was typed.
test "a name's key can be worked out from the one that any release gave it" {
  release = each(Release.all)
  for a in tricky {
    for b in tricky {
      for c in tricky {
        for d in tricky {
          (typed, key) = ("{a}{b}{c}{d}", key_of("{a}{b}{c}{d}"))
          expect key_of(key) == key

          // Each release made U+0345 a letter, which then took any accent that came after a
          // character that it didn't yet ignore. That key is another name's too, so nothing can
          // undo it.
          is_lost = typed.contains("\u{345}")
            and typed.chars.any(it => spellings.is_ignored(it) and not release.ignores(it))
          expect is_lost or key_of(release.key_of(typed)) == key
        }
      }
    }
  }
}

// Otherwise a start would take a new taste for an old one, and move it away from its name.
test "a key is its own key" (typed: Text) { expect key_of(key_of(typed)) == key_of(typed) }

test "the key of each character is its own key" {
  for code in 0..=0x10ffff {
    key = key_of("{Char.of(u32(code)) else continue}")
    expect key_of(key) == key
  }
}

test "a name is blank just if it has only spaces and ignored characters" {
  blanks = spellings.spaces + spellings.ignored
  expect Typed.of(blanks) is none
  for code in 0..=0x10ffff {
    c = Char.of(u32(code)) else continue
    expect (Typed.of("{c}") is none)
      == (spellings.is_ignored(c) or spellings.spaces.contains("{c}"))
  }
}
