// Names that people type: titles, artists and tags.
import unicode
import server/store

pub type Typed = Text
  where it.size <= 200 and not key_of(it).is_empty(), "must be 1 to 200 bytes, and not blank"

// Names are compared by `key`, so that "BEYONCÉ " and "Beyoncé" are one artist.
pub type Name { pub readonly text: Text, pub readonly key: Text }
pub Name is store.Row, Equal

pub fn Name.new(typed: Str) -> Name {
  claim result.key == key_of(typed)

  Name { text: unicode.trim(typed), key: key_of(typed) }
}

// Keys are saved, so a change to this needs a new version of Track, of Blocks and of Leaning.
pub fn key_of(typed: Str) -> Text {
  // An invisible character may split a run of spaces, or a letter from its accent, so it goes
  // first.
  var visible = "", key = ""
  for c in typed.chars {
    if not unicode.is_default_ignorable(c) { visible.push_char(c) }
  }

  // Marks go last, since folding case can make one: ŉ becomes U+02BC and n.
  folded = unicode.name_key(unicode.words(visible).join(" "))
  for c in with_plain_i(folded).chars { key.push_char(plain_mark(c)) }
  key
}

// Turkish pairs İ with i and I with ı, where other languages pair I with i, so all four are one
// letter. Folding case has left ı as it was, and made İ an i with a dot above.
fn with_plain_i(folded: Str) -> Text {
  if not folded.contains("ı") and not folded.contains("\u{307}") { return folded }

  var plain = "", is_on_i = false
  for c in unicode.nfd(folded).chars {
    if is_on_i and c == '\u{307}' { continue }
    is_on_i = c is 'i' | 'ı' or (is_on_i and goes_before_dot(c))
    plain.push_char(if c == 'ı' { 'i' } else { c })
  }

  unicode.nfc(plain)
}

// Unicode puts some marks, such as those below a letter, between the letter and its dot.
fn goes_before_dot(c: Char) -> Bool { not unicode.nfd("\u{307}{c}").starts_with("\u{307}") }

fn plain_mark(c: Char) -> Char {
  match c {
    '\u{2018}' | '\u{2019}' | '\u{2bc}' => '\''
    '\u{201c}' | '\u{201d}' => '"'
    '\u{2010}'..='\u{2015}' | '\u{2212}' => '-'
    else => c
  }
}

// Keeps the first spelling of each name.
pub fn distinct(typed: [Text]) -> List<Name> {
  // No credit is dropped, so none can get past a block.
  claim every text in typed {
    any name in result { name.key == key_of(text) }
  }

  var seen = Set<Text>(), found = List<Name>()
  for text in typed {
    invariant every key: Text {
      if seen.has(key) {
        any name in found { name.key == key }
      }
    }

    name = Name(text)
    if seen.add(name.key) { found.push(name) }
  }

  found
}

pub fn texts(list: [Name]) -> List<Text> { list.map(name => name.text) }

expect key_of(" BEYONCE\u{301}") == key_of("Beyoncé")
expect key_of("The  Tides") == key_of("the tides")
expect key_of("The Tides") != key_of("Tides")
expect texts(distinct([" Folk", "folk", "jazz"])) == ["Folk", "jazz"]
