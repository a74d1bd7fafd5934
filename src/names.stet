// Names that people type: titles, artists and tags.
import unicode
import server/store

pub type Typed = Text
  where it.size <= 200 and not unicode.trim(it).is_empty(), "must be 1 to 200 bytes, and not blank"

// Names are compared by `key`, so that "BEYONCÉ " and "Beyoncé" are one artist.
pub type Name { pub readonly text: Text, pub readonly key: Text }
pub Name is store.Row, Equal

pub fn Name.new(typed: Str) -> Name { Name { text: unicode.trim(typed), key: key_of(typed) } }

pub fn key_of(typed: Str) -> Text { unicode.name_key(typed.words().list().join(" ")) }

// Keeps the first spelling of each name.
pub fn distinct(typed: [Typed]) -> List<Name> {
  var seen = Set<Text>(), found = List<Name>()
  for text in typed {
    name = Name(text)
    if seen.add(name.key) { found.push(name) }
  }

  found
}

pub fn texts(list: [Name]) -> List<Text> { list.map(name => name.text) }

expect key_of(" BEYONCE\u{301}") == key_of("Beyoncé")
expect key_of("The  Tides") == key_of("the tides")
expect key_of("The Tides") != key_of("Tides")
expect texts(distinct([" Folk", "folk", "jazz"])) == ["Folk", "jazz"]
