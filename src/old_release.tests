// Saves data as the release did whose keys told apart look-alike marks and spaces. It has its own
// copy of that rule and of the types that have changed since.
import unicode
import server/members
import server/private_rows { Private }
import server/rules
import server/saved_state { Tx }
import server/store
import ./catalog { Energy, Length }
import ./lasting { Leaning }

pub fn key_of(typed: Str) -> Text { unicode.name_key(typed.words().list().join(" ")) }

pub data Name { text: Text, key: Text }

fn Name.new(typed: Str) -> Name { Name { text: unicode.trim(typed), key: key_of(typed) } }

pub data Track {
  title: Name,
  artists: List<Name>,
  guests: List<Name>,
  tags: List<Name>,
  energy: Energy,
  seconds: Length,
  song: Text,
  is_withdrawn: Bool = false,
}

pub data Blocks { artists: Map<Text, Text> = Map() }

pub type State {
  tracks: store.Table<Text, Track> = store.Table(),
  blocks: store.Table<Text, Private<Blocks>> = store.Table(),
  tastes: store.Table<(Text, Text, Text), Private<Leaning>> = store.Table(),
}

pub State is store.Tables

pub State is saved_state.Stored {
  keeps_members = true

  fn rules(_before: State, _after: State, edit _tx: Tx) {}
}

// It's a song of its own, and its title is its first artist's name.
pub fn State.put_track(edit self, id: Str, artists: [Str], guests: [Str] = [], tags: [Str] = []) {
  @tracks.put(id, Track {
    title: Name(artists[0]),
    artists: artists.map(typed => Name(typed)),
    guests: guests.map(typed => Name(typed)),
    tags: tags.map(typed => Name(typed)),
    energy: 50,
    seconds: 200,
    song: id,
  })
}

pub fn State.put_blocks(edit self, listener: Str, artists: [Str]) {
  blocked = Blocks { artists: Map.of(artists, typed => (key_of(typed), Name(typed).text)) }
  @blocks.put(listener, Private(listener, blocked))
}

pub fn State.put_taste(edit self, listener: Str, kind: Str, name: Str, leaning: Leaning) {
  key: Text = if kind == "track" { name } else { key_of(name) }
  @tastes.put((listener, kind, key), Private(listener, leaning))
}

const database = saved_state.Database<State>.new()

// Makes a store whose members are Ann and Bo, and calls `fill` with the id of each.
pub fn save(fill: pure fn(edit State, Str)) -> u8 {
  with saved_state.Store = database.open() {
    for name in ["ann", "bo"] {
      password = members.hash_password("{name} password", database)
      database.change(rules.no_caller(), (state, tx) => {
        fill(edit state, members.add_account(edit tx, name, password, database).id)
      })
    }

    database.close()
  }

  0
}
