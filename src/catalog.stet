// The tracks that curators supply.
import error
import server/store
import ./names { Name }

pub const max_tracks = 100_000
pub const max_versions = 1_000
pub const max_seconds = 6 * 60 * 60

const id_bytes = ascii_set_where(c => c is 'a'..='z' | 'A'..='Z' | '0'..='9' | '-' | '_')

pub type TrackId = Text where 1 <= it.size <= 64 and it.bytes.all(c => id_bytes.has(c))
pub type Energy = Int where 0 <= it <= 100
pub type Length = Int where 1 <= it <= max_seconds

pub data Track {
  title: Name,
  artists: List<Name>,
  guests: List<Name>,
  tags: List<Name>,
  energy: Energy,
  seconds: Length,
  song: Text,  // All the versions of one song share this, however long the chain of links.
  is_withdrawn: Bool = false,  // A track is never removed, since sessions refer to it.
}

pub Track is store.Row {
  version = 2

  // Two credits may turn out to be one name, which a reaction mustn't count for twice.
  fn upgrade(take old: TrackV1) -> Track {
    Track {
      title: Name(old.title.text),
      artists: names.distinct(names.texts(old.artists)),
      guests: names.distinct(names.texts(old.guests)),
      tags: names.distinct(names.texts(old.tags)),
      energy: old.energy,
      seconds: old.seconds,
      song: old.song,
      is_withdrawn: old.is_withdrawn,
    }
  }
}

// Its names' keys tell apart look-alike marks and spaces.
pub data TrackV1 {
  title: Name,
  artists: List<Name>,
  guests: List<Name>,
  tags: List<Name>,
  energy: Energy,
  seconds: Length,
  song: Text,
  is_withdrawn: Bool = false,
}

// `part` is some of a title, an artist's name or a tag, as `names.key_of` spells it.
pub fn Track.mentions(self, part: Str) -> Bool {
  @title.key.contains(part)
    or any_contains(@artists, part)
    or any_contains(@guests, part)
    or any_contains(@tags, part)
}

fn any_contains(list: [Name], part: Str) -> Bool { list.any(name => name.key.contains(part)) }

pub data TrackIndexes { song: store.Index<Text> }

pub TrackIndexes is store.Indexes<Text, Track> {
  fn add_keys(edit self, _id: Text, track: Track) { @song.add(track.song) }
}

pub type Tracks = store.Table<Text, Track, store.InMemory, TrackIndexes>

// The track that a session refers to.
pub fn played(tracks: Tracks, id: Str) -> Track {
  tracks.get(id) else panic("State.rules lets no track be removed")
}

pub fn versions(tracks: Tracks, song: Str) -> List<Text> {
  tracks.all_with_key(it => it.song, song).keys()
}

// Makes two tracks, and all that's linked to either of them, versions of one song.
pub fn link(edit tracks: Tracks, id: Str, other_id: Str) {
  song = error.found(tracks.get(id)).song
  other_song = error.found(tracks.get(other_id)).song
  for version in versions(tracks, other_song) {
    _ = tracks.update(version, track => { track.song = song })
  }
}
