// The tracks that curators supply.
import server/store
import ./names { Name }

pub const max_tracks = 100_000
pub const max_seconds = 6 * 60 * 60

const id_bytes = ascii_set_where(c => c is 'a'..='z' | 'A'..='Z' | '0'..='9' | '-' | '_')

pub type TrackId = Text where 1 <= it.size <= 64 and it.bytes.all(c => id_bytes.has(c))
pub type Energy = Int where 0 <= it <= 100
pub type Length = Int where 1 <= it <= max_seconds

pub data Track {
  title: Name,
  artists: List<Name>,
  guests: List<Name>,
  tags: List<Name>,
  energy: Energy,
  seconds: Length,
}

pub type Tracks = store.Table<Text, Track>
