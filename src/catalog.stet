// The tracks that curators supply.
import error
import server/store
import ./names { Name }
import ./old_formats { TrackV3 }

pub const max_tracks = 100_000
pub const max_versions = 1_000
pub const max_seconds = 6 * 60 * 60

const id_bytes = ascii_set_where(c => c is 'a'..='z' | 'A'..='Z' | '0'..='9' | '-' | '_')

pub type TrackId = Text where 1 <= it.size <= 64 and it.bytes.all(c => id_bytes.has(c))
pub type Energy = Int where 0 <= it <= 100
pub type Length = Int where 1 <= it <= max_seconds

pub data Track {
  title: Name,
  artists: List<Name>,
  guests: List<Name>,
  tags: List<Name>,
  energy: Energy,
  seconds: Length,
  song: Text,  // All the versions of one song share this, however long the chain of links.
  is_withdrawn: Bool = false,  // A track is never removed, since sessions refer to it.
}

pub Track is store.Row {
  version = 4

  // Two credits may turn out to be one name, which a reaction mustn't count for twice.
  fn upgrade(take old: TrackV3) -> Track {
    Track {
      title: Name(old.title.text),
      artists: names.distinct(names.texts(old.artists)),
      guests: names.distinct(names.texts(old.guests)),
      tags: names.distinct(names.texts(old.tags)),
      energy: old.energy,
      seconds: old.seconds,
      song: old.song,
      is_withdrawn: old.is_withdrawn,
    }
  }
}

// `part` is some of a title, an artist's name or a tag, as `names.key_of` spells it.
pub fn Track.mentions(self, part: Str) -> Bool {
  @title.key.contains(part)
    or any_contains(@artists, part)
    or any_contains(@guests, part)
    or any_contains(@tags, part)
}

fn any_contains(list: [Name], part: Str) -> Bool { list.any(name => name.key.contains(part)) }

pub data TrackIndexes { song: store.Index<Text> }

pub TrackIndexes is store.Indexes<Text, Track> {
  fn add_keys(edit self, _id: Text, track: Track) { @song.add(track.song) }
}

pub type Tracks = store.Table<Text, Track, store.InMemory, TrackIndexes>

// The track that a session refers to.
pub fn played(tracks: Tracks, id: Str) -> Track {
  tracks.get(id) else panic("State.rules lets no track be removed")
}

// A track that a listener names, as a seed or a request.
pub fn offered(tracks: Tracks, id: Str) -> Track {
  track = tracks.get(id) else fail error.not_found("There's no such track.")
  if track.is_withdrawn {
    fail error.conflict("That track was withdrawn.", code: "withdrawn")
  }

  track
}

pub spec fn are_versions(tracks: Tracks, id: Str, other_id: Str) -> Bool {
  tracks.row(id) is some(track) and tracks.row(other_id) is some(other) and track.song == other.song
}

pub fn versions(tracks: Tracks, song: Str) -> List<Text> {
  claim every id: Text { result.has(id) == (tracks.row(id)?.song == song) }

  tracks.all_with_key(it => it.song, song).keys()
}

// Adds or replaces a track, and returns whether it's new. `track.song` is only used if it is.
pub fn supply(edit tracks: Tracks, id: Str, take track: Track) -> Bool {
  require tracks.count_by(it => it.song, track.song) == 0

  claim result == ((old tracks).row(id) is none)
  claim tracks.differs_only_at(old tracks, id)
  claim tracks.row(id) is some(saved) and saved == Track { ..old track, song: saved.song }
  claim every a: Text {
    every b: Text {
      if a != b { are_versions(tracks, a, b) == are_versions(old tracks, a, b) }
    }
  }

  earlier = tracks.get(id)
  if earlier is some(replaced) { track.song = replaced.song }
  tracks.put(id, track)
  earlier is none
}

pub fn withdraw(edit tracks: Tracks, id: Str) {
  claim succeeds == ((old tracks).row(id) is not none)
  claim tracks.differs_only_at(old tracks, id)
  claim if (old tracks).row(id) is some(was) {
    tracks.row(id) == Track { ..was, is_withdrawn: true }
  }

  if not tracks.update(id, track => { track.is_withdrawn = true }) { fail error.not_found() }
}

// The track is as it was, apart from which song it's a version of.
spec fn is_only_relinked(before: Tracks, after: Tracks, id: Str) -> Bool {
  was = before.row(id) else return after.row(id) is none
  after.row(id) is some(track) and track == Track { ..was, song: track.song }
}

// Makes two tracks, and all that's linked to either of them, versions of one song.
pub fn link(edit tracks: Tracks, id: Str, other_id: Str) {
  claim succeeds == ((old tracks).row(id) is not none and (old tracks).row(other_id) is not none)
  claim every a: Text { is_only_relinked(old tracks, tracks, a) }
  claim if succeeds {
    every a: Text {
      every b: Text {
        are_versions(tracks, a, b)
          == (are_versions(old tracks, a, b)
            or (are_versions(old tracks, a, id) and are_versions(old tracks, b, other_id))
            or (are_versions(old tracks, a, other_id) and are_versions(old tracks, b, id)))
      }
    }
  }

  song = error.found(tracks.get(id)).song
  other_song = error.found(tracks.get(other_id)).song
  joining = versions(tracks, other_song)
  for done, version in joining {
    invariant every a: Text { is_only_relinked(old tracks, tracks, a) }
    invariant every a: Text {
      tracks.row(a)?.song
        == if joining[..done].has(a) { some(song) } else { (old tracks).row(a)?.song }
    }

    _ = tracks.update(version, track => { track.song = song })
  }
}

// Makes the track a song of its own. The other versions stay linked to each other.
pub fn unlink(edit tracks: Tracks, id: Str, new_song: Str) {
  require tracks.count_by(it => it.song, new_song) == 0

  claim succeeds == ((old tracks).row(id) is not none)
  claim tracks.differs_only_at(old tracks, id) and is_only_relinked(old tracks, tracks, id)
  claim every other: Text { other == id or not are_versions(tracks, id, other) }

  if not tracks.update(id, track => { track.song = new_song }) { fail error.not_found() }
}
