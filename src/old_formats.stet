// Tracks and blocks as earlier releases saved them.
//
// Every version has the same fields. What changed is `names.key_of`, and so the keys of the names:
// - Version 1 tells apart look-alike marks and spaces, the Turkish forms of i, and invisible
//   characters.
// - Version 2 tells apart the Turkish forms of i, and most invisible characters.
// - Version 3 tells apart most invisible characters.
//
// The upgrades here only pass a row along, since those of `Track` and `Blocks` make every key
// afresh from the name as it was typed.
import server/store
import ./catalog { Energy, Length }
import ./names { Name }

pub data TrackV1 {
  title: Name,
  artists: List<Name>,
  guests: List<Name>,
  tags: List<Name>,
  energy: Energy,
  seconds: Length,
  song: Text,
  is_withdrawn: Bool = false,
}

pub data TrackV2 {
  title: Name,
  artists: List<Name>,
  guests: List<Name>,
  tags: List<Name>,
  energy: Energy,
  seconds: Length,
  song: Text,
  is_withdrawn: Bool = false,
}

pub TrackV2 is store.Row {
  version = 2

  fn upgrade(take old: TrackV1) -> TrackV2 {
    TrackV1 { title, artists, guests, tags, energy, seconds, song, is_withdrawn } = take old
    TrackV2 { title, artists, guests, tags, energy, seconds, song, is_withdrawn }
  }
}

pub data TrackV3 {
  title: Name,
  artists: List<Name>,
  guests: List<Name>,
  tags: List<Name>,
  energy: Energy,
  seconds: Length,
  song: Text,
  is_withdrawn: Bool = false,
}

pub TrackV3 is store.Row {
  version = 3

  fn upgrade(take old: TrackV2) -> TrackV3 {
    TrackV2 { title, artists, guests, tags, energy, seconds, song, is_withdrawn } = take old
    TrackV3 { title, artists, guests, tags, energy, seconds, song, is_withdrawn }
  }
}

pub data BlocksV1 { artists: Map<Text, Text> = Map() }

pub data BlocksV2 { artists: Map<Text, Text> = Map() }

pub BlocksV2 is store.Row {
  version = 2

  fn upgrade(take saved: BlocksV1) -> BlocksV2 {
    claim identical(result.artists, (old saved).artists)

    BlocksV2 { artists: saved.artists }
  }
}

pub data BlocksV3 { artists: Map<Text, Text> = Map() }

pub BlocksV3 is store.Row {
  version = 3

  fn upgrade(take saved: BlocksV2) -> BlocksV3 {
    claim identical(result.artists, (old saved).artists)

    BlocksV3 { artists: saved.artists }
  }
}
