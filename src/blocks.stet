// The artists that one listener never wants to hear.
import error
import server/store
import ./catalog { Track }
import ./names { Name }

pub const max_blocks = 2_000

// From each name's key to the name as the listener typed it.
pub data Blocks { artists: Map<Text, Text> = Map() }

pub Blocks is store.Row {
  version = 4

  fn upgrade(take saved: BlocksV3) -> Blocks {
    claim every _, typed in (old saved).artists { result.artists.has(names.key_of(typed)) }

    Blocks { artists: Map.of(saved.artists.values(), typed => (names.key_of(typed), typed)) }
  }
}

// Its keys keep most invisible characters.
pub data BlocksV3 { artists: Map<Text, Text> = Map() }

pub BlocksV3 is store.Row {
  version = 3

  // The last upgrade makes every key afresh.
  fn upgrade(take saved: BlocksV2) -> BlocksV3 {
    claim identical(result.artists, (old saved).artists)

    BlocksV3 { artists: saved.artists }
  }
}

// Its keys also tell apart the Turkish forms of i.
pub data BlocksV2 { artists: Map<Text, Text> = Map() }

pub BlocksV2 is store.Row {
  version = 2

  fn upgrade(take saved: BlocksV1) -> BlocksV2 {
    claim identical(result.artists, (old saved).artists)

    BlocksV2 { artists: saved.artists }
  }
}

// Its keys also tell apart look-alike marks and spaces.
pub data BlocksV1 { artists: Map<Text, Text> = Map() }

pub fn Blocks.add(edit self, artist: Name) {
  claim succeeds == ((old @artists).size < 2_000 or (old @artists).has(artist.key))
  claim if succeeds { @artists.has(artist.key) }
  claim every key: Text {
    if (old @artists).has(key) { @artists.has(key) }
  }

  claim every key: Text {
    key == artist.key or @artists.get(key) == (old @artists).get(key)
  }

  if @artists.size >= max_blocks and not @artists.has(artist.key) {
    fail error.conflict("You have blocked too many artists.", code: "too_many_blocks")
  }

  @artists[artist.key] = artist.text
}

pub fn Blocks.bars(self, track: Track) -> Bool {
  claim result == any artist in track.artists + track.guests { @artists.has(artist.key) }

  track.artists.any(artist => @artists.has(artist.key))
    or track.guests.any(guest => @artists.has(guest.key))
}
