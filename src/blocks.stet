// The artists that one listener never wants to hear.
import error
import server/store
import ./catalog { Track }
import ./names { Name }
import ./old_formats { BlocksV3 }

pub const max_blocks = 2_000

// From each name's key to the name as the listener typed it.
pub data Blocks { artists: Map<Text, Text> = Map() }

pub Blocks is store.Row {
  version = 4

  fn upgrade(take saved: BlocksV3) -> Blocks {
    claim every _, typed in (old saved).artists { result.artists.has(names.key_of(typed)) }

    Blocks { artists: Map.of(saved.artists.values(), typed => (names.key_of(typed), typed)) }
  }
}

pub fn Blocks.add(edit self, artist: Name) {
  claim succeeds == ((old @artists).size < 2_000 or (old @artists).has(artist.key))
  claim if succeeds { @artists.has(artist.key) }
  claim every key: Text {
    if (old @artists).has(key) { @artists.has(key) }
  }

  claim every key: Text {
    key == artist.key or @artists.get(key) == (old @artists).get(key)
  }

  if @artists.size >= max_blocks and not @artists.has(artist.key) {
    fail error.conflict("You have blocked too many artists.", code: "too_many_blocks")
  }

  @artists[artist.key] = artist.text
}

pub fn Blocks.bars(self, track: Track) -> Bool {
  claim result == any artist in track.artists + track.guests { @artists.has(artist.key) }

  track.artists.any(artist => @artists.has(artist.key))
    or track.guests.any(guest => @artists.has(guest.key))
}
