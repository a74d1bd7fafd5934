// The rules about what may play, which are never relaxed.
import ./blocks { Blocks }
import ./catalog { Track, Tracks }
import ./session { Gap, Play }

// What it means for `track` to be allowed after the plays in `earlier`.
pub spec fn may_follow(
  tracks: Tracks,
  blocked: Blocks,
  earlier: [Play],
  gap: Int,
  track: Track,
) -> Bool {
  not track.is_withdrawn
    and (every artist in track.artists + track.guests { not blocked.artists.has(artist.key) })
    and every at, play in earlier {
      if tracks.row(play.track) is some(version) and version.song == track.song {
        earlier.size - 1 - at >= gap  // the number of tracks between the two
      }
    }
}

// The same, worked out once so that a whole catalog can be tested quickly.
pub type Limits { blocked: Blocks, recent_songs: Set<Text> }

// Songs are looked up afresh, so a link that a curator adds applies to sessions under way.
pub fn Limits.new(tracks: Tracks, take blocked: Blocks, earlier: [Play], gap: Gap) -> Limits {
  claim identical(result.blocked, old blocked)
  claim every song: Text {
    result.recent_songs.has(song) == any at in max(earlier.size - gap, 0)..earlier.size {
      tracks.row(earlier[at].track)?.song == song
    }
  }

  var recent_songs = Set<Text>()
  first = max(earlier.size - gap, 0)
  for at in first..earlier.size {
    invariant every song: Text {
      recent_songs.has(song)
        == any done in first..at { tracks.row(earlier[done].track)?.song == song }
    }

    recent_songs.add(catalog.played(tracks, earlier[at].track).song)
  }

  Limits { blocked, recent_songs }
}

pub fn Limits.allow(self, track: Track) -> Bool {
  not track.is_withdrawn and not @blocked.bars(track) and not @recent_songs.has(track.song)
}

pub fn allows(tracks: Tracks, blocked: Blocks, earlier: [Play], gap: Gap, track: Track) -> Bool {
  claim result == may_follow(tracks, blocked, earlier, gap, track)

  Limits(tracks, blocked, earlier, gap).allow(track)
}
