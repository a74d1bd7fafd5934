// What a listener has heard as a pick begins, and how long each song still has to rest.
import ./catalog { Tracks }
import ./session { RestHours, Session }
import ./taste { Scores }

// A listener's history: when they last heard each track.
pub type HeardAt = Map<Text, Moment>

// A song that this session has played comes after all others, even if the clock was set back.
const whole_session = Int.max_value()

// What it means for a song to be resting, in README.md's words.
pub spec fn is_resting(
  tracks: Tracks,
  heard_at: HeardAt,
  listening: Session,
  now: Moment,
  id: Str,
) -> Bool {
  opaque
  listening.rest_hours > 0 and any version: Text {
    catalog.are_versions(tracks, id, version)
      and (has_played(listening, version)
        or (heard_at.get(version) is some(at) and now - at < 1h * listening.rest_hours))
  }
}

spec fn has_played(listening: Session, id: Str) -> Bool {
  any play in listening.plays { play.track == id }
}

// The track has played in this session, has a lasting taste or is in the history.
pub spec fn was_heard(lasting: Scores, heard_at: HeardAt, listening: Session, id: Str) -> Bool {
  has_played(listening, id) or lasting.has(:track, id) or heard_at.has(id)
}

// The hours of rest that this one version leaves its song, rounded up.
spec fn stated_rest(heard_at: HeardAt, listening: Session, now: Moment, id: Str) -> Int {
  if listening.rest_hours == 0 { return 0 }
  if has_played(listening, id) { return Int.max_value() }
  at = heard_at.get(id) else return 0
  hour = 3_600_000_000
  max((listening.rest_hours * hour - (now - at).micros()).ceil_div(hour), 0)
}

pub type Recall {
  heard_tracks: Set<Text>,
  heard_songs: Map<Text, Int>,  // each with its hours of rest left
}

pub spec fn Recall.knows_tracks(
  self,
  lasting: Scores,
  heard_at: HeardAt,
  listening: Session,
) -> Bool {
  opaque
  every id: Text {
    @has_track(id) == was_heard(lasting, heard_at, listening, id)
  }
}

pub spec fn Recall.knows_songs(self, tracks: Tracks) -> Bool {
  opaque
  every song: Text {
    @has_song(song) == any id: Text { @has_track(id) and tracks.row(id)?.song == song }
  }
}

// A song has as much rest left as the version that has most, which is the one that was heard last.
pub spec fn Recall.knows_rest(
  self,
  tracks: Tracks,
  heard_at: HeardAt,
  listening: Session,
  now: Moment,
) -> Bool {
  opaque
  (every id: Text {
    if tracks.row(id) is some(track) {
      stated_rest(heard_at, listening, now, id) <= @rest_left(track.song)
    }
  })
    and every song: Text {
      @rest_left(song) == 0 or any id: Text {
        tracks.row(id)?.song == song
          and stated_rest(heard_at, listening, now, id) == @rest_left(song)
      }
    }
}

// A song has rest left just if it's resting.
pub proof fn rests_if_left(
  heard: Recall,
  tracks: Tracks,
  heard_at: HeardAt,
  listening: Session,
  now: Moment,
  id: Str,
) {
  require heard.knows_rest(tracks, heard_at, listening, now)

  claim if tracks.row(id) is some(track) {
    heard.rest_left(track.song) >= 0
      and (heard.rest_left(track.song) > 0) == is_resting(tracks, heard_at, listening, now, id)
  }
}

// Songs are looked up afresh, so links count as they stand, and so do withdrawn versions.
pub fn Recall.new(
  tracks: Tracks,
  lasting: Scores,
  heard_at: HeardAt,
  listening: Session,
  now: Moment,
) -> Recall {
  claim result.knows_tracks(lasting, heard_at, listening)
  claim result.knows_songs(tracks)
  claim result.knows_rest(tracks, heard_at, listening, now)

  played = Set.of(listening.plays.map(play => play.track))
  heard_tracks = Set.of(played.keys() + lasting.keys(:track) + heard_at.keys())
  prove every id: Text { played.has(id) == has_played(listening, id) }
  prove every id: Text {
    heard_tracks.has(id) == was_heard(lasting, heard_at, listening, id)
  }

  var heard_songs = Map<Text, Int>()
  for id in heard_tracks {
    invariant every done: Text {
      if heard_tracks.has(done) and not _rest.has(done) and tracks.row(done) is some(track) {
        heard_songs.get(track.song) is some(hours)
          and stated_rest(heard_at, listening, now, done) <= hours
      }
    }

    invariant every song: Text {
      if heard_songs.get(song) is some(hours) {
        any done: Text {
          heard_tracks.has(done)
            and tracks.row(done)?.song == song
            and stated_rest(heard_at, listening, now, done) == hours
        }
      }
    }

    if tracks.get(id) is some(track) {
      hours = hours_left(listening.rest_hours, played.has(id), heard_at.get(id), now)
      prove hours == stated_rest(heard_at, listening, now, id)
      heard_songs[track.song] = max(heard_songs.get(track.song) else 0, hours)
    }
  }

  Recall { heard_tracks, heard_songs }
}

fn hours_left(rest_hours: RestHours, has_played: Bool, heard_at: Moment?, now: Moment) -> Int {
  if rest_hours == 0 { return 0 }
  if has_played { return whole_session }

  ago = now - (heard_at else return 0)
  max(rest_hours - ago.micros().floor_div((1h).micros()), 0)
}

pub fn Recall.has_track(self, id: Str) -> Bool { @heard_tracks.has(id) }

pub fn Recall.has_song(self, song: Str) -> Bool { @heard_songs.has(song) }

// In hours, rounded up. It's 0 for a song that isn't resting.
pub fn Recall.rest_left(self, song: Str) -> Int { @heard_songs.get(song) else 0 }
