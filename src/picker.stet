// Chooses the track that should follow a session's plays.
import ./blocks { Blocks }
import ./catalog { Tracks }
import ./limits { Limits }
import ./session { Play, Session }

// `stuck` means that there's time left, but the limits allow no track at all.
pub type Decision = play(Play) | finish | stuck

pub fn decide(tracks: Tracks, blocked: Blocks, listening: Session, now: Moment) -> Decision {
  if listening.seconds_left(now) <= 0 or listening.is_full() { return :finish }

  allowed = Limits(tracks, blocked, listening.plays, listening.version_gap)
  for row in tracks.all() {
    track = row.value()
    if allowed.allow(track) {
      return :play(Play { track: row.key(), seconds: track.seconds })
    }
  }

  :stuck
}
