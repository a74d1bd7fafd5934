// What a session is playing, and whether that may go on.
import ./access { Viewer }
import ./catalog { Track }
import ./limits
import ./session { Play, Session }
import ./state { State }

pub data Playing { number: Int, play: Play, track: Track }
pub type Answer = playing(Playing) | finished | nothing_to_play

// The track is the session's latest, as the catalog has it now, and breaks no limit.
pub spec fn is_safe(state: State, viewer: Viewer, listening: Session, playing: Playing) -> Bool {
  playing.number == listening.plays.size
    and playing.number >= 1
    and listening.plays[playing.number - 1] == playing.play
    and state.tracks.row(playing.play.track) == playing.track
    and limits.may_follow(
      state.tracks,
      access.stored_blocks(state, viewer),
      listening.plays[..playing.number - 1],
      listening.version_gap,
      playing.track,
    )
}

// The session has a play at this index, which breaks no limit as things stand.
pub spec fn keeps_limits(state: State, viewer: Viewer, listening: Session, at: Int) -> Bool {
  if not 0 <= at < listening.plays.size { return false }
  (blocked, earlier) = (access.stored_blocks(state, viewer), listening.plays[..at])
  state.tracks.row(listening.plays[at].track) is some(track)
    and limits.may_follow(state.tracks, blocked, earlier, listening.version_gap, track)
}

// The play is the session's latest, hasn't ended, and breaks no limit.
pub spec fn may_go_on(state: State, viewer: Viewer, listening: Session, number: Int) -> Bool {
  number == listening.plays.size
    and keeps_limits(state, viewer, listening, number - 1)
    and listening.plays[number - 1].outcome is none
}

// Every track that a listener is told to play comes from here. It's tested against the limits each
// time, since blocks, credits and links can all change after it was picked.
pub fn now_playing(state: State, viewer: Viewer, listening: Session) -> Playing? {
  claim if result is some(playing) { is_safe(state, viewer, listening, playing) }
  claim (result is not none) == may_go_on(state, viewer, listening, listening.plays.size)

  play = try listening.plays.last()
  if play.outcome is not none { return none }

  (number, track) = (listening.plays.size, catalog.played(state.tracks, play.track))
  (blocked, earlier) = (access.blocks_of(state, viewer), listening.plays[..number - 1])
  if not limits.allows(state.tracks, blocked, earlier, listening.version_gap, track) { return none }
  Playing { number, play, track }
}

// Returns none if the session needs a pick.
pub fn standing_answer(state: State, viewer: Viewer, listening: Session) -> Answer? {
  if listening.is_finished { return :finished }
  :playing(try now_playing(state, viewer, listening))
}
