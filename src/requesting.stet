// Takes a listener's request for a track, and says when it may play.
import error
import server/private_rows { Private }
import ./access { Viewer }
import ./catalog { Tracks }
import ./explanation { Explanation }
import ./limits
import ./picker
import ./session { Play, Session }
import ./state { State }

// Replaces the session's request, or with no track takes it back. Blocks and the gap between
// versions may change before its turn comes, so they're left until then.
pub fn set_request(edit state: State, viewer: Viewer, id: Str, track_id: Str?) {
  claim succeeds
    == (access.stored_session(old state, viewer, id) is some(before)
      and if track_id is some(wanted) {
        not before.is_finished
          and state.tracks.row(wanted) is some(track)
          and not track.is_withdrawn
      })

  // It changes the request and nothing else, so asking teaches nothing and cuts nothing off.
  claim if succeeds {
    access.stored_session(old state, viewer, id) is some(before)
      and access.stored_session(state, viewer, id) is some(after)
      and after.request == track_id
      and after == Session { ..before, request: after.request }
  }

  claim if fails { identical(state.sessions, old state.sessions) }
  claim state.sessions.differs_only_at(old state.sessions, viewer.key(id))
  claim identical(state.tastes, old state.tastes) and identical(state.history, old state.history)
  claim identical(state.tracks, old state.tracks) and identical(state.blocks, old state.blocks)

  var listening = access.session_of(state, viewer, id)
  if track_id is some(wanted) {
    _ = catalog.offered(state.tracks, wanted)
    if listening.is_finished {
      fail error.conflict("That session has finished.", code: "finished")
    }
  }

  listening.request = track_id
  state.sessions.put(viewer.key(id), Private(viewer.id(), listening))
}

// The session has room for another play, and its request is for this track, which breaks no limit.
pub spec fn may_grant(state: State, viewer: Viewer, listening: Session, track_id: Str) -> Bool {
  listening.request == track_id
    and listening.plays.size < 1_000
    and picker.is_allowed(state.tracks, access.stored_blocks(state, viewer), listening, track_id)
}

// The play is of the whole track, and is for no reason but that it was asked for.
pub spec fn is_as_asked(tracks: Tracks, play: Play, track_id: Str) -> Bool {
  play.track == track_id
    and tracks.row(track_id)?.seconds == play.seconds
    and play.why.reasons is [:requested]
    and play.why.relaxed.is_empty()
    and play.replays == 0
    and play.outcome is none
}

// The play for the session's request, unless it has to wait. Only the limits can make it.
pub fn requested_play(state: State, viewer: Viewer, listening: Session) -> Play? {
  claim (result is not none)
    == (listening.request is some(wanted) and may_grant(state, viewer, listening, wanted))
  claim if result is some(play) {
    listening.request is some(wanted) and is_as_asked(state.tracks, play, wanted)
  }

  if listening.is_full() { return none }

  id = try listening.request
  (track, blocked) = (catalog.played(state.tracks, id), access.blocks_of(state, viewer))
  if not limits.allows(state.tracks, blocked, listening.plays, listening.version_gap, track) {
    return none
  }

  Play { track: id, seconds: track.seconds, why: Explanation { reasons: [:requested] } }
}
