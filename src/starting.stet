// Starts a session from its seed.
import error
import server/private_rows { Private }
import ./access { Viewer }
import ./catalog
import ./limits
import ./session { Gap, Goal, Play, RestHours, Session }
import ./state { State }

pub fn start(
  edit state: State,
  viewer: Viewer,
  id: Str,
  seed_id: Str,
  goal: Goal,
  is_private: Bool,
  version_gap: Gap,
  rest_hours: RestHours,
) -> Session {
  claim succeeds
    == (state.tracks.row(seed_id) is some(seed)
      and limits.may_follow(
        state.tracks,
        access.stored_blocks(state, viewer),
        [],
        version_gap,
        seed,
      ))

  claim if succeeds {
    access.stored_session(state, viewer, id) == result
      and (result.goal, result.is_private, result.version_gap) == (goal, is_private, version_gap)
      and result.rest_hours == rest_hours
      and result.plays is [first]
      and first.track == seed_id
      and first.outcome is none
      and not result.is_finished
  }

  seed = catalog.offered(state.tracks, seed_id)
  if access.blocks_of(state, viewer).bars(seed) {
    fail error.conflict("That track has an artist whom you blocked.", code: "blocked")
  }

  plays: List<Play> = [Play { track: seed_id, seconds: seed.seconds }]
  started = Session { goal, is_private, version_gap, rest_hours, plays }
  state.sessions.insert(viewer.key(id), Private(viewer.id(), started))
  started
}
