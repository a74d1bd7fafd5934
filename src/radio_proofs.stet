// Proves that `next` plays when it should. Nothing calls this code.
import ./access { Viewer }
import ./loading
import ./picker
import ./playback { Answer }
import ./radio
import ./requesting
import ./state { State }

// Does what the route `next` does, when no other change comes in between.
fn next_undisturbed(
  edit state: State,
  viewer: Viewer,
  id: Str,
  now: Moment,
  luck_seed: Int,
) -> Answer? {
  match radio.plan_next(state, viewer, id, now, luck_seed) {
    :answer(known) => some(known)
    :save(proposal) => radio.accept(edit state, viewer, id, proposal)
  }
}

// While there's time left, `next` plays something if any track beats stopping.
pub fn plays_whenever_it_can(
  edit state: State,
  viewer: Viewer,
  id: Str,
  now: Moment,
  luck_seed: Int,
  track_id: Str,
) -> ProofOnly<Bool> {
  claim if access.stored_session(old state, viewer, id) is some(listening)
      and not listening.is_finished
      and listening.plays.size < 1_000
      and listening.seconds_left(now) > 90
      and picker.beats_stopping(
        old state.tracks,
        loading.stored_listener(old state, viewer),
        listening,
        listening.seconds_left(now),
        track_id,
      ) {
    succeeds and result
  }

  answer = next_undisturbed(edit state, viewer, id, now, luck_seed)
  proof_only(answer is some(:playing(_)))
}

// Whatever the time left, the tastes and the history, `next` gives a request that may play, once
// the last track has ended.
pub fn plays_request_at_first_chance(
  edit state: State,
  viewer: Viewer,
  id: Str,
  now: Moment,
  luck_seed: Int,
  track_id: Str,
) -> ProofOnly<Bool> {
  claim if access.stored_session(old state, viewer, id) is some(listening)
      and not listening.is_finished
      and not playback.may_go_on(old state, viewer, listening, listening.plays.size)
      and requesting.may_grant(old state, viewer, listening, track_id) {
    succeeds and result
  }

  answer = next_undisturbed(edit state, viewer, id, now, luck_seed)
  proof_only(
    answer is some(:playing(playing))
      and requesting.is_as_asked(state.tracks, playing.play, track_id)
  )
}
