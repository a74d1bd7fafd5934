// Takes a listener's report that they completed, skipped or replayed a track.
import error
import server/private_rows { Private }
import ./access { Viewer }
import ./history { Heard }
import ./learning
import ./playback
import ./session { Report, Session }
import ./state { State, TasteKey }
import ./taste

spec fn may_report(
  state: State,
  viewer: Viewer,
  listening: Session,
  number: Int,
  reported: Report,
) -> Bool {
  if not 1 <= number <= listening.plays.size { return false }
  play = listening.plays[number - 1]
  match reported {
    :complete => play.outcome is none
    :skip(at) => play.outcome is none and at <= play.seconds
    :replay => play.replays < 10_000 and playback.may_go_on(state, viewer, listening, number)
  }
}

pub fn report(
  edit state: State,
  viewer: Viewer,
  id: Str,
  number: Int,
  reported: Report,
  now: Moment,
) {
  claim if access.stored_session(old state, viewer, id) is some(before) and before.is_private {
    identical(state.tastes, old state.tastes) and identical(state.history, old state.history)
  }

  // Any other session puts the track in the history with this time, and leaves the rest of it
  // alone.
  claim if succeeds
      and access.stored_session(old state, viewer, id) is some(before)
      and not before.is_private {
    heard = before.plays[number - 1].track
    access.stored_heard_at(state, viewer, heard) == now
      and state.history.differs_only_at(old state.history, viewer.key(heard))
  }

  claim identical(state.tracks, old state.tracks) and identical(state.blocks, old state.blocks)
  claim state.sessions.differs_only_at(old state.sessions, viewer.key(id))

  // It adds no play, and a replay only to the one that's reported on.
  claim if succeeds {
    access.stored_session(old state, viewer, id) is some(before)
      and access.stored_session(state, viewer, id) is some(after)
      and after.plays.size == before.plays.size
      and every at, play in after.plays {
        play.replays == before.plays[at].replays or playback.keeps_limits(state, viewer, after, at)
      }
  }

  // It always changes that play, and never the session's request or whether it's private.
  claim if succeeds {
    access.stored_session(old state, viewer, id) is some(before)
      and access.stored_session(state, viewer, id) is some(after)
      and after.plays[number - 1] != before.plays[number - 1]
      and (after.request, after.is_private) == (before.request, before.is_private)
  }

  claim every key: TasteKey { learning.is_gradual(old state, state, viewer, key, now) }
  claim learning.keeps_to_quota(old state, state, viewer)
  claim succeeds
    == (access.stored_session(old state, viewer, id) is some(before)
      and may_report(old state, viewer, before, number, reported))

  claim if succeeds and reported is :replay {
    access.stored_session(state, viewer, id) is some(after)
      and playback.may_go_on(state, viewer, after, number)
  }

  // A tag that I have nothing against stays short of a dislike, until I skip a second artist.
  claim if access.stored_session(old state, viewer, id) is some(before)
      and 1 <= number <= before.plays.size {
    every artist: Text {
      if reported is not :skip(_)
          or learning.is_first_artist(state.tracks, before.plays[number - 1].track, artist) {
        learning.tags_still_blame_only(old state, state, viewer, artist, now)
      }
    }
  }

  // It only teaches about the track that's reported on, and only to this listener.
  claim every key: TasteKey {
    state.tastes.row(key) == (old state.tastes).row(key)
      or (access.stored_session(old state, viewer, id) is some(before)
        and 1 <= number <= before.plays.size
        and learning.is_about(state.tracks, viewer, before.plays[number - 1].track, key))
  }

  var listening = access.session_of(state, viewer, id)
  known = taste.signals(listening.play(number)).size
  listening.record(number, reported)
  if reported is :replay and playback.now_playing(state, viewer, listening)?.number != number {
    fail error.conflict("That track may no longer play.", code: "not_playable")
  }

  if not listening.is_private {
    play = listening.play(number)
    for signal in taste.signals(play)[known..] {
      invariant every key: TasteKey { learning.is_gradual(old state, state, viewer, key, now) }
      invariant every key: TasteKey {
        state.tastes.row(key) == (old state.tastes).row(key)
          or learning.is_about(state.tracks, viewer, play.track, key)
      }

      invariant learning.keeps_to_quota(old state, state, viewer)
      invariant every artist: Text {
        if reported is not :skip(_) or learning.is_first_artist(state.tracks, play.track, artist) {
          learning.tags_still_blame_only(old state, state, viewer, artist, now)
        }
      }

      learning.learn(edit state, viewer, play.track, signal, now)
    }

    state.history.put(viewer.key(play.track), Private(viewer.id(), Heard { at: now }))
  }

  state.sessions.put(viewer.key(id), Private(viewer.id(), listening))
}
