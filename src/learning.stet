// Saves what a reaction to a track teaches about a listener's lasting tastes.
import server/private_rows { Private }
import ./access { Viewer }
import ./catalog { Tracks }
import ./lasting { Leaning }
import ./state { max_tastes, State, TasteKey }
import ./taste { Kind, Signal }

pub fn learn(edit state: State, viewer: Viewer, track_id: Str, signal: Signal, now: Moment) {
  claim every key: TasteKey { is_gradual(old state, state, viewer, key, now) }
  claim keeps_to_quota(old state, state, viewer)
  claim every key: TasteKey {
    state.tastes.row(key) == (old state.tastes).row(key)
      or is_about(state.tracks, viewer, track_id, key)
  }

  claim every artist: Text {
    if signal.lasting > 0 or is_first_artist(state.tracks, track_id, artist) {
      tags_still_blame_only(old state, state, viewer, artist, now)
    }
  }

  first_artist = catalog.played(state.tracks, track_id).artists[0].key
  targets = targets_of(state, viewer, track_id)
  for done, target in targets {
    invariant every other: TasteKey { is_gradual(old state, state, viewer, other, now) }
    invariant every other: TasteKey {
      state.tastes.row(other) is not none or (old state.tastes).row(other) is none
    }

    invariant count_tastes(state, viewer)
      <= count_tastes(old state, viewer) + count_new(old state, targets[..done])

    invariant every artist: Text {
      if signal.lasting > 0 or artist == first_artist {
        tags_still_blame_only(old state, state, viewer, artist, now)
      }
    }

    saved = state.tastes.get(target.key).map(row => viewer.open(row))
    var leaning = saved else Leaning { day_began: now }
    leaning.learn(target.kind, signal, first_artist, now)
    state.tastes.put(target.key, Private(viewer.id(), leaning))
  }
}

data Target { kind: Kind, key: TasteKey }

// The tastes that a reaction to this track counts for. If the new ones don't all fit, it's just
// those that the listener has.
fn targets_of(state: State, viewer: Viewer, track_id: Str) -> List<Target> {
  claim every target in result { is_about(state.tracks, viewer, track_id, target.key) }
  claim every target in result { target.key.1 == target.kind.name }
  claim count_new(state, result) == 0
    or count_tastes(state, viewer) + count_new(state, result) <= 250_000

  var targets = List<Target>()
  taste.each_feature(track_id, catalog.played(state.tracks, track_id), (kind, name) => {
    invariant every target in targets { is_about(state.tracks, viewer, track_id, target.key) }
    invariant every target in targets { target.key.1 == target.kind.name }

    targets.push(Target { kind, key: (viewer.id(), kind.name, name) })
  })

  new_count = targets.count(target => not state.tastes.has(target.key))
  fits = state.tastes.count_under(viewer.id()) + new_count <= max_tastes
  if fits { targets } else { targets.filter(target => state.tastes.has(target.key)) }
}

// The key is the viewer's, and is for this track or one of its artists or tags, but not a guest.
pub spec fn is_about(tracks: Tracks, viewer: Viewer, track_id: Str, key: TasteKey) -> Bool {
  (listener, kind, name) = key
  track = tracks.row(track_id) else return false
  listener == viewer.id()
    and ((kind == "track" and name == track_id)
      or (kind == "artist" and any artist in track.artists { artist.key == name })
      or (kind == "tag" and any tag in track.tags { tag.key == name }))
}

pub spec fn is_gradual(
  before: State,
  after: State,
  viewer: Viewer,
  key: TasteKey,
  now: Moment,
) -> Bool {
  (was, saved) = (before.tastes.row(key), after.tastes.row(key))
  saved == was
    or access.leaning_in(viewer, saved, now).may_follow(access.leaning_in(viewer, was, now), now)
}

pub spec fn is_first_artist(tracks: Tracks, track_id: Str, artist: Str) -> Bool {
  tracks.row(track_id) is some(track) and track.artists.first()?.key == artist
}

// Each tag that blamed this artist at most still does, so it's no dislike.
pub spec fn tags_still_blame_only(
  before: State,
  after: State,
  viewer: Viewer,
  artist: Str,
  now: Moment,
) -> Bool {
  every key: TasteKey {
    if key.1 == "tag"
        and access.leaning_in(viewer, before.tastes.row(key), now).blames_only(artist) {
      access.leaning_in(viewer, after.tastes.row(key), now).blames_only(artist)
    }
  }
}

pub spec fn keeps_to_quota(before: State, after: State, viewer: Viewer) -> Bool {
  count_tastes(after, viewer) <= max(count_tastes(before, viewer), 250_000)
}

spec fn count_tastes(state: State, viewer: Viewer) -> Int {
  state.tastes.count_in(:under(viewer.id()))
}

spec fn count_new(state: State, targets: [Target]) -> Int {
  targets.count(target => state.tastes.row(target.key) is none)
}
