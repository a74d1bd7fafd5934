// What happens to the stored data as a listener listens.
import server/private_rows { Private }
import ./access { Viewer }
import ./catalog
import ./lasting { Leaning }
import ./session { Report }
import ./state { State, TasteKey }
import ./taste { Signal }

pub fn report(
  edit state: State,
  viewer: Viewer,
  id: Str,
  number: Int,
  reported: Report,
  now: Moment,
) {
  claim if access.is_private(viewer, (old state).sessions.row(viewer.key(id))) {
    identical(state.tastes, old state.tastes)
  }

  var listening = access.session_of(state, viewer, id)
  known = taste.signals(listening.play(number)).size
  listening.record(number, reported)
  if not listening.is_private {
    play = listening.play(number)
    for signal in taste.signals(play)[known..] {
      learn(edit state, viewer, play.track, signal, now)
    }
  }

  state.sessions.put(viewer.key(id), Private(viewer.id(), listening))
}

fn learn(edit state: State, viewer: Viewer, track_id: Str, signal: Signal, now: Moment) {
  taste.each_feature(track_id, catalog.played(state.tracks, track_id), (kind, name) => {
    key: TasteKey = (viewer.id(), kind.name, name)
    var leaning = state.tastes.get(key).map(row => viewer.open(row)) else Leaning { day_began: now }
    leaning.learn(signal, now)
    state.tastes.put(key, Private(viewer.id(), leaning))
  })
}
