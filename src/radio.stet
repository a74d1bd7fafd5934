// What happens to the stored data as a listener listens.
import server/private_rows { Private }
import ./access { Viewer }
import ./session { Report }
import ./state { State }

pub fn report(edit state: State, viewer: Viewer, id: Str, number: Int, reported: Report) {
  var listening = access.session_of(state, viewer, id)
  listening.record(number, reported)
  state.sessions.put(viewer.key(id), Private(viewer.id(), listening))
}
