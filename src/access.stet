// Who may do what. A listener's rows are `Private`, and are only read through a Viewer.
import error
import server/http
import server/private_rows { Private, Reader }
import server/saved_state { Tx }
import ./blocks { Blocks }
import ./lasting { Leaning }
import ./session { Session }
import ./state { State }
import ./taste { Kind }

// Everyone who joins is a listener. A higher role includes the lower ones.
pub const listener_role = 0
pub const curator_role = 1
pub const admin_role = 2

// The listener who is asking.
pub check Viewer { reader: Reader }

pub fn viewer_for(caller: http.SignedIn<Text>) -> Viewer {
  claim result.reader.owner == caller.id

  Viewer { reader: private_rows.read_as(caller.id) }
}

// The listener whom a change is for, which a handler can't set.
pub fn writer_for(tx: Tx) -> Viewer {
  claim result.reader.owner == tx.user_id

  Viewer { reader: private_rows.read_as(tx.user_id) }
}

pub fn Viewer.id(self) -> Str { @reader.owner }

pub fn Viewer.key(self, id: Str) -> (Text, Text) { (@id(), id) }

// Opens a row that was found under the viewer's own key.
pub fn Viewer.open<T>(self, stored: Private<T>) -> read T {
  stored.read(@reader) else panic("State.rules keeps each row under its owner's key")
}

pub spec fn stored_blocks(state: State, viewer: Viewer) -> Blocks {
  stored = state.blocks.row(viewer.id()) else return Blocks {}
  stored.read(viewer.reader) else Blocks {}
}

pub spec fn stored_session(state: State, viewer: Viewer, id: Str) -> Session? {
  (try state.sessions.row(viewer.key(id))).read(viewer.reader)
}

pub spec fn stored_taste(state: State, viewer: Viewer, kind: Kind, name: Str) -> Leaning? {
  (try state.tastes.row((viewer.id(), kind.name, name))).read(viewer.reader)
}

pub spec fn stored_heard_at(state: State, viewer: Viewer, track_id: Str) -> Moment? {
  (try state.history.row(viewer.key(track_id))).read(viewer.reader)?.at
}

pub fn blocks_of(state: State, viewer: Viewer) -> Blocks {
  claim identical(result, stored_blocks(state, viewer))

  viewer.open(state.blocks.get(viewer.id()) else return Blocks {})
}

// Someone else's session gets 404, as if it didn't exist.
pub fn session_of(state: State, viewer: Viewer, id: Str) -> Session {
  viewer.open(error.found(state.sessions.get(viewer.key(id))))
}

pub fn session_in(viewer: Viewer, row: Private<Session>?) -> read Session? {
  (try row).read(viewer.reader)
}

pub fn is_private(viewer: Viewer, row: Private<Session>?) -> Bool {
  row is some(stored) and stored.read(viewer.reader) is some(found) and found.is_private
}

// With no row of the viewer's, it's a taste that starts now.
pub fn leaning_in(viewer: Viewer, row: Private<Leaning>?, now: Moment) -> Leaning {
  if row is some(stored) and stored.read(viewer.reader) is some(found) { return found }
  Leaning { day_began: now }
}
