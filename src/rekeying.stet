// Moves the lasting tastes that an earlier release saved to the keys that their names have now. The
// store can't do it by `key_version`, which refuses to give two rows one key.
import server/private_rows { Private }
import server/rules
import server/saved_state { Operator }
import ./access { Viewer }
import ./state { current_key, database, State, TasteKey }

const batch_size = 2_000

// Call this before serving. If it's cut short, the next start moves the rest.
pub fn move_old_tastes(operator: Operator) {
  for listener, keys in old_keys_by_listener(database.state()) {
    for batch in keys.chunks(batch_size) {
      database.change(rules.no_caller(), (state, tx) => {
        tx.act_for(operator, listener)
        state.mark_as_move(operator)
        tx.allow_when_full()  // It adds no rows, and the server can't start without it.
        for key in batch { move_taste(edit state, access.writer_for(tx), key) }
      })
    }
  }
}

fn old_keys_by_listener(state: State) -> Map<Text, List<TasteKey>> {
  var found = Map<Text, List<TasteKey>>()
  for row in state.tastes.all() {
    key = row.key()
    if current_key(key) != key { found.get_or_insert(key.0, []).push(key) }
  }

  found
}

fn move_taste(edit state: State, viewer: Viewer, old_key: TasteKey) {
  require old_key.0 == viewer.id()

  row = state.tastes.get(old_key) else panic("nothing else changes tastes before serving")
  moved = viewer.open(row)
  state.tastes.remove(old_key)
  key = current_key(old_key)
  if state.tastes.get(key) is some(there) and not moved.outweighs(viewer.open(there)) { return }

  state.tastes.put(key, Private(viewer.id(), moved))
}
