// Reads a listener's lasting tastes and history from the store, in the form that a pick needs.
import ./access { Viewer }
import ./picker { Listener }
import ./recall { HeardAt }
import ./state { State }
import ./taste { Kind, Scores }

pub spec fn stored_listener(state: State, viewer: Viewer) -> Listener {
  Listener {
    blocked: access.stored_blocks(state, viewer),
    lasting: lasting_taste(state, viewer),
    heard_at: history_of(state, viewer),
  }
}

// The scores have this taste as it's saved, or lack it if it isn't.
spec fn has_as_saved(scores: Scores, state: State, viewer: Viewer, kind: Kind, name: Str) -> Bool {
  saved = access.stored_taste(state, viewer, kind, name) else return not scores.has(kind, name)
  scores.has(kind, name) and scores.of(kind, name) == saved.strength()
}

pub fn lasting_taste(state: State, viewer: Viewer) -> Scores {
  claim every kind: Kind {
    every name: Text { has_as_saved(result, state, viewer, kind, name) }
  }

  var scores = Scores()
  for at, kind in Kind.all {
    invariant every other: Kind {
      every name: Text {
        if Int(other) < at {
          has_as_saved(scores, state, viewer, other, name)
        } else {
          not scores.has(other, name)
        }
      }
    }

    load_tastes(state, viewer, kind, edit scores)
  }

  scores
}

fn load_tastes(state: State, viewer: Viewer, kind: Kind, edit scores: Scores) {
  proved require every name: Text { not scores.has(kind, name) }

  claim every name: Text { has_as_saved(scores, state, viewer, kind, name) }
  claim every other: Kind { other == kind or scores.agrees_on(old scores, other) }

  for row in state.tastes.all().under((viewer.id(), kind.name)) {
    invariant every other: Kind { other == kind or scores.agrees_on(old scores, other) }
    invariant every name: Text {
      if _rest.rows_left().has((viewer.id(), kind.name, name)) {
        not scores.has(kind, name)
      } else {
        has_as_saved(scores, state, viewer, kind, name)
      }
    }

    scores.set(kind, row.key().2, viewer.open(row.value()).strength())
  }
}

pub fn history_of(state: State, viewer: Viewer) -> HeardAt {
  claim every id: Text { result.get(id) == access.stored_heard_at(state, viewer, id) }

  var heard_at: HeardAt = Map()
  for row in state.history.all().under(viewer.id()) {
    invariant every id: Text {
      if _rest.rows_left().has(viewer.key(id)) {
        not heard_at.has(id)
      } else {
        heard_at.get(id) == access.stored_heard_at(state, viewer, id)
      }
    }

    heard_at[row.key().1] = viewer.open(row.value()).at
  }

  heard_at
}
