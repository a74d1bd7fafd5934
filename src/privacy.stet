// Proves that some replies tell a listener nothing about anyone else's rows. Nothing calls this
// code. A proof can't follow a walk over a table that has changed, so the history and the lists of
// sessions and tastes are left to the test of two worlds in main.tests.
import error
import server/private_rows { Private }
import ./access { Viewer }
import ./blocks { Blocks }
import ./history { Heard, HistoryKey }
import ./lasting { Leaning }
import ./listening
import ./profile { BlockList }
import ./radio { Plan }
import ./session { Session }
import ./state { State, TasteKey }
import ./views { SessionView }

pub type Question = blocks | session(id: Text) | next(id: Text, now: Moment, luck_seed: Int)

type Outcome = blocks(BlockList) | session(SessionView) | next(Plan) | refused(error.Error)

fn outcome_of(state: State, viewer: Viewer, question: Question) -> Outcome {
  reply_to(state, viewer, question) catch refusal { :refused(refusal) }
}

fn reply_to(state: State, viewer: Viewer, question: Question) -> Outcome {
  match question {
    :blocks => :blocks(profile.block_list(state, viewer))
    :session(id) => :session(listening.session_view(state, viewer, id))
    :next(id, now, luck_seed) => :next(radio.plan_next(state, viewer, id, now, luck_seed))
  }
}

// A row, or none to remove it.
pub type Secret =
  | blocks(Text, Private<Blocks>?)
  | session((Text, Text), Private<Session>?)
  | taste(TasteKey, Private<Leaning>?)
  | heard(HistoryKey, Private<Heard>?)

pub fn hides_other_listeners(
  edit state: State,
  viewer: Viewer,
  question: Question,
  secret: Secret,
) -> ProofOnly<Bool> fails nothing {
  claim result

  before = outcome_of(state, viewer, question)
  match secret {
    :blocks(listener, row) if listener != viewer.id() => if row is some(saved) {
      state.blocks.put(listener, saved)
    } else {
      state.blocks.remove(listener)
    }
    :session(key, row) if key.0 != viewer.id() => if row is some(saved) {
      state.sessions.put(key, saved)
    } else {
      state.sessions.remove(key)
    }

    // A pick walks the tastes and the history. `loading.lasting_taste` and `loading.history_of`
    // claim that they find just the viewer's.
    :taste(key, row) if key.0 != viewer.id() and question is not :next(_, _, _) => if row
        is some(saved) {
      state.tastes.put(key, saved)
    } else {
      state.tastes.remove(key)
    }
    :heard(key, row) if key.0 != viewer.id() and question is not :next(_, _, _) => if row
        is some(saved) {
      state.history.put(key, saved)
    } else {
      state.history.remove(key)
    }
    else => {}
  }

  after = outcome_of(state, viewer, question)
  proof_only(identical(before, after))
}
