import server/saved_state
import ./blocks { Blocks }
import ./names { Name }
import ./samples

fn ann() -> Viewer {
  access.writer_for(saved_state.fake_tx("ann", Moment.epoch()))
}

test "a pick isn't saved if its artist was blocked while it was being made" {
  var state = State {}, blocked = Blocks {}
  for id in ["a", "b"] { state.tracks.put(id, samples.track(id)) }
  state.sessions.put(("ann", "s"), Private("ann", samples.session_from("a")))
  report(edit state, ann(), "s", 1, :complete, Moment.epoch())
  :save(proposal) = plan_next(state, ann(), "s", Moment.epoch(), 0) else panic("there's no pick")

  blocked.add(Name("b"))
  state.blocks.put("ann", Private("ann", blocked))
  expect accept(edit state, ann(), "s", proposal) is none
  expect access.session_of(state, ann(), "s").plays.size == 1
}
