import server/saved_state
import ./history { Heard }
import ./lasting { Leaning }

test "forgetting takes all that was asked for, however many batches each table needs" {
  (tastes, heard) = (each(0, 2_000, 4_001), each(0, 2_000, 2_001, 4_001))
  (what, now) = (each(Forgetting.all), Moment.epoch())
  var state = State()
  for owner in ["ann", "bo"] {
    for i in 0..tastes {
      state.tastes.put((owner, "track", "{i}"), Private(owner, Leaning { day_began: now }))
    }

    for i in 0..heard {
      state.history.put((owner, "{i}"), Private(owner, Heard { at: now }))
    }
  }

  tx = saved_state.fake_tx("ann", now)
  while has_several_batches(state, tx, what) { forget_batch(edit state, tx, what) }
  forget_batch(edit state, tx, what)
  expect state.history.count_under("ann") == 0
  expect state.tastes.count_under("ann") == if what is :history { tastes } else { 0 }
  expect state.history.count_under("bo") == heard and state.tastes.count_under("bo") == tastes
}
