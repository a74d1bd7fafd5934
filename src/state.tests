// These tests break each rule in `State.rules` on purpose. The routes never do, so nothing else
// would notice if a rule were weakened or removed.
import ./catalog { Track }
import ./history { Heard }
import ./names { Name }
import ./samples
import ./session { Play }

fn sample_state() -> State {
  var state = State {}
  state.tracks.put("a", samples.track("Ada"))
  state.blocks.put("ann", Private("ann", Blocks {}))
  add_session(edit state, "ann", "open")
  add_session(edit state, "ann", "secret", is_private: true)
  add_taste(edit state, "ann", "folk")
  add_heard(edit state, "ann", "a")
  state
}

fn add_session(edit state: State, owner: Str, id: Str, is_private: Bool = false) {
  state.sessions.put((owner, id), Private(owner, samples.session_from("a", is_private)))
}

fn add_taste(edit state: State, owner: Str, tag: Str) {
  state.tastes.put((owner, "tag", tag), Private(owner, Leaning { day_began: Moment.epoch() }))
}

fn add_heard(edit state: State, owner: Str, track: Str, at: Moment = Moment.epoch()) {
  state.history.put((owner, track), Private(owner, Heard { at }))
}

// Returns whether the rules let this member make this edit.
fn is_allowed(
  user_id: Str,
  role: Int,
  before: State = sample_state(),
  now: Moment = Moment.epoch(),
  make_edit: fn(edit State),
) -> Bool {
  var after = copy before, tx = saved_state.fake_tx(user_id, now, role)
  make_edit(edit after)
  saved_state.run_rules(before, after, edit tx)
  tx.broken_rule is none
}

test "only a curator changes the catalog" {
  expect is_allowed("cy", 1, state => state.tracks.put("a", samples.track("Bix")))
  expect not is_allowed("ann", 0, state => state.tracks.put("a", samples.track("Bix")))
}

test "a track is never removed" {
  expect not is_allowed("cy", 1, state => state.tracks.remove("a"))
}

test "the catalog holds at most 100,000 tracks" {
  count = each(100_000, 100_001)
  allowed = is_allowed("cy", 1, state => {
    for i in 1..count { state.tracks.put("{i}", samples.track("{i}")) }
  })

  expect allowed == (count == 100_000)
}

test "a song has at most 1,000 versions" {
  (track, count) = (samples.track("Bix"), each(1_000, 1_001))
  allowed = is_allowed("cy", 1, state => for i in 0..count { state.tracks.put("{i}", track) })
  expect allowed == (count == 1_000)
}

test "a listener changes only their own rows" {
  expect is_allowed("ann", 0, state => state.blocks.remove("ann"))
  expect not is_allowed("bo", 2, state => state.blocks.remove("ann"))
  expect not is_allowed("bo", 0, state => state.blocks.put("bo", Private("ann", Blocks {})))
  expect is_allowed("bo", 0, state => add_session(edit state, "bo", "new"))
  expect not is_allowed("bo", 0, state => add_session(edit state, "ann", "new"))
  expect not is_allowed("bo", 0, state => state.sessions.remove(("ann", "open")))
  expect is_allowed("ann", 0, state => state.tastes.remove(("ann", "tag", "folk")))
  expect not is_allowed("bo", 0, state => state.tastes.remove(("ann", "tag", "folk")))
  expect is_allowed("ann", 0, state => state.history.remove(("ann", "a")))
  expect not is_allowed("bo", 2, state => state.history.remove(("ann", "a")))
}

// Edits Ann's session that isn't private.
fn edit_session(edit state: State, make_edit: fn(edit Session)) {
  var listening = access.session_of(state, samples.ann(), "open")
  make_edit(edit listening)
  state.sessions.put(("ann", "open"), Private("ann", listening))
}

test "a session keeps its settings and its plays" {
  mistake = each("none", "gap", "rest", "goal", "dropped", "swapped", "reopened", "unfinished")
  var before = sample_state()
  edit_session(edit before, listening => {
    listening.plays = [
      Play { track: "a", seconds: 9, outcome: :completed },
      Play { track: "a", seconds: 9 },
    ]
    listening.is_finished = true
  })

  allowed = is_allowed("ann", 0, before, state => {
    edit_session(edit state, listening => {
      listening.interrupt()
      if mistake == "gap" { listening.version_gap = 1 }
      if mistake == "rest" { listening.rest_hours = 1 }
      if mistake == "goal" { listening.goal = :minutes(5) }
      if mistake == "dropped" { listening.plays.truncate(1) }
      if mistake == "swapped" { listening.plays[1].track = "b" }
      if mistake == "reopened" { listening.plays[0].outcome = none }
      if mistake == "unfinished" { listening.is_finished = false }
    })
  })

  expect allowed == (mistake == "none")
}

test "a seed, a new play or a replay breaks no limit" {
  (action, obstacle) = (each("start", "add", "replay"), each("none", "block", "withdrawal", "link"))
  allowed = is_allowed("ann", 1, state => {
    id = if action == "add" { "b" } else { "a" }
    var track = Track { ..samples.track(id), guests: [Name("Foe")] }, blocked = Blocks {}
    if obstacle == "block" { blocked.add(Name("Foe")) }
    if obstacle == "withdrawal" { track.is_withdrawn = true }
    if obstacle == "link" { track.song = samples.track("Ada").song }
    state.tracks.put(id, track)
    state.blocks.put("ann", Private("ann", blocked))

    if action == "start" { add_session(edit state, "ann", "new") }
    edit_session(edit state, listening => {
      if action == "add" {
        listening.record(1, :complete)
        listening.plays.push(Play { track: id, seconds: 200 })
      }

      if action == "replay" { listening.record(1, :replay) }
    })
  })

  expect allowed == (obstacle == "none" or (obstacle == "link" and action != "add"))
}

test "a track is only cut off if it breaks a limit" {
  (cut, is_blocked) = (each("interrupt", "add", "finish"), each(false, true))
  var before = sample_state(), blocked = Blocks {}
  if is_blocked { blocked.add(Name("Ada")) }
  before.blocks.put("ann", Private("ann", blocked))
  before.tracks.put("b", samples.track("Bix"))

  allowed = is_allowed("ann", 0, before, state => {
    edit_session(edit state, listening => {
      if cut == "interrupt" { listening.interrupt() }
      if cut == "add" { listening.plays.push(Play { track: "b", seconds: 200 }) }
      if cut == "finish" { listening.is_finished = true }
    })
  })

  expect allowed == is_blocked
}

test "a request stays until it plays or the session finishes" {
  event = each("nothing", "replay", "pick", "its play", "finish")
  left = each(none, some("b"), some("c"))
  var before = sample_state()
  for id in ["b", "c"] { before.tracks.put(id, samples.track(id)) }
  edit_session(edit before, listening => {
    listening.request = "b"
    if event != "replay" { listening.record(1, :complete) }
  })

  allowed = is_allowed("ann", 0, before, state => {
    edit_session(edit state, listening => {
      if event == "replay" { listening.record(1, :replay) }
      if event == "pick" { listening.plays.push(Play { track: "c", seconds: 200 }) }
      if event == "its play" { listening.plays.push(Play { track: "b", seconds: 200 }) }
      if event == "finish" { listening.is_finished = true }
      listening.request = left
    })
  })

  expect allowed == match event {
    "replay" | "pick" => left == "b"
    "its play" => left != "c"
    "finish" => left is none
    else => true
  }
}

test "a private session stays private" {
  expect not is_allowed("ann", 0, state => add_session(edit state, "ann", "secret"))
}

test "lasting taste is only learned from a session that isn't private" {
  is_private = each(false, true)
  allowed = is_allowed("ann", 0, state => {
    add_session(edit state, "ann", "new", is_private)
    add_taste(edit state, "ann", "jazz")
  })

  expect allowed == not is_private
  expect not is_allowed("ann", 0, state => add_taste(edit state, "ann", "jazz"))
}

test "a private session can't remove a taste either" {
  is_private = each(false, true)
  allowed = is_allowed("ann", 0, state => {
    add_session(edit state, "ann", "new", is_private)
    state.tastes.remove(("ann", "tag", "folk"))
  })

  expect allowed == not is_private
}

test "only a session that isn't private changes the history" {
  (is_private, change) = (each(false, true), each("add", "renew", "remove"))
  allowed = is_allowed("ann", 0, state => {
    add_session(edit state, "ann", "new", is_private)
    if change == "add" { add_heard(edit state, "ann", "b") }
    if change == "renew" { add_heard(edit state, "ann", "a", Moment.epoch() + 1s) }
    if change == "remove" { state.history.remove(("ann", "a")) }
  })

  expect allowed == not is_private
  expect not is_allowed("ann", 0, state => add_heard(edit state, "ann", "b"))
}

test "a taste can only move, unchanged, to its name's current key, in a change marked as a move" {
  (name, strength, keeps_old, has_private) =
    (each("r'n'b", "jazz"), each(0, -3), each(false, true), each(false, true))
  is_marked = each(false, true)
  var before = sample_state()
  add_taste(edit before, "ann", "r’n’b")

  allowed = is_allowed("ann", 0, before, state => {
    if is_marked { state.taste_moves += 1 }
    if not keeps_old { state.tastes.remove(("ann", "tag", "r’n’b")) }
    if has_private { add_session(edit state, "ann", "new", is_private: true) }
    moved = Leaning { settled: strength, day_began: Moment.epoch() }
    state.tastes.put(("ann", "tag", name), Private("ann", moved))
  })

  is_move = name == "r'n'b" and strength == 0 and not keeps_old and not has_private
  expect allowed == (is_move and is_marked)
}

test "a move loses no taste, and touches nothing but tastes" {
  mistake = each("none", "taste", "block", "session", "track", "history")
  allowed = is_allowed("ann", 1, state => {
    state.taste_moves += 1
    if mistake == "taste" { state.tastes.remove(("ann", "tag", "folk")) }
    if mistake == "block" { state.blocks.remove("ann") }
    if mistake == "session" { add_session(edit state, "ann", "new") }
    if mistake == "history" { add_heard(edit state, "ann", "b") }
    if mistake == "track" { state.tracks.put("b", samples.track("Bix")) }
  })

  expect allowed == (mistake == "none")
}

test "a listener keeps at most 5,000 sessions" {
  count = each(5_000, 5_001)
  allowed = is_allowed("bo", 0, state => for i in 0..count { add_session(edit state, "bo", "{i}") })
  expect allowed == (count == 5_000)
}

test "a listener keeps at most 250,000 tastes" {
  count = each(250_000, 250_001)
  allowed = is_allowed("bo", 0, state => {
    add_session(edit state, "bo", "new")
    for i in 0..count { add_taste(edit state, "bo", "{i}") }
  })

  expect allowed == (count == 250_000)
}

test "a removed member's rows are deleted, and nobody else's are" {
  leaver = each("ann", "bo")
  var state = sample_state(), tx = saved_state.fake_tx(leaver, Moment.epoch())
  expect not state.remove_member(edit tx, leaver)
  left = if leaver == "ann" { 0 } else { 1 }
  expect state.blocks.size() == left
  expect state.sessions.count_under("ann") == 2 * left
  expect state.tastes.count_under("ann") == left
  expect state.history.count_under("ann") == left
  expect state.tracks.size() == 1
}

test "a removed member's rows are all deleted, however many batches they take" {
  (sessions, tastes, heard) = (each(0, 2_000, 4_001), each(0, 2_000, 4_001), each(0, 2_000, 4_001))
  var state = sample_state(), tx = saved_state.fake_tx("bo", Moment.epoch())
  for i in 0..sessions { add_session(edit state, "bo", "{i}") }
  for i in 0..tastes { add_taste(edit state, "bo", "{i}") }
  for i in 0..heard { add_heard(edit state, "bo", "{i}") }
  while state.remove_member(edit tx, "bo") {}
  expect state.sessions.size() == 2 and state.tastes.size() == 1 and state.history.size() == 1
}

test "no change takes a taste further than a step in a day, or to a dislike too soon" {
  (began, now) = (Moment.epoch(), Moment.epoch() + 40h)
  falling = Leaning { settled: -1, day_began: began + 20h, day_total: -2, decline_began: began }
  disliked = Leaning { ..falling, settled: -2, day_began: now }
  (was, saved, is_fair) = each(
    (falling, disliked, true),
    (Leaning { ..falling, decline_began: began + 1h }, disliked, false),
    (Leaning { ..falling, day_began: began + 21h }, disliked, false),
    (falling, Leaning { ..disliked, settled: -3 }, false),
    (
      Leaning { day_began: now },
      Leaning { day_began: now, day_total: -2, decline_began: now },
      true,
    ),
    (Leaning { day_began: now }, Leaning { day_began: now, day_total: -2 }, false),
  )

  var before = sample_state()
  before.tastes.put(("ann", "tag", "folk"), Private("ann", was))
  allowed = is_allowed("ann", 0, before, now, state => {
    add_session(edit state, "ann", "new")
    state.tastes.put(("ann", "tag", "folk"), Private("ann", saved))
  })

  expect allowed == is_fair
}

test "a new taste can't start as a dislike" {
  expect not is_allowed("ann", 0, state => {
    add_session(edit state, "ann", "new")
    disliked = Leaning { settled: -3, day_began: Moment.epoch() }
    state.tastes.put(("ann", "tag", "jazz"), Private("ann", disliked))
  })
}
