import random
import ./blocks { Blocks }
import ./catalog { Track }
import ./names { Name }
import ./playback { Playing }
import ./reporting
import ./samples { ann }
import ./session { Report, RestHours }
import ./starting

test "a pick isn't saved if its artist was blocked while it was being made" {
  var state = State(), blocked = Blocks {}
  for id in ["a", "b"] { state.tracks.put(id, samples.track(id)) }
  state.sessions.put(("ann", "s"), Private("ann", samples.session_from("a")))
  reporting.report(edit state, ann(), "s", 1, :complete, Moment.epoch())
  :save(proposal) = plan_next(state, ann(), "s", Moment.epoch(), 0) else panic("there's no pick")

  blocked.add(Name("b"))
  state.blocks.put("ann", Private("ann", blocked))
  expect accept(edit state, ann(), "s", proposal) is none
  expect access.session_of(state, ann(), "s").plays.size == 1
}

test "a slow pick doesn't cut off a track that was unblocked while it was being made" {
  var state = State(), blocked = Blocks {}
  state.tracks.put("a", samples.track("a"))

  // The plan is to play the short track, or to finish rather than play the long one.
  state.tracks.put("b", samples.track("b", seconds: each(200, 20_000)))
  state.sessions.put(("ann", "s"), Private("ann", samples.session_from("a")))
  blocked.add(Name("a"))
  state.blocks.put("ann", Private("ann", blocked))
  :save(proposal) = plan_next(state, ann(), "s", Moment.epoch(), 0) else panic("there's no plan")

  state.blocks.remove("ann")
  expect next(edit state, "s", Moment.epoch()) is :playing(Playing { number: 1, .. })
  _ = accept(edit state, ann(), "s", proposal)
  expect access.session_of(state, ann(), "s") == samples.session_from("a")
}

test "a request is judged as a pick is saved, whatever it was when the pick began" {
  (change, minutes) = (each("ask", "take back", "block", "unblock"), each(60, 1))
  var state = State(), blocked = Blocks {}
  blocked.add(Name("b"))
  state.tracks.put("seed", samples.track("seed"))
  state.tracks.put("a", samples.track("a"))
  state.tracks.put("b", samples.track("b", energy: 100))
  _ = starting.start(edit state, ann(), "s", "seed", :minutes(minutes), false, 5, 48)
  reporting.report(edit state, ann(), "s", 1, :complete, Moment.epoch())
  if change != "ask" { requesting.set_request(edit state, ann(), "s", "b") }
  if change == "unblock" { state.blocks.put("ann", Private("ann", blocked)) }
  :save(proposal) = plan_next(state, ann(), "s", Moment.epoch(), 0) else panic("there's no plan")

  if change == "ask" { requesting.set_request(edit state, ann(), "s", "b") }
  if change == "take back" { requesting.set_request(edit state, ann(), "s", none) }
  if change == "block" { state.blocks.put("ann", Private("ann", blocked)) }
  if change == "unblock" { state.blocks.remove("ann") }
  answer = accept(edit state, ann(), "s", proposal)
  if change is "ask" | "unblock" {
    expect answer is some(:playing(playing)) and playing.play.track == "b"
  } else if minutes == 60 {
    expect answer is some(:playing(playing)) and playing.play.track == "a"
  } else {
    expect answer is some(:finished)
  }

  is_kept = access.session_of(state, ann(), "s").request is not none
  expect is_kept == (change == "block" and minutes == 60)
}

fn next(edit state: State, id: Str, now: Moment) -> Answer {
  match plan_next(state, ann(), id, now, now.seconds()) {
    :answer(answer) => answer
    :save(proposal) => accept(edit state, ann(), id, proposal) else panic("nothing else changed")
  }
}

// There are few tracks and artists, so that the steps keep running into each other.
type Few = Int where 0 <= it < 6
type Edit = block(Few) | unblock_all | link(Few, Few) | add_guest(track: Few, guest: Few)
type Asking = ask_for(Few) | take_back

// The test's own account of six tracks. Track i is by artist i.
data Model { blocked: Set<Int>, guests: List<Int>, songs: List<Int>, request: Int? = none }

fn Model.apply(edit self, edit state: State, change: Edit) {
  match change {
    :block(artist) => _ = @blocked.add(artist)
    :unblock_all => @blocked = Set()
    :link(a, b) => {
      catalog.link(edit state.tracks, "{a}", "{b}")
      (kept, merged) = (@songs[a], @songs[b])
      @songs = @songs.map(song => if song == merged { kept } else { song })
    }
    :add_guest(i, guest) => {
      @guests[i] = guest
      _ = state.tracks.update("{i}", track => { track.guests = [Name("{guest}")] })
    }
  }

  var blocks = Blocks {}
  for artist in @blocked { blocks.add(Name("{artist}")) }
  state.blocks.put("ann", Private("ann", blocks))
}

fn Model.ask(edit self, edit state: State, asking: Asking) {
  @request = if asking is :ask_for(track) { track } else { none }
  id: Text? = @request.map(track => "{track}")
  requesting.set_request(edit state, ann(), "s", id)
}

// The session's version gap is 2.
fn Model.allows(self, earlier: [Int], track: Int) -> Bool {
  not @blocked.has(track)
    and not @blocked.has(@guests[track])
    and earlier.last_items(2).all(other => @songs[other] != @songs[track])
}

type Reaction = complete | skip | replay | nothing

test "whatever happens, the limits hold, and a request or else any music plays if they allow" (
  steps: List<(Edit?, Asking?, Reaction)>,
  is_private: Bool,
  rest_hours: RestHours,
) {
  var state = State(), served: List<Int> = [0]
  var model = Model { blocked: Set(), guests: [0, 1, 2, 3, 4, 5], songs: [0, 1, 2, 3, 4, 5] }
  for i in 0..6 { state.tracks.put("{i}", samples.track("{i}")) }
  endless = Session {
    ..samples.session_from("0", is_private),
    goal: :until(Moment.epoch() + 24h),
    rest_hours,
  }

  state.sessions.put(("ann", "s"), Private("ann", endless))

  var is_playing = true
  for (change, asking, reaction) in steps {
    if change is some(made) { model.apply(edit state, made) }
    if asking is some(asked) { model.ask(edit state, asked) }
    goes_on = is_playing and model.allows(served[..served.size - 1], served[served.size - 1])
    due = if not goes_on and model.request is some(wanted) and model.allows(served, wanted) {
      model.request.take()
    } else {
      none
    }

    answer = next(edit state, "s", Moment.epoch())
    expect access.session_of(state, ann(), "s").request == model.request.map(track => "{track}")
    :playing(playing) = answer else {
      for track in 0..6 { expect not model.allows(served, track) }
      continue
    }

    track = playing.play.track.to_int() else panic("the ids are numbers")
    if not goes_on {
      served.push(track)
      expect playing.play.why.reasons.has(:requested) == (due is not none)
      expect due is none or due == track
    }

    is_playing = reaction is :replay | :nothing
    expect playing.number == served.size and served.last() == track
    expect model.allows(served[..served.size - 1], track)
    reported: Report = match reaction {
      :complete => :complete
      :skip => :skip(3)
      :replay => :replay
      :nothing => continue
    }

    reporting.report(edit state, ann(), "s", playing.number, reported, Moment.epoch())
    expect (state.tastes.size() == 0) == is_private
    expect (state.history.size() == 0) == is_private
  }
}

const genres: List<Text> = ["folk", "jazz", "metal", "soul"]

// 400 tracks of two to six minutes, by 80 artists who each keep to one genre.
fn library(edit rng: random.Rng) -> State {
  var state = State()
  for i in 0..400 {
    track = samples.track("artist {i % 80}", genres[i % 4], rng.below(101), 120 + rng.below(241))
    state.tracks.put("{i}", Track { ..track, song: "{i}" })
  }

  state
}

// Plays an hour for a listener who skips one genre and hears the rest out. Returns its tracks.
fn listen_for_an_hour(edit state: State, seed: Str, skips: Str, now: Moment) -> List<Track> {
  plays: List<Play> = [Play { track: seed, seconds: catalog.played(state.tracks, seed).seconds }]
  state.sessions.put(("ann", "s"), Private("ann", Session { ..samples.session_from(seed), plays }))
  var heard = List<Track>()
  while next(edit state, "s", now) is :playing(playing) {
    reported: Report = if playing.track.tags[0].key == skips { :skip(5) } else { :complete }
    reporting.report(edit state, ann(), "s", playing.number, reported, now)
    heard.push(playing.track)
  }

  heard
}

test "an hour ends on time, moves gently, repeats nothing and leaves what's skipped" {
  var rng = random.new(each(0..40))
  var state = library(edit rng)
  heard = listen_for_an_hour(edit state, "0", skips: each("folk", "jazz"), Moment.epoch())
  listening = access.session_of(state, ann(), "s")
  expect listening.is_finished and (listening.seconds_heard() - 3_600).abs() <= 90
  for at in 1..heard.size { expect (heard[at].energy - heard[at - 1].energy).abs() <= 15 }
  expect Set.of(heard.map(track => track.song)).size == heard.size
  expect listening.plays.count(play => play.outcome is some(:skipped(_))) <= 3
}

test "a genre comes back, unless several of its artists were skipped over three days" {
  var rng = random.new(1)
  var state = library(edit rng)
  (days, same_seed) = (each(1, 3), each(false, true))
  var skipped = Set<Text>()
  for day in 0..days {
    seed = if same_seed { "0" } else { "{8 * day}" }
    for track in listen_for_an_hour(edit state, seed, skips: "folk", Moment.epoch() + 24h * day) {
      if track.tags[0].key == "folk" { skipped.add(track.artists[0].key) }
    }
  }

  expect skipped.size == if same_seed { 1 } else { days }

  // Little is left but folk, so the radio has to choose between that and repeating itself.
  for i in 0..400 {
    if i % 4 != 0 and i > 7 {
      _ = state.tracks.update("{i}", track => { track.is_withdrawn = true })
    }
  }

  heard = listen_for_an_hour(edit state, "1", skips: "", Moment.epoch() + 24h * days)
  expect heard.any(track => track.tags[0].key == "folk") == (days == 1 or same_seed)
}
