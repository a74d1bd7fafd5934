// Compares picks with the rules on rest and on what's new in README.md and NOTES.md, which are
// written out again here.
import ./access { Viewer }
import ./catalog { Track }
import ./radio
import ./reporting
import ./samples
import ./session { Play }
import ./starting
import ./state { State }

// Track i is by artist i / 2. They're alike in every other way, and are never skipped.
const all_tracks: List<Int> = [0, 1, 2, 3, 4, 5, 6, 7]

type Which = Int where 0 <= it < 8
type Hours = Int where 0 <= it <= 3
type Quarters = Int where 0 <= it <= 5

// Before each pick, the listener may hear a track in another session, and time may pass.
type Edit = link(Which, Which) | unlink(Which) | withdraw(Which) | remove(Which) | lose_taste
data Round { elsewhere: Which?, change: Edit?, quarter_hours: Quarters }
type Rounds = List<Round> where it.size <= 12

data Model {
  rest_hours: Int,
  minute: Int = 0,
  songs: List<Int> = all_tracks,
  withdrawn: Set<Int> = Set(),
  history: Map<Int, Int> = Map(),
  tasted: Set<Int> = Set(),
  played: List<Int> = [0],
}

fn Model.versions(self, track: Int) -> List<Int> {
  all_tracks.filter(other => @songs[other] == @songs[track])
}

fn Model.rest_left(self, track: Int) -> Int {
  if @rest_hours == 0 { return 0 }
  if @versions(track).any(version => @played.has(version)) { return 1_000 }
  last_heard = @versions(track).filter_map(version => @history.get(version)).max() else return 0
  max(last_heard + 60 * @rest_hours - @minute, 0).ceil_div(60)
}

type Novelty = new_artist | new_track | heard

fn Model.novelty(self, track: Int) -> Novelty {
  heard = @played + @tasted.keys() + @history.keys()
  if heard.has(track) { return :heard }
  if (@played + @tasted.keys()).all(other => other / 2 != track / 2) { return :new_artist }
  if @versions(track).any(version => heard.has(version)) { :heard } else { :new_track }
}

// How far it misses `no_repeats`, `variety`, `rest` and `discovery`. The least is best.
fn Model.rank(self, track: Int) -> (Int, Bool, Int, Int) {
  (
    @played.count(other => other == track),
    @played.last_items(2).any(other => other / 2 == track / 2),
    @rest_left(track),
    if @played.size % 4 == 3 { Int(@novelty(track)) } else { 0 },
  )
}

// The session's version gap is 1.
fn Model.choices(self) -> List<Int> {
  too_near = @versions(@played[@played.size - 1])
  all_tracks.filter(track => not @withdrawn.has(track) and not too_near.has(track))
}

fn Model.hear(edit self, track: Int) {
  @history[track] = @minute
  @tasted.add(track)
}

fn Model.now(self) -> Moment { Moment.epoch() + 1m * @minute }

fn Model.apply(edit self, edit state: State, change: Edit, new_song: Int) {
  match change {
    :link(a, b) => {
      catalog.link(edit state.tracks, "{a}", "{b}")
      for version in @versions(b) { @songs[version] = @songs[a] }
    }
    :unlink(a) => {
      catalog.unlink(edit state.tracks, "{a}", "{new_song}")
      @songs[a] = new_song
    }
    :withdraw(a) => {
      catalog.withdraw(edit state.tracks, "{a}")
      @withdrawn.add(a)
    }
    :remove(a) => {
      state.history.remove(("ann", "{a}"))
      _ = @history.swap_remove(a)
    }

    // It's as if there had been no room for them.
    :lose_taste => {
      state.tastes.clear()
      @tasted = Set()
    }
  }
}

// Returns none if there's nothing to play.
fn pick(edit state: State, ann: Viewer, now: Moment) -> Play? {
  :save(proposal) = radio.plan_next(state, ann, "s", now, now.seconds()) else return none
  expect radio.accept(edit state, ann, "s", proposal) is some(:playing(_))
  proposal.pick
}

test "rest and what's new agree with a plain model" (
  rounds: Rounds,
  rest_hours: Hours,
  is_private: Bool,
) {
  var state = State(), model = Model { rest_hours }
  ann = samples.ann()
  for i in all_tracks {
    state.tracks.put("{i}", Track { ..samples.track("{i / 2}"), song: "{i}" })
  }

  _ = starting.start(edit state, ann, "s", "0", :minutes(600), is_private, 1, rest_hours)
  reporting.report(edit state, ann, "s", 1, :complete, model.now())
  if not is_private { model.hear(0) }

  for at, round in rounds {
    if round.elsewhere is some(track) and not model.withdrawn.has(track) {
      _ = starting.start(edit state, ann, "{at}", "{track}", :minutes(60), false, 1, 0)
      reporting.report(edit state, ann, "{at}", 1, :complete, model.now())
      model.hear(track)
    }

    if round.change is some(change) { model.apply(edit state, change, new_song: 8 + at) }
    model.minute += 15 * round.quarter_hours
    picked = pick(edit state, ann, model.now())
    expect (picked is none) == model.choices().is_empty()

    play = picked else continue
    track = play.track.to_int() else panic("the ids are numbers")
    expect model.choices().has(track)
    for other in model.choices() { expect model.rank(track) <= model.rank(other) }
    expect play.why.relaxed.has(:rest) == (model.rest_left(track) > 0)
    expect play.why.reasons.has(:new_artist) == (model.novelty(track) is :new_artist)
    expect play.why.reasons.has(:new_track) == (model.novelty(track) is :new_track)

    model.played.push(track)
    reporting.report(edit state, ann, "s", model.played.size, :complete, model.now())
    if not is_private { model.hear(track) }
  }
}
