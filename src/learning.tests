// Compares what reactions teach with README.md's table, which is written out again here.
import server/private_rows { Private }
import server/saved_state
import ./access
import ./catalog { Length, Track }
import ./lasting { Leaning }
import ./names { Name }
import ./reporting
import ./samples
import ./session { Play, Report }
import ./starting
import ./state { State }
import ./taste

table Reaction | mood: Int | evidence: Int | seconds_heard: Int {
  early_skip   | -4        | -2            | 29
  late_skip    | -1        | -1            | 30
  heard_out    | 2         | 2             | 185
  completed    | 2         | 2             | 200
  replay       | 4         | 4             | 200
}

// The tracks "0" to "2". They overlap, and "ada" is an artist, a tag and a guest.
const artists: List<List<Text>> = [["ada"], ["ada", "bix"], ["cy"]]
const tags: List<List<Text>> = [["folk"], ["jazz"], ["folk", "ada"]]

type Ending = Reaction where it is not :replay
type Which = Int where 0 <= it < 3

data Listen { track: Which, replays: Which, ending: Ending, is_next_day: Bool }
type Listens = List<Listen> where it.size <= 24

// A day's evidence is kept with the number of its day.
data Model {
  moods: Map<Text, Int> = Map(),
  evidence: Map<Text, Map<Int, Int>> = Map(),
  skipped: Map<Text, Set<Text>> = Map(),  // first artists, since the feature fell below 0
  seconds_heard: Int = 0,
}

fn features(track: Which) -> List<Text> {
  artists[track].map(name => "artist {name}")
    + tags[track].map(name => "tag {name}")
    + ["track {track}"]
}

fn Model.react(edit self, track: Which, reaction: Reaction, day: Int) {
  for feature in features(track) {
    @moods[feature] = ((@moods.get(feature) else 0) + reaction.mood).clamp(-8, 8)
    edit by_day = @evidence.get_or_insert(feature, Map())
    edit skipped = @skipped.get_or_insert(feature, Set())
    if strength(by_day) >= 0 { skipped = Set() }
    if reaction.evidence < 0 { skipped.add(artists[track][0]) }
    by_day.get_or_insert(day, 0) += reaction.evidence
    if feature.starts_with("tag") and strength(by_day) == -3 and skipped.size < 2 {
      by_day.get_or_insert(day, 0) -= reaction.evidence
    }
  }
}

fn Model.hear(edit self, listen: Listen, day: Int) {
  if listen.replays > 0 { @react(listen.track, :replay, day) }
  @react(listen.track, if listen.replays > 0 { :completed } else { listen.ending }, day)
  @seconds_heard += 200 * listen.replays + listen.ending.seconds_heard
}

fn strength(by_day: Map<Int, Int>) -> Int {
  var total = 0
  for _, evidence in by_day {
    if evidence.abs() >= 2 { total = (total + evidence.sign()).clamp(-5, 5) }
  }

  total
}

fn three_tracks() -> State {
  var state = State()
  for i in 0..3 {
    state.tracks.put("{i}", Track {
      ..samples.track("{i}"),
      artists: artists[i].map(name => Name(name)),
      guests: [Name("ada"), Name("guest")],
      tags: tags[i].map(name => Name(name)),
    })
  }

  state
}

test "moods, lasting tastes and the time left agree with a plain model" (listens: Listens) {
  var state = three_tracks(), model = Model {}, day = 0
  ann = samples.ann()
  var listening = samples.session_from("0")
  listening.plays = []
  for at, listen in listens {
    // A dislike's wait of 40 hours is over by the next of these days. lasting.tests covers that.
    if listen.is_next_day { day += 1 }
    now = Moment.epoch() + 40h * day

    // Each track is reported on in a session of its own, so that no gap refuses a replay.
    _ = starting.start(edit state, ann, "{at}", "{listen.track}", :minutes(60), false, 1, 48)
    for _ in 0..listen.replays { reporting.report(edit state, ann, "{at}", 1, :replay, now) }
    ending: Report = if listen.ending is :completed {
      :complete
    } else {
      :skip(listen.ending.seconds_heard)
    }

    reporting.report(edit state, ann, "{at}", 1, ending, now)
    listening.plays += access.session_of(state, ann, "{at}").plays

    if at == 0 {
      model.moods = Map.of(features(listen.track), feature => (feature, 4))
    }

    model.hear(listen, day)

    moods = taste.mood(state.tracks, listening.plays).list()
    expect Map.of(moods, ((kind, name, score)) => ("{kind.name} {name}", score)) == model.moods
    saved = state.tastes.all().to_list()
    expect Map.of(
      saved,
      (((_, kind, name), row)) => ("{kind} {name}", Int(ann.open(row).strength())),
    ) == Map.of_pairs(model.evidence.map((feature, by_day) => (feature, strength(by_day))))
    expect listening.seconds_left(now) == 3_600 - model.seconds_heard
  }
}

// The mood and the lasting tastes that one report on a track of this length leaves.
fn taught_by(reported: Report, seconds: Length) -> (taste.Scores, List<Leaning>) {
  var state = State()
  state.tracks.put("a", samples.track("Ada", seconds: seconds))
  report_on(edit state, "a", reported)
  ann = samples.ann()
  mood = taste.mood(state.tracks, access.session_of(state, ann, "0").plays)
  (mood, state.tastes.all().to_list().map(((_, row)) => ann.open(row)))
}

test "a skip teaches what a completed play does, just if the track was heard out" {
  for seconds in List.filled_by(200, i => i + 1) + [21_600] {
    for left in 0..=min(seconds, 20) {
      is_heard_out = left <= 15 and left <= seconds / 10
      expect (taught_by(:skip(seconds - left), seconds) == taught_by(:complete, seconds))
        == is_heard_out
    }
  }
}

// Gives Ann this many tastes for tracks that aren't in the catalog.
fn add_filler(edit state: State, from: Int, to: Int) {
  for i in from..to {
    state.tastes.put(("ann", "track", "filler {i}"), Private("ann", Leaning {
      day_began: Moment.epoch(),
    }))
  }
}

// Has Ann start a session from the track and report on it, in a change that has to pass the rules.
fn report_on(edit state: State, track: Str, reported: Report) {
  var tx = saved_state.fake_tx("ann", Moment.epoch())
  (ann, id) = (samples.ann(), "{state.sessions.size()}")
  _ = starting.start(edit state, ann, id, track, :minutes(60), false, 1, 48)
  before = copy state
  reporting.report(edit state, ann, id, 1, reported, Moment.epoch())
  saved_state.run_rules(before, state, edit tx)
  expect tx.broken_rule is none
}

// The day's evidence for each of Ann's tastes that's for one of the three tracks.
fn evidence(state: State) -> Map<Text, Int> {
  ann = samples.ann()
  var found = Map<Text, Int>()
  for feature in features(0) + features(1) + features(2) {
    (kind, name) = feature.cut(' ')
    row = state.tastes.get(("ann", kind, name else panic("it has a name"))) else continue
    found[feature] = ann.open(row).day_total
  }

  found
}

test "a skip whose new tastes don't fit still counts for the others" {
  var state = three_tracks()
  report_on(edit state, "0", :complete)
  add_filler(edit state, 3, 249_999)
  report_on(edit state, "1", :skip(5))
  expect evidence(state) == Map.of_pairs([("artist ada", 0), ("tag folk", 2), ("track 0", 2)])
  expect state.tastes.size() == 249_999
  expect state.history.has(("ann", "1"))
}

test "however full a taste is, a report counts for what's there, and adds all the rest or none" {
  set_time_limit(480s)
  var nearly_full = three_tracks()
  report_on(edit nearly_full, "0", :complete)
  add_filler(edit nearly_full, 3, 249_995)
  reports: List<(Report, Reaction)> = [
    (:skip(5), :early_skip),
    (:skip(100), :late_skip),
    (:complete, :completed),
    (:replay, :replay),
  ]
  for room in 0..=5 {
    for track in 0..3 {
      for (reported, reaction) in reports {
        var state = copy nearly_full, expected = evidence(state)
        add_filler(edit state, 249_995, 250_000 - room)
        fits = features(track).count(feature => not expected.has(feature)) <= room
        for feature in features(track) {
          if fits or expected.has(feature) {
            expected.get_or_insert(feature, 0) += reaction.evidence
          }
        }

        report_on(edit state, "{track}", reported)
        expect evidence(state) == expected
        expect state.tastes.size() == 250_000 - room - 3 + expected.size
      }
    }
  }
}
