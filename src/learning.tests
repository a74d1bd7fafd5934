// Compares what reactions teach with README.md's table, which is written out again here.
import server/saved_state
import ./access
import ./catalog { Track }
import ./names { Name }
import ./radio
import ./samples
import ./session { Play, Report }
import ./state { State }
import ./taste

table Reaction | mood: Int | evidence: Int | seconds_heard: Int {
  early_skip   | -4        | -2            | 29
  late_skip    | -1        | -1            | 30
  completed    | 2         | 2             | 200
  replay       | 4         | 4             | 200
}

// The tracks "0" to "2". They overlap, and "ada" is an artist, a tag and a guest.
const artists: List<List<Text>> = [["ada"], ["ada", "bix"], ["cy"]]
const tags: List<List<Text>> = [["folk"], ["jazz"], ["folk", "ada"]]

type Ending = Reaction where it is not :replay
type Which = Int where 0 <= it < 3

data Listen { track: Which, replays: Which, ending: Ending, is_next_day: Bool }
type Listens = List<Listen> where it.size <= 24

// A day's evidence is kept with the number of its day.
data Model {
  moods: Map<Text, Int> = Map(),
  evidence: Map<Text, Map<Int, Int>> = Map(),
  seconds_heard: Int = 0,
}

fn features(track: Which) -> List<Text> {
  artists[track].map(name => "artist {name}")
    + tags[track].map(name => "tag {name}")
    + ["track {track}"]
}

fn Model.react(edit self, track: Which, reaction: Reaction, day: Int) {
  for feature in features(track) {
    @moods[feature] = ((@moods.get(feature) else 0) + reaction.mood).clamp(-8, 8)
    @evidence.get_or_insert(feature, Map()).get_or_insert(day, 0) += reaction.evidence
  }
}

fn Model.hear(edit self, listen: Listen, day: Int) {
  if listen.replays > 0 { @react(listen.track, :replay, day) }
  @react(listen.track, if listen.replays > 0 { :completed } else { listen.ending }, day)
  @seconds_heard += 200 * listen.replays + listen.ending.seconds_heard
}

fn strength(by_day: Map<Int, Int>) -> Int {
  var total = 0
  for _, evidence in by_day {
    if evidence.abs() >= 2 { total = (total + evidence.sign()).clamp(-5, 5) }
  }

  total
}

fn three_tracks() -> State {
  var state = State()
  for i in 0..3 {
    state.tracks.put("{i}", Track {
      ..samples.track("{i}"),
      artists: artists[i].map(name => Name(name)),
      guests: [Name("ada"), Name("guest")],
      tags: tags[i].map(name => Name(name)),
    })
  }

  state
}

test "moods, lasting tastes and the time left agree with a plain model" (listens: Listens) {
  var state = three_tracks(), model = Model {}, day = 0
  ann = access.writer_for(saved_state.fake_tx("ann", Moment.epoch()))
  var listening = samples.session_from("0")
  listening.plays = []
  for at, listen in listens {
    // A dislike's wait of 40 hours is over by the next of these days. lasting.tests covers that.
    if listen.is_next_day { day += 1 }
    now = Moment.epoch() + 40h * day

    // Each track is reported on in a session of its own, so that no gap refuses a replay.
    _ = radio.start(edit state, ann, "{at}", "{listen.track}", :minutes(60), false, 1)
    for _ in 0..listen.replays { radio.report(edit state, ann, "{at}", 1, :replay, now) }
    ending: Report = if listen.ending is :completed {
      :complete
    } else {
      :skip(listen.ending.seconds_heard)
    }

    radio.report(edit state, ann, "{at}", 1, ending, now)
    listening.plays += access.session_of(state, ann, "{at}").plays

    if at == 0 {
      model.moods = Map.of(features(listen.track), feature => (feature, 4))
    }

    model.hear(listen, day)

    moods = taste.mood(state.tracks, listening.plays).list()
    expect Map.of(moods, ((kind, name, score)) => ("{kind.name} {name}", score)) == model.moods
    saved = state.tastes.all().to_list()
    expect Map.of(
      saved,
      (((_, kind, name), row)) => ("{kind} {name}", Int(ann.open(row).strength())),
    ) == Map.of_pairs(model.evidence.map((feature, by_day) => (feature, strength(by_day))))
    expect listening.seconds_left(now) == 3_600 - model.seconds_heard
  }
}
