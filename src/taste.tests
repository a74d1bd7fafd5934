import server/store
import ./samples
import ./session { Outcome }

fn ended(track: Str, outcome: Outcome) -> Play { Play { track, seconds: 200, outcome } }

test "a skip is early in the first 30 seconds, or the first half of a short track" {
  expect signals(ended("a", :skipped(29))) == [:early_skip]
  expect signals(ended("a", :skipped(30))) == [:late_skip]
  expect signals(Play { ..ended("a", :skipped(9)), seconds: 20 }) == [:early_skip]
  expect signals(Play { ..ended("a", :skipped(10)), seconds: 20 }) == [:late_skip]
}

test "replays count once, and leaving a replayed track isn't held against it" {
  expect signals(Play { ..ended("a", :skipped(3)), replays: each(1, 5) }) == [:replay, :completed]
}

expect signals(ended("a", :interrupted)).is_empty()

test "a mood starts from the seed, and turns within a few skips" {
  var tracks: Tracks = store.Table()
  tracks.put("a", samples.track("Ada", "folk"))
  tracks.put("b", samples.track("Bix", "folk"))
  expect mood(tracks, [Play { track: "a", seconds: 200 }]).of(:tag, "folk") == 4

  var plays = List.filled(50, ended("a", :completed))
  plays.grow_by(3, ended("b", :skipped(2)))
  turned = mood(tracks, plays)
  expect turned.of(:tag, "folk") == -4
  expect turned.of(:artist, "ada") == 8 and turned.of(:artist, "bix") == -8
}
