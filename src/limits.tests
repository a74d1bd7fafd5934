import server/store
import ./names { Name }
import ./samples

test "a version waits until enough other tracks have played" {
  (studio, between) = (samples.track("Ada"), each(0..5))
  cover = Track { ..samples.track("Bix"), song: studio.song }
  var tracks: Tracks = store.Table(), earlier: List<Play> = [Play { track: "a", seconds: 200 }]
  tracks.put("a", studio)
  tracks.put("other", samples.track("Cy"))
  earlier.grow_by(between, Play { track: "other", seconds: 200, replays: 3 })
  expect allows(tracks, Blocks {}, earlier, 3, each(studio, cover)) == (between >= 3)
}

test "a withdrawn track or a blocked guest isn't allowed" {
  tracks: Tracks = store.Table()
  duet = Track { ..samples.track("Ada"), guests: [Name("Bix")] }
  var blocked = Blocks {}
  expect allows(tracks, blocked, [], 1, duet)
  expect not allows(tracks, blocked, [], 1, Track { ..duet, is_withdrawn: true })
  blocked.add(Name("bix"))
  expect not allows(tracks, blocked, [], 1, duet)
}
