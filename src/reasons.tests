// Holds what a pick says of a lasting taste against what the listener really did, and when.
import ./access
import ./radio
import ./reporting
import ./samples
import ./session { Report }
import ./starting
import ./state { State }
import ./catalog

// Each track's id, artist and tag.
const tracks: List<List<Text>> = [["a", "ada", "folk"], ["b", "bix", "folk"], ["c", "ada", "jazz"]]

type Which = Int where 0 <= it < 3

table Reaction | report: Report | is_like: Bool {
  complete     | :complete      | true
  replay       | :replay        | true
  heard_out    | :skip(200)     | true
  late_skip    | :skip(100)     | false
  early_skip   | :skip(5)       | false
}

table Pause    | length: Duration {
  brief        | 1m
  nearly_a_day | 20h - 1m
  day          | 20h
}

test "a pick only says that something was liked on more than one day if it was" (
  steps: [(Pause, Which, Reaction); 12],
  luck_seed: Int,
) {
  var state = State(), now = Moment.epoch(), liked_at = Map<Text, List<Moment>>()
  ann = samples.ann()
  for names in tracks {
    state.tracks.put(names[0], catalog.Track {
      ..samples.track(names[1], names[2]),
      song: names[0],
    })
  }

  for at, (pause, which, reaction) in steps {
    now += pause.length
    _ = starting.start(edit state, ann, "{at}", tracks[which][0], :minutes(60), false, 1, 0)
    reporting.report(edit state, ann, "{at}", 1, reaction.report, now)
    if reaction.is_like {
      for name in tracks[which] { liked_at.get_or_insert(name, []).push(now) }
    }

    // A replay leaves its track playing.
    :save(radio.Proposal { pick: some(pick), .. }) =
      radio.plan_next(state, ann, "{at}", now, luck_seed) else continue
    cited =
      pick.why.reasons.filter_map(reason => if reason is :lasting(name) { name } else { none })
    for name in cited {
      times = liked_at.get(if name == "this track" { pick.track } else { name }) else []
      expect times.any(first => times.any(second => second - first >= 20h))
    }

    picked = tracks.first_where(names => names[0] == pick.track) else panic("it's one of them")
    for i, kind in ["track", "artist", "tag"] {
      strength = access.leaning_in(ann, state.tastes.get(("ann", kind, picked[i])), now).strength()
      if strength >= 3 { expect cited.size == 1 }
    }
  }
}
