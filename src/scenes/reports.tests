// Completing, skipping and replaying a track.
import tasks
import server/scenarios
import ./helpers {
  history_of, moods, next, next_track, Options, post_skip, put_track, skip, skip_seed,
  start_session, tastes, TestTrack, with_admin_and_ann,
}

test "a skip at the end of a track counts as a completed play, and shows as a skip" with scenarios {
  (seconds, at, mood, strength) =
    each((200, 185, 6, 1), (200, 184, 3, 0), (100, 90, 6, 1), (100, 89, 3, 0))
  is_private = each(false, true)
  with_admin_and_ann((admin, ann) => {
    _ = put_track(admin, "seed", TestTrack { artists: ["Ada"], seconds })
    path = skip_seed(ann, "seed", at, Options { private: is_private })
    expect moods(ann, path) == [mood, mood, mood]
    expect ann.get(path).text_at("plays.0.outcome") == "skipped"
    expect ann.get(path).int_at("plays.0.seconds_heard") == at
    if is_private {
      expect tastes(ann).is_empty()
    } else {
      expect tastes(ann)
        == ["artist ada {strength}", "tag folk {strength}", "track seed {strength}"]
    }
  })
}

test "a track whose length is edited as it plays can still be skipped near its end" with scenarios {
  with_admin_and_ann((admin, ann) => {
    _ = put_track(admin, "a", TestTrack { seconds: 200 })
    path = start_session(ann, "a")
    _ = put_track(admin, "a", TestTrack { seconds: 400 })
    at = next(ann, path).int_at("track.seconds") - 10
    skip(ann, path, 1, at)
  })
}

type ShortLength = Int where 1 <= it <= 600
type Reporting = complete | skip_at_end | replay
type Rounds = List<(ShortLength, Reporting)> where it.size <= 5

test "whatever lengths curators give, reports go by the one that `next` gave" (rounds: Rounds)
    with scenarios {
  with_admin_and_ann((admin, ann) => {
    for id in ["a", "b"] { _ = put_track(admin, id) }
    path = start_session(ann, "a", Options { version_gap: 1 })
    var heard = 0
    for (seconds, reporting) in rounds {
      _ = next_track(ann, path)
      for id in ["a", "b"] { _ = put_track(admin, id, TestTrack { seconds }) }
      playing = next(ann, path)
      (number, told) = (playing.int_at("number"), playing.int_at("track.seconds"))
      expect post_skip(ann, path, number, at: told + 1).status() == 400

      reply = match reporting {
        :skip_at_end => post_skip(ann, path, number, at: told)
        else => ann.post("{path}/plays/{number}/{reporting.name}", "")
      }

      heard += told
      expect reply.status() == 204 and ann.get(path).int_at("seconds_heard") == heard
    }
  })
}

test "when two devices report on one play, only one is counted" with scenarios {
  with_admin_and_ann((admin, ann) => {
    _ = put_track(admin, "a")
    path = start_session(ann, "a")
    statuses = simulate(only: [], () => {
      tasks.map_index(2, _ => post_skip(ann, path, 1, at: 7).status())
    })

    expect statuses.sorted() == [204, 409]
    expect ann.get(path).text_at("plays.0.outcome") == "skipped"
    expect ann.get(path).int_at("seconds_heard") == 7
    expect ann.get(path).json_at("mood.2") == `{"kind":"tag","name":"folk","score":0}`
  })
}

test "whatever fails, an acknowledged report is kept and is learned from once" with scenarios {
  with_admin_and_ann((admin, ann) => {
    for id in ["a", "b"] { _ = put_track(admin, id) }
    path = start_session(ann, "a")
    retrying = ann.with_header("idempotency-key", "k")
    reply = simulate(() => {
      skipped = post_skip(retrying, path, 1, at: 100)
      _ = next(ann, path)
      skipped
    })

    if reply.end is :status(204) { expect ann.get(path).int_at("seconds_heard") == 100 }
    skip(retrying, path, 1, at: 100)
    expect next_track(ann, path) == "b" and ann.get(path).int_at("plays.size") == 2

    expect history_of(ann) == ["a"]

    // Counted twice, the late skip would have moved this to -1.
    expect ann.get("/taste").int_at("items.0.strength") == 0
  })
}
