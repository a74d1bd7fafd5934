// How a session ends.
import server/scenarios { wait }
import ./helpers {
  block, complete, dislike_of_bix, hear, next, next_track, Options, outline, put_seed, put_track,
  put_tracks, replay, start_session, TestTrack, with_admin_and_ann, with_old_data,
}

test "a pause uses up a session that ends by the clock, but not an hour of music" with scenarios {
  with_admin_and_ann((admin, ann) => {
    for id in ["a", "b"] { _ = put_track(admin, id) }
    hour = start_session(ann, "a")
    timed = start_session(ann, "a", Options { ends_at: "2027-03-01T10:00:00Z" })
    wait(2h)
    for path in [hour, timed] { complete(ann, path, 1) }
    expect next_track(ann, hour) == "b"
    expect next_track(ann, timed) == "finished" and ann.get(timed).json_at("finished") == "true"
  })
}

// The pick after the seed of a ten-minute session, and what it relaxed, for a listener who dislikes
// Bix. The other tracks are 300 seconds by Bix, and perhaps a long one by Cy.
fn expect_last_pick(
  expected: Str,
  seed_artist: Str = "Ada",
  seed_seconds: Int = 300,
  long_seconds: Int? = 700,
  blocked: [Str] = [],
) {
  with_old_data(:v2, dislike_of_bix, (admin, ann) => {
    _ = put_track(admin, "seed", TestTrack {
      artists: [seed_artist],
      tags: [],
      seconds: seed_seconds,
    })

    _ = put_track(admin, "d", TestTrack { artists: ["Bix"], tags: [], seconds: 300 })
    if long_seconds is some(seconds) {
      _ = put_track(admin, "long", TestTrack { artists: ["Cy"], tags: [], seconds })
    }

    for artist in blocked { block(ann, artist) }
    path = hear(ann, "seed", Options { minutes: 10 })
    pick = next_track(ann, path)
    relaxed = if pick is "d" | "long" { " {ann.get(path).json_at("plays.1.relaxed")}" } else { "" }
    expect pick + relaxed == expected
  })
}

test "with five minutes left, a session finishes rather than play a dislike" with scenarios {
  expect_last_pick("finished", long_seconds: each(some(700), none))
}

test "with more than five minutes left, a dislike can still play" with scenarios {
  expect_last_pick(`d ["dislikes"]`, seed_seconds: 299)
}

test "with five minutes left, running over comes before finishing for a dislike" with scenarios {
  expect_last_pick(`long ["ending"]`, long_seconds: 599)
}

test "with five minutes left, a dislike plays if the listener is in the mood" with scenarios {
  expect_last_pick(`d ["variety"]`, seed_artist: "Bix")
}

test "with five minutes left and nothing allowed, a session can still go on later" with scenarios {
  expect_last_pick("nothing_to_play", blocked: ["Bix", "Cy"])
}

test "a dislike that's a seed, is playing or is replayed isn't stopped for time" with scenarios {
  with_old_data(:v2, dislike_of_bix, (admin, ann) => {
    for (id, artist) in [("seed", "Ada"), ("d", "Bix")] {
      _ = put_track(admin, id, TestTrack { artists: [artist] })
    }

    expect next_track(ann, start_session(ann, "d", Options { minutes: 2 })) == "d"

    path = hear(ann, "seed", Options { ends_at: "2027-03-01T09:10:00Z" })
    expect next_track(ann, path) == "d"
    wait(6m)
    expect next_track(ann, path) == "d"
    replay(ann, path, 2)
    expect next_track(ann, path) == "d"
  })
}

test "a tiny catalog can end a session early, since the estimate ignores the gap" with scenarios {
  with_admin_and_ann((admin, ann) => {
    put_seed(admin)
    put_tracks(admin, ["a", "live"], tags: ["folk"])
    expect admin.put("/tracks/a/versions/live", "").status() == 204
    _ = put_track(admin, "b", TestTrack { artists: ["b"], tags: [], seconds: 400 })
    path = hear(ann, "seed", Options { minutes: 10 })
    expect outline(next(ann, path)) is "a []" | "live []"
    complete(ann, path, 2)
    expect next_track(ann, path) == "finished" and ann.get(path).int_at("seconds_heard") == 400
  })
}
