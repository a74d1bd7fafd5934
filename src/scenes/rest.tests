// How songs that were heard rest, and what's then called new.
import server/scenarios { Reply, wait }
import ./helpers {
  complete, hear, history_of, history_page, next, next_track, Options, outline, post_session,
  put_seed, put_track, put_tracks, replay, sign_up, skip_seed, start_session, TestTrack,
  with_admin_and_ann, with_seed_a_and_b,
}

const new_artist = "This artist is new to you."
const new_track = "You haven't heard this track before."

fn says_new(pick: Reply) -> Bool { pick.contains(new_artist) or pick.contains(new_track) }

test "a session shows the rest that was asked for, or else 48 hours" with scenarios {
  with_admin_and_ann((admin, ann) => {
    _ = put_track(admin, "a")
    for (options, hours) in [
      (Options {}, 48),
      (Options { rest_hours: 0 }, 0),
      (Options { rest_hours: 720 }, 720),
    ] {
      started = post_session(ann, "a", options)
      expect started.int_at("rest_hours") == hours
      expect ann.get("/sessions/{started.text_at("id")}").int_at("rest_hours") == hours
      expect ann.get("/sessions").int_at("items.0.rest_hours") == hours
    }
  })
}

test "a song that was heard rests for the session's hours" with scenarios {
  (options, pause, expected) = each(
    (Options {}, 48h - 1s, "b []"),
    (Options {}, 48h, "a []"),
    (Options { rest_hours: 0 }, 0h, "a []"),
    (Options { rest_hours: 1 }, 59m, "b []"),
    (Options { rest_hours: 1 }, 1h, "a []"),
  )

  with_seed_a_and_b((_, ann) => {
    _ = hear(ann, "a")
    wait(pause)
    expect outline(next(ann, hear(ann, "seed", options))) == expected
  })
}

test "a seed, the track that's playing and a replay aren't stopped for rest" with scenarios {
  with_seed_a_and_b((_, ann) => {
    _ = hear(ann, "a")
    path = start_session(ann, "a")
    expect outline(next(ann, path)) == "a []"
    complete(ann, path, 1)
    expect next_track(ann, path) == "seed"
    _ = hear(ann, "seed")
    replay(ann, path, 2)
    expect outline(next(ann, path)) == "seed []"
  })
}

test "failing a rested song, it's the one with the fewest whole hours left" with scenarios {
  (a_ago, b_ago, expected) = each((30h, 2h, `a ["rest"]`), (150m, 130m, `b ["rest"]`))
  with_seed_a_and_b((admin, ann) => {
    put_tracks(admin, ["a"])
    put_tracks(admin, ["b"], tags: ["folk"])
    _ = put_track(admin, "loud", TestTrack { artists: ["loud"], tags: [], energy: 90 })
    _ = put_track(admin, "more", TestTrack { artists: ["Ada"], tags: [] })
    _ = hear(ann, "a")
    wait(a_ago - b_ago)
    _ = hear(ann, "b")
    wait(b_ago)
    pick = next(ann, hear(ann, "seed"))
    expect outline(pick) == expected
    expect pick.contains("You heard this song lately, but nothing fresher would fit.")
  })
}

test "a private session reads the history and adds nothing to it" with scenarios {
  with_seed_a_and_b((_, ann) => {
    _ = hear(ann, "a")
    listed = history_page(ann)
    wait(1m)
    secret = hear(ann, "seed", Options { private: true })
    expect next_track(ann, secret) == "b"
    replay(ann, secret, 2)
    complete(ann, secret, 2)
    _ = skip_seed(ann, "a", at: 5, Options { private: true })
    expect history_of(ann) == ["a"] and history_page(ann) == listed

    pick = next(ann, hear(ann, "seed"))
    expect outline(pick) == "b []" and pick.contains(new_artist)
  })
}

test "what someone else has heard doesn't rest" with scenarios {
  with_seed_a_and_b((admin, ann) => {
    for other in [admin, sign_up("bo")] { _ = hear(other, "a") }
    expect outline(next(ann, hear(ann, "seed"))) == "a []"
  })
}

test "a withdrawn version that's linked later makes a song heard, and makes it rest"
    with scenarios {
  (is_linked, options, expected) = each(
    (false, Options {}, "live []"),
    (true, Options {}, "b []"),
    (true, Options { rest_hours: 0 }, "live []"),
  )

  with_seed_a_and_b((admin, ann) => {
    _ = put_track(admin, "live", TestTrack { artists: ["Bix"] })
    _ = hear(ann, "a")
    expect admin.delete("/tracks/a").status() == 204
    if is_linked {
      expect admin.put("/tracks/a/versions/live", "").status() == 204
    }

    pick = next(ann, hear(ann, "seed", options))
    expect outline(pick) == expected
    expect pick.contains(new_track) == not is_linked
    expect pick.contains(new_artist) == (expected == "b []")
  })
}

test "a version of a song that this session played rests, and only its artist can be new"
    with scenarios {
  (artist, is_private) = (each("Ada", "Cy"), each(false, true))
  with_admin_and_ann((admin, ann) => {
    put_tracks(admin, ["x", "y"])
    put_seed(admin)
    _ = put_track(admin, "live", TestTrack { artists: [artist] })
    _ = admin.put("/tracks/live/versions/seed", "")
    path = start_session(ann, "seed", Options { version_gap: 1, private: is_private })
    picks = List.filled_by(5, at => {
      pick = next(ann, path)
      complete(ann, path, at + 1)
      pick
    })

    expect picks[1..3].map(pick => outline(pick)).sorted() == ["x []", "y []"]
    if artist == "Ada" {
      expect outline(picks[3]) == `live ["discovery","rest"]` and not says_new(picks[3])
    } else {
      expect outline(picks[3]) == `live ["rest"]` and picks[3].contains(new_artist)
    }

    expect picks[4].text_at("track.id") == picks[1].text_at("track.id")
    expect picks[4].json_at("relaxed") == `["rest","no_repeats"]`
  })
}

test "a track that's removed from the history stops resting, but isn't new" with scenarios {
  with_seed_a_and_b((_, ann) => {
    _ = hear(ann, "a")
    expect ann.delete("/history/a").status() == 204
    pick = next(ann, hear(ann, "seed"))
    expect outline(pick) == "a []" and not says_new(pick)
  })
}
