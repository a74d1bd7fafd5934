// Asking for a track.
import tasks
import server/scenarios { kill, start, TestClient, wait }
import ./helpers {
  ask_for, block, complete, dislike_of_bix, expect_requested, hear, history_of, next, next_track,
  Options, outline, put_request, put_seed, put_track, put_tracks, replay, request_of, sign_up, skip,
  start_session, take_back, tastes, TestTrack, with_old_data, with_seed_a_and_b,
}

// The next track is this one, which the radio picked.
fn expect_picked(listener: TestClient, path: Str, number: Int, id: Str) {
  playing = next(listener, path)
  expect playing.text_at("track.id") == id and playing.int_at("number") == number
  expect not playing.contains("You asked")
}

test "a session shows its one request, until that's replaced or taken back" with scenarios {
  with_seed_a_and_b((_, ann) => {
    (other, path) = (start_session(ann, "a"), start_session(ann, "seed"))
    before = ann.get(path).body
    for id in ["a", "b"] {
      ask_for(ann, path, id)
      expect request_of(ann, path) == id and request_of(ann, other) is none
      expect ann.get("/sessions").text_at("items.0.request") == id
    }

    for _ in 0..2 { take_back(ann, path) }
    expect request_of(ann, path) is none and ann.get(path).body == before
  })
}

test "a request that's refused leaves the one that's there" with scenarios {
  with_seed_a_and_b((admin, ann) => {
    put_tracks(admin, ["gone"])
    _ = admin.delete("/tracks/gone")
    (path, bo) = (start_session(ann, "seed"), sign_up("bo"))
    ask_for(ann, path, "b")
    for (body, status) in [
      (`{"track":"nothing"}`, 404),
      (`{"track":""}`, 404),
      (`{"track":"gone"}`, 409),
      (`{}`, 400),
      (`{"track":null}`, 400),
      (`{"track":1}`, 400),
    ] {
      expect ann.put("{path}/request", body).status() == status
    }

    for (caller, unknown) in [(bo, path), (ann, "/sessions/nothing")] {
      expect put_request(caller, unknown, "a").status() == 404
      expect caller.delete("{unknown}/request").status() == 404
    }

    expect request_of(ann, path) == "b"
  })
}

test "a session that finishes drops its request, and takes no other" with scenarios {
  with_seed_a_and_b((_, ann) => {
    path = start_session(ann, "seed", Options { minutes: 3 })
    ask_for(ann, path, "seed")  // It's too soon for a repeat.
    complete(ann, path, 1)
    expect next_track(ann, path) == "finished" and request_of(ann, path) is none
    expect put_request(ann, path, "a").status() == 409
    expect put_request(ann, path, "nothing").status() == 404
    take_back(ann, path)
  })
}

test "a request waits for the track that's playing, and later picks go on from it" with scenarios {
  with_seed_a_and_b((admin, ann) => {
    _ = admin.delete("/tracks/b")
    for (id, energy) in [("loud", 90), ("near", 80)] {
      _ = put_track(admin, id, TestTrack { artists: [id], tags: [], energy })
    }

    path = start_session(ann, "seed")
    ask_for(ann, path, "loud")
    expect next_track(ann, path) == "seed"
    replay(ann, path, 1)
    expect next_track(ann, path) == "seed"
    complete(ann, path, 1)
    expect request_of(ann, path) == "loud"
    expect ann.get("/sessions").text_at("items.0.request") == "loud"

    for _ in 0..2 { expect_requested(ann, path, 2, "loud") }
    complete(ann, path, 2)
    expect_picked(ann, path, 3, "near")
    expect outline(next(ann, path)) == "near []"
  })
}

test "the latest request outlasts a restart, and one that's taken back doesn't play"
    with scenarios {
  with_seed_a_and_b((admin, ann) => {
    put_tracks(admin, ["c"])
    path = hear(ann, "seed")
    for id in ["b", "c"] { ask_for(ann, path, id) }
    kill()
    start([])
    expect_requested(ann, path, 2, "c")

    ask_for(ann, path, "b")
    for _ in 0..2 { take_back(ann, path) }
    complete(ann, path, 2)
    expect_picked(ann, path, 3, "a")
  })
}

test "a request plays even if its song is resting" with scenarios {
  with_seed_a_and_b((_, ann) => {
    _ = hear(ann, "b")
    path = hear(ann, "seed")
    ask_for(ann, path, "b")
    expect_requested(ann, path, 2, "b")
  })
}

test "a request plays however long it is, and even if the time is up" with scenarios {
  options = each(Options { minutes: 5 }, Options { ends_at: "2027-03-01T09:05:00Z" })
  with_seed_a_and_b((admin, ann) => {
    _ = admin.delete("/tracks/b")
    _ = put_track(admin, "long", TestTrack { artists: ["Cy"], tags: [], seconds: 1_000 })
    path = hear(ann, "seed", options)
    ask_for(ann, path, "long")
    expect_requested(ann, path, 2, "long")
    wait(1_000s)
    complete(ann, path, 2)
    expect ann.get(path).int_at("seconds_heard") == 1_200

    ask_for(ann, path, "a")
    expect_requested(ann, path, 3, "a")
    complete(ann, path, 3)
    expect next_track(ann, path) == "finished" and put_request(ann, path, "a").status() == 409
  })
}

test "a dislike that's asked for plays, even in the last five minutes" with scenarios {
  is_asked_for = each(false, true)
  with_old_data(:v2, dislike_of_bix, (admin, ann) => {
    put_seed(admin)
    _ = put_track(admin, "b", TestTrack { artists: ["Bix"], tags: [] })
    path = hear(ann, "seed", Options { minutes: 6 })
    if is_asked_for {
      ask_for(ann, path, "b")
      expect_requested(ann, path, 2, "b")
    } else {
      expect next_track(ann, path) == "finished"
    }
  })
}

// The listener's lasting tastes and history, and the session's mood.
fn all_learned(listener: TestClient, path: Str) -> List<Text> {
  [listener.get("/taste").body, listener.get("/history").body, listener.get(path).json_at("mood")]
}

test "asking teaches nothing, and a report on the play teaches as any other does" with scenarios {
  is_private = each(false, true)
  with_seed_a_and_b((_, ann) => {
    path = hear(ann, "seed", Options { private: is_private })
    before = all_learned(ann, path)
    ask_for(ann, path, "b")
    expect all_learned(ann, path) == before
    expect_requested(ann, path, 2, "b")
    expect all_learned(ann, path) == before

    skip(ann, path, 2, at: 5)
    expect ann.get(path).json_at("mood.1") == `{"kind":"track","name":"b","score":-4}`
    if is_private {
      expect tastes(ann).is_empty() and history_of(ann).is_empty()
    } else {
      expect tastes(ann).has("track b -1") and history_of(ann).has("b")
    }
  })
}

test "a repeat of a request that has played doesn't ask again" with scenarios {
  with_seed_a_and_b((_, ann) => {
    (path, retrying) = (start_session(ann, "seed"), ann.with_header("idempotency-key", "k1"))
    ask_for(retrying, path, "b")
    complete(ann, path, 1)
    expect_requested(ann, path, 2, "b")
    ask_for(retrying, path, "b")
    expect request_of(ann, path) is none
  })
}

test "a request that's blocked or withdrawn waits, and the radio plays on" with scenarios {
  obstacle = each("earlier block", "block", "guest", "withdrawal")
  with_seed_a_and_b((admin, ann) => {
    path = hear(ann, "seed")
    block(ann, if obstacle == "earlier block" { "b" } else { "Foe" })
    ask_for(ann, path, "b")
    if obstacle == "block" { block(ann, "b") }
    if obstacle == "guest" { _ = put_track(admin, "b", TestTrack { guests: ["Foe"] }) }
    if obstacle == "withdrawal" { _ = admin.delete("/tracks/b") }
    expect_picked(ann, path, 2, "a")
    complete(ann, path, 2)
    expect next_track(ann, path) == "nothing_to_play" and request_of(ann, path) == "b"

    _ = ann.delete("/blocks/b")
    put_tracks(admin, ["b"])
    expect_requested(ann, path, 3, "b")
  })
}

test "a request for a repeat or another version plays as soon as the gap allows" with scenarios {
  wanted = each("seed", "live")
  with_seed_a_and_b((admin, ann) => {
    put_tracks(admin, ["live"])
    path = start_session(ann, "seed", Options { version_gap: 2 })
    ask_for(ann, path, wanted)
    _ = admin.put("/tracks/live/versions/seed", "")
    for at, id in ["a", "b"] {
      complete(ann, path, at + 1)
      expect_picked(ann, path, at + 2, id)
      expect request_of(ann, path) == wanted
    }

    complete(ann, path, 3)
    expect_requested(ann, path, 4, wanted)
  })
}

test "a request follows a track that's interrupted, and is used up even if it is too"
    with scenarios {
  with_seed_a_and_b((_, ann) => {
    path = start_session(ann, "seed")
    ask_for(ann, path, "b")
    block(ann, "Ada")
    expect_requested(ann, path, 2, "b")
    block(ann, "b")
    expect_picked(ann, path, 3, "a")
    expect request_of(ann, path) is none
  })
}

fn count_requested(listener: TestClient, path: Str) -> Int {
  listener.get(path).body.count("You asked for this track.")
}

test "a request that races with devices' picks is played once, or is kept" with scenarios {
  with_seed_a_and_b((_, ann) => {
    path = hear(ann, "seed")
    picks = simulate(only: [], () => tasks.map_index(3, device => {
      if device == 0 { ask_for(ann, path, "b") }
      next_track(ann, path)
    }))

    expect picks.all(pick => pick == picks[0]) and ann.get(path).int_at("plays.size") == 2
    if picks[0] == "a" {
      expect request_of(ann, path) == "b"
      complete(ann, path, 2)
    }

    expect next_track(ann, path) == "b" and request_of(ann, path) is none
    expect count_requested(ann, path) == 1
  })
}

test "a device that keeps changing its request doesn't keep another from playing" with scenarios {
  with_seed_a_and_b((_, ann) => {
    path = hear(ann, "seed")
    simulate(only: [], () => {
      _ = tasks.map_index(3, device => if device == 0 {
        expect next_track(ann, path) is "a" | "b"
      } else {
        for _ in 0..3 {
          ask_for(ann, path, if device == 1 { "b" } else { "seed" })
          take_back(ann, path)
        }
      })
    })
  })
}

test "whatever fails, a request that's retried gives exactly one play" with scenarios {
  with_seed_a_and_b((_, ann) => {
    (path, retrying) = (hear(ann, "seed"), ann.with_header("idempotency-key", "k"))
    reply = simulate(() => {
      asked = put_request(retrying, path, "b")
      if asked.end is :status(204) { _ = next(ann, path) }
      asked
    })

    if reply.end is :status(204) {
      expect (request_of(ann, path) == "b") == (count_requested(ann, path) == 0)
    }

    for _ in 0..2 {
      ask_for(retrying, path, "b")
      expect_requested(ann, path, 2, "b")
    }
  })
}
