// What reports teach over days, and what a pick says of it.
import json
import tasks
import server/scenarios { day, start, TestClient, wait }
import ./helpers {
  complete, hear, history_of, next, next_track, Options, outline, put_track, put_tracks, replay,
  skip, skip_seed, start_session, tastes, TestTrack, with_admin_and_ann, with_seed_a_and_b,
}

test "two spellings of an artist teach one lasting taste" with scenarios {
  with_admin_and_ann((admin, ann) => {
    _ = put_track(admin, "a", TestTrack { artists: ["D'Angelo"], tags: [] })
    _ = put_track(admin, "b", TestTrack { artists: ["D’Angelo"], tags: [] })
    for id in ["a", "b"] { _ = hear(ann, id) }
    expect tastes(ann) == ["artist d'angelo 1", "track a 1", "track b 1"]
  })
}

test "skips on three days make a dislike, unless the sessions are private" with scenarios {
  with_admin_and_ann((admin, ann) => {
    _ = put_track(admin, "a")
    for days in 1..=3 {
      before = ann.get("/taste").body
      _ = skip_seed(ann, "a", at: 1, Options { private: true })
      expect ann.get("/taste").body == before

      for _ in 0..4 { _ = skip_seed(ann, "a", at: 1) }

      artist = ann.get("/taste").json_at("items.0")
      expect artist
        == json.object()
          .put("kind", "artist")
          .put("name", "band")
          .put("strength", -days)
          .put("disliked", days == 3)
          .finish()
      wait(day)
    }

    expect ann.delete("/taste").status() == 204
    expect ann.get("/taste").int_at("items.size") == 0
  })
}

test "a bad day after a good one makes no dislike" with scenarios {
  with_admin_and_ann((admin, ann) => {
    _ = put_track(admin, "a")
    _ = hear(ann, "a")
    for pause in [19h, 0h, 1h, 20h] {
      wait(pause)
      start([])  // When the taste began to fall has to be saved too.
      _ = skip_seed(ann, "a", at: 1)
    }

    expect tastes(ann) == ["artist band -2", "tag folk -2", "track a -2"]
  })
}

test "a player that crossfades makes no dislike" with scenarios {
  with_seed_a_and_b((_, ann) => {
    for _ in 0..3 {
      for id in ["seed", "a"] { _ = skip_seed(ann, id, at: 200) }
      wait(day)
    }

    expect tastes(ann).has("tag folk 3")
  })
}

// Supplies "j" and "k" by Jo and "fav" by Flo, which are all folk, and "x" and "y", which aren't.
fn put_jo_and_flo(curator: TestClient) {
  for (id, artist) in [("j", "Jo"), ("k", "Jo"), ("fav", "Flo")] {
    _ = put_track(curator, id, TestTrack { artists: [artist] })
  }

  put_tracks(curator, ["x", "y"])
}

fn skip_one_a_day(listener: TestClient, ids: [Str]) {
  for id in ids {
    _ = skip_seed(listener, id, at: 2)
    start([])
    wait(day)
  }
}

fn dislikes(listener: TestClient) -> List<Text> {
  reply = listener.get("/taste")
  List
    .filled_by(reply.int_at("items.size"), at => "items.{at}")
    .filter(item => reply.json_at("{item}.disliked") == "true")
    .map(item => reply.text_at("{item}.name"))
}

test "skipping one artist doesn't cost a listener the genre" with scenarios {
  with_admin_and_ann((admin, ann) => {
    put_jo_and_flo(admin)
    skip_one_a_day(ann, ["j", "k", "j"])
    expect tastes(ann)[..2] == ["artist jo -3", "tag folk -2"] and dislikes(ann) == ["jo"]

    path = hear(ann, "x", Options { version_gap: 1 })
    expect next_track(ann, path) == "y"
    complete(ann, path, 2)
    expect outline(next(ann, path)) == "fav []"
  })
}

test "a tag becomes a dislike once a second artist is skipped, unless that's private"
    with scenarios {
  with_admin_and_ann((admin, ann) => {
    put_jo_and_flo(admin)
    skip_one_a_day(ann, ["j", "k", "j"])
    _ = skip_seed(ann, "fav", at: 2, Options { private: true })
    _ = skip_seed(ann, "k", at: 2)
    expect tastes(ann).has("tag folk -2")

    start([])
    _ = skip_seed(ann, "fav", at: 2)
    expect tastes(ann).has("tag folk -3") and dislikes(ann).has("folk")
  })
}

test "a second artist who was skipped on an earlier day counts, across restarts" with scenarios {
  with_admin_and_ann((admin, ann) => {
    put_jo_and_flo(admin)
    skip_one_a_day(ann, ["j", "fav", "j"])
    expect tastes(ann).has("tag folk -3")
  })
}

test "ten minutes of liking a tag aren't called more than one day" with scenarios {
  with_admin_and_ann((admin, ann) => {
    put_tracks(admin, ["a", "b", "c", "d", "e"], tags: ["folk"])
    _ = skip_seed(ann, "a", at: 5)
    wait(19h + 52m)
    path = start_session(ann, "b")
    for number in 1..=3 {
      _ = next_track(ann, path)
      wait(200s)
      complete(ann, path, number)
    }

    pick = next(ann, path)
    expect tastes(ann).has("tag folk 2") and pick.int_at("number") == 4
    expect not pick.contains("on more than one day")
  })
}

test "a tag that was liked on three days is given as a reason" with scenarios {
  with_admin_and_ann((admin, ann) => {
    put_tracks(admin, ["a", "b", "c", "d", "e"], tags: ["folk"])
    for id in ["a", "b"] {
      _ = hear(ann, id)
      wait(day)
    }

    expect next(ann, hear(ann, "c")).contains("You've liked folk on more than one day.")
  })
}

test "a private session teaches nothing while another is being learned from" with scenarios {
  with_admin_and_ann((admin, ann) => {
    put_tracks(admin, ["a", "b"], tags: ["folk"])
    (open, secret) = (start_session(ann, "a"), start_session(ann, "b", Options { private: true }))
    simulate(only: [], () => {
      _ = tasks.map_index(2, i => if i == 0 {
        complete(ann, open, 1)
      } else {
        skip(ann, secret, 1, at: 1)
        expect next_track(ann, secret) == "a"
        replay(ann, secret, 2)
        complete(ann, secret, 2)
        expect ann.delete(secret).status() == 204
      })
    })

    expect tastes(ann) == ["artist a 1", "tag folk 1", "track a 1"]
    expect history_of(ann) == ["a"]
  })
}
