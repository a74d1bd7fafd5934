// Starting a session, and what `next` gives in it.
import json
import tasks
import server/scenarios
import ./helpers {
  block, complete, hear, next, next_track, Options, outline, post_session, put_request, put_seed,
  put_track, put_tracks, refusal, replay, skip, start_session, TestTrack, with_admin_and_ann,
}

test "a session starts from one song, and lasts an hour unless told otherwise" with scenarios {
  with_admin_and_ann((admin, ann) => {
    _ = put_track(admin, "a")
    hour = start_session(ann, "a")
    timed = start_session(ann, "a", Options { ends_at: "2027-03-01T10:30:00Z", private: true })
    expect ann.get(hour).int_at("minutes") == 60 and ann.get(hour).text_at("plays.0.track") == "a"
    expect ann.get(timed).text_at("ends_at") == "2027-03-01T10:30:00.000Z"
    expect ann.get("/sessions").json_at("items.0.private") == "true"

    expect ann.delete(timed).status() == 204
    expect ann.get(timed).status() == 404
    expect ann.get("/sessions").int_at("items.size") == 1
  })
}

test "a session that can't be played is refused" with scenarios {
  with_admin_and_ann((admin, ann) => {
    for id in ["a", "withdrawn"] { _ = put_track(admin, id) }
    _ = admin.delete("/tracks/withdrawn")
    _ = put_track(admin, "duet", TestTrack { guests: ["Foe"] })
    block(ann, "foe")
    for (body, status) in [
      (`{"seed":"nothing"}`, 404),
      (`{"seed":"withdrawn"}`, 409),
      (`{"seed":"duet"}`, 409),
      (`{"seed":"a","minutes":0}`, 400),
      (`{"seed":"a","version_gap":0}`, 400),
      (`{"seed":"a","rest_hours":-1}`, 400),
      (`{"seed":"a","rest_hours":721}`, 400),
      (`{"seed":"a","rest_hours":1.5}`, 400),
      (`{"seed":"a","rest_hours":"1"}`, 400),
      (`{"seed":"a","rest_hours":null}`, 400),
      (`{"seed":"a","privat":true}`, 400),
      (`{"seed":"a","ends_at":"2027-03-01T08:00:00Z"}`, 400),
      (`{"seed":"a","ends_at":"9999-01-01T00:00:00Z"}`, 400),
      (`{"seed":"a","ends_at":"2027-03-01T10:00:00Z","minutes":5}`, 400),
    ] {
      expect ann.post("/sessions", body).status() == status
    }
  })
}

test "a session keeps the gap that was asked for, or else 5" with scenarios {
  with_admin_and_ann((admin, ann) => {
    (options, gap) = each((Options {}, 5), (Options { version_gap: 3 }, 3))
    for i in 0..gap { _ = put_track(admin, "{i}") }
    path = start_session(ann, "0", options)
    for number in 1..=gap {
      expect next_track(ann, path) != "nothing_to_play"
      complete(ann, path, number)
    }

    expect next_track(ann, path) == "nothing_to_play"
    _ = put_track(admin, "extra")
    expect next_track(ann, path) == "extra"
    complete(ann, path, gap + 1)
    expect next_track(ann, path) == "0"
  })
}

test "the music stops rather than put two versions too close" with scenarios {
  with_admin_and_ann((admin, ann) => {
    for id in ["studio", "live"] { _ = put_track(admin, id) }
    path = hear(ann, "studio", Options { version_gap: 1 })
    expect next_track(ann, path) == "live"

    _ = admin.put("/tracks/live/versions/studio", "")
    expect next_track(ann, path) == "nothing_to_play"
    _ = put_track(admin, "other")
    expect next_track(ann, path) == "other"
    replay(ann, path, 3)
    expect next_track(ann, path) == "other"
    complete(ann, path, 3)
    expect next_track(ann, path) is "studio" | "live"
  })
}

test "devices that ask at once get one pick" with scenarios {
  with_admin_and_ann((admin, ann) => {
    put_tracks(admin, ["a", "b", "c"], tags: ["folk"])
    path = hear(ann, "a")
    picks = simulate(only: [], () => tasks.map_index(3, _ => next_track(ann, path)))
    expect picks.all(pick => pick == picks[0]) and ann.get(path).int_at("plays.size") == 2
  })
}

test "a refusal of a seed, a report or a request says why" with scenarios {
  with_admin_and_ann((admin, ann) => {
    put_seed(admin)
    _ = put_track(admin, "x", TestTrack { artists: ["Bix"], tags: [] })
    put_tracks(admin, ["gone"])
    expect admin.delete("/tracks/gone").status() == 204
    block(ann, "Bix")
    expect refusal(post_session(ann, "x")) == "409 blocked"
    expect refusal(post_session(ann, "gone")) == "409 withdrawn"

    path = start_session(ann, "seed", Options { minutes: 3 })
    block(ann, "Ada")
    expect refusal(ann.post("{path}/plays/1/replay", "")) == "409 not_playable"
    complete(ann, path, 1)
    expect refusal(ann.post("{path}/plays/1/complete", "")) == "409 already_ended"
    expect next_track(ann, path) == "finished"
    expect refusal(put_request(ann, path, "seed")) == "409 finished"
  })
}

test "a pick gives its reasons, and then each preference that it gave up" with scenarios {
  with_admin_and_ann((admin, ann) => {
    for id in ["seed", "x"] {
      _ = put_track(admin, id, TestTrack { artists: ["Ada"], tags: [] })
    }

    path = hear(ann, "seed", Options { version_gap: 1, rest_hours: 0 })
    expect next_track(ann, path) == "x"
    skip(ann, path, 2, at: 5)
    expect next_track(ann, path) == "seed"
    complete(ann, path, 3)

    pick = next(ann, path)
    expect pick.int_at("number") == 4
    expect outline(pick) == `x ["discovery","variety","mood","no_repeats"]`
    expect json.decode<List<Text>>(pick.json_at("why")) == [
      "You're in the mood for Ada.",
      "The energy stays at 50.",
      "A new artist was due, but none would fit.",
      "This artist played a moment ago, but no other would fit.",
      "You've been skipping music like this, but nothing else would fit.",
      "This has already played, but nothing fresh would fit.",
    ]
  })
}
