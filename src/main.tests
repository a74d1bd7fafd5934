// These tests run the real server on a simulated network, disk and clock.
import json
import tasks
import server/access_test { Customer }
import server/request_search
import server/scenarios {
  anonymous, checkpoint, kill, Reply, set_disk_fault, start, TestClient, wait,
}
import server/two_worlds
import ./scenes/helpers {
  ask_for, block, complete, dislike_of_bix, expect_requested, hear, history_of, log_in, next,
  next_track, Options, outline, post_session, post_skip, put_request, put_seed, put_track,
  put_tracks, replay, request_of, sign_up, skip, skip_seed, start_session, take_back, tastes,
  TestTrack, unblock, with_admin_and_ann, with_old_data, with_seed_a_and_b, with_server,
}

type Write =
  | put_track
  | withdraw
  | link
  | unlink
  | appoint
  | dismiss
  | block
  | unblock
  | unblock_by_query
  | start_session
  | delete_session
  | complete
  | skip
  | replay
  | ask_for
  | take_back
  | forget
  | forget_history
  | forget_track

// `path` is a session that's playing the track "a".
fn send(caller: TestClient, write: Write, path: Str) -> Reply {
  match write {
    :put_track => put_track(caller, "b", TestTrack { title: "Another song" })
    :withdraw => caller.delete("/tracks/b")
    :link => caller.put("/tracks/a/versions/b", "")
    :unlink => caller.delete("/tracks/b/versions")
    :appoint => caller.put("/curators/cy", "")
    :dismiss => caller.delete("/curators/cy")
    :block => caller.post("/blocks", `{"artist":"Foe"}`)
    :unblock => caller.delete("/blocks/foe")
    :unblock_by_query => caller.delete("/blocks?artist=foe")
    :start_session => post_session(caller, "a")
    :delete_session => caller.delete(path)
    :complete => caller.post("{path}/plays/1/complete", "")
    :skip => post_skip(caller, path, 1, at: 1)
    :replay => caller.post("{path}/plays/1/replay", "")
    :ask_for => put_request(caller, path, "a")
    :take_back => caller.delete("{path}/request")
    :forget => caller.delete("/taste")
    :forget_history => caller.delete("/history")
    :forget_track => caller.delete("/history/b")
  }
}

// What the admin can see of everything that a Write changes, and whether Cy is a curator.
fn all_shown(admin: TestClient, cy: TestClient) -> List<Text> {
  ["/tracks", "/tracks/a/versions", "/blocks", "/sessions", "/taste", "/history"].map(
    path => admin.get(path).body
  ) + ["{cy.delete("/tracks/nothing").status()}"]
}

test "whatever comes in between, a repeat of any write gets its first reply and changes nothing"
    with scenarios {
  write = each(Write.all)
  with_server(() => {
    (admin, cy) = (log_in("admin"), sign_up("cy"))
    for id in ["a", "b"] { _ = put_track(admin, id) }
    block(admin, "Foe")
    _ = hear(admin, "b")
    (path, retrying) = (start_session(admin, "a"), admin.with_header("idempotency-key", "k"))
    first = send(retrying, write, path)
    expect first.status() < 300

    for between in Write.all {
      _ = send(admin, between, start_session(admin, "a"))
      before = all_shown(admin, cy)
      again = send(retrying, write, path)
      expect (again.status(), again.body) == (first.status(), first.body)
      expect all_shown(admin, cy) == before
    }
  })
}

test "nobody else can tell what Ann listens to or blocks" with scenarios {
  two_worlds.run(with_server, worlds => {
    (ann, bo) = (set_up_customer("ann").people[0], set_up_customer("bo").people[0])
    _ = worlds.secretly(owner: ann, outsiders: [bo, anonymous()], () => {
      block(ann, "Secret Foe")
      ann.post("{start_session(ann, "c")}/plays/1/complete", "")
    })
  })
}

test "not even an admin can tell what Ann skips, or hears in private" with scenarios {
  set_time_limit(5m)
  two_worlds.run(with_server, worlds => {
    (admin, ann, bo) = (log_in("admin"), sign_up("ann"), sign_up("bo"))
    put_tracks(admin, ["a", "b", "c"], tags: ["folk"])
    secret = worlds.secretly(owner: ann, outsiders: [bo, admin], () => {
      block(ann, "c")
      _ = skip_seed(ann, "b", at: 1)
      started = post_session(ann, "a", Options { private: true })
      ask_for(ann, "/sessions/{started.text_at("id")}", "b")
      started
    })

    // These refusals and picks are compared too.
    hers = "/sessions/{secret.text_at("id")}"
    for outsider in [bo, admin] {
      for action in ["next", "plays/1/replay", "plays/1/complete"] {
        expect outsider.post("{hers}/{action}", "").status() == 404
      }

      expect put_request(outsider, hers, "a").status() == 404
      expect outsider.delete("{hers}/request").status() == 404
      expect outsider.delete(hers).status() == 404
      expect outsider.delete("/blocks?artist=c").status() == 404
      expect outsider.delete("/history/b").status() == 404
      path = start_session(outsider, "c")
      for number in 1..=2 {
        complete(outsider, path, number)
        expect next_track(outsider, path) is "a" | "b"
      }
    }

    worlds.also_get(["/sessions?limit=1", "/taste?limit=1", "/history?limit=1"])
  })
}

// One listener, with something in each table. The tests below find the routes by themselves.
fn set_up_customer(name: Str) -> Customer {
  (listener, spare, admin) = (sign_up(name), log_in(name), log_in("admin"))
  for id in ["a", "b", "c"] { _ = put_track(admin, id) }
  _ = admin.put("/tracks/a/versions/b", "")
  _ = admin.put("/curators/{name}", "")
  _ = admin.delete("/curators/{name}")
  for artist in ["{name}-foe", "{name}-pest", "{name}-bore"] { block(listener, artist) }
  _ = listener.delete("/blocks?artist={name}-bore")
  _ = listener.delete("/blocks/{name}-pest")
  _ = put_track(admin, "{name}-song", TestTrack { artists: ["{name}-band"] })
  path = start_session(listener, "{name}-song", Options { minutes: 30 })
  replay(listener, path, 1)
  take_back(listener, path)
  ask_for(listener, path, "c")
  _ = start_session(listener, "a", Options { ends_at: "2027-03-01T23:00:00Z" })
  Customer {
    people: [listener],
    staff: [admin],
    staff_only: [
      "PUT /tracks/:id",
      "DELETE /tracks/:id",
      "PUT /tracks/:id/versions/:other",
      "DELETE /tracks/:id/versions",
      "/curators/*",
    ],
    leavers: [(spare, spare.new_request("POST", "/logout", ""))],
  }
}

test "each route keeps listeners apart" with scenarios {
  set_time_limit(5m)

  // The catalog is the same for everyone, and anyone may start from or ask for any track in it.
  access_test.run(with_server, set_up_customer, [
    :shared("/tracks/*"),
    :shared_input("POST /sessions", "seed"),
    :shared_input("PUT /sessions/:id/request", "track"),
  ])
}

test "no sequence of requests breaks a rule" (seed: request_search.Seed) with scenarios {
  request_search.run(with_server, seed, set_up_customer)
}

test "a session shows its one request, until that's replaced or taken back" with scenarios {
  with_seed_a_and_b((_, ann) => {
    (other, path) = (start_session(ann, "a"), start_session(ann, "seed"))
    before = ann.get(path).body
    for id in ["a", "b"] {
      ask_for(ann, path, id)
      expect request_of(ann, path) == id and request_of(ann, other) is none
      expect ann.get("/sessions").text_at("items.0.request") == id
    }

    for _ in 0..2 { take_back(ann, path) }
    expect request_of(ann, path) is none and ann.get(path).body == before
  })
}

test "a request that's refused leaves the one that's there" with scenarios {
  with_seed_a_and_b((admin, ann) => {
    put_tracks(admin, ["gone"])
    _ = admin.delete("/tracks/gone")
    (path, bo) = (start_session(ann, "seed"), sign_up("bo"))
    ask_for(ann, path, "b")
    for (body, status) in [
      (`{"track":"nothing"}`, 404),
      (`{"track":""}`, 404),
      (`{"track":"gone"}`, 409),
      (`{}`, 400),
      (`{"track":null}`, 400),
      (`{"track":1}`, 400),
    ] {
      expect ann.put("{path}/request", body).status() == status
    }

    for (caller, unknown) in [(bo, path), (ann, "/sessions/nothing")] {
      expect put_request(caller, unknown, "a").status() == 404
      expect caller.delete("{unknown}/request").status() == 404
    }

    expect request_of(ann, path) == "b"
  })
}

test "a session that finishes drops its request, and takes no other" with scenarios {
  with_seed_a_and_b((_, ann) => {
    path = start_session(ann, "seed", Options { minutes: 3 })
    ask_for(ann, path, "seed")  // It's too soon for a repeat.
    complete(ann, path, 1)
    expect next_track(ann, path) == "finished" and request_of(ann, path) is none
    expect put_request(ann, path, "a").status() == 409
    expect put_request(ann, path, "nothing").status() == 404
    take_back(ann, path)
  })
}

// The next track is this one, which the radio picked.
fn expect_picked(listener: TestClient, path: Str, number: Int, id: Str) {
  playing = next(listener, path)
  expect playing.text_at("track.id") == id and playing.int_at("number") == number
  expect not playing.contains("You asked")
}

test "a request waits for the track that's playing, and later picks go on from it" with scenarios {
  with_seed_a_and_b((admin, ann) => {
    _ = admin.delete("/tracks/b")
    for (id, energy) in [("loud", 90), ("near", 80)] {
      _ = put_track(admin, id, TestTrack { artists: [id], tags: [], energy })
    }

    path = start_session(ann, "seed")
    ask_for(ann, path, "loud")
    expect next_track(ann, path) == "seed"
    replay(ann, path, 1)
    expect next_track(ann, path) == "seed"
    complete(ann, path, 1)
    expect request_of(ann, path) == "loud"
    expect ann.get("/sessions").text_at("items.0.request") == "loud"

    for _ in 0..2 { expect_requested(ann, path, 2, "loud") }
    complete(ann, path, 2)
    expect_picked(ann, path, 3, "near")
    expect outline(next(ann, path)) == "near []"
  })
}

test "the latest request outlasts a restart, and one that's taken back doesn't play"
    with scenarios {
  with_seed_a_and_b((admin, ann) => {
    put_tracks(admin, ["c"])
    path = hear(ann, "seed")
    for id in ["b", "c"] { ask_for(ann, path, id) }
    kill()
    start([])
    expect_requested(ann, path, 2, "c")

    ask_for(ann, path, "b")
    for _ in 0..2 { take_back(ann, path) }
    complete(ann, path, 2)
    expect_picked(ann, path, 3, "a")
  })
}

test "a request plays even if its song is resting" with scenarios {
  with_seed_a_and_b((_, ann) => {
    _ = hear(ann, "b")
    path = hear(ann, "seed")
    ask_for(ann, path, "b")
    expect_requested(ann, path, 2, "b")
  })
}

test "a request plays however long it is, and even if the time is up" with scenarios {
  options = each(Options { minutes: 5 }, Options { ends_at: "2027-03-01T09:05:00Z" })
  with_seed_a_and_b((admin, ann) => {
    _ = admin.delete("/tracks/b")
    _ = put_track(admin, "long", TestTrack { artists: ["Cy"], tags: [], seconds: 1_000 })
    path = hear(ann, "seed", options)
    ask_for(ann, path, "long")
    expect_requested(ann, path, 2, "long")
    wait(1_000s)
    complete(ann, path, 2)
    expect ann.get(path).int_at("seconds_heard") == 1_200

    ask_for(ann, path, "a")
    expect_requested(ann, path, 3, "a")
    complete(ann, path, 3)
    expect next_track(ann, path) == "finished" and put_request(ann, path, "a").status() == 409
  })
}

test "a dislike that's asked for plays, even in the last five minutes" with scenarios {
  is_asked_for = each(false, true)
  with_old_data(:second, dislike_of_bix, (admin, ann) => {
    put_seed(admin)
    _ = put_track(admin, "b", TestTrack { artists: ["Bix"], tags: [] })
    path = hear(ann, "seed", Options { minutes: 6 })
    if is_asked_for {
      ask_for(ann, path, "b")
      expect_requested(ann, path, 2, "b")
    } else {
      expect next_track(ann, path) == "finished"
    }
  })
}

// The listener's lasting tastes and history, and the session's mood.
fn all_learned(listener: TestClient, path: Str) -> List<Text> {
  [listener.get("/taste").body, listener.get("/history").body, listener.get(path).json_at("mood")]
}

test "asking teaches nothing, and a report on the play teaches as any other does" with scenarios {
  is_private = each(false, true)
  with_seed_a_and_b((_, ann) => {
    path = hear(ann, "seed", Options { private: is_private })
    before = all_learned(ann, path)
    ask_for(ann, path, "b")
    expect all_learned(ann, path) == before
    expect_requested(ann, path, 2, "b")
    expect all_learned(ann, path) == before

    skip(ann, path, 2, at: 5)
    expect ann.get(path).json_at("mood.1") == `{"kind":"track","name":"b","score":-4}`
    if is_private {
      expect tastes(ann).is_empty() and history_of(ann).is_empty()
    } else {
      expect tastes(ann).has("track b -1") and history_of(ann).has("b")
    }
  })
}

test "a repeat of a request that has played doesn't ask again" with scenarios {
  with_seed_a_and_b((_, ann) => {
    (path, retrying) = (start_session(ann, "seed"), ann.with_header("idempotency-key", "k1"))
    ask_for(retrying, path, "b")
    complete(ann, path, 1)
    expect_requested(ann, path, 2, "b")
    ask_for(retrying, path, "b")
    expect request_of(ann, path) is none
  })
}

test "a request that's blocked or withdrawn waits, and the radio plays on" with scenarios {
  obstacle = each("earlier block", "block", "guest", "withdrawal")
  with_seed_a_and_b((admin, ann) => {
    path = hear(ann, "seed")
    block(ann, if obstacle == "earlier block" { "b" } else { "Foe" })
    ask_for(ann, path, "b")
    if obstacle == "block" { block(ann, "b") }
    if obstacle == "guest" { _ = put_track(admin, "b", TestTrack { guests: ["Foe"] }) }
    if obstacle == "withdrawal" { _ = admin.delete("/tracks/b") }
    expect_picked(ann, path, 2, "a")
    complete(ann, path, 2)
    expect next_track(ann, path) == "nothing_to_play" and request_of(ann, path) == "b"

    _ = ann.delete("/blocks/b")
    put_tracks(admin, ["b"])
    expect_requested(ann, path, 3, "b")
  })
}

test "a request for a repeat or another version plays as soon as the gap allows" with scenarios {
  wanted = each("seed", "live")
  with_seed_a_and_b((admin, ann) => {
    put_tracks(admin, ["live"])
    path = start_session(ann, "seed", Options { version_gap: 2 })
    ask_for(ann, path, wanted)
    _ = admin.put("/tracks/live/versions/seed", "")
    for at, id in ["a", "b"] {
      complete(ann, path, at + 1)
      expect_picked(ann, path, at + 2, id)
      expect request_of(ann, path) == wanted
    }

    complete(ann, path, 3)
    expect_requested(ann, path, 4, wanted)
  })
}

test "a request follows a track that's interrupted, and is used up even if it is too"
    with scenarios {
  with_seed_a_and_b((_, ann) => {
    path = start_session(ann, "seed")
    ask_for(ann, path, "b")
    block(ann, "Ada")
    expect_requested(ann, path, 2, "b")
    block(ann, "b")
    expect_picked(ann, path, 3, "a")
    expect request_of(ann, path) is none
  })
}

fn count_requested(listener: TestClient, path: Str) -> Int {
  listener.get(path).body.count("You asked for this track.")
}

test "a request that races with devices' picks is played once, or is kept" with scenarios {
  with_seed_a_and_b((_, ann) => {
    path = hear(ann, "seed")
    picks = simulate(only: [], () => tasks.map_index(3, device => {
      if device == 0 { ask_for(ann, path, "b") }
      next_track(ann, path)
    }))

    expect picks.all(pick => pick == picks[0]) and ann.get(path).int_at("plays.size") == 2
    if picks[0] == "a" {
      expect request_of(ann, path) == "b"
      complete(ann, path, 2)
    }

    expect next_track(ann, path) == "b" and request_of(ann, path) is none
    expect count_requested(ann, path) == 1
  })
}

test "a device that keeps changing its request doesn't keep another from playing" with scenarios {
  with_seed_a_and_b((_, ann) => {
    path = hear(ann, "seed")
    simulate(only: [], () => {
      _ = tasks.map_index(3, device => if device == 0 {
        expect next_track(ann, path) is "a" | "b"
      } else {
        for _ in 0..3 {
          ask_for(ann, path, if device == 1 { "b" } else { "seed" })
          take_back(ann, path)
        }
      })
    })
  })
}

test "whatever fails, a request that's retried gives exactly one play" with scenarios {
  with_seed_a_and_b((_, ann) => {
    (path, retrying) = (hear(ann, "seed"), ann.with_header("idempotency-key", "k"))
    reply = simulate(() => {
      asked = put_request(retrying, path, "b")
      if asked.end is :status(204) { _ = next(ann, path) }
      asked
    })

    if reply.end is :status(204) {
      expect (request_of(ann, path) == "b") == (count_requested(ann, path) == 0)
    }

    for _ in 0..2 {
      ask_for(retrying, path, "b")
      expect_requested(ann, path, 2, "b")
    }
  })
}

// The audit log writes some of its lines a little later.
fn log_lines_with(since: scenarios.Checkpoint, word: Str) -> List<Text> {
  wait(1m)
  since.log_lines().filter(line => line.lower_ascii().contains(word))
}

test "the log names a track that a curator put, and not what a listener did with it"
    with scenarios {
  with_admin_and_ann((admin, ann) => {
    since = checkpoint()
    _ = put_track(admin, "secret", TestTrack { artists: ["Hush"] })
    path = hear(ann, "secret")
    for status in [204, 404] { expect ann.delete("/history/secret").status() == status }
    ask_for(ann, path, "secret")
    block(ann, "Hush")
    unblock(ann, "Hush")
    expect ann.delete("/me").status() == 204

    lines = log_lines_with(since, "secret")
    expect lines.size == 1 and lines[0].contains("PUT /tracks/:id")
    expect log_lines_with(since, "hush").is_empty()
  })
}

// Calls the route with this word wherever a request can hold it, in ways that work and that don't.
fn send_everywhere(caller: TestClient, method: Str, pattern: Str, word: Str) {
  own_session = start_session(caller, "secret").trim_prefix("/sessions/")
  bodies =
    ["seed", "track", "artist", "at", word].map(name => json.object().put(name, word).finish())
  for path in scenarios.fill_in_path(pattern, [word, "1", own_session]) {
    for query in ["", "?search={word}", "?artist={word}", "?from={word}"] {
      _ = caller.call(method, path + query, "")
    }

    for body in bodies { _ = caller.call(method, path, body) }
    _ = caller.with_header("idempotency-key", word).call(method, path, word)
  }
}

test "on any route, nothing that a listener sends or hears reaches the log" with scenarios {
  set_time_limit(120s)
  (is_curator, word) = (each(false, true), each("secret", "hush"))
  with_admin_and_ann((admin, ann) => {
    _ = put_track(admin, "secret", TestTrack {
      title: "Hush now",
      artists: ["Hush"],
      guests: ["The Hush Band"],
      tags: ["hush"],
    })

    if is_curator { _ = admin.put("/curators/ann", "") }
    since = checkpoint()
    for (method, pattern) in scenarios.served_routes() {
      is_curating = is_curator and method != "GET" and pattern.starts_with("/tracks")
      if is_curating or pattern is "/logout" | "/me" { continue }
      _ = hear(ann, "secret")
      send_everywhere(ann, method, pattern, word)
      _ = ann.delete("/blocks/hush")
    }

    set_disk_fault(:full)
    expect ann.post("/blocks", `{"artist":"Hush"}`).status() == 507
    expect post_session(ann, "secret").status() == 507
    set_disk_fault(:ok)
    expect ann.delete("/me").status() == 204
    expect not log_lines_with(since, "delete /history/:id").is_empty()
    for secret in ["secret", "hush"] { expect log_lines_with(since, secret) == [] }
  })
}

test "the log says which track a curator changed" with scenarios {
  write = each(Write.put_track, :withdraw, :link, :unlink)
  with_server(() => {
    admin = log_in("admin")
    put_tracks(admin, ["a", "b"])
    since = checkpoint()
    expect send(admin, write, "").status() < 300
    expect since.was_logged(if write is :link { " on a" } else { " on b" })
  })
}
