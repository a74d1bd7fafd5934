// These tests run the real server on a simulated network, disk and clock.
import json
import server/access_test { Customer }
import server/request_search
import server/scenarios { anonymous, checkpoint, Reply, set_disk_fault, TestClient, wait }
import server/two_worlds
import ./scenes/helpers {
  ask_for, block, complete, hear, log_in, next_track, Options, post_session, post_skip, put_request,
  put_track, put_tracks, replay, sign_up, skip_seed, start_session, take_back, TestTrack, unblock,
  with_admin_and_ann, with_server,
}

type Write =
  | put_track
  | withdraw
  | link
  | unlink
  | appoint
  | dismiss
  | block
  | unblock
  | unblock_by_query
  | start_session
  | delete_session
  | complete
  | skip
  | replay
  | ask_for
  | take_back
  | forget
  | forget_history
  | forget_track

// `path` is a session that's playing the track "a".
fn send(caller: TestClient, write: Write, path: Str) -> Reply {
  match write {
    :put_track => put_track(caller, "b", TestTrack { title: "Another song" })
    :withdraw => caller.delete("/tracks/b")
    :link => caller.put("/tracks/a/versions/b", "")
    :unlink => caller.delete("/tracks/b/versions")
    :appoint => caller.put("/curators/cy", "")
    :dismiss => caller.delete("/curators/cy")
    :block => caller.post("/blocks", `{"artist":"Foe"}`)
    :unblock => caller.delete("/blocks/foe")
    :unblock_by_query => caller.delete("/blocks?artist=foe")
    :start_session => post_session(caller, "a")
    :delete_session => caller.delete(path)
    :complete => caller.post("{path}/plays/1/complete", "")
    :skip => post_skip(caller, path, 1, at: 1)
    :replay => caller.post("{path}/plays/1/replay", "")
    :ask_for => put_request(caller, path, "a")
    :take_back => caller.delete("{path}/request")
    :forget => caller.delete("/taste")
    :forget_history => caller.delete("/history")
    :forget_track => caller.delete("/history/b")
  }
}

// What the admin can see of everything that a Write changes, and whether Cy is a curator.
fn all_shown(admin: TestClient, cy: TestClient) -> List<Text> {
  ["/tracks", "/tracks/a/versions", "/blocks", "/sessions", "/taste", "/history"].map(
    path => admin.get(path).body
  ) + ["{cy.delete("/tracks/nothing").status()}"]
}

test "whatever comes in between, a repeat of any write gets its first reply and changes nothing"
    with scenarios {
  write = each(Write.all)
  with_server(() => {
    (admin, cy) = (log_in("admin"), sign_up("cy"))
    for id in ["a", "b"] { _ = put_track(admin, id) }
    block(admin, "Foe")
    _ = hear(admin, "b")
    (path, retrying) = (start_session(admin, "a"), admin.with_header("idempotency-key", "k"))
    first = send(retrying, write, path)
    expect first.status() < 300

    for between in Write.all {
      _ = send(admin, between, start_session(admin, "a"))
      before = all_shown(admin, cy)
      again = send(retrying, write, path)
      expect (again.status(), again.body) == (first.status(), first.body)
      expect all_shown(admin, cy) == before
    }
  })
}

test "nobody else can tell what Ann listens to or blocks" with scenarios {
  two_worlds.run(with_server, worlds => {
    (ann, bo) = (set_up_customer("ann").people[0], set_up_customer("bo").people[0])
    _ = worlds.secretly(owner: ann, outsiders: [bo, anonymous()], () => {
      block(ann, "Secret Foe")
      ann.post("{start_session(ann, "c")}/plays/1/complete", "")
    })
  })
}

test "not even an admin can tell what Ann skips, or hears in private" with scenarios {
  set_time_limit(5m)
  two_worlds.run(with_server, worlds => {
    (admin, ann, bo) = (log_in("admin"), sign_up("ann"), sign_up("bo"))
    put_tracks(admin, ["a", "b", "c"], tags: ["folk"])
    secret = worlds.secretly(owner: ann, outsiders: [bo, admin], () => {
      block(ann, "c")
      _ = skip_seed(ann, "b", at: 1)
      started = post_session(ann, "a", Options { private: true })
      ask_for(ann, "/sessions/{started.text_at("id")}", "b")
      started
    })

    // These refusals and picks are compared too.
    hers = "/sessions/{secret.text_at("id")}"
    for outsider in [bo, admin] {
      for action in ["next", "plays/1/replay", "plays/1/complete"] {
        expect outsider.post("{hers}/{action}", "").status() == 404
      }

      expect put_request(outsider, hers, "a").status() == 404
      expect outsider.delete("{hers}/request").status() == 404
      expect outsider.delete(hers).status() == 404
      expect outsider.delete("/blocks?artist=c").status() == 404
      expect outsider.delete("/history/b").status() == 404
      path = start_session(outsider, "c")
      for number in 1..=2 {
        complete(outsider, path, number)
        expect next_track(outsider, path) is "a" | "b"
      }
    }

    worlds.also_get(["/sessions?limit=1", "/taste?limit=1", "/history?limit=1"])
  })
}

// One listener, with something in each table. The tests below find the routes by themselves.
fn set_up_customer(name: Str) -> Customer {
  (listener, spare, admin) = (sign_up(name), log_in(name), log_in("admin"))
  for id in ["a", "b", "c"] { _ = put_track(admin, id) }
  _ = admin.put("/tracks/a/versions/b", "")
  _ = admin.put("/curators/{name}", "")
  _ = admin.delete("/curators/{name}")
  for artist in ["{name}-foe", "{name}-pest", "{name}-bore"] { block(listener, artist) }
  _ = listener.delete("/blocks?artist={name}-bore")
  _ = listener.delete("/blocks/{name}-pest")
  _ = put_track(admin, "{name}-song", TestTrack { artists: ["{name}-band"] })
  path = start_session(listener, "{name}-song", Options { minutes: 30 })
  replay(listener, path, 1)
  take_back(listener, path)
  ask_for(listener, path, "c")
  _ = start_session(listener, "a", Options { ends_at: "2027-03-01T23:00:00Z" })
  Customer {
    people: [listener],
    staff: [admin],
    staff_only: [
      "PUT /tracks/:id",
      "DELETE /tracks/:id",
      "PUT /tracks/:id/versions/:other",
      "DELETE /tracks/:id/versions",
      "/curators/*",
    ],
    leavers: [(spare, spare.new_request("POST", "/logout", ""))],
  }
}

test "each route keeps listeners apart" with scenarios {
  set_time_limit(5m)

  // The catalog is the same for everyone, and anyone may start from or ask for any track in it.
  access_test.run(with_server, set_up_customer, [
    :shared("/tracks/*"),
    :shared_input("POST /sessions", "seed"),
    :shared_input("PUT /sessions/:id/request", "track"),
  ])
}

test "no sequence of requests breaks a rule" (seed: request_search.Seed) with scenarios {
  request_search.run(with_server, seed, set_up_customer)
}

// The audit log writes some of its lines a little later.
fn log_lines_with(since: scenarios.Checkpoint, word: Str) -> List<Text> {
  wait(1m)
  since.log_lines().filter(line => line.lower_ascii().contains(word))
}

test "the log names a track that a curator put, and not what a listener did with it"
    with scenarios {
  with_admin_and_ann((admin, ann) => {
    since = checkpoint()
    _ = put_track(admin, "secret", TestTrack { artists: ["Hush"] })
    path = hear(ann, "secret")
    for status in [204, 404] { expect ann.delete("/history/secret").status() == status }
    ask_for(ann, path, "secret")
    block(ann, "Hush")
    unblock(ann, "Hush")
    expect ann.delete("/me").status() == 204

    lines = log_lines_with(since, "secret")
    expect lines.size == 1 and lines[0].contains("PUT /tracks/:id")
    expect log_lines_with(since, "hush").is_empty()
  })
}

// Calls the route with this word wherever a request can hold it, in ways that work and that don't.
fn send_everywhere(caller: TestClient, method: Str, pattern: Str, word: Str) {
  own_session = start_session(caller, "secret").trim_prefix("/sessions/")
  bodies =
    ["seed", "track", "artist", "at", word].map(name => json.object().put(name, word).finish())
  for path in scenarios.fill_in_path(pattern, [word, "1", own_session]) {
    for query in ["", "?search={word}", "?artist={word}", "?from={word}"] {
      _ = caller.call(method, path + query, "")
    }

    for body in bodies { _ = caller.call(method, path, body) }
    _ = caller.with_header("idempotency-key", word).call(method, path, word)
  }
}

test "on any route, nothing that a listener sends or hears reaches the log" with scenarios {
  set_time_limit(120s)
  (is_curator, word) = (each(false, true), each("secret", "hush"))
  with_admin_and_ann((admin, ann) => {
    _ = put_track(admin, "secret", TestTrack {
      title: "Hush now",
      artists: ["Hush"],
      guests: ["The Hush Band"],
      tags: ["hush"],
    })

    if is_curator { _ = admin.put("/curators/ann", "") }
    since = checkpoint()
    for (method, pattern) in scenarios.served_routes() {
      is_curating = is_curator and method != "GET" and pattern.starts_with("/tracks")
      if is_curating or pattern is "/logout" | "/me" { continue }
      _ = hear(ann, "secret")
      send_everywhere(ann, method, pattern, word)
      _ = ann.delete("/blocks/hush")
    }

    set_disk_fault(:full)
    expect ann.post("/blocks", `{"artist":"Hush"}`).status() == 507
    expect post_session(ann, "secret").status() == 507
    set_disk_fault(:ok)
    expect ann.delete("/me").status() == 204
    expect not log_lines_with(since, "delete /history/:id").is_empty()
    for secret in ["secret", "hush"] { expect log_lines_with(since, secret) == [] }
  })
}

test "the log says which track a curator changed" with scenarios {
  write = each(Write.put_track, :withdraw, :link, :unlink)
  with_server(() => {
    admin = log_in("admin")
    put_tracks(admin, ["a", "b"])
    since = checkpoint()
    expect send(admin, write, "").status() < 300
    expect since.was_logged(if write is :link { " on a" } else { " on b" })
  })
}
