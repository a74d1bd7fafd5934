// These tests find every route by themselves. The scenes about one subject are in scenes/.
import server/access_test { Customer }
import server/request_search
import server/scenarios { anonymous }
import server/two_worlds
import ./scenes/helpers {
  ask_for, block, complete, log_in, next_track, Options, post_session, put_request, put_track,
  put_tracks, replay, sign_up, skip_seed, start_session, take_back, TestTrack, with_server,
}

// One listener, with something in each table. The tests below find the routes by themselves.
fn set_up_customer(name: Str) -> Customer {
  (listener, spare, admin) = (sign_up(name), log_in(name), log_in("admin"))
  for id in ["a", "b", "c"] { _ = put_track(admin, id) }
  _ = admin.put("/tracks/a/versions/b", "")
  _ = admin.put("/curators/{name}", "")
  _ = admin.delete("/curators/{name}")
  for artist in ["{name}-foe", "{name}-pest", "{name}-bore"] { block(listener, artist) }
  _ = listener.delete("/blocks?artist={name}-bore")
  _ = listener.delete("/blocks/{name}-pest")
  _ = put_track(admin, "{name}-song", TestTrack { artists: ["{name}-band"] })
  path = start_session(listener, "{name}-song", Options { minutes: 30 })
  replay(listener, path, 1)
  take_back(listener, path)
  ask_for(listener, path, "c")
  _ = start_session(listener, "a", Options { ends_at: "2027-03-01T23:00:00Z" })
  Customer {
    people: [listener],
    staff: [admin],
    staff_only: [
      "PUT /tracks/:id",
      "DELETE /tracks/:id",
      "PUT /tracks/:id/versions/:other",
      "DELETE /tracks/:id/versions",
      "/curators/*",
    ],
    leavers: [(spare, spare.new_request("POST", "/logout", ""))],
  }
}

test "each route keeps listeners apart" with scenarios {
  set_time_limit(5m)

  // The catalog is the same for everyone, and anyone may start from or ask for any track in it.
  access_test.run(with_server, set_up_customer, [
    :shared("/tracks/*"),
    :shared_input("POST /sessions", "seed"),
    :shared_input("PUT /sessions/:id/request", "track"),
  ])
}

test "no sequence of requests breaks a rule" (seed: request_search.Seed) with scenarios {
  request_search.run(with_server, seed, set_up_customer)
}

test "nobody else can tell what Ann listens to or blocks" with scenarios {
  two_worlds.run(with_server, worlds => {
    (ann, bo) = (set_up_customer("ann").people[0], set_up_customer("bo").people[0])
    _ = worlds.secretly(owner: ann, outsiders: [bo, anonymous()], () => {
      block(ann, "Secret Foe")
      ann.post("{start_session(ann, "c")}/plays/1/complete", "")
    })
  })
}

test "not even an admin can tell what Ann skips, or hears in private" with scenarios {
  set_time_limit(5m)
  two_worlds.run(with_server, worlds => {
    (admin, ann, bo) = (log_in("admin"), sign_up("ann"), sign_up("bo"))
    put_tracks(admin, ["a", "b", "c"], tags: ["folk"])
    secret = worlds.secretly(owner: ann, outsiders: [bo, admin], () => {
      block(ann, "c")
      _ = skip_seed(ann, "b", at: 1)
      started = post_session(ann, "a", Options { private: true })
      ask_for(ann, "/sessions/{started.text_at("id")}", "b")
      started
    })

    // These refusals and picks are compared too.
    hers = "/sessions/{secret.text_at("id")}"
    for outsider in [bo, admin] {
      for action in ["next", "plays/1/replay", "plays/1/complete"] {
        expect outsider.post("{hers}/{action}", "").status() == 404
      }

      expect put_request(outsider, hers, "a").status() == 404
      expect outsider.delete("{hers}/request").status() == 404
      expect outsider.delete(hers).status() == 404
      expect outsider.delete("/blocks?artist=c").status() == 404
      expect outsider.delete("/history/b").status() == 404
      path = start_session(outsider, "c")
      for number in 1..=2 {
        complete(outsider, path, number)
        expect next_track(outsider, path) is "a" | "b"
      }
    }

    worlds.also_get(["/sessions?limit=1", "/taste?limit=1", "/history?limit=1"])
  })
}
