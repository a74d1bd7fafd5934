// Supplying, linking and finding tracks.
import json
import server/scenarios { anonymous, kill, start }
import ./helpers {
  log_in, put_seed, put_track, put_tracks, sign_up, TestTrack, with_admin_and_ann, with_server,
}

test "only a curator supplies tracks, and they survive a crash" with scenarios {
  with_server(() => {
    admin = log_in("admin")
    expect put_track(anonymous(), "a").status() == 401
    expect put_track(sign_up("ann"), "a").status() == 403
    expect put_track(admin, "a").status() == 201

    kill()
    start([])
    expect log_in("ann").get("/tracks/a").text_at("artists.0") == "Band"
    expect put_track(admin, "a").status() == 200
  })
}

test "a track that makes no sense is refused" with scenarios {
  with_server(() => {
    admin = log_in("admin")
    for track in [
      TestTrack { title: " " },
      TestTrack { artists: [] },
      TestTrack { guests: [""] },
      TestTrack { energy: 101 },
      TestTrack { seconds: 0 },
    ] {
      expect put_track(admin, "a", track).status() == 400
    }
  })
}

test "links join whole families of versions, and outlast an edit" with scenarios {
  with_server(() => {
    admin = log_in("admin")
    for id in ["a", "b", "c", "d"] { _ = put_track(admin, id) }
    for path in ["a/versions/b", "c/versions/d", "b/versions/d", "a/versions/a"] {
      expect admin.put("/tracks/{path}", "").status() == 204
    }

    _ = put_track(admin, "c", TestTrack { title: "Song (live)" })
    expect admin.get("/tracks/a/versions").json_at("versions") == `["a","b","c","d"]`

    expect admin.delete("/tracks/b/versions").status() == 204
    expect admin.get("/tracks/a/versions").json_at("versions") == `["a","c","d"]`
    expect admin.get("/tracks/b/versions").json_at("versions") == `["b"]`
    expect admin.put("/tracks/a/versions/nothing", "").status() == 404
  })
}

type FourTracks = Int where 0 <= it < 4

type Curating =
  | link(FourTracks, FourTracks)
  | unlink(FourTracks)
  | replace(FourTracks)
  | withdraw(FourTracks)

type Curatings = List<Curating> where it.size <= 10

test "whatever curators do, versions agree with a plain list" (steps: Curatings) with scenarios {
  with_server(() => {
    admin = log_in("admin")
    for i in 0..4 { _ = put_track(admin, "{i}") }
    var songs: List<Int> = [0, 1, 2, 3]
    for at, step in steps {
      reply = match step {
        :link(a, b) => {
          (kept, merged) = (songs[a], songs[b])
          songs = songs.map(song => if song == merged { kept } else { song })
          admin.put("/tracks/{a}/versions/{b}", "")
        }
        :unlink(a) => {
          songs[a] = 4 + at
          admin.delete("/tracks/{a}/versions")
        }
        :replace(a) => put_track(admin, "{a}", TestTrack { title: "Take {at}" })
        :withdraw(a) => admin.delete("/tracks/{a}")
      }

      expect reply.status() == if step is :replace(_) { 200 } else { 204 }
      for i in 0..4 {
        family = [0, 1, 2, 3].filter(other => songs[other] == songs[i]).map(other => "{other}")
        expect admin.get("/tracks/{i}/versions").json_at("versions") == json.encode(family)
      }
    }
  })
}

test "a search finds titles, artists, guests and tags, but nothing withdrawn" with scenarios {
  with_admin_and_ann((admin, ann) => {
    _ = put_track(admin, "a", TestTrack { title: "Blue Moon" })
    _ = put_track(admin, "b", TestTrack { artists: ["Moondog"] })
    _ = put_track(admin, "c", TestTrack { guests: ["Keith Moon"] })
    _ = put_track(admin, "d", TestTrack { tags: ["moonlit"] })
    _ = put_track(admin, "e")
    first = ann.get("/tracks?search=MOON&limit=3")
    expect first.int_at("items.size") == 3
    rest = ann.get("/tracks?search=MOON&from={first.text_at("next")}")
    expect rest.int_at("items.size") == 1 and rest.text_at("items.0.id") == "d"

    expect admin.delete("/tracks/a").status() == 204
    expect ann.get("/tracks?search=blue").int_at("items.size") == 0
    _ = put_track(admin, "a", TestTrack { title: "Blue Moon" })
    expect ann.get("/tracks?search=blue").int_at("items.size") == 1
  })
}

test "a withdrawn track is still shown and is still a version, but isn't listed" with scenarios {
  with_admin_and_ann((admin, ann) => {
    put_seed(admin)
    _ = put_track(admin, "x", TestTrack { artists: [" Bix", "BIX", "Cy"], tags: [] })
    expect admin.put("/tracks/x/versions/seed", "").status() == 204
    expect admin.delete("/tracks/x").status() == 204

    shown = ann.get("/tracks/x")
    expect shown.status() == 200
    expect shown.json_at("artists") == `["Bix","Cy"]` and shown.json_at("withdrawn") == "true"
    expect ann.get("/tracks/seed/versions").json_at("versions") == `["seed","x"]`
    listed = ann.get("/tracks")
    expect listed.int_at("items.size") == 1 and listed.text_at("items.0.id") == "seed"
  })
}

test "a page has 50 items, unless it's given a limit of 1 to 200" with scenarios {
  with_admin_and_ann((admin, ann) => {
    for i in 0..51 { put_tracks(admin, ["{i}"]) }
    first = ann.get("/tracks")
    expect first.int_at("items.size") == 50
    second = ann.get("/tracks?from={first.text_at("next")}")
    expect second.int_at("items.size") == 1 and second.json_at("next") == "null"

    for list in ["/tracks", "/sessions", "/taste", "/history"] {
      for (limit, status) in [(0, 400), (1, 200), (200, 200), (201, 400)] {
        expect ann.get("{list}?limit={limit}").status() == status
      }
    }
  })
}
