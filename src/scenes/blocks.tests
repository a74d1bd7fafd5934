// Making and lifting blocks, and what they bar. upgrades.tests has those of earlier releases.
import json
import random
import tasks
import server/scenarios
import ../spellings { Pieces }
import ./helpers {
  block, complete, hear, lift_first_block, next, next_track, post_session, put_seed, put_track,
  put_tracks, sign_up, start_session, tastes, TestTrack, unblock, with_admin_and_ann, with_server,
}

test "a track stops being offered as soon as one of its artists is blocked" with scenarios {
  with_admin_and_ann((admin, ann) => {
    _ = put_track(admin, "a", TestTrack { guests: ["Foe"] })
    _ = put_track(admin, "b")
    path = start_session(ann, "a")
    retrying = ann.with_header("idempotency-key", "same")
    expect next_track(retrying, path) == "a"

    block(ann, "foe")
    expect ann.post("{path}/plays/1/replay", "").status() == 409
    expect next_track(retrying, path) == "b"
    expect ann.get(path).text_at("plays.0.outcome") == "interrupted"
    expect ann.get(path).json_at("plays.0.why") == `["You started with this track."]`
    expect next(ann, path).json_at("relaxed") == `["variety"]`

    _ = put_track(admin, "b", TestTrack { guests: ["FOE"] })  // A curator mends the credits.
    expect next_track(ann, path) == "nothing_to_play"
    _ = put_track(admin, "c")
    expect next_track(ann, path) == "c"
  })
}

test "forgetting a taste or deleting a session lifts no block" with scenarios {
  with_admin_and_ann((admin, ann) => {
    block(ann, "Foe")
    put_seed(admin)
    expect ann.delete(hear(ann, "seed")).status() == 204
    expect tastes(ann).size == 3
    expect ann.delete("/taste").status() == 204
    expect ann.get("/blocks").json_at("artists") == `["Foe"]`
  })
}

const names_no_path_holds: List<Text> = [".", "..", "a/../b", "a\u{1}", "a\u{0}", "a\tb", "a\u{7f}"]

test "a block can be lifted even if no path can hold its name" with scenarios {
  with_server(() => {
    ann = sign_up("ann")
    for artist in names_no_path_holds { block(ann, artist) }
    expect ann.delete("/blocks").status() == 400
    expect ann.delete("/blocks?artist=a").status() == 404
    for _ in names_no_path_holds { lift_first_block(ann) }
  })
}

test "whatever can be blocked can be lifted" (typed: Text) with scenarios {
  with_server(() => {
    ann = sign_up("ann")
    _ = ann.post("/blocks", json.object().put("artist", typed).finish())
    block(ann, "Ada")
    lift_first_block(ann)
  })
}

test "a block with a curly apostrophe bars a credit with a straight one" with scenarios {
  with_admin_and_ann((admin, ann) => {
    _ = put_track(admin, "x", TestTrack { artists: ["Guns N' Roses"] })
    block(ann, "Guns N’ Roses")
    put_seed(admin)
    path = hear(ann, "seed")
    expect next_track(ann, path) == "nothing_to_play"
    expect post_session(ann, "x").status() == 409
    expect ann.get("/blocks").json_at("artists") == `["Guns N’ Roses"]`

    unblock(ann, "guns n' roses")
    expect next_track(ann, path) == "x"
    expect next(ann, path).text_at("track.artists.0") == "Guns N' Roses"
  })
}

test "a block bars a guest who is credited with a no-break space" with scenarios {
  with_admin_and_ann((admin, ann) => {
    _ = put_track(admin, "x", TestTrack { artists: ["Cy"], guests: ["Nina\u{a0}Simone"] })
    block(ann, "Nina Simone")
    put_seed(admin)
    expect next_track(ann, hear(ann, "seed")) == "nothing_to_play"
  })
}

test "hyphens, double quotes and zero-width spaces don't get past a block" with scenarios {
  with_admin_and_ann((admin, ann) => {
    for at, artist in ["Jay\u{2010}Z", `"Weird Al" Yankovic`, "Bix"] {
      _ = put_track(admin, "{at}", TestTrack { artists: [artist] })
    }

    for artist in ["jay-z", "“Weird Al” Yankovic", "Bix\u{200b}"] { block(ann, artist) }
    put_seed(admin)
    expect next_track(ann, hear(ann, "seed")) == "nothing_to_play"
    expect ann.post("/blocks", `{"artist":"\u200b \ufeff"}`).status() == 400
  })
}

test "leaving out a mark or an accent makes a different name" with scenarios {
  with_admin_and_ann((admin, ann) => {
    _ = put_track(admin, "x", TestTrack { artists: ["Guns N' Roses"], guests: ["Beyoncé"] })
    for artist in ["Guns N Roses", "Beyonce"] { block(ann, artist) }
    put_seed(admin)
    expect next_track(ann, hear(ann, "seed")) == "x"

    found = ann.get("/tracks?search={"n’ roses".percent_encode()}")
    expect found.int_at("items.size") == 1 and found.text_at("items.0.id") == "x"
  })
}

test "a block bars a Turkish name in either case" with scenarios {
  with_admin_and_ann((admin, ann) => {
    _ = put_track(admin, "x", TestTrack { artists: ["İlhan"] })
    _ = put_track(admin, "y", TestTrack { artists: ["Cy"], guests: ["Sıla"] })
    for artist in ["ilhan", "SILA"] { block(ann, artist) }
    put_seed(admin)
    path = hear(ann, "seed")
    expect next_track(ann, path) == "nothing_to_play"
    for id in ["x", "y"] { expect post_session(ann, id).status() == 409 }

    found = ann.get("/tracks?search=ILHAN")
    expect found.int_at("items.size") == 1 and found.text_at("items.0.id") == "x"

    unblock(ann, "İLHAN")
    expect next_track(ann, path) == "x"
    expect next(ann, path).text_at("track.artists.0") == "İlhan"
  })
}

test "a Turkish name's other accents still matter" with scenarios {
  with_admin_and_ann((admin, ann) => {
    _ = put_track(admin, "x", TestTrack { artists: ["Barış Manço"] })
    block(ann, "Baris Manco")
    put_seed(admin)
    path = hear(ann, "seed")
    expect next_track(ann, path) == "x"

    block(ann, "BARIŞ MANÇO")
    expect next_track(ann, path) == "nothing_to_play"
    expect ann.get("/blocks").json_at("artists") == `["Baris Manco","BARIŞ MANÇO"]`
  })
}

test "invisible characters don't get past a block" with scenarios {
  with_admin_and_ann((admin, ann) => {
    _ = put_track(admin, "x", TestTrack { artists: ["Bix"] })
    _ = put_track(admin, "y", TestTrack { artists: ["Cy"], guests: ["Di\u{ad}ana"] })
    _ = put_track(admin, "z", TestTrack { artists: ["Eve\u{fe0f}"] })
    for artist in ["\u{202a}Bix\u{202c}", "Diana", "\u{2066}E\u{200d}ve\u{2069}"] {
      block(ann, artist)
    }

    put_seed(admin)
    path = hear(ann, "seed")
    expect next_track(ann, path) == "nothing_to_play"
    for id in ["x", "y", "z"] { expect post_session(ann, id).status() == 409 }

    found = ann.get("/tracks?search={"Bix\u{2060}".percent_encode()}")
    expect found.int_at("items.size") == 1 and found.text_at("items.0.id") == "x"
    expect ann.post("/blocks", `{"artist":"\u2060 \u00ad"}`).status() == 400

    unblock(ann, "bix")
    expect next_track(ann, path) == "x"
  })
}

test "every route takes any two spellings for one name" (name: Pieces, seed: Int) with scenarios {
  var rng = random.new(seed)
  typed = List.filled_by(8, _ => spellings.spell(name, edit rng))
  with_admin_and_ann((admin, ann) => {
    _ = put_track(admin, "a", TestTrack { artists: [typed[0]], tags: [typed[1]] })
    _ = put_track(admin, "b", TestTrack { artists: [typed[2]], tags: [typed[3]] })
    _ = put_track(admin, "duet", TestTrack { guests: [typed[4]], energy: 100 })
    expect ann.get("/tracks?search={typed[5].percent_encode()}").int_at("items.size") == 3

    // The artist isn't new, and has just played. Both plays count for one artist and one tag.
    path = hear(ann, "a")
    pick = next(ann, path)
    expect pick.text_at("why.0") == "You haven't heard this track before."
    expect pick.json_at("relaxed") == `["variety"]`
    complete(ann, path, 2)
    expect ann.get(path).int_at("mood.size") == 4 and tastes(ann).size == 4

    for artist in typed[5..7] { block(ann, artist) }
    expect ann.get("/blocks").int_at("artists.size") == 1
    expect post_session(ann, "b").status() == 409
    expect next_track(ann, path) == "nothing_to_play"

    // The server takes no control characters in a path.
    unblock(ann, typed[7].char_list().map(c => if c < ' ' { " " } else { "{c}" }).join(""))
    expect next_track(ann, path) == "duet"
  })
}

test "blocks made at the same time are all kept, and can be lifted" with scenarios {
  with_server(() => {
    ann = sign_up("ann")
    artists = ["AC/DC", "Ada", "ada "]
    simulate(only: [], () => { _ = tasks.map_index(3, i => block(ann, artists[i])) })
    expect ann.get("/blocks").int_at("artists.size") == 2

    expect ann.delete("/blocks/ADA").status() == 204
    expect ann.get("/blocks").json_at("artists") == `["AC/DC"]`
    expect ann.delete("/blocks/ac%2Fdc").status() == 204
    expect ann.delete("/blocks/ac%2Fdc").status() == 404
  })
}

test "a block and a link that race with a pick hold, and the music goes on" with scenarios {
  with_admin_and_ann((admin, ann) => {
    _ = put_track(admin, "duet", TestTrack { guests: ["Foe"] })
    _ = put_track(admin, "live")
    _ = put_track(admin, "last-resort", TestTrack { energy: 100 })
    put_seed(admin)
    path = hear(ann, "seed")
    simulate(only: [], () => {
      _ = tasks.map_index(3, i => match i {
        0 => expect next_track(ann, path) is "duet" | "live" | "last-resort"
        1 => {
          block(ann, "foe")
          expect next_track(ann, path) is "live" | "last-resort"
        }
        else => {
          expect admin.put("/tracks/live/versions/seed", "").status() == 204
          expect next_track(ann, path) is "duet" | "last-resort"
        }
      })
    })

    expect next_track(ann, path) == "last-resort"
  })
}

test "a track that's unblocked during a pick isn't taken from a device that has it" with scenarios {
  with_admin_and_ann((admin, ann) => {
    put_tracks(admin, ["a", "b"], tags: ["folk"])
    path = start_session(ann, "a")
    block(ann, "a")
    picks = simulate(only: [], () => tasks.map_index(2, device => {
      if device == 1 { unblock(ann, "a") }
      next_track(ann, path)
    }))

    expect picks[0] == picks[1] and next_track(ann, path) == picks[0]
  })
}
