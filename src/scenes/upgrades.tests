// Starting on data that an earlier release saved.
import random
import unicode
import server/scenarios { anonymous, start, wait, wait_for }
import ../lasting { Strength }
import ../old_release { Leaning, Release }
import ../spellings { Pieces }
import ./helpers {
  ask_for, before_first_start, complete, expect_requested, hear, history_of, lift_first_block,
  log_in, moods, next, next_track, outline, post_session, put_track, settled_at, sign_up, skip_seed,
  start_session, tastes, TestTrack, unblock, with_old_data,
}

fn two_old_blocks(edit saved: old_release.State, listener: Str) {
  saved.put_track("seed", ["Ada"])
  saved.put_track("x", ["Guns N' Roses"])
  saved.put_blocks(listener, ["Guns N’ Roses", "Guns N‘ Roses"])
}

test "old blocks hold for old and new tracks, and are lifted as one" with scenarios {
  with_old_data(each(Release.all), two_old_blocks, (admin, ann) => {
    _ = put_track(admin, "y", TestTrack { artists: ["Guns N’ Roses"] })
    path = hear(ann, "seed")
    expect next_track(ann, path) == "nothing_to_play"
    expect ann.get("/blocks").int_at("artists.size") == 1

    unblock(ann, "Guns N' Roses")
    expect ann.get("/blocks").int_at("artists.size") == 0
    expect next_track(ann, path) is "x" | "y"
  })
}

fn old_credits(edit saved: old_release.State, listener: Str, typed: [Text]) {
  saved.put_track("solo", [typed[0], typed[1]], tags: [typed[2], typed[3]])
  saved.put_track("duet", ["Ada"], guests: [typed[4]])
  saved.put_blocks(listener, [typed[5]])
}

test "old tracks and blocks take any two spellings for one name" (
  name: Pieces,
  release: Release,
  seed: Int,
) with scenarios {
  var rng = random.new(seed)
  typed = List.filled_by(6, _ => spellings.spell(name, edit rng))
  with_old_data(
    release,
    (saved, listener) => old_credits(edit saved, listener, typed),
    (_, ann) => {
      cy = sign_up("cy")
      expect ann.get("/blocks").text_at("artists.0") == unicode.trim(typed[5])
      for id in ["solo", "duet"] { expect post_session(ann, id).status() == 409 }

      found = cy.get("/tracks?search={typed[5].percent_encode()}")
      expect found.text_at("items.0.guests.0") == unicode.trim(typed[4])
      expect found.text_at("items.1.artists.0") == unicode.trim(typed[0])

      // Counted for both spellings, one late skip would make these -1.
      _ = skip_seed(cy, "solo", at: 100)
      expect tastes(cy).size == 3 and tastes(cy).all(taste => taste.ends_with(" 0"))
    },
  )
}

fn old_blank_names(edit saved: old_release.State, listener: Str, blank: Str) {
  saved.put_track("x", [blank])
  saved.put_blocks(listener, [blank])
}

test "an old block of a name that's now blank holds, and can be lifted" with scenarios {
  (release, blank) = each((Release.v1, "\u{200b}"), (Release.v3_with_history, "\u{2060}"))
  with_old_data(
    release,
    (saved, listener) => old_blank_names(edit saved, listener, blank),
    (_, ann) => {
      expect post_session(ann, "x").status() == 409
      unblock(ann, blank)
      expect next_track(ann, start_session(ann, "x")) == "x"
    },
  )
}

fn old_odd_names(edit saved: old_release.State, listener: Str) {
  saved.put_blocks(listener, ["..", "a\u{1}", "\u{200b}"])
}

test "old blocks can be lifted even if no path can hold their names" with scenarios {
  with_old_data(:v1, old_odd_names, (_, ann) => {
    for _ in 0..3 { lift_first_block(ann) }
  })
}

fn old_turkish_names(edit saved: old_release.State, listener: Str) {
  for (id, artist) in [("x", "İlhan"), ("y", "Ilhan"), ("z", "Sila")] {
    saved.put_track(id, [artist])
  }

  // What one completed play and one early skip taught.
  saved.put_taste(listener, "artist", "İlhan", Leaning { ..settled_at(0), day_total: 2 })
  saved.put_taste(listener, "artist", "Ilhan", Leaning { ..settled_at(0), day_total: -2 })
  saved.put_blocks(listener, ["Sıla", "SILA"])
}

test "old blocks and tastes of a Turkish name become one" with scenarios {
  with_old_data(each(Release.all), old_turkish_names, (_, ann) => {
    expect tastes(ann) == ["artist ilhan -1"]
    expect ann.get("/blocks").json_at("artists") == `["SILA"]`
    expect post_session(ann, "z").status() == 409

    unblock(ann, "sıla")
    expect ann.get("/blocks").int_at("artists.size") == 0
  })
}

fn old_invisible_names(edit saved: old_release.State, listener: Str) {
  for (id, artist) in [("x", "Bi\u{ad}x"), ("y", "Bix")] { saved.put_track(id, [artist]) }

  // What one completed play and one early skip taught.
  saved.put_taste(listener, "artist", "Bi\u{ad}x", Leaning { ..settled_at(0), day_total: 2 })
  saved.put_taste(listener, "artist", "Bix", Leaning { ..settled_at(0), day_total: -2 })
  saved.put_blocks(listener, ["Bix\u{2060}", "\u{202a}Bix\u{202c}"])
}

test "old blocks and tastes that differ by invisible characters become one" with scenarios {
  with_old_data(each(Release.all), old_invisible_names, (_, ann) => {
    expect tastes(ann) == ["artist bix -1"]
    expect ann.get("/blocks").int_at("artists.size") == 1
    for id in ["x", "y"] { expect post_session(ann, id).status() == 409 }

    unblock(ann, "Bix")
    expect ann.get("/blocks").int_at("artists.size") == 0
  })
}

fn old_tastes(edit saved: old_release.State, listener: Str) {
  saved.put_track("A", ["D'Angelo"], tags: ["hip-hop"])
  saved.put_taste(listener, "artist", "D’Angelo", settled_at(-3))
  saved.put_taste(listener, "artist", "D'Angelo", settled_at(1))

  // A tie, once the last day's step is counted.
  saved.put_taste(listener, "tag", "hip-hop", settled_at(2))
  saved.put_taste(listener, "tag", "hip\u{2011}hop", Leaning { ..settled_at(-1), day_total: -2 })

  saved.put_taste(listener, "track", "A", settled_at(1))
  saved.put_taste(listener, "track", "a", settled_at(2))

  // A member who has just left may still have rows, which mustn't stop the start.
  saved.put_taste("gone", "artist", "D’Angelo", settled_at(1))
}

test "whatever fails in the first start, old tastes of one name become one" with scenarios {
  set_time_limit(120s)
  before_first_start(:v1, old_tastes, () => {
    simulate(() => {
      start([])

      // The simulation delays the server's tasks, and `start` doesn't wait for them.
      wait_for(1m, () => anonymous().get("/healthz").end is :status(200))
    })

    for name in ["ann", "bo"] {
      expect tastes(log_in(name))
        == ["artist d'angelo -3", "tag hip-hop -2", "track A 1", "track a 2"]
    }

    // They go on from there, and a later start leaves them alone.
    ann = log_in("ann")
    expect ann.get("/taste").json_at("items.0.disliked") == "true"
    _ = hear(ann, "A")
    start([])
    expect tastes(ann) == ["artist d'angelo -2", "tag hip-hop -1", "track A 2", "track a 2"]
  })
}

type Strengths = List<Strength> where 1 <= it.size <= 4

test "of the old tastes for any spellings of a name, the furthest from 0 is kept" (
  name: Pieces,
  strengths: Strengths,
  release: Release,
  seed: Int,
) with scenarios {
  var rng = random.new(seed), by_old_key = Map<Text, Strength>()
  for strength in strengths {
    by_old_key[release.key_of(spellings.spell(name, edit rng))] = strength
  }

  credit = spellings.spell(name, edit rng)
  kept = [-5, 5, -4, 4, -3, 3, -2, 2, -1, 1, 0].first_where(it => by_old_key.values().has(it))
  with_old_data(
    release,
    (saved, listener) => {
      saved.put_track("x", [credit])
      for key, strength in by_old_key {
        saved.put_taste(listener, "artist", key, settled_at(strength))
      }
    },
    (_, ann) => {
      // One late skip takes no step, but would add a second taste if it didn't find this one.
      _ = skip_seed(ann, "x", at: 100)
      expect tastes(ann).size == 2 and ann.get("/taste").int_at("items.0.strength") == kept
    },
  )
}

fn many_old_tastes(edit saved: old_release.State, listener: Str) {
  for i in 0..2_001 { saved.put_taste(listener, "tag", "’{i}", settled_at(1)) }
}

test "old tastes of several batches are all moved" with scenarios {
  with_old_data(:v1, many_old_tastes, (_, _) => {
    rows = scenarios.stored_rows("tastes")
    expect rows.size == 2 * 2_001 and rows.all(row => row.key.contains("'"))
  })
}

// What skipping "j" on two days taught about folk.
fn old_fall(edit saved: old_release.State, listener: Str) {
  falling = Leaning { ..settled_at(-1), day_total: -2, decline_began: Moment.epoch() }
  saved.put_taste(listener, "tag", "folk", falling)
}

test "a tag that an earlier release saved below 0 needs no second artist" with scenarios {
  with_old_data(:v3_with_history, old_fall, (admin, ann) => {
    _ = put_track(admin, "j", TestTrack { artists: ["Jo"] })
    _ = skip_seed(ann, "j", at: 2)
    expect tastes(ann).has("tag folk -3")
  })
}

// The listener has heard "b", and has started a session from "seed".
fn old_sessions(edit saved: old_release.State, listener: Str) {
  saved.put_track("seed", ["Ada"], tags: ["folk"])
  saved.put_track("a", ["Bix"], tags: ["folk"])
  saved.put_track("b", ["Cy"])
  for (kind, name) in [("track", "b"), ("artist", "Cy")] {
    saved.put_taste(listener, kind, name, Leaning { ..settled_at(0), day_total: 2 })
  }

  why = old_release.Explanation { relaxed: old_release.Preference.all }
  saved.put_session(listener, "over", [
    old_release.Play { track: "b", seconds: 200, why, outcome: :completed },
  ])
  saved.put_session(listener, "begun", [old_release.Play { track: "seed", seconds: 200 }])
}

test "an old session rests nothing, and its later reports go into the history" with scenarios {
  with_old_data(:v3, old_sessions, (_, ann) => {
    expect history_of(ann).is_empty() and ann.get("/sessions/begun").int_at("rest_hours") == 0

    _ = hear(ann, "a")
    wait(1s)
    complete(ann, "/sessions/begun", 1)
    expect outline(next(ann, "/sessions/begun")) == "a []"
    expect history_of(ann) == ["seed", "a"]

    // `rest` went into the middle of this list, which mustn't shift what was saved.
    expect ann.get("/sessions/over").json_at("plays.0.relaxed")
      == `["discovery","variety","energy","mood","ending","no_repeats","dislikes"]`
  })
}

fn session_before_requests(edit saved: old_release.State, listener: Str) {
  saved.put_track("seed", ["Ada"], tags: ["folk"])
  saved.put_track("a", ["Bix"], tags: ["folk"])
  saved.put_track("b", ["Cy"])
  saved.put_session(listener, "begun", [
    old_release.Play { track: "seed", seconds: 200, outcome: :completed },
  ])
}

test "an old session is shown as it was, and takes a request" with scenarios {
  with_old_data(:v3_with_history, session_before_requests, (_, ann) => {
    path = "/sessions/begun"
    expect ann.get(path).body
      == [
        `{"id":"begun","seed":"seed","minutes":60,"private":false,"version_gap":5,"rest_hours":48,`,
        `"seconds_heard":200,"finished":false,"plays":[{"number":1,"track":"seed",`,
        `"why":["You started with this track."],"relaxed":[],"outcome":"completed","replays":0,`,
        `"seconds_heard":200}],"mood":[{"kind":"track","name":"seed","score":6},`,
        `{"kind":"artist","name":"ada","score":6},{"kind":"tag","name":"folk","score":6}]}`,
      ].join("")

    ask_for(ann, path, "b")
    expect_requested(ann, path, 2, "b")
  })
}

fn old_crossfade(edit saved: old_release.State, listener: Str) {
  saved.put_track("seed", ["Ada"])
  saved.put_taste(listener, "track", "seed", Leaning { ..settled_at(0), day_total: -1 })
  saved.put_session(listener, "s", [
    old_release.Play { track: "seed", seconds: 200, outcome: :skipped(200) },
  ])
}

test "an old skip at the end counts for its session's mood, but isn't learned from again"
    with scenarios {
  with_old_data(:v3, old_crossfade, (_, ann) => {
    expect moods(ann, "/sessions/s") == [6, 6]
    expect tastes(ann) == ["track seed 0"]
  })
}
