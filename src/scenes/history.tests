// Listing the history, and removing from it.
import tasks
import server/scenarios { kill, start, TestClient, wait }
import ./helpers {
  block, hear, history_of, history_page, put_track, put_tracks, replay, sign_up, skip_seed,
  start_session, tastes, TestTrack, with_admin_and_ann,
}

// Each track in the history, with how many whole minutes after `began` it was heard.
fn minutes_heard(listener: TestClient, began: Moment) -> List<Text> {
  history_page(listener).map(item => "{item.track} {(item.heard_at - began) / 1m}")
}

test "the history lists each track that was reported on once, latest first" with scenarios {
  with_admin_and_ann((admin, ann) => {
    bo = sign_up("bo")
    put_tracks(admin, ["a", "b", "c", "d"])
    began = Clock.now()
    first = hear(ann, "a")
    wait(1m)
    skipped = skip_seed(ann, "b", at: 5)
    wait(1m)
    replayed = start_session(ann, "c")
    replay(ann, replayed, 1)
    wait(1m)
    unreported = start_session(ann, "d")
    wait(1m)
    again = hear(ann, "a")
    wait(1m)
    expect ann.post("{skipped}/plays/1/complete", "").status() == 409

    expect minutes_heard(ann, began) == ["a 4", "c 2", "b 1"]
    expect history_of(ann, "?limit=2") == ["a", "c"]
    second_page = "?limit=2&from={ann.get("/history?limit=2").text_at("next")}"
    expect history_of(ann, second_page) == ["b"]

    listed = history_page(ann)
    for path in [first, skipped, replayed, unreported, again] {
      expect ann.delete(path).status() == 204
    }

    block(ann, "c")
    expect admin.delete("/tracks/b").status() == 204
    expect bo.delete("/history/a").status() == 404
    for path in ["/history", "/taste"] { expect bo.delete(path).status() == 204 }
    kill()
    start([])
    expect history_page(ann) == listed
    expect history_of(bo).is_empty() and history_of(bo, second_page).is_empty()
  })
}

test "the history shows a track as it stands now, with the time of its last replay" with scenarios {
  with_admin_and_ann((admin, ann) => {
    _ = put_track(admin, "a")
    (began, path) = (Clock.now(), start_session(ann, "a"))
    for _ in 0..2 {
      replay(ann, path, 1)
      wait(1m)
    }

    block(ann, "Band")
    expect ann.post("{path}/plays/1/replay", "").status() == 409
    expect minutes_heard(ann, began) == ["a 1"]

    _ = put_track(admin, "a", TestTrack { title: "Tide", artists: ["Ada", "Bix"], guests: ["Cy"] })
    listed = history_page(ann)[0]
    expect listed.title == "Tide" and listed.artists == ["Ada", "Bix"]
  })
}

test "tracks that are heard at once are each on one page of the history" with scenarios {
  with_admin_and_ann((admin, ann) => {
    ids: List<Str> = ["a", "b", "c"]
    put_tracks(admin, ids)
    simulate(only: [], () => { _ = tasks.map_index(3, i => hear(ann, ids[i])) })
    var found = history_of(ann, "?limit=2")
    found += history_of(ann, "?from={ann.get("/history?limit=2").text_at("next")}")
    expect found == history_of(ann) and found.sorted() == ["a", "b", "c"]
  })
}

test "removing tracks from the history leaves tastes and sessions alone" with scenarios {
  with_admin_and_ann((admin, ann) => {
    put_tracks(admin, ["a", "b"])
    _ = hear(ann, "b")
    kept = ["/taste", hear(ann, "a")]
    before = kept.map(path => ann.get(path).body)
    expect ann.delete("/history/a").status() == 204
    expect ann.delete("/history/a").status() == 404
    expect history_of(ann) == ["b"]
    expect ann.delete("/history").status() == 204
    expect history_of(ann).is_empty() and kept.map(path => ann.get(path).body) == before
  })
}

test "a repeat doesn't empty the history again, and forgetting a taste does" with scenarios {
  with_admin_and_ann((admin, ann) => {
    put_tracks(admin, ["a", "b"])
    _ = hear(ann, "a")
    retrying = ann.with_header("idempotency-key", "k1")
    expect retrying.delete("/history").status() == 204
    _ = hear(ann, "b")
    expect retrying.delete("/history").status() == 204
    expect retrying.delete("/taste").status() == 409
    expect history_of(ann) == ["b"]

    expect ann.delete("/taste").status() == 204
    expect history_of(ann).is_empty() and tastes(ann).is_empty()
  })
}
