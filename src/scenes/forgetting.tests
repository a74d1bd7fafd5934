// Forgetting a lasting taste, which may take several changes.
import tasks
import server/scenarios { kill, set_disk_fault, start, TestClient, wait }
import ./helpers {
  block, complete, hear, put_seed, put_track, put_tracks, start_session, tastes, TestTrack,
  with_admin_and_ann,
}

// Teaches 2,050 tastes, which is more than one batch.
fn learn_a_lot(curator: TestClient, listener: TestClient) {
  for i in 0..50 {
    many = List.filled_by(20, j => "{i} {j}")
    _ = put_track(curator, "{i}", TestTrack { artists: many, tags: many })
    _ = hear(listener, "{i}")
  }
}

fn forget(listener: TestClient, key: Str) {
  expect listener.with_header("idempotency-key", key).delete("/taste").status() == 204
}

test "a taste of several batches is forgotten whole" with scenarios {
  with_admin_and_ann((admin, ann) => {
    learn_a_lot(admin, ann)
    expect ann.delete("/taste").status() == 204
    expect ann.get("/taste").int_at("items.size") == 0
  })
}

test "a repeat of a request to forget forgets nothing more" with scenarios {
  with_admin_and_ann((admin, ann) => {
    _ = put_track(admin, "x", TestTrack { artists: ["Bix"], tags: [] })
    put_seed(admin)
    _ = hear(ann, "seed")
    forget(ann, "k1")
    _ = hear(ann, "x")
    forget(ann, "k1")
    expect tastes(ann) == ["artist bix 1", "track x 1"]

    forget(ann, "k2")
    expect tastes(ann).is_empty()
  })
}

test "a repeat forgets no batch, for as long as its key is kept" with scenarios {
  with_admin_and_ann((admin, ann) => {
    learn_a_lot(admin, ann)
    forget(ann, "k")
    expect tastes(ann).is_empty()

    learn_a_lot(admin, ann)
    wait(23h)
    start([])
    forget(ann, "k")
    expect scenarios.stored_rows("tastes").size == 2_050

    wait(2h)
    forget(ann, "k")
    expect tastes(ann).is_empty()
  })
}

test "a key that was used for something else forgets nothing" with scenarios {
  with_admin_and_ann((admin, ann) => {
    learn_a_lot(admin, ann)
    retrying = ann.with_header("idempotency-key", "k")
    block(retrying, "Foe")
    expect retrying.delete("/taste").status() == 409
    expect scenarios.stored_rows("tastes").size == 2_050
  })
}

test "the retry of a request to forget that was cut short forgets everything" with scenarios {
  with_admin_and_ann((admin, ann) => {
    learn_a_lot(admin, ann)
    set_disk_fault(:slow(2s))
    _ = tasks.all(
      () => ann.with_header("idempotency-key", "k").delete("/taste"),
      () => {
        wait(1s)
        kill()
      },
    )

    set_disk_fault(:ok)
    start([])
    expect scenarios.stored_rows("tastes").size == 50
    put_seed(admin)
    _ = hear(ann, "seed")
    forget(ann, "k")
    expect tastes(ann).is_empty()
  })
}

test "a twin of a request to forget keeps what was learned once either was answered"
    with scenarios {
  set_time_limit(120s)
  with_admin_and_ann((admin, ann) => {
    learn_a_lot(admin, ann)
    put_tracks(admin, ["x", "y"])
    paths = [start_session(ann, "x"), start_session(ann, "y")]
    simulate(only: [], () => {
      _ = tasks.map_index(2, device => {
        forget(ann, "k")
        complete(ann, paths[device], 1)
      })
    })

    expect tastes(ann) == ["artist x 1", "artist y 1", "track x 1", "track y 1"]
  })
}
