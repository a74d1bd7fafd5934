// Appointing curators, logging in and leaving.
import server/scenarios { as_user, checkpoint, day, start, wait }
import ../old_release
import ./helpers {
  block, hear, log_in, post_login, put_seed, put_track, settled_at, sign_up, with_admin_and_ann,
  with_old_data, with_server,
}

test "only an admin appoints and dismisses curators" with scenarios {
  with_server(() => {
    (admin, cy, _) = (log_in("admin"), sign_up("cy"), sign_up("ann"))
    expect cy.put("/curators/cy", "").status() == 403
    expect admin.put("/curators/cy", "").status() == 204
    expect put_track(cy, "a").status() == 201
    expect cy.put("/curators/ann", "").status() == 403

    expect admin.delete("/curators/cy").status() == 204
    expect put_track(cy, "a").status() == 403
  })
}

test "a token ends after 30 days, even if it's used daily" with scenarios {
  with_server(() => {
    ann = sign_up("ann")
    for days in 1..=31 {
      wait(day)
      status = ann.get("/taste").status()
      if days <= 29 { expect status == 200 }
      if days == 31 { expect status == 401 }
    }

    expect log_in("ann").get("/taste").status() == 200
  })
}

test "the only admin can leave, and it then takes a new name to get one" with scenarios {
  with_admin_and_ann((admin, _) => {
    put_seed(admin)
    expect admin.call("DELETE", "/me", `{"password":"admin password"}`).status() == 204
    start([])
    expect post_login("admin", "admin password").status() == 401

    start(["ADMIN_NAME=boss"])
    boss = as_user("boss").with_login(post_login("boss", "admin password"))
    expect boss.put("/curators/ann", "").status() == 204
    expect boss.get("/tracks/seed").status() == 200
  })
}

test "an old login needs the password to delete the account" with scenarios {
  with_server(() => {
    ann = sign_up("ann")
    wait(day)
    expect ann.delete("/me").status() == 403
    expect ann.call("DELETE", "/me", `{"password":"ann password"}`).status() == 204
  })
}

fn large_taste(edit saved: old_release.State, listener: Str) {
  for i in 0..12_000 { saved.put_taste(listener, "track", "{i}", settled_at(1)) }
}

// The store warns of a change that holds up other writers, and refuses one that's larger still.
test "a listener with a large taste leaves nothing behind, and holds nobody up" with scenarios {
  set_time_limit(120s)
  with_old_data(:v1, large_taste, (admin, ann) => {
    put_seed(admin)
    for listener in [ann, log_in("bo")] {
      block(listener, "Foe")
      _ = hear(listener, "seed")
    }

    since = checkpoint()
    expect ann.delete("/me").status() == 204
    wait(1m)
    for (table, left_for_bo) in [
      ("blocks", 1),
      ("sessions", 1),
      ("tastes", 12_003),
      ("history", 1),
    ] {
      expect scenarios.stored_rows(table).size == left_for_bo
    }

    expect not since.was_logged("can make other changes wait")
  })
}
