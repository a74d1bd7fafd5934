// Sending a write again under its idempotency key.
import server/scenarios { TestClient }
import ./helpers {
  block, complete, hear, log_in, put_seed, put_track, refusal, send, sign_up, start_session,
  with_admin_and_ann, with_server, Write,
}

// What the admin can see of everything that a Write changes, and whether Cy is a curator.
fn all_shown(admin: TestClient, cy: TestClient) -> List<Text> {
  ["/tracks", "/tracks/a/versions", "/blocks", "/sessions", "/taste", "/history"].map(
    path => admin.get(path).body
  ) + ["{cy.delete("/tracks/nothing").status()}"]
}

test "whatever comes in between, a repeat of any write gets its first reply and changes nothing"
    with scenarios {
  write = each(Write.all)
  with_server(() => {
    (admin, cy) = (log_in("admin"), sign_up("cy"))
    for id in ["a", "b"] { _ = put_track(admin, id) }
    block(admin, "Foe")
    _ = hear(admin, "b")
    (path, retrying) = (start_session(admin, "a"), admin.with_header("idempotency-key", "k"))
    first = send(retrying, write, path)
    expect first.status() < 300

    for between in Write.all {
      _ = send(admin, between, start_session(admin, "a"))
      before = all_shown(admin, cy)
      again = send(retrying, write, path)
      expect (again.status(), again.body) == (first.status(), first.body)
      expect all_shown(admin, cy) == before
    }
  })
}

test "a dismissed curator's repeat is refused, and changes nothing" with scenarios {
  with_admin_and_ann((admin, ann) => {
    put_seed(admin)
    expect admin.put("/curators/ann", "").status() == 204
    (path, retrying) = (start_session(ann, "seed"), ann.with_header("idempotency-key", "k"))
    for _ in 0..2 { complete(retrying, path, 1) }

    expect admin.delete("/curators/ann").status() == 204
    expect refusal(retrying.post("{path}/plays/1/complete", "")) == "409 role_lowered"
    expect ann.get(path).int_at("seconds_heard") == 200
  })
}
