// What the log says, and what it leaves out.
import json
import server/scenarios { checkpoint, set_disk_fault, TestClient, wait }
import ./helpers {
  ask_for, block, hear, log_in, post_session, put_track, put_tracks, send, start_session, TestTrack,
  unblock, with_admin_and_ann, with_server, Write,
}

// The audit log writes some of its lines a little later.
fn log_lines_with(since: scenarios.Checkpoint, word: Str) -> List<Text> {
  wait(1m)
  since.log_lines().filter(line => line.lower_ascii().contains(word))
}

test "the log says which track a curator changed" with scenarios {
  write = each(Write.put_track, :withdraw, :link, :unlink)
  with_server(() => {
    admin = log_in("admin")
    put_tracks(admin, ["a", "b"])
    since = checkpoint()
    expect send(admin, write, "").status() < 300
    expect since.was_logged(if write is :link { " on a" } else { " on b" })
  })
}

test "the log names a track that a curator put, and not what a listener did with it"
    with scenarios {
  with_admin_and_ann((admin, ann) => {
    since = checkpoint()
    _ = put_track(admin, "secret", TestTrack { artists: ["Hush"] })
    path = hear(ann, "secret")
    for status in [204, 404] { expect ann.delete("/history/secret").status() == status }
    ask_for(ann, path, "secret")
    block(ann, "Hush")
    unblock(ann, "Hush")
    expect ann.delete("/me").status() == 204

    lines = log_lines_with(since, "secret")
    expect lines.size == 1 and lines[0].contains("PUT /tracks/:id")
    expect log_lines_with(since, "hush").is_empty()
  })
}

// Calls the route with this word wherever a request can hold it, in ways that work and that don't.
fn send_everywhere(caller: TestClient, method: Str, pattern: Str, word: Str) {
  own_session = start_session(caller, "secret").trim_prefix("/sessions/")
  bodies =
    ["seed", "track", "artist", "at", word].map(name => json.object().put(name, word).finish())
  for path in scenarios.fill_in_path(pattern, [word, "1", own_session]) {
    for query in ["", "?search={word}", "?artist={word}", "?from={word}"] {
      _ = caller.call(method, path + query, "")
    }

    for body in bodies { _ = caller.call(method, path, body) }
    _ = caller.with_header("idempotency-key", word).call(method, path, word)
  }
}

test "on any route, nothing that a listener sends or hears reaches the log" with scenarios {
  set_time_limit(120s)
  (is_curator, word) = (each(false, true), each("secret", "hush"))
  with_admin_and_ann((admin, ann) => {
    _ = put_track(admin, "secret", TestTrack {
      title: "Hush now",
      artists: ["Hush"],
      guests: ["The Hush Band"],
      tags: ["hush"],
    })

    if is_curator { _ = admin.put("/curators/ann", "") }
    since = checkpoint()
    for (method, pattern) in scenarios.served_routes() {
      is_curating = is_curator and method != "GET" and pattern.starts_with("/tracks")
      if is_curating or pattern is "/logout" | "/me" { continue }
      _ = hear(ann, "secret")
      send_everywhere(ann, method, pattern, word)
      _ = ann.delete("/blocks/hush")
    }

    set_disk_fault(:full)
    expect ann.post("/blocks", `{"artist":"Hush"}`).status() == 507
    expect post_session(ann, "secret").status() == 507
    set_disk_fault(:ok)
    expect ann.delete("/me").status() == 204
    expect not log_lines_with(since, "delete /history/:id").is_empty()
    for secret in ["secret", "hush"] { expect log_lines_with(since, secret) == [] }
  })
}
