// What the scenes share. A scene runs the real server on a simulated network, disk and clock.
import format
import json
import server/scenarios { anonymous, as_user, Reply, run_command, start, TestClient }
import ../lasting { Strength }
import ../main
import ../old_release { Leaning, Release }

const settings: List<Str> = ["ADMIN_NAME=admin", "ADMIN_PASSWORD=admin password"]

pub fn with_server(scene: fn()) { scenarios.run(main.main, settings: settings, scene) }

// The scene is given the admin, and a listener called Ann.
pub fn with_admin_and_ann(scene: fn(TestClient, TestClient)) {
  with_server(() => scene(log_in("admin"), sign_up("ann")))
}

// The same, with three tracks. "seed" is by Ada and tagged folk, "a" is tagged folk too, and "b"
// isn't.
pub fn with_seed_a_and_b(scene: fn(TestClient, TestClient)) {
  with_admin_and_ann((admin, ann) => {
    put_seed(admin)
    _ = put_track(admin, "a", TestTrack { artists: ["Bix"] })
    put_tracks(admin, ["b"])
    scene(admin, ann)
  })
}

// The disk has what an old release saved for Ann and Bo, and the scene starts the server.
pub fn before_first_start(
  release: Release,
  fill: pure fn(edit old_release.State, Str),
  scene: fn(),
) {
  scenarios.run(
    main.main,
    autostart: false,
    settings: settings,
    other_programs: _ => old_release.save(release, fill),
    () => {
      expect run_command("", program: "old_release").exit_code == 0
      scene()
    },
  )
}

// The server has started on that data, and the scene is given the admin and Ann.
pub fn with_old_data(
  release: Release,
  fill: pure fn(edit old_release.State, Str),
  scene: fn(TestClient, TestClient),
) {
  before_first_start(release, fill, () => {
    start([])
    scene(log_in("admin"), log_in("ann"))
  })
}

pub fn settled_at(strength: Strength) -> Leaning {
  Leaning { settled: strength, day_began: Moment.epoch() }
}

pub fn dislike_of_bix(edit saved: old_release.State, listener: Str) {
  saved.put_taste(listener, "artist", "Bix", settled_at(-3))
}

pub fn sign_up(name: Str) -> TestClient {
  as_user(name).with_login(anonymous().post("/join", "name={name}&password={name}+password", :form))
}

pub fn post_login(name: Str, password: Str) -> Reply {
  anonymous().post("/login", "name={name}&password={password.percent_encode()}", :form)
}

pub fn log_in(name: Str) -> TestClient {
  as_user(name).with_login(post_login(name, "{name} password"))
}

// The status and the reply's `error`, as in "409 blocked".
pub fn refusal(reply: Reply) -> Text { "{reply.status()} {reply.text_at("error")}" }

pub data TestTrack is json.Json {
  title: Text = "Song",
  artists: List<Text> = ["Band"],
  guests: List<Text> = [],
  tags: List<Text> = ["folk"],
  energy: Int = 50,
  seconds: Int = 200,
}

pub fn put_track(curator: TestClient, id: Str, track: TestTrack = TestTrack {}) -> Reply {
  curator.put("/tracks/{id}", json.encode(track))
}

// Supplies "seed", which is by Ada and tagged folk.
pub fn put_seed(curator: TestClient) {
  _ = put_track(curator, "seed", TestTrack { artists: ["Ada"] })
}

// Supplies tracks that each have an artist of their own.
pub fn put_tracks(curator: TestClient, ids: [Str], tags: [Text] = []) {
  for id in ids {
    _ = put_track(curator, id, TestTrack { artists: [id], tags })
  }
}

// What's none isn't sent, so the server's default applies.
pub data Options is json.Json {
  minutes: Int? = none,
  ends_at: Text? = none,
  private: Bool? = none,
  version_gap: Int? = none,
  rest_hours: Int? = none,
}

data NewSession is json.Json { seed: Text, options: format.Flat<Options> }

pub fn post_session(listener: TestClient, seed: Str, options: Options = Options {}) -> Reply {
  listener.post("/sessions", json.encode(NewSession { seed, options: format.Flat(options) }))
}

// Returns the new session's path.
pub fn start_session(listener: TestClient, seed: Str, options: Options = Options {}) -> Text {
  "/sessions/{post_session(listener, seed, options).text_at("id")}"
}

pub fn next(listener: TestClient, path: Str) -> Reply { listener.post("{path}/next", "") }

// The id of the track to play, or else why there's none.
pub fn next_track(listener: TestClient, path: Str) -> Text {
  reply = next(listener, path)
  reply.text_at(if reply.text_at("status") == "playing" { "track.id" } else { "status" })
}

// The track and what it relaxed, as in `a ["rest"]`.
pub fn outline(pick: Reply) -> Text { "{pick.text_at("track.id")} {pick.json_at("relaxed")}" }

pub fn complete(listener: TestClient, path: Str, number: Int) {
  expect listener.post("{path}/plays/{number}/complete", "").status() == 204
}

pub fn post_skip(listener: TestClient, path: Str, number: Int, at: Int) -> Reply {
  listener.post("{path}/plays/{number}/skip", json.object().put("at", at).finish())
}

pub fn skip(listener: TestClient, path: Str, number: Int, at: Int) {
  expect post_skip(listener, path, number, at).status() == 204
}

pub fn replay(listener: TestClient, path: Str, number: Int) {
  expect listener.post("{path}/plays/{number}/replay", "").status() == 204
}

// Starts a session from the track and completes it. Returns the session's path.
pub fn hear(listener: TestClient, seed: Str, options: Options = Options {}) -> Text {
  path = start_session(listener, seed, options)
  complete(listener, path, 1)
  path
}

// The same, but it skips the track, `at` seconds in.
pub fn skip_seed(listener: TestClient, seed: Str, at: Int, options: Options = Options {}) -> Text {
  path = start_session(listener, seed, options)
  skip(listener, path, 1, at)
  path
}

pub fn moods(listener: TestClient, path: Str) -> List<Int> {
  shown = listener.get(path)
  List.filled_by(shown.int_at("mood.size"), at => shown.int_at("mood.{at}.score"))
}

pub fn put_request(listener: TestClient, path: Str, id: Str) -> Reply {
  listener.put("{path}/request", json.object().put("track", id).finish())
}

pub fn ask_for(listener: TestClient, path: Str, id: Str) {
  expect put_request(listener, path, id).status() == 204
}

pub fn take_back(listener: TestClient, path: Str) {
  expect listener.delete("{path}/request").status() == 204
}

// The request that a session shows, if it has that field at all.
pub fn request_of(listener: TestClient, path: Str) -> Text? {
  shown = listener.get(path)
  expect shown.status() == 200
  if shown.contains(`"request":`) { shown.text_at("request") } else { none }
}

// The next track is this one, for no reason but that it was asked for.
pub fn expect_requested(listener: TestClient, path: Str, number: Int, id: Str) {
  playing = next(listener, path)
  expect outline(playing) == "{id} []" and playing.int_at("number") == number
  expect playing.json_at("why") == `["You asked for this track."]`
  expect request_of(listener, path) is none
}

pub fn block(listener: TestClient, artist: Str) {
  expect listener.post("/blocks", json.object().put("artist", artist).finish()).status() == 204
}

pub fn unblock(listener: TestClient, artist: Str) {
  expect listener.delete("/blocks/{artist.percent_encode()}").status() == 204
}

// Lifts the listener's first block by the name that the list shows, and no other.
pub fn lift_first_block(listener: TestClient) {
  before = json.decode<List<Text>>(listener.get("/blocks").json_at("artists"))
  expect listener.delete("/blocks?artist={before[0].percent_encode()}").status() == 204
  after = json.decode<List<Text>>(listener.get("/blocks").json_at("artists"))
  expect after.sorted() == before[1..].sorted()
}

// Each lasting taste, as in "artist ada 1".
pub fn tastes(listener: TestClient) -> List<Text> {
  reply = listener.get("/taste")
  List.filled_by(reply.int_at("items.size"), at => {
    (kind, name) = (reply.text_at("items.{at}.kind"), reply.text_at("items.{at}.name"))
    "{kind} {name} {reply.int_at("items.{at}.strength")}"
  })
}

pub data Listed is json.Json { track: Text, title: Text, artists: List<Text>, heard_at: Moment }

pub fn history_page(listener: TestClient, query: Str = "") -> List<Listed> {
  json.decode<List<Listed>>(listener.get("/history{query}").json_at("items"))
}

pub fn history_of(listener: TestClient, query: Str = "") -> List<Text> {
  history_page(listener, query).map(item => item.track)
}

pub type Write =
  | put_track
  | withdraw
  | link
  | unlink
  | appoint
  | dismiss
  | block
  | unblock
  | unblock_by_query
  | start_session
  | delete_session
  | complete
  | skip
  | replay
  | ask_for
  | take_back
  | forget
  | forget_history
  | forget_track

// `path` is a session that's playing the track "a".
pub fn send(caller: TestClient, write: Write, path: Str) -> Reply {
  match write {
    :put_track => put_track(caller, "b", TestTrack { title: "Another song" })
    :withdraw => caller.delete("/tracks/b")
    :link => caller.put("/tracks/a/versions/b", "")
    :unlink => caller.delete("/tracks/b/versions")
    :appoint => caller.put("/curators/cy", "")
    :dismiss => caller.delete("/curators/cy")
    :block => caller.post("/blocks", `{"artist":"Foe"}`)
    :unblock => caller.delete("/blocks/foe")
    :unblock_by_query => caller.delete("/blocks?artist=foe")
    :start_session => post_session(caller, "a")
    :delete_session => caller.delete(path)
    :complete => caller.post("{path}/plays/1/complete", "")
    :skip => post_skip(caller, path, 1, at: 1)
    :replay => caller.post("{path}/plays/1/replay", "")
    :ask_for => put_request(caller, path, "a")
    :take_back => caller.delete("{path}/request")
    :forget => caller.delete("/taste")
    :forget_history => caller.delete("/history")
    :forget_track => caller.delete("/history/b")
  }
}
