// Saves data as earlier releases did. It has its own copy of their rules for names, and of the
// types that have changed since.
import unicode
import server/members
import server/private_rows { Private }
import server/rules
import server/saved_state { Tx }
import server/store
import ./catalog { Energy, Length }
import ./history { Heard, History }
import ./lasting { Strength }
import ./preferences
import ./session { Gap, Goal, Outcome, RestHours }
import ./spellings

// A release is named for the version of the tracks and blocks that it saved. The columns say which
// of today's rules for names it had. Only `v3_with_history` kept a history and rested songs. It
// also stands for the later release that added requests, which saved tracks, blocks and tastes as
// it did.
pub table Release | has_plain_marks: Bool | ignores_zero_width: Bool | has_plain_i: Bool {
  v1              | false                 | false                    | false
  v2              | true                  | true                     | false
  v3              | true                  | true                     | true
  v3_with_history | true                  | true                     | true
}

pub fn Release.ignores(self, c: Char) -> Bool {
  @ignores_zero_width and c is '\u{200b}' | '\u{200e}' | '\u{200f}' | '\u{feff}'
}

pub fn Release.key_of(self, typed: Str) -> Text {
  if not @has_plain_marks { return unicode.name_key(typed.words().list().join(" ")) }

  visible = typed.char_list().filter(c => not @ignores(c)).map(c => "{c}")
  var key = unicode.name_key(unicode.words(visible.join("")).join(" "))
  if @has_plain_i { key = with_plain_i(key) }
  for alike in [spellings.apostrophes, spellings.quotes, spellings.hyphens] {
    for c in alike.chars { key = key.replace("{c}", alike[..1]) }
  }

  key
}

fn with_plain_i(folded: Str) -> Text {
  var plain = "", is_on_i = false
  for c in unicode.nfd(folded).chars {
    if is_on_i and c == '\u{307}' { continue }
    is_on_i = c is 'i' | 'ı' or (is_on_i and not unicode.nfd("\u{307}{c}").starts_with("\u{307}"))
    plain.push_char(if c == 'ı' { 'i' } else { c })
  }

  unicode.nfc(plain)
}

pub data Name { text: Text, key: Text }

fn Release.name_for(self, typed: Str) -> Name {
  Name { text: unicode.trim(typed), key: @key_of(typed) }
}

// Keeps the first spelling of each name.
fn Release.distinct(self, typed: [Str]) -> List<Name> {
  var seen = Set<Text>()
  typed.map(text => @name_for(text)).filter(name => seen.add(name.key))
}

// A test gives each row in its first form, and this makes the form that a release saved.
trait FormOf<First>: Copy + Owned { of(first: First) -> Self }

// The versions of tracks and blocks have the same fields, and differ in their names' keys.
pub data TrackV1 {
  title: Name,
  artists: List<Name>,
  guests: List<Name>,
  tags: List<Name>,
  energy: Energy,
  seconds: Length,
  song: Text,
  is_withdrawn: Bool = false,
}

TrackV1 is FormOf<TrackV1> {
  fn of(first: TrackV1) -> TrackV1 { first }
}

pub data TrackV2 {
  title: Name,
  artists: List<Name>,
  guests: List<Name>,
  tags: List<Name>,
  energy: Energy,
  seconds: Length,
  song: Text,
  is_withdrawn: Bool = false,
}

pub TrackV2 is store.Row {
  version = 2

  fn upgrade(take _old: TrackV1) -> TrackV2 { panic("an old release only starts on an empty disk") }
}

TrackV2 is FormOf<TrackV1> {
  fn of(first: TrackV1) -> TrackV2 {
    TrackV1 { title, artists, guests, tags, energy, seconds, song, is_withdrawn } = first
    TrackV2 { title, artists, guests, tags, energy, seconds, song, is_withdrawn }
  }
}

pub data TrackV3 {
  title: Name,
  artists: List<Name>,
  guests: List<Name>,
  tags: List<Name>,
  energy: Energy,
  seconds: Length,
  song: Text,
  is_withdrawn: Bool = false,
}

pub TrackV3 is store.Row {
  version = 3

  fn upgrade(take _old: TrackV2) -> TrackV3 { panic("an old release only starts on an empty disk") }
}

TrackV3 is FormOf<TrackV1> {
  fn of(first: TrackV1) -> TrackV3 {
    TrackV1 { title, artists, guests, tags, energy, seconds, song, is_withdrawn } = first
    TrackV3 { title, artists, guests, tags, energy, seconds, song, is_withdrawn }
  }
}

pub data BlocksV1 { artists: Map<Text, Text> = Map() }

BlocksV1 is FormOf<BlocksV1> {
  fn of(first: BlocksV1) -> BlocksV1 { first }
}

pub data BlocksV2 { artists: Map<Text, Text> = Map() }

pub BlocksV2 is store.Row {
  version = 2

  fn upgrade(take _old: BlocksV1) -> BlocksV2 {
    panic("an old release only starts on an empty disk")
  }
}

BlocksV2 is FormOf<BlocksV1> {
  fn of(first: BlocksV1) -> BlocksV2 { BlocksV2 { artists: first.artists } }
}

pub data BlocksV3 { artists: Map<Text, Text> = Map() }

pub BlocksV3 is store.Row {
  version = 3

  fn upgrade(take _old: BlocksV2) -> BlocksV3 {
    panic("an old release only starts on an empty disk")
  }
}

BlocksV3 is FormOf<BlocksV1> {
  fn of(first: BlocksV1) -> BlocksV3 { BlocksV3 { artists: first.artists } }
}

pub data Leaning {
  settled: Strength = 0,
  day_began: Moment,
  day_total: Int = 0,
  decline_began: Moment? = none,
}

pub type Reason =
  | seed
  | new_artist
  | new_track
  | mood(Text)
  | lasting(Text)
  | energy(from: Int, to: Int)
  | ends_on_time

pub type Preference = discovery | variety | energy | mood | ending | no_repeats | dislikes

// `P` is that list of preferences, or today's, which has `rest`.
pub data Explanation<P> { reasons: List<Reason> = [:seed], relaxed: List<P> = [] }

pub data Play<P> {
  track: Text,
  seconds: Length,
  why: Explanation<P> = Explanation {},
  replays: Int = 0,
  outcome: Outcome? = none,
}

pub data Session {
  goal: Goal,
  is_private: Bool,
  version_gap: Gap,
  plays: List<Play<Preference>>,
  is_finished: Bool = false,
}

Session is FormOf<Session> {
  fn of(first: Session) -> Session { first }
}

pub data SessionWithRest {
  goal: Goal,
  is_private: Bool,
  version_gap: Gap,
  plays: List<Play<preferences.Preference>>,
  is_finished: Bool = false,
  rest_hours: RestHours = 0,
}

SessionWithRest is FormOf<Session> {
  fn of(first: Session) -> SessionWithRest {
    Session { goal, is_private, version_gap, plays: first_plays, is_finished } = first
    plays = first_plays.map(play => with_todays_preferences(play))
    SessionWithRest { goal, is_private, version_gap, plays, is_finished, rest_hours: 48 }
  }
}

fn with_todays_preferences(play: Play<Preference>) -> Play<preferences.Preference> {
  Play { track, seconds, why, replays, outcome } = play
  relaxed = why.relaxed.map(it => preferences.Preference.from_name(it.name) else panic("it's gone"))
  Play { track, seconds, why: Explanation { reasons: why.reasons, relaxed }, replays, outcome }
}

// What a test wants a release to have saved.
pub type State {
  release: Release,
  tracks: Map<Text, TrackV1> = Map(),
  blocks: Map<Text, BlocksV1> = Map(),
  tastes: Map<(Text, Text, Text), Leaning> = Map(),
  sessions: Map<(Text, Text), Session> = Map(),
}

// It's a song of its own, and its title is its first artist's name.
pub fn State.put_track(edit self, id: Str, artists: [Str], guests: [Str] = [], tags: [Str] = []) {
  @tracks[id] = TrackV1 {
    title: @release.name_for(artists[0]),
    artists: @release.distinct(artists),
    guests: @release.distinct(guests),
    tags: @release.distinct(tags),
    energy: 50,
    seconds: 200,
    song: id,
  }
}

pub fn State.put_blocks(edit self, listener: Str, artists: [Str]) {
  blocked = artists.map(typed => @release.name_for(typed))
  @blocks[listener] = BlocksV1 { artists: Map.of(blocked, name => (name.key, name.text)) }
}

pub fn State.put_taste(edit self, listener: Str, kind: Str, name: Str, leaning: Leaning) {
  key: Text = if kind == "track" { name } else { @release.key_of(name) }
  @tastes[(listener, kind, key)] = leaning
}

// A release that kept a history also has the plays that have ended in that.
pub fn State.put_session(edit self, listener: Str, id: Str, plays: [Play<Preference>]) {
  @sessions[(listener, id)] = Session {
    goal: :minutes(60),
    is_private: false,
    version_gap: 5,
    plays,
  }
}

type Tastes = store.Table<(Text, Text, Text), Private<Leaning>>

trait Fillable { put(edit self, wanted: State) }

// A store's State can't have type parameters, so each release needs its own.
type TablesV1 {
  tracks: store.Table<Text, TrackV1> = store.Table(),
  blocks: store.Table<Text, Private<BlocksV1>> = store.Table(),
  sessions: store.Table<(Text, Text), Private<Session>> = store.Table(),
  tastes: Tastes = store.Table(),
}

TablesV1 is store.Tables

TablesV1 is saved_state.Stored {
  keeps_members = true

  fn rules(_before: TablesV1, _after: TablesV1, edit _tx: Tx) {}
}

TablesV1 is Fillable {
  fn put(edit self, wanted: State) {
    wanted.put_rows(edit @tracks, edit @blocks, edit @sessions, edit @tastes)
  }
}

type TablesV2 {
  tracks: store.Table<Text, TrackV2> = store.Table(),
  blocks: store.Table<Text, Private<BlocksV2>> = store.Table(),
  sessions: store.Table<(Text, Text), Private<Session>> = store.Table(),
  tastes: Tastes = store.Table(),
}

TablesV2 is store.Tables

TablesV2 is saved_state.Stored {
  keeps_members = true

  fn rules(_before: TablesV2, _after: TablesV2, edit _tx: Tx) {}
}

TablesV2 is Fillable {
  fn put(edit self, wanted: State) {
    wanted.put_rows(edit @tracks, edit @blocks, edit @sessions, edit @tastes)
  }
}

type TablesV3 {
  tracks: store.Table<Text, TrackV3> = store.Table(),
  blocks: store.Table<Text, Private<BlocksV3>> = store.Table(),
  sessions: store.Table<(Text, Text), Private<Session>> = store.Table(),
  tastes: Tastes = store.Table(),
}

TablesV3 is store.Tables

TablesV3 is saved_state.Stored {
  keeps_members = true

  fn rules(_before: TablesV3, _after: TablesV3, edit _tx: Tx) {}
}

TablesV3 is Fillable {
  fn put(edit self, wanted: State) {
    wanted.put_rows(edit @tracks, edit @blocks, edit @sessions, edit @tastes)
  }
}

type TablesWithHistory {
  tracks: store.Table<Text, TrackV3> = store.Table(),
  blocks: store.Table<Text, Private<BlocksV3>> = store.Table(),
  sessions: store.Table<(Text, Text), Private<SessionWithRest>> = store.Table(),
  tastes: Tastes = store.Table(),
  history: History = store.Table(),
}

TablesWithHistory is store.Tables

TablesWithHistory is saved_state.Stored {
  keeps_members = true

  fn rules(_before: TablesWithHistory, _after: TablesWithHistory, edit _tx: Tx) {}
}

TablesWithHistory is Fillable {
  fn put(edit self, wanted: State) {
    wanted.put_rows(edit @tracks, edit @blocks, edit @sessions, edit @tastes)
    wanted.put_history(edit @history)
  }
}

// Makes a store whose members are Ann and Bo, and calls `fill` with the id of each.
pub fn save(release: Release, fill: pure fn(edit State, Str)) -> u8 {
  match release {
    :v1 => save_with<TablesV1>(release, fill)
    :v2 => save_with<TablesV2>(release, fill)
    :v3 => save_with<TablesV3>(release, fill)
    :v3_with_history => save_with<TablesWithHistory>(release, fill)
  }

  0
}

fn State.put_rows<T: FormOf<TrackV1>, B: FormOf<BlocksV1>, S: FormOf<Session>>(
  self,
  edit tracks: store.Table<Text, T>,
  edit blocks: store.Table<Text, Private<B>>,
  edit sessions: store.Table<(Text, Text), Private<S>>,
  edit tastes: Tastes,
) {
  for id, track in @tracks { tracks.put(id, T.of(track)) }
  for id, blocked in @blocks { blocks.put(id, Private(id, B.of(blocked))) }
  for key, listening in @sessions { sessions.put(key, Private(key.0, S.of(listening))) }
  for key, leaning in @tastes { tastes.put(key, Private(key.0, leaning)) }
}

fn State.put_history(self, edit history: History) {
  for (listener, _), listening in @sessions {
    for play in listening.plays.filter(it => it.outcome is not none) {
      history.put((listener, play.track), Private(listener, Heard { at: Moment.epoch() }))
    }
  }
}

fn save_with<S: saved_state.Stored + Fillable>(release: Release, fill: pure fn(edit State, Str)) {
  database = saved_state.Database<S>.new()
  with saved_state.Store = database.open() {
    for name in ["ann", "bo"] {
      password = members.hash_password("{name} password", database)
      database.change(rules.no_caller(), (state, tx) => {
        var wanted = State { release }
        fill(edit wanted, members.add_account(edit tx, name, password, database).id)
        state.put(wanted)
      })
    }

    database.close()
  }
}
