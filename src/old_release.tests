// Saves data as earlier releases did. It has its own copy of their rules for names, and of the
// types that have changed since.
import unicode
import server/members
import server/private_rows { Private }
import server/rules
import server/saved_state { Tx }
import server/store
import ./catalog { Energy, Length }
import ./history { Heard, History }
import ./lasting { Strength }
import ./preferences
import ./session { Gap, Goal, Outcome, RestHours }
import ./spellings

// None takes requests, and only the fourth has a history and rests songs. The first two tell apart
// the Turkish forms of i, and the first also tells apart look-alike marks and spaces. The release
// that added requests saved tracks, blocks and tastes as the fourth did.
pub type Release = first | second | third | fourth

pub fn Release.ignores(self, c: Char) -> Bool {
  self is not :first and c is '\u{200b}' | '\u{200e}' | '\u{200f}' | '\u{feff}'
}

pub fn Release.key_of(self, typed: Str) -> Text {
  if self is :first { return unicode.name_key(typed.words().list().join(" ")) }

  visible = typed.char_list().filter(c => not @ignores(c)).map(c => "{c}")
  var key = unicode.name_key(unicode.words(visible.join("")).join(" "))
  if self is not :second { key = with_plain_i(key) }
  for alike in [spellings.apostrophes, spellings.quotes, spellings.hyphens] {
    for c in alike.chars { key = key.replace("{c}", alike[..1]) }
  }

  key
}

fn with_plain_i(folded: Str) -> Text {
  var plain = "", is_on_i = false
  for c in unicode.nfd(folded).chars {
    if is_on_i and c == '\u{307}' { continue }
    is_on_i = c is 'i' | 'ı' or (is_on_i and not unicode.nfd("\u{307}{c}").starts_with("\u{307}"))
    plain.push_char(if c == 'ı' { 'i' } else { c })
  }

  unicode.nfc(plain)
}

pub data Name { text: Text, key: Text }

fn Release.name_for(self, typed: Str) -> Name {
  Name { text: unicode.trim(typed), key: @key_of(typed) }
}

// Keeps the first spelling of each name.
fn Release.distinct(self, typed: [Str]) -> List<Name> {
  var seen = Set<Text>()
  typed.map(text => @name_for(text)).filter(name => seen.add(name.key))
}

pub data Track {
  title: Name,
  artists: List<Name>,
  guests: List<Name>,
  tags: List<Name>,
  energy: Energy,
  seconds: Length,
  song: Text,
  is_withdrawn: Bool = false,
}

pub data Blocks { artists: Map<Text, Text> = Map() }

// The second release saved the same fields, as version 2. It's never given a store to upgrade.
pub data TrackV2 {
  title: Name,
  artists: List<Name>,
  guests: List<Name>,
  tags: List<Name>,
  energy: Energy,
  seconds: Length,
  song: Text,
  is_withdrawn: Bool = false,
}

pub TrackV2 is store.Row {
  version = 2

  fn upgrade(take old: Track) -> TrackV2 { as_version_2(old) }
}

fn as_version_2(take track: Track) -> TrackV2 {
  Track { title, artists, guests, tags, energy, seconds, song, is_withdrawn } = take track
  TrackV2 { title, artists, guests, tags, energy, seconds, song, is_withdrawn }
}

pub data BlocksV2 { artists: Map<Text, Text> = Map() }

pub BlocksV2 is store.Row {
  version = 2

  fn upgrade(take old: Blocks) -> BlocksV2 { BlocksV2 { artists: old.artists } }
}

pub data Leaning {
  settled: Strength = 0,
  day_began: Moment,
  day_total: Int = 0,
  decline_began: Moment? = none,
}

type Tastes = store.Table<(Text, Text, Text), Private<Leaning>>

type FirstState {
  tracks: store.Table<Text, Track> = store.Table(),
  blocks: store.Table<Text, Private<Blocks>> = store.Table(),
  tastes: Tastes = store.Table(),
}

FirstState is store.Tables

FirstState is saved_state.Stored {
  keeps_members = true

  fn rules(_before: FirstState, _after: FirstState, edit _tx: Tx) {}
}

type SecondState {
  tracks: store.Table<Text, TrackV2> = store.Table(),
  blocks: store.Table<Text, Private<BlocksV2>> = store.Table(),
  tastes: Tastes = store.Table(),
}

SecondState is store.Tables

SecondState is saved_state.Stored {
  keeps_members = true

  fn rules(_before: SecondState, _after: SecondState, edit _tx: Tx) {}
}

// The third and fourth releases saved the same fields again, as version 3.
pub data TrackV3 {
  title: Name,
  artists: List<Name>,
  guests: List<Name>,
  tags: List<Name>,
  energy: Energy,
  seconds: Length,
  song: Text,
  is_withdrawn: Bool = false,
}

pub TrackV3 is store.Row {
  version = 3

  fn upgrade(take old: TrackV2) -> TrackV3 { as_version_3(old) }
}

fn as_version_3(take track: TrackV2) -> TrackV3 {
  TrackV2 { title, artists, guests, tags, energy, seconds, song, is_withdrawn } = take track
  TrackV3 { title, artists, guests, tags, energy, seconds, song, is_withdrawn }
}

pub data BlocksV3 { artists: Map<Text, Text> = Map() }

pub BlocksV3 is store.Row {
  version = 3

  fn upgrade(take old: BlocksV2) -> BlocksV3 { BlocksV3 { artists: old.artists } }
}

pub type Reason =
  | seed
  | new_artist
  | new_track
  | mood(Text)
  | lasting(Text)
  | energy(from: Int, to: Int)
  | ends_on_time

pub type Preference = discovery | variety | energy | mood | ending | no_repeats | dislikes
pub data Explanation { reasons: List<Reason> = [:seed], relaxed: List<Preference> = [] }

pub data Play {
  track: Text,
  seconds: Length,
  why: Explanation = Explanation {},
  replays: Int = 0,
  outcome: Outcome? = none,
}

pub data Session {
  goal: Goal,
  is_private: Bool,
  version_gap: Gap,
  plays: List<Play>,
  is_finished: Bool = false,
}

type ThirdState {
  tracks: store.Table<Text, TrackV3> = store.Table(),
  blocks: store.Table<Text, Private<BlocksV3>> = store.Table(),
  sessions: store.Table<(Text, Text), Private<Session>> = store.Table(),
  tastes: Tastes = store.Table(),
}

ThirdState is store.Tables

ThirdState is saved_state.Stored {
  keeps_members = true

  fn rules(_before: ThirdState, _after: ThirdState, edit _tx: Tx) {}
}

pub data FourthExplanation {
  reasons: List<Reason> = [:seed],
  relaxed: List<preferences.Preference> = [],
}

pub data FourthPlay {
  track: Text,
  seconds: Length,
  why: FourthExplanation = FourthExplanation {},
  replays: Int = 0,
  outcome: Outcome? = none,
}

pub data FourthSession {
  goal: Goal,
  is_private: Bool,
  version_gap: Gap,
  plays: List<FourthPlay>,
  is_finished: Bool = false,
  rest_hours: RestHours = 0,
}

type FourthState {
  tracks: store.Table<Text, TrackV3> = store.Table(),
  blocks: store.Table<Text, Private<BlocksV3>> = store.Table(),
  sessions: store.Table<(Text, Text), Private<FourthSession>> = store.Table(),
  tastes: Tastes = store.Table(),
  history: History = store.Table(),
}

FourthState is store.Tables

FourthState is saved_state.Stored {
  keeps_members = true

  fn rules(_before: FourthState, _after: FourthState, edit _tx: Tx) {}
}

// What a test wants a release to have saved.
pub type State {
  release: Release,
  tracks: Map<Text, Track> = Map(),
  blocks: Map<Text, Blocks> = Map(),
  tastes: Map<(Text, Text, Text), Leaning> = Map(),
  sessions: Map<(Text, Text), Session> = Map(),
  fourth_sessions: Map<(Text, Text), FourthSession> = Map(),
}

// It's a song of its own, and its title is its first artist's name.
pub fn State.put_track(edit self, id: Str, artists: [Str], guests: [Str] = [], tags: [Str] = []) {
  @tracks[id] = Track {
    title: @release.name_for(artists[0]),
    artists: @release.distinct(artists),
    guests: @release.distinct(guests),
    tags: @release.distinct(tags),
    energy: 50,
    seconds: 200,
    song: id,
  }
}

pub fn State.put_blocks(edit self, listener: Str, artists: [Str]) {
  blocked = artists.map(typed => @release.name_for(typed))
  @blocks[listener] = Blocks { artists: Map.of(blocked, name => (name.key, name.text)) }
}

pub fn State.put_taste(edit self, listener: Str, kind: Str, name: Str, leaning: Leaning) {
  key: Text = if kind == "track" { name } else { @release.key_of(name) }
  @tastes[(listener, kind, key)] = leaning
}

pub fn State.put_session(edit self, listener: Str, id: Str, plays: [Play]) {
  require @release is :third

  @sessions[(listener, id)] = Session {
    goal: :minutes(60),
    is_private: false,
    version_gap: 5,
    plays,
  }
}

// A session that has completed its seed, which is then in the history.
pub fn State.put_heard_seed(edit self, listener: Str, id: Str, seed: Str) {
  require @release is :fourth

  @fourth_sessions[(listener, id)] = FourthSession {
    goal: :minutes(60),
    is_private: false,
    version_gap: 5,
    plays: [FourthPlay { track: seed, seconds: 200, outcome: :completed }],
    rest_hours: 48,
  }
}

// Makes a store whose members are Ann and Bo, and calls `fill` with the id of each.
pub fn save(release: Release, fill: pure fn(edit State, Str)) -> u8 {
  match release {
    :first => save_with<FirstState>(release, fill, (state, wanted) => {
      for id, track in wanted.tracks { state.tracks.put(id, track) }
      for id, blocked in wanted.blocks { state.blocks.put(id, Private(id, blocked)) }
      for key, leaning in wanted.tastes { state.tastes.put(key, Private(key.0, leaning)) }
    })
    :second => save_with<SecondState>(release, fill, (state, wanted) => {
      for id, track in wanted.tracks { state.tracks.put(id, as_version_2(track)) }
      for id, blocked in wanted.blocks {
        state.blocks.put(id, Private(id, BlocksV2 { artists: blocked.artists }))
      }

      for key, leaning in wanted.tastes { state.tastes.put(key, Private(key.0, leaning)) }
    })
    :third => save_with<ThirdState>(release, fill, (state, wanted) => {
      for id, track in wanted.tracks { state.tracks.put(id, as_version_3(as_version_2(track))) }
      for id, blocked in wanted.blocks {
        state.blocks.put(id, Private(id, BlocksV3 { artists: blocked.artists }))
      }

      for key, saved in wanted.sessions { state.sessions.put(key, Private(key.0, saved)) }
      for key, leaning in wanted.tastes { state.tastes.put(key, Private(key.0, leaning)) }
    })
    :fourth => save_with<FourthState>(release, fill, (state, wanted) => {
      for id, track in wanted.tracks { state.tracks.put(id, as_version_3(as_version_2(track))) }
      for id, blocked in wanted.blocks {
        state.blocks.put(id, Private(id, BlocksV3 { artists: blocked.artists }))
      }

      for (listener, id), saved in wanted.fourth_sessions {
        state.sessions.put((listener, id), Private(listener, saved))
        heard = Private(listener, Heard { at: Moment.epoch() })
        state.history.put((listener, saved.plays[0].track), heard)
      }

      for key, leaning in wanted.tastes { state.tastes.put(key, Private(key.0, leaning)) }
    })
  }

  0
}

fn save_with<S: saved_state.Stored>(
  release: Release,
  fill: pure fn(edit State, Str),
  put_rows: pure fn(edit S, State),
) {
  database = saved_state.Database<S>.new()
  with saved_state.Store = database.open() {
    for name in ["ann", "bo"] {
      password = members.hash_password("{name} password", database)
      database.change(rules.no_caller(), (state, tx) => {
        var wanted = State { release }
        fill(edit wanted, members.add_account(edit tx, name, password, database).id)
        put_rows(edit state, wanted)
      })
    }

    database.close()
  }
}
