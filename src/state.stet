// The stored data, and the rules that every change to it has to pass.
import server/private_rows { Private }
import server/saved_state { Operator, Tx }
import server/store
import ./access { Viewer }
import ./blocks { Blocks }
import ./catalog { Tracks }
import ./history { History }
import ./lasting { Leaning }
import ./limits
import ./names
import ./playback
import ./session { Session }
import ./taste { Kind }

const max_sessions = 5_000
pub const max_tastes = 250_000

// A large taste or history is too much to remove in one change, which other writers would wait for.
pub const removal_batch = 2_000

// A listener, the name of a `taste.Kind`, and the key of the track, artist or tag.
pub type TasteKey = (Text, Text, Text)

// Where a taste belongs today, if an earlier release saved it. A track's id isn't a name.
pub fn current_key(saved: TasteKey) -> TasteKey {
  (listener, kind, name) = saved
  if kind == Kind.track.name { saved } else { (listener, kind, names.key_of(name)) }
}

pub type State {
  pub tracks: Tracks = store.Table(),
  pub blocks: store.Table<Text, Private<Blocks>> = store.Table(),             // by listener
  pub sessions: store.Table<(Text, Text), Private<Session>> = store.Table(),  // by listener and id
  pub tastes: store.Table<TasteKey, Private<Leaning>> = store.Table(),
  pub history: History = store.Table(),
  taste_moves: Int = 0,  // how many changes `mark_as_move` has marked
}

pub State is store.Tables

pub fn State.new() -> State { State {} }

pub const database = saved_state.Database<State>.new()

// Has the rules judge this change as a move of old tastes, which can do nothing else.
pub fn State.mark_as_move(edit self, _: Operator) { @taste_moves += 1 }

// Deletes a batch of a removed member's rows, and returns whether there may be more. The library
// calls it as that member, until there aren't.
pub fn State.remove_member(edit self, edit tx: Tx, _member_id: Str) -> Bool {
  claim if not result {
    @blocks.row(tx.user_id) is none
      and (every id: Text { @sessions.row((tx.user_id, id)) is none })
      and (every id: Text { @history.row((tx.user_id, id)) is none })
      and every key: TasteKey { key.0 != tx.user_id or @tastes.row(key) is none }
  }

  // A new table won't compile until it's listed here.
  State { tracks: _, blocks: _, sessions: _, tastes: _, history: _, taste_moves: _ } = self
  @blocks.remove(tx.user_id)
  sessions = @sessions.remove_range(:under(tx.user_id), limit: removal_batch)
  tastes = @tastes.remove_range(:under(tx.user_id), limit: removal_batch)
  heard = @history.remove_range(:under(tx.user_id), limit: removal_batch)
  sessions.size >= removal_batch or tastes.size >= removal_batch or heard.size >= removal_batch
}

pub State is saved_state.Stored {
  keeps_members = true

  fn rules(before: State, after: State, edit tx: Tx) {
    // A new table won't compile until it's listed here.
    State { tracks, blocks: _, sessions, tastes, history: _, taste_moves } = after
    guard_catalog(before.tracks, tracks, edit tx)
    kept_own = tx.keeps_rule(
      "a listener changes only their own rows",
      is_own_change(before, after, tx.user_id),
    )

    proved require kept_own

    tx.guard_rule(
      "a listener has room for their sessions",
      sessions.count_under(tx.user_id) <= max_sessions,
      message: "You have too many sessions. Delete an old one.",
    )

    // A refusal would stop the music, so every change has to keep within this by itself.
    kept_room = tx.keeps_rule(
      "a listener has room for their tastes",
      tastes.count_under(tx.user_id) <= max(before.tastes.count_under(tx.user_id), max_tastes),
    )

    proved require kept_room

    guard_sessions(before, after, edit tx)
    if taste_moves != before.taste_moves {
      tx.guard_rule("a move of old tastes does nothing else", only_moves_tastes(before, after))
    } else {
      guard_private_sessions(before, after, edit tx)
      guard_bad_days(before, after, edit tx)
    }
  }
}

fn guard_catalog(before: Tracks, after: Tracks, edit tx: Tx) {
  by_curator = after.all_changes(before, (_, _, _) => tx.role >= access.curator_role)
  tx.guard_rule("only a curator changes the catalog", by_curator)

  none_removed = after.all_changes(before, (_, _, track) => track is not none)
  kept_tracks = tx.keeps_rule("a track is never removed", none_removed)
  proved require kept_tracks

  has_room = after.size() <= catalog.max_tracks
  tx.guard_rule("the catalog has room", has_room, message: "The catalog is full.")

  few_versions = after.all_new_values(
    before,
    track => track.song,
    song => after.count_by(it => it.song, song) <= catalog.max_versions,
  )

  tx.guard_rule("a song has room", few_versions, message: "That song has too many versions.")
}

fn guard_sessions(before: State, after: State, edit tx: Tx) {
  viewer = access.writer_for(tx)

  // The gap is counted in a session's plays, so they have to be all that was played.
  only_grows = after.sessions.all_changes(before.sessions, (_, was, saved) => {
    earlier = access.session_in(viewer, was) else return true
    later = access.session_in(viewer, saved) else return true
    later.continues(earlier)
  })

  kept_settings_and_plays = tx.keeps_rule("a session keeps its settings and its plays", only_grows)
  proved require kept_settings_and_plays

  within_limits = after.sessions.all_changes(before.sessions, (_, was, saved) => {
    later = access.session_in(viewer, saved) else return true
    earlier = access.session_in(viewer, was)?.plays else []
    every at, play in later.plays {
      (at < earlier.size and play.replays <= earlier[at].replays)
        or may_play(after, viewer, later, at)
    }
  })

  kept_limits = tx.keeps_rule("a new play or a replay breaks no limit", within_limits)
  proved require kept_limits

  only_if_barred = after.sessions.all_changes(before.sessions, (_, was, saved) => {
    earlier = access.session_in(viewer, was) else return true
    later = access.session_in(viewer, saved) else return true
    not later.cuts_off(earlier) or not may_play(before, viewer, earlier, earlier.plays.size - 1)
  })

  kept_playing = tx.keeps_rule("a track is only cut off if it breaks a limit", only_if_barred)
  proved require kept_playing

  honored = after.sessions.all_changes(before.sessions, (_, was, saved) => {
    earlier = access.session_in(viewer, was) else return true
    later = access.session_in(viewer, saved) else return true
    later.honors_request(earlier)
  })

  kept_request = tx.keeps_rule("a request stays until it plays or the session finishes", honored)
  proved require kept_request
}

fn may_play(state: State, viewer: Viewer, listening: Session, at: Int) -> Bool {
  require 0 <= at < listening.plays.size

  claim result == playback.keeps_limits(state, viewer, listening, at)

  track = state.tracks.get(listening.plays[at].track) else return false
  (blocked, earlier) = (access.blocks_of(state, viewer), listening.plays[..at])
  limits.allows(state.tracks, blocked, earlier, listening.version_gap, track)
}

fn guard_private_sessions(before: State, after: State, edit tx: Tx) {
  viewer = access.writer_for(tx)
  stays_private = after.sessions.all_changes(before.sessions, (_, was, saved) => {
    saved is none or not access.is_private(viewer, was) or access.is_private(viewer, saved)
  })

  kept_private = tx.keeps_rule("a private session stays private", stays_private)
  proved require kept_private

  // Removing a taste isn't learning, since a listener may ask to be forgotten.
  learns = not after.tastes.all_changes(before.tastes, (_, _, row) => row is none)
  has_session = not after.sessions.all_changes(before.sessions, (_, _, row) => row is none)
  none_private =
    after.sessions.all_changes(before.sessions, (_, _, row) => not access.is_private(viewer, row))
  kept_source =
    tx.keeps_rule("lasting taste is only learned from a session", not learns or has_session)
  proved require kept_source

  kept_untouched = tx.keeps_rule(
    "a private session changes no lasting taste",
    none_private or after.tastes.all_changes(before.tastes, (_, _, _) => false),
  )

  proved require kept_untouched

  hears = not after.history.all_changes(before.history, (_, _, row) => row is none)
  kept_heard = tx.keeps_rule("only a session adds to the history", not hears or has_session)
  proved require kept_heard

  kept_traceless = tx.keeps_rule(
    "a private session leaves no trace in the history",
    none_private or after.history.all_changes(before.history, (_, _, _) => false),
  )

  proved require kept_traceless
}

fn guard_bad_days(before: State, after: State, edit tx: Tx) {
  viewer = access.writer_for(tx)
  is_gradual = after.tastes.all_changes(before.tastes, (_, was, saved) => {
    saved is none
      or access.leaning_in(viewer, saved, tx.now)
        .may_follow(access.leaning_in(viewer, was, tx.now), tx.now)
  })

  kept_gradual = tx.keeps_rule("one bad day makes no dislike", is_gradual)
  proved require kept_gradual
}

// Each taste goes, unchanged, from an old key of its name to the current one, or gives way to
// another that's there.
fn only_moves_tastes(before: State, after: State) -> Bool {
  var moved_to = Map<TasteKey, List<Private<Leaning>>>()
  _ = after.tastes.all_changes(before.tastes, (key, was, saved) => {
    if saved is none and was is some(row) { moved_to.get_or_insert(current_key(key), []).push(row) }
    true
  })

  after.tracks.all_changes(before.tracks, (_, _, _) => false)
    and after.blocks.all_changes(before.blocks, (_, _, _) => false)
    and after.sessions.all_changes(before.sessions, (_, _, _) => false)
    and after.history.all_changes(before.history, (_, _, _) => false)
    and after.tastes.all_changes(before.tastes, (key, _, saved) => {
      row = saved else return after.tastes.has(current_key(key))
      moved_to.get(key) is some(rows) and rows.has(row)
    })
}

fn is_own_change(before: State, after: State, user_id: Str) -> Bool {
  after.blocks.all_changes(before.blocks, (listener, _, row) => is_own(user_id, listener, row))
    and after.sessions.all_changes(before.sessions, (key, _, row) => is_own(user_id, key.0, row))
    and after.tastes.all_changes(before.tastes, (key, _, row) => is_own(user_id, key.0, row))
    and after.history.all_changes(before.history, (key, _, row) => is_own(user_id, key.0, row))
}

// `listener` is from the row's key, and `row` is none if it was removed.
fn is_own<T>(user_id: Str, listener: Str, row: Private<T>?) -> Bool {
  listener == user_id and (row is none or row?.owner == user_id)
}
