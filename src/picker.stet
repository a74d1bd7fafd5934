// Chooses the track that should follow a session's plays.
import random
import ./blocks { Blocks }
import ./catalog { Track, Tracks }
import ./ending
import ./explanation { Explanation }
import ./limits { Limits }
import ./preferences { Candidate, Preference }
import ./recall { HeardAt, Recall }
import ./session { Play, Session }
import ./situation { Situation }
import ./taste { Kind, Scores }

// A little chance is added to each track's appeal, so that one seed doesn't always give one hour.
const max_luck = 20

pub data Listener { blocked: Blocks, lasting: Scores, heard_at: HeardAt }

// `stuck` means that there's time left, but the limits allow no track at all.
pub type Decision = play(Play) | finish | stuck

pub spec fn is_allowed(tracks: Tracks, blocked: Blocks, listening: Session, id: Str) -> Bool {
  tracks.row(id) is some(track)
    and limits.may_follow(tracks, blocked, listening.plays, listening.version_gap, track)
}

// It's allowed, and would leave the session nearer its goal than stopping would.
pub spec fn is_choice(
  tracks: Tracks,
  blocked: Blocks,
  listening: Session,
  seconds_left: Int,
  id: Str,
) -> Bool {
  is_allowed(tracks, blocked, listening, id)
    and tracks.row(id) is some(track)
    and (seconds_left - track.seconds).abs() < seconds_left
}

// The listener has a lasting dislike of the track, or of an artist or a tag of it, and the session
// hasn't put them in the mood for that.
pub spec fn is_unwelcome(tracks: Tracks, lasting: Scores, plays: [Play], id: Str) -> Bool {
  track = tracks.row(id) else return false
  mood = taste.mood(tracks, plays)
  is_shunned(lasting, mood, :track, id)
    or (any artist in track.artists { is_shunned(lasting, mood, :artist, artist.key) })
    or any tag in track.tags { is_shunned(lasting, mood, :tag, tag.key) }
}

spec fn is_shunned(lasting: Scores, mood: Scores, kind: Kind, key: Str) -> Bool {
  lasting.of(kind, key) <= -3 and mood.of(kind, key) <= 0
}

// It's a choice, and isn't a dislike that would only fill the last five minutes.
pub spec fn beats_stopping(
  tracks: Tracks,
  listener: Listener,
  listening: Session,
  seconds_left: Int,
  id: Str,
) -> Bool {
  is_choice(tracks, listener.blocked, listening, seconds_left, id)
    and (seconds_left > 300 or not is_unwelcome(tracks, listener.lasting, listening.plays, id))
}

// While there's time left, it plays if any track beats stopping, and is stuck just if nothing is
// allowed.
pub spec fn keeps_playing(
  tracks: Tracks,
  listener: Listener,
  listening: Session,
  seconds_left: Int,
  decision: Decision,
) -> Bool {
  if seconds_left <= 90 or listening.plays.size >= 1_000 { return decision is :finish }
  match decision {
    :play(play) => beats_stopping(tracks, listener, listening, seconds_left, play.track)
      and tracks.row(play.track)?.seconds == play.seconds
      and play.outcome is none
      and play.replays == 0
    :finish => (any id: Text { is_allowed(tracks, listener.blocked, listening, id) })
      and every id: Text {
        not beats_stopping(tracks, listener, listening, seconds_left, id)
      }
    :stuck => every id: Text { not is_allowed(tracks, listener.blocked, listening, id) }
  }
}

// What a pick is measured by. `Situation.new` says what it holds.
pub spec fn situation_for(
  tracks: Tracks,
  listener: Listener,
  listening: Session,
  seconds_left: Int,
  now: Moment,
) -> Situation {
  allowed = Limits(tracks, listener.blocked, listening.plays, listening.version_gap)
  heard = Recall(tracks, listener.lasting, listener.heard_at, listening, now)
  Situation(tracks, allowed, listener.lasting, heard, listening.plays, seconds_left)
}

// If the other track meets a preference better, the pick meets a later one better than that does.
pub spec fn outranks(tracks: Tracks, known: Situation, id: Str, other_id: Str) -> Bool {
  opaque
  picked = tracks.row(id) else return false
  other = tracks.row(other_id) else return false
  every given_up: Preference {
    if known.stated_miss(other_id, other, given_up) < known.stated_miss(id, picked, given_up) {
      any kept: Preference {
        Int(kept) > Int(given_up)
          and known.stated_miss(id, picked, kept) < known.stated_miss(other_id, other, kept)
      }
    }
  }
}

// The pick outranks every choice in the catalog, and lists just the preferences that it misses.
pub spec fn relaxes_in_order(
  tracks: Tracks,
  listener: Listener,
  listening: Session,
  seconds_left: Int,
  now: Moment,
  pick: Play,
) -> Bool {
  known = situation_for(tracks, listener, listening, seconds_left, now)
  picked = tracks.row(pick.track) else return false
  (every missed: Preference {
    pick.why.relaxed.has(missed) == (known.stated_miss(pick.track, picked, missed) > 0)
  })
    and every id: Text {
      if is_choice(tracks, listener.blocked, listening, seconds_left, id) {
        outranks(tracks, known, pick.track, id)
      }
    }
}

// What that order means for rest, going by the history and the plays themselves: a resting song
// only outranks one that isn't by doing better on a later preference.
pub proof fn lets_songs_rest(
  tracks: Tracks,
  known: Situation,
  heard_at: HeardAt,
  listening: Session,
  now: Moment,
  id: Str,
  other_id: Str,
) {
  require known.recall.knows_rest(tracks, heard_at, listening, now)
  require outranks(tracks, known, id, other_id)

  claim if recall.is_resting(tracks, heard_at, listening, now, id)
      and not recall.is_resting(tracks, heard_at, listening, now, other_id) {
    wins_after_rest(tracks, known, id, other_id)
  }

  recall.rests_if_left(known.recall, tracks, heard_at, listening, now, id)
  recall.rests_if_left(known.recall, tracks, heard_at, listening, now, other_id)
}

spec fn wins_after_rest(tracks: Tracks, known: Situation, id: Str, other_id: Str) -> Bool {
  opaque
  picked = tracks.row(id) else return false
  other = tracks.row(other_id) else return false
  any kept: Preference {
    kept is not :discovery | :rest
      and known.stated_miss(id, picked, kept) < known.stated_miss(other_id, other, kept)
  }
}

// The pick doesn't say that an artist of it is new, if they've played in the session. It says that
// nothing is new if its track has been heard, and that the track is only if no version has.
spec fn is_honest_about_novelty(
  tracks: Tracks,
  listener: Listener,
  listening: Session,
  pick: Play,
) -> Bool {
  picked = tracks.row(pick.track) else return false
  (every play in listening.plays {
    every artist in picked.artists {
      not situation.is_by(tracks, play.track, artist.key) or not pick.why.reasons.has(:new_artist)
    }
  })
    and every version: Text {
      if catalog.are_versions(tracks, pick.track, version)
          and recall.was_heard(listener.lasting, listener.heard_at, listening, version) {
        not pick.why.reasons.has(:new_track)
          and (version != pick.track or not pick.why.reasons.has(:new_artist))
      }
    }
}

pub fn decide(
  tracks: Tracks,
  take listener: Listener,
  listening: Session,
  now: Moment,
  luck_seed: Int,
) -> Decision {
  claim keeps_playing(tracks, old listener, listening, listening.seconds_left(now), result)
  claim if result is :play(pick) {
    relaxes_in_order(tracks, old listener, listening, listening.seconds_left(now), now, pick)
  }

  claim if result is :play(pick) {
    is_honest_about_novelty(tracks, old listener, listening, pick)
  }

  claim if result is :play(pick) {
    pick.why.relaxed.has(:rest)
      == recall.is_resting(tracks, old listener.heard_at, listening, now, pick.track)
  }

  // A session doesn't end on something that the listener dislikes.
  claim if result is :play(pick) and listening.seconds_left(now) <= 300 {
    not is_unwelcome(tracks, old listener.lasting, listening.plays, pick.track)
  }

  seconds_left = listening.seconds_left(now)
  if ending.is_near(seconds_left) or listening.is_full() { return :finish }

  allowed = Limits(tracks, take listener.blocked, listening.plays, listening.version_gap)
  prove every track: Track {
    allowed.allow(track) == limits.may_follow(
      tracks,
      old listener.blocked,
      listening.plays,
      listening.version_gap,
      track,
    )
  }

  if not allows_any(tracks, allowed) { return :stuck }

  heard = Recall(tracks, listener.lasting, listener.heard_at, listening, now)
  known = Situation(tracks, allowed, take listener.lasting, heard, listening.plays, seconds_left)
  chosen = best_candidate(tracks, allowed, known, luck_seed) else return :finish
  prove every id: Text {
    if is_choice(tracks, old listener.blocked, listening, seconds_left, id) {
      outranks(tracks, known, chosen.id, id)
    }
  } by {
    prove is_candidate(tracks, allowed, known.seconds_left, id)
  }

  prove every id: Text {
    if tracks.row(id) is some(other) {
      (known.stated_miss(id, other, :dislikes) > 0)
        == is_unwelcome(tracks, old listener.lasting, listening.plays, id)
    }
  }

  // Dislikes give way last, so if the best choice is one, they all are.
  prove every id: Text {
    if is_choice(tracks, old listener.blocked, listening, seconds_left, id)
        and tracks.row(id) is some(other) {
      chosen.misses.dislikes <= known.stated_miss(id, other, :dislikes)
    }
  } by {
    dislikes_go_last(tracks, known, chosen, id)
  }

  if chosen.misses.dislikes > 0 and ending.is_last_stretch(seconds_left) { return :finish }

  track = catalog.played(tracks, chosen.id)
  why = Explanation { reasons: known.reasons(chosen.id, track), relaxed: chosen.misses.relaxed() }
  proof recall.rests_if_left(known.recall, tracks, old listener.heard_at, listening, now, chosen.id)
  :play(Play { track: chosen.id, seconds: track.seconds, why })
}

spec fn is_candidate(tracks: Tracks, allowed: Limits, seconds_left: Int, id: Str) -> Bool {
  tracks.row(id) is some(track) and allowed.allow(track) and track.seconds < 2 * seconds_left
}

spec fn is_measured(tracks: Tracks, known: Situation, candidate: Candidate) -> Bool {
  opaque
  tracks.row(candidate.id) is some(track) and every preference: Preference {
    candidate.misses.of(preference) == known.stated_miss(candidate.id, track, preference)
  }
}

proof fn dislikes_go_last(tracks: Tracks, known: Situation, chosen: Candidate, id: Str) {
  require is_measured(tracks, known, chosen), outranks(tracks, known, chosen.id, id)

  claim tracks.row(id) is some(other)
    and chosen.misses.dislikes <= known.stated_miss(id, other, :dislikes)
}

fn best_candidate(tracks: Tracks, allowed: Limits, known: Situation, luck_seed: Int) -> Candidate? {
  claim if result is some(chosen) {
    is_candidate(tracks, allowed, known.seconds_left, chosen.id)
      and is_measured(tracks, known, chosen)
  }

  claim every id: Text {
    if is_candidate(tracks, allowed, known.seconds_left, id) {
      result is some(chosen) and outranks(tracks, known, chosen.id, id)
    }
  }

  found = candidates(tracks, allowed, known, luck_seed)
  chosen = try preferences.best(found)
  prove is_measured(tracks, known, chosen)
  prove every other in found { outranks(tracks, known, chosen.id, other.id) } by {
    prove is_measured(tracks, known, other)
    prove chosen.misses.outranks(other.misses)
  }

  chosen
}

fn candidates(
  tracks: Tracks,
  allowed: Limits,
  known: Situation,
  luck_seed: Int,
) -> List<Candidate> {
  claim every candidate in result {
    is_candidate(tracks, allowed, known.seconds_left, candidate.id)
  }

  claim every id: Text {
    if is_candidate(tracks, allowed, known.seconds_left, id) {
      any candidate in result { candidate.id == id }
    }
  }

  claim every candidate in result { is_measured(tracks, known, candidate) }

  var found = List<Candidate>(), luck = random.new(luck_seed)
  for row in tracks.all() {
    invariant every id: Text {
      if is_candidate(tracks, allowed, known.seconds_left, id) {
        _rest.rows_left().has(id) or any candidate in found { candidate.id == id }
      }
    }

    (id, track) = (row.key(), row.value())
    if allowed.allow(track) and ending.is_worth_playing(track.seconds, known.seconds_left) {
      (misses, appeal) = known.judge(id, track)
      found.push(Candidate { id, misses, appeal: appeal + luck.below(max_luck) })
    }
  }

  found
}

fn allows_any(tracks: Tracks, allowed: Limits) -> Bool {
  claim result == any id: Text { tracks.row(id) is some(track) and allowed.allow(track) }

  for row in tracks.all() {
    invariant every id: Text {
      if tracks.row(id) is some(track) and allowed.allow(track) { _rest.rows_left().has(id) }
    }

    if allowed.allow(row.value()) { return true }
  }

  false
}
