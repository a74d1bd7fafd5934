// Chooses the track that should follow a session's plays.
import random
import ./blocks { Blocks }
import ./catalog { Track, Tracks }
import ./ending { Outlook }
import ./explanation { Explanation }
import ./limits { Limits }
import ./preferences { Candidate }
import ./session { Play, Session }
import ./situation { Situation }
import ./taste { Scores }

// A little chance is added to each track's appeal, so that one seed doesn't always give one hour.
const max_luck = 20

pub data Listener { blocked: Blocks, lasting: Scores }

// `stuck` means that there's time left, but the limits allow no track at all.
pub type Decision = play(Play) | finish | stuck

pub spec fn is_allowed(tracks: Tracks, blocked: Blocks, listening: Session, id: Str) -> Bool {
  tracks.row(id) is some(track)
    and limits.may_follow(tracks, blocked, listening.plays, listening.version_gap, track)
}

// It's allowed, and would leave the session nearer its goal than stopping would.
pub spec fn is_choice(
  tracks: Tracks,
  blocked: Blocks,
  listening: Session,
  seconds_left: Int,
  id: Str,
) -> Bool {
  is_allowed(tracks, blocked, listening, id)
    and tracks.row(id) is some(track)
    and (seconds_left - track.seconds).abs() < seconds_left
}

// While there's time left, it plays if there's any choice, and is stuck just if nothing is allowed.
pub spec fn keeps_playing(
  tracks: Tracks,
  blocked: Blocks,
  listening: Session,
  seconds_left: Int,
  decision: Decision,
) -> Bool {
  if seconds_left <= 90 or listening.plays.size >= 1_000 { return decision is :finish }
  match decision {
    :play(play) => is_choice(tracks, blocked, listening, seconds_left, play.track)
      and tracks.row(play.track)?.seconds == play.seconds
      and play.outcome is none
      and play.replays == 0
    :finish => (any id: Text { is_allowed(tracks, blocked, listening, id) })
      and every id: Text { not is_choice(tracks, blocked, listening, seconds_left, id) }
    :stuck => every id: Text { not is_allowed(tracks, blocked, listening, id) }
  }
}

pub fn decide(
  tracks: Tracks,
  take listener: Listener,
  listening: Session,
  now: Moment,
  luck_seed: Int,
) -> Decision {
  claim keeps_playing(tracks, old listener.blocked, listening, listening.seconds_left(now), result)

  seconds_left = listening.seconds_left(now)
  if ending.is_near(seconds_left) or listening.is_full() { return :finish }

  allowed = Limits(tracks, take listener.blocked, listening.plays, listening.version_gap)
  prove every track: Track {
    allowed.allow(track) == limits.may_follow(
      tracks,
      old listener.blocked,
      listening.plays,
      listening.version_gap,
      track,
    )
  }

  lengths = playable_lengths(tracks, allowed)
  if lengths.is_empty() { return :stuck }

  known = Situation(tracks, take listener.lasting, listening.plays, seconds_left, Outlook(lengths))
  chosen = preferences.best(candidates(tracks, allowed, known, luck_seed)) else return :finish
  track = catalog.played(tracks, chosen.id)
  why = Explanation { reasons: known.reasons(chosen.id, track), relaxed: chosen.misses.relaxed() }
  :play(Play { track: chosen.id, seconds: track.seconds, why })
}

spec fn is_candidate(tracks: Tracks, allowed: Limits, seconds_left: Int, id: Str) -> Bool {
  tracks.row(id) is some(track) and allowed.allow(track) and track.seconds < 2 * seconds_left
}

fn candidates(
  tracks: Tracks,
  allowed: Limits,
  known: Situation,
  luck_seed: Int,
) -> List<Candidate> {
  claim every candidate in result {
    is_candidate(tracks, allowed, known.seconds_left, candidate.id)
  }

  claim every id: Text {
    if is_candidate(tracks, allowed, known.seconds_left, id) {
      any candidate in result { candidate.id == id }
    }
  }

  var found = List<Candidate>(), luck = random.new(luck_seed)
  for row in tracks.all() {
    invariant every id: Text {
      if is_candidate(tracks, allowed, known.seconds_left, id) {
        _rest.rows_left().has(id) or any candidate in found { candidate.id == id }
      }
    }

    (id, track) = (row.key(), row.value())
    if allowed.allow(track) and ending.is_worth_playing(track.seconds, known.seconds_left) {
      (misses, appeal) = known.judge(id, track)
      found.push(Candidate { id, misses, appeal: appeal + luck.below(max_luck) })
    }
  }

  found
}

fn playable_lengths(tracks: Tracks, allowed: Limits) -> Set<Int> {
  claim every id: Text {
    if tracks.row(id) is some(track) and allowed.allow(track) { result.has(track.seconds) }
  }

  claim result.is_empty() or any id: Text { tracks.row(id) is some(track) and allowed.allow(track) }

  var lengths = Set<Int>()
  for row in tracks.all() {
    invariant every id: Text {
      if tracks.row(id) is some(seen) and allowed.allow(seen) {
        lengths.has(seen.seconds) or _rest.rows_left().has(id)
      }
    }

    invariant lengths.is_empty()
      or any id: Text { tracks.row(id) is some(seen) and allowed.allow(seen) }

    track = row.value()
    if allowed.allow(track) { lengths.add(track.seconds) }
  }

  lengths
}
