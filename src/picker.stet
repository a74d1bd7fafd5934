// Chooses the track that should follow a session's plays.
import random
import ./blocks { Blocks }
import ./catalog { Tracks }
import ./ending { Outlook }
import ./explanation { Explanation }
import ./limits { Limits }
import ./preferences { Candidate }
import ./session { Play, Session }
import ./situation { Situation }
import ./taste { Scores }

// A little chance is added to each track's appeal, so that one seed doesn't always give one hour.
const max_luck = 20

pub data Listener { blocked: Blocks, lasting: Scores }

// `stuck` means that there's time left, but the limits allow no track at all.
pub type Decision = play(Play) | finish | stuck

pub fn decide(
  tracks: Tracks,
  take listener: Listener,
  listening: Session,
  now: Moment,
  luck_seed: Int,
) -> Decision {
  seconds_left = listening.seconds_left(now)
  if ending.is_near(seconds_left) or listening.is_full() { return :finish }

  allowed = Limits(tracks, take listener.blocked, listening.plays, listening.version_gap)
  lengths = playable_lengths(tracks, allowed)
  if lengths.is_empty() { return :stuck }

  known = Situation(tracks, take listener.lasting, listening.plays, seconds_left, Outlook(lengths))
  var candidates = List<Candidate>(), luck = random.new(luck_seed)
  for row in tracks.all() {
    (id, track) = (row.key(), row.value())
    if allowed.allow(track) and ending.is_worth_playing(track.seconds, seconds_left) {
      (misses, appeal) = known.judge(id, track)
      candidates.push(Candidate { id, misses, appeal: appeal + luck.below(max_luck) })
    }
  }

  chosen = preferences.best(candidates) else return :finish
  track = catalog.played(tracks, chosen.id)
  why = Explanation { reasons: known.reasons(chosen.id, track), relaxed: chosen.misses.relaxed() }
  :play(Play { track: chosen.id, seconds: track.seconds, why })
}

fn playable_lengths(tracks: Tracks, allowed: Limits) -> Set<Int> {
  var lengths = Set<Int>()
  for row in tracks.all() {
    track = row.value()
    if allowed.allow(track) { lengths.add(track.seconds) }
  }

  lengths
}
