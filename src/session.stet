// One listening session: what has played, and how long it should last.
import error
import ./catalog { Length }
import ./explanation { Explanation }

pub const max_minutes = 24 * 60
const max_plays = 1_000

pub type Minutes = Int where 1 <= it <= max_minutes
pub type Gap = Int where 1 <= it <= 100
pub type RestHours = Int where 0 <= it <= 720
pub type Position = Int where 0 <= it <= catalog.max_seconds
type Replays = Int where 0 <= it <= 10_000

// `minutes` counts only the music that was heard, so a pause doesn't use it up. `until` goes by
// the clock.
pub type Goal = minutes(Minutes) | until(Moment)

// A skip has how many seconds into the track it came. A track is interrupted if it may no longer
// play, as when its artist is blocked partway through.
pub type Outcome = completed | skipped(Position) | interrupted

pub data Play {
  track: Text,
  seconds: Length,  // as it was then, since a curator may edit the track
  why: Explanation = Explanation {},
  replays: Replays = 0,
  outcome: Outcome? = none,  // none while it's playing
}

// What a listener says of the track that's playing. After `replay` it's still playing.
pub type Report = complete | skip(Position) | replay

pub fn Play.record(edit self, report: Report) {
  claim @track == old @track
  claim if fails { self == old self }
  claim if old @outcome is not none { fails }

  if @outcome is not none {
    fail error.conflict("That play has ended.", code: "already_ended")
  }

  match report {
    :complete => @outcome = :completed
    :skip(at) => {
      error.check(at <= @seconds, "That's past the end of the track.")
      @outcome = :skipped(at)
    }
    :replay => {
      @replays = Replays.of(@replays + 1) else fail error.conflict("That's too many replays.")
    }
  }
}

pub fn Play.seconds_heard(self) -> Int {
  last_time = match @outcome {
    some(:completed) => @seconds
    some(:skipped(at)) => at
    some(:interrupted) | none => 0
  }

  @replays * @seconds + last_time
}

pub data Session {
  goal: Goal,
  is_private: Bool,
  version_gap: Gap,   // how many tracks have to come between two versions of a song
  plays: List<Play>,  // The first is the seed.
  is_finished: Bool = false,
  rest_hours: RestHours = 0,  // The default is for a session that an earlier release saved.
  request: Text? = none,      // the track that the listener has asked for, until it plays
}

pub fn Session.seconds_heard(self) -> Int { @plays.sum(play => play.seconds_heard()) }

// This is negative once the session has run over.
pub fn Session.seconds_left(self, now: Moment) -> Int {
  match @goal {
    :minutes(minutes) => minutes * 60 - @seconds_heard()
    :until(ends_at) => (ends_at - now).seconds()
  }
}

pub fn Session.is_full(self) -> Bool { @plays.size >= max_plays }

// Whether this is `earlier`, with nothing but more listening.
pub fn Session.continues(self, earlier: Session) -> Bool {
  @goal == earlier.goal
    and @version_gap == earlier.version_gap
    and @rest_hours == earlier.rest_hours
    and (@is_finished or not earlier.is_finished)
    and @plays.size >= earlier.plays.size
    and every at, play in earlier.plays {
      @plays[at].track == play.track and (play.outcome is none or @plays[at] == play)
    }
}

// Whether this ends or moves on from the track that `earlier` was playing, with no report on it.
pub fn Session.cuts_off(self, earlier: Session) -> Bool {
  playing = earlier.plays.last() else return false
  if playing.outcome is not none { return false }

  same_play = @plays.get(earlier.plays.size - 1) else return true
  match same_play.outcome {
    some(outcome) => outcome is :interrupted
    none => @plays.size > earlier.plays.size or @is_finished != earlier.is_finished
  }
}

// Whether this has `earlier`'s request, or has let it go for a reason: its track has begun, the
// session has finished, or the listener has changed that and nothing else.
pub fn Session.honors_request(self, earlier: Session) -> Bool {
  if @is_finished != earlier.is_finished { return @request is none }
  if @request == earlier.request or @plays == earlier.plays { return true }

  @request is none and @plays.get(earlier.plays.size)?.track == earlier.request
}

// Ends the last play, if the listener hasn't.
pub fn Session.interrupt(edit self) {
  edit last = @plays[@plays.size - 1]
  if last.outcome is none { last.outcome = :interrupted }
}

pub fn Session.finish(edit self) {
  @is_finished = true
  @request = none
}

// Plays are numbered from 1.
pub fn Session.play(self, number: Int) -> Play {
  if not 1 <= number <= @plays.size { fail error.not_found() }
  @plays[number - 1]
}

pub fn Session.record(edit self, number: Int, report: Report) {
  claim if succeeds {
    1 <= number <= @plays.size and @plays[number - 1].track == (old @plays)[number - 1].track
  }

  claim @plays.size == (old @plays).size
  claim every at, play in @plays {
    play == (old @plays)[at]
      or (at == number - 1 and (report is :replay or play.replays == (old @plays)[at].replays))
  }

  _ = @play(number)
  @plays[number - 1].record(report)
}
