// Lasting taste, which moves by at most one step in a day of listening. That's what tells a
// passing mood from a dislike: a dislike has to come back on several days.
import server/store
import ./taste { Kind, Signal }

// A day starts with a reaction, so midnight can't split one evening in two. It's short of 24 hours
// so that a daily habit counts each day.
const day = 20h

// The 24 hours of one bad day can touch three of those days, and the first of them can fall by two
// steps. So a dislike also has to wait as long as it takes to reach a third day from a fresh start.
const min_decline = 40h

pub type Strength = Int where -5 <= it <= 5

// How a listener feels about one track, artist or tag.
pub data Leaning {
  settled: Strength = 0,  // what the earlier days came to
  day_began: Moment,
  day_total: Int = 0,
  decline_began: Moment? = none,  // the latest reaction that found it at 0 or above

  // It can't become a dislike until a first artist other than this one is skipped. With none, it
  // isn't waiting for anyone.
  needs_artist_besides: Text? = none,
}

pub Leaning is store.Row { needs_artist_besides as "sole_artist" }

// It's no dislike, and has been at 0 or above at some time from `since` on.
pub fn Leaning.is_at_worst_falling_since(self, since: Moment) -> Bool {
  @strength() >= 0 or (@strength() > -3 and @decline_began is some(began) and began >= since)
}

// It's at 0 or above, or else is no dislike and has fallen by this artist's tracks alone.
pub spec fn Leaning.blames_only(self, artist: Str) -> Bool {
  @strength() >= 0 or (@strength() > -3 and @needs_artist_besides == artist)
}

// Counts a reaction to a track by `first_artist`. `kind` says what this taste is for.
pub fn Leaning.learn(edit self, kind: Kind, signal: Signal, first_artist: Str, now: Moment) {
  claim if now - old @day_began < 20h {
    @settled == old @settled and @day_began == old @day_began
  } else {
    @settled == (old self).strength() and @day_began == now
  }

  // However much is skipped today, it makes no dislike unless earlier days were against it too.
  claim if now - old @day_began < 20h and old @settled >= -1 { not is_dislike(@strength()) }
  claim every since: Moment {
    if since <= now and now - since < 40h and (old self).is_at_worst_falling_since(since) {
      @is_at_worst_falling_since(since)
    }
  }

  // However long one artist is skipped, that makes no dislike.
  claim every only: Text {
    if (old self).blames_only(only)
        and (signal.lasting > 0 or (kind is :tag and first_artist == only)) {
      @blames_only(only)
    }
  }

  // Every reaction counts, except for a skip that would make a dislike too soon, or out of one
  // artist.
  claim @day_total == signal.lasting + if now - old @day_began < 20h { old @day_total } else { 0 }
    or (signal.lasting < 0 and @strength() == -2 and not @may_become_dislike(now))

  if kind is :tag { @count_artist(signal, first_artist) }
  if @strength() >= 0 { @decline_began = now }
  if now - @day_began >= day {
    self = Leaning { ..self, settled: @strength(), day_began: now, day_total: 0 }
  }

  learned = Leaning { ..self, day_total: @day_total + signal.lasting }
  makes_dislike = is_dislike(learned.strength()) and not is_dislike(@strength())
  if not makes_dislike or @may_become_dislike(now) { self = learned }
}

// A tag only becomes a dislike once two first artists have been skipped since it fell below 0. This
// goes by the strength before the reaction, so that the skip that starts a fall is the first.
fn Leaning.count_artist(edit self, signal: Signal, first_artist: Str) {
  is_skip = signal.lasting < 0
  if @strength() >= 0 {
    @needs_artist_besides = if is_skip { first_artist } else { none }
  } else if is_skip and @needs_artist_besides != first_artist {
    @needs_artist_besides = none
  }
}

fn Leaning.may_become_dislike(self, now: Moment) -> Bool {
  claim result
    == (@needs_artist_besides is none and not (@decline_began is some(began) and now - began < 40h))

  is_too_soon = @decline_began is some(began) and now - began < min_decline
  @needs_artist_besides is none and not is_too_soon
}

// One late skip isn't enough to take a step.
pub fn Leaning.strength(self) -> Strength {
  claim @settled - 1 <= result <= @settled + 1

  step = if @day_total >= 2 { 1 } else if @day_total <= -2 { -1 } else { 0 }
  (@settled + step).clamp(-5, 5)
}

// Of two tastes for one name, the one that's further from 0 is kept, or on a tie the lower.
pub fn Leaning.outweighs(self, other: Leaning) -> Bool {
  (ours, theirs) = (@strength(), other.strength())
  ours.abs() > theirs.abs() or (ours.abs() == theirs.abs() and ours < theirs)
}

pub fn is_dislike(strength: Int) -> Bool { strength <= -3 }

// Whether a change that's made at `now` may turn `was` into this. State.rules asks that of every
// taste that's saved.
pub fn Leaning.may_follow(self, was: Leaning, now: Moment) -> Bool {
  keeps_pace = if now - was.day_began < day {
    @day_began == was.day_began and @settled == was.settled
  } else {
    @day_began == now and @settled == was.strength()
  }

  since = if was.strength() >= 0 { now } else { min(was.decline_began else now, now) }
  is_too_soon = was.is_at_worst_falling_since(since) and now - since < min_decline
  keeps_pace and (@is_at_worst_falling_since(since) or not is_too_soon)
}

// A taste as one change left it, which is none if it was forgotten.
pub data Saved { leaning: Leaning?, at: Moment }

// Nothing calls this. It's the rule as a listener would put it: whatever came before, if I had
// nothing against it this morning, nothing that's saved in the next 24 hours makes it a dislike.
// The proof covers 40 hours.
pub fn survives_a_bad_day(at_first: Leaning?, morning: Moment, changes: [Saved]) -> Bool {
  claim result

  if at_first is some(first) and first.strength() < 0 { return true }
  var current = at_first
  for change in changes {
    invariant if current is some(leaning) { leaning.is_at_worst_falling_since(morning) }

    if change.at < morning or change.at - morning >= 40h { continue }
    was = current else Leaning { day_began: change.at }
    if change.leaning is some(saved) and not saved.may_follow(was, change.at) { continue }
    current = change.leaning
  }

  not is_dislike(current?.strength() else 0)
}
