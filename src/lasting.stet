// Lasting taste, which moves by at most one step in a day of listening. That's what tells a
// passing mood from a dislike: a dislike has to come back on several days.
import ./taste { Signal }

// A day starts with a reaction, so midnight can't split one evening in two. It's short of 24 hours
// so that a daily habit counts each day.
const day = 20h

pub type Strength = Int where -5 <= it <= 5

// How a listener feels about one track, artist or tag.
pub data Leaning {
  settled: Strength = 0,  // what the earlier days came to
  day_began: Moment,
  day_total: Int = 0,
}

pub fn Leaning.learn(edit self, signal: Signal, now: Moment) {
  claim if now - old @day_began < 20h {
    @settled == old @settled and @day_began == old @day_began
  } else {
    @settled == (old self).strength() and @day_began == now
  }

  // However much is skipped today, it makes no dislike unless earlier days were against it too.
  claim if (old self).strength() >= 0 { not is_dislike(@strength()) }
  claim if now - old @day_began < 20h and old @settled >= -1 { not is_dislike(@strength()) }

  if now - @day_began >= day { self = Leaning { settled: @strength(), day_began: now } }
  @day_total += signal.lasting
}

// One late skip isn't enough to take a step.
pub fn Leaning.strength(self) -> Strength {
  claim @settled - 1 <= result <= @settled + 1

  step = if @day_total >= 2 { 1 } else if @day_total <= -2 { -1 } else { 0 }
  (@settled + step).clamp(-5, 5)
}

// Of two tastes for one name, the one that's further from 0 is kept, or on a tie the lower.
pub fn Leaning.outweighs(self, other: Leaning) -> Bool {
  (ours, theirs) = (@strength(), other.strength())
  ours.abs() > theirs.abs() or (ours.abs() == theirs.abs() and ours < theirs)
}

pub fn is_dislike(strength: Int) -> Bool { strength <= -3 }
