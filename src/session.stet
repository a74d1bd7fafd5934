// One listening session: what has played, and how long it should last.
import ./catalog { Length }

pub const max_minutes = 24 * 60

pub type Minutes = Int where 1 <= it <= max_minutes
pub type Gap = Int where 1 <= it <= 100

// `minutes` counts only the music that was heard, so a pause doesn't use it up. `until` goes by
// the clock.
pub type Goal = minutes(Minutes) | until(Moment)

pub data Play {
  track: Text,
  seconds: Length,  // as it was then, since a curator may edit the track
}

pub data Session {
  goal: Goal,
  is_private: Bool,
  version_gap: Gap,   // how many tracks have to come between two versions of a song
  plays: List<Play>,  // The first is the seed.
}
