// Aims a session's last few tracks at its chosen end. All times are in seconds.
import ./catalog { Length }

// A session that ends within this much of its goal, early or late, is on time.
pub const tolerance = 90

// With more time left than this, there's assumed to be some way to fill it.
const horizon = 15 * 60

pub fn is_near(seconds_left: Int) -> Bool { seconds_left <= tolerance }

// A track is only played if that leaves the session nearer its goal than stopping would.
pub fn is_worth_playing(seconds: Length, seconds_left: Int) -> Bool {
  claim result == ((seconds_left - seconds).abs() < seconds_left)

  seconds < 2 * seconds_left
}

// The totals that the playable tracks' lengths can add up to, in rising order from 0. It's an
// estimate, since it lets a length be used again.
pub type Outlook { totals: List<Int> }

pub fn Outlook.new(lengths: Set<Int>) -> Outlook {
  // A total beyond this is further from any time within the horizon than 0 is.
  last = 2 * horizon
  short = lengths.filter(length => length <= last).keys()
  var is_total = List.filled(last + 1, false), totals = List<Int>()
  is_total[0] = true
  for total in 0..=last {
    if not is_total[total] { continue }
    totals.push(total)
    for length in short {
      if total + length <= last { is_total[total + length] = true }
    }
  }

  Outlook { totals }
}

// By how many minutes the session is likely to miss the tolerance, if a track leaves this much
// time.
pub fn Outlook.minutes_off(self, seconds_left: Int) -> Int {
  if seconds_left > horizon { return 0 }

  above = @totals.partition_point(total => total < seconds_left)
  var error = Int.max_value()
  if above < @totals.size { error = @totals[above] - seconds_left }
  if above > 0 { error = min(error, seconds_left - @totals[above - 1]) }
  max(error - tolerance, 0).ceil_div(60)
}
