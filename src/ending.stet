// Aims a session's last few tracks at its chosen end. All times are in seconds.
import ./catalog { Length }

// A session that ends within this much of its goal, early or late, is on time.
pub const tolerance = 90

// With this much time left or less, a session finishes rather than play a dislike.
const last_stretch = 5 * 60

// With more time left than this, there's assumed to be some way to fill it.
const horizon = 15 * 60

// A total beyond this is further from any time within the horizon than 0 is.
const max_total = 2 * horizon

pub fn is_near(seconds_left: Int) -> Bool { seconds_left <= tolerance }

pub fn is_last_stretch(seconds_left: Int) -> Bool { seconds_left <= last_stretch }

// A track is only played if that leaves the session nearer its goal than stopping would.
pub fn is_worth_playing(seconds: Length, seconds_left: Int) -> Bool {
  claim result == ((seconds_left - seconds).abs() < seconds_left)

  seconds < 2 * seconds_left
}

// A track that could help to fill the time that's left.
pub data Filler { seconds: Length, times_played: Int }

// How near its goal the session could end after each track. It's an estimate, since it takes no
// account of which tracks the gap between versions will allow later.
pub type Outlook {
  seconds_left: Int,
  totals: List<Int>,  // what the stock's tracks can add up to, in rising order from 0

  // By the length of a track that's in the stock, and so can't also help to fill what it leaves.
  minutes_off_after: Map<Int, Int> = Map(),
}

// How many tracks of one length there are to play.
data Batch { seconds: Length, count: Int }

pub fn Outlook.new(fillers: [Filler], seconds_left: Int) -> Outlook {
  stock = stock_for(fillers, seconds_left).filter(batch => batch.seconds <= max_total)
  only_zero = List.filled_by(max_total + 1, total => total == 0)
  var outlook = Outlook { seconds_left, totals: listed(with_batches(only_zero, stock)) }
  outlook.leave_each_out(stock, only_zero)
  outlook
}

// The least played tracks go first, so a repeat is only counted on if the time can't be filled
// without one.
fn stock_for(fillers: [Filler], seconds_left: Int) -> List<Batch> {
  var round = fillers.map(filler => filler.times_played).min() else return []
  var counts = Map<Length, Int>(), total = 0
  while total < seconds_left {
    for filler in fillers {
      if filler.times_played > round { continue }
      counts.increment(filler.seconds)
      total += filler.seconds
    }

    round += 1
  }

  counts.map((seconds, count) => Batch { seconds, count })
}

// `is_total` says what all the other batches can add up to. Halving shares that work out, where
// starting afresh for each batch would take seconds in a large catalog.
fn Outlook.leave_each_out(edit self, batches: [Batch], is_total: [Bool]) {
  claim terminates

  if batches.all(batch => @seconds_left - batch.seconds > horizon) { return }

  if batches is [batch] {
    totals = listed(with_batches(is_total, [Batch { ..batch, count: batch.count - 1 }]))
    @minutes_off_after[batch.seconds] = minutes_from(totals, @seconds_left - batch.seconds)
    return
  }

  (first, second) = (batches[..batches.size / 2], batches[batches.size / 2..])

  // allow(deep-input): each call has half as many batches
  @leave_each_out(first, with_batches(is_total, second))
  @leave_each_out(second, with_batches(is_total, first))
}

// Which totals can be made once these tracks may be used too.
fn with_batches(was_total: [Bool], batches: [Batch]) -> List<Bool> {
  var is_total = copy was_total
  for batch in batches {
    var used = List.filled(is_total.size, 0)  // how many of the batch's tracks each total takes
    for total in batch.seconds..is_total.size {
      shorter = total - batch.seconds
      if not is_total[total] and is_total[shorter] and used[shorter] < batch.count {
        is_total[total] = true
        used[total] = used[shorter] + 1
      }
    }
  }

  is_total
}

fn listed(is_total: [Bool]) -> List<Int> {
  var totals = List<Int>()
  for total, can_be_made in is_total {
    if can_be_made { totals.push(total) }
  }

  totals
}

// By how many minutes the session is likely to miss the tolerance, after a track of this length.
pub fn Outlook.minutes_off(self, seconds: Length) -> Int {
  @minutes_off_after.get(seconds) else minutes_from(@totals, @seconds_left - seconds)
}

fn minutes_from(totals: [Int], seconds_left: Int) -> Int {
  if seconds_left > horizon { return 0 }

  above = totals.partition_point(total => total < seconds_left)
  var error = Int.max_value()
  if above < totals.size { error = totals[above] - seconds_left }
  if above > 0 { error = min(error, seconds_left - totals[above - 1]) }
  max(error - tolerance, 0).ceil_div(60)
}
