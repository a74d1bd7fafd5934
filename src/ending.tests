fn fresh(lengths: [Length]) -> List<Filler> {
  lengths.map(seconds => Filler { seconds, times_played: 0 })
}

// After a track of 2,000 seconds, with three of 400 to fill what it leaves.
fn minutes_off_leaving(seconds: Int) -> Int {
  Outlook(fresh([400, 400, 400, 2_000, 20_000]), 2_000 + seconds).minutes_off(2_000)
}

test "time left is fine if some run of tracks comes within 90 seconds of it" {
  expect minutes_off_leaving(each(-90, 0, 90, 310, 490, 800, 901)) == 0
  expect minutes_off_leaving(each(-91, 91, 309, 491)) == 1
  expect minutes_off_leaving(600) == 2
  expect minutes_off_leaving(-690) == 10
}

test "a repeat is only counted on if the time can't be filled without one" {
  played = Filler { seconds: 200, times_played: 1 }
  expect Outlook(fresh([400, 900]) + [played], 600).minutes_off(400) == 2
  expect Outlook(fresh([400]) + [played], 600).minutes_off(400) == 0
  expect Outlook([played], 1_000).minutes_off(200) == 0
}

type FewLengths = List<Length> where it.size <= 7
type TimeLeft = Int where 1 <= it <= 3_000

// How near some of these tracks can come to the time that's left, by trying every set of them.
fn least_error(lengths: [Length], seconds_left: Int) -> Int {
  first = lengths.first() else return seconds_left.abs()
  min(least_error(lengths[1..], seconds_left), least_error(lengths[1..], seconds_left - first))
}

test "the outlook agrees with trying every run of tracks" (
  drawn: FewLengths,
  seconds_left: TimeLeft,
) {
  // The last is long enough that no track has to be repeated.
  lengths = drawn.map(length => Length(1 + length * 97 % 2_000)) + [Length(3_000)]
  outlook = Outlook(fresh(lengths), seconds_left)
  for at, length in lengths {
    left_after = seconds_left - length
    missed_by = max(least_error(lengths[..at] + lengths[at + 1..], left_after) - 90, 0)
    expect outlook.minutes_off(length) == if left_after > 900 { 0 } else { missed_by.ceil_div(60) }
  }
}
