test "time left is fine if some run of tracks comes within 90 seconds of it" {
  outlook = Outlook(Set.of([400, 20_000]))
  expect outlook.minutes_off(each(-90, 0, 90, 310, 490, 800, 901)) == 0
  expect outlook.minutes_off(each(-91, 91, 309, 491)) == 1
  expect outlook.minutes_off(600) == 2
  expect outlook.minutes_off(-690) == 10
}

type FewLengths = List<Length> where it.size <= 3
type TimeLeft = Int where -1_000 <= it <= 1_000

// How near some run of these lengths can come to the time that's left, by trying every run.
fn least_error(lengths: [Int], seconds_left: Int) -> Int {
  first = lengths.first() else return seconds_left.abs()
  without = least_error(lengths[1..], seconds_left)
  if seconds_left <= 0 { without } else { min(without, least_error(lengths, seconds_left - first)) }
}

test "the outlook agrees with trying every run of tracks" (
  drawn: FewLengths,
  seconds_left: TimeLeft,
) {
  lengths = drawn.map(length => 60 + length * 97 % 2_000)
  missed_by = max(least_error(lengths, seconds_left) - 90, 0)
  expect Outlook(Set.of(lengths)).minutes_off(seconds_left)
    == if seconds_left > 900 { 0 } else { missed_by.ceil_div(60) }
}
