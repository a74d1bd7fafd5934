// The strength after these reactions, each of which comes that many hours after the first.
fn strength_after(reactions: [(Signal, Int)]) -> Int {
  var leaning = Leaning { day_began: Moment.epoch() }
  for (signal, hours) in reactions {
    leaning.learn(:artist, signal, "ada", Moment.epoch() + 1h * hours)
  }

  leaning.strength()
}

test "a dislike takes three days of skipping" {
  expect strength_after(List.filled(100, (Signal.early_skip, 0))) == -1
  expect not is_dislike(strength_after([(:early_skip, 0), (:early_skip, 23)]))
  expect is_dislike(strength_after([(:early_skip, 0), (:early_skip, 23), (:early_skip, 46)]))
}

test "a day's reactions are weighed against each other" {
  expect strength_after([(:late_skip, 0)]) == 0
  expect strength_after([(:late_skip, 0), (:late_skip, 1)]) == -1
  expect strength_after([(:completed, 0), (:early_skip, 1)]) == 0
  expect strength_after([(:replay, 0), (:early_skip, 1)]) == 1
}

test "setting the clock back starts no new day" {
  expect strength_after([(:early_skip, 0), (:early_skip, -50), (:early_skip, -100)]) == -1
}

type Hour = Int where 0 <= it <= 24

test "nothing done within 24 hours makes a dislike" (reactions: List<(Signal, Hour)>) {
  expect not is_dislike(strength_after(reactions.map(((signal, hour)) => (signal, Int(hour)))))
}

test "a bad day that touches three of a taste's days makes no dislike" {
  earlier = each([(Signal.completed, 0)], [(Signal.late_skip, 0)])
  bad_day = [(Signal.early_skip, 19), (:early_skip, 19), (:early_skip, 20), (:early_skip, 40)]
  expect strength_after(earlier) >= 0
  expect not is_dislike(strength_after(earlier[..] + bad_day))

  // It's only put off, until 40 hours after the taste fell below 0.
  again = each(58, 59)
  expect is_dislike(strength_after(earlier[..] + bad_day + [(:early_skip, again)])) == (again == 59)
}

test "a fall that an earlier release saved can still become a dislike" {
  var leaning = Leaning { settled: -1, day_began: Moment.epoch(), day_total: -2 }
  leaning.learn(:tag, :early_skip, "ada", Moment.epoch() + 20h)
  expect is_dislike(leaning.strength())
}

test "a second artist counts even if that skip came too soon to make a dislike" {
  var leaning = Leaning { day_began: Moment.epoch() }
  leaning.learn(:tag, :completed, "ada", Moment.epoch())
  for (artist, hours) in [("ada", 19), ("ada", 19), ("ada", 20), ("bix", 40)] {
    leaning.learn(:tag, :early_skip, artist, Moment.epoch() + 1h * hours)
  }

  expect leaning.strength() == -2
  leaning.learn(:tag, :early_skip, "ada", Moment.epoch() + 59h)
  expect is_dislike(leaning.strength())
}
