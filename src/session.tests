import ./samples

test "only what was heard counts as music" {
  var listening = samples.session_from("a")
  expect listening.seconds_heard() == 0
  listening.record(1, :replay)
  listening.record(1, :skip(15))
  listening.plays.push(Play { track: "b", seconds: 300 })
  listening.record(2, :complete)
  expect listening.seconds_heard() == 200 + 15 + 300
}

test "a report that can't be true is refused" {
  var listening = samples.session_from("a")
  expect listening.record(each(Int.min_value(), 0, 2), :complete) fails error.Error {
    status: 404,
    ..,
  }

  expect listening.record(1, :skip(201)) fails error.Error { status: 400, .. }
  listening.record(1, :skip(200))
  expect listening.record(1, :replay) fails error.Error { status: 409, .. }
}
