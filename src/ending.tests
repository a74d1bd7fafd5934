test "time left is fine if some run of tracks comes within 90 seconds of it" {
  outlook = Outlook(Set.of([400, 20_000]))
  expect outlook.minutes_off(each(-90, 0, 90, 310, 490, 800, 901)) == 0
  expect outlook.minutes_off(each(-91, 91, 309, 491)) == 1
  expect outlook.minutes_off(600) == 2
  expect outlook.minutes_off(-690) == 10
}
