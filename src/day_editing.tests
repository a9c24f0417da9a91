import ./driver { down, escape, on_approved_sample, on_nothing, on_sample, up }

test "the first day is today, and each new one follows the last" {
  var user = on_nothing()
  expect user.fill("N", ["2027-01-11", "6:30", "480"]).contains("Mon 11 Jan, today")
  screen = user.press("N\r")
  expect screen.contains("Tue 12 Jan") and screen.count("06:30") == 2 and screen.count("0/480") == 2
}

test "a day takes its scenes to a new date, which can make them impossible" {
  var user = on_sample()
  expect user.fill("E", ["2027-01-20"]).contains("5 impossible")
  expect user.app.lane == 5 and user.lane() == "1-1 1-3 2-1 1-4"
  expect user.fill("E", ["2027-01-12"]).contains("2027-01-12 is already a filming day.")
}

test "removing a day unschedules its scenes" {
  var user = on_sample()
  _ = user.press("Xh")
  expect user.lane() == "1-1 1-3 2-1 1-4 3-5" and user.lengths().size == 4
  expect user.press("X").contains("This lane isn't a filming day.")
}

test "a day with a filmed scene keeps its date" {
  var user = on_approved_sample()
  expect user.press("fyX").contains("1-1, which is filmed, needs 2027-01-11")
  expect user.fill("E", ["2027-01-10"]).contains("1-1, which is filmed")
}

test "a scene can be sent straight to any day" {
  var user = on_sample()
  expect user.press("m" + down.repeat(4)).contains("Fri 15 Jan  190/600 min")
  _ = user.press("\r")
  expect user.lane() == "3-4 1-1"
  _ = user.press("m" + up + escape)
  expect user.lane() == "3-4 1-1"
}
