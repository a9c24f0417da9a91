import ./driver { down, on_sample }

const screen_key = "4"

test "the moves that the schedule makes are listed, with their times" {
  var user = on_sample()
  _ = user.press(screen_key)
  expect user.row_with("Café ↔ Rooftop") == "Café ↔ Rooftop 20 2"
  expect user.row_with("Bukchon ↔ Café") == "Bukchon ↔ Café usual, 60 1"
}

test "a move's own time takes the place of the usual one, until it's removed" {
  var user = on_sample()
  _ = user.fill(screen_key + "e", ["70"])
  expect user.lengths() == [465, 560, 440, 345, 190]
  _ = user.fill(down + "e", ["5"])
  _ = user.fill("e", ["15"])
  expect user.lengths() == [465, 505, 440, 345, 190]
  _ = user.press("x")
  expect user.lengths() == [465, 560, 440, 345, 190]
}
