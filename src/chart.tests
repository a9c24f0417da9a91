import ./driver { down, on_sample, right }

const screen_key = "5"

test "each subject has a lane, which marks the state that can't be had" {
  var user = on_sample()
  _ = user.press(screen_key + right.repeat(11))
  expect user.selected() == "3-2"
  expect user.row_with("●1→2")
    == "Ji-woo's hair ●1 ────●1→2 ──●2 ────●2 ────✗1 ────●3 ────●2 ────●3 ────"
  expect user.row_with("(for good)") == "Ji-woo's hair: 1 long 2 fringe cut (for good) 3 pinned up"
  expect user.press(down.repeat(5)).contains("Café window:  1 whole")
}

test "the cursor runs through the days to the unscheduled scenes, and the board follows it" {
  var user = on_sample()
  expect user.press(screen_key + right.repeat(20)).contains("No day")
  _ = user.press("1")
  expect user.lane() == "3-5"
}

test "t opens at the highlighted subject" {
  var user = on_sample()
  expect user.press(screen_key + down + down + "t").contains("States in 1-1")
  screen = user.press(right + "\r")
  expect screen.contains("Ji-woo's hair: long · Café window: smashed")
}
