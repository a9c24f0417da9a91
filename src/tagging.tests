import ./driver { down, escape, left, on_approved_flashback_day_2, on_sample, right }

test "tagging a scene with the cut fringe strands every later one that has long hair" {
  var user = on_sample()
  expect user.press("t" + right + "\r").contains("8 impossible")
  expect user.press("").contains("Ji-woo's hair: fringe cut")
}

test "a subject can be added, taken out, or changed on camera" {
  var user = on_sample()
  screen = user.press("t" + left + down + ">" + right + ">" + "\r")
  expect screen.contains("Café window: whole · Min-jun's face: unhurt → bruised")
  expect not screen.contains("Ji-woo's hair") and user.lengths()[0] == 465 + 20
}

test "Esc drops the changes, and saving the same tags keeps the approval" {
  expect on_approved_flashback_day_2()
    .press("t" + each(right + escape, right + left + "\r"))
    .contains("✓ Approved")
}

test "a filmed scene's tags are fixed" {
  expect on_approved_flashback_day_2().press("fykt").contains("1-1 is filmed, so it stays fixed.")
}
