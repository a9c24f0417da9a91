import ./driver { on_approved_flashback_day_2, on_nothing, on_sample }

test "a new scene gets the episode's next number, and joins the selected lane" {
  var user = on_sample()
  expect user.fill("n", ["첫눈"]).contains("1-6 첫눈 · Café · 60 min")
  expect user.lane() == "1-1 1-3 2-1 1-4 1-6" and user.lengths()[0] == 465 + 45 + 60
}

test "editing a scene keeps its place and its tags" {
  var user = on_sample()
  screen = user.fill("e", ["Keys", "1-1a", " CAFÉ ", "95"])
  expect screen.contains("1-1A Keys · Café · 95 min") and screen.contains("Ji-woo's hair: long")
  expect user.lane() == "1-1A 1-3 2-1 1-4" and user.lengths()[0] == 470
}

test "a scene that makes no sense is refused" {
  (values, reason) = each(
    ([" ", "1-9", "Café", "5"], "Title has to be a line of text."),
    (["A", "9", "Café", "5"], "Scene has to be an episode and a number"),
    (["A", "1-3", "Café", "5"], "There's already a scene 1-3."),
    (["A", "1-9", "Café", "1441"], "Minutes to shoot has to be from 0 to 1440."),
    (["A", "1-9", "Café", "2.5"], "Minutes to shoot has to be a whole number."),
  )
  expect on_sample().fill("n", values).contains(reason)
  expect on_nothing().fill("n", ["A", "1-1", "Café"]).contains("needs there to be an episode 1")
}

test "a scene can be removed, and brought back" {
  var user = on_sample()
  expect user.press("x").contains("Removed 1-1.") and user.lane() == "1-3 2-1 1-4"
  _ = user.press("u")
  expect user.lane() == "1-1 1-3 2-1 1-4"
}

test "a filmed scene can't be edited or removed" {
  expect on_approved_flashback_day_2().press("fyk" + each("e", "x", "m")).contains("1-1 is filmed")
}
