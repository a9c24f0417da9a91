import ./driver { escape, on_nothing, on_sample }

test "a screen of any size can be drawn" (columns: u8, rows: u8) {
  var user = on_sample((Int(columns), Int(rows)))
  _ = user.press("ljj")
  for keys in ["t", "m", "e", "s", "?", "2", "3", "4", "5"] { _ = user.press(escape + keys) }
}

test "a new user is led from nothing to an approved order" {
  var user = on_nothing()
  expect user.press("").contains("press 2 and add an episode")
  expect user.press("2n\r1").contains("Press 3")
  expect user.press("3Nhair\t\tlong\rncut\t40\tnever\r1").contains("Press N")
  expect user.press("N\r").contains("Press n")
  expect user.press("nScissors\t\tRoof\rtll\r").contains("100/720 min")
  expect user.press("afy").contains("ready: 1")
}

test "? lists the keys" {
  var user = on_sample()
  expect user.press("?").contains("move the scene to any day")
  expect not user.press(escape).contains("move the scene to any day")
}
