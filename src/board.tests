import ./driver { Driver, down, end, home, left, on_sample, right, up }
import ./fixtures { plan_of, scene_on }
import ./production { Production }
import ./scene { Scene }

test "the board shows each day's length, and the episodes at risk" {
  var user = on_sample()
  screen = user.press("")
  expect screen.contains("Mon 11 Jan, today") and screen.contains("465/600 min")
  expect screen.contains("↓ move 45") and screen.contains("✗ Draft, 1 impossible")
  expect screen.contains("at risk: 3   on track: 1, 2")
}

test "the cursor moves among the lanes, and stops at their ends" {
  var user = on_sample()
  for (keys, id) in [
    (up, "1-1"),
    (down, "1-3"),
    (right, "2-2"),
    ("jjjj", "1-5"),
    (end, "3-4"),
    ("l", "3-4"),
    (left, "3-2"),
    (home, "3-5"),
  ] {
    _ = user.press(keys)
    expect user.selected() == id
  }
}

test "an impossible scene is marked, and its details say why" {
  var user = on_sample()
  screen = user.press("lll")
  expect screen.contains("✗ 3-2 First snow")
  expect screen.contains("✗ 3-2 needs Ji-woo's hair long, but it's fringe cut for good in 2-4")
}

test "a long lane scrolls to the cursor, and says how far over it runs" {
  var user = Driver(Production(plan_of(List.filled_by(30, at => scene_on(11, "1-{at + 1}")))))
  expect user.press("").contains("1800/300 min, 1500 over")
  for number in 2..=30 {
    _ = user.press(down)
    expect ui.highlighted_text(user.render()).contains("1-{number} Scene")
  }
}

test "Korean titles keep the lanes straight" {
  korean = Scene { ..scene_on(11, "1-1"), title: "한강에서 우산 하나로 걷는 두 사람" }
  var user = Driver(Production(plan_of([korean])))
  row = user.press("").lines().first_where(line => line.contains("• 1-1 한강"))
    else panic("it's drawn")
  expect tui.display_width(row.cut_text("60 │").0) == 49
}
