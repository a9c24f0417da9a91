import time
import extra/tui
import ./driver {
  Driver, down, end, home, left, on_approved_flashback_day_1, on_approved_flashback_day_2,
  on_sample, on_the_ninth, right, up,
}
import ./fixtures { day_on, january, plan_of, plan_over, scene_on }
import ./plan { Day }
import ./production { Production }
import ./scene { Scene }
import ./storage
import ./units { CallTime, Minutes }

test "the board shows each day's length, and the episodes at risk" {
  var user = on_sample()
  screen = user.press("")
  expect screen.contains("Mon 11 Jan, today") and screen.contains("465/600 min")
  expect screen.contains("↓ move 45") and screen.contains("✗ Draft, 1 impossible")
  expect screen.contains("at risk: 3   on track: 1, 2")
}

test "the cursor moves among the lanes, and stops at their ends" {
  var user = on_sample()
  for (keys, id) in [
    (up, "1-1"),
    (down, "1-3"),
    (right, "2-2"),
    ("jjjj", "1-5"),
    (end, "3-4"),
    ("l", "3-4"),
    (left, "3-2"),
    (home, "3-5"),
  ] {
    _ = user.press(keys)
    expect user.selected() == id
  }
}

test "an impossible scene is marked, and its details say why" {
  var user = on_sample()
  screen = user.press("lll")
  expect screen.contains("✗ 3-2 First snow")
  expect screen.contains("✗ 3-2 needs Ji-woo's hair long, but it's fringe cut for good in 2-4")
}

test "a long lane scrolls to the cursor, and says how far over it runs" {
  var user = Driver(Production(plan_of(List.filled_by(30, at => scene_on(11, "1-{at + 1}")))))
  expect user.press("").contains("1800/300 min, 1500 over")
  for number in 2..=30 {
    _ = user.press(down)
    expect ui.highlighted_text(user.render()).contains("1-{number} Scene")
  }
}

test "Korean titles keep the lanes straight" {
  korean = Scene { ..scene_on(11, "1-1"), title: "한강에서 우산 하나로 걷는 두 사람" }
  var user = Driver(Production(plan_of([korean])))
  row = user.press("").lines().first_where(line => line.contains("• 1-1 한강"))
    else panic("it's drawn")
  expect tui.display_width(row.cut_text("60 │").0) == 49
}

test "moving a scene recalculates the days and the episodes" {
  var user = on_sample()
  screen = user.press("jjjLLL")
  expect user.selected() == "1-4" and user.lane() == "3-2 3-3 1-4"
  expect screen.contains("505/600 min") and screen.contains("at risk: 1, 3")
  expect user.lengths() == [310, 550, 440, 335 + 60 + 110, 40 + 30 + 150]
}

test "a scene moves up and down its lane, and in and out of the unscheduled one" {
  var user = on_sample()
  _ = user.press("KJJJJ")
  expect user.lane() == "1-3 2-1 1-4 1-1"
  _ = user.press("\x1b[1;2AHH")
  expect user.lane() == "3-5 1-1" and user.selected() == "1-1"
  expect user.press("LLLLLL").contains("There's no later filming day.")
}

test "an impossible order is refused, and is approved once the flashback comes before the haircut" {
  var user = on_sample()
  expect user.press("a").contains("Can't approve: 3-2 needs") and user.selected() == "3-2"
  expect user.press("HKKa").contains("Can't approve")
  expect user.press("Ka").contains("✓ Approved")
  expect user.press("K").contains("✓ Approved")
  expect user.press("J").contains("✗ Draft")
}

test "undo goes back a move at a time" {
  var user = on_sample()
  _ = user.press("LLKuu")
  expect user.lane() == "1-2 2-2 2-3 1-5 1-1"
  expect user.press("uu").contains("nothing to undo")
  expect user.app.production == on_sample().app.production
}

test "undo goes back 100 changes" {
  set_time_limit(120s)
  var user = on_approved_flashback_day_1()
  _ = user.press("JK".repeat(50) + "J")
  for _ in 0..100 { expect user.press("u").contains("Undone.") }
  expect user.press("u").contains("There's nothing to undo.")
  expect user.lane() == "1-3 1-1 2-1 1-4 3-2"
}

test "filming needs an approved order, its next scene and a yes" {
  expect on_sample().press("f").contains("Approve the order before filming")
  var user = on_approved_flashback_day_2()
  expect user.press("jf").contains("1-1 is next in the order")
  expect user.press("kf").contains("Mark 1-1 as filmed?")
  expect not user.press("n").contains("✓ 1-1")
  expect user.press("fy").contains("✓ 1-1") and user.selected() == "1-3"
}

test "filming stops at the end of today's lane" {
  var user = on_approved_flashback_day_2()
  expect not user.press("f").contains("shot on")
  expect user.press("yfyfyfyf").contains("1-2 is on Tue 12 Jan, which hasn't come.")
}

test "a refusal names a later scene's day, even if it isn't next or the order is a draft" {
  expect on_approved_flashback_day_2().press(each("", "J") + "llf").contains("is on Wed 13 Jan")
}

test "a saved scene that was filmed on a day that hasn't come still opens, and stays fixed" {
  plan = plan_over([day_on(9), day_on(16)], [scene_on(0, "1-2")])
  saved = storage.encode(Production(plan, [scene_on(16, "1-1")]))
  var user = Driver(storage.decode(saved).production)
  expect user.press(end + each("H", "f", "x")).contains("1-1 is filmed, so it stays fixed")
}

test "a scene can't be marked as filmed before its day" {
  days = [day_on(9), day_on(10), day_on(16)]
  var user = on_the_ninth(plan_over(days, [scene_on(16, "1-1"), scene_on(0, "1-2")]))
  before = user.app.production
  screen = user.press("f")
  expect screen.contains("1-1 is on Sat 16 Jan")
  expect screen.contains("Move it to the day that it was shot.")
  expect user.press("y").contains("✓ Approved") and user.app.production == before

  _ = user.press(home + "LL")
  expect user.lane() == "1-2" and user.app.lane_date(user.app.lane) == january(10)
  expect user.press(end + "HHafy").contains("✓ 1-1")
}

test "a scene whose day is over is marked once I say that it was shot on that day" {
  var user = on_the_ninth(plan_over([day_on(6), day_on(9)], [scene_on(6, "1-1")], airs: 10))
  screen = user.press("f")
  expect screen.contains("Was 1-1 shot on Wed 6 Jan?") and screen.contains("move it first")
  (keys, outlook) = each(("y", "Ready"), ("nLafy", "Ready, but shot late"))
  _ = user.press(keys + "2")
  expect user.row_with("1/1").ends_with(outlook)
}

test "a night scene that runs into today is marked with no question about its date" {
  night = Scene { ..scene_on(8, "1-1"), minutes: 400 }
  var user = on_the_ninth(plan_over([day_on(8, call_hour: 20)], [night]))
  screen = user.press("f")
  expect screen.contains("Mark 1-1 as filmed?") and not screen.contains("shot on")
  expect user.press("y").contains("✓ 1-1")
}

test "filming is refused before a scene's day, and asks about its date once it's over" (
  call: CallTime,
  minutes: Minutes,
) {
  day = each(7, 8, 9, 10)
  scene = Scene { ..scene_on(day, "1-1"), minutes }
  var user = on_the_ninth(plan_over([Day { ..day_on(day), call }], [scene]))
  last_minute = january(day).start_of_day() + 1m * (call + max(minutes - 1, 0))
  expect user.press("f").contains("Was 1-1 shot on") == (time.date(last_minute).day < 9)
  _ = user.press("y")
  expect user.app.production.filmed.is_empty() == (day > 9)
}

test "a filmed scene can't be moved, passed or undone" {
  var user = on_approved_flashback_day_2()
  _ = user.press("fy")
  before = user.app.production
  expect user.press(each("K", "kH", "kJ", "kK", "kL", "kf"))
    .contains("1-1 is filmed, so it stays fixed")
  expect user.press("u").contains("nothing to undo") and user.app.production == before
}

test "a scene skips the days that are over" {
  var user = on_approved_flashback_day_2()
  user.app.set_today(january(12))
  _ = user.press("fy".repeat(5) + "H")
  expect user.lane() == "3-5 2-2"
  _ = user.press("L")
  expect user.lane() == "1-2 2-3 1-5 3-2 2-2"
}

test "the selected day's sheet can be read on the screen" {
  var user = on_approved_flashback_day_2()
  expect user.press("fys").contains("Must match: 1-1")
  expect user.press("qhs").contains("Only a filming day has a sheet.")
}

test "! goes round the impossible scenes" {
  var user = on_sample()
  _ = user.press("LLLL")
  for id in ["3-2", "1-1", "3-2"] {
    _ = user.press("!")
    expect user.selected() == id
  }

  expect on_approved_flashback_day_2().press("!").contains("No scene is impossible.")
}
