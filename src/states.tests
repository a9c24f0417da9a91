import ./driver { Driver, down, left, on_approved_flashback_day_2, on_nothing, on_sample, right }
import ./fixtures { plan_of, scene_on }
import ./production { Production }

const screen_key = "3"

test "a subject is built up a state at a time" {
  var user = on_nothing()
  _ = user.press(screen_key + "N지우 얼굴\t{right}\t민낯\r")
  _ = user.fill("n", ["멍", "40", "15"])
  _ = user.fill("n", ["문신", "90", "Never"])
  expect user.row_with("지우 얼굴") == "지우 얼굴 makeup, washes off overnight"
  expect user.row_with("멍") == "↓ 멍 40 min, 15 min to undo"
  expect user.row_with("문신") == "↓ 문신 90 min, can't be undone"
}

test "whether a change can be undone has to be said" {
  expect on_sample()
    .fill(screen_key + "n", ["bob", "30"])
    .contains("Minutes to undo has to be from 0 to 1440, or never.")
}

test "a wig makes the flashback possible, at the cost of its resets" {
  var user = on_sample()
  screen = user.fill(screen_key + down + down + "e", ["short", "40", "55"])
  expect not screen.contains("impossible") and user.lengths()[3] == 335 + 55
  expect user.press("1ll").contains("Ji-woo's hair: long → short")
}

test "a shortcut changes the lengths, but can't undo what can't be undone" {
  var user = on_sample()
  _ = user.press(screen_key + "c\t\t5\r")
  expect user.lengths()[3] == 335 - 60
  screen = user.press("c{right}\t{left}{left}\t5\r")
  expect screen.contains("but it can't be done") and screen.contains("1 impossible")
  expect not user.press(down.repeat(5) + "x").contains("but it can't be done")
}

test "what scenes are tagged with can't be removed, or renamed once they're filmed" {
  expect on_sample().press(screen_key + "x").contains("1-1 is tagged with Ji-woo's hair.")
  expect on_sample().press(screen_key + down + down + "x").contains("2-4 is tagged with")
  expect on_sample().fill(screen_key + "e", ["Her hair"]).contains("Her hair  hair")
  expect on_approved_flashback_day_2()
    .fill("fy{screen_key}e", ["Her hair"])
    .contains("1-1, which is filmed")
}

// The sample has three subjects. Each has a heading and three states, and the second a shortcut.
test "no new name for a subject or a state hides a clash, or changes a day's length" {
  var user = on_sample()
  before = copy user
  row = each(0, 1, 2, 3, 4, 5, 6, 7, 9, 10, 11, 12)
  name = each("new", "long", "LONG", "fringe cut", "healing", "Café window", "ji-woo's hair")
  _ = user.fill(screen_key + down.repeat(row) + "e", [name])
  expect user.app.schedule.clashes == before.app.schedule.clashes
  expect user.lengths() == before.lengths()
  expect user.app.schedule.order.map(scene => scene.tags.size)
    == before.app.schedule.order.map(scene => scene.tags.size)

  // A name that's free is accepted.
  if name == "new" { expect user.app.production != before.app.production }
}

test "a subject and its first state can be renamed at once" {
  var user = on_sample()
  screen = user.press(screen_key + "e\x15Her hair\t\t\x15loose\r1lll")
  expect screen.contains("3-2 needs Her hair loose, but it's fringe cut for good in 2-4")
}

test "a filmed state's times can be corrected, though a file has its Hangul as separate letters" {
  bob = unicode.nfd("단발")
  var plan = plan_of([])
  plan.subjects[0].changes[0].to = bob
  var user = Driver(Production(plan, [scene_on(11, "1-1", "hair={bob}")]))
  _ = user.press(screen_key + down + down + "e\t\x1525\r")
  expect user.lengths()[0] == 25 + 60
}
