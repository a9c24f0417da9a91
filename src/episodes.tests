import ./driver {
  Driver, down, escape, on_approved_flashback_day_2, on_nothing, on_sample, on_the_ninth,
}
import ./fixtures { day_on, january, plan_of, plan_over, scene_on }
import ./production { Production }
import ./scene { Scene }

const screen_key = "2"

test "each episode has its outlook, and the selected one lists its risks" {
  var user = on_sample()
  screen = user.press(screen_key + down + down)
  expect user.row_with("Sat 16 Jan") == "1 Sat 16 Jan 3 days 0/5 Tue 12 Jan On track, 1 day spare"
  expect screen.contains("1 impossible: 3-2") and screen.contains("1 unscheduled: 3-5")
}

test "an episode is ready when its last scene is filmed" {
  var user = on_approved_flashback_day_2()
  user.app.set_today(january(12))
  expect not user.press("fy".repeat(7)).contains("ready")
  expect user.press("fy" + screen_key).contains("ready: 1")
  expect user.row_with("Sat 16 Jan").ends_with("5/5 Tue 12 Jan Ready")
}

test "an earlier broadcast puts an episode at risk" {
  var user = on_sample()
  expect user.fill(screen_key + "e", ["1", "2027-01-14"]).contains("at risk: 1, 3")
  expect user.row_with("too late") == "2 too late to edit: 1-2 1-5"
}

test "episodes are added in order, and only one with no scenes can be removed" {
  var user = on_nothing()
  _ = user.fill(screen_key + "n", ["5"])
  _ = user.fill("n", ["2", "2027-03-01", "0"])
  expect user.row_with("Mon 1 Mar") == "2 Mon 1 Mar 0 days 0/0 At risk: no scenes"
  expect user.press("").contains("at risk: 2, 5") and user.press("x").contains("at risk: 5")
  expect on_sample().press(screen_key + "x").contains("1-1 needs there to be an episode 1.")
}

test "a form that's refused stays open, and Esc leaves everything as it was" {
  var user = on_sample()
  (values, reason) = each(
    (["2", "2027-02-01", "1"], "There's already an episode 2."),
    (["0", "2027-02-01", "1"], "Number has to be 1 or more."),
    (["4", "2027-02-30", "1"], "Air date has to be a date"),
    (["4", "2027-02-01", "-1"], "Days to edit has to be a count"),
    (["4", "2027-02-01", "1.5"], "Days to edit has to be a whole number"),
  )
  expect user.fill(screen_key + "n", values).contains(reason)
  expect not user.press(escape).contains("New episode") and user.app.revision == 0
}

// The day's one scene is shot from 23:30 until 00:30. Its episode has to be shot by the 13th.
fn on_night_of(day: Int) -> Driver {
  var plan = plan_of([scene_on(day, "1-1")])
  plan.days[day - 11].call = 23 * 60 + 30
  Driver(Production(plan))
}

test "a scene that ends after midnight takes a day from the editing" {
  var user = on_night_of(13)
  expect user.press(screen_key).contains("1 too late to edit: 1-1")
  user = on_night_of(12)
  expect user.press(screen_key).contains("On track, 0 days spare")
}

test "a scene that's being shot at midnight isn't overdue, or on the wrong day" {
  var user = on_night_of(11)
  user.app.set_today(january(12))
  expect user.press("").contains("on track: 1")
  screen = user.press("af")
  expect screen.contains("Mark 1-1 as filmed?") and not screen.contains("shot on")
  user.app.set_today(january(13))
  expect user.press("").contains("Was 1-1 shot on Mon 11 Jan?")
  expect user.press("n" + screen_key).contains("1 overdue: 1-1")
}

// The night of the 10th wraps at 08:00, within its limit, and the 11th's call is at 07:00.
fn on_colliding_days() -> Driver {
  on_the_ninth(
    plan_over(
      [day_on(10, call_hour: 20), day_on(11, call_hour: 7), day_on(12)],
      [
        Scene { ..scene_on(10, "1-1"), minutes: 600 },
        Scene { ..scene_on(10, "1-2"), minutes: 120 },
        scene_on(11, "1-3"),
      ],
    )
  )
}

test "a scene that runs into a later day's call is marked, and puts its episode at risk" {
  var user = on_colliding_days()
  board = user.press("")
  expect board.contains("• 1-1") and board.contains("! 1-2") and board.contains("• 1-3")
  expect board.contains("720/720 min") and board.contains("✓ Approved")

  warning = "Runs into the call of Mon 11 Jan, 07:00"
  expect not board.contains("Runs into") and user.press("j").contains(warning)
  _ = user.press("ks")
  expect user.app.dialog is some(:sheet(page))
    and page.count("Runs into") == 1
    and page.cut_text("SCENE 1-2").1?.contains(warning) == true

  _ = user.press(escape)
  episodes = user.press(screen_key)
  expect episodes.contains("At risk: 1 scene") and not episodes.contains("limit")
  expect episodes.contains("1 running into a later day's call: 1-2")
}

test "a scene may end exactly at the next call, or after that of a day with no scenes" {
  var user = on_colliding_days()
  (keys, outlook) =
    each(("lE\t\x1508:00\r", "On track, 5 days spare"), ("lL", "On track, 4 days spare"))
  expect not user.press(keys + "h").contains("! 1-")
  expect user.press(screen_key).contains(outlook)
}

test "a filmed scene that ran into a call is no risk" {
  var user = on_colliding_days()
  user.app.set_today(january(11))
  expect user.press("fyfy").contains("✓ 1-2") and user.press(screen_key).contains("On track")
}

test "an episode that has every kind of risk lists them all" {
  var plan = plan_of([
    scene_on(11, "1-1", "hair=cut"),
    Scene { ..scene_on(12, "1-2"), minutes: 120 },
    Scene { ..scene_on(12, "1-3"), minutes: 300 },
    scene_on(13, "1-4", "hair=long"),
    scene_on(14, "1-5"),
    scene_on(0, "1-6"),
  ])
  (plan.days[1].call, plan.days[2].call) = (23 * 60, 0)
  var user = Driver(Production(plan))
  user.app.set_today(january(12))
  screen = user.press(screen_key)
  expect Risk.all.all(risk => screen.contains("1 {risk.label}: 1-"))
}
