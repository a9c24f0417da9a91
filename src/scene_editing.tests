import ./driver {
  Driver, on_approved_flashback_day_1, on_approved_flashback_day_2, on_nothing, on_sample,
}
import ./fixtures { january }
import ./production { Production }
import ./sample

test "a new scene gets the episode's next number, and joins the selected lane" {
  var user = on_sample()
  expect user.fill("n", ["첫눈"]).contains("1-6 첫눈 · Café · 60 min")
  expect user.lane() == "1-1 1-3 2-1 1-4 1-6" and user.lengths()[0] == 465 + 45 + 60
}

test "editing a scene keeps its place and its tags" {
  var user = on_sample()
  screen = user.fill("e", ["Keys", "1-1a", " CAFÉ ", "95"])
  expect screen.contains("1-1A Keys · Café · 95 min") and screen.contains("Ji-woo's hair: long")
  expect user.lane() == "1-1A 1-3 2-1 1-4" and user.lengths()[0] == 470
}

// Types over the selected scene's location, and returns the one that it's given.
fn Driver.relocate(edit self, location: Str) -> Text {
  _ = @press("e\t\t\x15{location}\r")
  @app.schedule.order[@app.selected() else panic("a scene is selected")].location
}

test "a location can be respelled only while the scene is alone there" {
  var user = on_approved_flashback_day_1()
  expect user.relocate("Park") == "Park" and user.relocate("PARK") == "PARK"
  _ = user.press("j")
  expect user.relocate("park") == "PARK"
  _ = user.press("k")
  expect user.relocate("Park") == "PARK"
}

test "the form passes over a scene's own spelling of a location, and a breakdown doesn't" {
  var plan = sample.drama(january(11))
  plan.scenes[0].location = "CAFÉ"
  var user = Driver(Production(plan))
  if each(true, false) {
    expect user.relocate("café") == "Café"
  } else {
    _ = user.bring_in("Episode,Scene,Title,Location,Minutes\n1,1,Opening up,café,90")
    expect user.press("cy").contains("Nothing has changed.") and user.app.production.plan == plan
  }
}

test "the form tidies a name that's retyped in another Unicode form, and a breakdown doesn't" {
  var plan = sample.drama(january(11))
  plan.scenes[0].title = "Cafe\u{301}"
  var user = Driver(Production(plan))
  _ = user.bring_in("Episode,Scene,Title,Location,Minutes\n1,1,Café,Café,90")
  expect user.press("cy").contains("Nothing has changed.")
  _ = user.fill("e", ["Café"])
  expect user.app.production.plan.scenes[0].title == "Café"
}

test "a scene that makes no sense is refused" {
  (values, reason) = each(
    ([" ", "1-9", "Café", "5"], "Title has to be a line of text."),
    (["A", "9", "Café", "5"], "Scene has to be an episode and a number"),
    (["A", "1-3", "Café", "5"], "There's already a scene 1-3."),
    (["A", "1-9", "Café", "1441"], "Minutes to shoot has to be from 0 to 1440."),
    (["A", "1-9", "Café", "2.5"], "Minutes to shoot has to be a whole number."),
  )
  expect on_sample().fill("n", values).contains(reason)
  expect on_nothing().fill("n", ["A", "1-1", "Café"]).contains("needs there to be an episode 1")
}

test "a scene can be removed, and brought back" {
  var user = on_sample()
  expect user.press("x").contains("Removed 1-1.") and user.lane() == "1-3 2-1 1-4"
  _ = user.press("u")
  expect user.lane() == "1-1 1-3 2-1 1-4"
}

test "a filmed scene can't be edited or removed" {
  expect on_approved_flashback_day_2().press("fyk" + each("e", "x", "m")).contains("1-1 is filmed")
}
