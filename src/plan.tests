import ./fixtures { ids, january, plan_of, scene_on }

fn four_scenes() -> Plan {
  plan_of([scene_on(11, "1-1"), scene_on(11, "1-2"), scene_on(13, "1-3"), scene_on(0, "1-4")])
}

fn after_moving(at: Size, day: Date?) -> Text {
  var plan = four_scenes()
  plan.move_scene(at, day)
  ids(plan.scenes)
}

test "a scene that's moved goes to the end of its new day" {
  expect after_moving(0, january(12)) == "1-2 1-1 1-3 1-4"
  expect after_moving(0, january(13)) == "1-2 1-3 1-1 1-4"
  expect after_moving(3, january(11)) == "1-1 1-2 1-4 1-3"
  expect after_moving(0, none) == "1-2 1-3 1-4 1-1"
}
