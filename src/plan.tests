import ./fixtures { ids, january, plan_of, scene_on }

fn four_scenes() -> Plan {
  plan_of([scene_on(11, "1-1"), scene_on(11, "1-2"), scene_on(13, "1-3"), scene_on(0, "1-4")])
}

fn after_moving(at: Size, day: Date?) -> Text {
  var plan = four_scenes()
  plan.move_scene(at, day)
  ids(plan.scenes)
}

test "a scene that's moved goes to the end of its new day" {
  expect after_moving(0, january(12)) == "1-2 1-1 1-3 1-4"
  expect after_moving(0, january(13)) == "1-2 1-3 1-1 1-4"
  expect after_moving(3, january(11)) == "1-1 1-2 1-4 1-3"
  expect after_moving(0, none) == "1-2 1-3 1-4 1-1"
}

test "tags and shortcuts follow a new name" {
  var plan = plan_of([scene_on(11, "1-1", "face=bare>healing hair=long")])
  plan.rename_state(1, 0, "clean")
  plan.rename_state(1, 2, "scabbed")
  plan.rename_subject(1, "cheek")
  expect plan.scenes == [scene_on(11, "1-1", "cheek=clean>scabbed hair=long")]
  expect plan.subjects[1].minutes_between(0, 2) == 25
}
