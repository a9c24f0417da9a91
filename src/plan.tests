import ./fixtures { day_on, ids, january, plan_of, plan_over, scene_on }

fn four_scenes() -> Plan {
  plan_of([scene_on(11, "1-1"), scene_on(11, "1-2"), scene_on(13, "1-3"), scene_on(0, "1-4")])
}

fn after_moving(at: Size, day: Date?) -> Text {
  var plan = four_scenes()
  plan.move_scene(at, day)
  ids(plan.scenes)
}

test "a scene that's moved goes to the end of its new day" {
  expect after_moving(0, january(12)) == "1-2 1-1 1-3 1-4"
  expect after_moving(0, january(13)) == "1-2 1-3 1-1 1-4"
  expect after_moving(3, january(11)) == "1-1 1-2 1-4 1-3"
  expect after_moving(0, none) == "1-2 1-3 1-4 1-1"
}

fn postponed(day: Day) -> Day { Day { ..day, is_postponed: true } }

test "postponing slides scenes and hours as far as the first empty day" {
  days = [day_on(9, 6), day_on(11, 18), day_on(12, 7), day_on(13, 9), day_on(14, 10)]
  var plan = plan_over(days, [
    scene_on(9, "1-2"),
    scene_on(9, "1-1"),
    scene_on(11, "1-3"),
    scene_on(13, "1-4"),
  ])
  expect plan.postpone(0) == Slide { scene_count: 3, stopped_at: january(12) }
  expect plan == plan_over(
    [postponed(day_on(9, 6)), day_on(11, 6), day_on(12, 18), day_on(13, 9), day_on(14, 10)],
    [scene_on(11, "1-2"), scene_on(11, "1-1"), scene_on(12, "1-3"), scene_on(13, "1-4")],
  )
}

test "with no empty day after it, postponing adds one on the date after the last" {
  var plan = plan_over(
    [day_on(9), day_on(11), day_on(15, 18)],
    [scene_on(11, "1-1"), scene_on(15, "1-2"), scene_on(0, "1-3")],
  )
  expect plan.postpone(1) == Slide { scene_count: 2, stopped_at: january(16) }
  expect plan == plan_over(
    [day_on(9), postponed(day_on(11)), day_on(15), day_on(16, 18)],
    [scene_on(15, "1-1"), scene_on(16, "1-2"), scene_on(0, "1-3")],
  )
}

test "a postponed day that's passed over keeps its hours, even if it's the last" {
  var plan = plan_over(
    [day_on(9, 6), postponed(day_on(10, 18)), day_on(11, 7), postponed(day_on(12, 20))],
    [scene_on(9, "1-1"), scene_on(11, "1-2")],
  )
  expect plan.postpone(0) == Slide { scene_count: 2, stopped_at: january(13) }
  expect plan == plan_over(
    [
      postponed(day_on(9, 6)),
      postponed(day_on(10, 18)),
      day_on(11, 6),
      postponed(day_on(12, 20)),
      day_on(13, 7),
    ],
    [scene_on(11, "1-1"), scene_on(13, "1-2")],
  )
}

test "the day that's added follows the calendar, and is refused where that ends" {
  for (last, added) in [
    ("2027-12-31", "2028-01-01"),
    ("2028-02-28", "2028-02-29"),
    ("9999-12-31", ""),
  ] {
    date = Date.parse(last) else panic("that's a date")
    before = plan_over([Day { ..day_on(9), date }], [Scene { ..scene_on(0, "1-1"), day: date }])
    var plan = copy before
    if added.is_empty() {
      expect plan.postpone(0) fails Refusal { reason: "There's no date after 9999-12-31." }
      expect plan == before
    } else {
      expect "{plan.postpone(0).stopped_at}" == added
    }
  }
}

test "tags and shortcuts follow a new name" {
  var plan = plan_of([scene_on(11, "1-1", "face=bare>healing hair=long")])
  plan.rename_state(1, 0, "clean")
  plan.rename_state(1, 2, "scabbed")
  plan.rename_subject(1, "cheek")
  expect plan.scenes == [scene_on(11, "1-1", "cheek=clean>scabbed hair=long")]
  expect plan.subjects[1].minutes_between(0, 2) == 25
}
