import server/scenarios { becomes_true, read_file }
import ./fixtures { day_on, january, plan_over, scene_on }
import ./machine {
  approved_sheets, date_of, on_machine, press, press_and_settle, quit, saved_production,
  saved_scenes, screen, sheet_path, sheets, start_approved, start_on,
}
import ./wording

fn postponed(day: Day) -> Day { Day { ..day, is_postponed: true } }

test "postponing slides scenes and hours as far as the first empty day" {
  days = [day_on(9, 6), day_on(11, 18), day_on(12, 7), day_on(13, 9), day_on(14, 10)]
  var plan = plan_over(days, [
    scene_on(9, "1-2"),
    scene_on(9, "1-1"),
    scene_on(11, "1-3"),
    scene_on(13, "1-4"),
  ])
  expect plan.postpone(0, filmed: []) == Slide { scene_count: 3, stopped_at: january(12) }
  expect plan == plan_over(
    [postponed(day_on(9, 6)), day_on(11, 6), day_on(12, 18), day_on(13, 9), day_on(14, 10)],
    [scene_on(11, "1-2"), scene_on(11, "1-1"), scene_on(12, "1-3"), scene_on(13, "1-4")],
  )
}

test "with no empty day after it, postponing adds one on the date after the last" {
  var plan = plan_over(
    [day_on(9), day_on(11), day_on(15, 18)],
    [scene_on(11, "1-1"), scene_on(15, "1-2"), scene_on(0, "1-3")],
  )
  expect plan.postpone(1, filmed: []) == Slide { scene_count: 2, stopped_at: january(16) }
  expect plan == plan_over(
    [day_on(9), postponed(day_on(11)), day_on(15), day_on(16, 18)],
    [scene_on(15, "1-1"), scene_on(16, "1-2"), scene_on(0, "1-3")],
  )
}

test "a postponed day that's passed over keeps its hours, even if it's the last" {
  var plan = plan_over(
    [day_on(9, 6), postponed(day_on(10, 18)), day_on(11, 7), postponed(day_on(12, 20))],
    [scene_on(9, "1-1"), scene_on(11, "1-2")],
  )
  expect plan.postpone(0, filmed: []) == Slide { scene_count: 2, stopped_at: january(13) }
  expect plan == plan_over(
    [
      postponed(day_on(9, 6)),
      postponed(day_on(10, 18)),
      day_on(11, 6),
      postponed(day_on(12, 20)),
      day_on(13, 7),
    ],
    [scene_on(11, "1-1"), scene_on(13, "1-2")],
  )
}

test "the day that's added follows the calendar, and is refused where that ends" {
  for (last, added) in [
    ("2027-12-31", "2028-01-01"),
    ("2028-02-28", "2028-02-29"),
    ("9999-12-31", ""),
  ] {
    date = Date.parse(last) else panic("that's a date")
    before = plan_over([Day { ..day_on(9), date }], [Scene { ..scene_on(0, "1-1"), day: date }])
    var plan = copy before
    if added.is_empty() {
      expect plan.postpone(0, filmed: []) fails Refusal {
        reason: "There's no date after 9999-12-31.",
      }

      expect plan == before
    } else {
      expect "{plan.postpone(0, filmed: []).stopped_at}" == added
    }
  }
}

test "a postponement is saved as a draft, and its sheets wait for approval" with scenarios {
  on_machine(() => {
    program = start_approved()
    approved = sheets()

    // The third day becomes a night shoot, and the second is postponed.
    press(program, "llE\t\x1518:00\t\x15480\rhP", "9 scenes moved")
    saved = saved_production()
    expect not saved.is_approved and saved.plan.days.size == 6
    expect sheets() == approved and read_file(sheet_path(5)) is none

    press(program, "a", "✓ Approved")
    expect read_file(sheet_path(5)) is some(page)
      and page.contains("SCENE 3-4")
      and approved_sheets() == sheets() + [page]
    expect not sheets()[1].contains("SCENE") and sheets()[2].contains("SCENE 1-2")
    expect sheets()[3].contains("SCENE 2-4") and sheets()[3].contains("Call 18:00")
  })
}

test "a day that was postponed is passed over, even after a restart" with scenarios {
  on_machine(() => {
    first = start_approved()
    press(first, "llP", "5 scenes moved")
    quit(first)
    second = start_on("drama")
    press(second, "lP", "9 scenes moved, as far as {wording.short_date(date_of(6))}.")
    press_and_settle(second, "h")
    expect screen(second).count("postponed") == 2
    press(second, "u", "Undone.")
    expect screen(second).count("postponed") == 1
  })
}

test "whatever fails while it's saved, every day has slid or none has" with scenarios {
  on_machine(() => {
    program = start_on("drama --sample")
    before = saved_scenes()
    slid = before.map(scene => Scene { ..scene, day: scene.day?.plus_days(1) })
    var is_dropped = false
    simulate(() => {
      // A key that panics is dropped, and the screen says so. Quitting then has nothing to save.
      program.type_text("P")
      is_dropped = becomes_true(1s, () => screen(program).contains("A bug stopped the last change"))
      program.type_text("q")
      _ = program.wait_for_exit(1m)
    })

    was_saved = program.exit_code() == 0 and not is_dropped
    scenarios.power_loss()
    expect saved_scenes() == slid or (saved_scenes() == before and not was_saved)
  })
}
