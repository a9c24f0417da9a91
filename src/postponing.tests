import server/scenarios { becomes_true, read_file }
import ./machine {
  approved_sheets, date_of, on_machine, press, press_and_settle, quit, saved_production,
  saved_scenes, screen, sheet_path, sheets, start_approved, start_on,
}
import ./scene { Scene }
import ./wording

test "a postponement is saved as a draft, and its sheets wait for approval" with scenarios {
  on_machine(() => {
    program = start_approved()
    approved = sheets()

    // The third day becomes a night shoot, and the second is postponed.
    press(program, "llE\t\x1518:00\t\x15480\rhP", "9 scenes moved")
    saved = saved_production()
    expect not saved.is_approved and saved.plan.days.size == 6
    expect sheets() == approved and read_file(sheet_path(5)) is none

    press(program, "a", "✓ Approved")
    expect read_file(sheet_path(5)) is some(page)
      and page.contains("SCENE 3-4")
      and approved_sheets() == sheets() + [page]
    expect not sheets()[1].contains("SCENE") and sheets()[2].contains("SCENE 1-2")
    expect sheets()[3].contains("SCENE 2-4") and sheets()[3].contains("Call 18:00")
  })
}

test "a day that was postponed is passed over, even after a restart" with scenarios {
  on_machine(() => {
    first = start_approved()
    press(first, "llP", "5 scenes moved")
    quit(first)
    second = start_on("drama")
    press(second, "lP", "9 scenes moved, as far as {wording.short_date(date_of(6))}.")
    press_and_settle(second, "h")
    expect screen(second).count("postponed") == 2
    press(second, "u", "Undone.")
    expect screen(second).count("postponed") == 1
  })
}

test "whatever fails while it's saved, every day has slid or none has" with scenarios {
  on_machine(() => {
    program = start_on("drama --sample")
    before = saved_scenes()
    slid = before.map(scene => Scene { ..scene, day: scene.day?.plus_days(1) })
    var is_dropped = false
    simulate(() => {
      // A key that panics is dropped, and the screen says so. Quitting then has nothing to save.
      program.type_text("P")
      is_dropped = becomes_true(1s, () => screen(program).contains("A bug stopped the last change"))
      program.type_text("q")
      _ = program.wait_for_exit(1m)
    })

    was_saved = program.exit_code() == 0 and not is_dropped
    scenarios.power_loss()
    expect saved_scenes() == slid or (saved_scenes() == before and not was_saved)
  })
}
