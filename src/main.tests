// Starting the real main, and how it follows the date.
import tasks
import server/scenarios { read_file, run_command, start_command, write_file }
import ./driver { approve_flashback_on_day_2 }
import ./machine { on_machine, press, saved_path, screen, start_approved, start_on }

test "a second copy can't open the same production" with scenarios {
  on_machine(() => {
    first = start_on("drama --sample")
    second = start_command("drama", has_terminal: true)
    press(first, approve_flashback_on_day_2, "✓ Approved")
    expect second.wait_for_exit(1s) == 1 and second.stderr().contains("open in another window")
  })
}

test "a file that isn't a production is left alone" with scenarios {
  on_machine(() => {
    write_file(saved_path, "shopping list")
    ended = run_command("drama --sample", has_terminal: true)
    expect ended.exit_code == 1 and ended.stderr.contains("can't read production.json")
    expect read_file(saved_path) == "shopping list"
  })
}

test "it says so if there's no terminal" with scenarios {
  on_machine(() => {
    ended = run_command("drama")
    expect ended.exit_code == 1 and ended.stderr.contains("can't use the terminal")
  })
}

test "scenes that weren't filmed become overdue at midnight" with scenarios {
  on_machine(() => {
    program = start_on("drama --sample")
    scenarios.move_clock(24h)
    press(program, "", "at risk: 1, 2, 3")
  })
}

test "a key goes by the date at which it's pressed" with scenarios {
  on_machine(() => {
    program = start_approved(approve_flashback_on_day_2)
    (change, expected) = each((-24h, "hasn't come"), (24h, "Was 1-1 shot on"))
    scenarios.move_clock(change)
    program.type_text("f")
    _ = tasks.sleep(100ms)
    expect screen(program).contains(expected)
  })
}

test "the date changes at midnight in Seoul" {
  midnight = time.date(Clock.now() + 48h).start_of_day() - 9h
  _ = tasks.sleep(midnight - 1s - Clock.now())
  before = today_in_seoul()
  _ = tasks.sleep(1s)
  expect time.days_between(before, today_in_seoul()) == 1
}
