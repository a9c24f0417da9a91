// Edits that the user makes to production.json while the real main has it open.
import sim
import server/scenarios { read_file_bytes, write_file }
import ./driver { approve_flashback_on_day_2 }
import ./machine {
  block_sheets, copies, on_machine, press, press_and_settle, press_with_each_call_failing, quit,
  saved_path, saved_scenes, saved_text, screen, settle, start_approved, start_on, with_failing_call,
}

// How many file calls to let through before one fails. It's more than a save with a copy makes.
const most_calls = 90
type CallCount = Int where 0 <= it <= most_calls

type Event = write(List<u8>) | restore_backup | remove | move_scene(failing_call: CallCount?) | idle

test "an edit to production.json is kept in a copy, valid or not" with scenarios {
  on_machine(() => {
    program = start_on("drama --sample")
    edited = saved_text().replace("Opening up", "Closing up")
    write_file(saved_path, edited)
    press_and_settle(program, "J")
    expect copies() is [(name, kept)] and kept == edited.bytes and screen(program).contains(name)
    expect "{saved_scenes()[1].id} {saved_scenes()[1].title}" == "1-1 Opening up"

    first = copies()
    press_and_settle(program, "K")
    expect copies() == first

    write_file(saved_path, "oops")
    press_and_settle(program, "J")
    expect copies() is [earlier, (name, kept)]
      and earlier == first[0]
      and kept == "oops".bytes
      and screen(program).contains(name)

    quit(program)
    expect screen(start_on("drama")).contains("1-1 Opening up")
  })
}

test "approving an approved order has nothing to save over an edit" with scenarios {
  on_machine(() => {
    program = start_approved(approve_flashback_on_day_2)
    settle()
    write_file(saved_path, "oops")
    press_and_settle(program, "a")
    expect saved_text() == "oops" and copies().is_empty()
  })
}

test "a copy waits for room, takes a free name, and is named even if it's made on quitting"
    with scenarios {
  on_machine(() => {
    for session in 1..=2 {
      program = start_on("drama --sample")
      own = saved_text()
      earlier = copies()
      write_file(saved_path, "oops")
      scenarios.set_disk_fault(:full)
      press(program, "J", "Not saved")
      expect saved_text() == "oops" and copies() == earlier

      scenarios.set_disk_fault(:ok)
      program.type_text(each("q", "\x03"))
      expect program.wait_for_exit(1s) is not none
        and saved_scenes().size == 15
        and saved_text() != own
      expect copies().size == session and copies().starts_with(earlier)
      expect copies().last() is some((name, kept))
        and kept == "oops".bytes
        and program.stderr().contains(name)
    }
  })
}

test "each outside edit stays in place until there's a change to save, and then has one copy" (
  events: List<Event>,
  are_sheets_blocked: Bool,
) with scenarios {
  set_time_limit(120s)
  on_machine(() => {
    // Sheets that can't be saved are tried again at every tick.
    if are_sheets_blocked { block_sheets() }
    program = start_approved(approve_flashback_on_day_2)
    settle()
    backup = saved_text().into_bytes()
    var own = copy backup, saved_over = List<List<u8>>(), is_on_top = true
    var expected: List<u8>? = backup
    for event in events.first_items(8) {
      match event {
        :write(contents) => expected = contents
        :restore_backup => expected = backup
        // A save that's tried again makes a missing file afresh.
        :remove => expected = if are_sheets_blocked { own } else { none }
        :move_scene(failing_call) => {
          if expected is some(edited) and edited != own { saved_over.push(edited) }
          key = if is_on_top { "J" } else { "K" }
          _ = with_failing_call(failing_call, () => press_and_settle(program, key))
          is_on_top = not is_on_top
          expect "{saved_scenes()[if is_on_top { 0 } else { 1 }].id}" == "1-1"
          own = saved_text().into_bytes()
          expected = own
        }
        :idle => {}
      }

      if event is :write(_) | :restore_backup and expected is some(contents) {
        write_file(saved_path, contents)
      }

      if event is :remove and read_file_bytes(saved_path) is not none {
        scenarios.remove_file(saved_path)
      }

      settle()
      expect read_file_bytes(saved_path) == expected
      expect copies().map(((_, kept)) => copy kept) == saved_over
      if copies().last() is some((name, _)) { expect screen(program).contains(name) }
    }

    program.type_text("q")
    expect program.wait_for_exit(10s) is not none
    expect read_file_bytes(saved_path) == (expected else own)
    expect copies().all(((name, _)) => program.stderr().contains(name))
  })
}

test "whichever call fails, an edit gets one copy and the program's own saves get none"
    with scenarios {
  set_time_limit(120s)
  on_machine(() => {
    program = start_on("drama --sample")
    is_edited = each(true, false)
    if is_edited { write_file(saved_path, "oops") }
    press_with_each_call_failing(program, "J", most_calls)

    // The second try has something else to write.
    press_and_settle(program, "J")
    expect "{saved_scenes()[2].id}" == "1-1" and not screen(program).contains("Not saved")
    expect copies().size == if is_edited { 1 } else { 0 }
    expect copies().all(((name, kept)) => kept == "oops".bytes and screen(program).contains(name))
  })
}

test "a second edit that lands while the first is being copied is kept too" with scenarios {
  set_time_limit(120s)
  on_machine(() => {
    program = start_on("drama --sample")
    write_file(saved_path, "first")
    operation = each(1..=most_calls)
    (_, was_in_time) = sim.pause_at_file_operation(
      operation,
      1m,
      () => press_and_settle(program, "J"),
      _ => {
        write_file(saved_path, "second")
        copies().is_empty()
      },
    )

    if operation == most_calls { expect was_in_time is none }  // So no operation was left out.
    settle()
    if was_in_time == true {
      expect copies().any(((_, kept)) => kept == "second".bytes)
        and "{saved_scenes()[1].id}" == "1-1"
    }
  })
}

test "an edit outlasts any fault or power cut in the save that replaces it" with scenarios {
  on_machine(() => {
    program = start_on("drama --sample")
    write_file(saved_path, "oops")
    simulate(() => {
      program.type_text("Jq")
      _ = program.wait_for_exit(1m)
    })

    scenarios.power_loss()
    expect saved_text() == "oops"
      or (copies().any(((_, kept)) => kept == "oops".bytes) and "{saved_scenes()[1].id}" == "1-1")
  })
}
