// Notes that the user saves in sheets/, and the copies that the real main keeps of them.
import file_details
import tasks
import server/scenarios { main_host, read_file, read_file_bytes, write_file }
import ./machine {
  add_line, approved_sheets, copies, date_of, expect_warning_to_go, on_machine, press,
  press_and_settle, press_with_each_call_failing, quit, saved_production, screen, settle,
  sheet_name, sheet_path, sheets, start_approved, start_on, with_failing_call,
}
import ./main { tick }

// How many file calls to let through before one fails. It's more than saving five sheets makes.
const most_sheet_calls = 250
type SheetCallCount = Int where 0 <= it <= most_sheet_calls

// The sample's days, counted from the first, and one on each side.
type NearDay = Int where -1 <= it <= 5

type Change = none_at_all | swap_scenes | film | postpone | remove_last_day

// The keys that make a change, and then approve the order.
table keys_for(change: Change) -> Str {
  :none_at_all     => "a"
  :swap_scenes     => "Ja"
  :film            => "afy"
  :postpone        => "Pa"
  :remove_last_day => "\x1b[FXa"
}

type SheetEvent =
  | write(NearDay, List<u8>)
  | restore_first_version(NearDay)
  | approve(Change, failing_call: SheetCallCount?)
  | restart

fn set_sheet_mode(day: Int, mode: Int) {
  name = "{date_of(day)}.txt"
  main_host().run_function(() => file_details.chmod("drama/sheets/{name}", mode))
}

test "notes on a sheet, and a file that's named like one, are kept in copies" with scenarios {
  on_machine(() => {
    quit(start_approved())
    own = sheets()
    noted = add_line(sheet_path(0), "Scarf on the left")
    write_file(sheet_path(-10), "mine")
    second = start_on("drama")
    expect read_file(sheet_path(0, 1)) == noted and read_file(sheet_path(-10, 1)) == "mine"
    expect sheets() == own and read_file(sheet_path(-10)) is none
    expect screen(second).contains(sheet_name(-10, 1))
    quit(second)
    expect [0, -10].all(day => second.stderr().contains(sheet_name(day, 1)))

    third = start_on("drama")
    expect copies().size == 2
    noted_again = add_line(sheet_path(0), "Umbrella in the right hand")
    press(third, "fy", "✓ 1-1")
    expect read_file(sheet_path(0, 2)) == noted_again and read_file(sheet_path(0, 1)) == noted
  })
}

test "the program's own sheets get no copy after a restart, but a dropped day's notes do"
    with scenarios {
  on_machine(() => {
    first = start_approved()
    press(first, "fye\t\t\t\x15150\r", "Draft")
    quit(first)
    second = start_on("drama")
    press(second, "a", "✓ Approved")
    expect sheets()[0].contains("585 of 600 min")
    press_and_settle(second, "llllXa")
    expect read_file(sheet_path(4)) is none and copies().is_empty()

    noted = add_line(sheet_path(3), "Bring the fan")
    press_and_settle(second, "llllXa")
    expect read_file(sheet_path(3)) is none and read_file(sheet_path(3, 1)) == noted
  })
}

test "with no record of the sheets, only those that have to change get a spare copy"
    with scenarios {
  on_machine(() => {
    first = start_approved()
    earlier = sheets()
    press_and_settle(first, "J")
    quit(first)
    if each(true, false) {
      scenarios.remove_file("drama/.sheets.json")
    } else {
      write_file("drama/.sheets.json", "oops")
    }

    second = start_on("drama")
    press_and_settle(second, "a")
    press_and_settle(second, "kkkkfy")
    expect screen(second).contains("✓ 1-3")
    expect copies().size == 1 and read_file(sheet_path(0, 1)) == earlier[0]
  })
}

test "notes stay in place while they can't be copied or replaced, and end up in one copy"
    with scenarios {
  on_machine(() => {
    first = start_approved()
    noted = add_line(sheet_path(2), "Bring the fan")
    is_read_only = each(true, false)
    if is_read_only {
      set_sheet_mode(2, 0o444)
    } else {
      main_host().edit_disk(disk => { disk.denied = [sheet_path(2, 1)] })
    }

    press_and_settle(first, "Ja")
    quit(first, exit_code: 1)
    second = start_on("drama")
    _ = tasks.sleep(2 * tick)
    expect screen(second).contains("Not saved") and read_file(sheet_path(2)) == noted
    expect copies().size == if is_read_only { 1 } else { 0 }

    // The copy looks spare while the notes are still on the sheet.
    if is_read_only { scenarios.remove_file(sheet_path(2, 1)) }
    set_sheet_mode(2, 0o644)
    main_host().edit_disk(disk => { disk.denied = [] })
    expect_warning_to_go(second)
    expect copies().size == 1 and read_file(sheet_path(2, 1)) == noted
    expect approved_sheets() == sheets()
  })
}

test "a folder that's named like a sheet stays, with a warning, and holds up no other file"
    with scenarios {
  on_machine(() => {
    quit(start_approved())
    name = "{date_of(-10)}.txt"
    write_file("drama/sheets/{name}/notes.txt", "mine")
    program = start_on("drama")
    press_and_settle(program, "fy")
    expect screen(program).contains("Not saved")
    expect read_file("drama/sheets/{name}/notes.txt") == "mine"
    expect saved_production().filmed.size == 1 and sheets()[1].contains("Must match: 1-1")

    main_host().run_function(() => io.rename("drama/sheets/{name}", "elsewhere"))
    expect_warning_to_go(program)
    quit(program)
    expect copies().is_empty()
  })
}

test "whatever the user saves in sheets/ stays in place or gets one copy, and nothing else does" (
  events: List<SheetEvent>,
) with scenarios {
  set_time_limit(120s)
  on_machine(() => {
    var program = start_approved()
    first_versions = sheets()
    var own = Map.of_pairs(List.filled_by(5, day => (Int(day), copy first_versions[day].bytes)))
    var edits = Map<Int, List<u8>>(), expected = Map<Text, List<u8>>()
    for event in events.first_items(8) + [SheetEvent.approve(:none_at_all, none)] {
      match event {
        :write(day, contents) => edits[day] = contents
        :restore_first_version(day) => edits[day] = copy first_versions[day.floor_mod(5)].bytes
        :approve(change, failing_call) => {
          _ = with_failing_call(failing_call, () => press_and_settle(program, keys_for(change)))
          settle()
        }
        :restart => {
          quit(program)
          program = start_on("drama")
        }
      }

      for day, contents in edits {
        if event is :write(..) | :restore_first_version(_) {
          write_file(sheet_path(day), contents)
        } else if read_file_bytes(sheet_path(day)) != contents and own.get(day) != contents {
          var number = 1
          while expected.has(sheet_name(day, number)) { number += 1 }
          expected[sheet_name(day, number)] = contents
        }
      }

      expect Map.of_pairs(copies()) == expected
      if event is :write(..) | :restore_first_version(_) { continue }
      if approved_sheets() is none { continue }
      expect not screen(program).contains("Not saved")
      edits.clear()
      own = Map.of_pairs(
        [0, 1, 2, 3, 4, 5].filter_map(day => (day, try read_file_bytes(sheet_path(day))))
      )
      expect own.values().all(page => approved_sheets()?.any(it => it.bytes == page) == true)
    }
  })
}

test "whichever call fails, notes get one copy and the program's own sheets get none"
    with scenarios {
  set_time_limit(120s)
  on_machine(() => {
    program = start_approved()
    press_and_settle(program, "J")
    noted = add_line(sheet_path(0), "Scarf on the left")
    write_file(sheet_path(-1), "mine")
    press_with_each_call_failing(program, "a", most_sheet_calls)

    // The second try has something else to write.
    press_and_settle(program, "Ka")
    expect approved_sheets() == sheets() and copies().size == 2
    expect read_file(sheet_path(0, 1)) == noted and read_file(sheet_path(-1, 1)) == "mine"
  })
}

test "notes outlast any fault or power cut in the save that replaces or removes them"
    with scenarios {
  on_machine(() => {
    program = start_approved()
    days = [0, -1]
    for day in days { write_file(sheet_path(day), "mine") }
    simulate(() => {
      program.type_text("aq")
      _ = program.wait_for_exit(1m)
    })

    scenarios.power_loss()
    for day in days {
      expect read_file(sheet_path(day)) == "mine" or read_file(sheet_path(day, 1)) == "mine"
    }
  })
}
