// When the real main saves the production and its sheets, and what it leaves when it ends.
import io
import tasks
import server/scenarios { main_host, read_file, start_command, write_file }
import ./driver { approve_flashback_on_day_1, approve_flashback_on_day_2 }
import ./machine {
  add_line, approved_sheets, block_sheets, copies, expect_warning_to_go, on_machine, press,
  press_and_settle, quit, saved_path, saved_production, saved_scenes, saved_text, screen, settle,
  sheet_name, sheet_path, sheets, start_approved, start_on,
}
import ./main { tick }
import ./plan { Plan }
import ./storage

// A step of the random test of the sheets, and what follows it.
type Action = move_down | move_up | move_on | approve | film | block_a_sheet | unblock
type Sequel = carry_on | quit | power_loss

// What may become of production.json while the program is open.
type Mishap = nothing | deleted | emptied | rolled_back | made_a_folder | folder_moved

test "a save that fails is shown until it's been made" with scenarios {
  on_machine(() => {
    program = start_on("drama --sample")
    scenarios.set_disk_fault(:full)
    press(program, approve_flashback_on_day_2, "Not saved")
    scenarios.set_disk_fault(:ok)
    expect_warning_to_go(program)
    expect saved_production().is_approved
  })
}

test "whatever fails while it saves, the next run opens a whole order, with its sheets"
    with scenarios {
  on_machine(() => {
    first = start_approved(approve_flashback_on_day_2)
    simulate(() => {
      first.type_text("fyq")
      _ = first.wait_for_exit(1m)
    })

    was_saved = first.exit_code() == 0
    scenarios.power_loss()

    second = start_on("drama")
    is_filmed = screen(second).contains("✓ 1-1")
    expect screen(second).contains("✓ Approved") and (is_filmed or not was_saved)
    expect sheets().size == 5 and sheets()[1].contains("Must match: 1-1") == is_filmed
  })
}

test "sheets are saved on approval, follow the filming, and ignore drafts" with scenarios {
  on_machine(() => {
    write_file("drama/sheets/2001-01-01.txt", "a day that was dropped")
    write_file("drama/sheets/notes.txt", "mine")
    program = start_on("drama --sample")
    expect sheets().is_empty()

    press(program, approve_flashback_on_day_2, "✓ Approved")
    expect sheets().size == 5 and not sheets().any(page => page.contains("Must match"))
    expect read_file("drama/sheets/2001-01-01.txt") is none
    expect read_file("drama/sheets/notes.txt") == "mine"

    press(program, "fy", "✓ 1-1")
    approved = sheets()
    expect approved[1].contains("Must match: 1-1")
    press(program, "L", "Draft")
    expect sheets() == approved
  })
}

test "an approval gets its sheets even if a draft follows before they can be saved" with scenarios {
  on_machine(() => {
    program = start_on("drama --sample")
    scenarios.set_disk_fault(each(:ok, :full))
    press(program, approve_flashback_on_day_2 + "L", "Draft")
    _ = tasks.sleep(1s)
    scenarios.set_disk_fault(:ok)
    expect_warning_to_go(program)
    expect not saved_production().is_approved
    expect sheets().size == 5 and sheets()[0].contains("SCENE 1-1")
    expect sheets().all(page => page.contains("(approved order)"))
  })
}

test "sheets that can't be saved keep their warning, and don't hold up a draft" with scenarios {
  on_machine(() => {
    block_sheets()
    program = start_on("drama --sample")
    press(program, approve_flashback_on_day_2, "Not saved")
    press(program, "L", "Draft")
    _ = tasks.sleep(2 * tick)
    expect screen(program).contains("Not saved")
    expect not saved_production().is_approved
  })
}

test "sheets that are still owed when it ends on a draft are saved by the next run" with scenarios {
  on_machine(() => {
    block_sheets()
    first = start_on("drama --sample")
    press(first, approve_flashback_on_day_2, "Not saved")
    first.type_text("Lq")
    expect first.wait_for_exit(10s) == 1

    second = start_on("drama")
    expect screen(second).contains("Draft") and screen(second).contains("Not saved")
    scenarios.remove_file("drama/sheets")
    expect_warning_to_go(second)
    expect sheets().size == 5 and sheets()[0].contains("SCENE 1-1")
  })
}

test "the sheets are those of the last approved order whenever there's no warning" (
  steps: List<(Action, Sequel)>,
  first_sequel: Sequel,
) with scenarios {
  set_time_limit(120s)
  on_machine(() => {
    var program = start_approved(approve_flashback_on_day_2)
    var expected = sheets()

    // It begins with a draft and sheets that are owed, which random steps would seldom get to.
    opening: List<(Action, Sequel)> = [
      (:block_a_sheet, :carry_on),
      (:move_down, :carry_on),
      (:approve, :carry_on),
      (:move_up, first_sequel),
    ]
    for (action, sequel) in opening + steps.first_items(6) + [(Action.unblock, Sequel.carry_on)] {
      match action {
        :move_down => program.type_text("J")
        :move_up => program.type_text("K")
        :move_on => program.type_text("L")
        :approve => program.type_text("a")
        :film => program.type_text("fy")
        :block_a_sheet => main_host().edit_disk(disk => { disk.denied = [sheet_path(0)] })
        :unblock => main_host().edit_disk(disk => { disk.denied = [] })
      }

      settle()
      match sequel {
        :carry_on => {}
        :quit => {
          program.type_text("q")
          expect program.wait_for_exit(10s) is not none
          program = start_on("drama")
        }
        :power_loss => {
          scenarios.power_loss()
          program = start_on("drama")
        }
      }

      if approved_sheets() is some(pages) { expected = pages }
      is_warned = screen(program).contains("Not saved")
      expect if is_warned { action != :unblock } else { sheets() == expected }
    }
  })
}

test "an approved file that's been edited opens as a draft, and the sheets wait for approval"
    with scenarios {
  on_machine(() => {
    quit(start_approved())
    approved = sheets()
    (before, some(after)) = saved_text().cut_text(`"minutes": 90,`) else panic("1-1 takes 90")
    write_file(saved_path, concat([before, `"minutes": 300,`, after]))
    second = start_command("drama", has_terminal: true)
    press(second, "", "765/600 min")
    expect screen(second).contains("Draft") and screen(second).contains("was edited")
    quit(second)
    expect sheets() == approved and approved[0].contains("555 of 600 min")

    third = start_on("drama")
    press(third, "f", "Approve the order before filming")
    expect sheets() == approved
    press(third, "a", "✓ Approved")
    expect sheets()[0].contains("765 of 600 min, 165 OVER")
    quit(third)
    expect screen(start_on("drama")).contains("✓ Approved")
    expect copies().is_empty()
  })
}

test "what's on the screen is saved, however the program ends" with scenarios {
  on_machine(() => {
    first = start_on("drama --sample")
    press(first, approve_flashback_on_day_2 + "fy", "✓ 1-1")
    match each("quit", "interrupt", "term", "power") {
      "quit" => quit(first)
      "interrupt" => {
        first.type_text("\x03")
        expect first.wait_for_exit(1s) == 130
      }
      "term" => {
        first.signal(:term)
        _ = first.wait_for_exit(10s)
      }
      else => scenarios.power_loss()
    }

    second = start_on("drama --sample")
    expect screen(second).contains("✓ 1-1") and screen(second).contains("✓ Approved")
  })
}

test "work that can't be saved is printed at the end" with scenarios {
  on_machine(() => {
    program = start_on("drama --sample")
    scenarios.set_disk_fault(:full)
    program.type_text(approve_flashback_on_day_2 + "q")
    expect program.wait_for_exit(10s) == 1 and program.stdout().contains(`"is_approved": true`)
  })
}

test "a production.json that was deleted is put back, however the program ends" with scenarios {
  on_machine(() => {
    first = start_approved()
    before = saved_text()
    scenarios.remove_file(saved_path)
    match each("quit", "interrupt", "term", "hangup") {
      "quit" => quit(first)
      "interrupt" => first.type_text("\x03")
      "term" => first.signal(:term)
      else => first.signal(:hup)
    }

    expect first.wait_for_exit(10s) is not none and read_file(saved_path) == before
    expect first.stderr().contains("put back")
    expect screen(start_on("drama")).contains("✓ Approved") and saved_scenes().size == 15
  })
}

test "if the folder has been moved away, quitting prints the production" with scenarios {
  on_machine(() => {
    program = start_approved()
    before = saved_text()
    main_host().run_function(() => io.rename("drama", "elsewhere"))
    quit(program, exit_code: 1)
    expect program.stdout().contains(before)
    expect program.stderr().contains("can't save") and not program.stderr().contains("put back")
  })
}

test "once it has ended, the production is in its folder, or the user is told that it isn't"
    with scenarios {
  set_time_limit(120s)
  on_machine(() => {
    program = start_on("drama --sample")
    backup = saved_text()
    press_and_settle(program, approve_flashback_on_day_1 + "fy")
    var production = saved_production()
    match each(Mishap.all) {
      :nothing => {}
      :deleted => scenarios.remove_file(saved_path)
      :emptied => write_file(saved_path, "")
      :rolled_back => write_file(saved_path, backup)
      :made_a_folder => {
        scenarios.remove_file(saved_path)
        write_file("{saved_path}/notes.txt", "mine")
      }
      :folder_moved => main_host().run_function(() => io.rename("drama", "elsewhere"))
    }

    // A change that meets a full disk is still unsaved at the end.
    if each(false, true) {
      scenarios.set_disk_fault(:full, optional: true)
      press(program, "x", "Not saved")
      production.revise(Plan { ..production.plan, scenes: copy production.plan.scenes[1..] })
    }

    scenarios.set_disk_fault(each(:ok, :full), optional: true)
    if each(true, false) { program.type_text(each("q", "\x03")) } else { program.signal(:term) }
    expect program.wait_for_exit(10s) is not none

    left = storage.decode(read_file(saved_path) else "").production catch _ { none }
    expect left == production or program.stderr().contains("production.json")
    if left is none { expect program.stdout().contains(storage.encode(production)) }
  })
}

test "each kind of copy has a line for its latest, and all are named at the end" with scenarios {
  on_machine(() => {
    program = start_approved()
    write_file("drama/production.edited-2.json", "mine")
    write_file(saved_path, "one")
    _ = add_line(sheet_path(0), "Scarf on the left")
    first = "Your edit to production.json is kept in production.edited-1.json."
    second = "Your edit to production.json is kept in production.edited-3.json."
    of_sheet = "Your version of a sheet is kept in {sheet_name(0, 1)}."
    press(program, "fy", of_sheet)
    expect screen(program).lines()[21..23].map(line => line.trim()) == [first, of_sheet]

    write_file(saved_path, "two")
    press(program, "J", second)
    expect screen(program).lines()[21..23].map(line => line.trim()) == [second, of_sheet]
    expect not screen(program).contains(first)

    quit(program)
    expect program.stderr().ends_with("{first}\n{second}\n{of_sheet}\n")
    expect [1, 2, 3].filter_map(number => read_file("drama/production.edited-{number}.json"))
      == ["one", "mine", "two"]
  })
}

test "quitting leaves an edit that won't open, and prints the production" with scenarios {
  on_machine(() => {
    program = start_approved()
    before = saved_text()
    write_file(saved_path, "")
    quit(program)
    expect program.stdout().contains(before)
    expect program.stderr().contains("is left as it is") and program.stderr().contains("won't open")
    expect saved_text() == "" and copies().is_empty()
  })
}
