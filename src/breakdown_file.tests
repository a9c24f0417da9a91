// Writing and bringing in a breakdown's file, through the real main.
import codec
import server/scenarios { read_file, write_file }
import ./breakdown
import ./driver { approve_flashback_on_day_1 }
import ./fixtures { id, revised_pages }
import ./machine {
  copies, on_machine, press, press_and_settle, saved_production, saved_scenes, saved_text, screen,
  sheets, start_approved, start_on,
}
import ./scene { Scene }

test "each breakdown is written to a new file, which is named" with scenarios {
  on_machine(() => {
    write_file("drama/breakdown-2.csv", "mine")
    program = start_on("drama --sample")
    press(program, approve_flashback_on_day_1 + "o", "drama/breakdown-1.csv")
    first = breakdown.text(saved_production())
    expect read_file("drama/breakdown-1.csv") == first and screen(program).contains("✓ Approved")

    press(program, "xo", "drama/breakdown-3.csv")
    expect read_file("drama/breakdown-3.csv") is some(second) and second.lines().size == 15
    expect read_file("drama/breakdown-1.csv") == first
    expect read_file("drama/breakdown-2.csv") == "mine"
  })
}

test "a breakdown that can't be written says so, and leaves no file" with scenarios {
  on_machine(() => {
    program = start_on("drama --sample")
    scenarios.set_disk_fault(:full)
    press(program, "o", "Can't write the breakdown")
    expect copies().is_empty()
  })
}

test "a breakdown that's brought straight back changes nothing" with scenarios {
  on_machine(() => {
    program = start_approved()
    before = saved_text()
    press(program, "oidrama/breakdown-1.csv\r", "Nothing would change.")
    press(program, "y", "Nothing has changed.")
    expect saved_text() == before and screen(program).contains("✓ Approved")
  })
}

test "y saves what was previewed, whatever has become of the file, and leaves the sheets"
    with scenarios {
  on_machine(() => {
    write_file("pages.csv", revised_pages)
    program = start_approved()
    approved = sheets()
    press(program, "ipages.csv\r", "1 to add, 4 to cut, 1 to change")
    if each(true, false) {
      scenarios.remove_file("pages.csv")
    } else {
      write_file("pages.csv", revised_pages.replace("150", "5"))
    }

    press(program, "c", "555 → 585 min")
    press(program, "y", "585/600 min")
    expect not saved_production().is_approved and sheets() == approved
    expect saved_scenes().size == 16 and saved_scenes()[1].minutes == 150
  })
}

test "whatever fails while it's saved, a breakdown is there whole or not at all" with scenarios {
  on_machine(() => {
    write_file("pages.csv", revised_pages)
    program = start_on("drama --sample")
    before = saved_scenes()
    press(program, "ipages.csv\r", "1 to add")
    simulate(() => {
      program.type_text("yq")
      _ = program.wait_for_exit(1m)
    })

    was_saved = program.exit_code() == 0
    scenarios.power_loss()
    after = saved_scenes()
    is_whole = after.size == 12 and after[0].minutes == 150 and "{after[11].id}" == "1-3A"
    expect is_whole or (after == before and not was_saved)
  })
}

test "a Korean breakdown comes in from UTF-8, and is refused from CP949" with scenarios {
  on_machine(() => {
    headings = "episode,scene,title,location,minutes,,\r\n"
    write_file("utf8.csv", "\u{feff}{headings}{`2,6,"그가 ""안녕""이라고 했다", 옥상 ,45,,`}\r\n")
    row = codec.from_hex(
      "322c362c22b1d7b0a1202222bec8b3e72222c0ccb6f3b0ed20c7dfb4d9222c20bfc1bbf3202c34352c2c0d0a"
    ) else panic("that's hex")
    write_file("cp949.csv", concat([headings, row]))
    program = start_on("drama --sample")
    press(program, "icp949.csv\r", `Save it as "CSV UTF-8".`)
    press(program, "\x15utf8.csv\rcy", "Brought in the breakdown.")
    added = Scene { id: id("2-6"), title: `그가 "안녕"이라고 했다`, location: "옥상", minutes: 45 }
    expect saved_scenes().size == 16 and saved_scenes()[15] == added
  })
}

test "a file that can't be used leaves its path to be mended, and i starts with the last one"
    with scenarios {
  on_machine(() => {
    write_file("scripts/pages.csv", revised_pages)
    write_file("scripts/empty.csv", "")
    program = start_on("drama --sample")
    before = saved_text()
    press(program, "i\r", "Type the path of a CSV file.")
    press(program, "scripts\r", "Can't read \"scripts\"")
    press(program, "/empty.csv\r", "That file is empty.")
    press(program, "\x15scripts/pages\r", "no such file")
    press(program, ".csv \r", "1 to add")
    press(program, "n", "q quit")
    press(program, "i", "scripts/pages.csv")
    press(program, "\r", "1 to add")
    expect saved_text() == before
  })
}

test "q in a breakdown's mistakes or its preview doesn't quit" with scenarios {
  on_machine(() => {
    (minutes, title) = each(("long", "It has 1 mistake"), ("95", "1 to change"))
    write_file("pages.csv", revised_pages.replace("150", minutes))
    program = start_approved()
    press(program, "ipages.csv\r", title)
    press_and_settle(program, "q")
    expect program.exit_code() is none
  })
}
