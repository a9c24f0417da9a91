// Drives the real main on a simulated machine, where waiting takes no time. The production is in
// the folder `drama`.
import tasks
import time { Date }
import extra/tui
import server/scenarios {
  HostProcess, becomes_true, main_host, read_file, start_command, write_file,
}
import ./driver { approve_flashback_on_day_1 }
import ./main { tick, today_in_seoul }
import ./production { Production }
import ./scene { Scene }
import ./schedule { Schedule }
import ./sheet
import ./storage

pub fn on_machine(steps: fn()) { scenarios.run(main.main, autostart: false, steps) }

pub fn screen(program: HostProcess) -> Text {
  var pane = tui.Pane.new(80, 24, 0)
  _ = pane.push(program.terminal_output().bytes)
  pane.frame(0).text()
}

// Types the keys, and waits for the screen to show the text.
pub fn press(program: HostProcess, keys: Str, expected: Str) {
  program.type_text(keys)
  expect becomes_true(10s, () => screen(program).contains(expected))
}

// Waits until a save has been tried again, if it had to be.
pub fn settle() { _ = tasks.sleep(tick + 1s) }

pub fn press_and_settle(program: HostProcess, keys: Str) {
  program.type_text(keys)
  settle()
}

pub fn expect_warning_to_go(program: HostProcess) {
  expect becomes_true(10s, () => not screen(program).contains("Not saved"))
}

pub fn start_on(arguments: Str) -> HostProcess {
  program = start_command(arguments, has_terminal: true)
  expect becomes_true(10s, () => screen(program).contains("q quit"))
  program
}

// Starts the sample, and approves it with these keys.
pub fn start_approved(keys: Str = approve_flashback_on_day_1) -> HostProcess {
  program = start_on("drama --sample")
  press(program, keys, "✓ Approved")
  program
}

pub fn quit(program: HostProcess, exit_code: Int = 0) {
  program.type_text("q")
  expect program.wait_for_exit(1s) == exit_code
}

pub const saved_path = "drama/production.json"

pub fn saved_text() -> Text { read_file(saved_path) else panic("production.json is there") }

pub fn saved_production() -> Production { storage.decode(saved_text()).production }

pub fn saved_scenes() -> List<Scene> { saved_production().order() }

// `day` counts from today, which is the sample's first day.
pub fn date_of(day: Int) -> Date { today_in_seoul().plus_days(day) else panic("that's a date") }

// Names a day's sheet, or a copy of it, as the program does.
pub fn sheet_name(day: Int, copy_number: Int? = none) -> Text {
  edited = if copy_number is some(number) { ".edited-{number}" } else { "" }
  "sheets/{date_of(day)}{edited}.txt"
}

pub fn sheet_path(day: Int, copy_number: Int? = none) -> Text {
  "drama/{sheet_name(day, copy_number)}"
}

// Returns the texts of the sample's sheets, in order of date.
pub fn sheets() -> List<Text> {
  [0, 1, 2, 3, 4].filter_map(day => read_file(sheet_path(day)))
}

// Works out the sheets of the production that's in the folder, if it's approved.
pub fn approved_sheets() -> List<Text>? {
  production = storage.decode(try read_file(saved_path)).production
  if not production.is_approved { return none }
  worked_out = Schedule(production, today_in_seoul())
  worked_out.days.map(day => sheet.text(production, worked_out, day))
}

// Returns the name and the bytes of each file in the folder that isn't hidden, apart from
// production.json and the sheets. So a stray file counts as a copy too.
pub fn copies() -> List<(Text, List<u8>)> {
  main_host()
    .edit_disk(disk => disk.files.filter_map((path, contents) => {
      name = try path.strip_prefix("drama/")
      is_hidden = name.trim_prefix("sheets/").starts_with(".")
      is_sheet = name.starts_with("sheets") and not name.contains(".edited-")
      if name == "production.json" or is_hidden or is_sheet {
        none
      } else {
        ("{name}", copy contents)
      }
    }))
    .sorted()
}

// Adds a line to a file, and returns all that it then has.
pub fn add_line(path: Str, line: Str) -> Text {
  edited = "{read_file(path) else panic("{path} is there")}{line}\n"
  write_file(path, edited)
  edited
}

// A file takes the folder's name, so no sheet can be saved.
pub fn block_sheets() { write_file("drama/sheets", "a file that's in the way") }

// While `steps` runs, one file call fails after `count` have been let through, unless that's none.
// Returns whether it got as far as that call.
pub fn with_failing_call(count: Int?, steps: fn()) -> Bool {
  if count is some(calls) {
    main_host().edit_disk(disk => { disk.failing_calls = [calls] })
  }

  steps()
  main_host().edit_disk(disk => replace(edit disk.failing_calls, []).is_empty())
}

// Runs the test once for each file call that the keys lead to, with that call failing. It returns
// before the save is tried again.
pub fn press_with_each_call_failing(program: HostProcess, keys: Str, most_calls: Size) {
  count = each(0..=most_calls)
  has_failed = with_failing_call(count, () => {
    program.type_text(keys)
    _ = tasks.sleep(1s)
  })

  if count == most_calls { expect not has_failed }  // So no call was left out.
}
