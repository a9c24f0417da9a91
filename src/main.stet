// shooting FOLDER [--sample]
//
// Schedules a drama's scenes among its filming days. Each change is saved in FOLDER as it's made.
import cli
import io
import screen_io { ScreenIo }
import system
import terminal
import time { Date }
import extra/term_ui as ui
import ./app { App, Notice, carries_on }
import ./breakdown
import ./breakdown_file
import ./copies { KeptCopy }
import ./importing
import ./keyboard { WithoutAltEscape }
import ./plan { Plan }
import ./production { Production }
import ./production_file { ProductionFile }
import ./sample
import ./sheet_files { SheetFiles }
import ./storage
import ./units { Refusal }
import ./view

// Schedules a drama's scenes among its filming days, and keeps the production in FOLDER.
data Options {
  folder: cli.File,
  sample: Bool,  // if FOLDER has no production yet, start with a sample drama
}

Options is cli.Cli { folder as "FOLDER" }

// How long the program has to finish after a signal such as SIGTERM.
const time_to_stop = 5s

// How often it looks at the date if no key is pressed, and tries a failed save again.
pub const tick = 5s

// Nothing can save over production.json or a sheet without looking at it first.
claim never uses files except [
  io.make_folders,
  io.lock,
  ProductionFile.read,
  ProductionFile.condition,
  ProductionFile.write,
  SheetFiles.open,
  SheetFiles.update,
  breakdown_file.read,
  breakdown_file.save,
]

type Failure { message: LogLine }

type State {
  app: App,
  file: ProductionFile,
  sheets: SheetFiles,
  // The revision of the production that the folder holds, which is none until the first save.
  saved_revision: Int? = none,
  // The last approved order, until its sheets are saved.
  owed_sheets: Frozen<Production>?,
}
  claim if @owed_sheets is some(owed) { owed.is_approved }

// An approved production needs no second copy, since its own sheets are saved with it.
fn State.earlier_order(self) -> Production? {
  if @app.production.is_approved { none } else { @owed_sheets?.value }
}

fn State.encoded(self) -> Text { storage.encode(@app.production, @earlier_order()) }

// Returns the copies that this run has made, in a list for each kind.
fn State.copies(self) -> [[KeptCopy]; 2] { [@file.copies.made, @sheets.copies.made] }

// Korea is nine hours ahead of UTC all year.
pub fn today_in_seoul() -> Date { time.date(Clock.now() + 9h) }

fn open(folder: Path, wants_sample: Bool) -> State {
  today = today_in_seoul()
  var file = ProductionFile(folder)
  contents = (storage.load(edit file) else storage.Contents {
    production: Production(if wants_sample { sample.drama(today) } else { Plan {} }),
  }) catch e {
    reason: LogLine = match e {
      io.Error(problem) => "{problem}"
      Refusal(refusal) => "{system.unquoted_line(refusal.reason)}"
    }

    fail Failure { message: "can't read production.json: {reason}" }
  }

  var app = App(contents.production, today)
  if contents.has_lost_approval {
    app.notice = Notice {
      text: "production.json was edited, so the order is a draft until you approve it.",
      is_refusal: true,
    }
  }

  State {
    app,
    file,
    sheets: SheetFiles.open(folder),
    owed_sheets: contents.owed_sheets.map(owed => Frozen.of(owed)),
  }
}

fn save_changes(edit state: State) {
  // A change counts as saved, and a warning is taken down, only once a save has succeeded.
  claim if succeeds
      and (old state.saved_revision != state.app.revision
        or old state.app.save_problem is not none) {
    any storage.save(_, _, saved, _, _) returned _ { identical(saved, state.app.production.value) }
  }

  claim if fails {
    state.saved_revision == old state.saved_revision
      and state.app.save_problem == old state.app.save_problem
  }

  if state.saved_revision == state.app.revision and state.app.save_problem is none { return }
  if state.app.production.is_approved { state.owed_sheets = state.app.production }
  earlier = state.earlier_order()
  storage.save(edit state.file, edit state.sheets, state.app.production, earlier, state.app.today)

  // These come after the draft, so that sheets which can't be saved don't cost the user's work.
  if earlier is some(owed) {
    storage.save_sheets(edit state.sheets, owed, state.app.today)
  }

  state.owed_sheets = none
  state.saved_revision = state.app.revision
  state.app.save_problem = none
}

// Work goes on after a save fails, with a warning that stays until one succeeds.
fn save_or_warn(edit state: State) {
  claim state.saved_revision == state.app.revision or state.app.save_problem is not none

  save_changes(edit state) catch e { state.app.save_problem = "{e}" }
  state.app.latest_copies = state.copies().filter_map(made => made.last())
}

fn read_breakdown(edit app: App) {
  contents = breakdown_file.read(app.breakdown_path) catch e {
    fail Refusal { reason: "Can't read {e}" }
  }

  importing.open(edit app, contents)
}

fn write_breakdown(edit app: App, folder: Path) {
  path = breakdown_file.save(folder, breakdown.text(app.production)) catch e {
    fail Refusal { reason: "Can't write the breakdown: {e}" }
  }

  app.notice = Notice { text: "Wrote the breakdown to {path.display()}" }
}

fn serve_request(edit app: App, folder: Path) {
  claim carries_on(old app, app)

  match app.request.take() else return {
    :read_breakdown => read_breakdown(edit app) catch refusal {
      importing.ask_for_path(edit app, refusal.reason)
    }
    :write_breakdown => app.attempt((edit it) => write_breakdown(edit it, folder))
  }
}

fn keep_up(edit state: State) {
  is_due = ui.every("tick", tick)
  if ui.has_changed("revision", "{state.app.revision}") or is_due { save_or_warn(edit state) }
}

// Takes over the terminal, runs the view until it ends, and then puts the terminal back.
fn run_on_screen(edit state: State) -> ui.Ending {
  options = ui.Options { uses_mouse: false }
  (ending, received) = terminal.full_screen(time_to_stop, screen => with ScreenIo = screen.io() {
    with ScreenIo = WithoutAltEscape {} {
      ui.run(edit state, options, (edit draft, edit provider) => with ui.View = edit provider {
        draft.app.set_today(today_in_seoul())
        view.show(edit draft.app)
        serve_request(edit draft.app, draft.file.folder)
        keep_up(edit draft)
      })
    }
  }) catch e {
    fail Failure { message: "can't use the terminal: {e}" }
  }

  // If a signal stopped the program, it exits by that signal once main has returned.
  if received is some(signal) { Signals.exit_with_signal(signal) }
  ending
}

// Something may have become of production.json since the last change, so this looks at it.
fn save_for_the_last_time(edit state: State) {
  if state.file.condition() is :missing {
    state.file.write(state.encoded())
    io.print_error("production.json was missing, and has been put back.")
  }

  save_changes(edit state)

  // An edit stays if there was no change to save over it.
  :edited(contents) = state.file.condition() else return
  io.print_error("production.json was edited while the program was open, and is left as it is.")
  _ = storage.decode(contents) catch _ {
    Console.print(state.encoded())
    io.print_error("It won't open like that, so your production is printed above.")
  }
}

fn work(edit state: State) -> ui.Ending {
  // Saving at once finishes any sheets that a crash left stale, and shows a folder that can't be
  // written before any work is put into it.
  save_or_warn(edit state)
  ending = run_on_screen(edit state)
  save_for_the_last_time(edit state) catch e {
    Console.print(state.encoded())
    fail Failure { message: "can't save, so production.json is printed above: {e}" }
  }

  ending
}

// The screen names only the latest copies, and is gone before the last save.
fn list_copies(state: State) {
  for made in state.copies() {
    for kept in made { io.print_error(kept.message()) }
  }
}

fn run(folder: Path, wants_sample: Bool) -> ui.Ending {
  io.make_folders(folder) catch e { fail Failure { message: "can't make the folder: {e}" } }

  // Two copies would each save over the other's changes.
  _lock = io.lock("{folder}/", 0s) catch e {
    if e.reason is :busy {
      fail Failure { message: "that production is open in another window" }
    }

    fail Failure { message: "can't lock the folder: {e}" }
  }

  var state = open(folder, wants_sample)
  ending = work(edit state) catch failure {
    list_copies(state)
    fail failure
  }

  list_copies(state)
  ending
}

pub fn main() -> u8 {
  options = cli.read<Options>("shooting") catch e { return cli.report(e) }
  ending = run(options.folder.path(), options.sample) catch failure {
    return io.report(1, "shooting: {failure.message}")
  }

  match ending {
    :quit => 0
    :interrupted => 130  // as a shell reports Ctrl-C
  }
}
