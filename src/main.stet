// shooting FOLDER [--sample]
//
// Schedules a drama's scenes among its filming days. Each change is saved in FOLDER as it's made.
import cli
import io
import screen_io { ScreenIo }
import system
import terminal
import time { Date }
import extra/term_ui as ui
import ./app { App, Notice, carries_on }
import ./breakdown
import ./breakdown_file
import ./importing
import ./keyboard { WithoutAltEscape }
import ./plan { Plan }
import ./production { Production }
import ./production_file { ProductionFile }
import ./sample
import ./saving { Saver }
import ./sheet_files { SheetFiles }
import ./storage
import ./units { Refusal }
import ./view

// Schedules a drama's scenes among its filming days, and keeps the production in FOLDER.
data Options {
  folder: cli.File,
  sample: Bool,  // if FOLDER has no production yet, start with a sample drama
}

Options is cli.Cli { folder as "FOLDER" }

// How long the program has to finish after a signal such as SIGTERM.
const time_to_stop = 5s

// How often it looks at the date if no key is pressed, and tries a failed save again.
pub const tick = 5s

// Nothing can save over production.json or a sheet without looking at it first.
claim never uses files except [
  io.make_folders,
  io.lock,
  ProductionFile.read,
  ProductionFile.condition,
  ProductionFile.write,
  SheetFiles.open,
  SheetFiles.update,
  breakdown_file.read,
  breakdown_file.save,
]

type Failure { message: LogLine }

type State { app: App, saver: Saver }

// Korea is nine hours ahead of UTC all year.
pub fn today_in_seoul() -> Date { time.date(Clock.now() + 9h) }

fn new_production(wants_sample: Bool, today: Date) -> Production {
  Production(if wants_sample { sample.drama(today) } else { Plan {} }) catch _ {
    panic("an empty plan and the sample are both consistent")
  }
}

fn open(folder: Path, wants_sample: Bool) -> State {
  today = today_in_seoul()
  (saver, saved) = saving.open(folder) catch e {
    reason: LogLine = match e {
      io.Error(problem) => "{problem}"
      Refusal(refusal) => "{system.unquoted_line(refusal.reason)}"
    }

    fail Failure { message: "can't read production.json: {reason}" }
  }

  contents = saved else storage.Contents { production: new_production(wants_sample, today) }
  var app = App(contents.production, today)
  if contents.has_lost_approval {
    app.notice = Notice {
      text: "production.json was edited, so the order is a draft until you approve it.",
      is_refusal: true,
    }
  }

  State { app, saver }
}

fn read_breakdown(edit app: App) {
  contents = breakdown_file.read(app.breakdown_path) catch e {
    fail Refusal { reason: "Can't read {e}" }
  }

  importing.open(edit app, contents)
}

fn write_breakdown(edit app: App, folder: Path) {
  path = breakdown_file.save(folder, breakdown.text(app.production)) catch e {
    fail Refusal { reason: "Can't write the breakdown: {e}" }
  }

  app.notice = Notice { text: "Wrote the breakdown to {path.display()}" }
}

fn serve_request(edit app: App, folder: Path) {
  claim carries_on(old app, app)

  match app.request.take() else return {
    :read_breakdown => read_breakdown(edit app) catch refusal {
      importing.ask_for_path(edit app, refusal.reason)
    }
    :write_breakdown => app.attempt((edit it) => write_breakdown(edit it, folder))
  }
}

fn keep_up(edit state: State) {
  is_due = ui.every("tick", tick)
  if ui.has_changed("revision", "{state.app.revision}") or is_due {
    state.saver.save_or_warn(edit state.app)
  }
}

// Takes over the terminal, runs the view until it ends, and then puts the terminal back.
fn run_on_screen(edit state: State, folder: Path) -> ui.Ending {
  options = ui.Options { uses_mouse: false }
  (ending, received) = terminal.full_screen(time_to_stop, screen => with ScreenIo = screen.io() {
    with ScreenIo = WithoutAltEscape {} {
      ui.run(edit state, options, (edit draft, edit provider) => with ui.View = edit provider {
        draft.app.set_today(today_in_seoul())
        view.show(edit draft.app)
        serve_request(edit draft.app, folder)
        keep_up(edit draft)
      })
    }
  }) catch e {
    fail Failure { message: "can't use the terminal: {e}" }
  }

  // If a signal stopped the program, it exits by that signal once main has returned.
  if received is some(signal) { Signals.exit_with_signal(signal) }
  ending
}

fn work(edit state: State, folder: Path) -> ui.Ending {
  // Saving at once finishes any sheets that a crash left stale, and shows a folder that can't be
  // written before any work is put into it.
  state.saver.save_or_warn(edit state.app)
  ending = run_on_screen(edit state, folder)
  state.saver.finish(edit state.app) catch e {
    fail Failure { message: "can't save, so production.json is printed above: {e}" }
  }

  ending
}

fn run(folder: Path, wants_sample: Bool) -> ui.Ending {
  io.make_folders(folder) catch e { fail Failure { message: "can't make the folder: {e}" } }

  // Two copies would each save over the other's changes.
  _lock = io.lock("{folder}/", 0s) catch e {
    if e.reason is :busy {
      fail Failure { message: "that production is open in another window" }
    }

    fail Failure { message: "can't lock the folder: {e}" }
  }

  var state = open(folder, wants_sample)
  ending = work(edit state, folder) catch failure {
    state.saver.list_copies()
    fail failure
  }

  state.saver.list_copies()
  ending
}

pub fn main() -> u8 {
  options = cli.read<Options>("shooting") catch e { return cli.report(e) }
  ending = run(options.folder.path(), options.sample) catch failure {
    return io.report(1, "shooting: {failure.message}")
  }

  match ending {
    :quit => 0
    :interrupted => 130  // as a shell reports Ctrl-C
  }
}
