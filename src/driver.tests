// Drives the interface with no terminal, as a user would.
import extra/term_ui as ui
import extra/tui { Frame }
import ./app { App }
import ./fixtures { january }
import ./importing
import ./plan { Plan }
import ./production { Production }
import ./sample
import ./verdict { verdict }
import ./view

pub const up = "\x1b[A"
pub const down = "\x1b[B"
pub const right = "\x1b[C"
pub const left = "\x1b[D"
pub const home = "\x1b[H"
pub const end = "\x1b[F"
pub const escape = "\x1b"

pub data Driver { app: App, session: ui.Session }

pub fn Driver.new(take production: Production, size: (Int, Int) = (80, 24)) -> Driver {
  Driver { app: App(production, january(11)), session: ui.Session.new(size) }
}

// Opens the sample on its first day, which is Monday 11 January.
pub fn on_sample(size: (Int, Int) = (80, 24)) -> Driver {
  Driver(Production(sample.drama(january(11))), size)
}

pub fn Driver.render(edit self) -> Frame {
  @session.render((edit provider) => with ui.View = edit provider { view.show(edit @app) })
}

// Types the keys, and returns the text on the screen.
pub fn Driver.press(edit self, keys: Str) -> Text {
  @session.send_keys(keys)
  @render().text()
}

// Returns the id of the scene that's selected on the board.
pub fn Driver.selected(self) -> Text {
  at = @app.selected() else return "none"
  "{@app.schedule.order[at].id}"
}

// Opens the plan on Saturday 9 January, and approves it.
pub fn on_the_ninth(plan: Plan) -> Driver {
  var user = Driver(Production(plan))
  user.app.set_today(january(9))
  _ = user.press("a")
  user
}

// The sample can be approved once its flashback, 3-2, comes before the haircut on the third day.
// These keys move it to the first day or the second, approve the order, and go to the first scene.
pub const approve_flashback_on_day_1 = "aHHHakkkk"
pub const approve_flashback_on_day_2 = "lllHHahkkkk"

// Today is the sample's first day, which here is Saturday 9 January.
pub fn on_approved_flashback_day_1() -> Driver {
  var user = Driver(Production(sample.drama(january(9))))
  user.app.set_today(january(9))
  expect user.press(approve_flashback_on_day_1).contains("✓ Approved")
  expect user.lengths() == [555, 550, 440, 145, 190]
  user
}

// Today is the sample's first day, which here is Monday 11 January.
pub fn on_approved_flashback_day_2() -> Driver {
  var user = on_sample()
  _ = user.press(approve_flashback_on_day_2)
  user
}

// Does what main does with a breakdown's file, and returns the text on the screen.
pub fn Driver.bring_in(edit self, contents: [u8]) -> Text {
  importing.open(edit @app, contents)
  @press("")
}

// Lists the scenes in the selected lane.
pub fn Driver.lane(self) -> Text {
  @app.lane_scenes(@app.lane).map(at => "{@app.schedule.order[at].id}").join(" ")
}

pub fn Driver.lengths(self) -> List<Int> { @app.schedule.days.map(day => day.timetable.length) }

pub fn Driver.outlook(self, episode: Int) -> Text {
  words = verdict(@app.schedule.outlooks[episode - 1])
  words.text
}

pub fn on_nothing() -> Driver { Driver(Production(Plan {})) }

// Opens a form with these keys, types the values over its first fields, and presses Enter.
pub fn Driver.fill(edit self, keys: Str, values: [Str]) -> Text {
  @press(keys + values.map(value => "\x15{value}").join("\t") + "\r")
}

// Returns the row of the screen that has this text, with its runs of spaces made single.
pub fn Driver.row_with(edit self, text: Str) -> Text {
  screen = @press("")
  row = screen.lines().first_where(line => line.contains(text)) else return screen
  row.words().list().join(" ")
}
