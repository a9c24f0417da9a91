// The board's screen: the lanes, the details of the selected scene, and their keys.
import extra/term_ui as ui
import extra/tui
import ./app { App, carries_on }
import ./day_editing
import ./importing
import ./lanes
import ./scene_editing
import ./styles
import ./tagging
import ./wording

pub const hints = [
  ("HJKL", "move"),
  ("n", "new"),
  ("t", "tag"),
  ("a", "approve"),
  ("f", "filmed"),
  ("s", "sheet"),
]

const detail_rows = 4

pub fn show(edit app: App) {
  claim carries_on(old app, app)

  if is_pressed(:left, 'h') { app.move_cursor(-1, 0) }
  if is_pressed(:right, 'l') { app.move_cursor(1, 0) }
  if is_pressed(:up, 'k') { app.move_cursor(0, -1) }
  if is_pressed(:down, 'j') { app.move_cursor(0, 1) }
  if ui.is_pressed(:home) { app.move_cursor(-app.lane_count(), 0) }
  if ui.is_pressed(:end) { app.move_cursor(app.lane_count(), 0) }
  if is_shifted(:left, 'H') { app.attempt((edit it) => it.move_sideways(-1)) }
  if is_shifted(:right, 'L') { app.attempt((edit it) => it.move_sideways(1)) }
  if is_shifted(:up, 'K') { app.attempt((edit it) => it.move_in_lane(-1)) }
  if is_shifted(:down, 'J') { app.attempt((edit it) => it.move_in_lane(1)) }
  if ui.is_pressed(:char('!')) { app.attempt((edit it) => it.select_next_impossible()) }
  if ui.is_pressed(:char('a')) { app.attempt((edit it) => it.approve()) }
  if ui.is_pressed(:char('f')) { app.attempt((edit it) => it.ask_to_film()) }
  if ui.is_pressed(:char('s')) { app.attempt((edit it) => it.show_sheet()) }
  if ui.is_pressed(:char('m')) { app.attempt((edit it) => day_editing.pick(edit it)) }
  if ui.is_pressed(:char('n')) { scene_editing.add(edit app) }
  if is_pressed(:enter, 'e') { app.attempt((edit it) => scene_editing.change(edit it)) }
  if ui.is_pressed(:char('t')) { app.attempt((edit it) => tagging.open(edit it, row: 0)) }
  if ui.is_pressed(:char('x')) { app.attempt((edit it) => scene_editing.remove(edit it)) }
  if ui.is_pressed(:char('N')) { day_editing.add(edit app) }
  if ui.is_pressed(:char('E')) { app.attempt((edit it) => day_editing.change(edit it)) }
  if ui.is_pressed(:char('X')) { app.attempt((edit it) => day_editing.remove(edit it)) }
  if ui.is_pressed(:char('P')) { app.attempt((edit it) => day_editing.postpone(edit it)) }
  if ui.is_pressed(:char('i')) { importing.ask_for_path(edit app) }
  if ui.is_pressed(:char('o')) { app.request = :write_breakdown }

  ui.canvas((edit frame) => lanes.draw(edit frame, app))
  ui.separator()
  details(app)
}

pub fn is_pressed(key: tui.Key, letter: Char) -> Bool {
  ui.is_pressed(key) or ui.is_pressed(:char(letter))
}

fn is_shifted(arrow: tui.Key, capital: Char) -> Bool {
  ui.is_pressed(arrow, mods: :shift) or ui.is_pressed(:char(capital))
}

pub fn details(app: App) {
  ui.column(height: :fixed(detail_rows), padding: (1, 0), () => {
    at = app.selected() else return guidance(app)
    scene = app.schedule.order[at]
    filmed = if app.schedule.entries[at].is_filmed { " · filmed" } else { "" }
    ui.label(
      "{scene.id} {scene.title} · {scene.location} · {scene.minutes} min{filmed}",
      style: styles.heading,
    )
    if app.schedule.entries[at].runs_into is some(later) {
      ui.text("! {wording.runs_into(later)}", style: styles.bad)
    }

    for clash in app.schedule.clashes.filter(each => each.needed_at == at) {
      ui.text(
        "✗ {clash.explain(app.production.plan.subjects, app.schedule.order)}",
        style: styles.bad,
      )
    }

    if not scene.tags.is_empty() {
      ui.text(scene.tags.map((name, tag) => "{name}: {tag}").join(" · "))
    }

    if app.schedule.days.get(app.lane - 1) is some(day) {
      ui.text(
        wording.preparation(day.timetable.slots[app.row], scene).join(" · "),
        style: styles.work,
      )
    }
  })
}

fn guidance(app: App) {
  ui.text(next_step(app), style: styles.muted)
  if app.screen is :board {
    ui.text(
      "Press i to bring in a breakdown from a spreadsheet, or o to write one.",
      style: styles.muted,
    )
  }
}

// Says what to do in an empty lane, which leads a new user through setting up a production.
fn next_step(app: App) -> Str {
  plan = app.production.plan
  if plan.episodes.is_empty() { return "To begin, press 2 and add an episode." }
  if plan.subjects.is_empty() {
    return "Press 3, and add the hair, makeup and sets that change."
  }

  if plan.days.is_empty() { return "Press N to add a filming day." }
  "Press n to add a scene here."
}
