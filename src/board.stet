// The board's screen: the lanes, the details of the selected scene, and their keys.
import extra/term_ui as ui
import ./app { App, carries_on }
import ./controls { is_pressed, is_shifted }
import ./day_editing
import ./details
import ./importing
import ./lanes
import ./scene_editing
import ./tagging

pub const hints = [
  ("HJKL", "move"),
  ("n", "new"),
  ("t", "tag"),
  ("a", "approve"),
  ("f", "filmed"),
  ("s", "sheet"),
]

pub fn show(edit app: App) {
  claim carries_on(old app, app)

  if is_pressed(:left, 'h') { app.move_cursor(-1, 0) }
  if is_pressed(:right, 'l') { app.move_cursor(1, 0) }
  if is_pressed(:up, 'k') { app.move_cursor(0, -1) }
  if is_pressed(:down, 'j') { app.move_cursor(0, 1) }
  if ui.is_pressed(:home) { app.move_cursor(-app.lane_count(), 0) }
  if ui.is_pressed(:end) { app.move_cursor(app.lane_count(), 0) }
  if is_shifted(:left, 'H') { app.attempt((edit it) => it.move_sideways(-1)) }
  if is_shifted(:right, 'L') { app.attempt((edit it) => it.move_sideways(1)) }
  if is_shifted(:up, 'K') { app.attempt((edit it) => it.move_in_lane(-1)) }
  if is_shifted(:down, 'J') { app.attempt((edit it) => it.move_in_lane(1)) }
  if ui.is_pressed(:char('!')) { app.attempt((edit it) => it.select_next_impossible()) }
  if ui.is_pressed(:char('a')) { app.attempt((edit it) => it.approve()) }
  if ui.is_pressed(:char('f')) { app.attempt((edit it) => it.ask_to_film()) }
  if ui.is_pressed(:char('s')) { app.attempt((edit it) => it.show_sheet()) }
  if ui.is_pressed(:char('m')) { app.attempt((edit it) => day_editing.pick(edit it)) }
  if ui.is_pressed(:char('n')) { scene_editing.add(edit app) }
  if is_pressed(:enter, 'e') { app.attempt((edit it) => scene_editing.change(edit it)) }
  if ui.is_pressed(:char('t')) { app.attempt((edit it) => tagging.open(edit it, row: 0)) }
  if ui.is_pressed(:char('x')) { app.attempt((edit it) => scene_editing.remove(edit it)) }
  if ui.is_pressed(:char('N')) { day_editing.add(edit app) }
  if ui.is_pressed(:char('E')) { app.attempt((edit it) => day_editing.change(edit it)) }
  if ui.is_pressed(:char('X')) { app.attempt((edit it) => day_editing.remove(edit it)) }
  if ui.is_pressed(:char('P')) { app.attempt((edit it) => day_editing.postpone(edit it)) }
  if ui.is_pressed(:char('i')) { importing.ask_for_path(edit app) }
  if ui.is_pressed(:char('o')) { app.request = :write_breakdown }

  ui.canvas((edit frame) => lanes.draw(edit frame, app))
  ui.separator()
  details.show(app)
}
