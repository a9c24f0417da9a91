// Draws the board: a lane of scenes for each filming day, after one for the unscheduled scenes.
import unicode
import extra/tui { Frame, Run, Style }
import ./app { App }
import ./schedule { ShootingDay }
import ./styles
import ./timetable { Slot }
import ./wording

const min_lane_width = 26
const header_rows = 2

// Draws as many lanes as fit, with the selected one near the middle.
pub fn draw(edit frame: Frame, app: App) {
  shown = (frame.columns / min_lane_width).clamp(1, app.lane_count())
  width = min(frame.columns / shown, 2 * min_lane_width)
  first = (app.lane - shown / 2).clamp(0, app.lane_count() - shown)
  for column in 0..shown {
    var inner = Frame.new((max(width - 2, 0), frame.rows))
    draw_lane(edit inner, app, first + column)
    frame.put_frame(column * width + 1, 0, inner)
    if column == 0 { continue }
    for row in 0..frame.rows { frame.put(column * width, row, "│", styles.muted) }
  }

  if first > 0 { frame.put(0, 0, "◂", styles.accent) }
  if first + shown < app.lane_count() { frame.put(frame.columns - 1, 0, "▸", styles.accent) }
}

fn draw_lane(edit frame: Frame, app: App, lane: Size) {
  is_current = lane == app.lane
  style = if is_current { styles.accent } else { styles.heading }
  places = app.lane_scenes(lane)
  shooting = app.schedule.days.get(lane - 1)
  if shooting is some(day) {
    today = if day.day.date == app.today { ", today" } else { "" }
    title = "{wording.short_date(day.day.date)}{today}"
    frame.put(0, 0, spread(title, wording.clock(day.day.call), frame.columns), style)
    frame.put_row(0, 1, gauge(day, frame.columns))
  } else {
    frame.put(0, 0, "Unscheduled", style)
    frame.put(0, 1, places.size.with_noun("scene", "scenes"), styles.muted)
  }

  var lines = List<Run>(), selection_end = 0
  for row, at in places {
    is_selected = is_current and row == app.row
    if shooting is some(day) { lines.append(work_before(day.timetable.slots[row])) }
    lines.append(card(app, at, is_selected, frame.columns))
    if is_selected { selection_end = lines.size }
  }

  if lines.is_empty() {
    reason = if shooting?.day.is_postponed == true { "postponed" } else { "no scenes" }
    lines.push(Run { text: "  {reason}  ", style: Style { dim: true, reverse: is_current } })
  }

  draw_scrolled(edit frame, lines, selection_end)
}

// Draws the lines below the header, scrolled so that the one before `selection_end` is in view.
fn draw_scrolled(edit frame: Frame, lines: [Run], selection_end: Int) {
  room = frame.rows - header_rows

  // The last row is kept for saying that there's more.
  first = max(min(selection_end + 1, lines.size) - room, 0)
  for row in 0..min(room, lines.size - first) {
    line = lines[first + row]
    if row == 0 and first > 0 {
      frame.put(0, header_rows, "  ▴ more", styles.muted)
    } else if row == room - 1 and first + room < lines.size {
      frame.put(0, header_rows + row, "  ▾ more", styles.muted)
    } else {
      frame.put(0, header_rows + row, tui.truncate(line.text, frame.columns), line.style)
    }
  }
}

fn gauge(shooting: ShootingDay, width: Size) -> List<Run> {
  (length, limit) = (shooting.timetable.length, shooting.day.limit)
  if shooting.minutes_over() > 0 {
    return [Run { text: "{length}/{limit} min, {shooting.minutes_over()} over", style: styles.bad }]
  }

  label = "{length}/{limit} min ".pad_end(14)
  cells = max(width - label.size, 0)
  filled = if length == 0 { 0 } else { (cells * length).ceil_div(limit) }
  [
    Run { text: label },
    Run { text: "━".repeat(filled), style: styles.good },
    Run { text: "─".repeat(cells - filled), style: styles.muted },
  ]
}

// Sums up the move and the resets before a scene in one line, if there are any.
fn work_before(slot: Slot) -> List<Run> {
  var parts = List<Text>()
  if slot.move is some(move) { parts.push("move {move.minutes}") }
  times = slot.resets.filter_map(reset => reset.minutes)
  if not times.is_empty() { parts.push("reset {times.sum()}") }
  if parts.is_empty() { [] } else { [Run { text: "  ↓ {parts.join(", ")}", style: styles.work }] }
}

fn card(app: App, at: Size, is_selected: Bool, width: Size) -> List<Run> {
  entry = app.schedule.entries[at]
  scene = entry.scene
  (mark, style) = if entry.is_filmed {
    ("✓", styles.good)
  } else if entry.is_impossible {
    ("✗", styles.bad)
  } else if entry.is_overtime or entry.runs_into is not none {
    ("!", styles.bad)
  } else {
    ("•", styles.plain)
  }

  summary = ([scene.location] + scene.tags.map((_, tag) => "{tag}")).join(" · ")
  [
    Run {
      text: spread("{mark} {scene.id} {scene.title}", "{scene.minutes}", width),
      style: Style { ..style, reverse: is_selected },
    },
    Run { text: "  {summary}", style: styles.muted },
  ]
}

// Puts two texts at the two ends of a row, and shortens the first if they don't fit.
fn spread(left: Str, right: Str, width: Size) -> Text {
  "{unicode.fit(left, max(width - right.size - 1, 0))} {right}"
}
