// The continuity screen: a lane for each subject, across all the scenes in shooting order. It
// shares the board's cursor.
import extra/term_ui as ui
import extra/tui { Frame, Run, Style }
import ./app { App, carries_on }
import ./continuity { positions }
import ./controls { is_pressed }
import ./details
import ./styles
import ./subject { Subject }
import ./tagging
import ./wording

pub const hints = [("←→", "scene"), ("↑↓", "subject"), ("t", "tag")]

const name_width = 18
const header_rows = 2
const state_colors: [tui.Color; 5] = [:green, :yellow, :magenta, :cyan, :blue]

pub fn show(edit app: App) {
  claim carries_on(old app, app)

  if is_pressed(:left, 'h') { app.step_through_order(-1) }
  if is_pressed(:right, 'l') { app.step_through_order(1) }

  // The cursor stops at the ends. An undo may also have taken its subject away.
  last = max(app.production.plan.subjects.size - 1, 0)
  app.item = min(app.item, last)
  if is_pressed(:up, 'k') { app.item = max(app.item - 1, 0) }
  if is_pressed(:down, 'j') { app.item = min(app.item + 1, last) }
  if ui.is_pressed(:char('t')) {
    app.attempt((edit it) => tagging.open(edit it, row: it.item))
  }

  ui.canvas((edit frame) => draw(edit frame, app))
  ui.column(padding: (1, 0), () => {
    if app.production.plan.subjects.get(app.item) is some(subject) {
      ui.styled_text(legend(subject))
    }
  })

  ui.separator()
  details.show(app)
}

fn state_style(position: Size) -> Style {
  Style { color: state_colors[position % state_colors.size] }
}

// Gives the number that stands for each state.
fn legend(subject: Subject) -> List<Run> {
  var runs: List<Run> = [Run { text: "{subject.name}:", style: styles.heading }]
  for position, state in subject.states() {
    is_final = subject.changes.get(position - 1) is some(change) and change.is_irreversible()
    note = if is_final { " (for good)" } else { "" }
    runs.push(Run { text: "  {position + 1} {state}{note}", style: state_style(position) })
  }

  runs
}

fn draw(edit frame: Frame, app: App) {
  order = app.schedule.order
  subjects = app.production.plan.subjects
  width = 2 + max(order.map(scene => "{scene.id}".size).max() else 0, 5)
  shown = min(max(frame.columns - name_width, 0) / width, order.size)
  selected = app.selected()
  first = ((selected else 0) - shown / 2).clamp(0, order.size - shown)
  for at in first..first + shown {
    column = name_width + (at - first) * width
    if at == first or order[at].day != order[at - 1].day {
      // The weekday is left out, as a day with one scene has little room.
      title = if order[at].day is some(date) { wording.day_and_month(date) } else { "No day" }
      frame.put(column, 0, title, styles.heading)
    }

    style = if app.schedule.entries[at].is_filmed { styles.good } else { styles.plain }
    frame.put(column, 1, "{order[at].id}", Style { ..style, reverse: selected == at })
  }

  if first > 0 { frame.put(name_width - 2, 1, "◂", styles.accent) }
  if first + shown < order.size { frame.put(frame.columns - 1, 1, "▸", styles.accent) }

  room = max(frame.rows - header_rows, 0)
  top = max(app.item + 1 - room, 0)
  for index in top..min(top + room, subjects.size) {
    row = header_rows + index - top
    name = tui.truncate(subjects[index].name, name_width - 2)
    frame.put(1, row, name, Style { reverse: index == app.item })
    for at in first..first + shown {
      frame.put_row(name_width + (at - first) * width, row, cell(app, index, at, width))
    }
  }
}

// Shows the states that a scene needs of a subject, on a line that joins it to the next scene.
fn cell(app: App, subject: Size, at: Size, width: Int) -> List<Run> {
  (opens, closes) = positions(app.schedule.order[at], app.production.plan.subjects[subject])
    else return [Run { text: "─".repeat(width), style: styles.muted }]
  is_clash = app.schedule.clashes.any(clash => clash.subject == subject and clash.needed_at == at)
  states = if opens == closes { "{opens + 1}" } else { "{opens + 1}→{closes + 1}" }
  mark = if is_clash {
    Run { text: "✗{states}", style: Style { ..styles.bad, reverse: true } }
  } else {
    Run { text: "●{states}", style: state_style(closes) }
  }

  [
    mark,
    Run { text: " " + "─".repeat(max(width - mark.text.char_count() - 1, 0)), style: styles.muted },
  ]
}
