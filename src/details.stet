// The rows under the board and the chart, which describe the selected scene.
import extra/term_ui as ui
import ./app { App }
import ./styles
import ./wording

const detail_rows = 4

pub fn show(app: App) {
  ui.column(height: :fixed(detail_rows), padding: (1, 0), () => {
    at = app.selected() else return guidance(app)
    scene = app.schedule.order[at]
    filmed = if app.schedule.entries[at].is_filmed { " · filmed" } else { "" }
    ui.label(
      "{scene.id} {scene.title} · {scene.location} · {scene.minutes} min{filmed}",
      style: styles.heading,
    )
    if app.schedule.entries[at].runs_into is some(later) {
      ui.text("! {wording.runs_into(later)}", style: styles.bad)
    }

    for clash in app.schedule.clashes.filter(each => each.needed_at == at) {
      ui.text(
        "✗ {clash.explain(app.production.plan.subjects, app.schedule.order)}",
        style: styles.bad,
      )
    }

    if not scene.tags.is_empty() {
      ui.text(scene.tags.map((name, tag) => "{name}: {tag}").join(" · "))
    }

    if app.schedule.days.get(app.lane - 1) is some(day) {
      ui.text(
        wording.preparation(day.timetable.slots[app.row], scene).join(" · "),
        style: styles.work,
      )
    }
  })
}

fn guidance(app: App) {
  ui.text(next_step(app), style: styles.muted)
  if app.screen is :board {
    ui.text(
      "Press i to bring in a breakdown from a spreadsheet, or o to write one.",
      style: styles.muted,
    )
  }
}

// Says what to do in an empty lane, which leads a new user through setting up a production.
fn next_step(app: App) -> Str {
  plan = app.production.plan
  if plan.episodes.is_empty() { return "To begin, press 2 and add an episode." }
  if plan.subjects.is_empty() {
    return "Press 3, and add the hair, makeup and sets that change."
  }

  if plan.days.is_empty() { return "Press N to add a filming day." }
  "Press n to add a scene here."
}
