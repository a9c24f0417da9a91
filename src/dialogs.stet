// The boxes that open over a screen, and take every key until they're closed.
import extra/term_ui as ui
import extra/tui
import ./app { App, carries_on }
import ./controls
import ./day_editing
import ./episodes
import ./form { Field, Form }
import ./importing
import ./moves
import ./scene_editing
import ./states
import ./styles
import ./tagging
import ./wording

const help_page: Str = embed "help.txt"

pub fn show(edit app: App) {
  claim carries_on(old app, app)

  importing.follow_date(edit app)
  match app.dialog else return {
    :confirm_filming => confirm_filming(edit app)
    :help => read_page(edit app, "Keys", help_page)
    :sheet(page) => read_page(edit app, "Daily sheet", page)
    :form(form) => fill_in(edit app, form)
    :pick_day(lane) => day_editing.show_picker(edit app, lane)
    :tags(draft) => tagging.show(edit app, draft)
    :mistakes(mistakes) => importing.show_mistakes(edit app, mistakes)
    :preview(shown) => importing.show_preview(edit app, shown)
  }
}

fn confirm_filming(edit app: App) {
  schedule = copy app.schedule
  next = schedule.entries.get(app.production.filmed.size)
    else panic("this opens only for a scene to film")
  date = next.scene.day else panic("a scene to film has a day")

  // Once its day is over, only the user knows whether that's when it was shot.
  is_over = not next.is_on(app.today)
  ui.dialog("film", "Mark {next.scene.id} as filmed?", gap: 1, () => {
    ui.text("Its day, its place and its tags will be fixed. This can't be undone.")
    if is_over {
      ui.text("Was {next.scene.id} shot on {wording.short_date(date)}?", style: styles.work)
      ui.text("If not, move it first to the day it was shot.")
      controls.key_hints([("y", "shot that day"), ("n", "no")])
    } else {
      controls.key_hints([("y", "filmed"), ("n", "not yet")])
    }

    if ui.is_pressed(:char('n')) or ui.is_pressed(:escape) { app.dialog = none }
    if ui.is_pressed(:char('y')) {
      app.dialog = none
      app.attempt((edit it) => it.film())
    }
  })
}

fn read_page(edit app: App, title: Str, page: Str) {
  lines = page.lines()
  ui.dialog("page", title, width: :fixed(84), height: :fill, () => {
    ui.scroll_list(
      "lines",
      lines.size,
      at => ui.text(if lines[at].is_empty() { " " } else { lines[at] }),
    )
    controls.key_hints([("↑↓", "scroll"), ("Esc", "close")])
    if ui.is_pressed(:escape) or ui.is_pressed(:char('q')) { app.dialog = none }
  })
}

fn fill_in(edit app: App, take form: Form) {
  var is_entered = false, is_canceled = false
  label_width = 2 + (form.fields.map(field => tui.display_width(field.label)).max() else 0)
  ui.dialog("form", form.title, width: :fixed(66), gap: 1, () => {
    ui.column(
      () => for edit field in form.fields {
        ui.row(() => {
          style = if ui.has_focus(field.label) { styles.accent } else { styles.plain }
          ui.label(field.label, style: style, width: :fixed(label_width))
          if input(edit field) { is_entered = true }
        })
      }
    )
    if form.problem is some(problem) { ui.text(problem, style: styles.bad) }
    controls.key_hints(form.hints.map(((key, action)) => (key[..], action[..])))
    if ui.is_pressed(:escape) { is_canceled = true }
  })

  app.dialog = if is_canceled { none } else { :form(form) }
  if is_entered {
    submit(edit app, form) catch refusal {
      app.dialog = :form(Form { ..form, problem: refusal.reason })
      return
    }

    app.dialog = none
  }
}

// Returns true at Enter.
fn input(edit field: Field) -> Bool {
  if field.choices.is_empty() {
    return ui.text_input(field.label, edit field.value, placeholder: field.hint)
  }

  var is_entered = false
  ui.control(copy field.label, has_focus => {
    ui.label("◂ {field.value} ▸", style: tui.Style { reverse: has_focus })
    if ui.is_pressed(:left) { field.choose(-1) }
    if ui.is_pressed(:right) { field.choose(1) }
    if ui.is_pressed(:enter) { is_entered = true }
  })

  is_entered
}

fn submit(edit app: App, form: Form) {
  match form.target {
    :episode(at) => episodes.submit(edit app, at, form.fields)
    :day(at) => day_editing.submit(edit app, at, form.fields)
    :scene(at) => scene_editing.submit(edit app, at, form.fields)
    :subject(at) => states.submit_subject(edit app, at, form.fields)
    :new_state(subject, after) => states.submit_new_state(edit app, subject, after, form.fields)
    :state(subject, position) => states.submit_state(edit app, subject, position, form.fields)
    :shortcut(subject, at) => states.submit_shortcut(edit app, subject, at, form.fields)
    :move(between) => moves.submit(edit app, between, form.fields)
    :breakdown => importing.submit(edit app, form.fields)
  }
}
