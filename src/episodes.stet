// The screen of episodes: when each airs, how much of it is shot, and what puts it at risk.
import time
import extra/term_ui as ui
import extra/tui { Run }
import ./app { App, carries_on }
import ./broadcast { Outlook, Risk }
import ./form { Field, Form }
import ./plan { Episode }
import ./styles
import ./verdict { verdict }
import ./wording

pub const hints = [("n", "new"), ("e", "edit"), ("x", "remove")]

const columns = [
  ui.TableColumn { title: "Episode", width: :fixed(7) },
  ui.TableColumn { title: "Airs", width: :fixed(11) },
  ui.TableColumn { title: "Editing", width: :fixed(8) },
  ui.TableColumn { title: "Shot", width: :fixed(8) },
  ui.TableColumn { title: "Last day", width: :fixed(11) },
  ui.TableColumn { title: "Outlook" },
]

pub fn show(edit app: App) {
  claim carries_on(old app, app)

  episodes = app.production.plan.episodes
  ui.column(padding: (1, 0), () => {
    app.item = ui.table_list("episodes", columns, episodes.size, app.item, (row, column) => {
      ui.styled_text([cell(episodes[row], app.schedule.outlooks[row], column)], wraps: false)
    })
  })

  ui.separator()
  ui.column(height: :fixed(Risk.all.size), padding: (1, 0), () => {
    outlook = app.schedule.outlooks.get(app.item) else return ui.text("Press n to add an episode.")
    for risk in Risk.all {
      ids = outlook.risks.filter_map(((id, found)) => if found == risk { "{id}" } else { none })
      if not ids.is_empty() {
        ui.label("{ids.size} {risk.label}: {ids.join(" ")}", style: styles.bad)
      }
    }
  })

  if ui.is_pressed(:char('n')) { app.dialog = :form(new_form(episodes.last(), app.today)) }
  if episodes.is_empty() { return }
  at = app.item
  if ui.is_pressed(:char('e')) or ui.is_pressed(:enter) {
    app.dialog =
      :form(Form { title: "Edit the episode", target: :episode(at), fields: fields(episodes[at]) })
  }

  if ui.is_pressed(:char('x')) {
    app.attempt((edit it) => it.revise((edit plan) => { _ = plan.episodes.remove(at) }))
  }
}

fn cell(episode: Episode, outlook: Outlook, column: Size) -> Run {
  match column {
    0 => Run { text: "{episode.number}" }
    1 => Run { text: wording.short_date(episode.airs) }
    2 => Run { text: episode.editing_days.with_noun("day", "days") }
    3 => Run { text: "{outlook.filmed_count}/{outlook.scene_count}" }
    4 => Run { text: outlook.last_day.map(day => wording.short_date(day)) else "" }
    else => verdict(outlook)
  }
}

fn fields(episode: Episode) -> List<Field> {
  [
    Field { label: "Number", value: "{episode.number}" },
    Field { label: "Air date", value: "{episode.airs}", hint: "as in 2027-01-31" },
    Field { label: "Days to edit", value: "{episode.editing_days}" },
  ]
}

// Suggests the episode after the last, a week later.
fn new_form(last: Episode?, today: time.Date) -> Form {
  before = last?.airs else today
  suggestion = Episode {
    number: if last is some(episode) { episode.number.saturating_add(1) } else { 1 },
    airs: before.plus_days(7) else before,
    editing_days: last?.editing_days else 2,
  }

  Form { title: "New episode", target: :episode(none), fields: fields(suggestion) }
}

pub fn submit(edit app: App, at: Size?, typed: [Field]) {
  [number, airs, editing_days] = typed else panic("an episode's form has three fields")
  episode = Episode {
    number: number.number(),
    airs: airs.date(),
    editing_days: editing_days.count(),
  }

  app.revise((edit plan) => plan.put_episode(at, episode))
  app.item = app.production.plan.episodes.find(episode) else panic("it was just put there")
}
