// The dialogs that bring in a breakdown: its path, and then its mistakes or its preview.
import unicode
import extra/term_ui as ui
import ./app { App, Notice, carries_on }
import ./breakdown_reader { Mistakes }
import ./controls
import ./form { Field, Form }
import ./preview { Item, Preview }
import ./revision { Missing }
import ./scene { Scene }
import ./styles
import ./units { Refusal }

pub fn ask_for_path(edit app: App, take problem: Text? = none) {
  path = Field { label: "Path", value: app.breakdown_path, hint: "of a CSV file" }
  app.dialog = :form(Form {
    title: "Bring in a breakdown",
    target: :breakdown,
    fields: [path],
    hints: [("Ctrl-U", "clear"), ("Enter", "preview"), ("Esc", "cancel")],
    problem,
  })
}

pub fn submit(edit app: App, typed: [Field]) {
  [path] = typed else panic("a breakdown's form has one field")
  app.breakdown_path = unicode.trim(path.value)
  if app.breakdown_path.is_empty() { fail Refusal { reason: "Type the path of a CSV file." } }
  app.request = :read_breakdown
}

// Shows what a file with these contents would do, or else its mistakes.
pub fn open(edit app: App, contents: [u8]) fails Refusal {
  claim identical(app.production, old app.production)

  rows = breakdown_reader.read(contents, app.production) catch Mistakes(mistakes) {
    app.dialog = :mistakes(Frozen.of(mistakes))
    return
  }

  open_preview(edit app, rows, :cut)
}

fn open_preview(edit app: App, take rows: List<Scene>, missing: Missing) {
  app.dialog = :preview(Frozen.of(Preview(app.production, app.schedule, app.today, rows, missing)))
}

// The outlooks in an open preview may change at midnight.
pub fn follow_date(edit app: App) {
  some(:preview(shown)) = app.dialog else return
  if shown.today == app.today { return }
  (rows, missing) = (copy shown.rows, shown.missing)
  app.attempt((edit it) => open_preview(edit it, rows, missing))
}

pub fn show_mistakes(edit app: App, take mistakes: Frozen<Mistakes>) {
  ui.dialog("mistakes", "The breakdown is refused", width: :fixed(100), height: :fill, () => {
    count = mistakes.all.size.with_noun("mistake", "mistakes")
    ui.text("It has {count}, so nothing has changed.", style: styles.bad)
    ui.separator()
    ui.scroll_list("mistakes", mistakes.all.size, at => ui.text("{mistakes.all[at]}"))
    controls.key_hints([("↑↓", "scroll"), ("Esc", "close")])
    if ui.is_pressed(:escape) or ui.is_pressed(:char('q')) { app.dialog = none }
  })
}

pub fn show_preview(edit app: App, take shown: Frozen<Preview>) {
  // Only the plan that's shown is ever applied.
  claim identical(app.production, old app.production) or identical(app.production.plan, shown.plan)
  claim carries_on(old app, app)

  // If nothing would change, the approval stays.
  claim if shown.plan == old app.production.plan { identical(app.production, old app.production) }

  (rule, switch, other) = match shown.missing {
    :cut =>
      ("Scenes that are missing from the file's episodes are cut.", "keep missing", Missing.keep)
    :keep => ("Scenes that are missing from the file are kept.", "cut missing", Missing.cut)
  }

  ui.dialog("preview", "Bring in this breakdown?", width: :fixed(100), height: :fill, () => {
    ui.text(shown.counts, style: styles.heading)
    if not shown.has_changes { ui.text("Nothing would change.", style: styles.good) }
    ui.text(rule, style: styles.muted)
    ui.separator()
    ui.scroll_list("{shown.missing}", shown.items.size, at => show_item(shown.items[at]))
    controls.key_hints([("y", "apply"), ("n", "cancel"), ("c", switch), ("↑↓", "scroll")])

    if ui.is_pressed(:char('c')) {
      app.attempt((edit it) => open_preview(edit it, shown.rows, other))
    }

    if ui.is_pressed(:char('n')) or ui.is_pressed(:escape) { app.dialog = none }
    if ui.is_pressed(:char('y')) {
      app.dialog = none
      app.attempt((edit it) => apply(edit it, shown))
    }
  })
}

fn show_item(item: Item) {
  ui.text(item.heading, style: item.style)
  ui.column(padding: (4, 0), () => for line in item.details { ui.text(line) })
}

fn apply(edit app: App, shown: Preview) {
  // It's applied whole, or not at all.
  claim if succeeds {
    app.production.plan == shown.plan
  } else {
    identical(app.production, old app.production)
  }

  app.revise((edit plan) => plan = shown.plan, cursor: :follows_scene)
  app.notice = Notice {
    text: if shown.has_changes {
      "Brought in the breakdown. Press u to undo that."
    } else {
      "Nothing has changed."
    },
  }
}
