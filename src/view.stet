// The frame around every screen: the state of the order above, and the keys below.
import extra/term_ui as ui
import extra/tui { Run }
import ./app { App, Screen, carries_on }
import ./board
import ./chart
import ./controls
import ./dialogs
import ./episodes
import ./moves
import ./states
import ./styles

// This runs again after every key or timer, so the state changes only inside a handler.
pub fn show(edit app: App) {
  // No key, on any screen or dialog, changes a filmed scene, films one before its day, or makes a
  // change that main can't see.
  claim carries_on(old app, app)

  // The next key takes the notice down. Alt with a key is to do nothing outside a text field, so it
  // leaves the notice up too.
  ui.intercept_keys(event => {
    is_alt = event is :key(_, mods) and mods.has_alt
    if not is_alt { app.notice = none }
    false
  })

  ui.row(padding: (1, 0), () => {
    ui.styled_text(tabs(app), wraps: false, width: :fill)
    ui.styled_text([order_status(app)], wraps: false)
  })

  ui.row(padding: (1, 0), () => ui.styled_text(episode_summary(app), wraps: false))
  ui.separator()
  match app.screen {
    :board => board.show(edit app)
    :episodes => episodes.show(edit app)
    :states => states.show(edit app)
    :moves => moves.show(edit app)
    :chart => chart.show(edit app)
  }

  footer(app)
  for at, screen in Screen.all {
    if ui.is_pressed(:char(Char('1' + u8(at)))) { app.go_to(screen) }
  }

  if ui.is_pressed(:char('u')) { app.attempt((edit it) => it.undo()) }
  if ui.is_pressed(:char('?')) { app.dialog = :help }
  if ui.is_pressed(:char('q')) { ui.quit() }
  dialogs.show(edit app)
}

fn tabs(app: App) -> List<Run> {
  Screen.all.map(screen => Run {
    text: " {Int(screen) + 1} {screen.title} ",
    style: if screen == app.screen { styles.current } else { styles.plain },
  })
}

fn hints(screen: Screen) -> [(Str, Str)] {
  match screen {
    :board => board.hints
    :episodes => episodes.hints
    :states => states.hints
    :moves => moves.hints
    :chart => chart.hints
  }
}

fn footer(app: App) {
  ui.column(padding: (1, 0), () => {
    if app.save_problem is some(problem) { ui.text("Not saved: {problem}", style: styles.bad) }
    for kept in app.latest_copies { ui.text(kept.message(), style: styles.work) }
    if app.notice is some(notice) {
      ui.text(notice.text, style: if notice.is_refusal { styles.bad } else { styles.good })
    } else {
      controls.key_hints(hints(app.screen) + [("?", "keys"), ("q", "quit")])
    }
  })
}

fn order_status(app: App) -> Run {
  if app.production.is_approved { return Run { text: "✓ Approved", style: styles.good } }
  impossible = app.schedule.entries.count(entry => entry.is_impossible)
  if impossible == 0 { return Run { text: "Draft", style: styles.work } }
  Run { text: "✗ Draft, {impossible} impossible", style: styles.bad }
}

// The episodes at risk come first, in case the row is cut short.
fn episode_summary(app: App) -> List<Run> {
  var at_risk = List<Text>(), on_track = List<Text>(), ready = List<Text>()
  for at, outlook in app.schedule.outlooks {
    number = "{app.production.plan.episodes[at].number}"
    if outlook.is_at_risk() { at_risk.push(number) }
    if outlook.is_ready() {
      ready.push(number)
    } else if not outlook.is_at_risk() {
      on_track.push(number)
    }
  }

  var runs: List<Run> = [Run { text: "Episodes", style: styles.muted }]
  for (label, numbers, style) in [
    ("at risk", at_risk, styles.bad),
    ("on track", on_track, styles.plain),
    ("ready", ready, styles.good),
  ] {
    if not numbers.is_empty() {
      runs.push(Run { text: "   {label}: {numbers.join(", ")}", style })
    }
  }

  runs
}
