// The screen of location moves, and how long each takes.
import extra/term_ui as ui
import ./app { App, carries_on }
import ./form { Field, Form }
import ./plan { Route, move_key }
import ./styles
import ./units { Name, Refusal }

pub const hints = [("e", "set the time"), ("x", "use the usual time")]

const columns = [
  ui.TableColumn { title: "Between" },
  ui.TableColumn { title: "Minutes", width: :fixed(12), align: :right },
  ui.TableColumn { title: "Times made", width: :fixed(12), align: :right },
]

// Two locations, in sorted order.
pub type Ends = (Name, Name)

fn ends(a: Name, b: Name) -> Ends {
  if a < b { (a, b) } else { (b, a) }
}

// Lists the moves that are made or have a time of their own, each with how often it's made. One
// that's spelled in several ways is listed by the first.
fn listed_moves(app: App) -> List<(Ends, Int)> {
  var listed = Map.of(
    app.production.plan.routes,
    route => (move_key(route.from, route.to), (ends(route.from, route.to), 0)),
  )
  for shooting in app.schedule.days {
    for slot in shooting.timetable.slots {
      move = slot.move else continue
      to = app.schedule.order[slot.at].location
      listed.get_or_insert(move_key(move.from, to), (ends(move.from, to), 0)).1 += 1
    }
  }

  listed.values().sorted()
}

// The first row is the usual time, and the moves follow it.
pub fn show(edit app: App) {
  claim carries_on(old app, app)

  listed = listed_moves(app)
  ui.column(padding: (1, 0), () => {
    app.item = ui.table_list("moves", columns, listed.size + 1, app.item, (row, column) => {
      cell(app, listed.get(row - 1), column)
    })
  })

  selected = listed.get(app.item - 1).map(((between, _)) => between)
  if ui.is_pressed(:char('e')) or ui.is_pressed(:enter) { open(edit app, selected) }
  if ui.is_pressed(:char('x')) {
    app.attempt((edit it) => {
      (from, to) = selected else fail Refusal { reason: "There has to be a usual time." }
      it.revise((edit plan) => plan.routes.retain(route => not route.joins(from, to)))
    })
  }
}

fn cell(app: App, move: (Ends, Int)?, column: Size) {
  plan = app.production.plan
  ((from, to), count) = move else {
    if column == 0 { ui.label("The usual time, for any other move") }
    if column == 1 { ui.label("{plan.usual_move_minutes}", align: :right) }
    return
  }

  match column {
    0 => ui.label("{from} ↔ {to}")
    1 if plan.routes.any(route => route.joins(from, to)) =>
      ui.label("{plan.move_minutes(from, to)}", align: :right)
    1 => ui.label("usual, {plan.usual_move_minutes}", style: styles.work, align: :right)
    else => ui.label("{count}", align: :right)
  }
}

fn open(edit app: App, between: Ends?) {
  (title, minutes) = if between is some((from, to)) {
    ("{from} ↔ {to}", app.production.plan.move_minutes(from, to))
  } else {
    ("The usual move", app.production.plan.usual_move_minutes)
  }

  app.dialog = :form(Form {
    title,
    target: :move(between),
    fields: [Field { label: "Minutes", value: "{minutes}" }],
  })
}

pub fn submit(edit app: App, between: Ends?, typed: [Field]) {
  minutes = typed[0].minutes()
  app.revise((edit plan) => {
    (from, to) = between else {
      plan.usual_move_minutes = minutes
      return
    }

    if plan.routes.find_where(route => route.joins(from, to)) is some(at) {
      plan.routes[at].minutes = minutes
    } else {
      plan.routes.push(Route { from, to, minutes })
    }
  })
}
