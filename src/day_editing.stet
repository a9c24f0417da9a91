// Adding, editing, postponing and removing the board's filming days, and picking one for a scene.
import extra/term_ui as ui
import ./app { App, Notice, carries_on }
import ./controls
import ./form { Field, Form }
import ./plan { Day, is_same_order }
import ./units { Refusal }
import ./wording

fn fields(day: Day) -> List<Field> {
  [
    Field { label: "Date", value: "{day.date}", hint: "as in 2027-01-31" },
    Field { label: "Call time", value: wording.clock(day.call), hint: "as in 07:30" },
    Field { label: "Limit in minutes", value: "{day.limit}" },
  ]
}

// Suggests the day after the last, with the same hours.
pub fn add(edit app: App) {
  suggestion = if app.production.plan.days.last() is some(last) {
    Day { ..last, date: last.date.plus_days(1) else last.date }
  } else {
    Day { date: app.today, call: 8 * 60, limit: 12 * 60 }
  }

  app.dialog =
    :form(Form { title: "New filming day", target: :day(none), fields: fields(suggestion) })
}

fn selected_day(app: App) -> Size {
  Size.of(app.lane - 1) else fail Refusal { reason: "This lane isn't a filming day." }
}

pub fn change(edit app: App) {
  at = selected_day(app)
  typed = fields(app.production.plan.days[at])
  app.dialog = :form(Form { title: "Edit the filming day", target: :day(at), fields: typed })
}

pub fn remove(edit app: App) {
  at = selected_day(app)
  app.revise((edit plan) => plan.remove_day(at))
  app.notice = Notice {
    text: "Removed the day, and unscheduled its scenes. Press u to bring it back.",
  }
}

// Filmed scenes stay fixed, so on a day that's partly filmed only the rest move.
pub fn postpone(edit app: App) {
  claim carries_on(old app, app)

  // No scene is dropped or doubled, and the shooting order stays.
  claim identical(app.production.filmed, old app.production.filmed)
  claim is_same_order(old app.production.plan.scenes, app.production.plan.scenes)

  // However many days slide, it's one change, and the plan from before it is the next to undo to.
  claim identical(app.production, old app.production)
    or (app.revision == old app.revision + 1
      and not app.production.is_approved
      and app.history.last() is some(latest)
      and identical(latest.value, old app.production.plan))
  claim if fails {
    identical(app.production, old app.production) and identical(app.history, old app.history)
  }

  at = selected_day(app)
  places = app.lane_scenes(app.lane)
  if places.is_empty() {
    fail Refusal { reason: "This day has no scenes to postpone." }
  }

  first = places.first_where(place => place >= app.production.filmed.size)
    else fail Refusal { reason: "This day's scenes are all filmed, so they stay fixed." }

  var postponed = copy app.production.plan
  slide = postponed.postpone(at, app.production.filmed)
  app.revise((edit plan) => plan = copy postponed)
  app.select(first)
  scenes = slide.scene_count.with_noun("scene", "scenes")
  app.notice = Notice {
    text: "{scenes} moved, as far as {wording.short_date(slide.stopped_at)}. Press u to undo that.",
  }
}

pub fn submit(edit app: App, at: Size?, typed: [Field]) {
  [date, call, limit] = typed else panic("a day's form has three fields")
  entered = Day { date: date.date(), call: call.call_time(), limit: limit.minutes() }
  day = if at is some(index) { app.production.plan.days[index].edited_to(entered) } else { entered }
  app.revise((edit plan) => plan.put_day(at, day))
  (app.lane, app.row) = (app.lane_of(day.date), 0)
}

pub fn pick(edit app: App) {
  _ = app.selected_in_plan()
  app.dialog = :pick_day(app.lane)
}

pub fn show_picker(edit app: App, lane: Size) {
  ui.dialog("day", "Move the scene to", gap: 1, () => {
    count = app.lane_count()
    picked = ui.list(
      "days",
      count,
      lane,
      height: :fixed(min(count, 12)),
      at => ui.label(describe(app, at)),
    )
    app.dialog = :pick_day(picked)
    controls.key_hints([("↑↓", "day"), ("Enter", "move"), ("Esc", "cancel")])
    if ui.is_pressed(:escape) { app.dialog = none }
    if ui.is_pressed(:enter) {
      app.dialog = none
      app.attempt((edit it) => if picked != it.lane { it.move_to_day(it.lane_date(picked)) })
    }
  })
}

fn describe(app: App, lane: Size) -> Text {
  shooting = app.schedule.days.get(lane - 1) else return "Unscheduled"
  date = wording.short_date(shooting.day.date).pad_end(12)
  "{date}{shooting.timetable.length}/{shooting.day.limit} min"
}
