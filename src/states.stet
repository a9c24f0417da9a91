// The screen of subjects: each one's states in story order, and how long its changes take.
import unicode
import extra/term_ui as ui
import extra/tui { Run }
import ./app { App, carries_on }
import ./form { Field, Form, Target, never_word }
import ./styles
import ./subject { Change, Kind, Shortcut, Subject }
import ./units { Name }

pub const hints = [
  ("N", "subject"),
  ("n", "state"),
  ("c", "shortcut"),
  ("e", "edit"),
  ("x", "remove"),
]

type Part = heading | state(Size) | shortcut(Size)

data Row { subject: Size, part: Part }

fn rows(subjects: [Subject]) -> List<Row> {
  var listed = List<Row>()
  for subject, each in subjects {
    listed.push(Row { subject, part: :heading })
    for position in 0..=each.changes.size { listed.push(Row { subject, part: :state(position) }) }
    for at in 0..each.shortcuts.size { listed.push(Row { subject, part: :shortcut(at) }) }
  }

  listed
}

pub fn show(edit app: App) {
  claim carries_on(old app, app)

  production = copy app.production
  subjects = production.plan.subjects
  listed = rows(subjects)
  ui.column(padding: (1, 0), () => {
    if listed.is_empty() {
      ui.text("Press N to add a subject, such as an actor's hair or a window.")
    }

    app.item = ui.list("states", listed.size, app.item, at => {
      ui.styled_text(describe(subjects[listed[at].subject], listed[at].part), wraps: false)
    })
  })

  if ui.is_pressed(:char('N')) {
    open(edit app, "New subject", :subject(none), subject_fields("", :hair, ""))
  }

  row = listed.get(app.item) else return
  subject = subjects[row.subject]
  if ui.is_pressed(:char('n')) { add_state(edit app, subject, row) }
  if ui.is_pressed(:char('c')) { add_shortcut(edit app, subject, row) }
  if ui.is_pressed(:char('e')) or ui.is_pressed(:enter) { change(edit app, subject, row) }
  if ui.is_pressed(:char('x')) { app.attempt((edit it) => remove(edit it, row)) }
}

fn describe(subject: Subject, part: Part) -> List<Run> {
  match part {
    :heading => [
      Run { text: subject.name, style: styles.heading },
      Run {
        text: "  {subject.kind.name}{if subject.kind.washes_off { ", washes off overnight" } else { "" }}",
        style: styles.muted,
      },
    ]
    :state(0) => [Run { text: "    {subject.first_state}" }]
    :state(position) => {
      made = subject.changes[position - 1]
      undoing = if made.undo_minutes is some(minutes) {
        Run { text: "{minutes} min to undo" }
      } else {
        Run { text: "can't be undone", style: styles.bad }
      }

      [Run { text: "  ↓ {unicode.pad_end(made.to, 24)} {made.minutes} min, " }, undoing]
    }
    :shortcut(at) => {
      shortcut = subject.shortcuts[at]
      ends = unicode.pad_end("{shortcut.from} → {shortcut.to}", 24)
      (from, to) = (subject.position(shortcut.from), subject.position(shortcut.to))
      is_usable = from is some(start)
        and to is some(finish)
        and subject.minutes_between(start, finish) is not none
      note = if is_usable { "as a shortcut" } else { "but it can't be done" }
      [Run { text: "  ↷ {ends} {shortcut.minutes} min, {note}", style: styles.work }]
    }
  }
}

fn open(edit app: App, title: Str, target: Target, take fields: List<Field>) {
  app.dialog = :form(Form { title, target, fields })
}

fn subject_fields(name: Str, kind: Kind, first_state: Str) -> List<Field> {
  [
    Field { label: "Name", value: name, hint: "such as Ji-woo's hair" },
    Field { label: "Kind", value: kind.name, choices: Kind.all.map(each => "{each.name}") },
    Field { label: "First state", value: first_state, hint: "such as long" },
  ]
}

fn state_fields(name: Str, minutes: Str, undo_minutes: Str) -> List<Field> {
  [
    Field { label: "State", value: name, hint: "such as fringe cut" },
    Field { label: "Minutes to make", value: minutes },
    Field { label: "Minutes to undo", value: undo_minutes, hint: "a number, or {never_word}" },
  ]
}

fn shortcut_fields(subject: Subject, from: Str, to: Str, minutes: Str) -> List<Field> {
  [
    Field { label: "From", value: from, choices: subject.states() },
    Field { label: "To", value: to, choices: subject.states() },
    Field { label: "Minutes", value: minutes },
  ]
}

// A new state follows the selected one, or else the subject's last.
fn add_state(edit app: App, subject: Subject, row: Row) {
  after = if row.part is :state(position) { position } else { subject.changes.size }
  title = "New state after {subject.state(after)}"
  open(edit app, title, :new_state(row.subject, after), state_fields("", "", ""))
}

fn add_shortcut(edit app: App, subject: Subject, row: Row) {
  fields = shortcut_fields(subject, subject.first_state, subject.state(subject.changes.size), "")
  open(edit app, "New shortcut for {subject.name}", :shortcut(row.subject, none), fields)
}

fn change(edit app: App, subject: Subject, row: Row) {
  match row.part {
    :heading | :state(0) => {
      fields = subject_fields(subject.name, subject.kind, subject.first_state)
      open(edit app, "Edit the subject", :subject(row.subject), fields)
    }
    :state(position) => {
      made = subject.changes[position - 1]
      undoing = if made.undo_minutes is some(minutes) { "{minutes}" } else { "{never_word}" }
      title = "Edit the state after {subject.state(position - 1)}"
      open(
        edit app,
        title,
        :state(row.subject, position),
        state_fields(made.to, "{made.minutes}", undoing),
      )
    }
    :shortcut(at) => {
      shortcut = subject.shortcuts[at]
      fields = shortcut_fields(subject, shortcut.from, shortcut.to, "{shortcut.minutes}")
      open(edit app, "Edit the shortcut", :shortcut(row.subject, at), fields)
    }
  }
}

fn remove(edit app: App, row: Row) {
  app.revise((edit plan) => match row.part {
    :heading => { _ = plan.subjects.remove(row.subject) }
    :state(position) => plan.subjects[row.subject].remove_state(position)
    :shortcut(at) => { _ = plan.subjects[row.subject].shortcuts.remove(at) }
  })
}

fn select(edit app: App, subject: Size, part: Part) {
  app.item =
    rows(app.production.plan.subjects).find(Row { subject, part }) else panic("it was just added")
}

pub fn submit_subject(edit app: App, at: Size?, typed: [Field]) {
  [name, kind, first_state] = typed else panic("a subject's form has three fields")
  original = at.map(index => app.production.plan.subjects[index])
  entered = Subject {
    name: name.name(original?.name),
    kind: Kind.from_name(kind.value) else panic("the choices are the kinds"),
    first_state: first_state.name(original?.first_state),
  }

  count = app.production.plan.subjects.size
  app.revise((edit plan) => {
    index = at else return plan.subjects.push(entered)
    plan.rename_state(index, 0, entered.first_state)
    plan.rename_subject(index, entered.name)
    plan.subjects[index].kind = entered.kind
  })

  if at is none { select(edit app, count, :state(0)) }
}

fn read_change(typed: [Field], had: Name?) -> Change {
  [name, minutes, undo_minutes] = typed else panic("a state's form has three fields")
  Change {
    to: name.name(had),
    minutes: minutes.minutes(),
    undo_minutes: undo_minutes.minutes_or_never(),
  }
}

pub fn submit_new_state(edit app: App, subject: Size, after: Size, typed: [Field]) {
  entered = read_change(typed, none)
  app.revise((edit plan) => plan.subjects[subject].changes.insert(after, entered))
  select(edit app, subject, :state(after + 1))
}

pub fn submit_state(edit app: App, subject: Size, position: Size, typed: [Field]) {
  entered = read_change(typed, app.production.plan.subjects[subject].state(position))
  app.revise((edit plan) => {
    plan.rename_state(subject, position, entered.to)
    plan.subjects[subject].changes[position - 1] = entered
  })
}

pub fn submit_shortcut(edit app: App, subject: Size, at: Size?, typed: [Field]) {
  [from, to, minutes] = typed else panic("a shortcut's form has three fields")

  // The choices are the states' names exactly, so they aren't tidied as typed text is.
  // allow(slow-guard): it checks two short names, once for each form.
  entered = Shortcut { from: from.value, to: to.value, minutes: minutes.minutes() }
  app.revise((edit plan) => {
    edit shortcuts = plan.subjects[subject].shortcuts
    if at is some(index) { shortcuts[index] = entered } else { shortcuts.push(entered) }
  })
}
