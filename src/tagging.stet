// The dialog that tags a scene with the state of each subject.
import unicode
import extra/term_ui as ui
import ./app { App }
import ./controls
import ./scene { Tag }
import ./styles
import ./subject { Subject }
import ./units { Refusal }

// The tags of the plan's scene at index `scene`, as edited so far. `row` is a subject's index.
pub data Draft { scene: Size, tags: Map<Text, Tag>, row: Size }

// Opens the selected scene's tags, with the cursor on the subject at index `row`.
pub fn open(edit app: App, row: Size) {
  scene = app.selected_in_plan()
  if app.production.plan.subjects.is_empty() {
    fail Refusal { reason: "There's nothing to tag yet. Add a subject on the States screen." }
  }

  app.dialog = :tags(Draft { scene, tags: app.production.plan.scenes[scene].tags, row })
}

// Steps through the subject's states, with "not in the scene" between the last and the first.
fn Draft.step_state(edit self, subject: Subject, step: Int) {
  states = subject.states()
  from = if @tags.get(subject.name) is some(tag) {
    position(subject, tag.opens)
  } else {
    states.size
  }

  if states.get((from + step).floor_mod(states.size + 1)) is some(state) {
    @tags[subject.name] = Tag { opens: state, closes: state }
  } else {
    @tags.retain((name, _) => name != subject.name)
  }
}

// Steps the state that the scene closes on, for a change that happens on camera.
fn Draft.step_closing(edit self, subject: Subject, step: Int) {
  edit tag = @tags.get(subject.name) else return
  states = subject.states()
  tag.closes = states[(position(subject, tag.closes) + step).floor_mod(states.size)]
}

fn position(subject: Subject, state: Str) -> Size {
  subject.position(state) else panic("a tag names its subject's states")
}

pub fn show(edit app: App, take draft: Draft) {
  production = copy app.production
  subjects = production.plan.subjects
  ui.dialog(
    "tags",
    "States in {production.plan.scenes[draft.scene].id}",
    width: :fixed(74),
    gap: 1,
    () => {
      draft.row = ui.list(
        "subjects",
        subjects.size,
        draft.row,
        height: :fixed(min(subjects.size, 14)),
        at => {
          name = unicode.fit(subjects[at].name, 28)
          if draft.tags.get(subjects[at].name) is some(tag) {
            ui.label("{name} {tag}")
          } else {
            ui.label("{name} not in the scene", style: styles.muted)
          }
        },
      )

      subject = subjects[draft.row]
      if ui.is_pressed(:left) or ui.is_pressed(:char('h')) { draft.step_state(subject, -1) }
      if ui.is_pressed(:right) or ui.is_pressed(:char('l')) { draft.step_state(subject, 1) }
      if ui.is_pressed(:char('<')) { draft.step_closing(subject, -1) }
      if ui.is_pressed(:char('>')) { draft.step_closing(subject, 1) }
      controls.key_hints([
        ("←→", "state"),
        ("<>", "changes on camera to"),
        ("Enter", "save"),
        ("Esc", "cancel"),
      ])

      app.dialog = :tags(draft)
      if ui.is_pressed(:escape) { app.dialog = none }
      if ui.is_pressed(:enter) {
        app.dialog = none
        app.attempt(
          (edit it) => it.revise((edit plan) => plan.scenes[draft.scene].tags = draft.tags)
        )
      }
    },
  )
}
