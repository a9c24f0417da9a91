// Adding, editing and removing the scenes on the board.
import ./app { App, Notice }
import ./form { Field, Form }
import ./locations { Locations }
import ./scene { Scene, SceneId }

fn fields(id: SceneId, title: Str, location: Str, minutes: Int) -> List<Field> {
  [
    Field { label: "Title", value: title },
    Field { label: "Scene", value: "{id}", hint: "as in 3-12" },
    Field { label: "Location", value: location },
    Field { label: "Minutes to shoot", value: "{minutes}" },
  ]
}

// Suggests the next number in the selected scene's episode, at the same location.
pub fn add(edit app: App) {
  near = app.selected().map(at => app.schedule.order[at])
  episode = near?.id.episode else app.production.plan.episodes.first()?.number else 1
  highest =
    app.schedule.order.filter(each => each.id.episode == episode).map(each => each.id.number).max()
  id = SceneId {
    episode,
    number: if highest is some(number) { number.saturating_add(1) } else { 1 },
  }

  typed = fields(id, "", near?.location else "", 60)
  app.dialog = :form(Form { title: "New scene", target: :scene(none), fields: typed })
}

pub fn change(edit app: App) {
  at = app.selected_in_plan()
  scene = app.production.plan.scenes[at]
  typed = fields(scene.id, scene.title, scene.location, scene.minutes)
  app.dialog = :form(Form { title: "Edit {scene.id}", target: :scene(at), fields: typed })
}

pub fn remove(edit app: App) {
  at = app.selected_in_plan()
  id = app.production.plan.scenes[at].id
  app.revise((edit plan) => { _ = plan.scenes.remove(at) })
  app.notice = Notice { text: "Removed {id}. Press u to bring it back." }
}

// A new scene goes at the end of the selected lane.
pub fn submit(edit app: App, at: Size?, typed: [Field]) {
  [title, id, location, minutes] = typed else panic("a scene's form has four fields")
  original = at.map(index => app.production.plan.scenes[index])
  var locations = Locations(app.production, passing_over: original?.id)
  entered = Scene {
    title: title.name(original?.title),
    id: id.scene_id(),
    location: locations.spell(location.name(original?.location), original?.id, original?.location),
    minutes: minutes.minutes(),
    tags: original?.tags else Map(),
    day: app.lane_date(app.lane),
  }

  app.revise((edit plan) => if at is some(index) {
    plan.scenes[index] = entered
  } else {
    plan.add_scene(entered)
  })

  app.select_id(entered.id)
}
