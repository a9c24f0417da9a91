import ./fixtures { face, hair, january, plan_of, scene_on }
import ./plan { Route }
import ./subject { Shortcut }

fn verdict(filmed: [Scene], change: fn(edit Plan)) -> Text {
  var plan = plan_of([scene_on(12, "1-8", "hair=cut"), scene_on(0, "1-9")])
  change(edit plan)
  check(plan, filmed) catch refusal { return refusal.reason }
  "ok"
}

fn verdict_on(change: fn(edit Plan)) -> Text {
  verdict([scene_on(12, "1-1", "face=bruised"), scene_on(12, "1-2", "face=bare")], change)
}

test "a plan may have clashes, and may be empty" {
  expect verdict_on((edit plan) => plan.add_scene(scene_on(13, "2-1", "hair=long"))) == "ok"
  expect verdict([], (edit plan) => plan = Plan {}) == "ok"
}

test "nothing is there twice" {
  expect verdict_on((edit plan) => plan.add_scene(scene_on(0, "1-1")))
    == "There's already a scene 1-1."
  expect verdict_on((edit plan) => plan.days[0].date = january(12))
    == "2027-01-12 is already a filming day."
  expect verdict_on((edit plan) => plan.episodes[1].number = 1) == "There's already an episode 1."
  expect verdict_on((edit plan) => plan.subjects.push(Subject { ..hair(), name: "Hair" }))
    == "There's already a subject called Hair."
  expect verdict_on((edit plan) => plan.subjects[0].first_state = "cut")
    == "hair already has a state called cut."
  expect verdict_on((edit plan) => plan.routes.push(Route {
    from: "river",
    to: "studio",
    minutes: 1,
  })) == "The move between river and studio has two times."

  expect verdict_on((edit plan) => plan.subjects[1].shortcuts.append(face().shortcuts))
    == "face has the same shortcut twice."
}

test "a move can't have a second time under another spelling" {
  route = Route { from: "Studio", to: "river", minutes: 1 }
  expect verdict_on((edit plan) => plan.routes.push(route))
    == "The move between Studio and river has two times."
}

test "everything that's named has to exist" {
  expect verdict_on((edit plan) => plan.add_scene(scene_on(0, "3-1")))
    == "3-1 needs there to be an episode 3."
  expect verdict_on((edit plan) => plan.move_scene(0, january(20)))
    == "1-8 needs 2027-01-20 to be a filming day."
  expect verdict_on((edit plan) => plan.subjects[0].changes.truncate(1))
    == "1-8 is tagged with hair: cut."
  expect verdict_on((edit plan) => plan.subjects.truncate(1))
    == "1-1, which is filmed, is tagged with face."
  shortcut = Shortcut { from: "long", to: each("long", "bald"), minutes: 1 }
  expect verdict_on((edit plan) => plan.subjects[0].shortcuts.push(shortcut))
    == "A shortcut has to join two different states of hair."
}

test "everything is in order" {
  expect verdict_on((edit plan) => plan.scenes.reverse()).contains("order of their days")
  expect verdict_on((edit plan) => plan.days.reverse()).contains("have to be in order")
  expect verdict_on((edit plan) => plan.episodes.reverse()).contains("have to be in order")
}

test "a plan can't contradict what's been filmed" {
  expect verdict_on((edit plan) => plan.move_scene(0, january(11)))
    == "Filming has reached 2027-01-12, so nothing can be scheduled before it."
  expect verdict_on((edit plan) => plan.subjects[1].changes[0].undo_minutes = none)
    == "The filmed scenes rule that out: 1-2 needs face bare, but it's bruised for good in 1-1."
  expect verdict([scene_on(0, "1-1")], (edit _plan) => {}) == "1-1 is filmed, but has no day."
}
