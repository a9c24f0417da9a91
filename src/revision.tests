import ./fixtures { ids, plan_of, scene_on }

fn underway() -> Production {
  Production(
    plan_of([scene_on(12, "1-4"), scene_on(12, "2-1"), scene_on(12, "1-3"), scene_on(0, "1-5")]),
    [scene_on(11, "1-1"), scene_on(11, "1-2"), scene_on(11, "2-2")],
  )
}

fn rows() -> List<Scene> {
  [
    scene_on(0, "1-9"),
    scene_on(0, "1-1", location: "river"),
    scene_on(0, "1-3", "hair=long"),
    scene_on(0, "1-5"),
    scene_on(0, "1-6"),
  ]
}

test "known scenes keep their places, new ones go last, and only the rows' episodes are cut" {
  expect revised_plan(underway(), rows(), :cut).scenes == [
    scene_on(12, "2-1"),
    scene_on(12, "1-3", "hair=long"),
    scene_on(0, "1-5"),
    scene_on(0, "1-9"),
    scene_on(0, "1-6"),
  ]
  expect ids(revised_plan(underway(), rows(), :keep).scenes) == "1-4 2-1 1-3 1-5 1-9 1-6"
  expect revised_plan(underway(), [], each(Missing.all)) == underway().plan
}

test "the differences are the scenes that are added, removed or changed" {
  expect differences(underway().plan.scenes, revised_plan(underway(), rows(), :cut).scenes)
    == Differences {
      added: [scene_on(0, "1-9"), scene_on(0, "1-6")],
      removed: [scene_on(12, "1-4")],
      changed: [(scene_on(12, "1-3"), scene_on(12, "1-3", "hair=long"))],
    }
}

test "a filmed scene differs if its row does, or is missing from an episode that has rows" {
  found = filmed_differences(underway().filmed, rows(), :cut)
  expect ids(found.changed.map(pair => pair.0)) == "1-1" and ids(found.removed) == "1-2"
  expect filmed_differences(underway().filmed, [scene_on(0, "2-2")], each(Missing.all))
    == Differences { added: [], removed: [], changed: [] }
}
