import ./fixtures { face, hair, scene_on }

fn problems(order: [Scene]) -> List<Text> {
  subjects = [face(), hair()]
  clashes(subjects, order).map(clash => clash.explain(subjects, order))
}

test "scenes can go back and forth on either side of the haircut" {
  expect problems([]).is_empty()
  expect problems([
    scene_on(11, "1-2", "hair=curled face=healing"),
    scene_on(11, "1-1", "hair=long face=bare"),
    scene_on(12, "1-3", "hair=long>cut"),
    scene_on(12, "1-5", "hair=dyed"),
    scene_on(13, "1-4", "hair=cut"),
  ]).is_empty()
}

test "every scene that needs long hair after the haircut is named, with the first that cut it" {
  expect problems([
    scene_on(11, "1-5", "hair=dyed"),
    scene_on(11, "1-4", "hair=cut"),
    scene_on(11, "1-6", "face=bare"),
    scene_on(12, "1-1", "hair=long"),
    scene_on(12, "1-3", "hair=curled>cut"),
  ])
    == [
      "1-1 needs hair long, but it's cut for good in 1-5",
      "1-3 needs hair curled, but it's cut for good in 1-5",
    ]
}

test "hair can be cut on camera only once, and can't grow back on camera" {
  twice = [scene_on(11, "1-1", "hair=long>cut"), scene_on(11, "1-2", "hair=long>cut")]
  expect problems(twice) == ["1-2 needs hair long, but it's cut for good in 1-1"]
  expect problems([scene_on(each(0, 11), "1-1", "hair=cut>long")]).size == 1
}

test "an unscheduled scene can be stranded, but strands no other" {
  expect problems([scene_on(11, "1-2", "hair=cut"), scene_on(0, "1-1", "hair=long")]).size == 1
  expect problems([scene_on(0, "1-2", "hair=cut"), scene_on(0, "1-1", "hair=long")]).is_empty()
}

type Position = Int where 0 <= it <= 3

test "the scenes named are those that come after the cut and need it undone" (
  needs: List<Position>,
) {
  order = needs.map(position => scene_on(11, "1-1", "hair={hair().state(position)}"))
  var is_cut = false, stranded = List<Int>()
  for at, position in needs {
    if position >= 2 { is_cut = true } else if is_cut { stranded.push(at) }
  }

  expect clashes([hair()], order).map(clash => Int(clash.needed_at)) == stranded
}
