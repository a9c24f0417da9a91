import ./fixtures { january, plan_of, scene_on }

// Returns the counts, and then each item's lines.
fn lines_of(production: Production, take rows: List<Scene>, missing: Missing = :cut) -> List<Text> {
  preview = Preview(production, Schedule(production, january(11)), january(11), rows, missing)
  [preview.counts]
    + preview.items.flat_map(item => [item.heading] + item.details.map(line => "  {line}"))
}

test "it lists each scene that's added, cut or changed, with its values, and what follows" {
  production = Production(plan_of([
    scene_on(11, "1-1", "face=bare"),
    scene_on(12, "1-2"),
    scene_on(12, "1-3"),
    scene_on(13, "2-1"),
  ]))
  rows = [
    Scene {
      ..scene_on(0, "1-1", "hair=long>curled", location: "river"),
      title: "Dawn",
      minutes: 301,
    },
    scene_on(0, "1-3"),
    scene_on(0, "1-4", "face=bare>bruised"),
  ]
  expect lines_of(production, rows) == [
    "1 to add, 1 to cut, 1 to change, 0 filmed scenes differ\n0 newly impossible, 2 days and 1 episode affected",
    "Add 1-4 Scene 1-4 · studio · 60 min",
    "  face: bare > bruised",
    "Cut 1-2 Scene 1-2 · studio · 60 min · Tue 12 Jan",
    "Change 1-1 Scene 1-1",
    `  Title: "Scene 1-1" → "Dawn"`,
    `  Location: "studio" → "river"`,
    "  Minutes: 60 → 301",
    `  hair: no tag → "long > curled"`,
    `  face: "bare" → no tag`,
    "Mon 11 Jan: 60 → 301 min, 1 over its limit",
    "Tue 12 Jan: 120 → 60 min",
    "Episode 1: On track, 1 day spare → At risk: 2 scenes",
  ]
}

test "it lists a scene that becomes impossible, even if that's new or has no row itself" {
  production = Production(plan_of([
    scene_on(11, "1-1"),
    scene_on(12, "2-1", "hair=long"),
    scene_on(13, "2-2", "hair=cut>long"),  // This one is impossible already.
  ]))
  lines = lines_of(production, [scene_on(0, "1-1", "hair=cut"), scene_on(0, "1-2", "hair=curled")])
  expect lines[0].contains("2 newly impossible")
  expect lines.filter(line => line.contains("✗") or line.contains("needs")) == [
    "✗ 2-1 Scene 2-1 becomes impossible",
    "  2-1 needs hair long, but it's cut for good in 1-1",
    "✗ 1-2 Scene 1-2 becomes impossible",
    "  1-2 needs hair curled, but it's cut for good in 1-1",
  ]
}

test "it lists a filmed scene whose row differs or is missing while scenes are to be cut" {
  filmed = ["1-1", "1-2", "1-3", "2-1"].map(name => scene_on(11, name, "hair=long"))
  rows = [scene_on(0, "1-1", "hair=cut"), scene_on(0, "1-3", "hair=long")]
  expect lines_of(Production(plan_of([]), filmed), rows, :cut) == [
    "0 to add, 0 to cut, 0 to change, 2 filmed scenes differ\n0 newly impossible, 0 days and 0 episodes affected",
    "1-1 Scene 1-1 is filmed, and may need a reshoot",
    `  hair: stays "long", though the file has "cut"`,
    "1-2 Scene 1-2 is filmed and stays, though the file has no row for it",
  ]
  expect lines_of(Production(plan_of([]), filmed), rows, :keep) == [
    "0 to add, 0 to cut, 0 to change, 1 filmed scene differs\n0 newly impossible, 0 days and 0 episodes affected",
    "1-1 Scene 1-1 is filmed, and may need a reshoot",
    `  hair: stays "long", though the file has "cut"`,
  ]
}
