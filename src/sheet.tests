import ./fixtures { january, plan_of, scene_on }

fn sheet_of(day: Int, scenes: [Scene], filmed: Size) -> Text {
  var production = Production(plan_of(scenes[filmed..]), copy scenes[..filmed])
  production.approve() catch _ {}
  worked_out = Schedule(production, january(11))
  text(production, worked_out, worked_out.days[day - 11])
}

test "a sheet times the day, and names the filmed scenes that show the same states" {
  scenes = [
    scene_on(11, "1-10", "hair=long"),
    scene_on(11, "1-2", "hair=long face=bare"),
    scene_on(11, "1-1", "hair=long>curled"),
    scene_on(11, "1-7", "hair=curled face=bruised"),
    scene_on(12, "1-3", "hair=long face=healing"),
    scene_on(12, "1-4", "hair=curled>cut face=bare", location: "river"),
    scene_on(12, "2-1", "face=healing", location: "river"),
  ]
  expect sheet_of(12, scenes, filmed: 5) == """
    DAILY SHEET  Tue 12 Jan 2027  (approved order)
    Call 08:00, wrap 13:35. 335 of 300 min, 35 OVER.

    08:00    Reset hair: curled → long, 20 min
             Reset face: bare → healing, 25 min
    08:45    SCENE 1-3  Scene 1-3 (filmed)
             studio, 60 min
             hair: long
               Must match: 1-1 1-2 1-10
               Nearest in the story: 1-2 1-10
             face: healing
               Nothing filmed to match.

    09:45    Move studio → river, 35 min
             Reset hair: long → curled, 30 min
             Reset face: healing → bare, 20 min
    11:10    SCENE 1-4  Scene 1-4
             river, 60 min
             hair: curled → cut
               Must match: 1-1 1-7
             face: bare
               Must match: 1-2

    12:10    Reset face: bare → healing, 25 min
    12:35    SCENE 2-1  Scene 2-1
             river, 60 min
             face: healing
               Must match: 1-3

    """
}

test "a scene that's only planned isn't one to match" {
  scenes = [scene_on(11, "1-1", "hair=long"), scene_on(12, "1-2", "hair=long")]
  expect sheet_of(12, scenes, filmed: 0).contains("Nothing filmed to match.")
  expect sheet_of(12, scenes, filmed: 1).contains("Must match: 1-1\n")
}

test "a draft says so, and so does an empty day" {
  scenes = [scene_on(11, "1-2", "hair=cut"), scene_on(12, "1-1", "hair=long")]
  expect sheet_of(12, scenes, filmed: 0).contains("DRAFT")
  expect sheet_of(12, scenes, filmed: 0).contains("cut → long, impossible")
  expect sheet_of(13, scenes, filmed: 0).contains("No scenes.")
}

test "a long list of matches is wrapped, and none is left out" {
  shot = List.filled_by(100, at => scene_on(11, "1-{at + 1}", "hair=long"))
  page = sheet_of(12, shot + [scene_on(12, "2-1", "hair=long")], filmed: 100)
  expect page.lines().all(line => line.size <= page_width)
  expect shot.all(each => page.words().has("{each.id}"))
  expect page.contains("Nearest in the story: 1-100\n")
}

// Reads a page as the crew would, and returns lines such as "1-3 face: 1-1 1-2" for what to match.
fn read_matches(page: Str) -> List<Text> {
  var found = List<Text>(), id = "", is_in_matches = false
  for line in page.lines() {
    words = line.words().map(word => "{word}")
    if words.get(1) == "SCENE" { id = words[2] }
    first = words.first() else continue
    if first == "hair:" or first == "face:" { found.push("{id} {first}") }
    is_in_matches = first == "Must" or (is_in_matches and SceneId.read(first) is not none)
    if not is_in_matches { continue }
    for word in words {
      if SceneId.read(word) is not none { found[found.size - 1].add(" {word}") }
    }
  }

  found
}

type FaceState = bare | bruised | healing
data Shot { face: (FaceState, FaceState)?, has_hair: Bool }

test "a sheet names the filmed scenes that a supervisor would find by hand, and no others" (
  shots: List<Shot>,
  cut: u8,
) {
  // The scenes are shot in the reverse of the story's order, the first half on the day before.
  scenes = List.filled_by(shots.size, at => {
    face = if shots[at].face is some((opens, closes)) {
      "face={opens.name}>{closes.name}"
    } else {
      ""
    }

    hair = if shots[at].has_hair { "hair=long" } else { "" }
    scene_on(if at < shots.size / 2 { 11 } else { 12 }, "1-{shots.size - at}", "{hair} {face}")
  })

  filmed = Int(cut) % (shots.size + 1)

  var expected = List<Text>()
  for at, shot in shots {
    var hair = "{scenes[at].id} hair:", face = "{scenes[at].id} face:"
    for other in reverse 0..min(at, filmed) {
      if shots[other].has_hair { hair.add(" {scenes[other].id}") }
      if shot.face is some((a, b))
          and shots[other].face is some((c, d))
          and [a, b].any(state => [c, d].has(state)) {
        face.add(" {scenes[other].id}")
      }
    }

    if shot.has_hair { expected.push(hair) }
    if shot.face is not none { expected.push(face) }
  }

  expect read_matches(sheet_of(11, scenes, filmed) + sheet_of(12, scenes, filmed)) == expected
}
