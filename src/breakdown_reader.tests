import ./fixtures { awkward_name, january, plan_of, scene_on }
import ./sample
import ./subject { Change }

const details = "Episode,Scene,Title,Location,Minutes"

fn drama() -> Production { Production(sample.drama(january(9))) }

fn mistakes_in(text: Str, production: Production = drama()) -> List<Text> {
  _ = read(text, production) catch Mistakes(found) { return found.all.map(each => "{each}") }
  []
}

test "every mistake is listed, with its row and its column" {
  file = """
    {details},Ji-woo's hair
    1,6,Dawn,Rooftop,1441,long
    ,,,,,
    1,7,Noon,Rooftop,30,lnog
    4,1,Dusk,Rooftop,30,
    1,8,Night,Rooftop,30,long
    1,8,Night again,Rooftop,30,long
    """
  expect mistakes_in(file) == [
    "Row 2, column E: Minutes has to be from 0 to 1440.",
    `Row 4, column F: Ji-woo's hair can't be "lnog". Its states are long, fringe cut, pinned up.`,
    "Row 5, column A: Episode 4 doesn't exist.",
    "Row 7, column B: Scene 1-8 is in row 6 already.",
  ]
}

test "one mistake in a row hides no other, and a broken quote hides none above it" {
  expect mistakes_in(
    "{details},Café window\n0,1-2,,\"a\nb\",2.5,whole >,x\n1,2a\n1,2A,A,B,5\n1,\"3"
  )
    == [
      "Row 2, column A: Episode has to be 1 or more.",
      "Row 2, column B: Scene has to be a number, as in 12 or 12A.",
      "Row 2, column C: Title has to be a line of text.",
      "Row 2, column D: Location has to be a line of text.",
      "Row 2, column E: Minutes has to be a whole number.",
      `Row 2, column F: Café window can't be "whole >". Its states are whole, smashed, boarded.`,
      `Row 2, column G: "x" is under no heading.`,
      "Row 3, column C: Title has to be a line of text.",
      "Row 3, column D: Location has to be a line of text.",
      "Row 3, column E: Minutes has to be a whole number.",
      "Row 4, column B: Scene 1-2A is in row 3 already.",
      "Row 5, column B: The file can't be read from here on, as a quote isn't closed.",
    ]
}

test "wrong headings are mistakes, and the cells under the others are still checked" {
  expect mistakes_in(
    "\nEpisode,Scene,Name,Location,Minutes,Wig,café window,Café Window\n1,1,,Café,-1,x"
  )
    == [
      `Row 2, column C: The heading here has to be Title, and not "Name".`,
      `Row 2, column F: There's no subject called "Wig".`,
      "Row 2, column H: Café window has a column already.",
      "Row 3, column E: Minutes has to be from 0 to 1440.",
    ]
  expect mistakes_in("Episode,Scene,Title,,,") == [
    "Row 1, column D: The heading Location is missing.",
    "Row 1, column E: The heading Minutes is missing.",
  ]
}

test "an empty file is refused, but one with only headings has no scenes" {
  expect read(each("", "\u{feff}", "\r\n , ,\r\n"), drama()) fails Refusal {
    reason: "That file is empty.",
  }

  expect read(details, drama()).is_empty()
}

test "case, Unicode form, spaces and empty columns make no difference" {
  file = ",episode,SCENE,,Title ,location,minutes,,CAFE\u{301} WINDOW,\n, 2,6a,, Cafe\u{301} ,cafe\u{301},45,,Whole>SMASHED"
  expect read(file, drama()) is [scene]
    and "{scene.id} {scene.title} {scene.location} {scene.minutes}" == "2-6A Café Café 45"
    and scene.tags == Map.of_pairs([("Café window", Tag { opens: "whole", closes: "smashed" })])
}

test "an empty cell takes a tag away, and a subject with no column keeps its own" {
  production = Production(plan_of([scene_on(11, "1-1", "hair=long face=bare")]))
  expect read("{details},face\n1,1,Scene 1-1,studio,60{each(",", "")}", production)
    == [scene_on(0, "1-1", "hair=long")]
}

test "a location is respelled only by a scene that's alone there, and isn't filmed" {
  production = Production(
    plan_of([scene_on(12, "1-2", location: "roof"), scene_on(12, "1-3", location: "river")]),
    [scene_on(11, "1-1", location: "bar")],
  )
  file =
    "{details}\n1,1,A,BAR,5\n1,2,A,Roof,5\n1,3,A,River,5\n1,4,A,ROOF,5\n1,5,A,Park,5\n1,6,A,park,5"
  expect read(file, production).map(scene => scene.location)
    == ["bar", "Roof", "river", "Roof", "Park", "Park"]
}

fn subject_with(name: Name, states: [Name]) -> Subject {
  changes = states[1..].map(to => Change { to, minutes: 5, undo_minutes: 5 })
  Subject { name, kind: :set, first_state: states[0], changes }
}

test "a cell with two meanings keeps the scene's tag, or else is a mistake" {
  var plan = plan_of([scene_on(11, "1-1", "door=a>b")])
  plan.subjects = [subject_with("door", ["a", "b", "a > b"])]
  production = Production(plan)
  expect read("{details},door\n1,1,A,B,5,a > b", production)[0].tags == plan.scenes[0].tags
  expect mistakes_in("{details},door\n1,2,A,B,5,a > b", production) == [
    `Row 2, column F: door has states that give "a > b" two meanings. Rename one without its >.`,
  ]
}

test "a breakdown reads back as the scenes that it was written from, whatever the names" (
  drawn: Name,
  pieces: [List<u8>; 3],
) {
  (a, b) = (each(drawn, awkward_name(pieces[0])), awkward_name(pieces[1]))
  var states: List<Name> = []
  for state in [a, b, awkward_name(pieces[2]), "{a} > {b}", "{b} > {a}", "{a}>{a}"] {
    if not states.any(other => is_same_name(other, state)) { states.push(state) }
  }

  // There's a scene for every change from one state to another.
  var plan = plan_of([])
  plan.subjects = [subject_with(a, states)]
  for opens in states {
    for closes in states {
      var scene = scene_on(0, "1-{plan.scenes.size + 1}", location: closes.upper_ascii())
      (scene.title, scene.tags[a]) = (opens, Tag { opens, closes })
      plan.scenes.push(scene)
    }
  }

  production = Production(plan)
  expect read(breakdown.text(production), production) == plan.scenes
}
