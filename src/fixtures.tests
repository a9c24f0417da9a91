// Small productions that the tests share.
import time { Date }
import ./plan { Day, Episode, Plan, Route }
import ./scene { Scene, SceneId, Tag }
import ./subject { Change, Shortcut, Subject }
import ./units { Name }

pub fn hair() -> Subject {
  Subject {
    name: "hair",
    kind: :hair,
    first_state: "long",
    changes: [
      Change { to: "curled", minutes: 30, undo_minutes: 20 },
      Change { to: "cut", minutes: 45, undo_minutes: none },
      Change { to: "dyed", minutes: 60, undo_minutes: 90 },
    ],
  }
}

pub fn face() -> Subject {
  Subject {
    name: "face",
    kind: :makeup,
    first_state: "bare",
    changes: [
      Change { to: "bruised", minutes: 40, undo_minutes: 15 },
      Change { to: "healing", minutes: 10, undo_minutes: 5 },
    ],
    shortcuts: [Shortcut { from: "bare", to: "healing", minutes: 25 }],
  }
}

pub fn january(day: Int) -> Date { Date.of(2027, 1, day) else panic("January has 31 days") }

pub fn id(text: Str) -> SceneId { SceneId.read(text) else panic("{text} isn't a scene's id") }

// Makes an hour's scene on a day in January, or an unscheduled one if `day` is 0. Tags are written
// as in "hair=long>cut face=bare".
pub fn scene_on(day: Int, name: Str, tags: Str = "", location: Str = "studio") -> Scene {
  var made = Scene { id: id(name), title: "Scene {name}", location, minutes: 60 }
  if day > 0 { made.day = january(day) }
  for word in tags.words() {
    (name_of_subject, some(states)) = word.cut('=') else panic("a tag has an =")
    (opens, closes) = states.cut('>')
    made.tags[name_of_subject] = Tag { opens, closes: closes else opens }
  }

  made
}

// Has five-hour days from 11 to 14 January. Episode 1 has to be shot by the 13th, and 2 by the
// 19th.
pub fn plan_of(scenes: [Scene]) -> Plan {
  Plan {
    subjects: [hair(), face()],
    episodes: [
      Episode { number: 1, airs: january(15), editing_days: 2 },
      Episode { number: 2, airs: january(21), editing_days: 2 },
    ],
    days: List.filled_by(4, at => Day { date: january(11 + at), call: 8 * 60, limit: 300 }),
    routes: [Route { from: "studio", to: "river", minutes: 35 }],
    usual_move_minutes: 50,
    scenes: copy scenes,
  }
}

pub fn day_on(day: Int, call_hour: Int = 8) -> Day {
  Day { date: january(day), call: call_hour * 60, limit: 720 }
}

// Has one episode, which takes two days to edit and `airs` on that day of January.
pub fn plan_over(days: [Day], scenes: [Scene], airs: Int = 18) -> Plan {
  Plan {
    episodes: [Episode { number: 1, airs: january(airs), editing_days: 2 }],
    days: copy days,
    scenes: copy scenes,
  }
}

pub fn ids(scenes: [Scene]) -> Text { scenes.map(each => "{each.id}").join(" ") }

// A breakdown for the sample, which changes 1-3 and adds 1-3A.
pub const revised_pages = """
  Episode,Scene,Title,Location,Minutes
  1,3,The wrong order,Café,150
  1,3a,"Wait, come back",café,40
  """

// What means something in CSV, to a spreadsheet or in a subject's cell.
const awkward_pieces: List<Text> = [
  "a",
  "A",
  "b",
  " ",
  " > ",
  ">",
  ",",
  ";",
  `"`,
  "'",
  "=",
  "+",
  "-",
  "@",
  "＝",
  "3",
  "true",
  "Title",
  "e\u{301}",
  "\u{338}",
  "\u{a0}",
  "\u{feff}",
  "\u{1112}\u{1161}",
]

pub fn awkward_name(choices: [u8]) -> Name {
  joined =
    choices.first_items(6).map(choice => awkward_pieces[choice % awkward_pieces.size]).join("")
  Name.of(joined) else "{joined}a"
}
