// Small productions that the tests share.
import time { Date }
import ./scene { Scene, SceneId, Tag }
import ./subject { Change, Shortcut, Subject }

pub fn hair() -> Subject {
  Subject {
    name: "hair",
    kind: :hair,
    first_state: "long",
    changes: [
      Change { to: "curled", minutes: 30, undo_minutes: 20 },
      Change { to: "cut", minutes: 45, undo_minutes: none },
      Change { to: "dyed", minutes: 60, undo_minutes: 90 },
    ],
  }
}

pub fn face() -> Subject {
  Subject {
    name: "face",
    kind: :makeup,
    first_state: "bare",
    changes: [
      Change { to: "bruised", minutes: 40, undo_minutes: 15 },
      Change { to: "healing", minutes: 10, undo_minutes: 5 },
    ],
    shortcuts: [Shortcut { from: "bare", to: "healing", minutes: 25 }],
  }
}

pub fn january(day: Int) -> Date { Date.of(2027, 1, day) else panic("January has 31 days") }

pub fn id(text: Str) -> SceneId { SceneId.parse(text) else panic("{text} isn't a scene's id") }

// Makes an hour's scene on a day in January, or an unscheduled one if `day` is 0. Tags are written
// as in "hair=long>cut face=bare".
pub fn scene_on(day: Int, name: Str, tags: Str = "", location: Str = "studio") -> Scene {
  var made = Scene { id: id(name), title: "Scene {name}", location, minutes: 60 }
  if day > 0 { made.day = january(day) }
  for word in tags.words() {
    (name_of_subject, some(states)) = word.cut('=') else panic("a tag has an =")
    (opens, closes) = states.cut('>')
    made.tags[name_of_subject] = Tag { opens, closes: closes else opens }
  }

  made
}
