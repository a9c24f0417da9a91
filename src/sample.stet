// A small drama to try the program on. Its order starts out with a flashback after the haircut.
import time { Date }
import ./plan { Day, Episode, Plan, Route }
import ./scene { Scene, SceneId, Tag }
import ./subject { Change, Shortcut, Subject }
import ./units { Minutes, Name }

// The day counts from 1, and 0 is unscheduled. There's a tag, or "", for each subject.
data Row { day: Int, id: Str, title: Name, location: Name, minutes: Minutes, tags: [Str; 3] }

fn subjects() -> List<Subject> {
  [
    Subject {
      name: "Ji-woo's hair",
      kind: :hair,
      first_state: "long",
      changes: [
        Change { to: "fringe cut", minutes: 40, undo_minutes: none },
        Change { to: "pinned up", minutes: 25, undo_minutes: 10 },
      ],
    },
    Subject {
      name: "Min-jun's face",
      kind: :makeup,
      first_state: "unhurt",
      changes: [
        Change { to: "bruised", minutes: 45, undo_minutes: 20 },
        Change { to: "healing", minutes: 15, undo_minutes: 15 },
      ],
      shortcuts: [Shortcut { from: "unhurt", to: "healing", minutes: 30 }],
    },
    Subject {
      name: "Café window",
      kind: :set,
      first_state: "whole",
      changes: [
        Change { to: "smashed", minutes: 30, undo_minutes: none },
        Change { to: "boarded", minutes: 50, undo_minutes: 35 },
      ],
    },
  ]
}

fn row(
  day: Int,
  id: Str,
  take title: Name,
  take location: Name,
  minutes: Minutes,
  tags: [Str; 3],
) -> Row {
  Row { day, id, title, location, minutes, tags }
}

fn rows() -> List<Row> {
  [
    row(1, "1-1", "Opening up", "Café", 90, ["long", "", "whole"]),
    row(1, "1-3", "The wrong order", "Café", 120, ["long", "unhurt", "whole"]),
    row(1, "2-1", "An offer to sell", "Café", 100, ["long", "", "whole"]),
    row(1, "1-4", "One umbrella", "Han River", 110, ["long", "unhurt", ""]),
    row(2, "1-2", "Late for the bus", "Bukchon", 80, ["", "unhurt", ""]),
    row(2, "2-2", "The collectors", "Café", 180, ["long", "unhurt>bruised", "whole>smashed"]),
    row(2, "2-3", "Sweeping up", "Café", 90, ["long", "bruised", "smashed"]),
    row(2, "1-5", "Ramyeon at two", "Rooftop", 100, ["long", "unhurt", ""]),
    row(3, "2-4", "Kitchen scissors", "Rooftop", 120, ["long>fringe cut", "", ""]),
    row(3, "2-5", "He notices", "Rooftop", 90, ["fringe cut", "bruised", ""]),
    row(3, "3-1", "Closed for repairs", "Café", 100, ["fringe cut", "healing", "boarded"]),
    row(4, "3-2", "First snow, recalled", "Han River", 90, ["long", "unhurt", ""]),
    row(4, "3-3", "The interview", "Bukchon", 120, ["pinned up", "", ""]),
    row(5, "3-4", "Last train", "Han River", 150, ["fringe cut", "healing", ""]),
    row(0, "3-5", "A light inside", "Café", 80, ["pinned up", "healing", "boarded"]),
  ]
}

// Filming starts today.
pub fn drama(today: Date) -> Plan {
  cast = subjects()
  Plan {
    subjects: cast,
    episodes: [
      Episode { number: 1, airs: later(today, 5), editing_days: 3 },
      Episode { number: 2, airs: later(today, 6), editing_days: 3 },
      Episode { number: 3, airs: later(today, 7), editing_days: 3 },
    ],
    days: List.filled_by(5, at => Day { date: later(today, at), call: 8 * 60, limit: 10 * 60 }),
    routes: [
      Route { from: "Café", to: "Rooftop", minutes: 20 },
      Route { from: "Café", to: "Han River", minutes: 45 },
    ],
    scenes: rows().map(each => each.to_scene(cast, today)),
  }
}

fn later(today: Date, days: Int) -> Date {
  today.plus_days(days) else panic("today is well before the year 9999")
}

fn Row.to_scene(self, cast: [Subject], today: Date) -> Scene {
  var tags = Map<Text, Tag>()
  for at, states in @tags {
    (opens, closes) = states.cut('>')
    if not opens.is_empty() {
      tags[cast[at].name] = Tag { opens, closes: closes else opens }
    }
  }

  Scene {
    id: SceneId.read(@id) else panic("the sample's ids are well formed"),
    title: @title,
    location: @location,
    minutes: @minutes,
    tags,
    day: if @day == 0 { none } else { later(today, @day - 1) },
  }
}
