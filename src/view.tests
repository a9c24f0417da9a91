import ./driver {
  Driver, down, escape, on_approved_flashback_day_2, on_nothing, on_sample, right, up,
}
import ./fixtures { january, plan_of, scene_on }
import ./production { Production }
import ./scene { Scene, Tag }
import ./schedule { Schedule }
import ./storage
import ./subject { Change, Shortcut, Subject }
import ./units { Name }

test "a screen of any size can be drawn" (columns: u8, rows: u8) {
  var user = on_sample((Int(columns), Int(rows)))
  _ = user.press("ljj")
  for keys in ["t", "m", "e", "s", "?", "2", "3", "4", "5"] {
    _ = user.press(escape)
    _ = user.press(keys)
  }
}

test "a new user is led from nothing to an approved order" {
  var user = on_nothing()
  expect user.press("").contains("press 2 and add an episode")
  expect user.press("2n\r1").contains("Press 3")
  expect user.press("3Nhair\t\tlong\rncut\t40\tnever\r1").contains("Press N")
  expect user.press("N\r").contains("Press n")
  expect user.press("nScissors\t\tRoof\rtll\r").contains("100/720 min")
  expect user.press("afy").contains("ready: 1")
}

test "? lists the keys" {
  var user = on_sample()
  expect user.press("?").contains("move the scene to any day")
  expect user.row_with("postpone").contains(" P postpone the day")
  expect not user.press(escape).contains("move the scene to any day")
}

test "a form lists the usual keys, even if it has only one field" {
  var user = on_sample()
  expect user.press(each("e", "4e")).contains("↑↓ field  Ctrl-U clear  Enter save  Esc cancel")
}

test "the help and an empty board name the keys for breakdowns" {
  var user = on_nothing()
  expect user.press("")
    .contains("Press i to bring in a breakdown from a spreadsheet, or o to write")
  expect user.press("2n\r1").contains("Press i to bring in")
  _ = user.press("?")
  expect user.row_with("bring in").contains(" i bring in a breakdown")
  expect user.row_with("write every").contains(" o write every scene to a new breakdown")
}

// Single keys, and runs of them that get through a dialog, which random keys seldom would.
const gestures: List<Text> = [
  "h",
  "j",
  "k",
  "l",
  "H",
  "J",
  "K",
  "L",
  "a",
  "u",
  "x",
  "X",
  "P",
  "!",
  "e",
  "E",
  "n",
  "N",
  "c",
  "s",
  "t",
  "1",
  "2",
  "3",
  "4",
  "5",
  "\r",
  "\t",
  escape,
  down,
  right,
  "afy",
  "afyfyfy",
  "tl\r",
  "t>\r",
  "th\r",
  "t{down}>\r",
  "t{down}{down}h\r",
  "m\r",
  "m{down}{down}\r",
  "nA\r",
  "N\r",
  "E\x7f9\r",
  "e2\r",
  "nwig\t5\tnever\r",
  "e\t\t\x15never\r",
  "e\t\t\x155\r",
  "c\t\t5\r",
  "Nhat\t\ton\r",
]

fn expect_rules_kept(before: Driver, after: Driver) {
  production = after.app.production
  was_filmed = before.app.production.filmed
  expect production.filmed.first_items(was_filmed.size) == was_filmed
  for scene in production.filmed[was_filmed.size..] {
    expect scene.day is some(day) and not day.is_after(after.app.today)
  }

  expect after.app.schedule == Frozen.of(Schedule(production, after.app.today))
  expect production == before.app.production or after.app.revision > before.app.revision

  // The crew is never sent to do a reset that can't be done.
  if production.is_approved {
    for day in after.app.schedule.days {
      expect day.timetable.slots.all(slot => slot.resets.all(reset => reset.minutes is not none))
    }
  }
}

// The sample's days in January, and the one after.
type SampleDay = Int where 11 <= it <= 16

test "no keys break a rule, or make a production that won't open again" (
  choices: List<u8>,
  start: u8,
  today: SampleDay,
) {
  set_time_limit(120s)
  var user = match start % 4 {
    0 => on_nothing()
    1 => on_sample()
    else => on_approved_flashback_day_2()
  }

  user.app.set_today(january(today))
  for choice in choices.first_items(60) {
    before = copy user
    _ = user.press(gestures[choice % gestures.size])
    expect_rules_kept(before, user)
  }

  expect Frozen.of(storage.decode(storage.encode(user.app.production)).production)
    == user.app.production
}

// Returns what's known of each scene apart from where it is, in story order.
fn Driver.script(self) -> List<Scene> {
  @app.production.order().map(scene => Scene { ..scene, day: none }).sorted_by(scene => scene.id)
}

const rearrangements: List<Text> = [
  "j",
  "k",
  "h",
  "l",
  "H",
  "J",
  "K",
  "L",
  "m\r",
  "m{down}{down}\r",
  "m{up}\r",
  "X",
  "P",
  "N\r",
  "E\x7f9\r",
  "u",
  "afy",
]

test "no way of rearranging the board loses, doubles or alters a scene" (
  choices: List<u8>,
  today: SampleDay,
) {
  set_time_limit(120s)
  var user = on_approved_flashback_day_2()
  user.app.set_today(january(today))
  script = user.script()
  for choice in choices.first_items(40) {
    _ = user.press(rearrangements[choice % rearrangements.size])
    _ = user.press(escape)  // A form stays open if it's refused.
    expect user.script() == script
  }
}

// Has this name wherever a name can be, and a second scene whose location has it in capitals.
fn named_throughout(name: Name) -> Production {
  changed = "then {name}"
  var plan = plan_of([
    Scene { ..scene_on(11, "1-1", location: name), title: name },
    scene_on(11, "1-2", location: name.upper_ascii()),
  ])
  plan.subjects = [
    Subject {
      name,
      kind: :set,
      first_state: name,
      changes: [Change { to: changed, minutes: 5, undo_minutes: 5 }],
      shortcuts: [Shortcut { from: name, to: changed, minutes: 1 }],
    },
  ]
  plan.scenes[0].tags[name] = Tag { opens: name, closes: changed }
  Production(plan)
}

test "a form that's saved as it was opened changes nothing, whatever the names" (drawn: Name) {
  var user = Driver(named_throughout(each(drawn, "Cafe\u{301} ", " roof")))
  before = user.app.production
  for keys in ["e", "t", "je", "E", "2e", "3e", down + "e", down + "e", down + "e", "4e"] {
    _ = user.press(keys)
    expect user.app.dialog is not none
    _ = user.press("\r")
    expect user.app.dialog is none and user.app.production == before
  }
}
