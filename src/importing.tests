import ./breakdown
import ./driver { Driver, down, end, escape, home, on_approved_flashback_day_1 }
import ./fixtures { january }
import ./production { Production }
import ./scene { SceneId, Tag }
import ./units { Minutes }

// Returns the dialog's rows, without its borders or any that are blank.
fn Driver.dialog_rows(edit self) -> List<Text> {
  @press("").lines().filter_map(line => {
    inside = try line.trim().strip_prefix("│")
    row = inside.trim_suffix("│").trim()
    if row.is_empty() or row.starts_with("─") { none } else { "{row}" }
  })
}

const revised_episode = """
  Episode,Scene,Title,Location,Minutes,Min-jun's face
  1,1,Opening up,Café,90,
  1,2,Late for the bus,Bukchon,80,unhurt
  1,3,The wrong order,Café,150,bruised
  1,3a,"Wait, come back",café,40,Unhurt > bruised
  1,5,Ramyeon at two,Rooftop,100,unhurt
  """

test "a revised episode is previewed, applied as one change, and undone by one u" {
  var user = on_approved_flashback_day_1()
  _ = user.press("jjjj")
  before = user.app.production
  _ = user.bring_in(revised_episode)
  expect user.dialog_rows() == [
    "1 to add, 1 to cut, 1 to change, 0 filmed scenes differ",
    "0 newly impossible, 1 day and 1 episode affected",
    "Scenes that are missing from the file's episodes are cut.",
    "Add 1-3A Wait, come back · Café · 40 min",
    "Min-jun's face: unhurt > bruised",
    "Cut 1-4 One umbrella · Han River · 110 min · Sat 9 Jan",
    "Change 1-3 The wrong order",
    "Minutes: 120 → 150",
    `Min-jun's face: "unhurt" → "bruised"`,
    "Sat 9 Jan: 555 → 540 min",
    "Episode 1: On track, 1 day spare → At risk: 1 scene",
    "y apply  n cancel  c keep missing  ↑↓ scroll",
  ]
  expect user.app.production == before

  expect user.press("y").contains("Draft") and user.selected() == "3-2"
  expect user.lane() == "1-1 1-3 2-1 3-2" and user.lengths() == [540, 550, 440, 145, 190]
  expect user.press("kk")
    .contains("Ji-woo's hair: long · Min-jun's face: bruised · Café window: whole")
  expect user.press(home).contains("1-3A Wait, come back · Café") and user.lane() == "3-5 1-3A"
  expect user.press("u").contains("Draft") and user.app.production.plan == before.plan
}

test "c switches between cutting the missing scenes and keeping them" {
  var user = on_approved_flashback_day_1()
  cutting = user.bring_in(revised_episode)
  keeping = user.press("c")
  expect keeping.contains("1 to add, 0 to cut, 1 to change") and not keeping.contains("1-4")
  expect user.dialog_rows().last_items(4) == [
    "Sat 9 Jan: 555 → 650 min, 50 over its limit",
    "Episode 1: On track, 1 day spare → At risk: 1 scene",
    "Episode 3: At risk: 1 scene → At risk: 2 scenes",
    "y apply  n cancel  c cut missing  ↑↓ scroll",
  ]
  expect user.press("c") == cutting

  _ = user.press("cy")
  expect user.lane() == "1-1 1-3 2-1 1-4 3-2" and user.lengths()[0] == 650
  expect user.outlook(1) == "At risk: 1 scene" and user.outlook(3) == "At risk: 2 scenes"
}

test "n or Esc changes nothing, and the board's keys do nothing in a preview" {
  var user = on_approved_flashback_day_1()
  before = user.app.production
  _ = user.bring_in(revised_episode)
  expect user.press(each("", "c") + "xuLo2" + each("n", escape)).contains("✓ Approved")
  expect user.app.production == before and user.app.dialog is none and user.app.request is none
}

test "a scene that becomes impossible is applied, and holds up approval" {
  var user = on_approved_flashback_day_1()
  _ = user.bring_in(
    "Episode,Scene,Title,Location,Minutes,Ji-woo's hair\n3,4,Last train,Han River,150,long"
  )
  _ = user.press("c")
  expect user.dialog_rows()[3..9] == [
    "Change 3-4 Last train",
    `Ji-woo's hair: "fringe cut" → "long"`,
    "✗ 3-4 Last train becomes impossible",
    "3-4 needs Ji-woo's hair long, but it's fringe cut for good in 2-4",
    "Wed 13 Jan: 190 → 180 min",
    "Episode 3: At risk: 1 scene → At risk: 2 scenes",
  ]
  expect user.press("ya").contains("Can't approve: 3-4 needs")
}

test "a filmed scene stays as it is, and I'm told that its row differs" {
  var user = on_approved_flashback_day_1()
  expect user.press("fy").contains("✓ 1-1")
  before = user.app.production
  told: List<Text> = [
    "1-1 Opening up is filmed, and may need a reshoot",
    "Minutes: stays 90, though the file has 120",
  ]
  _ = user.bring_in("Episode,Scene,Title,Location,Minutes\n1,1,Opening up,Café,120")
  rows = user.dialog_rows()
  expect rows[3..7].map(row => row.first_bytes(7)) == ["Cut 1-2", "Cut 1-3", "Cut 1-4", "Cut 1-5"]
  expect rows[7..12]
    == told + [
      "Sat 9 Jan: 555 → 325 min",
      "Sun 10 Jan: 550 → 270 min",
      "Episode 1: On track, 1 day spare → Ready",
    ]

  var cutting = copy user
  expect cutting.press("y").contains("ready: 1") and cutting.app.production.filmed == before.filmed

  expect user.press("c").contains("Nothing would change.") and user.dialog_rows()[4..6] == told
  expect user.press(each("y", "n", escape)).contains("✓ Approved") and user.app.production == before
}

test "a filmed scene that has no row isn't listed or counted while the missing scenes are kept" {
  var user = on_approved_flashback_day_1()
  expect user.press("fy").contains("✓ 1-1")
  cutting = user.bring_in("Episode,Scene,Title,Location,Minutes\n1,2,Late for the bus,Bukchon,85")
  expect cutting.contains("1 filmed scene differs")
  expect cutting.contains("1-1 Opening up is filmed and stays, though the file has no row for it")

  _ = user.press("c")
  rows = user.dialog_rows()
  expect rows[0] == "0 to add, 0 to cut, 1 to change, 0 filmed scenes differ"
  expect rows.has("Change 1-2 Late for the bus") and rows.all(row => not row.contains("1-1"))
  expect user.press("c") == cutting
}

test "a file with mistakes is refused, and they're all listed" {
  var user = on_approved_flashback_day_1()
  before = user.app.production
  rows = List.filled_by(40, at => "1,{at + 6},Dawn,Rooftop,1441\n")
  screen =
    user.bring_in("Episode,Scene,Title,Location,Minutes\n1,99,Noon,Rooftop,30\n{rows.join("")}")
  expect screen.contains("It has 40 mistakes") and screen.contains("Row 3, column E: Minutes")
  expect user.press(end).contains("Row 42, column E: Minutes has to be from 0 to 1440.")
  expect user.press("y" + escape).contains("✓ Approved") and user.app.production == before
}

test "the path's form has keys of its own, and q closes the mistakes but not a preview" {
  var user = on_approved_flashback_day_1()
  expect user.press("i").contains("│ Ctrl-U clear  Enter preview  Esc cancel")
  _ = user.press(escape)

  file = "Episode,Scene,Title,Location,Minutes\n1,1,Opening up,Café,long"
  expect user.bring_in(file).contains("It has 1 mistake,")
  _ = user.press("q")
  expect user.app.dialog is none

  shown = user.bring_in(file.replace("long", "95"))
  expect user.press("q") == shown and user.press("n").contains("✓ Approved")
}

test "what o writes changes nothing, even with a subject called Title and a > in a state" {
  var user = on_approved_flashback_day_1()
  if each(false, true) {
    _ = user.fill("3" + down.repeat(9) + "e", ["Title"])
    _ = user.fill(down.repeat(3) + "e", ["boarded, 2 > 1"])
    expect user.app.production.plan.subjects[2].name == "Title"
    expect user.app.production.plan.subjects[2].state(2) == "boarded, 2 > 1"
    _ = user.press("1a")
  }

  var before = copy user
  expect user.bring_in(breakdown.text(user.app.production)).contains("Nothing would change.")
  expect user.press("y").contains("✓ Approved") and user.app.revision == before.app.revision

  // The undo history is as it was.
  expect user.press("u") == before.press("u") and user.app.production == before.app.production
}

test "all of a long preview can be read at 80 by 24, even a scene that fills the screen" {
  var user = on_approved_flashback_day_1()
  words = List.filled_by(400, at => "장면{at}.")
  rows = List.filled_by(30, at => "1,{at + 6},Extra{at}.,Café,5\n")
  var seen = user.bring_in(
    "Episode,Scene,Title,Location,Minutes\n1,1,{words.join(" ")},Café,90\n{rows.join("")}"
  )
  for _ in 0..90 { seen.add(user.press(down)) }
  expect words.all(word => seen.contains(word.trim_prefix("장면")))
  expect seen.contains("Extra29.") and user.press("").contains("Episode 1: ")
  expect user.dialog_rows()[0].starts_with("30 to add, 4 to cut, 1 to change")
}

test "a preview's outlooks follow the date" {
  var user = on_approved_flashback_day_1()
  expect user.bring_in(revised_episode).contains("Episode 1: On track")
  user.app.set_today(january(10))
  expect user.dialog_rows().all(row => not row.starts_with("Episode 1"))
}

// A row for one of the sample's scenes, or for one of the three after them in an episode.
data DrawnRow { episode: u8, number: u8, minutes: Minutes?, hair: (u8, u8)? }

const hair = "Ji-woo's hair"

// Returns the scene that a row stands for, as it should be on the board.
fn DrawnRow.scene(self, production: Production) -> Scene {
  id = SceneId { episode: 1 + @episode % 3, number: 1 + @number % 8 }
  var scene = production.order().first_where(each => each.id == id)
    else Scene { id, title: "New", location: "Café", minutes: 30 }
  if @minutes is some(minutes) { scene.minutes = minutes }
  if @hair is some((opens, closes)) {
    states = production.plan.subjects[0].states()
    if opens % 4 == 3 {
      scene.tags.retain((name, _) => name != hair)
    } else {
      scene.tags[hair] = Tag { opens: states[opens % 4], closes: states[closes % 3] }
    }
  }

  scene
}

fn file_of(rows: [Scene]) -> Text {
  var file = "Episode,Scene,Title,Location,Minutes,{hair}\n"
  for row in rows {
    cell = row.tags.get(hair).map(tag => "{tag.opens}>{tag.closes}") else ""
    file.add(
      "{row.id.episode},{row.id.number},\"{row.title}\",{row.location},{row.minutes},{cell}\n"
    )
  }

  file
}

fn Driver.is_impossible(self, id: SceneId) -> Bool {
  @app.schedule.entries.any(entry => entry.scene.id == id and entry.is_impossible)
}

test "y does what the rows say, and the preview said all of that and no more" (
  drawn: List<DrawnRow>,
  filmed: u8,
  keeps: Bool,
) {
  set_time_limit(120s)
  var user = on_approved_flashback_day_1()
  _ = user.press("fy".repeat(filmed % 6))
  user.session = ui.Session.new((100, 200))
  before = copy user
  production = before.app.production
  var rows = List<Scene>()
  for row in drawn.map(each => each.scene(production)) {
    if rows.all(each => each.id != row.id) { rows.push(row) }
  }

  _ = user.bring_in(file_of(rows))
  shown = user.press(if keeps { "c" } else { "" })
  _ = user.press("y")

  var expected = List<Scene>()
  for at, scene in production.order() {
    row = rows.first_where(each => each.id == scene.id)
    is_missing = row is none and rows.any(each => each.id.episode == scene.id.episode)
    differs = row is some(given) and given != scene
    is_filmed = at < production.filmed.size
    is_cut = is_missing and not keeps and not is_filmed
    expect shown.contains("{scene.id} {scene.title} is filmed")
      == (is_filmed and ((is_missing and not keeps) or differs))
    expect shown.contains("Change {scene.id} ") == (differs and not is_filmed)
    expect shown.contains("Cut {scene.id} ") == is_cut
    if not is_cut {
      expected.push(if is_filmed { scene } else { row else scene })
    }
  }

  for row in rows {
    is_new = production.order().all(scene => scene.id != row.id)
    expect shown.contains("Add {row.id} ") == is_new
    if is_new { expected.push(row) }
  }

  expect user.app.production.order() == expected and user.app.production.filmed == production.filmed
  is_same = expected == production.order()
  expect user.app.production.is_approved == is_same
    and shown.contains("Nothing would change") == is_same
  for scene in expected {
    expect shown.contains("✗ {scene.id} ") == user.is_impossible(scene.id)
  }

  for at, day in production.plan.days {
    (was, now) = (before.lengths()[at], user.lengths()[at])
    expect shown.contains("{day.date.day} Jan: {was} → {now} min") == (was != now)
  }

  for episode in 1..=3 {
    (was, now) = (before.outlook(episode), user.outlook(episode))
    expect shown.contains("Episode {episode}: {was} → {now}") == (was != now)
  }

  if not is_same {
    _ = user.press("u")
    expect user.app.production.plan == production.plan
  }
}
