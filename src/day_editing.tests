import extra/term_ui as ui
import ./driver {
  Driver, down, end, escape, home, on_approved_flashback_day_1, on_approved_flashback_day_2,
  on_nothing, on_sample, up,
}
import ./fixtures { ids, january, plan_over, scene_on }
import ./production { Production }
import ./units { CallTime, Minutes }

test "the first day is today, and each new one follows the last" {
  var user = on_nothing()
  expect user.fill("N", ["2027-01-11", "6:30", "480"]).contains("Mon 11 Jan, today")
  screen = user.press("N\r")
  expect screen.contains("Tue 12 Jan") and screen.count("06:30") == 2 and screen.count("0/480") == 2
}

test "a day takes its scenes to a new date, which can make them impossible" {
  var user = on_sample()
  expect user.fill("E", ["2027-01-20"]).contains("5 impossible")
  expect user.app.lane == 5 and user.lane() == "1-1 1-3 2-1 1-4"
  expect user.fill("E", ["2027-01-12"]).contains("2027-01-12 is already a filming day.")
}

test "removing a day unschedules its scenes" {
  var user = on_sample()
  _ = user.press("Xh")
  expect user.lane() == "1-1 1-3 2-1 1-4 3-5" and user.lengths().size == 4
  expect user.press("X").contains("This lane isn't a filming day.")
}

test "a day with a filmed scene keeps its date" {
  var user = on_approved_flashback_day_2()
  expect user.press("fyX").contains("1-1, which is filmed, needs 2027-01-11")
  expect user.fill("E", ["2027-01-10"]).contains("1-1, which is filmed")
}

test "a scene can be sent straight to any day" {
  var user = on_sample()
  expect user.press("m" + down.repeat(4)).contains("Fri 15 Jan  190/600 min")
  _ = user.press("\r")
  expect user.lane() == "3-4 1-1"
  _ = user.press("m" + up + escape)
  expect user.lane() == "3-4 1-1"
}

// Lists each day with its scenes, as in "Mon 11 Jan: 2-4 2-5".
fn Driver.days(self) -> List<Text> {
  @app.production.plan.days.map(day => {
    scenes = @app.schedule.order.filter(scene => scene.day == day.date)
    "{wording.short_date(day.date)}: {ids(scenes)}"
  })
}

test "P slides a day and those after it along, and one u takes that back" {
  var user = on_approved_flashback_day_1()
  before = user.app.production.plan
  screen = user.press("llP")
  expect screen.contains("5 scenes moved, as far as Thu 14 Jan.") and screen.contains("Draft")
  expect user.days()[2..]
    == ["Mon 11 Jan: ", "Tue 12 Jan: 2-4 2-5 3-1", "Wed 13 Jan: 3-3", "Thu 14 Jan: 3-4"]
  expect user.lengths() == [555, 550, 0, 440, 145, 190] and user.selected() == "2-4"
  expect ids(user.app.schedule.order.filter(scene => scene.day is none)) == "3-5"
  expect user.outlook(1) == "On track, 1 day spare" and user.outlook(2) == "On track, 0 days spare"
  expect user.outlook(3) == "At risk: 2 scenes"
  expect user.press("u").contains("Draft") and user.app.production.plan == before
}

test "a night shoot that slides is still one" {
  var user = on_approved_flashback_day_1()
  _ = user.fill("llE", ["2027-01-11", "18:00", "480"])
  _ = user.press("hP")
  expect user.days()[2..4] == ["Mon 11 Jan: 1-2 2-2 2-3 1-5", "Tue 12 Jan: 2-4 2-5 3-1"]
  expect user.app.production.plan.days.map(day => "{wording.clock(day.call)} {day.limit}")
    == ["08:00 600", "08:00 600", "08:00 600", "18:00 480", "08:00 600", "08:00 600"]
}

test "the slide stops at a spare day" {
  var user = on_approved_flashback_day_1()
  expect user.press("lllL" + home + "lP").contains("12 scenes moved, as far as Tue 12 Jan.")
  expect user.lengths() == [0, 555, 550, 440, 385] and user.days()[4] == "Wed 13 Jan: 3-4 3-3"
  expect user.outlook(each(1, 2)) == "On track, 0 days spare"
}

test "days off stay free" {
  var user = on_approved_flashback_day_1()
  _ = user.fill(end + "E", ["2027-01-15"])
  expect user.outlook(3) == "At risk: 2 scenes"
  _ = user.press("hP")
  expect user.days()[3..] == ["Tue 12 Jan: ", "Fri 15 Jan: 3-3", "Sat 16 Jan: 3-4"]
  expect user.outlook(3) == "At risk: 3 scenes"
}

test "a second P postpones the same scenes again, and is undone by itself" {
  var user = on_approved_flashback_day_1()
  expect user.press(end + "PP").contains("1 scene moved, as far as Fri 15 Jan.")
  expect user.days()[4..] == ["Wed 13 Jan: ", "Thu 14 Jan: ", "Fri 15 Jan: 3-4"]
  _ = user.press("u")
  expect user.days()[4..] == ["Wed 13 Jan: ", "Thu 14 Jan: 3-4"] and user.selected() == "3-4"
}

test "P says why it can't postpone Unscheduled, an empty day or one that's all filmed" {
  var user = on_approved_flashback_day_1()
  (keys, reason) = each(
    (home, "This lane isn't a filming day."),
    ("N\ra", "This day has no scenes to postpone."),
    ("fy".repeat(5) + "h", "This day's scenes are all filmed, so they stay fixed."),
  )
  _ = user.press(keys)
  before = user.app.production
  screen = user.press("P")
  expect screen.contains(reason) and screen.contains("✓ Approved") and user.app.production == before
}

test "if the rain comes halfway through a day, what's filmed stays and the rest moves" {
  var user = on_approved_flashback_day_1()
  expect user.press("fyfykkP").contains("12 scenes moved, as far as Thu 14 Jan.")
  expect user.days()[..3]
    == ["Sat 9 Jan: 1-1 1-3", "Sun 10 Jan: 2-1 1-4 3-2", "Mon 11 Jan: 1-2 2-2 2-3 1-5"]
  expect user.selected() == "2-1" and user.postponed().is_empty()
}

// Lists the days whose lanes say "postponed", by their dates in January.
fn Driver.postponed(self) -> List<Int> {
  var wide = Driver { app: @app, session: ui.Session.new((30 * @app.lane_count(), 24)) }
  lanes = wide.press("").lines()[5].split_text("│").list()
  var dates = List<Int>()
  for at, day in @app.production.plan.days {
    if lanes[at + 1].trim() == "postponed" { dates.push(day.date.day) }
  }

  dates
}

test "rain on two days leaves both empty, whichever is postponed first" {
  var user = on_approved_flashback_day_1()
  is_monday_first = each(true, false)
  screen = user.press(if is_monday_first { "llPhhP" } else { "lPP" })
  expect screen.contains("9 scenes moved, as far as Fri 15 Jan.")
  expect user.days()[3..] == [
    "Tue 12 Jan: 1-2 2-2 2-3 1-5",
    "Wed 13 Jan: 2-4 2-5 3-1",
    "Thu 14 Jan: 3-3",
    "Fri 15 Jan: 3-4",
  ]
  expect user.lengths() == [555, 0, 0, 550, 440, 145, 190] and user.postponed() == [10, 11]
  if is_monday_first {
    _ = user.press("u")
    expect user.lengths() == [555, 550, 0, 440, 145, 190] and user.postponed() == [11]
  }
}

test "a postponed day that has had a scene put on it is a spare day" {
  var user = on_approved_flashback_day_1()
  _ = user.press("llPhhjjj")
  expect user.selected() == "1-5" and user.postponed() == [11]
  _ = user.press("LH")
  expect user.postponed().is_empty()
  expect user.press("P").contains("4 scenes moved, as far as Mon 11 Jan.")
  expect user.lengths() == [555, 0, 550, 440, 145, 190]
}

test "any scene or a new date makes a postponed day ordinary, new hours don't, and u restores it" {
  var user = on_approved_flashback_day_1()
  _ = user.press("llPh")
  (keys, is_still_postponed) = each(
    ("nDawn\t\tRooftop\r", false),
    ("lH", false),
    (home + "m" + down.repeat(3) + "\r", false),
    ("E\x152027-01-20\r", false),
    ("E\t\x1518:00\r", true),
  )
  expect user.press(keys).contains("Draft") and user.app.history.size == 5
  expect user.app.production.plan.days.any(day => day.is_postponed) == is_still_postponed
  _ = user.press("u")
  expect user.postponed() == [11]
}

test "a day that's added after a postponed one is a spare day" {
  var user = on_approved_flashback_day_1()
  screen = user.press(end + "PXN\r")
  expect user.postponed() == [13] and screen.contains("no scenes")
  expect user.press("hhP").contains("1 scene moved, as far as Thu 14 Jan.")
  expect user.lengths() == [555, 550, 440, 0, 0, 145]
}

// A day of a plain model of the board. Its date is a day of January.
data Lane {
  date: Int,
  call: CallTime,
  limit: Minutes,
  filmed: List<Text>,
  waiting: List<Text>,
  is_postponed: Bool = false,
}

// Carries each day's scenes on to the next that isn't postponed, and returns how many moved and the
// last lane's index.
fn slide(edit lanes: List<Lane>, from: Size) -> (Int, Size) {
  var carried = copy lanes[from], at = from, count = 0
  lanes[from].waiting = []
  lanes[from].is_postponed = carried.filmed.is_empty()
  while not carried.waiting.is_empty() {
    count += carried.waiting.size
    at += 1
    while lanes.get(at)?.is_postponed == true { at += 1 }
    if at == lanes.size {
      lanes.push(Lane { date: lanes[at - 1].date + 1, call: 0, limit: 0, filmed: [], waiting: [] })
    }

    arriving = Lane { ..carried, date: lanes[at].date, filmed: lanes[at].filmed }
    carried = replace(edit lanes[at], arriving)
  }

  (count, at)
}

// It also has a scene that's unscheduled.
fn production_of(lanes: [Lane]) -> Production {
  days = lanes.map(lane => Day {
    date: january(lane.date),
    call: lane.call,
    limit: lane.limit,
    is_postponed: lane.is_postponed,
  })

  filmed = lanes.flat_map(lane => lane.filmed.map(name => scene_on(lane.date, name)))
  waiting = lanes.flat_map(lane => lane.waiting.map(name => scene_on(lane.date, name)))
  Production(plan_over(days, waiting + [scene_on(0, "1-1")]), filmed)
}

data DrawnDay { days_off: u8, call: CallTime, limit: Minutes, scenes: u8, was_rained_off: Bool }

// Each day's scenes are out of story order, and the first `filmed` of all the scenes are filmed.
fn lanes_of(drawn: [DrawnDay], filmed: Int) -> List<Lane> {
  var lanes = List<Lane>(), date = 0, count = 0
  for day in drawn {
    date += 1 + day.days_off % 3
    var lane = Lane { date, call: day.call, limit: day.limit, filmed: [], waiting: [] }
    for _ in 0..day.scenes % 4 {
      count += 1
      name = "1-{100 - count}"
      if count <= filmed { lane.filmed.push(name) } else { lane.waiting.push(name) }
    }

    lane.is_postponed = day.was_rained_off and lane.filmed.is_empty() and lane.waiting.is_empty()
    lanes.push(lane)
  }

  lanes
}

test "P does what a plain model does, keeps the order, and each is taken back by one u" (
  drawn: List<DrawnDay>,
  filmed: u8,
  presses: List<u8>,
) {
  set_time_limit(120s)
  var lanes = lanes_of(drawn.first_items(7), filmed % 6)
  var user = Driver(production_of(lanes)), earlier = List<Frozen<Production>>()
  order = ids(user.app.schedule.order)
  for press in presses.first_items(8) {
    before = user.app.production
    lane = press % (lanes.size + 1)
    screen = user.press(home + "l".repeat(lane) + "P")
    if lane > 0 and lanes[lane - 1].waiting.first() is some(first) {
      expect user.selected() == first
      (count, stop) = slide(edit lanes, lane - 1)
      scenes = count.with_noun("scene", "scenes")
      expect user.row_with(" moved").starts_with("{scenes} moved")
      expect screen.contains("as far as {wording.short_date(january(lanes[stop].date))}.")
      earlier.push(before)
    } else {
      expect user.app.notice?.is_refusal == true
    }

    expect user.app.production.value == production_of(lanes)
    expect ids(user.app.schedule.order) == order
  }

  for production in earlier.reversed() {
    expect user.press("u").contains("Undone.") and user.app.production == production
  }

  expect user.press("u").contains("nothing to undo")
}
