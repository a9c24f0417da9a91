import ./fixtures { january, plan_of, plan_over, scene_on }
import ./units { CallTime, Minutes }

// Episode 1 has to be shot by the 13th.
fn first_episode(scenes: [Scene], filmed: Size = 0, today: Int = 11) -> Outlook {
  production = Production(plan_of(scenes[filmed..]), copy scenes[..filmed])
  Schedule(production, january(today)).outlooks[0]
}

fn risks(scenes: [Scene], filmed: Size = 0, today: Int = 11) -> List<Text> {
  first_episode(scenes, filmed, today).risks.map(((id, risk)) => "{id} {risk.name}")
}

test "an episode is ready once its last scene is shot, whatever other episodes need" {
  scenes = [scene_on(11, "1-1"), scene_on(11, "2-1"), scene_on(12, "1-2"), scene_on(0, "2-2")]
  expect not first_episode(scenes, filmed: each(0, 1, 2)).is_ready()
  expect first_episode(scenes, filmed: 3)
    == Outlook { scene_count: 2, filmed_count: 2, last_day: january(12), spare_days: 1, risks: [] }
  expect first_episode(scenes, filmed: 3).is_ready()
}

test "an episode with no scenes isn't ready, and is at risk" {
  expect not first_episode([]).is_ready() and first_episode([]).is_at_risk()
}

test "the last day that leaves time to edit is in time, and the next isn't" {
  expect not first_episode([scene_on(13, "1-1")], today: 13).is_at_risk()
  expect risks([scene_on(13, "1-1"), scene_on(14, "1-2"), scene_on(0, "1-3")])
    == ["1-2 late", "1-3 unscheduled"]
}

test "an episode that was shot too late is ready, but still at risk" {
  shot = first_episode([scene_on(14, "1-1")], filmed: 1)
  expect shot.is_ready() and shot.is_at_risk()
}

test "a scene whose day has gone by is a risk until it's marked as filmed" {
  expect risks([scene_on(11, "1-1"), scene_on(11, "1-2")], filmed: 1, today: 12) == ["1-2 overdue"]
}

test "another episode's haircut can put this one at risk" {
  expect risks([scene_on(11, "2-1", "hair=cut"), scene_on(12, "1-1", "hair=long")])
    == ["1-1 impossible"]
}

test "a scene that ends a minute after the day's limit is a risk" {
  expect risks([Scene { ..scene_on(11, "2-1"), minutes: 240 }, scene_on(11, "1-1")]).is_empty()
  expect risks([Scene { ..scene_on(11, "2-1"), minutes: 241 }, scene_on(11, "1-1")])
    == ["1-1 overtime"]
}

test "any dates can be compared" (airs: Date, today: Date, editing_days: Size) {
  var plan = plan_of([scene_on(11, "1-1")])
  (plan.episodes[0].airs, plan.episodes[0].editing_days) = (airs, editing_days)
  is_in_time = airs.day_number() - editing_days >= january(11).day_number()
  expect Schedule(Production(plan), today).outlooks[0].is_at_risk()
    == (not is_in_time or today.is_after(january(11)))
}

test "a scene is late or overdue by the date that the clock shows in its last minute" (
  call: CallTime,
  minutes: Minutes,
) {
  (day, today) = (each(12, 13, 14), each(12, 13, 14, 15))
  var plan = plan_of([Scene { ..scene_on(day, "1-1"), minutes }])
  plan.days[day - 11] = Day { date: january(day), call, limit: minutes_per_day }
  last_minute = january(day).start_of_day() + 1m * (call + max(minutes - 1, 0))
  shot_on = time.date(last_minute).day
  expected: List<Text> = if shot_on > 13 {
    ["late"]
  } else if shot_on < today {
    ["overdue"]
  } else {
    []
  }

  outlook = Schedule(Production(plan), january(today)).outlooks[0]
  expect outlook.risks.map(((_, risk)) => "{risk.name}") == expected
}

data DrawnDay { skips_a_date: Bool, call: CallTime, scenes: List<Minutes> }

test "a scene runs into the first call, on a later day with scenes, that a clock shows before its end" (
  drawn: List<DrawnDay>,
) {
  var days = List<Day>(), scenes = List<Scene>(), date = 10
  var ends = List<Moment>(), calls = List<(Day, Moment)>()
  for each in drawn.first_items(5) {
    date += if each.skips_a_date { 2 } else { 1 }
    day = Day { date: january(date), call: each.call, limit: minutes_per_day }
    days.push(day)
    var clock = day.date.start_of_day() + 1m * day.call
    if not each.scenes.is_empty() { calls.push((day, clock)) }
    for minutes in each.scenes.first_items(4) {
      scenes.push(Scene { ..scene_on(date, "1-{scenes.size + 1}"), minutes })
      clock += 1m * minutes
      ends.push(clock)
    }
  }

  worked_out = Schedule(Production(plan_over(days, scenes, airs: 31)), january(9))
  for at, entry in worked_out.entries {
    own = entry.scene.day else panic("each scene has a day")
    missed = calls.first_where(((day, call)) => day.date.is_after(own) and call < ends[at])
    expect entry.runs_into == missed?.0
    is_listed = worked_out.outlooks[0].risks.any(((id, _)) => id == entry.scene.id)
    expect is_listed == (missed is not none or entry.is_overtime)
  }
}
