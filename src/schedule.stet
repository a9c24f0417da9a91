// Everything that follows from a production. It's worked out afresh after each change.
import time { Date, days_between }
import ./broadcast { Entry, Outlook, is_harmful, is_outlook }
import ./continuity { Clash, is_impossible }
import ./plan { Day, Episode, Plan }
import ./production { Production }
import ./scene { Scene }
import ./timetable { Timetable, end_time, is_timetable }
import ./units { minutes_per_day }

pub data ShootingDay { day: Day, timetable: Timetable }

pub data Schedule {
  // These two have every scene, in shooting order.
  order: List<Scene>,
  entries: List<Entry>,
  clashes: List<Clash>,
  // These two follow the plan's days and its episodes.
  days: List<ShootingDay>,
  outlooks: List<Outlook>,
}

// The scene at this place in the order ends after its day's limit.
spec fn is_past_limit(plan: Plan, order: [Scene], at: Int) -> Bool {
  0 <= at < order.size and any day in plan.days {
    order[at].day == day.date and end_time(plan, order, at, day.date) > day.limit
  }
}

// The time that the sheet gives for the end of the scene at this place in the order, in minutes
// after its day's date begins.
spec fn wrap_time(plan: Plan, order: [Scene], at: Int) -> Int {
  scene = order.get(at) else return 0
  day = plan.days.first_where(each => scene.day == each.date) else return 0
  day.call + end_time(plan, order, at, day.date)
}

// One of the episode's scenes is still being shot when its first day of editing begins.
spec fn runs_into_editing(plan: Plan, order: [Scene], episode: Episode) -> Bool {
  any at, scene in order {
    scene.id.episode == episode.number
      and scene.day is some(date)
      and date.day_number() * minutes_per_day + wrap_time(plan, order, at)
        > (episode.airs.day_number() - episode.editing_days + 1) * minutes_per_day
  }
}

// The scene at this place in the order ends after the call of this day, which is later than its
// own and has scenes.
spec fn runs_into_call(plan: Plan, order: [Scene], at: Int, later: Day) -> Bool {
  order.get(at)?.day is some(date)
    and date.day_number() < later.date.day_number()
    and order.any(scene => scene.day == later.date)
    and date.day_number() * minutes_per_day + wrap_time(plan, order, at)
      > later.date.day_number() * minutes_per_day + later.call
}

pub fn Schedule.new(production: Production, today: Date) -> Schedule {
  // It has every scene, marked as filmed, impossible or past its day's limit exactly if it is.
  claim identical(result.order, production.filmed + production.plan.scenes)
  claim result.entries.size == result.order.size
  claim every at, entry in result.entries {
    entry.scene == result.order[at]
      and entry.is_filmed == (at < production.filmed.size)
      and entry.is_impossible == is_impossible(production.plan.subjects, result.order, at)
      and entry.is_overtime == is_past_limit(production.plan, result.order, at)
      and entry.wrap == wrap_time(production.plan, result.order, at)
  }

  // A scene has the first call that it runs into, if there's any.
  claim every at, entry in result.entries {
    entry.runs_into == production.plan.days.first_where(
      day => runs_into_call(production.plan, result.order, at, day)
    )
  }

  // Each of the plan's days has its own timetable, and each episode its own outlook.
  claim result.days.size == production.plan.days.size
  claim every at, day in production.plan.days {
    result.days[at].day == day
      and is_timetable(result.days[at].timetable, production.plan, result.order, day.date)
  }

  claim result.outlooks.size == production.plan.episodes.size
  claim every at, episode in production.plan.episodes {
    is_outlook(result.outlooks[at], result.entries, episode, today)
  }

  // No timetable takes time from an episode's editing without a warning, whatever its call time.
  claim every at, episode in production.plan.episodes {
    if runs_into_editing(production.plan, result.order, episode) {
      result.outlooks[at].is_at_risk()
    }
  }

  // No episode is on track while the crew is due elsewhere before one of its scenes can end.
  claim every index, episode in production.plan.episodes {
    every at in production.filmed.size..result.order.size {
      if result.order[at].id.episode == episode.number and any day in production.plan.days {
        runs_into_call(production.plan, result.order, at, day)
      } {
        result.outlooks[index].is_at_risk()
      }
    }
  }

  plan = production.plan
  order = production.order()
  clashes = continuity.clashes(plan.subjects, order)
  days =
    plan.days.map(day => ShootingDay { day, timetable: timetable.for_day(plan, order, day.date) })
  impossible = Set.of(clashes.map(clash => clash.needed_at))
  overtime = Set.of(days.flat_map(each => each.overtime_scenes()))
  prove every at: Size {
    overtime.has(at) == any each in days { each.ends_late(at) }
  }

  prove every each in days {
    every at in 0..order.size {
      each.ends_late(at)
        == (order[at].day == each.day.date
          and end_time(plan, order, at, each.day.date) > each.day.limit)
    }
  } by {
    late_slots(each, plan, order)
  }

  prove every at in 0..order.size { overtime.has(at) == is_past_limit(plan, order, at) }
  busy = Set.of(order.filter_map(scene => scene.day))
  wraps = List.filled_by(order.size, at => wrap_of(days, order[at], at))
  prove every at in 0..order.size { wraps[at] == wrap_time(plan, order, at) }
  entries = List.filled_by(order.size, at => Entry {
    scene: order[at],
    is_filmed: at < production.filmed.size,
    is_impossible: impossible.has(at),
    is_overtime: overtime.has(at),
    wrap: wraps[at],
    runs_into: first_call_run_into(plan, order, busy, at, wraps[at]),
  })

  outlooks = plan.episodes.map(episode => broadcast.outlook(entries, episode, today))
  prove every index, episode in plan.episodes {
    every at in 0..order.size {
      if order[at].id.episode == episode.number and is_harmful(entries[at], episode) {
        outlooks[index].is_at_risk()
      }
    }
  } by {
    broadcast.harm_is_a_risk(outlooks[index], entries, episode, today)
  }

  Schedule { order, entries, clashes, days, outlooks }
}

// `at` is the scene's place in the order. One that's unscheduled gets 0.
fn wrap_of(days: [ShootingDay], scene: Scene, at: Size) -> Int {
  shooting = days.first_where(each => scene.day == each.day.date) else return 0
  slot = shooting.timetable.slots.first_where(each => each.at == at)
    else panic("a day has a slot for each of its scenes")
  shooting.day.call + slot.ends
}

// `busy` has the dates that have scenes, and `wrap` is when the scene at this place in the order
// ends.
fn first_call_run_into(plan: Plan, order: [Scene], busy: Set<Date>, at: Size, wrap: Int) -> Day? {
  proved require at < order.size and wrap == wrap_time(plan, order, at)
  proved require every date: Date { busy.has(date) == order.any(scene => scene.day == date) }

  claim result == plan.days.first_where(day => runs_into_call(plan, order, at, day))

  // Most scenes are over by midnight, so there's no need to look through the days for them.
  if wrap <= minutes_per_day { return none }
  date = try order[at].day
  for later in plan.days {
    days_later = days_between(date, later.date)
    if days_later > 0
        and days_later * minutes_per_day + later.call < wrap
        and busy.has(later.date) {
      return later
    }
  }

  none
}

spec fn ShootingDay.ends_late(self, at: Int) -> Bool {
  opaque

  any slot in @timetable.slots { slot.at == at and slot.ends > @day.limit }
}

proof fn late_slots(shooting: ShootingDay, plan: Plan, order: [Scene]) {
  require is_timetable(shooting.timetable, plan, order, shooting.day.date)

  claim every at in 0..order.size {
    shooting.ends_late(at)
      == (order[at].day == shooting.day.date
        and end_time(plan, order, at, shooting.day.date) > shooting.day.limit)
  }
}

// Returns the places in the order of the scenes that end after the day's limit.
fn ShootingDay.overtime_scenes(self) -> List<Size> {
  claim every at: Size { result.has(at) == @ends_late(at) }

  @timetable.slots.filter(slot => slot.ends > @day.limit).map(slot => slot.at)
}

pub fn ShootingDay.minutes_over(self) -> Int { max(@timetable.length - @day.limit, 0) }
