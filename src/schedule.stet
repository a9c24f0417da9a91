// Everything that follows from a production. It's worked out afresh after each change.
import time { Date }
import ./broadcast { Entry, Outlook }
import ./continuity { Clash }
import ./plan { Day }
import ./production { Production }
import ./scene { Scene }
import ./timetable { Timetable }

pub data ShootingDay { day: Day, timetable: Timetable }

pub data Schedule {
  // These two have every scene, in shooting order.
  order: List<Scene>,
  entries: List<Entry>,
  clashes: List<Clash>,
  // These two follow the plan's days and its episodes.
  days: List<ShootingDay>,
  outlooks: List<Outlook>,
}

pub fn Schedule.new(production: Production, today: Date) -> Schedule {
  claim result.entries.size == production.filmed.size + production.plan.scenes.size
  claim every at, entry in result.entries {
    entry.scene == (production.filmed + production.plan.scenes)[at]
      and entry.is_filmed == (at < production.filmed.size)
  }

  plan = production.plan
  order = production.order()
  clashes = continuity.clashes(plan.subjects, order)
  days =
    plan.days.map(day => ShootingDay { day, timetable: timetable.for_day(plan, order, day.date) })
  impossible = Set.of(clashes.map(clash => clash.needed_at))
  overtime = Set.of(days.flat_map(each => each.overtime_scenes()))
  entries = List.filled_by(order.size, at => Entry {
    scene: order[at],
    is_filmed: at < production.filmed.size,
    is_impossible: impossible.has(at),
    is_overtime: overtime.has(at),
  })

  outlooks = plan.episodes.map(episode => broadcast.outlook(entries, episode, today))
  Schedule { order, entries, clashes, days, outlooks }
}

// Returns the places in the order of the scenes that end after the day's limit.
fn ShootingDay.overtime_scenes(self) -> List<Size> {
  @timetable.slots.filter(slot => slot.ends > @day.limit).map(slot => slot.at)
}

pub fn ShootingDay.minutes_over(self) -> Int { max(@timetable.length - @day.limit, 0) }
