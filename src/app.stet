// The state of the interface, and what the user can do to it. There are no ports here, so the
// caller says what day it is.
import time { Date }
import ./production { Production }
import ./schedule { Schedule }

pub data App {
  // These are frozen because the event loop copies the App at each key.
  production: Frozen<Production>,
  schedule: Frozen<Schedule>,
  today: Date,
  // The cursor on the board. Lane 0 has the unscheduled scenes, and the days follow it.
  lane: Size = 0,
  row: Size = 0,
}

// The cursor starts on the next scene to film.
pub fn App.new(take production: Production, today: Date) -> App {
  schedule = Frozen.of(Schedule(production, today))
  var app = App { production: Frozen.of(production), schedule, today }
  if not app.production.plan.scenes.is_empty() { app.select(app.production.filmed.size) }
  app
}

pub fn App.lane_count(self) -> Int { @schedule.days.size + 1 }

pub fn App.lane_date(self, lane: Size) -> Date? {
  if lane == 0 { none } else { @schedule.days[lane - 1].day.date }
}

fn App.lane_of(self, day: Date?) -> Size {
  date = day else return 0
  1 + (@schedule.days.find_where(each => each.day.date == date) else panic("a scene's day exists"))
}

// Returns the places in the shooting order of a lane's scenes.
pub fn App.lane_scenes(self, lane: Size) -> List<Size> {
  date = @lane_date(lane)
  var places = List<Size>()
  for at, scene in @schedule.order {
    if scene.day == date { places.push(at) }
  }

  places
}

// Returns the selected scene's place in the shooting order, or none if the lane is empty.
pub fn App.selected(self) -> Size? { @lane_scenes(@lane).get(@row) }

pub fn App.select(edit self, at: Size) {
  @lane = @lane_of(@schedule.order[at].day)
  @row = @lane_scenes(@lane).find(at) else panic("a scene is in its day's lane")
}

// The cursor stops at the edges of the board.
pub fn App.move_cursor(edit self, lanes: Int, rows: Int) {
  @lane = (@lane + lanes).clamp(0, @lane_count() - 1)
  @row = (@row + rows).clamp(0, max(@lane_scenes(@lane).size - 1, 0))
}
