// Postponing a day, which slides its scenes and those of the later days along.
//
// A day that this leaves empty is marked as postponed, so that later slides pass over it. It's an
// ordinary day again once it gets a scene or a new date, by the first two functions here.
part of plan

// Makes each postponed day that has a scene an ordinary one.
pub fn Plan.end_postponements(edit self, filmed: [Scene] = []) {
  for edit day in @days {
    if day.is_postponed and (day.has_one_of(@scenes) or day.has_one_of(filmed)) {
      day.is_postponed = false
    }
  }
}

// Returns the day that replaces this one after an edit. New hours alone leave it postponed.
pub fn Day.edited_to(self, entered: Day) -> Day {
  Day { ..entered, is_postponed: @is_postponed and entered.date == @date }
}

fn Day.has_one_of(self, scenes: [Scene]) -> Bool { scenes.any(scene => scene.day == @date) }

// How many scenes a postponement moved, and the last day that received some.
pub data Slide { scene_count: Size, stopped_at: Date }

// Slides this day's scenes to the next day, and that day's to the one after, as far as the first
// that's spare, and passing over those that are postponed. If none is spare, a day is added. The
// hours go with the scenes, and the dates stay. The `filmed` scenes stay on their days.
pub fn Plan.postpone(edit self, at: Size, filmed: [Scene]) -> Slide {
  require at < @days.size

  claim is_same_order(old @scenes, @scenes)
  claim identical(self, Plan { ..old self, days: @days, scenes: @scenes })
  claim if fails { identical(self, old self) }
  claim fails
    == ((old @days)[at + 1..].all(day => not is_spare(old self, day))
      and (old @days)[old @days.size - 1].date.plus_days(1) is none)
  claim if succeeds {
    end = (old self).next_spare_day(at)
    have_hours_slid(old @days, @days, at, end)
      and result.stopped_at == @days[end].date
      and if is_calendar_sound(old self) { have_scenes_slid(old self, self, at, end) }
  }

  claim if succeeds and is_calendar_sound(old self) { is_only_delayed(old @scenes, @scenes) }

  // This day is now postponed if it's left empty, and no other becomes so.
  claim if succeeds {
    every index, day in @days {
      is_left_empty = index == at and every scene in filmed { scene.day != day.date }
      day.is_postponed == (is_postponed(old @days, index) or is_left_empty)
    }
  }

  // A day that was postponed earlier stays empty, and just as it was.
  claim if is_calendar_sound(old self) {
    every index, day in old @days {
      if day.is_postponed { @days.get(index) == day and not has_scenes(self, day) }
    }
  }

  stop = @next_spare_day(at)
  if stop == @days.size {
    last = @days[stop - 1]
    date = last.date.plus_days(1) else fail Refusal { reason: "There's no date after {last.date}." }
    @days.push(Day { ..last, date, is_postponed: false })
  }

  @slide_hours(at, stop)
  prove have_hours_slid(old @days, @days, at, stop)
  scene_count = @slide_scenes(at, stop)
  prove if is_calendar_sound(old self) { have_scenes_slid(old self, self, at, stop) }
  if not @days[at].has_one_of(filmed) { @days[at].is_postponed = true }
  prove if is_calendar_sound(old self) { is_only_delayed(old @scenes, @scenes) } by {
    slide_only_delays(old self, self, at, stop)
  }

  Slide { scene_count, stopped_at: @days[stop].date }
}

fn Plan.slide_hours(edit self, at: Size, stop: Size) {
  require stop < @days.size

  @days = List.filled_by(@days.size, index => {
    day = @days[index]
    if at < index <= stop and not day.is_postponed {
      from = @days[@day_before(index, at)]
      Day { ..day, call: from.call, limit: from.limit }
    } else {
      day
    }
  })
}

// Returns how many moved.
fn Plan.slide_scenes(edit self, at: Size, stop: Size) -> Size {
  require stop < @days.size

  count = @scenes.count(scene => @day_after_slide(scene.day, at, stop) != scene.day)
  @scenes = @scenes.map(scene => Scene { ..scene, day: @day_after_slide(scene.day, at, stop) })
  count
}

fn Plan.day_after_slide(self, date: Date?, at: Size, stop: Size) -> Date? {
  require stop < @days.size

  from = @days.find_where(day => date == day.date) else return date
  if at <= from < stop { @days[@day_after(from, stop)].date } else { date }
}

// Passes over postponed days, as far as `last`.
fn Plan.day_after(self, from: Size, last: Size) -> Size {
  require from < last < @days.size

  for at in from + 1..last {
    if not @days[at].is_postponed { return at }
  }

  last
}

// Passes over postponed days, as far back as `first`.
fn Plan.day_before(self, to: Size, first: Size) -> Size {
  require first < to < @days.size

  for at in reverse first + 1..to {
    if not @days[at].is_postponed { return at }
  }

  first
}

// Returns the index of the first later day that's spare, or the number of days if none is.
fn Plan.next_spare_day(self, after: Size) -> Size {
  require after < @days.size

  claim after < result <= @days.size
  claim every at in after + 1..result { not is_spare(self, @days[at]) }
  claim result == @days.size or is_spare(self, @days[result])

  for at in after + 1..@days.size {
    day = @days[at]
    if not day.is_postponed and not day.has_one_of(@scenes) { return at }
  }

  @days.size
}

// They're the same scenes, in the same order, and only their days may differ.
pub spec fn is_same_order(before: [Scene], after: [Scene]) -> Bool {
  after.size == before.size
    and every at, scene in before { identical(after[at], Scene { ..scene, day: after[at].day }) }
}

spec fn has_scenes(plan: Plan, day: Day) -> Bool { plan.scenes.any(scene => scene.day == day.date) }

spec fn is_spare(plan: Plan, day: Day) -> Bool {
  not day.is_postponed and not has_scenes(plan, day)
}

// A day that would be added after the last isn't postponed.
spec fn is_postponed(days: [Day], at: Int) -> Bool { 0 <= at < days.size and days[at].is_postponed }

// The index of the first later day that isn't postponed, which may have to be added.
spec fn next_not_postponed(days: [Day], after: Int) -> Int {
  decreases max(days.size - after, 0)

  claim after < result and not is_postponed(days, result)
  claim every at in after + 1..result { is_postponed(days, at) }

  if is_postponed(days, after + 1) { next_not_postponed(days, after + 1) } else { after + 1 }
}

// The dates rise, and every scene's day is one of them and isn't postponed, as a Production checks.
spec fn is_calendar_sound(plan: Plan) -> Bool {
  every later in 0..plan.days.size {
    every earlier in 0..later {
      day_rank(plan.days[earlier].date) < day_rank(plan.days[later].date)
    }
  }
    and every scene in plan.scenes {
      scene.day is none or plan.days.any(day => scene.day == day.date)
    }
    and every day in plan.days { not (day.is_postponed and has_scenes(plan, day)) }
}

// The dates stay, and a new one follows the last. Each day that receives scenes takes their hours.
spec fn have_hours_slid(before: [Day], after: [Day], at: Int, stop: Int) -> Bool {
  0 <= at < stop <= before.size
    and after.size == max(before.size, stop + 1)
    and every index, day in after {
      date = if index < before.size {
        before[index].date
      } else {
        before[index - 1].date.plus_days(1)
      }

      day.date == date
        and if at < index <= stop and not is_postponed(before, index) {
          every from in at..index {
            if (from == at or not is_postponed(before, from))
                and next_not_postponed(before, from) == index {
              has_same_hours(day, before[from])
            }
          }
        } else {
          index < before.size and has_same_hours(day, before[index])
        }
    }
}

spec fn has_same_hours(a: Day, b: Day) -> Bool { a.call == b.call and a.limit == b.limit }

// The scenes of the days from `at` up to `stop` go to the next day that isn't postponed, and the
// others stay.
spec fn have_scenes_slid(before: Plan, after: Plan, at: Int, stop: Int) -> Bool {
  before.days.size <= after.days.size
    and stop < after.days.size
    and before.scenes.size == after.scenes.size
    and every index, scene in before.scenes {
      (scene.day is none) == (after.scenes[index].day is none) and every from, day in before.days {
        if scene.day == day.date {
          to = if at <= from < stop { next_not_postponed(before.days, from) } else { from }
          to < after.days.size and after.scenes[index].day == after.days[to].date
        }
      }
    }
}

// No scene is brought forward, and no day's work is split up or joined to another's.
spec fn is_only_delayed(before: [Scene], after: [Scene]) -> Bool {
  after.size == before.size
    and every at in 0..before.size { day_rank(before[at].day) <= day_rank(after[at].day) }
    and every a in 0..before.size {
      every b in 0..before.size {
        (after[a].day == after[b].day) == (before[a].day == before[b].day)
      }
    }
}

proof fn slide_only_delays(before: Plan, after: Plan, at: Size, stop: Size) {
  require is_calendar_sound(before), have_hours_slid(before.days, after.days, at, stop)
  require have_scenes_slid(before, after, at, stop)
  require stop == before.days.size or is_spare(before, before.days[stop])

  claim is_only_delayed(before.scenes, after.scenes)

  prove every index in 0..before.days.size { after.days[index].date == before.days[index].date }
  prove if stop == before.days.size {
    day_rank(after.days[stop - 1].date) < day_rank(after.days[stop].date)
  }

  prove every later in 0..after.days.size {
    every earlier in 0..later {
      day_rank(after.days[earlier].date) < day_rank(after.days[later].date)
    }
  }
}
