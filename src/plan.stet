// Everything about a production that can still change. An edit here doesn't have to leave the plan
// consistent, since a Production checks each plan before it takes it.
import time { Date }
import unicode
import ./continuity { differ_only_in_names }
import ./scene { Number, Scene, has_state_renamed, has_subject_renamed }
import ./subject { Subject, is_renamed, state_names }
import ./units { CallTime, Minutes, Name, Refusal, is_same_name }

// `limit` is the longest that the crew may work. A day that `is_postponed` was left empty by a
// postponement, so it isn't a spare day.
pub data Day { date: Date, call: CallTime, limit: Minutes, is_postponed: Bool = false }

// `editing_days` is how long before its broadcast an episode's last scene has to be shot.
pub data Episode { number: Number, airs: Date, editing_days: Size }

// The time to move the crew between two locations, in either direction.
pub data Route { from: Name, to: Name, minutes: Minutes }

// Before you change the fields of this or of any record inside it, read approval.stet.
pub data Plan {
  subjects: List<Subject> = [],
  episodes: List<Episode> = [],
  days: List<Day> = [],
  routes: List<Route> = [],
  // The time for a move that has no route of its own.
  usual_move_minutes: Minutes = 60,
  // The scenes that aren't filmed yet, in shooting order, with the unscheduled ones last.
  scenes: List<Scene> = [],
}

pub fn Route.joins(self, a: Str, b: Str) -> Bool {
  (is_same_name(@from, a) and is_same_name(@to, b))
    or (is_same_name(@from, b) and is_same_name(@to, a))
}

// Is the same for a move in either direction, however its ends are spelled.
pub fn move_key(a: Str, b: Str) -> List<Text> {
  [unicode.name_key(a), unicode.name_key(b)].sorted()
}

// A proof can't tell that `name_key` returns, so claims call it through an optional.
fn location_key(location: Str) -> Text? { unicode.name_key(location) }

pub spec fn is_same_location(a: Str, b: Str) -> Bool { location_key(a) == location_key(b) }

// A move takes its route's time, in either direction, or the usual time if it has no route.
pub spec fn travel_time(plan: Plan, from: Str, to: Str) -> Int {
  route = plan.routes.first_where(
    each => (is_same_location(each.from, from) and is_same_location(each.to, to))
      or (is_same_location(each.from, to) and is_same_location(each.to, from))
  )
  route?.minutes else plan.usual_move_minutes
}

pub fn Plan.move_minutes(self, from: Str, to: Str) -> Minutes {
  claim result == travel_time(self, from, to)

  // This runs for every move after every edit, so it works out as few names' keys as it can.
  (a, b) = (unicode.name_key(from), unicode.name_key(to))
  for route in @routes {
    start = unicode.name_key(route.from)
    if (start == a and unicode.name_key(route.to) == b)
        or (start == b and unicode.name_key(route.to) == a) {
      return route.minutes
    }
  }

  @usual_move_minutes
}

// Sorts days by date, and puts unscheduled scenes after them all.
pub fn day_rank(day: Date?) -> Int {
  if day is some(date) { date.day_number() } else { Int.max_value() }
}

pub spec fn is_in_day_order(scenes: [Scene]) -> Bool {
  every later in 0..scenes.size {
    every earlier in 0..later { day_rank(scenes[earlier].day) <= day_rank(scenes[later].day) }
  }
}

// Adds a scene after the others on its day.
pub fn Plan.add_scene(edit self, take added: Scene) {
  claim is_permutation(@scenes, old @scenes + [added])

  at = @scenes.find_where(other => day_rank(other.day) > day_rank(added.day)) else @scenes.size
  @reopen(added.day)
  @scenes.insert(at, added)
}

// A postponed day becomes an ordinary one when a scene is put on it.
pub fn Plan.reopen(edit self, date: Date?) {
  for edit day in @days {
    if date == day.date { day.is_postponed = false }
  }
}

// Moves a scene to the end of a day, or unschedules it if `day` is none.
pub fn Plan.move_scene(edit self, at: Size, day: Date?) {
  require at < @scenes.size

  // No scene is lost or doubled, and only this one's day changes.
  claim is_permutation(
    @scenes,
    (old @scenes)[..at] + (old @scenes)[at + 1..] + [Scene { ..(old @scenes)[at], day }],
  )

  var moved = @scenes.remove(at)
  moved.day = day
  @add_scene(moved)
}

// Replaces the episode at this index, or adds one if that's none.
pub fn Plan.put_episode(edit self, at: Size?, episode: Episode) {
  if at is some(index) { @episodes[index] = episode } else { @episodes.push(episode) }
  @episodes.sort_by(each => each.number)
}

// Replaces the day at this index, or adds one if that's none. A day takes its scenes to a new date.
pub fn Plan.put_day(edit self, at: Size?, day: Day) {
  require if at is some(index) { index < @days.size }

  claim if at is some(index) {
    is_moved(old @scenes, @scenes, (old @days)[index].date, day.date)
      and is_permutation(@days, (old @days).with_item_at(index, day))
  } else {
    identical(@scenes, old @scenes) and is_permutation(@days, old @days + [day])
  }

  claim identical(self, Plan { ..old self, days: @days, scenes: @scenes })

  if at is some(index) {
    @move_all(@days[index].date, day.date)
    @days[index] = day
  } else {
    @days.push(day)
  }

  @days.sort_by(each => each.date.day_number())
}

// The day's scenes become unscheduled.
pub fn Plan.remove_day(edit self, at: Size) {
  require at < @days.size

  claim is_moved(old @scenes, @scenes, (old @days)[at].date, none)
  claim identical(self, Plan { ..old self, days: (old @days).without(at), scenes: @scenes })

  @move_all(@days.remove(at).date, none)
}

// No scene is lost or doubled, and only those on `from` change, by getting `to` as their day. The
// scenes of each day stay in the order that they had.
spec fn is_moved(before: [Scene], after: [Scene], from: Date, to: Date?) -> Bool {
  redated = before.map(each => if each.day == from { Scene { ..each, day: to } } else { each })
  is_permutation(after, redated) and every later in 0..after.size {
    every earlier in 0..later {
      day_rank(after[earlier].day) <= day_rank(after[later].day)
        and (after[earlier].day != after[later].day
          or appears_before(redated, after[earlier], after[later]))
    }
  }
}

fn Plan.move_all(edit self, from: Date, to: Date?) {
  claim is_moved(old @scenes, @scenes, from, to)
  claim identical(self, Plan { ..old self, scenes: @scenes })

  for edit each in @scenes {
    if each.day == from { each.day = to }
  }

  @scenes.sort_by(each => day_rank(each.day))
}

// How many scenes a postponement moved, and the last day that received some.
pub data Slide { scene_count: Size, stopped_at: Date }

// Slides this day's scenes to the next day, and that day's to the one after, as far as the first
// that's spare, and passing over those that are postponed. If none is spare, a day is added. The
// hours go with the scenes, and the dates stay. A day that `is_partly_filmed` isn't left empty.
pub fn Plan.postpone(edit self, at: Size, is_partly_filmed: Bool = false) -> Slide {
  require at < @days.size

  claim is_same_order(old @scenes, @scenes)
  claim identical(self, Plan { ..old self, days: @days, scenes: @scenes })
  claim if fails { identical(self, old self) }
  claim fails
    == ((old @days)[at + 1..].all(day => not is_spare(old self, day))
      and (old @days)[old @days.size - 1].date.plus_days(1) is none)
  claim if succeeds {
    end = (old self).next_spare_day(at)
    have_hours_slid(old @days, @days, at, end)
      and result.stopped_at == @days[end].date
      and if is_calendar_sound(old self) { have_scenes_slid(old self, self, at, end) }
  }

  claim if succeeds and is_calendar_sound(old self) { is_only_delayed(old @scenes, @scenes) }

  // This day is now postponed if it's left empty, and no other becomes so.
  claim if succeeds {
    every index, day in @days {
      day.is_postponed == (is_postponed(old @days, index) or (index == at and not is_partly_filmed))
    }
  }

  // A day that was postponed earlier stays empty, and just as it was.
  claim if is_calendar_sound(old self) {
    every index, day in old @days {
      if day.is_postponed { @days.get(index) == day and not has_scenes(self, day) }
    }
  }

  stop = @next_spare_day(at)
  if stop == @days.size {
    last = @days[stop - 1]
    date = last.date.plus_days(1) else fail Refusal { reason: "There's no date after {last.date}." }
    @days.push(Day { ..last, date, is_postponed: false })
  }

  @slide_hours(at, stop)
  scene_count = @slide_scenes(at, stop)
  if not is_partly_filmed { @days[at].is_postponed = true }
  prove if is_calendar_sound(old self) { is_only_delayed(old @scenes, @scenes) } by {
    slide_only_delays(old self, self, at, stop)
  }

  Slide { scene_count, stopped_at: @days[stop].date }
}

fn Plan.slide_hours(edit self, at: Size, stop: Size) {
  require stop < @days.size

  @days = List.filled_by(@days.size, index => {
    day = @days[index]
    if at < index <= stop and not day.is_postponed {
      from = @days[@day_before(index, at)]
      Day { ..day, call: from.call, limit: from.limit }
    } else {
      day
    }
  })
}

// Returns how many moved.
fn Plan.slide_scenes(edit self, at: Size, stop: Size) -> Size {
  require stop < @days.size

  count = @scenes.count(scene => @day_after_slide(scene.day, at, stop) != scene.day)
  @scenes = @scenes.map(scene => Scene { ..scene, day: @day_after_slide(scene.day, at, stop) })
  count
}

fn Plan.day_after_slide(self, date: Date?, at: Size, stop: Size) -> Date? {
  require stop < @days.size

  from = @days.find_where(day => date == day.date) else return date
  if at <= from < stop { @days[@day_after(from, stop)].date } else { date }
}

// Passes over postponed days, as far as `last`.
fn Plan.day_after(self, from: Size, last: Size) -> Size {
  require from < last < @days.size

  for at in from + 1..last {
    if not @days[at].is_postponed { return at }
  }

  last
}

// Passes over postponed days, as far back as `first`.
fn Plan.day_before(self, to: Size, first: Size) -> Size {
  require first < to < @days.size

  for at in reverse first + 1..to {
    if not @days[at].is_postponed { return at }
  }

  first
}

// Returns the index of the first later day that's spare, or the number of days if none is.
fn Plan.next_spare_day(self, after: Size) -> Size {
  require after < @days.size

  claim after < result <= @days.size
  claim every at in after + 1..result { not is_spare(self, @days[at]) }
  claim result == @days.size or is_spare(self, @days[result])

  for at in after + 1..@days.size {
    day = @days[at]
    if not day.is_postponed and @scenes.all(scene => scene.day != day.date) { return at }
  }

  @days.size
}

// They're the same scenes, in the same order, and only their days may differ.
pub spec fn is_same_order(before: [Scene], after: [Scene]) -> Bool {
  after.size == before.size
    and every at, scene in before { identical(after[at], Scene { ..scene, day: after[at].day }) }
}

spec fn has_scenes(plan: Plan, day: Day) -> Bool { plan.scenes.any(scene => scene.day == day.date) }

spec fn is_spare(plan: Plan, day: Day) -> Bool {
  not day.is_postponed and not has_scenes(plan, day)
}

// A day that would be added after the last isn't postponed.
spec fn is_postponed(days: [Day], at: Int) -> Bool { 0 <= at < days.size and days[at].is_postponed }

// The index of the first later day that isn't postponed, which may have to be added.
spec fn next_open(days: [Day], after: Int) -> Int {
  decreases max(days.size - after, 0)

  claim after < result and not is_postponed(days, result)
  claim every at in after + 1..result { is_postponed(days, at) }

  if is_postponed(days, after + 1) { next_open(days, after + 1) } else { after + 1 }
}

// The dates rise, and every scene's day is one of them and isn't postponed, as a Production checks.
spec fn is_calendar_sound(plan: Plan) -> Bool {
  every later in 0..plan.days.size {
    every earlier in 0..later {
      day_rank(plan.days[earlier].date) < day_rank(plan.days[later].date)
    }
  }
    and every scene in plan.scenes {
      scene.day is none or plan.days.any(day => scene.day == day.date)
    }
    and every day in plan.days { not (day.is_postponed and has_scenes(plan, day)) }
}

// The dates stay, and a new one follows the last. Each day that receives scenes takes their hours.
spec fn have_hours_slid(before: [Day], after: [Day], at: Int, stop: Int) -> Bool {
  0 <= at < stop <= before.size
    and after.size == max(before.size, stop + 1)
    and every index, day in after {
      date = if index < before.size {
        before[index].date
      } else {
        before[index - 1].date.plus_days(1)
      }

      day.date == date
        and if at < index <= stop and not is_postponed(before, index) {
          every from in at..index {
            if (from == at or not is_postponed(before, from)) and next_open(before, from) == index {
              has_same_hours(day, before[from])
            }
          }
        } else {
          index < before.size and has_same_hours(day, before[index])
        }
    }
}

spec fn has_same_hours(a: Day, b: Day) -> Bool { a.call == b.call and a.limit == b.limit }

// The scenes of the days from `at` up to `stop` go to the next day that isn't postponed, and the
// others stay.
spec fn have_scenes_slid(before: Plan, after: Plan, at: Int, stop: Int) -> Bool {
  before.days.size <= after.days.size
    and stop < after.days.size
    and before.scenes.size == after.scenes.size
    and every index, scene in before.scenes {
      (scene.day is none) == (after.scenes[index].day is none) and every from, day in before.days {
        if scene.day == day.date {
          to = if at <= from < stop { next_open(before.days, from) } else { from }
          to < after.days.size and after.scenes[index].day == after.days[to].date
        }
      }
    }
}

// No scene is brought forward, and no day's work is split up or joined to another's.
spec fn is_only_delayed(before: [Scene], after: [Scene]) -> Bool {
  after.size == before.size
    and every at in 0..before.size { day_rank(before[at].day) <= day_rank(after[at].day) }
    and every a in 0..before.size {
      every b in 0..before.size {
        (after[a].day == after[b].day) == (before[a].day == before[b].day)
      }
    }
}

proof fn slide_only_delays(before: Plan, after: Plan, at: Size, stop: Size) {
  require is_calendar_sound(before), have_hours_slid(before.days, after.days, at, stop)
  require have_scenes_slid(before, after, at, stop)
  require stop == before.days.size or is_spare(before, before.days[stop])

  claim is_only_delayed(before.scenes, after.scenes)

  prove every index in 0..before.days.size { after.days[index].date == before.days[index].date }
  prove if stop == before.days.size {
    day_rank(after.days[stop - 1].date) < day_rank(after.days[stop].date)
  }

  prove every later in 0..after.days.size {
    every earlier in 0..later {
      day_rank(after.days[earlier].date) < day_rank(after.days[later].date)
    }
  }
}

// No two subjects, or states of one, share a name, and every tag names states that exist.
pub spec fn Plan.has_sound_names(self) -> Bool {
  @subjects.all_distinct(subject => subject.name)
    and every subject in @subjects { state_names(subject).all_distinct(state => state) }
    and every scene in @scenes { has_known_tags(scene, @subjects) }
}

pub spec fn has_known_tags(scene: Scene, subjects: [Subject]) -> Bool {
  every name, tag in scene.tags {
    any subject in subjects {
      subject.name == name
        and subject.position(tag.opens) is not none
        and subject.position(tag.closes) is not none
    }
  }
}

// The scenes' tags follow a subject to its new name.
pub fn Plan.rename_subject(edit self, at: Size, name: Name) {
  require at < @subjects.size

  claim identical(self, Plan {
    ..old self,
    subjects: (old @subjects).with_item_at(at, Subject { ..(old @subjects)[at], name }),
    scenes: @scenes,
  })

  claim @scenes.size == old @scenes.size
  claim every index, before in old @scenes {
    has_subject_renamed(before, @scenes[index], (old @subjects)[at].name, name)
  }

  claim if (old self).has_sound_names() and @subjects.all_distinct(subject => subject.name) {
    differ_only_in_names(old self, self)
  }

  was = replace(edit @subjects[at].name, name)
  for edit each in @scenes { each.rename_subject(was, name) }
}

// The scenes' tags follow a state to its new name.
pub fn Plan.rename_state(edit self, at: Size, position: Size, name: Name) {
  require at < @subjects.size and position <= @subjects[at].changes.size

  claim identical(self, Plan {
    ..old self,
    subjects: (old @subjects).with_item_at(at, @subjects[at]),
    scenes: @scenes,
  })

  claim is_renamed((old @subjects)[at], @subjects[at], position, name)
  claim @scenes.size == old @scenes.size
  claim every index, before in old @scenes {
    has_state_renamed(
      before,
      @scenes[index],
      @subjects[at].name,
      (old @subjects)[at].state(position),
      name,
    )
  }

  claim if (old self).has_sound_names()
      and state_names(@subjects[at]).all_distinct(state => state) {
    differ_only_in_names(old self, self)
  }

  was = copy @subjects[at].state(position)
  @subjects[at].rename_state(position, name)
  for edit each in @scenes { each.rename_state(@subjects[at].name, was, name) }
}
