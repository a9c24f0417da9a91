// Everything about a production that can still change. An edit here doesn't have to leave the plan
// consistent, since a Production checks each plan before it takes it.
part postponing

import time { Date }
import unicode
import ./continuity { differ_only_in_names }
import ./scene { Number, Scene, has_state_renamed, has_subject_renamed }
import ./subject { Subject, is_renamed, state_names }
import ./units { CallTime, Minutes, Name, Refusal, is_same_name }

// `limit` is the longest that the crew may work. postponing.stet says when a day `is_postponed`.
pub data Day { date: Date, call: CallTime, limit: Minutes, is_postponed: Bool = false }

// `editing_days` is how long before its broadcast an episode's last scene has to be shot.
pub data Episode { number: Number, airs: Date, editing_days: Size }

// The time to move the crew between two locations, in either direction.
pub data Route { from: Name, to: Name, minutes: Minutes }

// Before you change the fields of this or of any record inside it, read approval.stet.
pub data Plan {
  subjects: List<Subject> = [],
  episodes: List<Episode> = [],
  days: List<Day> = [],
  routes: List<Route> = [],
  // The time for a move that has no route of its own.
  usual_move_minutes: Minutes = 60,
  // The scenes that aren't filmed yet, in shooting order, with the unscheduled ones last.
  scenes: List<Scene> = [],
}

pub fn Route.joins(self, a: Str, b: Str) -> Bool {
  (is_same_name(@from, a) and is_same_name(@to, b))
    or (is_same_name(@from, b) and is_same_name(@to, a))
}

// Is the same for a move in either direction, however its ends are spelled.
pub fn move_key(a: Str, b: Str) -> List<Text> {
  [unicode.name_key(a), unicode.name_key(b)].sorted()
}

// A proof can't tell that `name_key` returns, so claims call it through an optional.
fn location_key(location: Str) -> Text? { unicode.name_key(location) }

pub spec fn is_same_location(a: Str, b: Str) -> Bool { location_key(a) == location_key(b) }

// A move takes its route's time, in either direction, or the usual time if it has no route.
pub spec fn travel_time(plan: Plan, from: Str, to: Str) -> Int {
  route = plan.routes.first_where(
    each => (is_same_location(each.from, from) and is_same_location(each.to, to))
      or (is_same_location(each.from, to) and is_same_location(each.to, from))
  )
  route?.minutes else plan.usual_move_minutes
}

pub fn Plan.move_minutes(self, from: Str, to: Str) -> Minutes {
  claim result == travel_time(self, from, to)

  // This runs for every move after every edit, so it works out as few names' keys as it can.
  (a, b) = (unicode.name_key(from), unicode.name_key(to))
  for route in @routes {
    start = unicode.name_key(route.from)
    if (start == a and unicode.name_key(route.to) == b)
        or (start == b and unicode.name_key(route.to) == a) {
      return route.minutes
    }
  }

  @usual_move_minutes
}

// Sorts days by date, and puts unscheduled scenes after them all.
pub fn day_rank(day: Date?) -> Int {
  if day is some(date) { date.day_number() } else { Int.max_value() }
}

pub spec fn is_in_day_order(scenes: [Scene]) -> Bool {
  every later in 0..scenes.size {
    every earlier in 0..later { day_rank(scenes[earlier].day) <= day_rank(scenes[later].day) }
  }
}

// Adds a scene after the others on its day.
pub fn Plan.add_scene(edit self, take added: Scene) {
  claim is_permutation(@scenes, old @scenes + [added])

  at = @scenes.find_where(other => day_rank(other.day) > day_rank(added.day)) else @scenes.size
  @scenes.insert(at, added)
  @end_postponements()
}

// Moves a scene to the end of a day, or unschedules it if `day` is none.
pub fn Plan.move_scene(edit self, at: Size, day: Date?) {
  require at < @scenes.size

  // No scene is lost or doubled, and only this one's day changes.
  claim is_permutation(
    @scenes,
    (old @scenes)[..at] + (old @scenes)[at + 1..] + [Scene { ..(old @scenes)[at], day }],
  )

  var moved = @scenes.remove(at)
  moved.day = day
  @add_scene(moved)
}

// Replaces the episode at this index, or adds one if that's none.
pub fn Plan.put_episode(edit self, at: Size?, episode: Episode) {
  if at is some(index) { @episodes[index] = episode } else { @episodes.push(episode) }
  @episodes.sort_by(each => each.number)
}

// Replaces the day at this index, or adds one if that's none. A day takes its scenes to a new date.
pub fn Plan.put_day(edit self, at: Size?, day: Day) {
  require if at is some(index) { index < @days.size }

  claim if at is some(index) {
    is_moved(old @scenes, @scenes, (old @days)[index].date, day.date)
      and is_permutation(@days, (old @days).with_item_at(index, day))
  } else {
    identical(@scenes, old @scenes) and is_permutation(@days, old @days + [day])
  }

  claim identical(self, Plan { ..old self, days: @days, scenes: @scenes })

  if at is some(index) {
    @move_all(@days[index].date, day.date)
    @days[index] = day
  } else {
    @days.push(day)
  }

  @days.sort_by(each => each.date.day_number())
}

// The day's scenes become unscheduled.
pub fn Plan.remove_day(edit self, at: Size) {
  require at < @days.size

  claim is_moved(old @scenes, @scenes, (old @days)[at].date, none)
  claim identical(self, Plan { ..old self, days: (old @days).without(at), scenes: @scenes })

  @move_all(@days.remove(at).date, none)
}

// No scene is lost or doubled, and only those on `from` change, by getting `to` as their day. The
// scenes of each day stay in the order that they had.
spec fn is_moved(before: [Scene], after: [Scene], from: Date, to: Date?) -> Bool {
  redated = before.map(each => if each.day == from { Scene { ..each, day: to } } else { each })
  is_permutation(after, redated) and every later in 0..after.size {
    every earlier in 0..later {
      day_rank(after[earlier].day) <= day_rank(after[later].day)
        and (after[earlier].day != after[later].day
          or appears_before(redated, after[earlier], after[later]))
    }
  }
}

fn Plan.move_all(edit self, from: Date, to: Date?) {
  claim is_moved(old @scenes, @scenes, from, to)
  claim identical(self, Plan { ..old self, scenes: @scenes })

  for edit each in @scenes {
    if each.day == from { each.day = to }
  }

  @scenes.sort_by(each => day_rank(each.day))
}

// No two subjects, or states of one, share a name, and every tag names states that exist.
pub spec fn Plan.has_sound_names(self) -> Bool {
  @subjects.all_distinct(subject => subject.name)
    and every subject in @subjects { state_names(subject).all_distinct(state => state) }
    and every scene in @scenes { has_known_tags(scene, @subjects) }
}

pub spec fn has_known_tags(scene: Scene, subjects: [Subject]) -> Bool {
  every name, tag in scene.tags {
    any subject in subjects {
      subject.name == name
        and subject.position(tag.opens) is not none
        and subject.position(tag.closes) is not none
    }
  }
}

// The scenes' tags follow a subject to its new name.
pub fn Plan.rename_subject(edit self, at: Size, name: Name) {
  require at < @subjects.size

  claim identical(self, Plan {
    ..old self,
    subjects: (old @subjects).with_item_at(at, Subject { ..(old @subjects)[at], name }),
    scenes: @scenes,
  })

  claim @scenes.size == old @scenes.size
  claim every index, before in old @scenes {
    has_subject_renamed(before, @scenes[index], (old @subjects)[at].name, name)
  }

  claim if (old self).has_sound_names() and @subjects.all_distinct(subject => subject.name) {
    differ_only_in_names(old self, self)
  }

  was = replace(edit @subjects[at].name, name)
  for edit each in @scenes { each.rename_subject(was, name) }
}

// The scenes' tags follow a state to its new name.
pub fn Plan.rename_state(edit self, at: Size, position: Size, name: Name) {
  require at < @subjects.size and position <= @subjects[at].changes.size

  claim identical(self, Plan {
    ..old self,
    subjects: (old @subjects).with_item_at(at, @subjects[at]),
    scenes: @scenes,
  })

  claim is_renamed((old @subjects)[at], @subjects[at], position, name)
  claim @scenes.size == old @scenes.size
  claim every index, before in old @scenes {
    has_state_renamed(
      before,
      @scenes[index],
      @subjects[at].name,
      (old @subjects)[at].state(position),
      name,
    )
  }

  claim if (old self).has_sound_names()
      and state_names(@subjects[at]).all_distinct(state => state) {
    differ_only_in_names(old self, self)
  }

  was = copy @subjects[at].state(position)
  @subjects[at].rename_state(position, name)
  for edit each in @scenes { each.rename_state(@subjects[at].name, was, name) }
}
