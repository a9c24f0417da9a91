// Works out a day's resets, moves and length. They're done one after another, from the call time.
import time { Date }
import ./continuity { positions }
import ./plan { Plan, is_same_location, travel_time }
import ./production { Production }
import ./scene { Scene }
import ./subject { Subject }
import ./units { is_same_name }

// Work on a subject between scenes. `minutes` is none if it can't be done.
pub data Reset { subject: Text, from: Text, to: Text, minutes: Int? }

pub data Move { from: Text, minutes: Int }

// A scene with the work that comes before it. `at` is its place in the shooting order, and `ends`
// is in minutes after the call time.
pub data Slot { at: Size, move: Move?, resets: List<Reset>, ends: Int }

pub data Timetable { slots: List<Slot>, length: Int }

// A subject stays as its last scene left it, apart from what washes off overnight.
spec fn left_in(earlier: [Scene], subject: Subject, date: Date) -> Int {
  claim 0 <= result <= subject.changes.size

  last = earlier.last() else return 0
  tag = last.tags.get(subject.name) else return left_in(earlier[..earlier.size - 1], subject, date)
  closes = subject.position(tag.closes) else return 0
  if last.day == date { closes } else { subject.overnight(closes) }
}

spec fn reset_time(earlier: [Scene], scene: Scene, subject: Subject, date: Date) -> Int {
  tag = scene.tags.get(subject.name) else return 0
  opens = subject.position(tag.opens) else return 0
  subject.minutes_between(left_in(earlier, subject, date), opens) else 0
}

spec fn move_time(plan: Plan, earlier: [Scene], scene: Scene) -> Int {
  last = earlier.last() else return 0
  if last.day != scene.day or is_same_location(last.location, scene.location) { return 0 }
  travel_time(plan, last.location, scene.location)
}

// What the scene at this place in the order adds to the day.
spec fn time_taken(plan: Plan, order: [Scene], at: Int, date: Date) -> Int {
  opaque

  if not 0 <= at < order.size or order[at].day != date { return 0 }
  order[at].minutes
    + move_time(plan, order[..at], order[at])
    + plan.subjects.sum(subject => reset_time(order[..at], order[at], subject, date))
}

// How long after the day's call the scene at this place in the order ends.
pub spec fn end_time(plan: Plan, order: [Scene], at: Int, date: Date) -> Int {
  range_list(0, at + 1).sum(each => time_taken(plan, order, each, date))
}

// The work that's listed before a scene is the work that's counted.
spec fn is_slot(slot: Slot, plan: Plan, order: [Scene], date: Date) -> Bool {
  opaque

  slot.at < order.size
    and order[slot.at].day == date
    and (slot.move?.minutes else 0) == move_time(plan, order[..slot.at], order[slot.at])
    and slot.resets.sum(reset => reset.minutes else 0)
      == plan.subjects.sum(subject => reset_time(order[..slot.at], order[slot.at], subject, date))
}

pub spec fn is_timetable(timetable: Timetable, plan: Plan, order: [Scene], date: Date) -> Bool {
  // A day's length is all of its scenes, moves and resets.
  timetable.length == range_list(0, order.size).sum(at => time_taken(plan, order, at, date))
    // Every scene of that day has a slot, and no other does.
    and timetable.slots.map(slot => Int(slot.at))
      == range_list(0, order.size).filter(at => order[at].day == date)
    and every slot in timetable.slots {
      is_slot(slot, plan, order, date) and slot.ends == end_time(plan, order, slot.at, date)
    }
}

// The crew is never sent to do a reset that can't be done, so none is left out of an approved day.
pub proof fn approved_resets_can_be_done(production: Production, at: Size, subject: Subject) {
  require production.is_approved and production.plan.subjects.any(each => identical(each, subject))

  spec order = production.filmed + production.plan.scenes
  claim if order.get(at) is some(scene)
      and scene.day is some(date)
      and scene.tags.get(subject.name) is some(tag)
      and subject.position(tag.opens) is some(opens) {
    subject.minutes_between(left_in(order[..at], subject, date), opens) is not none
  }

  if order.get(at)?.day is some(date) { left_by_a_scene(order[..at], subject, date) }
}

proof fn left_by_a_scene(earlier: [Scene], subject: Subject, date: Date) {
  claim left_in(earlier, subject, date) == 0 or any scene in earlier {
    scene.tags.get(subject.name) is some(tag)
      and subject.position(tag.closes) is some(closes)
      and closes >= left_in(earlier, subject, date)
  }
}

fn state_before(earlier: [Scene], subject: Subject, date: Date) -> Size {
  claim result == left_in(earlier, subject, date)

  for scene in reverse earlier {
    (_, closes) = positions(scene, subject) else continue
    return if scene.day == date { closes } else { subject.overnight(closes) }
  }

  0
}

fn reset_before(earlier: [Scene], scene: Scene, subject: Subject, date: Date) -> Reset? {
  claim (result?.minutes else 0) == reset_time(earlier, scene, subject, date)

  (to, _) = try positions(scene, subject)
  from = state_before(earlier, subject, date)
  if from == to { return none }
  Reset {
    subject: subject.name,
    from: subject.state(from),
    to: subject.state(to),
    minutes: subject.minutes_between(from, to),
  }
}

// A day begins at its first scene's location, so there's no move before that scene.
fn move_before(plan: Plan, earlier: [Scene], scene: Scene) -> Move? {
  claim (result?.minutes else 0) == move_time(plan, earlier, scene)

  last = try earlier.last()
  if last.day != scene.day or is_same_name(last.location, scene.location) { return none }
  Move { from: last.location, minutes: plan.move_minutes(last.location, scene.location) }
}

fn slot_at(plan: Plan, order: [Scene], at: Size, date: Date, begins: Int) -> Slot {
  require at < order.size and order[at].day == date

  claim result.at == at and result.ends == begins + time_taken(plan, order, at, date)
  claim is_slot(result, plan, order, date)

  scene = order[at]
  move = move_before(plan, order[..at], scene)
  var resets = List<Reset>(), reset_minutes = 0
  for done, subject in plan.subjects {
    invariant reset_minutes
      == plan.subjects[..done].sum(each => reset_time(order[..at], order[at], each, date))
    invariant reset_minutes == resets.sum(reset => reset.minutes else 0)

    reset = reset_before(order[..at], scene, subject, date) else continue

    // A reset that can't be done has no time. It's a clash, so the order can't be approved.
    if reset.minutes is some(minutes) { reset_minutes += minutes }
    resets.push(reset)
  }

  Slot { at, move, resets, ends: begins + (move?.minutes else 0) + reset_minutes + scene.minutes }
}

pub fn for_day(plan: Plan, order: [Scene], date: Date) -> Timetable {
  claim is_timetable(result, plan, order, date)

  var slots = List<Slot>(), length = 0
  for at, scene in order {
    invariant length == range_list(0, at).sum(each => time_taken(plan, order, each, date))

    if scene.day != date { continue }
    slot = slot_at(plan, order, at, date, length)
    prove slot.ends == end_time(plan, order, at, date)
    length = slot.ends
    slots.push(slot)
  }

  Timetable { slots, length }
}
