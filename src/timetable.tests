import ./continuity
import ./fixtures { january, plan_of, scene_on }

fn on(day: Int, order: [Scene]) -> Timetable { for_day(plan_of(order), order, january(day)) }

test "a day is its scenes, its resets and its moves" {
  day = on(11, [
    scene_on(11, "1-1", "hair=curled face=bruised"),
    scene_on(11, "1-2", "hair=long", location: "river"),
    scene_on(11, "1-3", "face=bare", location: "studio"),
    scene_on(11, "1-4", location: "roof"),
    scene_on(12, "1-5", "hair=cut", location: "river"),
  ])
  expect day.slots.map(slot => slot.ends) == [130, 245, 355, 465] and day.length == 465
  expect day.slots[1] == Slot {
    at: 1,
    move: Move { from: "studio", minutes: 35 },
    resets: [Reset { subject: "hair", from: "curled", to: "long", minutes: 20 }],
    ends: 130 + 35 + 20 + 60,
  }
}

test "hair stays overnight, makeup is put on again, and nobody travels before the first scene" {
  order = [
    scene_on(11, "1-1", "hair=curled face=bruised"),
    scene_on(13, "1-2", "hair=curled face=bruised", location: "river"),
  ]
  expect on(12, order).length == 0 and on(13, order).length == 40 + 60
}

test "a change on camera is part of its scene, and stays for the next" {
  order = [scene_on(11, "1-1", "hair=long>cut"), scene_on(11, "1-2", "hair=cut")]
  expect on(11, order).length == 120
}

test "a reset that can't be done is listed with no time" {
  day = on(11, [scene_on(11, "1-2", "hair=cut"), scene_on(11, "1-1", "hair=long")])
  expect day.slots[1].resets == [Reset { subject: "hair", from: "cut", to: "long", minutes: none }]
}

type Hair = Int where 0 <= it <= 3
type Face = Int where 0 <= it <= 2
data Shot { starts_day: Bool, is_at_river: Bool, hair: (Hair, Hair)?, face: Face? }

const hair_states: List<Text> = ["long", "curled", "cut", "dyed"]
const face_states: List<Text> = ["bare", "bruised", "healing"]

// The fixtures' times, worked out by hand, from each row's state to each column's. -1 is
// impossible.
const hair_times = [[0, 30, 75, 135], [20, 0, 45, 105], [-1, -1, 0, 60], [-1, -1, 90, 0]]
const face_times = [[0, 40, 25], [15, 0, 10], [20, 5, 0]]

test "lengths match a crew that works through the days with a stopwatch" (shots: List<Shot>) {
  var order = List<Scene>(), lengths = [0; 4], day = 0, is_stuck = false
  var hair = 0, face = 0
  var was_at_river: Bool? = none
  for shot in shots {
    if shot.starts_day and day < 3 { (day, face, was_at_river) = (day + 1, 0, none) }
    var tags = ""
    if shot.hair is some((opens, closes)) {
      tags.add("hair={hair_states[opens]}>{hair_states[closes]} ")
      if hair_times[hair][opens] < 0 {
        is_stuck = true
      } else {
        lengths[day] += hair_times[hair][opens]
      }

      if hair_times[opens][closes] < 0 { is_stuck = true }
      hair = closes
    }

    if shot.face is some(wanted) {
      tags.add("face={face_states[wanted]}")
      lengths[day] += face_times[face][wanted]
      face = wanted
    }

    if was_at_river == not shot.is_at_river { lengths[day] += 35 }
    was_at_river = shot.is_at_river
    lengths[day] += 60
    order.push(scene_on(11 + day, "1-1", tags, if shot.is_at_river { "river" } else { "studio" }))
  }

  for at, length in lengths { expect on(11 + at, order).length == length }
  expect continuity.clashes(plan_of([]).subjects, order).is_empty() == not is_stuck
}

test "a location is the same however it's spelled, and so is its route" {
  other = each("café", "CAFÉ", "Cafe\u{301}", "Café ")
  day = on(11, [
    scene_on(11, "1-1", location: "Café"),
    scene_on(11, "1-2", location: other),
    scene_on(11, "1-3", location: "Café"),
  ])
  expect day.length == 3 * 60 and day.slots.all(slot => slot.move is none)
  expect on(11, [
    scene_on(11, "1-1", location: "RIVER"),
    scene_on(11, "1-2", location: "Studio"),
  ]).length == 60 + 35 + 60
}
