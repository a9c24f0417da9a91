// A daily sheet: the day's timetable, and the filmed scenes that each of its scenes must match.
import ./production { Production }
import ./scene { Scene, SceneId, Tag }
import ./schedule { Schedule, ShootingDay }
import ./timetable { Slot }
import ./wording

const page_width = 78
const indent = "         "

// Returns the filmed scenes that show this subject in a state that the tag needs, in story order.
pub fn must_match(filmed: [Scene], subject: Str, tag: Tag) -> List<SceneId> {
  claim every id: SceneId {
    result.has(id) == any scene in filmed {
      scene.id == id
        and scene.tags.get(subject) is some(shot)
        and (shot.opens == tag.opens
          or shot.opens == tag.closes
          or shot.closes == tag.opens
          or shot.closes == tag.closes)
    }
  }

  filmed
    .filter_map(scene => {
      shot = try scene.tags.get(subject)
      if shot.shows(tag.opens) or shot.shows(tag.closes) { scene.id } else { none }
    })
    .sorted()
}

pub fn text(production: Production, schedule: Schedule, shooting: ShootingDay) -> Text {
  (day, length) = (shooting.day, shooting.timetable.length)
  status = if production.is_approved { "approved order" } else { "DRAFT, not approved" }
  over = if shooting.minutes_over() > 0 { ", {shooting.minutes_over()} OVER" } else { "" }
  var page = "DAILY SHEET  {wording.short_date(day.date)} {day.date.year}  ({status})\n"
  page.add("Call {wording.clock(day.call)}, wrap {wording.clock(day.call + length)}. ")
  page.add("{length} of {day.limit} min{over}.\n")
  if shooting.timetable.slots.is_empty() { page.add("\nNo scenes.\n") }

  var begins = Int(day.call)
  for slot in shooting.timetable.slots {
    page.add("\n")
    scene = schedule.order[slot.at]
    for at, work in wording.preparation(slot, scene) {
      page.add("{if at == 0 { time_column(begins) } else { indent }}{work}\n")
    }

    begins = day.call + slot.ends
    add_scene(edit page, production.filmed, scene, slot, begins - scene.minutes)
  }

  page
}

fn time_column(minutes: Int) -> Text { "{wording.clock(minutes)} ".pad_end(indent.size) }

fn add_scene(edit page: Text, filmed: [Scene], scene: Scene, slot: Slot, starts: Int) {
  mark = if slot.at < filmed.size { " (filmed)" } else { "" }
  page.add("{time_column(starts)}SCENE {scene.id}  {scene.title}{mark}\n")
  page.add("{indent}{scene.location}, {scene.minutes} min\n")
  for subject, tag in scene.tags {
    page.add("{indent}{subject}: {tag}\n")

    // A scene that's filmed had to match only those that came before it.
    matches = must_match(filmed.first_items(slot.at), subject, tag)
    if matches.is_empty() {
      page.add("{indent}  Nothing filmed to match.\n")
    } else {
      add_wrapped(edit page, "Must match", matches)
    }

    if matches.size > 2 {
      add_wrapped(edit page, "Nearest in the story", nearest(matches, scene.id))
    }
  }
}

// Returns the matches just before and just after a scene, which the audience will compare it with.
fn nearest(matches: [SceneId], id: SceneId) -> [SceneId] {
  after = matches.partition_point(each => each < id)
  matches[max(after - 1, 0)..min(after + 1, matches.size)]
}

fn add_wrapped(edit page: Text, label: Str, ids: [SceneId]) {
  var line = "{indent}  {label}:"
  for id in ids {
    word = " {id}"
    if line.size + word.size > page_width {
      page.add("{line}\n")
      line = "{indent}   "
    }

    line.add(word)
  }

  page.add("{line}\n")
}
