// A daily sheet: the day's timetable, and the filmed scenes that each of its scenes must match.
import ./plan { Day }
import ./production { Production }
import ./scene { Scene, SceneId, Tag, spelling }
import ./schedule { Schedule, ShootingDay }
import ./timetable { Slot }
import ./wording

const page_width = 78
const indent = "         "
const no_match = "{indent}  Nothing filmed to match.\n"
const continuation = "\n{indent}   "

// Returns the filmed scenes that show this subject in a state that the tag needs, in story order.
pub fn must_match(filmed: [Scene], subject: Str, tag: Tag) -> List<SceneId> {
  claim every id: SceneId {
    result.has(id) == any scene in filmed {
      scene.id == id
        and scene.tags.get(subject) is some(shot)
        and (shot.opens == tag.opens
          or shot.opens == tag.closes
          or shot.closes == tag.opens
          or shot.closes == tag.closes)
    }
  }

  filmed
    .filter_map(scene => {
      shot = try scene.tags.get(subject)
      if shot.shows(tag.opens) or shot.shows(tag.closes) { scene.id } else { none }
    })
    .sorted()
}

pub fn text(production: Production, schedule: Schedule, shooting: ShootingDay) -> Text {
  // A scene has to match all that's filmed. One that's filmed had to match only those before it.
  claim every slot in shooting.timetable.slots {
    schedule.order.get(slot.at) is some(scene)
      and result.contains(
        scene_lines(
          production.filmed[..min(slot.at, production.filmed.size)],
          scene,
          slot.at < production.filmed.size,
        )
      )
  }

  var page = heading(shooting, production.is_approved), begins = Int(shooting.day.call)
  for done, slot in shooting.timetable.slots {
    invariant every each in shooting.timetable.slots[..done] {
      schedule.order.get(each.at) is some(shot)
        and page.contains(
          scene_lines(
            production.filmed[..min(each.at, production.filmed.size)],
            shot,
            each.at < production.filmed.size,
          )
        )
    }

    scene = schedule.order[slot.at]
    ends = shooting.day.call + slot.ends
    page.add(lead_in(slot, scene, begins, ends - scene.minutes))
    page.add(
      scene_lines(production.filmed.first_items(slot.at), scene, slot.at < production.filmed.size)
    )
    page.add(call_warning(schedule.entries[slot.at].runs_into))
    begins = ends
  }

  page
}

fn heading(shooting: ShootingDay, is_approved: Bool) -> Text {
  (day, length) = (shooting.day, shooting.timetable.length)
  status = if is_approved { "approved order" } else { "DRAFT, not approved" }
  over = if shooting.minutes_over() > 0 { ", {shooting.minutes_over()} OVER" } else { "" }
  var lines = "DAILY SHEET  {wording.short_date(day.date)} {day.date.year}  ({status})\n"
  lines.add("Call {wording.clock(day.call)}, wrap {wording.clock(day.call + length)}. ")
  lines.add("{length} of {day.limit} min{over}.\n")
  if shooting.timetable.slots.is_empty() { lines.add("\nNo scenes.\n") }
  lines
}

// Lists the work that `begins` before a scene, and ends with the time that the scene `starts`.
fn lead_in(slot: Slot, scene: Scene, begins: Int, starts: Int) -> Text {
  var lines = "\n"
  for at, work in wording.preparation(slot, scene) {
    lines.add("{if at == 0 { time_column(begins) } else { indent }}{work}\n")
  }

  lines + time_column(starts)
}

fn call_warning(runs_into: Day?) -> Text {
  later = runs_into else return ""
  "{indent}! {wording.runs_into(later)}\n"
}

fn time_column(minutes: Int) -> Text { "{wording.clock(minutes)} ".pad_end(indent.size) }

// `earlier` has the scenes that it may have to match.
fn scene_lines(earlier: [Scene], scene: Scene, is_filmed: Bool) -> Text {
  claim result.starts_with("SCENE " + spelling(scene.id) + " ")
  claim every subject, tag in scene.tags {
    result.contains(tag_lines(must_match(earlier, subject, tag), scene.id, subject, tag))
  }

  var lines = "SCENE {scene.id}  {scene.title}{if is_filmed { " (filmed)" } else { "" }}\n"
  lines.add("{indent}{scene.location}, {scene.minutes} min\n")
  for subject, tag in scene.tags {
    lines.add(tag_lines(must_match(earlier, subject, tag), scene.id, subject, tag))
  }

  lines
}

fn tag_lines(matches: [SceneId], id: SceneId, subject: Str, tag: Tag) -> Text {
  claim result.starts_with(
    "{indent}{subject}: {tag}\n{if matches.is_empty() { no_match } else { wrapped("Must match", matches) }}"
  )

  var lines = "{indent}{subject}: {tag}\n"
  lines.add(if matches.is_empty() { no_match } else { wrapped("Must match", matches) })
  if matches.size > 2 {
    lines.add(wrapped("Nearest in the story", nearest(matches, id)))
  }

  lines
}

// Returns the matches just before and just after a scene, which the audience will compare it with.
fn nearest(matches: [SceneId], id: SceneId) -> [SceneId] {
  after = matches.partition_point(each => each < id)
  matches[max(after - 1, 0)..min(after + 1, matches.size)]
}

fn wrapped(label: Str, ids: [SceneId]) -> Text {
  // It reads as the label and then each of the ids, wherever its lines are broken.
  claim result.word_list() == "{indent}  {label}:".word_list() + ids.map(id => spelling(id))

  var lines = "{indent}  {label}:", line_start = 0
  for done, id in ids {
    invariant lines.word_list()
      == "{indent}  {label}:".word_list() + ids[..done].map(each => spelling(each))

    word = " {id}"
    if lines.size - line_start + word.size > page_width {
      line_start = lines.size + 1
      proof words_join(lines, continuation)
      lines.add(continuation)
    }

    proof words_join(lines, word)
    proof id_is_one_word(id)
    lines.add(word)
  }

  proof words_join(lines, "\n")
  lines.add("\n")
  lines
}

proof fn words_join(before: [u8], after: [u8]) {
  require after.size > 0 and (after[0] == ' ' or after[0] == '\n')

  claim (before + after).word_list() == before.word_list() + after.word_list()
}

proof fn id_is_one_word(id: SceneId) { claim (" " + spelling(id)).word_list() == [spelling(id)] }
