// Reads a breakdown's rows as scenes, or finds all of its mistakes.
import unicode
import ./breakdown { headings }
import ./locations { Locations }
import ./parsing
import ./plan { Plan }
import ./production { Production }
import ./scene { Scene, SceneId, Tag, read_number_and_letter }
import ./spreadsheet { Mistake, Row }
import ./subject { Subject }
import ./units { Name, Refusal, is_same_name }

// They're in the order of their cells.
pub data Mistakes { all: List<Mistake> }

// `states` has the subject's states by their names' keys.
data SubjectColumn { at: Size, subject: Name, states: Map<Text, Name> }

// Where things are in a row. `details` follows `headings`, and has a none where one is wrong.
data Columns { heading_row: Row, details: List<Size?>, subjects: List<SubjectColumn> }

type Reader {
  plan: read Plan,
  known: Map<SceneId, Scene>,
  columns: Columns,
  locations: Locations,
  // The number of the row that each scene has had so far.
  rows: Map<SceneId, Size> = Map(),
}

// Returns a scene for each row, with no day. A known scene has its tags for the subjects that have
// no column.
pub fn read(contents: [u8], production: Production) -> List<Scene> fails Refusal | Mistakes {
  var mistakes = List<Mistake>(), scenes = List<Scene>()
  rows = spreadsheet.read(contents, edit mistakes)
  if rows.first() is some(heading_row) {
    var reader = Reader {
      plan: production.plan,
      known: Map.of(production.order(), scene => (scene.id, scene)),
      columns: read_headings(heading_row, production.plan.subjects, edit mistakes),
      locations: Locations(production),
    }

    for row in rows[1..] {
      if reader.scene(row, edit mistakes) is some(scene) { scenes.push(scene) }
    }
  }

  if not mistakes.is_empty() {
    fail Mistakes { all: mistakes.sorted_by(mistake => (mistake.row, mistake.column)) }
  }

  if rows.is_empty() { fail Refusal { reason: "That file is empty." } }
  scenes
}

// Returns none if the cell is a mistake, or if its column is unknown because its heading was one.
fn read_cell<T: Owned>(
  row: Row,
  column: Size?,
  edit mistakes: List<Mistake>,
  parse: fn(Str) -> T fails Refusal,
) -> T? {
  at = try column
  parse(row.cell(at)) catch refusal {
    mistakes.push(Mistake { row: row.number, column: at, reason: refusal.reason })
    return none
  }
}

// The first five go by their position, since a subject may have the same name as one of them.
fn read_headings(row: Row, subjects: [Subject], edit mistakes: List<Mistake>) -> Columns {
  var headed = List<Size>()
  for at, cell in row.cells {
    if not cell.is_empty() { headed.push(at) }
  }

  // A heading that's missing belongs just after the others.
  while headed.size < headings.size {
    headed.push((headed.last() else panic("no row is empty")) + 1)
  }

  var columns = Columns { heading_row: row, details: [], subjects: [] }
  for index, heading in headings {
    at = headed[index]
    columns.details.push(read_cell(row, at, edit mistakes, cell => {
      if cell.is_empty() { fail Refusal { reason: "The heading {heading} is missing." } }
      if not is_same_name(cell, heading) {
        fail Refusal { reason: "The heading here has to be {heading}, and not \"{cell}\"." }
      }

      at
    }))
  }

  for at in headed[headings.size..] {
    column =
      read_cell(row, at, edit mistakes, cell => subject_column(cell, at, subjects)) else continue
    if columns.subjects.any(earlier => earlier.subject == column.subject) {
      mistakes.push(Mistake {
        row: row.number,
        column: at,
        reason: "{column.subject} has a column already.",
      })
    }

    columns.subjects.push(column)
  }

  columns
}

fn subject_column(heading: Str, at: Size, subjects: [Subject]) -> SubjectColumn {
  subject = subjects.first_where(each => is_same_name(each.name, heading))
    else fail Refusal { reason: "There's no subject called \"{heading}\"." }
  states = Map.of(subject.states(), state => (unicode.name_key(state), state))
  SubjectColumn { at, subject: subject.name, states }
}

// Every cell is checked, even once the row is known to have a mistake.
fn Reader.scene(edit self, row: Row, edit mistakes: List<Mistake>) -> Scene? {
  [_, _, title_at, location_at, minutes_at] = @columns.details else panic("there are five headings")
  id = @scene_id(row, edit mistakes)
  had = if id is some(known) { @known.get(known) } else { none }
  title =
    read_cell(row, title_at, edit mistakes, cell => parsing.name("Title", cell, had?.title, :cell))
  location = read_cell(
    row,
    location_at,
    edit mistakes,
    cell => parsing.name("Location", cell, had?.location, :cell),
  )
  minutes = read_cell(row, minutes_at, edit mistakes, cell => parsing.minutes("Minutes", cell))

  var tags = had?.tags else Map()
  for column in @columns.subjects {
    if row.cell(column.at).is_empty() {
      if tags.has(column.subject) { tags.retain((name, _) => name != column.subject) }
    } else if read_cell(
      row,
      column.at,
      edit mistakes,
      cell => column.tag(cell, tags.get(column.subject)),
    ) is some(tag) {
      tags[column.subject] = tag
    }
  }

  for at, cell in row.cells {
    if not cell.is_empty() and @columns.heading_row.cell(at).is_empty() {
      mistakes.push(Mistake {
        row: row.number,
        column: at,
        reason: "\"{cell}\" is under no heading.",
      })
    }
  }

  var scene = Scene {
    id: try id,
    title: try title,
    location: try location,
    minutes: try minutes,
    tags,
  }

  scene.location = @locations.spell(scene.location, scene.id, had?.location)
  scene
}

fn Reader.scene_id(edit self, row: Row, edit mistakes: List<Mistake>) -> SceneId? {
  (episode_at, scene_at) = (@columns.details[0], @columns.details[1])
  episode = read_cell(row, episode_at, edit mistakes, cell => parsing.number("Episode", cell))
  if episode is some(number)
      and episode_at is some(at)
      and not @plan.episodes.any(each => each.number == number) {
    mistakes.push(Mistake {
      row: row.number,
      column: at,
      reason: "Episode {number} doesn't exist.",
    })
  }

  (number, letter) = try read_cell(
    row,
    scene_at,
    edit mistakes,
    cell => read_number_and_letter(cell)
      else fail Refusal { reason: "Scene has to be a number, as in 12 or 12A." },
  )
  id = SceneId { episode: try episode, number, letter }
  first = @rows.get_or_insert(id, row.number)
  if first != row.number {
    mistakes.push(Mistake {
      row: row.number,
      column: try scene_at,
      reason: "Scene {id} is in row {first} already.",
    })
  }

  id
}

// A state's name may have a > in it, so each is tried as the one that stands for a change.
fn SubjectColumn.tag(self, cell: Str, had: Tag?) -> Tag {
  var readings = List<Tag>()
  if @state(cell) is some(state) { readings.push(Tag { opens: state, closes: state }) }
  for at, byte in cell.bytes {
    if byte == '>'
        and @state(cell[..at]) is some(opens)
        and @state(cell[at + 1..]) is some(closes) {
      readings.push_unique(Tag { opens, closes })
    }
  }

  if had is some(kept) and readings.has(kept) { return kept }
  match readings {
    [only] => only
    [] => fail Refusal {
      reason: "{@subject} can't be \"{cell}\". Its states are {@states.values().join(", ")}.",
    }
    else => fail Refusal {
      reason: "{@subject} has states that give \"{cell}\" two meanings. Rename one without its >.",
    }
  }
}

fn SubjectColumn.state(self, text: Str) -> Name? { @states.get(unicode.name_key(text)) }
