// Reads a breakdown's rows as scenes, or finds all of its mistakes.
import unicode
import ./breakdown { headings }
import ./locations { Locations }
import ./parsing
import ./plan { Plan }
import ./production { Production }
import ./scene { Letter, Number, Scene, SceneId, Tag, read_number_and_letter }
import ./spreadsheet { Mistake, Row }
import ./subject { Subject }
import ./units { Name, Refusal, is_same_name }

// They're in the order of their cells.
pub data Mistakes { all: List<Mistake> }

// `states` has the subject's states by their names' keys.
data SubjectColumn { at: Size, subject: Name, states: Map<Text, Name> }

// Where things are in a row. A column is none if its heading is wrong.
data Columns {
  heading_row: Row,
  episode: Size?,
  scene: Size?,
  title: Size?,
  location: Size?,
  minutes: Size?,
  subjects: List<SubjectColumn>,
}

// A row that's being read, and the mistakes that have been found in it.
type Cells { row: read Row, mistakes: List<Mistake> = [] }

type Reader {
  plan: read Plan,
  known: Map<SceneId, Scene>,
  columns: Columns,
  locations: Locations,
  // The number of the row that each scene has had so far.
  rows: Map<SceneId, Size> = Map(),
}

// Returns a scene for each row, with no day. A known scene has its tags for the subjects that have
// no column.
pub fn read(contents: [u8], production: Production) -> List<Scene> fails Refusal | Mistakes {
  var mistakes = List<Mistake>(), scenes = List<Scene>()
  rows = spreadsheet.read(contents, edit mistakes)
  if rows.first() is some(heading_row) {
    var heading_cells = Cells { row: heading_row }
    var reader = Reader {
      plan: production.plan,
      known: Map.of(production.order(), scene => (scene.id, scene)),
      columns: read_headings(edit heading_cells, production.plan.subjects),
      locations: Locations(production),
    }

    mistakes.append(heading_cells.mistakes)
    for row in rows[1..] {
      var cells = Cells { row }
      if reader.scene(edit cells) is some(scene) { scenes.push(scene) }
      mistakes.append(cells.mistakes)
    }
  }

  if not mistakes.is_empty() {
    fail Mistakes { all: mistakes.sorted_by(mistake => (mistake.row, mistake.column)) }
  }

  if rows.is_empty() { fail Refusal { reason: "That file is empty." } }
  scenes
}

// Every mistake in a row is noted here. The cells under a wrong heading have none of their own.
fn Cells.refuse(edit self, column: Size?, take reason: Text) {
  if column is some(at) {
    @mistakes.push(Mistake { row: @row.number, column: at, reason })
  }
}

// Returns none if the cell is refused, or if its heading was.
fn Cells.read<T: Owned>(edit self, column: Size?, parse: fn(Str) -> T fails Refusal) -> T? {
  parse(@row.cell(try column)) catch refusal {
    @refuse(column, refusal.reason)
    return none
  }
}

// The first five go by their position, since a subject may have the same name as one of them.
fn read_headings(edit cells: Cells, subjects: [Subject]) -> Columns {
  var headed = List<Size>()
  for at, cell in cells.row.cells {
    if not cell.is_empty() { headed.push(at) }
  }

  // A heading that's missing belongs just after the others.
  while headed.size < headings.size {
    headed.push((headed.last() else panic("no row is empty")) + 1)
  }

  var details = List<Size?>()
  for index, heading in headings {
    at = headed[index]
    details.push(cells.read(at, cell => detail_column(cell, at, heading)))
  }

  [episode, scene, title, location, minutes] = details else panic("there are five headings")
  var columns = Columns {
    heading_row: cells.row,
    episode,
    scene,
    title,
    location,
    minutes,
    subjects: [],
  }

  for at in headed[headings.size..] {
    column = cells.read(at, cell => subject_column(cell, at, subjects)) else continue
    if columns.subjects.any(earlier => earlier.subject == column.subject) {
      cells.refuse(at, "{column.subject} has a column already.")
    }

    columns.subjects.push(column)
  }

  columns
}

fn detail_column(heading: Str, at: Size, expected: Str) -> Size {
  if heading.is_empty() {
    fail Refusal { reason: "The heading {expected} is missing." }
  }

  if not is_same_name(heading, expected) {
    fail Refusal { reason: "The heading here has to be {expected}, and not \"{heading}\"." }
  }

  at
}

fn subject_column(heading: Str, at: Size, subjects: [Subject]) -> SubjectColumn {
  subject = subjects.first_where(each => is_same_name(each.name, heading))
    else fail Refusal { reason: "There's no subject called \"{heading}\"." }
  states = Map.of(subject.states(), state => (unicode.name_key(state), state))
  SubjectColumn { at, subject: subject.name, states }
}

// Every cell is checked, even once the row is known to have a mistake.
fn Reader.scene(edit self, edit cells: Cells) -> Scene? {
  id = @scene_id(edit cells)
  had = if id is some(known) { @known.get(known) } else { none }
  title = cells.read(@columns.title, cell => parsing.name("Title", cell, had?.title, :cell))
  location =
    cells.read(@columns.location, cell => parsing.name("Location", cell, had?.location, :cell))
  minutes = cells.read(@columns.minutes, cell => parsing.minutes("Minutes", cell))
  tags = @columns.tags(edit cells, had?.tags else Map())
  @columns.refuse_strays(edit cells)
  Scene {
    id: try id,
    title: try title,
    minutes: try minutes,
    location: @locations.spell(try location, id, had?.location),
    tags,
  }
}

// Returns the id even if its episode doesn't exist or it has a row already.
fn Reader.scene_id(edit self, edit cells: Cells) -> SceneId? {
  episode = cells.read(@columns.episode, cell => parsing.number("Episode", cell))
  if episode is some(number) and not @plan.episodes.any(each => each.number == number) {
    cells.refuse(@columns.episode, "Episode {number} doesn't exist.")
  }

  (number, letter) = try cells.read(@columns.scene, cell => scene_number(cell))
  id = SceneId { episode: try episode, number, letter }
  first = @rows.get_or_insert(id, cells.row.number)
  if first != cells.row.number {
    cells.refuse(@columns.scene, "Scene {id} is in row {first} already.")
  }

  id
}

fn scene_number(cell: Str) -> (Number, Letter) {
  read_number_and_letter(cell) else fail parsing.refusal("Scene", "a number, as in 12 or 12A")
}

// Returns the scene's tags as the row changes them. An empty cell takes one away.
fn Columns.tags(self, edit cells: Cells, take tags: Map<Text, Tag>) -> Map<Text, Tag> {
  for column in @subjects {
    subject = column.subject
    if cells.row.cell(column.at).is_empty() {
      if tags.has(subject) { tags.retain((name, _) => name != subject) }
    } else if cells.read(column.at, cell => column.tag(cell, tags.get(subject))) is some(tag) {
      tags[subject] = tag
    }
  }

  tags
}

fn Columns.refuse_strays(self, edit cells: Cells) {
  for at, cell in cells.row.cells {
    if not cell.is_empty() and @heading_row.cell(at).is_empty() {
      cells.refuse(at, "\"{cell}\" is under no heading.")
    }
  }
}

// A state's name may have a > in it, so each is tried as the one that stands for a change.
fn SubjectColumn.tag(self, cell: Str, had: Tag?) -> Tag {
  var readings = List<Tag>()
  if @state(cell) is some(state) { readings.push(Tag { opens: state, closes: state }) }
  for at, byte in cell.bytes {
    if byte == '>'
        and @state(cell[..at]) is some(opens)
        and @state(cell[at + 1..]) is some(closes) {
      readings.push_unique(Tag { opens, closes })
    }
  }

  if had is some(kept) and readings.has(kept) { return kept }
  match readings {
    [only] => only
    [] => fail Refusal {
      reason: "{@subject} can't be \"{cell}\". Its states are {@states.values().join(", ")}.",
    }
    else => fail Refusal {
      reason: "{@subject} has states that give \"{cell}\" two meanings. Rename one without its >.",
    }
  }
}

fn SubjectColumn.state(self, text: Str) -> Name? { @states.get(unicode.name_key(text)) }
