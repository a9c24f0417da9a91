// A breakdown is the script as a spreadsheet, with a row for each scene and a column for each
// subject. This says how one is spelled, and writes it.
import ./production { Production }
import ./scene { Scene, Tag }
import ./spreadsheet
import ./subject { Subject }

// The columns that come before the subjects'.
pub const headings: List<Text> = ["Episode", "Scene", "Title", "Location", "Minutes"]

pub fn tag_cell(tag: Tag) -> Text {
  if tag.opens == tag.closes { tag.opens } else { "{tag.opens} > {tag.closes}" }
}

// Has every scene, in story order.
pub fn text(production: Production) -> Text {
  subjects = production.plan.subjects
  names: List<Text> = subjects.map(subject => subject.name)
  scenes = production.order().sorted_by(scene => scene.id)
  spreadsheet.text(headings + names, scenes.map(scene => cells(scene, subjects)))
}

fn cells(scene: Scene, subjects: [Subject]) -> List<Text> {
  id = scene.id
  details: List<Text> = [
    "{id.episode}",
    "{id.number}{id.letter}",
    scene.title,
    scene.location,
    "{scene.minutes}",
  ]
  details + subjects.map(subject => scene.tags.get(subject.name).map(tag => tag_cell(tag)) else "")
}
