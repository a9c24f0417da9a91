// A breakdown is the script as a spreadsheet, with a row for each scene and a column for each
// subject. This says how one is spelled, and writes it.
import csv
import ./production { Production }
import ./scene { Tag }

// The columns that come before the subjects'.
pub const headings: List<Text> = ["Episode", "Scene", "Title", "Location", "Minutes"]

// Without this, a spreadsheet may not take the file for UTF-8.
pub const byte_order_mark = "\u{feff}"

pub fn tag_cell(tag: Tag) -> Text {
  if tag.opens == tag.closes { tag.opens } else { "{tag.opens} > {tag.closes}" }
}

// It puts a ' before a name that a spreadsheet would run as a formula, or turn into a date.
fn writer(columns: Size) -> csv.Writer {
  csv.Writer.for_people(',', List.filled(columns, csv.ColumnFormat.words))
}

// Has every scene, in story order.
pub fn text(production: Production) -> Text {
  subjects: List<Text> = production.plan.subjects.map(subject => subject.name)
  var sheet = writer(headings.size + subjects.size)
  sheet.write_row(headings + subjects)
  for scene in production.order().sorted_by(each => each.id) {
    id = scene.id
    details: List<Text> = [
      "{id.episode}",
      "{id.number}{id.letter}",
      scene.title,
      scene.location,
      "{scene.minutes}",
    ]
    tags = subjects.map(name => scene.tags.get(name).map(tag => tag_cell(tag)) else "")
    sheet.write_row(details + tags)
  }

  byte_order_mark + sheet.take_text()
}
