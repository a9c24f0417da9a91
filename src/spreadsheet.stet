// Cells of text, in CSV as a spreadsheet opens and saves it.
import csv
import unicode
import ./units { Refusal }

// Without this, a spreadsheet may not take the file for UTF-8.
const byte_order_mark = "\u{feff}"

// `number` is the one that a spreadsheet shows beside it.
pub data Row { number: Size, cells: List<Text> }

// A row may leave off its last cells if they're empty.
pub fn Row.cell(self, column: Size) -> Str { @cells.get(column) else "" }

// `row` is a row's number, and `column` counts from 0.
pub data Mistake { row: Size, column: Size, reason: Text }

pub Mistake is Shown {
  fn text(self) -> Text { "Row {@row}, column {column_letters(@column)}: {@reason}" }
}

fn column_letters(column: Size) -> Text {
  letter = Char('A' + u8(column % 26))
  if column < 26 { "{letter}" } else { "{column_letters(column / 26 - 1)}{letter}" }
}

// It puts a ' before a cell that a spreadsheet would run as a formula, or turn into a date.
fn writer(columns: Size) -> csv.Writer {
  csv.Writer.for_people(',', List.filled(columns, csv.ColumnFormat.words))
}

pub fn text(headings: [Text], rows: [List<Text>]) -> Text {
  var sheet = writer(headings.size)
  sheet.write_row(headings)
  for row in rows { sheet.write_row(row) }
  byte_order_mark + sheet.take_text()
}

// Drops a ' only if the writer would have put it there, so that a title can be "'88 Olympics".
fn unescaped(cell: Str) -> Text {
  if not cell.has('\'') { return cell }
  plain = csv.unescape_formula(cell)
  rewritten = csv.rows(text([plain], []), ',') catch _ { panic("the writer writes valid CSV") }
  if rewritten is [[same]] and same == cell { plain } else { cell }
}

// Returns the rows that aren't empty, with their cells trimmed. It stops at a cell that isn't valid
// CSV, since there's no telling where the next begins, and adds that to `mistakes`.
pub fn read(contents: [u8], edit mistakes: List<Mistake>) -> List<Row> {
  // UTF-16 can pass for UTF-8, but has zeros in it.
  if contents.has(0) { fail wrong_encoding() }
  whole = contents.utf8() else fail wrong_encoding()
  leniency = csv.Leniency { quotes: :allow_bare, trim_around_quotes: true }
  strict = csv.repair(whole.trim_prefix(byte_order_mark), ',', leniency)

  var reader = csv.reader(strict, ','), rows = List<Row>()
  loop {
    has_row = reader.next() catch e {
      mistakes.push(Mistake {
        row: reader.row_number,
        column: broken_column(strict.lines()[reader.line - 1..].join("\n")),
        reason: "The file can't be read from here on, as {e.kind.message()}.",
      })

      false
    }

    if not has_row { return rows }
    cells: List<Text> = reader.row.map(cell => copy unicode.trim(unescaped(cell)))
    if cells.any(cell => not cell.is_empty()) {
      rows.push(Row { number: reader.row_number, cells })
    }
  }
}

// `rest` begins with a row that's broken. A reader that had read others would still have their
// cells.
fn broken_column(rest: Str) -> Size {
  var reader = csv.reader(rest, ',')
  _ = reader.next() catch _ { false }
  max(reader.row.size - 1, 0)
}

fn wrong_encoding() -> Refusal {
  Refusal { reason: `That file isn't in UTF-8. Save it as "CSV UTF-8".` }
}

expect [0, 25, 26, 701, 702].map(at => column_letters(at)) == ["A", "Z", "AA", "ZZ", "AAA"]
