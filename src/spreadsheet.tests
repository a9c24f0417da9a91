import ./fixtures { awkward_name }
import ./units { Name }

fn rows_of(contents: [u8]) -> List<Row> {
  var mistakes = List<Mistake>()
  rows = read(contents, edit mistakes)
  expect mistakes.is_empty()
  rows
}

test "rows are numbered as in a spreadsheet, whatever the line ending" {
  lines = [`"a", b `, "", " ,\u{a0},", "\"two\nlines\",\"\"\"c\"\"\"", ` "d, e" ,5" nail`]
  ending = each("\n", "\r\n")
  expect rows_of(each("", "\u{feff}") + lines.join(ending) + each("", ending.bytes)) == [
    Row { number: 1, cells: ["a", "b"] },
    Row { number: 4, cells: ["two\nlines", `"c"`] },
    Row { number: 5, cells: ["d, e", `5" nail`] },
  ]
}

test "a broken quote is a mistake, with its row and its column" {
  var mistakes = List<Mistake>()
  rows = read("\"a\n\",b,c,d\n\n1,{each(`"open`, `"shut"x`, "a\rb")},3\n4,5", edit mistakes)
  expect rows.size == 1
    and mistakes is [only]
    and "{only}".starts_with("Row 3, column B: The file can't be read from here on, as ")
}

test "another encoding is refused" {
  cp949: List<u8> = [0xbf, 0xc1, 0xbb, 0xf3]
  utf16: List<u8> = ['E', 0, 'p', 0]
  expect rows_of(each(cp949, utf16, concat([[0xff, 0xfe], utf16]))) fails wrong_encoding()
}

test "an apostrophe that a person typed is kept" {
  name = each("'88 Olympics", "'Til dawn", "'안녕'", "Ji-woo's hair", "'")
  expect rows_of(name)[0].cells == [name]
}

test "a name reads back as it was written" (drawn: Name, pieces: List<u8>) {
  name = each(drawn, awkward_name(pieces))
  trimmed: Text = unicode.trim(name)
  expect rows_of(text(["1", name, name], [["2", "", name]])).map(row => row.cells)
    == [["1", trimmed, trimmed], ["2", "", trimmed]]
}

test "any jumble of quotes and line endings is read, or has a mistake" (choices: List<u8>) {
  pieces = ["a", ",", `"`, "\n", "\r", " ", "'", "\u{feff}"]
  var mistakes = List<Mistake>()
  rows = read(choices.map(choice => pieces[choice % pieces.size]).join(""), edit mistakes)
  expect mistakes.size <= 1
  expect (rows.map(row => row.number) + mistakes.map(mistake => mistake.row)).is_sorted()
}
