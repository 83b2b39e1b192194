// Returns the pattern, and each cell's number or else "text". It checks that the line comes back.
fn split_one(line: Str, skip: Skip = 0, as_text: FieldSet = 0) -> (Text, Text)? {
  var splitter = RowSplitter.new(3, skip, as_text)
  var pattern = List<u8>()
  var row = Row {}
  var output = List<u8>()
  point = try splitter.split(line, edit pattern, edit row)
  expect join(pattern, point, 3, row, edit output) and output == line.bytes
  (pattern.utf8_lossy(), row.cells.map(cell => text_of(cell)).join(" "))
}

fn text_of(cell: Cell) -> Text {
  field = cell else return "text"
  var output = List<u8>()
  field.figure.print(edit output)
  output.utf8_lossy()
}

test "a line's further numbers are taken out of its pattern" {
  expect split_one("1 2 3\n") == ("a a a\n", "")
  expect split_one("1 2 3 -1204   18 0.500000\r\n") == ("a a a\r\n", "-1204 18 0.500000")
  expect split_one("1,2,3,,4;\t -0.000") == ("a,a,a,,;\t", "4 -0.000")
}

test "names and odd spellings stay text, and the numbers around them keep their columns" {
  expect split_one("1 2 3 4 bolt 007 1e5 5 +6\n")
    == ("a a a bolt 007 1e5 +6\n", "4 text text text 5")
  expect split_one("1 2 3e5 4\n") == ("a a ae5\n", "4")
  expect split_one("1 2 3-4 crown\n") == ("a a a-4 crown\n", "")
}

test "a field that's to stay text keeps its column too" {
  expect split_one("7 8 1 2 3 4,, 5 6\n", 2, 0b100_0010) == (" 8 a a a,, 5\n", "7 text 4 text 6")
}

test "twelve numbers are taken, however many names there are" {
  twelve = "1 2 3 4 5 6 7 8 9 10 11 12"
  expect split_one("0 0 0 {twelve} 13 14\n") == ("a a a 13 14\n", twelve)
  expect split_one("0 0 0 {"x ".repeat(30)}{twelve} 13\n")?.1 == "text ".repeat(9) + twelve
  expect split_one("1 2 0 0 0 3 4 5 6 7 8 9 10 11 12 13\n", 2) == (" a a a 13\n", twelve)
}

test "the fields before x may be numbers or names" {
  expect split_one("7,1.500,-2.031,0.250,bolt,  64\n", 1) == (",d,a,d,bolt,\n", "7 text 64")
  expect split_one("\r 5\r 1 2 3\r", 2) == ("\r 5\r a a a\r", "text text")
  expect split_one("  998 peg_a 1 2 3\n", 2) == (" peg_a a a a\n", "998 text")
  expect split_one(each("1002,5310.915,2041.342\n", "1\n", "\n", "Point,N,E,H\n"), 1) is none
}

test "a row with a place that's past the end of the pattern is refused" {
  figure = Figure { is_negative: false, digits: 1, needed: 0, shown: 0 }
  far = Field { gap: 2, padding: 0, figure }
  row = each(
    Row { lead: Lead { bytes: 7 } },
    Row { lead: Lead { cells: 1 } },
    Row { lead: Lead { bytes: 1, cells: 1 }, cells: [far] },
    Row { cells: [far] },
  )
  var output = List<u8>()
  expect not join("a a a\n", [0; 3], 0, row, edit output)
}

table Word | text: Str              | is_number: Bool {
  whole    | "17"                   | true
  negative | "-0.250"               | true
  longest  | "999999999999999"      | true
  name     | "peg"                  | false
  zeros    | "007"                  | false
  exponent | "1e5"                  | false
  too_long | "12345678901234567890" | false
}

table Gap | text: Str {
  space   | " "
  spaces  | "   "
  comma   | ", "
  mixed   | " ;\t"
}

type Before = List<(Word, Gap)> where it.size <= max_skip
type After = List<(Word, Gap)> where it.size <= 40

test "the first twelve numbers are the ones that are taken" (before: Before, after: After) {
  line = before.map(((word, gap)) => "{word.text}{gap.text}").join("")
    + "1.5 2 3"
    + after.map(((word, gap)) => "{gap.text}{word.text}").join("")
    + each("", "\n", "\r\n", " \n")
  numbers = (before + after).filter(((word, _)) => word.is_number).map(((word, _)) => word.text)
  (_, cells) = split_one(line, before.size) else panic("the line has a point")
  expect cells.words().filter(cell => cell != "text") == numbers.first_items(12)

  // It also comes back with the wrong count.
  _ = split_one(line, each(0..10))
}
