fn split_one(line: Str, places: Places) -> (Point?, Text) {
  var splitter = PointSplitter.new(places), pattern = List<u8>()
  point = splitter.split(line, edit pattern)
  (point, pattern.utf8_lossy())
}

fn is_point(line: Str) -> Bool { split_one(line, 3).0 is not none }

test "a line is split into a point and a pattern" {
  expect split_one("1.500 -2.031 0.250\n", 3) == (some([1500, -2031, 250]), "d a d\n")
  expect split_one("  7,-0.00;+3 0.81 red\r\n", 2)
    == (some([700, 0, 300]), "  a,-c;+a 0.81 red\r\n")
  expect split_one("1.250000000000 0 0", 2) == (some([125, 0, 0]), "m a a")
  expect split_one("X Y Z\n", 3) == (none, "X Y Z\n")
}

test "a number that couldn't be printed the same way again isn't a coordinate" {
  expect is_point("999999999999.999 -999999999999.999 0")
  expect not is_point(each("1000000000000 0 0", "0.0001 0 0", "01 2 3", "1. 2 3", ".5 2 3"))
  expect not is_point(each("1 2", "1-2 3", "1e3 2 3", "- 1 2 3", "1.{"0".repeat(26)} 2 3"))
}

test "the pattern settles, whether trailing zeros are kept or dropped" {
  var splitter = PointSplitter.new(3), pattern = List<u8>()
  for line in ["1.200 1.5 2", "1.234 1.234 1.234", "1.000 1.25 1.5", "0.010 3.0 3"] {
    _ = splitter.split(line, edit pattern)
  }

  expect pattern == "d b a".bytes
  _ = splitter.split("9.876 9.876 9.876", edit pattern)
  expect pattern == "d b a".bytes
}

test "the unit's places ignore a rare line, and zeros that every number ends with" {
  expect unit_places("") == 0
  expect unit_places("0.123456 peg 1.5 2.25 3\n", 2) == 2
  expect unit_places("1.50 2.25 3.00\n1.123 0 0\n") == 3
  expect unit_places("1.123456 0 0\n" + "1.2500 2.5000 3.0000\n".repeat(200)) == 2
  expect unit_places("0 0 0\n".repeat(5000) + "1.25 2.5 3\n".repeat(5000)) == 2
}

// The lines have one width, so a sample could fall in step with the sweeps. These counts of sweeps
// put 2,048 evenly spaced lines one sweep apart, or nearly.
test "one odd line in each sweep has no say in the unit's places, wherever it is" {
  (usual, odd) = ("1.250 0 0\n", each("0.000 0 0\n", "1.125 0 0\n"))
  beams = each(200, 250, 256)
  before = each(0, 1, beams - 1)
  sweep = usual.repeat(before) + odd + usual.repeat(beams - 1 - before)
  expect unit_places(sweep.repeat(each(0..8) * 4 + 2024)) == 2
}

test "a long line is cut into pieces" {
  expect line_end("ab\ncd", 0) == 3 and line_end("ab\ncd", 3) == 5
  expect line_end("x".repeat(5000), 1) == 1 + max_line_size
}

table Sign | text: Str {
  plain    | ""
  minus    | "-"
  plus     | "+"
}

table Gap | text: Str {
  space   | " "
  comma   | ", "
  tab     | "\t"
  nothing | ""
  letter  | "e"
}

data Written { sign: Sign, whole: u64, fraction: u16?, width: Places, zeros: Places, gap: Gap }

fn Written.text(self) -> Text {
  decimals = @fraction.map(digits => ".{digits.zero_pad(@width)}{"0".repeat(@zeros)}") else ""
  "{@sign.text}{@whole}{decimals}{@gap.text}"
}

test "joining undoes splitting" (written: List<[Written; 3]>, places: Places) {
  var splitter = PointSplitter.new(places), pattern = List<u8>()
  for numbers in written {
    line = numbers.map(number => number.text()).join("")
    if splitter.split(line, edit pattern) is some(point) {
      var output = List<u8>()
      join(pattern, point, places, edit output)
      expect output == line.bytes and pattern.size <= line.size
    } else {
      expect pattern == line.bytes
    }
  }
}

test "any point is read back from its text" (point: Point, places: Places, fewest: ShownPlaces) {
  letter = u8(fewest) + 'a'
  var line = List<u8>(), splitter = PointSplitter.new(places), pattern = List<u8>()
  join([letter, ' ', letter, ' ', letter], point, places, edit line)
  expect splitter.split(line, edit pattern) == point
}
