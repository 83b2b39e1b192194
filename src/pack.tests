import random { Rng }
import ./archives { expect_round_trip }
import ./rows { Row }
import ./scanner
import ./tunnel { Rig, Shot, text_of }

type SmallBatch = Int where 1 <= it <= 200

test "any bytes come back" (text: List<u8>, skip: Skip) { _ = expect_round_trip(text, skip: skip) }

test "any points come back, wherever the batches end" (points: List<Point>, limit: SmallBatch) {
  _ = expect_round_trip(points.map(([x, y, z]) => "{x} {y} {z}\n").join(""), limit)
}

test "headers, comments, odd spellings and a missing last newline come back" {
  _ = expect_round_trip(
    each(
      "",
      "\n\n",
      "3\r\n1.000,2.000,-0.000,17\r\n# moved\r\n1.001,2.5,3,18\r\n1e3 nan 4",
      "999999999999999 -999999999999999 0\n-999999999999999 999999999999999 1000000000000000\n",
    )
  )
}

test "noise with no newlines comes back, across several frames" {
  var rng = random.new(1)
  noise = rng.bytes(3 * archive_writer.full_payload_size).filter(byte => byte != '\n')
  _ = expect_round_trip(noise)
}

test "a scan comes back, and takes under six bits a point" {
  points = Rig { shape: each(scanner.Shape.all), first_sweep: 30.0 }.points()
  expect 8 * expect_round_trip(text_of(points)) < 6 * points.size
}

test "a scanner carries on from one batch to the next" {
  text = text_of(Rig {}.points())
  expect expect_round_trip(text, 100_000) < expect_round_trip(text) + 200
}

test "strays cost only their own bytes" {
  rig = Rig {}
  points = rig.points()
  mixed = rig.with_strays(points, 50)
  extra = expect_round_trip(text_of(mixed)) - expect_round_trip(text_of(points))

  // A stray's three steps have 13.5 bits each, and saying that it's a stray takes 7.
  expect extra < 7 * (mixed.size - points.size)
}

test "the packer's own check notices a wrong, missing or extra point" {
  var packer = Packer.new()
  archive = packer.encode("1 2 3\n4 5 6\n")
  (text, is_right) = each(
    ("1 2 3\n4 5 6\n", true),
    ("1 2 3\n4 5 7\n", false),
    ("1 2 3\n", false),
    ("1 2 3\n4 5 6\n7 8 9\n", false),
  )
  var checker = Unpacker.new()
  expect self_check.unpacks_to(edit checker, archive, text) == is_right
}

// Exporters write one fixed point, usually 0 0 0, for each beam that didn't come back.
test "a scan whose missed beams are written as zeros takes under seven bits a line" {
  var points = Rig { missed: 0.0 }.points(), rng = random.new(1)
  for edit point in points {
    if rng.chance(0.35) { point = [0; 3] }
  }

  expect 8 * expect_round_trip(text_of(points)) < 7 * points.size
}

// Writes a line for each shot. `line_of` is given its x, y and z as text, and a source of noise.
fn scan_with(rig: Rig, line_of: fn(Str, Shot, edit Rng) -> Text) -> Text {
  var text = "", rng = random.new(1)
  for shot in rig.shots() {
    text.add("{line_of(text_of([shot.point]).trim(), shot, edit rng)}\n")
  }

  text
}

const misses_none = Rig { missed: 0.0 }

// Writes one line in fifty as zeros, and adds as many strays. `rest_of` returns what follows z on
// those lines, and is told whether it's a stray's.
fn with_odd_lines(scan: Str, rest_of: fn(Bool) -> Text) -> Text {
  var text = ""
  for at, line in scan.lines() {
    text.add(if at % 50 == 7 { "0 0 0{rest_of(false)}\n" } else { "{line}\n" })
    if at % 50 == 30 {
      text.add("512345.{100 + at % 900} 5412345.000 433.{999 - at % 899}{rest_of(true)}\n")
    }
  }

  text
}

fn bare_scan() -> Text { with_odd_lines(text_of(misses_none.points()), _ => "") }

test "further numbers cost little more than their noise" {
  bare = bare_scan()
  scan = scan_with(misses_none, (point, shot, edit rng) => {
    intensity = F64(5 * shot.beam - 7 * shot.sweep) + 25.0 * rng.normal()
    "{point} {intensity.to_fixed(0)} {shot.beam * shot.beam * 7919 % 256} 0.250"
  })

  full = with_odd_lines(scan, _ => " 0 0 0.500000")

  // The noise has 6.7 bits. The bands have to be learned in the first of sixty sweeps.
  expect 8 * (expect_round_trip(full) - expect_round_trip(bare)) < 8 * bare.count("\n")
}

test "any points come back with any further numbers and any skip" (
  written: List<(Point, Row)>,
  limit: SmallBatch,
  skip: Skip,
) {
  var text = List<u8>()
  for ([x, y, z], row) in written {
    text.extend("{x} {y} {z}")
    for cell in row.cells {
      text.push(' ')
      if cell is some(field) { field.figure.print(edit text) } else { text.extend("peg") }
    }

    text.push('\n')
  }

  _ = expect_round_trip(text, each(limit, batch_size), skip)
}

test "a point number before x costs almost nothing" {
  bare = bare_scan()
  var numbered = ""
  for at, line in bare.lines() { numbered.add("{at + 1} {line}\n") }
  extra = expect_round_trip(numbered, skip: 1) - expect_round_trip(bare)

  // Strays have no say in the hits' predictions, so each puts the next hit's number out by one.
  expect 8 * extra < bare.count("\n") / 2
}

test "the numbers of strays and fillers have no bearing on the hits'" {
  scan = scan_with(misses_none, (point, shot, edit rng) => {
    level = (F64(2000 + 5 * shot.beam - 7 * shot.sweep) + 25.0 * rng.normal()).round()
    "{point} {(level / 4095.0).to_fixed(6)}"
  })

  var odd = random.new(2)
  tame = with_odd_lines(scan, _ => " 0.500000")
  wild = with_odd_lines(scan, is_stray => if is_stray {
    " {odd.float().to_fixed(9)}"
  } else {
    " 0.500000"
  })

  var packer = Packer.new()
  _ = packer.pack(wild)
  expect packer.writer.records.scale(:hit, 0).map(scale => scale.level_near(1_000_000)) == 4095

  // Nine places take 30 bits, and the rest is for telling them from the fillers' number.
  strays = tame.lines().count(line => line.starts_with("512345.") and line.ends_with("0.500000"))
  expect 8 * (expect_round_trip(wild) - expect_round_trip(tame)) < 45 * strays
}

// Ways of writing a column so that only some of its fields are numbers.
type Mixture =
  | long_times
  | hex_colours
  | leading_zeros
  | some_words
  | many_words
  | codes_and_words
  | signs
  | full_floats

fn Mixture.field(self, shot: Shot, edit rng: Rng) -> Text {
  level = 900 + 2 * shot.beam - shot.sweep + rng.below(8)
  match self {
    :long_times => "1798000000.{(4 * (150 * shot.sweep + shot.beam)).zero_pad(6)}"
    :hex_colours => [7, 9, 11].map(share => (level / share + rng.below(4)).hex(2)).join("")
    :leading_zeros => (level / 10).zero_pad(3)
    :some_words => if rng.chance(0.05) { "nan" } else { "{level}" }
    :many_words => if rng.chance(0.9) { "nan" } else { "{level}" }
    :codes_and_words => ["2", "17", "crown"][rng.below(3)]
    :signs => if level > 1020 { "+{level - 1020}" } else { "{level - 1020}" }
    :full_floats => "{F64(level) / 4095.0}"
  }
}

// The field's digits are written as `zero` and the nine bytes after it.
fn size_with(mixture: Mixture, layout: Str, zero: u8) -> Size {
  text = scan_with(Rig {}, (point, shot, edit rng) => {
    field = mixture.field(shot, edit rng).bytes
      .map(byte => if byte.is_digit() { byte - '0' + zero } else { byte })
    layout
      .replace("POINT", point)
      .replace("NUMBER", "{rng.below(50)}")
      .replace("FIELD", field.utf8_lossy())
  })

  expect_round_trip(text, skip: Int(layout.starts_with("FIELD")))
}

// With letters for its digits, no field of the column is a number.
test "no column takes more than it would as text" {
  set_time_limit(120s)
  mixture = each(Mixture.all)
  layout = each("POINT FIELD", "FIELD POINT", "POINT,NUMBER,FIELD,NUMBER")
  expect 100 * size_with(mixture, layout, '0') <= 101 * size_with(mixture, layout, 'P')
}

test "a column keeps its numbers if the last sweep predicts them, though half are missing" {
  scan = scan_with(misses_none, (point, shot, edit rng) => {
    if rng.chance(0.5) { "{point} nan" } else { "{point} #{shot.beam * shot.beam * 7919 % 256}" }
  })

  text = with_odd_lines(scan, _ => "")
  expect 10 * expect_round_trip(text.replace("#", "")) < 8 * expect_round_trip(text)
}

// As C's %g writes it, or %#g if it keeps its zeros.
fn to_digits(value: F64, digits: Int, keeps_zeros: Bool) -> Text {
  first_place = value.abs().log10().floor().to_int() else 0  // Zero has no logarithm.
  fixed = value.to_fixed(digits - 1 - first_place)
  if keeps_zeros { fixed } else { copy fixed.without_trailing_zeros() }
}

// The levels wander from `lowest` to some 60 above it.
fn size_of_levels(lowest: Int, text_of_level: fn(Int) -> Text) -> Size {
  text = scan_with(Rig {}, (point, shot, edit rng) => {
    level = lowest + (shot.beam + 3 * shot.sweep) / 6 + rng.below(6)
    "{point} {text_of_level(level)}"
  })

  expect_round_trip(text)
}

// Each column passes a power of ten or more, where its count of places changes.
test "levels take about as much as whole numbers, however many digits they're written to" {
  set_time_limit(120s)
  (step, lowest) = each(
    (1.0 / 255.0, 0),
    (1.0 / 256.0, 10),
    (1.0 / 4095.0, 380),
    (1.0 / 2047.0, -30),
    (100.0 / 255.0, 5),
    (0.0174532925199, 30),
  )
  (digits, keeps_zeros) = each((6, false), (5, false), (8, false), (6, true))
  size = size_of_levels(lowest, level => to_digits(F64(level) * step, digits, keeps_zeros))
  expect 100 * size <= 110 * size_of_levels(lowest, level => "{level}")
}

// A third of each sweep is too dark to have an intensity. Each sweep is one stretch, or half of
// one.
test "a column's scale suits its whole sweep, wherever the odd part is" {
  beams = each(2048, 1024)
  rig = Rig { sweeps: 8192 / beams, beams, beam_step: 0.07, missed: 0.0 }
  sizes = [0, beams / 3, 2 * beams / 3].map(dark_start => {
    text = scan_with(rig, (point, shot, edit rng) => {
      level = if 0 <= shot.beam - dark_start < beams / 3 { 0 } else { 2000 + rng.below(64) }
      "{point} {(F64(level) / 4095.0).to_fixed(6)}"
    })

    expect_round_trip(text)
  })

  expect sizes.all(size => sizes.all(other => 100 * size <= 105 * other))
}
