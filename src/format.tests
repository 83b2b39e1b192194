// Pins the archive's format in the corners that no small scan reaches: up to a million beams, huge
// coordinates and distances, every kind of jump, and all sizes of error.
//
// The records are made up with integers alone, so each archive is always the same, and its checksum
// stands in for a stored copy. The one without rows is what the first release would have written.
// Those with rows, and with precisions, are pinned as the releases that added them wrote them.

import crc
import random { Rng }
import ./angles { Turn, times }
import ./archives { Forged, forge_all, unpack_all }
import ./figures { Figure }
import ./lines { Places, Point }
import ./range_coder { Encoder }
import ./records { RecordCoder, Scaling, Storage }
import ./rows { Cell, Field, Lead, Row, max_columns }
import ./scanner { Beam, Head, Scanner, Shape, index_after, max_beams, max_distance, unit }
import ./styles { Scale, whole_step }

// Returns a number of up to `bits` bits, with either sign.
fn signed(edit rng: Rng, bits: Int) -> Int { rng.between(-(1 << bits), 1 << bits) }

fn any_angle(edit rng: Rng) -> angles.Angle { u64(rng.below(1 << 62)) << 2 }

fn any_scanner(edit rng: Rng, beam_count: scanner.BeamCount) -> Scanner {
  Turn { cos, sin } = angles.turn(any_angle(edit rng))
  roll = angles.turn(any_angle(edit rng))
  origin_bits = rng.below(57)
  beam_step = u64.max_value() / u64(beam_count)
  Scanner {
    origin: [
      signed(edit rng, origin_bits),
      signed(edit rng, origin_bits),
      signed(edit rng, origin_bits),
    ],
    axes: [
      [cos, sin, 0],
      [-times(sin, roll.cos), times(cos, roll.cos), roll.sin],
      [times(sin, roll.sin), -times(cos, roll.sin), roll.cos],
    ],
    shape: Shape.all[rng.below(2)],
    first_sweep: any_angle(edit rng),
    sweep_step: beam_step *% u64.wrap(signed(edit rng, 1)) +% (any_angle(edit rng) >> 24),
    first_beam: any_angle(edit rng),
    beam_step,
    beam_count,
  }
}

// A few sweeps over a window of beams, which may straddle the first beam of the circle.
fn any_beams(edit rng: Rng, count: scanner.BeamCount) -> List<Beam> {
  first = if rng.below(2) == 0 { -40 } else { rng.below(count) }
  goes_back = rng.below(3) == 0
  var beams = List<Beam>(), sweep = signed(edit rng, rng.below(31))
  for pass in 0..6 {
    var at = 0
    while at < 100 {
      step = if goes_back and pass % 2 == 1 { 99 - at } else { at }
      beams.push(Beam { sweep: i32(sweep), index: index_after(0, first + step, count) })
      at += if rng.below(20) == 0 { rng.below(36) } else { 1 }
    }

    sweep += if rng.below(4) == 0 { signed(edit rng, 10) } else { 1 }
  }

  beams
}

// Returns a point that's close to the beam, unless it would be out of range.
fn point_near(edit rng: Rng, edit head: Head, beam: Beam, distance: scanner.Distance) -> Point? {
  ray = try head.ray(beam)
  var point: Point = [0; 3]
  point[ray.main.axis] = try lines.Coordinate.of(ray.main.guess(distance).nearest)
  for side in ray.sides {
    off = if rng.below(30) == 0 { signed(edit rng, rng.below(40)) } else { 0 }
    point[side.axis] = try lines.Coordinate.of(side.guess(distance).nearest + off)
  }

  if ray.distance_to(point[ray.main.axis]) is none { none } else { point }
}

fn any_pattern(edit rng: Rng) -> List<u8> {
  letter = u8(rng.below(26)) + 'a'
  concat([[letter, ',', letter, '\t', 'a', ' '], rng.bytes(rng.below(100))])
}

fn any_station(edit rng: Rng, edit coder: RecordCoder, device: Scanner) -> Forged {
  var encoder = Encoder.new(), text = List<u8>(), head = Head.new(device)
  var pattern = any_pattern(edit rng)
  places = Places(rng.below(10))
  coder.put_places(edit encoder, places)
  coder.put_scanner(edit encoder, device)

  range = max_distance >> rng.below(32)
  slope = signed(edit rng, rng.below(20))
  noise_bits = rng.below(u64(range).bit_width())
  for beam in any_beams(edit rng, device.beam_count) {
    if rng.below(100) == 0 {
      pattern = any_pattern(edit rng)
      line = rng.bytes(rng.below(100))
      coder.put_text(edit encoder, line)
      text.extend(line)
    }

    wall = range - unit + slope * (beam.index % 64 + beam.sweep % 8)
    distance = (wall + signed(edit rng, noise_bits)).clamp(0, max_distance)
    point = point_near(edit rng, edit head, beam, distance) else continue
    if rng.below(50) == 0 {
      coder.put_plain(edit encoder, point, pattern)
    } else {
      coder.put_hit(edit encoder, beam, point, pattern)
    }

    lines.join(pattern, point, places, edit text)
  }

  coder.put_end_of_frame(edit encoder)
  Forged { payload: encoder.finish(), text }
}

// Checks that the frames unpack to their text. Returns the size and the checksum of their archive,
// and then those of the text.
fn checksums_of(stations: [Forged]) -> ((Size, u32), (Size, u32)) {
  archive = forge_all(stations)
  text = stations.flat_map(station => station.text)
  expect unpack_all(archive) == text

  // A CRC of the whole archive would be blind, since each frame ends with its own.
  ((archive.size, crc.crc32(0, archive.reversed())), (text.size, crc.crc32(0, text)))
}

// If this fails, archives that people already have can't be read. Don't change the checksums.
test "every kind of record is written and read as the first release did" {
  var rng = random.new(1), coder = RecordCoder.new(), stations = List<Forged>()
  for count in [1, 2, 3, 64, 65, 66, 100, 360, 1001, 10_000, 40_000, 360_000, max_beams] {
    for _ in 0..8 {
      stations.push(any_station(edit rng, edit coder, any_scanner(edit rng, count)))
    }
  }

  expect checksums_of(stations) == ((134_784, 3098923040), (3_639_452, 1757811029))
}

fn any_scale(edit rng: Rng) -> Scale {
  Scale {
    places: u8(rng.below(7)),
    step: whole_step + if rng.below(2) == 0 { 0 } else { rng.below(1 << rng.below(40)) },
    has_codes: rng.below(5) == 0,
  }
}

// Most columns are a count, a band or a noisy slope on their scale, with a wild number now and
// then.
fn any_cell(edit rng: Rng, column: Int, scale: Scale, beam: Beam, count: Int) -> Cell {
  if rng.below(40) == 0 { return none }

  level = match column % 4 {
    0 => 3 * count
    1 => beam.index * beam.index % 11
    2 => 40 * (beam.index % 64 - beam.sweep % 8) + signed(edit rng, column)
    else => if rng.below(9) == 0 { signed(edit rng, rng.below(49)) } else { 7 }
  }

  units = scale.units_at(level)
  var digits = units.abs(), needed = scale.places + u8(rng.below(50) == 0)
  while needed > 0 and digits % 10 == 0 {
    digits /= 10
    needed -= 1
  }

  shown = if column % 2 == 0 { needed } else { max(needed, scale.places) }
  figure = Figure { is_negative: units < 0, digits, needed, shown }
  var text = List<u8>()
  figure.print(edit text)
  Field {
    gap: u16(column % 2),
    padding: u16(if column % 3 == 0 { 30 - text.size } else { 1 }),
    figure,
  }
}

fn station_with_rows(
  edit rng: Rng,
  edit coder: RecordCoder,
  device: Scanner,
  has_precisions: Bool,
) -> Forged {
  var encoder = Encoder.new(), text = List<u8>(), head = Head.new(device)
  coder.put_scanner(edit encoder, device)
  if not coder.has_rows { coder.put_rows(edit encoder) }
  var scales = List.filled_by(1 + rng.below(max_columns), _ => any_scale(edit rng))
  if has_precisions {
    for edit scale in scales { scale.precision = 1 + rng.below(1 + rng.below(15)) }
  }

  for column, scale in scales {
    for storage in Storage.all {
      if rng.below(8) > 0 {
        coder.put_scale(edit encoder, Scaling { storage, column, scale })
      }
    }
  }

  pattern = "peg;a,a,a{",".repeat(max_columns)}\n"
  for count, beam in any_beams(edit rng, device.beam_count) {
    point = point_near(edit rng, edit head, beam, 5000 * unit) else continue
    size = if rng.below(30) == 0 { 1 + rng.below(scales.size) } else { scales.size }
    row = Row {
      lead: Lead { bytes: 4, cells: 1 },
      cells: List.filled_by(
        size,
        column => any_cell(edit rng, column, scales[column], beam, count),
      ),
    }

    if rng.below(10) == 0 {
      coder.put_plain(edit encoder, point, pattern, row)
    } else {
      coder.put_hit(edit encoder, beam, point, pattern, row)
    }

    expect rows.join(pattern, point, 0, row, edit text)
  }

  coder.put_end_of_frame(edit encoder)
  Forged { payload: encoder.finish(), text }
}

fn checksums_with_rows(has_precisions: Bool) -> ((Size, u32), (Size, u32)) {
  var rng = random.new(2), coder = RecordCoder.new(), stations = List<Forged>()
  for count in [1, 2, 65, 100, 360, 40_000, 100, 360] {
    device = any_scanner(edit rng, count)
    stations.push(station_with_rows(edit rng, edit coder, device, has_precisions))
  }

  checksums_of(stations)
}

// If these fail, archives with further numbers can't be read. Don't change the checksums.
test "rows and scales are written and read as they first were" {
  expect checksums_with_rows(has_precisions: false) == ((22_897, 1930929757), (490_864, 1614506840))
}

test "so are scales with a precision" {
  expect checksums_with_rows(has_precisions: true) == ((27_913, 3293283753), (539_156, 1848170419))
}
