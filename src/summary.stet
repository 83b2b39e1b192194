// Describes an archive to a person.

import ./angles { Angle }
import ./lines { Places }
import ./records { Record }
import ./rows { Row }
import ./scanner { Scanner }

pub type Summary {
  scanners: Text = "",
  places: Places = 0,
  hits: Int = 0,
  plain_points: Int = 0,
  other_lines: Int = 0,
  numbers: Int = 0,
  most_on_a_line: Int = 0,
}

pub fn Summary.new() -> Summary { Summary {} }

pub fn Summary.add(edit self, record: Record, row: read Row?) {
  if record is :hit(_) | :plain(_) and row is some(further) {
    count = further.cells.count(cell => cell is not none)
    @numbers += count
    @most_on_a_line = max(@most_on_a_line, count)
  }

  match record {
    :hit(_) => @hits += 1
    :plain(_) => @plain_points += 1
    :text => @other_lines += 1
    :places(places) => @places = places
    :scanner(device) => @scanners.add(describe(device, @places))
    :rows | :scale(_) | :end_of_frame => {}
  }
}

pub fn Summary.report(self, text_size: Int, archive_size: Int) -> Text {
  var report = copy @scanners
  report.add(
    "{@hits.with_commas()} points on beams, {@plain_points.with_commas()} stored plainly, "
  )
  report.add("{@other_lines.with_noun("other line", "other lines")}\n")
  if @numbers > 0 {
    report.add(@numbers.with_noun("further number", "further numbers"))
    report.add(", at most {@most_on_a_line} on a line\n")
  }

  report.add("{text_size.with_commas()} bytes packed into {archive_size.with_commas()}")

  points = F64(@hits) + F64(@plain_points)
  if points > 0.0 {
    report.add(", or {(8.0 * F64(archive_size) / points).to_fixed(2)} bits a point")
  }

  report + "\n"
}

fn describe(device: Scanner, places: Places) -> Text {
  units = device.origin.map(position => (position + scanner.unit / 2) >> scanner.fine_bits)
  origin = units.map(count => (F64(count) / F64(10).powi(places)).to_fixed(places)).join(" ")

  // The points can't tell a scanner from one that's upside down.
  [x, y, z] = device.axes[2]
  tilt = F64(x).hypot(F64(y)).atan2(F64(z).abs()).to_degrees()
  swept = match device.shape {
    :fan => "elevation"
    :cone => "azimuth"
  }

  "scanner at {origin}, tilted {tilt.to_fixed(2)}°\n"
    + "  sweeps in {swept} by {in_degrees(device.beam_step)}°, "
    + "and turns by {in_degrees(device.sweep_step)}° between sweeps\n"
}

fn in_degrees(step: Angle) -> Text { (360.0 * F64(Int.wrap(step)).abs().ldexp(-64)).to_fixed(4) }
