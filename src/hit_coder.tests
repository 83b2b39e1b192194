import random
import ./angles { one }

fn upright_scanner(shape: scanner.Shape) -> Scanner {
  Scanner {
    origin: [1234, -5678, 90],
    axes: [[one, 0, 0], [0, one, 0], [0, 0, one]],
    shape,
    first_sweep: 1 << 60,
    sweep_step: 1 << 56,
    first_beam: 12345 << 40,
    beam_step: 1 << 56,
    beam_count: 256,
  }
}

// Returns the size in bytes.
fn expect_round_trip(device: Scanner, hits: [(Beam, Point)]) -> Size {
  var encoder = Encoder.new(), writing = HitCoder.new(device)
  for (beam, point) in hits { writing.put(edit encoder, beam, point) }
  coded = encoder.finish()

  var decoder = Decoder.new(coded), reading = HitCoder.new(device)
  for (_, point) in hits { expect reading.get(edit decoder) == point }
  expect decoder.is_at_end()
  coded.size
}

fn point_on(device: Scanner, beam: Beam, distance: scanner.Distance, off: [i32; 2]) -> Point {
  var head = Head.new(device), point: Point = [0; 3]
  ray = head.ray(beam) else panic("an upright scanner has every ray")
  point[ray.main.axis] = ray.main.guess(distance).nearest
  for which, side in ray.sides { point[side.axis] = side.guess(distance).nearest + off[which] }
  point
}

data Shot { sweep: i32, index: u8, units: u32, off: [i32; 2] }

test "hits come back, in any order and however far off" (shape: scanner.Shape, shots: List<Shot>) {
  device = upright_scanner(shape)
  _ = expect_round_trip(device, shots.map(shot => {
    beam = Beam { sweep: shot.sweep, index: shot.index }
    (beam, point_on(device, beam, (Int(shot.units) + 1) * unit, shot.off))
  }))
}

test "a hit costs little more than the noise in its distance" {
  device = upright_scanner(each(scanner.Shape.all))
  var rng = random.new(1), hits = List<(Beam, Point)>()
  for sweep in 0..40 {
    for index in 0..200 {
      beam = Beam { sweep: i32(sweep), index }
      noise = (4.0 * 256.0 * rng.normal()).to_int_clamped()
      hits.push(
        (beam, point_on(device, beam, (3000 + 9 * sweep + 5 * index) * unit + noise, [0, 0]))
      )
    }
  }

  // The noise has 4.05 bits, and it takes about half a bit more to say which cell a ray is in.
  expect 8 * expect_round_trip(device, hits) < 55 * hits.size / 10
}
