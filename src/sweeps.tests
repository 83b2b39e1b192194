// Runs sweeps over a wall, and returns the mean error in the last of them, in units.
fn mean_error(indexes: fn(Int) -> List<BeamIndex>, wall: fn(Int, Int) -> Distance) -> F64 {
  var sweeps = Sweeps.new(200), total = 0
  for sweep in 0..5 {
    total = 0
    for index in indexes(sweep) {
      sweeps.move_to(index)
      forecast = sweeps.forecast()
      total += (wall(sweep, index) - forecast.distance).abs()
      sweeps.learn(forecast, wall(sweep, index))
    }
  }

  F64(total) / F64(unit * indexes(4).size)
}

fn all_beams() -> List<BeamIndex> { List.filled_by(200, index => BeamIndex(index)) }

// Neighbors differ by hundreds of units, so only the previous sweep can predict it.
fn jagged_wall(sweep: Int, index: Int) -> Distance {
  (5000 + index * index * 7919 % 1000 + 20 * sweep) * unit
}

test "a jagged wall is predicted from the previous sweep" {
  expect mean_error(_ => all_beams(), jagged_wall) < 0.5
}

test "prediction carries on across missed beams" {
  expect mean_error(
    sweep => all_beams().filter(index => sweep < 2 or (index + sweep) % 17 > 1),
    jagged_wall,
  ) < 0.5
}

test "sweeps may go back and forth" {
  expect mean_error(
    sweep => if sweep % 2 == 0 { all_beams()[..150].reversed() } else { copy all_beams()[..150] },
    jagged_wall,
  ) < 2.0
}

test "any beams and distances leave the memory the same size" (beams: List<(u8, Distance)>) {
  var sweeps = Sweeps.new(256)
  for (index, distance) in beams {
    sweeps.move_to(index)
    sweeps.learn(sweeps.forecast(), distance)
  }

  expect sweeps.histories.size == 256
}
