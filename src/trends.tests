import random

const beam_count = 200

// Runs sweeps that miss some beams, and returns the errors in the last of them. `level_of` is given
// the sweep, the beam, and how many points came before.
fn errors_of(level_of: fn(Int, Int, Int) -> Level) -> List<Int> {
  var trend = Trend.new(beam_count), errors = List<Int>(), count = 0
  for sweep in 0..5 {
    errors.clear()
    for index in 0..beam_count {
      if (index + 5 * sweep) % 17 == 0 { continue }

      clue = Clue.beam(BeamIndexes { index, next: (index + 1) % beam_count })
      forecast = trend.forecast(clue)
      level = level_of(sweep, index, count)
      errors.push((level - forecast.level).abs())
      trend.learn(clue, forecast, level)
      count += 1
    }
  }

  errors
}

test "constants, bands and point numbers are predicted exactly" {
  expect errors_of((_, _, _) => 77).sum() == 0
  expect errors_of((_, index, _) => index * index * 7919 % 256).sum() == 0
  expect errors_of((_, _, count) => 1000 - 10 * count).sum() == 0
  expect errors_of((sweep, index, _) => 3 * (sweep * beam_count + index)).sum() == 0
}

test "noise on a slope is averaged away" {
  var rng = random.new(1)
  errors = errors_of((sweep, index, _) => {
    // The sweep is a full circle, so the slope has to come back down.
    9 * min(index, beam_count - index)
      + 20 * sweep
      + (25.0 * rng.normal()).to_int_clamped(-999, 999)
  })

  // The noise alone makes for 20, and guessing the last level for 30.
  expect errors.sum() < 26 * errors.size
}

test "a wild level doesn't spoil the guesses around it" {
  var rng = random.new(1)
  errors = errors_of((_, _, count) => if count % 23 == 0 { 90_000 } else { 500 + rng.below(50) })
  expect errors.count(error => error > 50) <= errors.size / 23 + 1
}

test "a point with no beam counts on from the last that had one" {
  var trend = Trend.new(none), wrong = 0
  for at in 1..100 {
    clue = Clue.beside(at * at * at)
    forecast = trend.forecast(clue)
    wrong += Int(forecast.level != at * at * at + 1)
    trend.learn(clue, forecast, at * at * at + 1)
  }

  expect wrong <= 3
}

test "any levels and clues leave the memory the same size" (points: List<(Clue, Level)>) {
  var trend = Trend.new(256)
  for (clue, level) in points { trend.learn(clue, trend.forecast(clue), level) }
  expect trend.beam_count() == 256
}
