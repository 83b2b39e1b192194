// Remembers the last two sweeps, and predicts each beam's distance from them.

import ./scanner { BeamCount, BeamIndex, Distance, beams_between, index_after, max_distance, unit }

// Up to this many missed beams in a row are filled in, so that prediction carries on across them.
const longest_filled_gap = 8

const trail_size = 4
const guess_count = 6

// A distance of zero stands for a beam that hasn't been seen.
const unseen = 0

// How hard a distance is to predict, in half bits of the expected error.
pub const doubt_levels = 32
pub type Doubt = Int where 0 <= it < doubt_levels

// One beam's distances in the last two sweeps that had it, and the error in predicting the latest.
data BeamHistory { latest: Distance = unseen, earlier: Distance = unseen, error: Distance = 0 }

// A beam that was just passed, with its distance in this sweep and in the one before.
data Passed { now: Distance, before: Distance }

pub data Forecast {
  distance: Distance,
  doubt: Doubt,
  before: Distance,
  guesses: [Distance; guess_count],
}

pub type Heading = Int where it == 1 or it == -1

pub type Sweeps {
  histories: List<BeamHistory>,
  pub readonly index: BeamIndex = 0,
  pub readonly heading: Heading = 1,

  // The newest comes first. After a jump there's no trail, and it has to be made up.
  trail: [Passed; trail_size] = [Passed { now: 0, before: 0 }; trail_size],
  has_trail: Bool = false,

  // Running averages of how wrong each guess has been, and how wrong their blend has.
  guess_errors: [Distance; guess_count] = [0; guess_count],
  error: Distance = 0,
} where index < histories.size <= scanner.max_beams

pub fn Sweeps.new(beam_count: BeamCount) -> Sweeps {
  Sweeps { histories: List.filled(beam_count, BeamHistory {}) }
}

pub inline fn Sweeps.beam_count(self) -> BeamCount { @histories.size }

pub inline fn Sweeps.next_index(self) -> BeamIndex { index_after(@index, @heading, @beam_count()) }

pub spec fn Sweeps.moved_to(self, index: BeamIndex) -> Sweeps {
  opaque

  require index < @beam_count()
  claim result.beam_count() == @beam_count()

  var sweeps = self
  sweeps.move_to(index)
  sweeps
}

pub spec fn Sweeps.having_learned(self, distance: Distance) -> Sweeps {
  opaque

  claim result.beam_count() == @beam_count()

  var sweeps = self
  sweeps.learn(@forecast(), distance)
  sweeps
}

// Goes to the beam whose distance comes next.
pub fn Sweeps.move_to(edit self, index: BeamIndex) {
  require index < @beam_count()

  step = beams_between(@index, index, @beam_count())
  missed = step * @heading - 1
  if @has_trail and 0 <= missed <= longest_filled_gap {
    for _ in 0..missed {
      @index = @next_index()
      forecast = @forecast()
      @remember(forecast.distance, forecast.before, @error)
    }
  } else {
    @has_trail = false
    if 0 < step.abs() <= scanner.near_beams {
      @heading = if step < 0 { -1 } else { 1 }
    }
  }

  @index = index
}

// Makes several guesses, and blends them, trusting each by how well it has done lately. Some follow
// steep or curved walls, and others average away the noise on a smooth one.
pub fn Sweeps.forecast(self) -> Forecast {
  history = @histories[@index]
  before = or_if_unseen(history.latest, @trail[0].before)
  earlier = or_if_unseen(history.earlier, before)
  next_index = @next_index()
  next = @histories[next_index]
  ahead = or_if_unseen(next.latest, before)
  further = or_if_unseen(@histories[index_after(next_index, @heading, @beam_count())].latest, ahead)

  [a, b, c, d] = if @has_trail { @trail } else { [Passed { now: before, before }; trail_size] }
  change = a.now - a.before
  mean_change = (change + b.now - b.before + c.now - c.before + d.now - d.before) / 4
  guesses = [
    in_range(before + change),
    in_range(before + 2 * change - (b.now - b.before)),
    in_range((b.before + a.before + before + ahead + further) / 5 + mean_change),
    in_range(before + mean_change),
    in_range(2 * a.now - b.now),
    in_range(2 * before - earlier),
  ]

  error = (2 * @error + history.error + next.error) / 4
  Forecast { distance: @blend(guesses), doubt: doubt_of(error), before, guesses }
}

fn Sweeps.blend(self, guesses: [Distance; guess_count]) -> Distance {
  var best = 0
  for which in 1..guess_count {
    invariant every other in 0..which { @guess_errors[best] <= @guess_errors[other] }

    if @guess_errors[which] < @guess_errors[best] { best = which }
  }

  var total = 0, weights = 0
  for which, guess in guesses {
    invariant 0 <= weights <= which * full_weight and 0 <= total <= weights * max_distance
    invariant which <= best or weights > 0

    weight = weight_of(@guess_errors[which], @guess_errors[best])
    total += weight * guess
    weights += weight
  }

  total / weights
}

const full_weight = 16 * 16 * 16

// Twice the error earns an eighth of the weight.
inline fn weight_of(error: Distance, least: Distance) -> Int {
  proved require least <= error
  claim 0 <= result <= full_weight and (error > least or result == full_weight)

  trust = (least + unit / 8) * 16 / (error + unit / 8)
  trust * trust * trust
}

// Takes in the distance that the current beam really had.
pub fn Sweeps.learn(edit self, forecast: Forecast, distance: Distance) {
  for which, guess in forecast.guesses {
    @guess_errors[which] = (3 * @guess_errors[which] + (distance - guess).abs()) / 4
  }

  error = (distance - forecast.distance).abs()
  @error = (3 * @error + error) / 4
  @remember(distance, forecast.before, error)
}

inline fn Sweeps.remember(edit self, distance: Distance, before: Distance, error: Distance) {
  @histories[@index] = BeamHistory { latest: distance, earlier: @histories[@index].latest, error }
  passed = Passed { now: distance, before }
  @trail = if @has_trail { [passed, @trail[0], @trail[1], @trail[2]] } else { [passed; trail_size] }
  @has_trail = true
}

inline fn or_if_unseen(distance: Distance, other: Distance) -> Distance {
  if distance == unseen { other } else { distance }
}

// A guess may overshoot, but a distance can't.
inline fn in_range(guess: Int) -> Distance { guess.clamp(0, max_distance) }

inline fn doubt_of(error: Distance) -> Doubt {
  eighths = u64(min(error / (unit / 8), 1 << 20))
  min((eighths * eighths).bit_width(), doubt_levels - 1)
}
