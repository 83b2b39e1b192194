// Predicts the levels in one column, from the points before and from the last sweep.

import ./lines { max_coordinate }
import ./scanner { BeamCount, BeamIndex, near_beams }
import ./styles { Level }

const guess_count = 8

// How hard a level is to predict. It goes up with each bit of the expected error.
pub const doubt_levels = 12
pub type Doubt = Int where 0 <= it < doubt_levels

// A running average of an error's width, in 4,096ths of a bit.
const bit = 4096
type Cost = Int where 0 <= it <= 64 * bit

type Change = Int where -2 * max_coordinate <= it <= 2 * max_coordinate

// A hit's beam, and the one that would come next.
pub data BeamIndexes { index: BeamIndex, next: BeamIndex }

// What's known of a point, apart from the levels before it in its column.
pub type Clue =
  | beam(BeamIndexes)
  | beside(Level)  // It has no beam, and the last point that had one had this level.
  | nothing

pub data Forecast {
  level: Level,
  doubt: Doubt,
  before: Level,
  around: Level,
  beams: Int where 1 <= it <= near_beams,
  guesses: [Level; guess_count],
}

pub type Trend {
  sweep: List<Level> = [],  // Each beam's level, in the last sweep that had it.
  index: BeamIndex = 0,
  last: Level = 0,
  earlier: Level = 0,
  behind: Level = 0,  // What the last point's beam had in the sweep before.

  usual: Level = 0,  // A level that came twice in three points, such as a filler's.
  step: Change = 0,  // A change from one level to the next that came twice in a row.

  // How far the levels have lately been above those around them in the last sweep, in 16ths.
  rise: Int where -32 * max_coordinate <= it <= 32 * max_coordinate = 0,
  costs: [Cost; guess_count] = [0; guess_count],
}

// With no count of beams, it keeps no sweep.
pub fn Trend.new(beam_count: BeamCount?) -> Trend {
  claim result.beam_count() == (beam_count else 0)

  Trend { sweep: List.filled(beam_count else 0, 0) }
}

pub fn Trend.beam_count(self) -> Size { @sweep.size }

// Makes several guesses, and takes the one that has done best lately. A blend, as for distances,
// would spoil the guesses that are exact.
pub fn Trend.forecast(self, clue: Clue) -> Forecast {
  var before = @last, ahead = @last, beams = 1
  var last = @last, earlier = @earlier, behind = @behind
  match clue {
    :beam(BeamIndexes { index, next }) => if max(index, next) < @sweep.size {
      before = @sweep[index]
      ahead = @sweep[next]
      if (index - @index).abs() <= near_beams {
        beams = max((index - @index).abs(), 1)
      } else {
        // As a sweep begins, the points before it are on another part of the wall.
        last = before
        earlier = before
        behind = before
      }
    }
    :beside(level) => {
      before = level
      ahead = level
    }
    :nothing => {}
  }

  around = in_range((behind + before + ahead + 1).floor_div(3))
  guesses: [Level; guess_count] = [
    @last,
    before,
    @usual,
    in_range(@last + @step),
    in_range(@last + @step * beams),  // Some counts and clocks run on through the missed beams.
    in_range(before + last - behind),
    in_range(around + ((@rise + 8) >> 4)),
    middle_of([last, earlier, behind, before, ahead]),
  ]

  var best = 0
  for which in 1..guess_count {
    if @costs[which] < @costs[best] { best = which }
  }

  Forecast { level: guesses[best], doubt: doubt_of(@costs[best]), before, around, beams, guesses }
}

// Takes in the level that the point really had.
pub fn Trend.learn(edit self, clue: Clue, forecast: Forecast, level: Level) {
  claim @beam_count() == (old self).beam_count()

  for which, guess in forecast.guesses {
    @costs[which] = (31 * @costs[which] + bit * u64((level - guess).abs()).bit_width()) / 32
  }

  if level == @last or level == @earlier { @usual = level }
  if level - @last == @last - @earlier and forecast.beams == 1 { @step = level - @last }
  @rise = (7 * @rise + 16 * (level - forecast.around)) / 8
  @earlier = @last
  @last = level
  @behind = forecast.before
  if clue is :beam(BeamIndexes { index, .. }) and index < @sweep.size {
    @sweep[index] = level
    @index = index
  }
}

// The mean of all but the highest and the lowest, so that one wild level doesn't move it.
inline fn middle_of(levels: [Level; 5]) -> Level {
  [a, b, c, d, e] = levels
  lowest = min(min(min(a, b), min(c, d)), e)
  highest = max(max(max(a, b), max(c, d)), e)
  in_range((a + b + c + d + e - lowest - highest + 1).floor_div(3))
}

// A guess may overshoot, but a level can't.
inline fn in_range(guess: Int) -> Level { guess.clamp(-max_coordinate, max_coordinate) }

// The lowest is kept for a guess that's nearly always exact.
inline fn doubt_of(cost: Cost) -> Doubt { min((cost + 3 * bit / 4) / bit, doubt_levels - 1) }
