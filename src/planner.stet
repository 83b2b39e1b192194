// Decides when to search for a scanner, and whether to switch to the one that's found.
//
// A file may hold several stations, or stretches that aren't a scan at all, and an estimate slowly
// drifts off as a long scan goes on. So the points are judged a stretch at a time.

import ./lines { Point }
import ./scanner { Beam, Scanner }
import ./search
import ./tracker { Tracker }

const stretch_size = 2048

// Penalties are roughly in bits. A snug point has none.
const stray_penalty = 8
const switch_penalty = 500

// A search costs as much as packing dozens of stretches, so each that fails doubles the wait.
const shortest_wait = 4
const longest_wait = 512

// How to store a stretch of points. Each has a beam, or else is stored plainly.
pub data Plan { new_scanner: Scanner? = none, beams: List<Beam?> = [] }

// How well a tracker did on a stretch, and the state that it ended in.
data Trial { tracker: Tracker?, beams: List<Beam?>, penalty: Int }

pub type Planner {
  tracker: Tracker? = none,
  wait: Int = shortest_wait,
  stretches_left: Size = 0,
  accepted_penalty: Int = 0,  // What the last search couldn't improve on.
}

pub fn Planner.new() -> Planner { Planner {} }

// Plans the first stretch of the points. The rest are there to search, and to confirm jumps.
pub fn Planner.plan(edit self, points: [Point]) -> Plan {
  require points.size > 0

  var trial = try_tracker(@tracker, points), new_scanner: Scanner? = none
  @stretches_left = max(@stretches_left - 1, 0)
  bar = if @stretches_left == 0 { 0 } else { 2 * @accepted_penalty }
  if trial.penalty > bar + switch_penalty {
    if better_trial(points, trial.penalty) is some(better) {
      new_scanner = better.tracker.map(follower => follower.scanner())
      trial = better
      @wait = shortest_wait
    } else {
      @wait = min(2 * @wait, longest_wait)
    }

    @stretches_left = @wait
    @accepted_penalty = trial.penalty
  }

  @tracker = trial.tracker
  Plan { new_scanner, beams: take trial.beams }
}

// More points give a sharper estimate, but most of them may be from a later station. So this
// searches fewer and fewer, until it finds a scanner that suits the first stretch.
fn better_trial(points: [Point], to_beat: Int) -> Trial? {
  var size = points.size
  loop {
    if search.find_scanner(points[..size]) is some(found) {
      trial = try_tracker(Tracker.new(found.grid, found.jitter), points)
      if trial.penalty + switch_penalty < to_beat * 4 / 5 { return trial }
    }

    if size <= stretch_size { return none }
    size /= 4
  }
}

fn try_tracker(take tracker: Tracker?, points: [Point]) -> Trial {
  size = min(points.size, stretch_size)
  var beams: List<Beam?> = List.filled(size, none), penalty = stray_penalty * size
  if edit tracker is some(follower) {
    for at in 0..size {
      placed = follower.place(points[at..]) else continue
      beams[at] = placed.beam
      penalty -= stray_penalty - min(u64(max(placed.excess, 0) / 16).bit_width(), stray_penalty - 1)
    }
  }

  Trial { tracker, beams, penalty }
}
