// Decides when to search for a scanner, and whether to switch to the one that's found.
//
// A file may hold several stations, or stretches that aren't a scan at all, and an estimate slowly
// drifts off as a long scan goes on. So the points are judged a stretch at a time.

import ./fillers
import ./lines { Point }
import ./scanner { Beam, Scanner, unit }
import ./search { attempts_made }
import ./tracker { Tracker, is_near }

const stretch_size = 2048

// Penalties are roughly the bits that a point takes, beyond those of one that's right on the next
// beam.
const jump_penalty = 4
const switch_penalty = 100

// A stretch's penalty. No point's is above two for each bit of an Int, and a few more.
const max_point_penalty = 2 * 64 + jump_penalty
type Penalty = Int where 0 <= it <= stretch_size * max_point_penalty

// A stretch's penalty has to be above this to be worth a search.
const tolerable_penalty = 500

// Below this, the scanner serves a stretch, so a search would only refine it and not replace it.
fn serving_limit(plain_penalty: Penalty) -> Int { plain_penalty * 2 / 3 }

// Below this, with the switch paid for, a scanner that was found is worth adopting.
fn adopting_limit(to_beat: Penalty) -> Int { to_beat * 4 / 5 }

// Below this, a scanner that was found is surely the stretch's own, so the search can stop.
fn convincing_limit(plain_penalty: Penalty) -> Int { plain_penalty / 3 }

// A search costs as much as packing dozens of stretches, so each that fails doubles the wait.
const shortest_wait = 1
const longest_wait = 512

// Searches are also paid for, in credits, so that no input can keep the packer searching. The limit
// is what one search may spend if it tries everything.
const attempt_price = 16
const max_credits = 75 * attempt_price

// What a stretch earns. One that a scanner serves has saved enough to pay for finding the next, but
// that comes out of the scanner's reward, or else one that's often lost would pay for no end of
// searches.
const served_earnings = 4 * attempt_price
const steady_earnings = 2
const refining_earnings = 1

// How to store a stretch of points. Each has a beam, or else is stored plainly.
pub data Plan { new_scanner: Scanner? = none, beams: List<Beam?> = [] }

type Percent = Int where 0 <= it <= 100

// How well a tracker did on a stretch, and the state that it ended in.
data Trial {
  tracker: Tracker?,
  beams: List<Beam?>,
  penalty: Penalty,
  in_turn: Percent,  // How many of the hits were on the next beam.
}

// Whether its scanner seems to be the one that measured the points. Where beams are a few units
// apart, any point is near one, even another station's. But those don't take the beams in turn.
fn Trial.is_served(self, points: [Point], usual_in_turn: Percent) -> Bool {
  if @penalty <= tolerable_penalty { return true }
  @in_turn >= usual_in_turn / 2 and @penalty < serving_limit(plain_penalty_of(points))
}

spec fn scanner_of(tracker: Tracker?) -> Scanner? { tracker.map(follower => follower.scanner()) }

// Whether each point that has a beam is close to it.
pub spec fn are_near(device: Scanner?, beams: [Beam?], points: [Point]) -> Bool {
  beams.size <= points.size and every at in 0..beams.size {
    if beams[at] is some(beam) { device is some(known) and is_near(known, beam, points[at]) }
  }
}

spec fn Trial.suits(self, points: [Point]) -> Bool {
  @beams.size == min(points.size, stretch_size) and are_near(scanner_of(@tracker), @beams, points)
}

type Credits = Int where 0 <= it <= max_credits

// Paces the searches that have one purpose.
type Pacer {
  credits: Credits,
  wait: Int where shortest_wait <= it <= longest_wait = shortest_wait,
  stretches_left: Int where 0 <= it <= longest_wait = 0,
  accepted_penalty: Penalty = 0,  // What the last search couldn't improve on.
}

// A scanner whose beams wander always seems to need refining. That's paced apart from finding one,
// so that it can't hold up the search for the next station.
pub type Planner {
  tracker: Tracker? = none,
  reward: Credits = 0,         // What the scanner may still earn by serving stretches.
  usual_in_turn: Percent = 0,  // A running average, over the stretches that it has served.
  finding: Pacer = Pacer { credits: max_credits },
  refining: Pacer = Pacer { credits: 8 * attempt_price },
  pub readonly may_search: Bool = true,
}

pub fn Planner.new() -> Planner { Planner {} }

pub spec fn Planner.scanner(self) -> Scanner? { scanner_of(@tracker) }

pub fn Planner.has_scanner(self) -> Bool { @tracker is not none }

// From now on it keeps to the scanner that it has.
pub fn Planner.stop_searching(edit self) { @may_search = false }

spec fn Planner.credits(self) -> Int { @finding.credits + @refining.credits + @reward }

// Plans the first stretch of the points. The rest are there to search, and to confirm jumps.
pub fn Planner.plan(edit self, points: [Point]) -> Plan {
  require points.size > 0

  // A point that's far from every beam is stored plainly.
  claim are_near(@scanner(), result.beams, points)
  claim result.beams.size == min(points.size, stretch_size)
  claim @scanner() is none or @scanner() == (result.new_scanner else (old self).scanner())

  // Every attempt at a search is paid for. A stretch earns 3/16 of one, and a new scanner 75.
  claim 16 * attempts_made() + @credits()
    <= (old self).credits() + 3 + if result.new_scanner is none { 0 } else { 16 * 75 }

  claim @may_search == old @may_search and (@may_search or attempts_made() == 0)

  trial = try_tracker(@tracker, points)
  is_served = trial.is_served(points, @usual_in_turn)
  @pay_pacers(is_served)
  if is_served { @note_served(trial) }

  edit pacer = if is_served { @refining } else { @finding }
  if @may_search and pacer.search(points, trial.penalty) is some(better) { return @adopt(better) }

  @tracker = trial.tracker
  Plan { beams: take trial.beams }
}

// Gives each pacer what a stretch earns, and brings its next search one stretch nearer.
fn Planner.pay_pacers(edit self, is_served: Bool) {
  payout = if is_served { min(served_earnings, @reward) } else { 0 }
  @reward -= payout
  @finding.pass_stretch(max(payout, steady_earnings))
  @refining.pass_stretch(refining_earnings)
}

// The scanner still serves, so when it's lost, the search for the next needn't wait.
fn Planner.note_served(edit self, trial: Trial) {
  @finding.reset_wait()
  @usual_in_turn = (7 * @usual_in_turn + trial.in_turn) / 8
}

// Switches to the scanner that a search found, and returns the plan for its first stretch.
fn Planner.adopt(edit self, take trial: Trial) -> Plan {
  new_scanner = trial.tracker.map(follower => follower.scanner())
  @tracker = trial.tracker
  @reward = if new_scanner is none { 0 } else { max_credits }
  @refining.reset_wait()

  // It was chosen for this stretch, and will do worse on others.
  @usual_in_turn = trial.in_turn / 2
  Plan { new_scanner, beams: take trial.beams }
}

fn Pacer.pass_stretch(edit self, earnings: Credits) {
  @credits = min(@credits + earnings, max_credits)
  @stretches_left = max(@stretches_left - 1, 0)
}

// Forgets the searches so far, so that the next is due at once. The credits stay as they are.
fn Pacer.reset_wait(edit self) {
  @wait = shortest_wait
  @stretches_left = 0
  @accepted_penalty = 0
}

// Returns a better trial, if a search is due and finds one.
fn Pacer.search(edit self, points: [Point], penalty: Penalty) -> Trial? {
  claim attempt_price * attempts_made() == old @credits - @credits
  claim if result is some(trial) { trial.suits(points) }

  bar = if @stretches_left == 0 { 0 } else { 2 * @accepted_penalty }
  if penalty <= bar + tolerable_penalty { return none }

  var attempts: Size = @credits / attempt_price
  better = better_trial(points, penalty, edit attempts)
  @credits = attempts * attempt_price + @credits % attempt_price
  @wait = if better is none { min(2 * @wait, longest_wait) } else { shortest_wait }
  @stretches_left = @wait
  @accepted_penalty = better?.penalty else penalty
  better
}

// More points give a sharper estimate, but most of them may be junk, or from a later station. So
// this searches fewer and fewer, until it finds a scanner that suits the first stretch well.
fn better_trial(points: [Point], to_beat: Penalty, edit attempts: Size) -> Trial? {
  claim attempts_made() == old attempts - attempts
  claim if result is some(trial) { trial.suits(points) }

  measured = fillers.leave_out(points)
  var best: Trial? = none, size = measured.size
  plain_penalty = plain_penalty_of(points)
  loop {
    if search.find_scanner(measured[..size], edit attempts) is some(found) {
      trial = try_tracker(Tracker.new(found.grid, found.jitter, found.reach), points)
      if trial.penalty + switch_penalty < adopting_limit(best?.penalty else to_beat) {
        best = trial
      }

      // Fewer points are no help if these agree on a scanner, and it's the first stretch's.
      is_agreed = found.jitter == 0.0 or found.evidence > search.ample_evidence
      if is_agreed and trial.penalty < convincing_limit(plain_penalty) { return best }
    }

    if size <= stretch_size { return best }
    size = max(size / 6, stretch_size)
  }
}

// The first stretch's penalty, if all its points were stored plainly.
fn plain_penalty_of(points: [Point]) -> Penalty { try_tracker(none, points).penalty }

fn try_tracker(take tracker: Tracker?, points: [Point]) -> Trial {
  claim result.suits(points) and scanner_of(result.tracker) == scanner_of(old tracker)

  size = min(points.size, stretch_size)
  var beams: List<Beam?> = List.filled(size, none), penalty = 0, hits = 0, jumps = 0
  for at in 0..size {
    invariant 0 <= penalty <= at * max_point_penalty and 0 <= jumps <= hits <= at

    if edit tracker is some(follower) {
      expected = follower.next_beam()
      if follower.assign(points[at..]) is some(hit) {
        beams[at] = hit.beam
        jump = Int(hit.beam != expected)
        hits += 1
        jumps += jump
        penalty += correction_penalty(hit.excess) + jump_penalty * jump
        continue
      }
    }

    // No scanner could make a filler cheaper, so it's no reason to search for one.
    if fillers.is_repeat(points, at) { continue }

    penalty += step_penalty(points[max(at - 1, 0)], points[at])
  }

  Trial { tracker, beams, penalty, in_turn: 100 - 100 * jumps / max(hits, 1) }
}

// This begins well below one unit, so that a drifting estimate is noticed early.
inline fn correction_penalty(excess: Int) -> Int {
  sixteenths = u64(max(excess, 0) / (unit / 16))
  sixteenths.bit_width() + (sixteenths / 16).bit_width()
}

// A plain point pays for two more coordinates than a hit does.
fn step_penalty(from: Point, to: Point) -> Int {
  longest = max((to[0] - from[0]).abs(), max((to[1] - from[1]).abs(), (to[2] - from[2]).abs()))
  2 + 2 * u64(longest).bit_width()
}
