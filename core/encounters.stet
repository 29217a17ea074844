// Says whether the arms keep clear of each other while each makes one move of a plan.

import ./layouts { Layout }
import ./lookouts { Lookout, Outcome, Scrutiny }
import ./searches
import ./sweeps { Sweep, Watch }
import ./tracks { Track }

// From `start` to `end` by its own clock, which is `delay` late, an arm either follows its motion
// or stands at the sample `held`.
pub data Move { start: F64, end: F64, delay: F64 = 0.0, held: Int? = none }

pub type Encounters {
  layout: read Layout,
  margin: F64,

  // Its splits pay for all of the work, apart from screening long moves.
  pub readonly sweep: Sweep,

  // None if the motions have to be swept exhaustively.
  lookout: Lookout?,

  // The tiles between the arms.
  watches: List<Watch>,

  // For each arm, both tracks, with its own cut down to the sample where it last stood.
  parked: [[Track; 2]; 2],

  // By an arm, the sample where it stands and the ends of the other's move, whether all of that
  // move passes it. If the other stands too, both ends are its sample's time.
  passes: Map<(Size, Int, u64, u64), Bool> = Map(),
}

pub fn Encounters.new(
  layout: Layout,
  take sweep: Sweep,
  take lookout: Lookout?,
  margin: F64,
) -> Encounters {
  watches = layout.between_arms.map(Watch.whole)
  tracks = [sweep.tracks[0], sweep.tracks[1]]
  Encounters { layout, margin, sweep, lookout, watches, parked: [tracks, tracks] }
}

pub fn Encounters.allow_splits(edit self, count: Size) { @sweep.allow_splits(count) }

pub fn Encounters.spend_split(edit self) -> Bool { @sweep.spend_split() }

// How many reels of long moves have been screened.
pub fn Encounters.reel_count(self) -> Int { @lookout?.reel_count else 0 }

// Whether the arms are clear in what no timing changes: where both end, and how one passes another
// that never moves. It's false if the splits run out.
pub fn Encounters.may_be_timed(edit self) -> Bool {
  for arm in 0..2 {
    (own, other) = (@sweep.tracks[arm], @sweep.tracks[1 - arm])
    from = if own.is_still() { other.start() } else { other.end() }
    if not @is_passed(arm, own.samples.size - 1, from, other.end()) { return false }
  }

  true
}

// Judges the gaps between the arms while both moves last. At most one of them may have a delay.
pub fn Encounters.judge(edit self, moves: [Move; 2], scrutiny: Scrutiny = :thorough) -> Outcome {
  claim @sweep.splits_left <= old @sweep.splits_left

  match (moves[0].held, moves[1].held) {
    (none, none) => @judge_moving(moves, scrutiny)
    (some(sample), none) => outcome_of(@is_clear_standing(0, sample, moves))
    (none, some(sample)) => outcome_of(@is_clear_standing(1, sample, moves))
    (some(sample), some(other)) => {
      time = @sweep.tracks[1].samples[other].time
      outcome_of(@is_passed_once(0, sample, time, time))
    }
  }
}

fn outcome_of(is_clear: Bool) -> Outcome {
  if is_clear { :clear } else { :trouble }
}

fn Encounters.judge_moving(edit self, moves: [Move; 2], scrutiny: Scrutiny) -> Outcome {
  late = if moves[0].delay > 0.0 { 0 } else { 1 }
  @sweep.set_delay(late, moves[late].delay)
  (start, end) = while_moving(@sweep, overlap(moves))
  if edit @lookout is some(lookout) {
    return lookout.judge(edit @sweep, :part(start, end), @margin, scrutiny)
  }

  @sweep.rewind_over(start, end, @watches)
  outcome_of(searches.is_clear(edit @sweep, @margin))
}

fn Encounters.is_clear_standing(edit self, arm: Size, sample: Int, moves: [Move; 2]) -> Bool {
  // Most holds are out of the other arm's way, and then one sweep does for every step of a pause.
  other = moves[1 - arm]
  (start, end) = overlap(moves)
  @is_passed_once(arm, sample, other.start, other.end)
    or @is_passed(arm, sample, start - other.delay, end - other.delay)
}

// The same as `is_passed`, but it only sweeps the first time that it's asked.
fn Encounters.is_passed_once(edit self, arm: Size, sample: Int, start: F64, end: F64) -> Bool {
  key = (arm, sample, start.bits(), end.bits())
  if not @passes.has(key) { @passes[key] = @is_passed(arm, sample, start, end) }

  @passes.get(key) == true
}

// Whether an arm can stand at a sample while the other goes from `start` to `end` of its motion.
fn Encounters.is_passed(edit self, arm: Size, sample: Int, start: F64, end: F64) -> Bool {
  @parked[arm][arm] = @sweep.tracks[arm].parked_at(sample)
  var sweep = Sweep(@layout, @parked[arm], @sweep.tolerance)
  sweep.allow_splits(@sweep.splits_left)
  (from, to) = while_moving(sweep, (start, end))
  sweep.rewind_over(from, to, @watches)
  is_clear = searches.is_clear(edit sweep, @margin)
  @sweep.allow_splits(sweep.splits_left)
  is_clear
}

// The time that two moves share. Where they only touch, rounding may have parted them.
fn overlap(moves: [Move; 2]) -> (F64, F64) {
  [first, second] = moves
  end = min(first.end + first.delay, second.end + second.delay)
  (min(max(first.start + first.delay, second.start + second.delay), end), end)
}

// Nothing moves outside a sweep's own times, so its first and last moments stand for the rest.
fn while_moving(sweep: Sweep, times: (F64, F64)) -> (F64, F64) {
  (times.0.clamp(sweep.start(), sweep.end()), times.1.clamp(sweep.start(), sweep.end()))
}
