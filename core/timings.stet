// Searches for the best timing of two arms' pauses.
//
// A timing is built in order of time. At a halt an arm either goes on to its next, or stands and
// chooses again: for the shortest pause at first, and then for a step at a time. No choice makes a
// timing better, so if the best so far is always the one that's extended, the first to get to the
// end is the best of all.
//
// What lies ahead depends on how far one arm lags the other, and not on how they came to that. So
// the work grows with the halts times the lags, and not with the number of plans.

import ./encounters { Move }
import ./holds { Itinerary }
import ./referees { Referee }

// If one is found, it's how many steps each arm stands at each of its halts.
pub type Timing = found([List<Size>; 2]) | none_found | gave_up

// An arm is on its way to a halt, or to its end if it has no more, or else has `waited` at it for
// some steps. `steps` counts those and all before them.
data Progress { halt: Size = 0, waited: Size = 0, steps: Size = 0 }

// An arm stood at a halt. `earlier` is where the search keeps the wait before it.
data Wait { arm: Size, halt: Size, steps: Size, earlier: Size? }

// A timing that's clear up to the moves that the arms are making now. It can't finish sooner than
// `overrun` steps after the motions as supplied.
data Draft { arms: [Progress; 2], overrun: F64 = 0.0, last_wait: Size? = none }

// Drafts that come to the same one have the same choices ahead, but for how long a pause may be.
data Situation {
  halts: [Size; 2],
  lag: Int,
  is_other_held: Bool,
  could_other_be_shorter: Bool,
  must_go_on: Bool,
}

// The most steps that the drafts which came to a situation could still stand for, or -1 if none
// came. Some could stand for a single step, and others only for a shortest pause that's longer.
data Allowances { by_steps: F64 = -1.0, by_shortest: F64 = -1.0 }

// Whether the earlier drafts had all of this one's choices. Single steps can add up to any pause.
fn Allowances.cover(self, allowance: F64, can_step: Bool) -> Bool {
  @by_steps >= allowance or (not can_step and @by_shortest >= allowance)
}

// Whether a draft of the other kind came, and so has gone on from here already.
fn Allowances.has_other_kind(self, can_step: Bool) -> Bool {
  (if can_step { @by_shortest } else { @by_steps }) >= 0.0
}

fn Allowances.raised(self, allowance: F64, can_step: Bool) -> Allowances {
  if can_step { return Allowances { ..self, by_steps: allowance } }
  Allowances { ..self, by_shortest: allowance }
}

type Search {
  itineraries: [Itinerary],
  step: F64,
  drafts: Heap<Draft>,
  waits: List<Wait> = [],

  // Those of the drafts so far, which are all at least as good as any that's still to come.
  allowances: Map<Situation, Allowances> = Map(),
}

// An arm goes by a halt, or stands there for the shortest pause at least.
pub spec fn is_long_enough(waited: Size, itinerary: Itinerary) -> Bool {
  waited == 0 or (itinerary.min_steps.to_int() is some(least) and waited >= least)
}

spec fn Search.has_no_short_wait(self) -> Bool {
  (every wait in @waits {
    wait.arm < 2 and is_long_enough(wait.steps, @itineraries[wait.arm])
  })
    and every draft in @drafts.items() {
      every arm in 0..2 { is_long_enough(draft.arms[arm].waited, @itineraries[arm]) }
    }
}

pub fn find(itineraries: [Itinerary], step: F64, edit referee: Referee) -> Timing {
  require itineraries.size == 2
  claim terminates
  claim if result is :found(steps) {
    every arm in 0..2 {
      every waited in steps[arm] { is_long_enough(waited, itineraries[arm]) }
    }
  }

  if not referee.allows_any_timing() {
    return if referee.has_run_out() { :gave_up } else { :none_found }
  }

  var search = Search { itineraries, step, drafts: Heap() }, prepaid: Size = 0
  search.push(Draft { arms: [Progress {}; 2] })
  while search.pop() is some(draft) {
    invariant identical(search.itineraries, itineraries) and search.has_no_short_wait()
    decreases 4 * referee.splits_left() + 2 * prepaid + search.drafts.size

    moves = [search.move_of(draft, 0), search.move_of(draft, 1)]

    // The arm whose move ends first has the next choice.
    arm = if moves[0].end + moves[0].delay <= moves[1].end + moves[1].delay { 0 } else { 1 }
    (situation, allowance) = search.situation(draft, arm)
    can_step = draft.arms[arm].can_step(itineraries[arm].min_steps)
    earlier = search.allowances.get(situation) else Allowances {}
    if earlier.cover(allowance, can_step) { continue }

    // Each draft costs a split, so that a tiny step can't make the search endless. If a pause
    // has to be over a step, drafts of two kinds come to each situation, so two share a split.
    if prepaid == 0 {
      if not referee.spend_split() { return :gave_up }
      prepaid = if itineraries[arm].min_steps > 1.0 { 2 } else { 1 }
    }

    prepaid -= 1
    if not referee.lets_through(moves) {
      if referee.has_run_out() { return :gave_up }
      continue
    }

    if draft.arms[arm].halt == itineraries[arm].halts.size { return :found(search.steps_of(draft)) }
    search.allowances[situation] = earlier.raised(allowance, can_step)
    if not earlier.has_other_kind(can_step) { search.go_on(draft, arm) }
    if search.should_try_standing(draft, arm, moves) {
      // With a step so small that a pause can't be counted, there's no telling which is the best.
      more = search.next_stay(draft, arm).to_int(0, Size.largest() - draft.arms[arm].steps)
      search.stand(draft, arm, more else return :gave_up)
    }
  }

  :none_found
}

fn Search.push(edit self, take draft: Draft) {
  min_steps = @itineraries[0].min_steps
  @drafts.push(draft, (a, b) => is_better(a, b, min_steps))
}

fn Search.pop(edit self) -> Draft? {
  min_steps = @itineraries[0].min_steps
  @drafts.pop((a, b) => is_better(a, b, min_steps))
}

// By the finish, the pausing in all, and then the first arm's. Beyond that, a draft with more
// choices comes to a situation first, which spares the others. That's one whose arms can stand for
// a single step, and then one that has waited less at its halts.
fn is_better(a: Draft, b: Draft, min_steps: F64) -> Bool {
  if a.overrun != b.overrun { return a.overrun < b.overrun }
  a.rank(min_steps) < b.rank(min_steps)
}

fn Draft.rank(self, min_steps: F64) -> (Int, Int, Int, Int, Int) {
  [first, second] = @arms
  (
    first.steps + second.steps,
    first.steps,
    first.halt + second.halt,
    @arms.count(progress => not progress.can_step(min_steps)),
    first.waited + second.waited,
  )
}

fn Progress.can_step(self, min_steps: F64) -> Bool { @waited > 0 or min_steps == 1.0 }

fn Search.move_of(self, draft: Draft, arm: Size) -> Move {
  Progress { halt, waited, steps } = draft.arms[arm]
  halts = @itineraries[arm].halts
  delay = F64(max(steps - draft.arms[1 - arm].steps, 0)) * @step
  end = halts.get(halt)?.time else F64.infinity()
  if waited > 0 {
    stay = if @could_be_shorter(draft, arm) { 1.0 } else { F64(waited) }
    return Move { start: end - stay * @step, end, delay, held: halts[halt].hold.sample }
  }

  Move { start: halts.get(halt - 1)?.time else -F64.infinity(), end, delay }
}

// Where a draft is as `arm` chooses, and how much longer the pause that could go on may last.
fn Search.situation(self, draft: Draft, arm: Size) -> (Situation, F64) {
  [first, second] = draft.arms
  situation = Situation {
    halts: [first.halt, second.halt],
    lag: first.steps - second.steps,
    is_other_held: draft.arms[1 - arm].waited > 0,
    could_other_be_shorter: @could_be_shorter(draft, 1 - arm),
    must_go_on: @must_go_on(draft, arm),
  }

  (situation, @allowance(draft, if situation.could_other_be_shorter { 1 - arm } else { arm }))
}

// Whether an arm is held, and would be allowed to have stood for one step less.
fn Search.could_be_shorter(self, draft: Draft, arm: Size) -> Bool {
  waited = draft.arms[arm].waited
  waited == 1 or F64(waited) > @itineraries[arm].min_steps
}

// With another step, both arms would stand for a whole one that both could do without. They'd pass
// in just the same way without it.
fn Search.must_go_on(self, draft: Draft, arm: Size) -> Bool {
  draft.arms[arm].waited > 0 and @could_be_shorter(draft, 1 - arm)
}

// How many steps an arm would stand for before it chose again.
fn Search.next_stay(self, draft: Draft, arm: Size) -> F64 {
  if draft.arms[arm].waited == 0 { @itineraries[arm].min_steps } else { 1.0 }
}

// How many more steps an arm's halt allows.
fn Search.allowance(self, draft: Draft, arm: Size) -> F64 {
  halt = @itineraries[arm].halts.get(draft.arms[arm].halt) else return 0.0
  halt.max_steps - F64(draft.arms[arm].waited)
}

// Whether the next stay is allowed, and could help. It can't once the other arm has finished.
fn Search.should_try_standing(self, draft: Draft, arm: Size, moves: [Move; 2]) -> Bool {
  stay = @next_stay(draft, arm)
  @allowance(draft, arm) >= stay
    and F64(draft.arms[arm].steps) + stay <= @itineraries[arm].max_steps
    and not @must_go_on(draft, arm)
    and moves[arm].end + moves[arm].delay < @itineraries[1 - arm].end + moves[1 - arm].delay
}

fn Search.stand(edit self, take draft: Draft, arm: Size, more: Size) {
  draft.arms[arm].waited += more
  draft.arms[arm].steps += more
  draft.overrun = max(draft.overrun, F64(draft.arms[arm].steps) - @itineraries[arm].spare_steps)
  @push(draft)
}

fn Search.go_on(edit self, take draft: Draft, arm: Size) {
  Progress { halt, waited, steps } = draft.arms[arm]
  if waited > 0 {
    @waits.push(Wait { arm, halt, steps: waited, earlier: draft.last_wait })
    draft.last_wait = @waits.size - 1
  }

  draft.arms[arm] = Progress { halt: halt + 1, steps }
  @push(draft)
}

fn Search.steps_of(self, draft: Draft) -> [List<Size>; 2] {
  var steps: [List<Size>; 2] = [
    List.filled(@itineraries[0].halts.size, 0),
    List.filled(@itineraries[1].halts.size, 0),
  ]
  var next = draft.last_wait
  for index, wait in reverse @waits {
    if next != index { continue }
    steps[wait.arm][wait.halt] = wait.steps
    next = wait.earlier
  }

  steps
}
