// Searches for the best timing of two arms' pauses.
//
// A timing is built in order of time. At a halt an arm either goes on to its next, or stands and
// chooses again: for the shortest pause at first, and then for a step at a time. No choice makes a
// timing better, so if the best so far is always the one that's extended, the first to get to the
// end is the best of all.
//
// What lies ahead depends on how far one arm lags the other, and not on how they came to that. So
// the work grows with the halts times the lags, and not with the number of plans.

import ./encounters { Move }
import ./holds { Itinerary }
import ./referees { Referee }

// If one is found, it's how many steps each arm stands at each of its halts.
pub type Timing = found([List<Size>; 2]) | none_found | gave_up

// An arm is on its way to a halt, or to its end if it has no more, or else has `waited` at it for
// some steps. `steps` counts those and all before them.
data Progress { halt: Size = 0, waited: Size = 0, steps: Size = 0 }

// An arm stood at a halt. `earlier` is where the search keeps the wait before it.
data Wait { arm: Size, halt: Size, steps: Size, earlier: Size? }

// A timing that's clear up to the moves that the arms are making now. It can't finish sooner than
// `overrun` steps after the motions as supplied.
data Draft { arms: [Progress; 2], overrun: F64 = 0.0, last_wait: Size? = none }

// Drafts that come to the same one have the same choices ahead, but for how long a pause may be.
data Situation {
  halts: [Size; 2],
  lag: Int,
  is_other_held: Bool,
  could_other_be_shorter: Bool,
  must_go_on: Bool,
}

// How long an arm would stand before it chose again. One that has just come to a halt has to make
// the shortest pause, unless that's a single step anyway.
type Stay = single_step | shortest_pause

fn Progress.next_stay(self, min_steps: F64) -> Stay {
  if @waited > 0 or min_steps == 1.0 { :single_step } else { :shortest_pause }
}

// The most steps that the drafts which came to a situation could still stand for, by the stay that
// they'd make next, or -1 if none came.
data Allowances { single_step: F64 = -1.0, shortest_pause: F64 = -1.0 }

// Where a draft has got to: `arm` is about to finish its move, and then goes on or stands.
data Choice {
  moves: [Move; 2],
  arm: Size,
  stay: Stay,
  situation: Situation,

  // How much longer the pause that could go on may last, in this draft and in the earlier ones.
  allowance: F64,
  earlier: Allowances,
}

// Whether an earlier draft could do all that this one can. Single steps can add up to any pause.
fn Choice.is_redundant(self) -> Bool {
  @earlier.single_step >= @allowance
    or (@stay == :shortest_pause and @earlier.shortest_pause >= @allowance)
}

// Whether a draft with the other kind of stay came, and so has gone on from here already.
fn Choice.has_gone_on_before(self) -> Bool {
  match @stay {
    :single_step => @earlier.shortest_pause >= 0.0
    :shortest_pause => @earlier.single_step >= 0.0
  }
}

fn Choice.raised_allowances(self) -> Allowances {
  match @stay {
    :single_step => Allowances { ..@earlier, single_step: @allowance }
    :shortest_pause => Allowances { ..@earlier, shortest_pause: @allowance }
  }
}

type Search {
  itineraries: [Itinerary],
  step: F64,
  min_steps: F64,
  drafts: Heap<Draft>,
  waits: List<Wait> = [],

  // Those of the drafts so far, which are all at least as good as any that's still to come.
  allowances: Map<Situation, Allowances> = Map(),

  // Whether the last draft left half of its split for the next.
  has_half_split: Bool = false,
}

// An arm goes by a halt, or stands there for the shortest pause at least.
pub spec fn is_long_enough(waited: Size, min_steps: F64) -> Bool {
  waited == 0 or (min_steps.to_int() is some(least) and waited >= least)
}

spec fn Search.has_no_short_wait(self) -> Bool {
  (every wait in @waits { wait.arm < 2 and is_long_enough(wait.steps, @min_steps) })
    and every draft in @drafts.items() {
      every arm in 0..2 { is_long_enough(draft.arms[arm].waited, @min_steps) }
    }
}

// Each pause is at least `min_steps` steps of `step` seconds.
pub fn find(itineraries: [Itinerary], step: F64, min_steps: F64, edit referee: Referee) -> Timing {
  require itineraries.size == 2
  claim terminates
  claim if result is :found(steps) {
    every arm in 0..2 {
      every waited in steps[arm] { is_long_enough(waited, min_steps) }
    }
  }

  if not referee.allows_any_timing() {
    return if referee.has_run_out() { :gave_up } else { :none_found }
  }

  var search = Search { itineraries, step, min_steps, drafts: Heap() }
  search.push(Draft { arms: [Progress {}; 2] })
  while search.pop() is some(draft) {
    invariant identical(search.min_steps, min_steps) and search.has_no_short_wait()
    decreases 4 * referee.splits_left() + 2 * Int(search.has_half_split) + search.drafts.size

    choice = search.choice_for(draft)
    if choice.is_redundant() { continue }
    if not search.pay_for_draft(edit referee) { return :gave_up }
    if not referee.lets_through(choice.moves) {
      if referee.has_run_out() { return :gave_up }
      continue
    }

    if search.is_finished(draft, choice.arm) { return :found(search.steps_of(draft)) }
    if not search.extend(draft, choice) { return :gave_up }
  }

  :none_found
}

fn Search.choice_for(self, draft: Draft) -> Choice {
  moves = [@move_of(draft, 0), @move_of(draft, 1)]

  // The arm whose move ends first has the next choice.
  arm = if moves[0].end + moves[0].delay <= moves[1].end + moves[1].delay { 0 } else { 1 }
  situation = @situation(draft, arm)
  Choice {
    moves,
    arm,
    stay: draft.arms[arm].next_stay(@min_steps),
    situation,
    allowance: @allowance(draft, if situation.could_other_be_shorter { 1 - arm } else { arm }),
    earlier: @allowances.get(situation) else Allowances {},
  }
}

// Each draft costs a split, so that a tiny step can't make the search endless. If a pause has to be
// over a step, drafts with both kinds of stay come to each situation, so each costs half.
fn Search.pay_for_draft(edit self, edit referee: Referee) -> Bool {
  from constants

  if replace(edit @has_half_split, false) { return true }

  @has_half_split = @min_steps > 1.0
  referee.spend_split()
}

// The arm that chooses is the one whose move ends first, so if it has no more halts, nor has the
// other.
fn Search.is_finished(self, draft: Draft, arm: Size) -> Bool {
  draft.arms[arm].halt == @itineraries[arm].halts.size
}

// Adds the drafts in which the arm goes on, and in which it stands. Returns false if the step is so
// small that the pause can't be counted, since there's then no telling which timing is the best.
fn Search.extend(edit self, draft: Draft, choice: Choice) -> Bool {
  arm = choice.arm
  @allowances[choice.situation] = choice.raised_allowances()
  if not choice.has_gone_on_before() { @go_on(draft, arm) }
  if not @should_try_standing(draft, choice) { return true }

  room = Size.largest() - draft.arms[arm].steps
  more = @steps_in(choice.stay).to_int(0, room) else return false
  @stand(draft, arm, more)
  true
}

fn Search.push(edit self, take draft: Draft) {
  @drafts.push(draft, (a, b) => is_better(a, b, @min_steps))
}

fn Search.pop(edit self) -> Draft? { @drafts.pop((a, b) => is_better(a, b, @min_steps)) }

// By the finish, the pausing in all, and then the first arm's. Beyond that, a draft with more
// choices comes to a situation first, which spares the others. That's one whose arms can stand for
// a single step, and then one that has waited less at its halts.
fn is_better(a: Draft, b: Draft, min_steps: F64) -> Bool {
  if a.overrun != b.overrun { return a.overrun < b.overrun }
  a.rank(min_steps) < b.rank(min_steps)
}

fn Draft.rank(self, min_steps: F64) -> (Int, Int, Int, Int, Int) {
  [first, second] = @arms
  (
    first.steps + second.steps,
    first.steps,
    first.halt + second.halt,
    @arms.count(progress => progress.next_stay(min_steps) == :shortest_pause),
    first.waited + second.waited,
  )
}

fn Search.move_of(self, draft: Draft, arm: Size) -> Move {
  Progress { halt, waited, steps } = draft.arms[arm]
  halts = @itineraries[arm].halts
  delay = F64(max(steps - draft.arms[1 - arm].steps, 0)) * @step
  end = halts.get(halt)?.time else F64.infinity()
  if waited > 0 {
    stay = if @could_be_shorter(draft, arm) { 1.0 } else { F64(waited) }
    return Move { start: end - stay * @step, end, delay, held: halts[halt].hold.sample }
  }

  Move { start: halts.get(halt - 1)?.time else -F64.infinity(), end, delay }
}

// Where a draft is as `arm` chooses.
fn Search.situation(self, draft: Draft, arm: Size) -> Situation {
  [first, second] = draft.arms
  Situation {
    halts: [first.halt, second.halt],
    lag: first.steps - second.steps,
    is_other_held: draft.arms[1 - arm].waited > 0,
    could_other_be_shorter: @could_be_shorter(draft, 1 - arm),
    must_go_on: @must_go_on(draft, arm),
  }
}

// Whether an arm is held, and would be allowed to have stood for one step less.
fn Search.could_be_shorter(self, draft: Draft, arm: Size) -> Bool {
  waited = draft.arms[arm].waited
  waited == 1 or F64(waited) > @min_steps
}

// With another step, both arms would stand for a whole one that both could do without. They'd pass
// in just the same way without it.
fn Search.must_go_on(self, draft: Draft, arm: Size) -> Bool {
  draft.arms[arm].waited > 0 and @could_be_shorter(draft, 1 - arm)
}

fn Search.steps_in(self, stay: Stay) -> F64 {
  if stay == :single_step { 1.0 } else { @min_steps }
}

// How many more steps an arm's halt allows.
fn Search.allowance(self, draft: Draft, arm: Size) -> F64 {
  halt = @itineraries[arm].halts.get(draft.arms[arm].halt) else return 0.0
  halt.max_steps - F64(draft.arms[arm].waited)
}

// Whether the next stay is allowed, and could help. It can't once the other arm has finished.
fn Search.should_try_standing(self, draft: Draft, choice: Choice) -> Bool {
  (arm, moves, more) = (choice.arm, choice.moves, @steps_in(choice.stay))
  @allowance(draft, arm) >= more
    and F64(draft.arms[arm].steps) + more <= @itineraries[arm].max_steps
    and not choice.situation.must_go_on
    and moves[arm].end + moves[arm].delay < @itineraries[1 - arm].end + moves[1 - arm].delay
}

fn Search.stand(edit self, take draft: Draft, arm: Size, more: Size) {
  draft.arms[arm].waited += more
  draft.arms[arm].steps += more
  draft.overrun = max(draft.overrun, F64(draft.arms[arm].steps) - @itineraries[arm].spare_steps)
  @push(draft)
}

fn Search.go_on(edit self, take draft: Draft, arm: Size) {
  Progress { halt, waited, steps } = draft.arms[arm]
  if waited > 0 {
    @waits.push(Wait { arm, halt, steps: waited, earlier: draft.last_wait })
    draft.last_wait = @waits.size - 1
  }

  draft.arms[arm] = Progress { halt: halt + 1, steps }
  @push(draft)
}

fn Search.steps_of(self, draft: Draft) -> [List<Size>; 2] {
  var steps: [List<Size>; 2] = [
    List.filled(@itineraries[0].halts.size, 0),
    List.filled(@itineraries[1].halts.size, 0),
  ]
  var next = draft.last_wait
  for index, wait in reverse @waits {
    if next != index { continue }
    steps[wait.arm][wait.halt] = wait.steps
    next = wait.earlier
  }

  steps
}
