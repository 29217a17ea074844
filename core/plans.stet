// Plans the pauses that clear a pair of motions, and says what was found.

import ./checks
import ./encounters { Encounters }
import ./holds { Hold, Itinerary }
import ./layouts { Layout }
import ./models { Model }
import ./pairs { Pair }
import ./pauses { Pause }
import ./problems { Problem }
import ./referees { Referee }
import ./requests { Options }
import ./searches
import ./shortcuts { Shortcuts }
import ./sweeps { Sighting, Sweep }
import ./timings
import ./tracks { Sample, Track }

// Each arm's pauses, in sample order, and the latest sample time once they're applied.
pub data Plan { first: List<Pause>, second: List<Pause>, finish: F64 }

// An arm hits or grazes itself or a fixture, at this time of the motion as supplied.
pub data Obstruction { pair: Pair, time: F64, gap: F64 }

// - not_needed: a check calls the motion clear already.
// - plan: of the allowed plans that are clear, the one that finishes earliest.
// - blocked: no pause can mend this, whatever the holds are.
// - none_found: no allowed plan is clear.
// - gave_up: the search stopped before any of those was known. Either the splits or the screening
//   that `max_splits` allows ran out, or rarely, rounding spoiled the best plan, or its steps were
//   too many to count.
pub type Pausing = not_needed | plan(Plan) | blocked(Obstruction) | none_found | gave_up

// An arm only stops at its own holds, and for no longer than each one's limit.
pub spec fn Pausing.keeps_to(self, first_holds: [Hold], second_holds: [Hold]) -> Bool {
  :plan(plan) = self else return true
  are_allowed(plan.first, first_holds) and are_allowed(plan.second, second_holds)
}

spec fn are_allowed(made: [Pause], allowed: [Hold]) -> Bool {
  every pause in made {
    any hold in allowed {
      hold.sample == pause.sample and not (pause.seconds > hold.limit)
    }
  }
}

// No pause is shorter than `min_pause`, but for rounding.
pub spec fn Pausing.has_no_short_pause(self, options: Options) -> Bool {
  :plan(plan) = self else return true
  are_long_enough(plan.first, options) and are_long_enough(plan.second, options)
}

spec fn are_long_enough(made: [Pause], options: Options) -> Bool {
  every pause in made { holds.lasts_min_pause(pause.seconds, options) }
}

pub fn find(
  layout: Layout,
  model: Model,
  first: [Sample],
  second: [Sample],
  options: Options,
  first_holds: [Hold],
  second_holds: [Hold],
) -> Pausing fails Problem {
  claim if succeeds {
    holds.are_valid(first_holds, first.size) and holds.are_valid(second_holds, second.size)
  }

  claim if succeeds { result.keeps_to(first_holds, second_holds) }
  claim if succeeds { result.has_no_short_pause(options) }

  // A plan is only offered if the last check was of the motions with its pauses, and cleared them.
  claim if succeeds and result is :plan(plan) {
    last checks.passes(_, _, checked_first, checked_second, asked) returned true
      and identical(asked, options)
      and pauses.is_paused(checked_first, first, plan.first)
      and pauses.is_paused(checked_second, second, plan.second)
  }

  claim if succeeds and result is :not_needed {
    checks.passes(first: first, second: second, options: options) returned true
  }

  requests.validate(options)
  motions = Track.pair(layout.chains, first, second)
  holds.validate(layout.chains[0].name, first.size, first_holds)
  holds.validate(layout.chains[1].name, second.size, second_holds)
  if checks.passes(layout, model, first, second, options) { return :not_needed }

  itineraries = [
    Itinerary(motions[0], motions[1], first_holds, options),
    Itinerary(motions[1], motions[0], second_holds, options),
  ]

  var sweep = Sweep(layout, motions, fineness * options.tolerance)
  margin = sweep.clear_above(options.margin + sweep.tolerance)
  strict = Options { ..options, margin, tolerance: sweep.tolerance }
  shortcuts = Shortcuts(layout, model, edit sweep, strict)
  if failure_alone(layout, edit sweep, shortcuts, strict) is some(failure) { return failure }

  var referee = Referee(Encounters(layout, sweep, shortcuts?.lookout(), margin), options.max_splits)
  min_steps = holds.min_steps(options)
  loop {
    steps = match timings.find(itineraries, options.delay_step, min_steps, edit referee) {
      :found(found) => found
      :none_found => return :none_found
      :gave_up => return :gave_up
    }

    first_pauses = pauses_at(itineraries[0], steps[0], min_steps, options)
    second_pauses = pauses_at(itineraries[1], steps[1], min_steps, options)
    (one, other) = (pauses.apply(first, first_pauses), pauses.apply(second, second_pauses))

    // The search rounds times in its own way, and may be hopeful, so a check of what will really be
    // run has the last word. It misses no plan, so if its best is clear, that's the best of all.
    if checks.passes(layout, model, one, other, options) {
      finish = max(one[one.size - 1].time, other[other.size - 1].time)
      return :plan(Plan { first: first_pauses, second: second_pauses, finish })
    }

    lags = lags_in(steps, options.delay_step)
    if not referee.start_again(lags) { return :gave_up }
  }
}

// Every number of seconds by which the first arm could lag the second, with these steps of pausing.
fn lags_in(steps: [List<Size>; 2], step: F64) -> List<F64> {
  others = running_totals(steps[1])
  running_totals(steps[0]).flat_map(own => others.map(other => F64(own - other) * step))
}

fn running_totals(steps: [Size]) -> List<Int> {
  var totals: List<Int> = [0]
  for count in steps {
    if count > 0 { totals.push(totals[totals.size - 1] + count) }
  }

  totals
}

// However a check halves time, it clears any gap that's half of the tolerance above the margin. The
// search has this much of the tolerance as its own, and asks for twice that above the margin. So a
// check agrees with what it accepts, and it accepts all that's clear beyond the tolerance.
const fineness = 0.3

// The answer, unless each arm keeps clear of itself and of the fixtures.
fn failure_alone(
  layout: Layout,
  edit sweep: Sweep,
  shortcuts: read Shortcuts?,
  options: Options,
) -> Pausing? {
  margin = options.margin
  sweep.allow_splits(options.max_splits)
  if shortcuts?.judge_alone(edit sweep, margin) == :clear { return none }

  // If the shortcuts saw a hit, this ends at once.
  sweep.allow_splits(options.max_splits)
  sweep.rewind(:alone)
  if searches.is_clear(edit sweep, margin) { return none }

  Sighting { gap, time, tile, lane } = sweep.closest
  if gap <= sweep.clear_above(margin) {
    return :blocked(Obstruction { pair: layout.pair(layout.tiles[tile], lane), time, gap })
  }

  // With splits to spare, it's the times that can't be divided, so a check can't clear any plan.
  if sweep.splits_left == 0 { :gave_up } else { :none_found }
}

fn pauses_at(itinerary: Itinerary, steps: [Size], min_steps: F64, options: Options) -> List<Pause> {
  claim every pause in result {
    any halt in itinerary.halts {
      halt.hold.sample == pause.sample and not (pause.seconds > halt.hold.limit)
    }
  }

  spec are_counted_right = options.is_valid()
    and itinerary.keeps_min_pause(options)
    and holds.are_enough(min_steps, options)
    and every waited in steps { timings.is_long_enough(waited, min_steps) }
  claim if are_counted_right { are_long_enough(result, options) }

  var found = List<Pause>()
  for index, halt in itinerary.halts {
    if steps[index] == 0 { continue }
    proof more_steps_last_longer(min_steps.to_int() else 0, steps[index], options.delay_step)

    // Three steps of 0.05 s come to a float more than 0.15 s.
    seconds = min(F64(steps[index]) * options.delay_step, halt.hold.limit)
    found.push(Pause { sample: halt.hold.sample, seconds })
  }

  found
}

proof fn more_steps_last_longer(fewer: Int, more: Size, step: F64) {
  claim if 1 <= fewer <= more and 1e-15 <= step <= 1e15 { F64(fewer) * step <= F64(more) * step }
}
