// Motions that are long enough for a search to look first where earlier timings clashed.

import armclear { Hold, Options, Pause, Pausing, Sample }
import random { Rng }
import ./answers { total }
import ./booms { post, swing }
import ./facing { at_start, cell }
import ./samples { any_number }
import ./splits { without_shortcuts }

const options = Options { margin: 0.02, delay_step: 0.25 }

// Weaves beside the shared space, and now and then dips into it, or crosses it.
fn any_weave(edit rng: Rng) -> List<Sample> {
  var time = any_number(edit rng, 3.0)
  (count, dips) = (rng.between(20, 60), 0.1 + 0.6 * rng.float())
  swing(List.filled_by(2 * count + 1, index => {
    time += 0.3 + 0.5 * rng.float()
    near = if rng.chance(dips) { any_number(edit rng, 0.7) } else { 0.8 }
    (time, if index % 2 == 0 { 1.5 } else { near })
  }))
}

test "weaving arms get the exhaustive search's delay" (seed: u64) {
  set_time_limit(120s)
  var rng = random.new(seed)
  (first, second) = (any_weave(edit rng), any_weave(edit rng))
  expect cell().check(first, second, options).delay
    == cell().check(first, second, without_shortcuts(options)).delay
}

fn any_holds(edit rng: Rng, motion: [Sample]) -> List<Hold> {
  [Hold { sample: 0 }, Hold { sample: 2 * rng.between(1, motion.size / 2) }].first_items(
    rng.between(1, 2)
  )
}

// Each arm's pausing, in steps. Plans that agree on that are equally good.
fn pausing(answer: Pausing) -> Text {
  :plan(plan) = answer else return "{answer}"
  "{[plan.first, plan.second].map(pauses => total(pauses) / options.delay_step)}"
}

test "weaving arms get as good a plan as the exhaustive search's" {
  set_time_limit(120s)
  var rng = random.new(each(0..40))
  (first, second) = (any_weave(edit rng), any_weave(edit rng))
  holds = [any_holds(edit rng, first), any_holds(edit rng, second)]

  // A fixture that's this far off rules out shortcuts, however many splits there are.
  answers = [cell(), cell([post("far", 1e7, 0.0)])].map(drawn => {
    pausing(drawn.plan_pauses(first, second, options, holds[0], holds[1]))
  })

  expect answers[0] == answers[1]
}

// A weave with a sample each second, which dips into the shared space at these.
fn dipping(seconds: Size, dips: fn(Size) -> Bool) -> List<Sample> {
  swing(
    List.filled_by(seconds + 1, i => (F64(i), if dips(i) { 0.0 } else { 1.5 - 0.8 * F64(i % 2) }))
  )
}

test "a clash that only a long pause leads to is found, after a search has stopped expecting one" {
  set_time_limit(120s)

  // Up to the first's hold, every lag is clear. The second's first dip then meets its long stay,
  // and only once that's passed do the later dips meet its brief ones.
  briefs = [489, 490, 499, 500]
  first = dipping(540, i => 300 <= i <= 480 or briefs.has(i))
  second = dipping(330, i => i is 300 | 309 | 317)
  asked = Options { margin: 0.02 }
  expected = cell().plan_pauses(first, second, asked, [], at_start)
  expect expected is :plan(_)
  expect cell().plan_pauses(first, second, asked, [Hold { sample: 298 }], at_start) == expected
}
