// Motions that are long enough for a search to look first where earlier timings clashed.

import armclear { Options, Sample }
import random { Rng }
import /core/shortcuts { ample_splits }
import ./booms { swing }
import ./plans { cell }
import ./samples { any_number }

const options = Options { margin: 0.02, delay_step: 0.25 }
const plainly = Options { ..options, max_splits: ample_splits - 1 }

// Weaves beside the shared space, and now and then dips into it, or crosses it.
fn any_weave(edit rng: Rng) -> List<Sample> {
  var time = any_number(edit rng, 3.0)
  (count, dips) = (rng.between(20, 60), 0.1 + 0.6 * rng.float())
  swing(List.filled_by(2 * count + 1, index => {
    time += 0.3 + 0.5 * rng.float()
    near = if rng.chance(dips) { any_number(edit rng, 0.7) } else { 0.8 }
    (time, if index % 2 == 0 { 1.5 } else { near })
  }))
}

test "weaving arms get the plain search's delay" (seed: u64) {
  set_time_limit(120s)
  var rng = random.new(seed)
  (first, second) = (any_weave(edit rng), any_weave(edit rng))
  expect cell().check(first, second, options).delay == cell().check(first, second, plainly).delay
}
