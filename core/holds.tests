import /tests/booms { boom, swing }
import /tests/samples { wall_clock }
import ./arms { Chain }

const options = Options { margin: 0.02 }

// For an arm that has a sample each second until `end`, beside one that ends at `other_end`.
fn itinerary(holds: [Hold], end: F64, other_end: F64, asked: Options = options) -> Itinerary {
  chain = Chain(boom("a", 0.0))
  own = swing(List.filled_by(4, i => (end - F64(3 - i), 0.0)))
  other = swing([(other_end, 0.0)])
  Itinerary(Track(chain, own), Track(chain, other), holds, asked)
}

test "a hold needs a sample of its own, and a limit of 0 or more" {
  validate("a", 2, [Hold { sample: 1, limit: 0.0 }, Hold { sample: 0 }])
  expect validate("a", 2, [Hold { sample: 2 }]) fails :bad_hold("a", 2)
  expect validate("a", 2, [Hold { sample: -1 }]) fails :bad_hold("a", -1)
  limit = each(-1e-300, F64.nan(), -F64.infinity())
  expect validate("a", 2, [Hold { sample: 1, limit }]) fails :bad_hold("a", 1)
  twice = [Hold { sample: 1, limit: 0.0 }, Hold { sample: 0 }, Hold { sample: 1 }]
  expect validate("a", 2, twice) fails :duplicate_hold("a", 1)
}

test "a limit that's whole steps but for rounding allows that many, and a shorter one doesn't" {
  for steps in 1..2_000 {
    limit = F64(5 * steps) / 100.0
    expect steps_within(limit, 0.05) == F64(steps)
    expect steps_within(limit - 1e-9, 0.05) == F64(steps - 1)
  }

  expect steps_within(F64.infinity(), 0.05) == F64.infinity()
  expect steps_within(1e15, 1e-300) == F64.infinity()
  expect itinerary([], 3.0, 3.0, Options { ..options, max_delay: 0.15 }).max_steps == 3.0
}

test "a min_pause that's whole steps but for rounding is that many, and a longer one is one more" {
  for steps in 1..2_000 {
    for hundredths in [5, 30] {
      (least, step) = (F64(hundredths * steps) / 100.0, F64(hundredths) / 100.0)
      expect steps_to_last(least, step) == F64(steps)
      expect steps_to_last(least + 1e-9, step) == F64(steps + 1)
    }
  }

  asked = Options { ..options, min_pause: each(0.0, -0.0, 1e-320, 0.05) }
  expect min_steps(asked) == 1.0
}

test "a hold is of no use if its limit is under min_pause's whole steps" {
  holds = [(0, 0.45), (1, 0.47), (2, 0.5)].map(((sample, limit)) => Hold { sample, limit })
  asked = Options { ..options, min_pause: 0.46 }
  expect itinerary(holds, 3.0, 3.0, asked).halts.map(halt => halt.hold.sample) == [2]
}

test "the halts are the holds that are of use, in order" {
  holds =
    [(2, 0.15), (3, 1.0), (1, 0.04), (0, 0.07)].map(((sample, limit)) => Hold { sample, limit })
  expect itinerary(holds, 3.0, 3.0).halts.map(halt => (halt.time, halt.max_steps))
    == [(0.0, 1.0), (2.0, 3.0)]
}

test "ends that are whole steps apart but for rounding can tie, on any clock" {
  clock = each(0.0, -3.0, wall_clock, -wall_clock)
  expect itinerary([], clock + 3.1, clock + 3.45).spare_steps == 7.0
  expect 7.0 < itinerary([], clock + 3.1, clock + 3.4501).spare_steps < 7.01
  expect itinerary([], clock + 3.45, clock + 3.1).spare_steps == 0.0
}

test "ends can tie if they're less than a thousandth of a step off whole steps apart" {
  (asked, side) = (Options { ..options, delay_step: 125.0 }, each(1.0, -1.0))
  expect itinerary([], 3.0, 253.0 + side * 0.124, asked).spare_steps == 2.0
  expect itinerary([], 3.0, 253.0 + side * 0.125, asked).spare_steps != 2.0
}

test "with a tiny step, a few floats still tie" {
  asked = Options { ..options, delay_step: 1e-5 }
  expect itinerary([], wall_clock, wall_clock + 0.0000705, asked).spare_steps == 7.0
}

test "no pause takes a time out of range" {
  expect itinerary([], 1e15 - 1.0, 0.0).max_steps == 20.0
}
