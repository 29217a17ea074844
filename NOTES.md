# Notes

## Open questions
None.

## Rules that must always hold
1. If a motion is called clear, or I apply the delay or the pauses that I was given, no two parts come
   within the margin at any moment, even between samples that are a float apart.
2. No stretch of time is passed over. Whatever isn't shown to be clear is reported as unsafe or is
   listed as unresolved.
3. The pairs that I declared are exempt, and no others, not even two links that share a joint.
4. Distances match a plain version within tolerance, even for parallel rods. The closest approach
   really occurs, between those parts at that time, and nothing comes closer than its lower bound.
5. Pauses change only timing: each arm takes the same path at the same speeds, and stops only where
   and for as long as I allowed. No pause is shorter than `min_pause`, but for rounding.
6. No allowed plan that's clear beyond the tolerance finishes earlier than the one that I was given,
   unless the two finishes tie.
7. Repeating a sample a float later costs me no verdict, delay or plan, unless a gap is within the
   tolerance of the margin.

## Other rules

### Input
- Every number has to be within ±1e15, apart from `max_delay` and a hold's limit. NaN is refused.
- A radius, a margin or `min_pause` may be 0, but not negative. A check refuses a bad `min_pause` too.
- One sample is enough, for an arm that stands still.
- Names are compared exactly. An exempt pair with an unknown name is refused. One that names two
  fixtures, or the same part twice, changes nothing.

### Checks
- A gap that's above the margin by no more than rounding could explain is unresolved.
- Time is divided no finer than its floats, which are 0.24 µs apart on a wall clock. Where an arm
  goes further than the tolerance in that step, the closest approach's bound is looser by as much,
  and a gap that near the margin is unresolved.
- If `max_splits` runs out, an unsafe interval may be a single moment, beside unresolved ones.
- Shortcuts nearly always leave a report the same to the last digit. They can change it in these ways:
  - If the least gap is a tie to within rounding, as one that never changes is, any of its moments
    and pairs may be reported.
  - Rarely, the closest approach is another one within the tolerance, or an interval's end is
    rounded by more or less.
  - They use fewer splits, so a search may finish that would run out without them.
- A check takes no shortcuts if the tolerance is over a thousandth of the cell's extent from the
  origin, a base is within the margin of a fixture, or the numbers are extreme, such as angles of
  thousands of radians or several days of motion. One that ends unresolved is done again without
  them. So is one whose shortcuts rule little out, as when a quarter of the fixtures are near an arm
  all of the time, or would take several GB.

### Delays
- Both arms' delays are tried, and the shortest wins. On a tie the second waits.
- A delay is looked for when the verdict is unresolved too.
- No delay is tried where waiting can't widen the gap: if either arm never moves, or one hits or
  grazes itself or a fixture.
- The last delay that's tried is `max_delay`, or the wait for the other arm to finish if that's
  shorter, even if it isn't a multiple of `delay_step`.
- A delay isn't offered if adding it would round two samples with different angles to the same time.
  Longer ones are still tried. If their angles are the same, it's offered, and `delayed` puts the later
  one at the next float. The search gives up if a check doesn't clear the result, which takes a gap
  that's within the tolerance of the margin, or within what an arm goes in those floats.

### Pauses
- However small `delay_step` is, two finishes tie if they differ by a few floats, or by a trillionth
  of the motions' length.
- A limit or a `min_pause` that's within a trillionth of itself of whole steps counts as that many.
- A plan needs 0.6 of the tolerance to spare above the margin, so that a check is sure to call it
  clear, and 0.75 of it is enough. An arm without that room from itself or a fixture grazes it, and
  is blocked, unless a check calls the whole motion clear as it is. That holds even where a check
  would clear that pass and offer a delay.
- A search gives up, though `max_splits` didn't run out, if rounding spoils its best plan. That takes
  times so large that an arm goes more than a tenth of the tolerance from one float to the next, and
  a gap about that near the margin, or a finish that's rounded past 1e15. It gives up too if
  `min_pause` would take an arm's pauses past 2^56 steps, where a step is lost in rounding.
- `max_splits` also limits how much a search for pauses examines the long stretches between holds.
  For six-axis arms that's about a second for each 250,000 splits, plus a few, and then it gives up.
- If times are too large to divide finely enough to clear an arm of itself and the fixtures, and no
  hit or graze is seen, no plan is found.
- A hold at an arm's last sample, or with a limit under one step, is accepted and never used. No plan
  takes a time past 1e15.
- Applying pauses never rounds two sample times together: the later one goes to the next float. So
  no plan is passed over for that.
- `paused` takes pauses in any order, and of any length from 0 to 1e15 s. Two at one sample add up,
  and one of 0 s changes nothing. Any other length, or a sample that doesn't exist, is refused.
