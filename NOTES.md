# Notes

## Open questions
- **How does an arm move between two samples?** The spec doesn't say. Each joint is taken to turn
  at a steady rate. A controller that blends corners or follows splines has to be sampled closely,
  with the margin raised by what it may still stray.
- **Which arm should wait?** Both are tried, and the shortest delay wins. On a tie the second waits.
- **Are there sliding joints?** The spec speaks only of angles, so every joint turns.
- **Does a faster check have to give the very same digits?** The ticket to tune it says to keep every
  answer. Verdicts and delays are kept, and the rest is too but for the ties under "Other rules".
  Breaking those ties as before would mean halving time down to the tolerance all through a motion.
- **Should a report say outright that the search for the closest approach ran out?** Today only
  `at_least` shows it. After a tool spins 3,000 turns at a steady gap, a pass at 60 mm is reported as
  63 mm, with an `at_least` of the margin. The verdict is still right. The alternative is a new field
  in the report, or a failure.
- **Should there be a longest delay by default?** There's none, so a report may say to wait for
  hours, and take most of a minute to find that. A limit would lose those delays.
- **Is a gap of exactly the margin safe?** No: the spec says "above".

## Rules that must always hold
1. A motion is never called clear if two parts come within the margin at any moment, even between
   samples.
2. No stretch of time is passed over. Whatever isn't shown to be clear is reported as unsafe or is
   listed as unresolved.
3. The pairs that I declared are exempt, and no others, not even two links that share a joint.
4. Distances match a plain version within tolerance, even for parallel rods.
5. Nothing comes closer than the closest approach's lower bound, and the gap that's reported
   really occurs, between those parts at that time.
6. If I apply the start delay that I was given, the motion is clear.

## Other rules
- Every number has to be within ±1e15, since a much larger angle has no sine. NaN is refused.
- A radius or a margin may be 0, but not negative. A gap is negative where parts overlap.
- Sample times have to rise strictly. One sample is enough, for an arm that stands still.
- Names are compared exactly. An exempt pair with an unknown name is refused. One that names two
  fixtures, or the same part twice, changes nothing.
- Two fixtures are never measured against each other.
- A gap that's above the margin by no more than rounding could explain is unresolved.
- Time is divided no finer than its floats, which are 0.24 µs apart on a wall clock. Where an arm
  goes further than the tolerance in that step, the closest approach's bound is looser by as much,
  and a gap that near the margin is unresolved.
- If `max_splits` runs out, an unsafe interval may be a single moment, beside unresolved ones.
- A delay has to clear the whole motion, and not just the first unsafe interval. One is looked for
  when the verdict is unresolved too.
- No delay is tried where waiting can't widen the gap: if either arm never moves, or one hits or
  grazes itself or a fixture.
- The last delay that's tried is `max_delay`, or the wait for the other arm to finish if that's
  shorter, even if it isn't a multiple of `delay_step`.
- A delay isn't offered if adding it would round two of the arm's sample times to the same number.
  Longer ones are still tried.
- Shortcuts nearly always give the plain sweep's report to the last digit. They can differ in these
  ways:
  - If the least gap is a tie to within rounding, as one that never changes is, any of its moments
    and pairs may be reported.
  - Rarely, the closest approach is another one within the tolerance, or an interval's end is
    rounded by more or less.
  - They use fewer splits, so a search may finish where the plain sweep's would run out.
- A check takes no shortcuts if `max_splits` is under 100,000, the tolerance is over a thousandth of
  the cell's extent from the origin, a base is within the margin of a fixture, or the numbers are
  extreme, such as angles of thousands of radians. One that ends unresolved is done again without
  them.
