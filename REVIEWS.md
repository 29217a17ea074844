# Reviews

## 2027-01-08, at 546b442
I found one bug, which loses answers and time. I saw no unsafe motion called clear, no wrong delay or
plan, and no panic.

### Bug: one repeated sample makes a long job's searches give up
**Input.** Take the bench's hour: `workshop.cell()`, `plans.numbered(7, visit_count: 595)` and
`Options { margin: 0.05 }`. After the first arm's sample 441053, at 1764.212 s, insert a copy of it at
the next float, 1764.2120000000002 s, as where two segments are joined. Add 1 to that arm's later holds.

**Right answer.** The times still rise, and the arm moves just as it did. So the answers should be
those without the copy, in about the same time. NOTES.md lists when a check is done the slow way, and
two close samples aren't on that list.

| | `check`'s delay | `plan_pauses` |
|-|-|-|
| Without the copy | The second arm, 3433.15 s later, in 1 s | Finishes at 3615.22 s, in 8 s |
| **With it** | **`:gave_up`, after 25 to 35 s** | **`:gave_up`, after 31 to 46 s** |
| With it, and `max_splits` at 100,000,000 | The right delay, in 149 s | The right finish, in 57 s |

Both also give up if the times are from a wall clock (add 1.8e9 s) and the copy is 1 µs later. The
wall clock alone does no harm, and nor does a copy 1 ns later without it.

It can cost a clear verdict too. Stand README.md's second boom still, 5 m away. Give the first a sample
every 3 s, at -1.5 and 1.5 rad in turn: 9,600 of those, then 2.9 and 0, and then 100 more. Add two
fixtures of radius 0.05, one from (0, 0, -1) to (0, 0, -0.1225), and one at (cos 2.3, sin 2.3) from
z = 0.121 to 1. With a margin of 0.02 that's `:clear`, and the closest gap is 21.1 mm. With the last
sample repeated a float later it's `:unresolved`, with a gap of 22.5 mm and an `at_least` of -7274 m.

### Known gaps, for the owner to decide
1. **Should the hour's job be planned with a `min_pause` of a few seconds?** The ticket says that long
   jobs still should. At 3 s it takes 19 s. At 4 s and 5 s it gives up, after about as long. With a
   `delay_step` of 0.5 s, 5 s is planned in 6 s.
2. **Is the default `max_splits` enough for an hour?** With no `min_pause`, that job also gives up at a
   `delay_step` of 0.01 s or of one sample (0.004 s), and if just one arm has holds. With only the
   second's, three times the splits find a plan in 24 s.
3. **Should a graze between the arms be `:none_found`?** README.md's table says that means no allowed
   plan is clear, and only later that a graze may be passed over. Give the two booms base links that
   are 20.05 mm apart, the same swing, a hold each at sample 0 and a margin of 0.02. A check says to
   start the second 1.65 s later, which is an allowed pause, but `plan_pauses` says `:none_found`.
   Nothing in that answer points to the graze or the tolerance. The same gap to a fixture gives
   `:blocked`, which names the pair.
4. **May a `min_pause` leave no plan?** That's NOTES.md's open question. The ticket's case 4 has a plan
   at 0.5 s, and `:none_found` at 0.51 s. In case 2, a `min_pause` and limits that are all 1.81 s give
   `:none_found` too, since one is rounded up to whole steps and the others down. Both follow the rules.

### What I tried
The times are from a four-core Xeon that was often running a second job.
- Both of README.md's examples, from a program that added the package.
- 22,000 random cells, against distances from a separate program in C, and with shortcuts against
  without. They had 0 to 17 joints, parallel rods and balls, jitter and spikes, margins within three
  tolerances of the least gap, wall clocks, sizes from centimeters to a kilometer, and 1 to 4 cores.
  Intervals, closest approaches, delays, plans and obstructions all held.
- 95,000 jobs for two booms, against a separate step-by-step search of up to 22 steps of pausing for
  each arm, with limits, `max_delay`, many ties and a `min_pause` of up to 7 steps. All agreed, on
  61,000 best plans and 21,000 answers of `:none_found`.
- The edges: `min_pause` from 1e-300 to past 1e15, tiny steps, few splits, a hold at every sample,
  grazes, and gaps that stay the same for hours.
- The 336 s job with a `min_pause` of up to 300 s, tolerances from 1 µm to 1 cm, a wall clock, and a
  ball of up to 10 km in radius as its floor. Each answer took under 2 s.

### What README.md calls proved
I read each sentence against its claims. One said too much: the screen doesn't try each group of links
against the other arm's at all times, but only where a test of the arms' reach, which isn't proved,
says that they may meet. Nor did it say that `delayed` has no claim, or that a stay in a paused motion
is rounded to the clock's floats. I corrected those, and put the section in plainer words.

## 2027-01-08, again, at 248e39d
I found three bugs, each of which takes minutes where seconds would do. I saw no unsafe motion called
clear, no wrong delay or plan, and no panic. The times are from a four-core Xeon.

The first two share an input, in which each arm weaves over its own end of the jig, and the second then
leaves through the first's end. Take `workshop.cell()` and `Options { margin: 0.05 }`. Each arm has a
sample at every whole second from 0, with the angles `[a, 0.6, -0.5, 0, 1.4, 0]`, where `a` is 0.15 at
even seconds and 0.6 at odd ones. The first's last sample is at T, with `a` at 1.5 instead. The second's
is at T / 2, with `a` at -1.5. There's one clash, and the second has to wait for T / 2 less 0.4 s.

| T | `plan_pauses` | `check` |
|-|-|-|
| 900 s | 5 s | 1.4 s |
| An hour | 54 s | 16 s |
| **Two hours** | **231 s** | **60 s** |
| **Eight hours** | Not tried | **Stopped after 570 s, with no answer** |

### Bug 1: planning one pause takes minutes, with just one hold on each arm
**Input.** The motions above, with a hold at sample 0 on each arm.

**Right answer.** The same plan, or `:gave_up`, in seconds, since the ticket asks that of long jobs.
README.md says that the work grows with the holds times the steps of lag, and that the hour's job with
595 holds on each arm has an answer within 11 s, even if it gives up.

**What it did.** The plan is right, but twice the job takes four times as long, as in the table.
`max_splits` doesn't hold it back: at 100,000, a fiftieth of the default, the hour still takes about a
minute. With only a hold at the second's sample 1799, the hour gets the same finish in 0.25 s.

### Bug 2: a check's search for a delay takes minutes
**Input.** A check of the motions above.

**Right answer.** The same delay, in seconds. README.md gives 0.6 s for an hour and 40 s for eight, in
this cell, "if the arms clash until one has almost finished". With 0.3 in place of 0.15, the delay is
the same, and the check takes 0.04 s for an hour and 0.3 s for eight.

**What it did.** The delay is right where it finished, but the times are those of the table. A caller
waits that long for the verdict too, since the search is on by default.

### Bug 3: a finer scan of the jig makes a check a hundred times slower, and loses its delay
**Input.** Take the bench's hour, `plans.numbered(7, visit_count: 595)`, with a margin of 0.05. Add a
scan of the jig's top to the workshop's fixtures: a ball of radius 0.005 at
(-0.2 + 0.4 i / n, -0.4 + 0.4 j / n, 0.355), for each i under n and j under 2n.

**Right answer.** The balls are level with the jig's bars, so the answers are those without them, and
twice the balls should take about twice as long. NOTES.md's list of when a check takes no shortcuts
doesn't have this case. It is a far larger cell than any that README.md times.

| Balls | A check with a `max_delay` of 0 | A check with the default |
|-|-|-|
| 39,200 (n = 140) | 2.1 s | The second arm, 3433.15 s later, in 3.5 s |
| **80,000 (n = 200)** | **198 s** | **`:gave_up`, after 272 s** |

The 336 s job, `plans.numbered(150, visit_count: 60)`, shows it sooner: 0.26 s becomes 18 s.

### Known gaps, for the owner to decide
1. **May a long job lose its delay and its plan, and not just speed, where the numbers are large?** The
   hour's delay and plan both become `:gave_up`, after 18 to 37 s, in each of these cases:
   - The cell is 1 km from the origin, where README.md only warns that it's slower. At 600 m both are found.
   - The first arm's last joint also spins at 2 rad/s, which NOTES.md's "thousands of radians" covers.
     At 1 rad/s both are found.
   - The times are from a wall clock (add 1.8e9 s) and the tolerance is 0.01 mm. Neither does harm alone.
2. **Should the hour be planned with a hold at every rest?** README.md's advice after `:gave_up` is to
   "list one hold for each rest". That job rests five times a visit, and with those 2,975 holds on each
   arm it gives up after 19 s. With one a visit, it's planned in 8 s.
3. **Is a trillionth enough for two finishes to tie?** Give the two booms samples every 0.004 s, in which
   each makes the swing and then stands: the first from 0 to 598 s, and the second from 1 to 600 s. With a
   hold each at sample 0, the second pauses 0.65 s. If just the second's times are made by `t += 0.004`,
   the first pauses 2.65 s instead, to finish 1.4 ns sooner. That follows NOTES.md, but the ticket on
   pauses said that finishes which differ only by rounding tie.

### What I tried
- The 336 s job and the hour, changing one thing at a time: breaks of up to 16 hours or more, one arm
  that ends far later, noisy angles, a spinning tool, margins, limits and dense fixtures. The 336 s job
  also had missing exemptions, a parked arm on another clock, and ten times and a tenth of its speed.
- 7,250 jobs for the six-axis arms, of which 2,573 had a plan, with holds anywhere, at the jig too. No
  finish or total of pauses changed when I resampled the motions or swapped the arms, or cut the holds,
  limits, `max_delay` and `min_pause` to just fit the plan. Looser limits never finished later. Running
  time backward kept the verdict and the closest gap.
- 80,000 small cells on a lattice, with right angles, exact ties, radii of 0, and arms with no links or
  joints, against `cell.gaps` throughout each interval. Another 30,000 had numbers from 5e-324 to 1e4.
  All held. With numbers up to 1e15, some unsafe intervals and obstructions had gaps well above the
  margin, but no clear interval was wrong.
- Hours of one repeated cycle, with flat three-joint arms, and booms over rails, gratings and each other.
- 200 checks and plans on one cell, in turn and all at once, on one core and four, with AVX-512 and
  without. The timelines, closest gaps, delays and plans were identical. The demo runs as README.md says.
