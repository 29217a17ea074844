# Reviews

## 2027-01-08, at 546b442
I found one bug, which loses answers and time. I saw no unsafe motion called clear, no wrong delay or
plan, and no panic.

### Bug: one repeated sample makes a long job's searches give up
**Input.** Take the bench's hour: `workshop.cell()`, `plans.numbered(7, visit_count: 595)` and
`Options { margin: 0.05 }`. After the first arm's sample 441053, at 1764.212 s, insert a copy of it at
the next float, 1764.2120000000002 s, as where two segments are joined. Add 1 to that arm's later holds.

**Right answer.** The times still rise, and the arm moves just as it did. So the answers should be
those without the copy, in about the same time. NOTES.md lists when a check is done the slow way, and
two close samples aren't on that list.

| | `check`'s delay | `plan_pauses` |
|-|-|-|
| Without the copy | The second arm, 3433.15 s later, in 1 s | Finishes at 3615.22 s, in 8 s |
| **With it** | **`:gave_up`, after 25 to 35 s** | **`:gave_up`, after 31 to 46 s** |
| With it, and `max_splits` at 100,000,000 | The right delay, in 149 s | The right finish, in 57 s |

Both also give up if the times are from a wall clock (add 1.8e9 s) and the copy is 1 µs later. The
wall clock alone does no harm, and nor does a copy 1 ns later without it.

It can cost a clear verdict too. Stand README.md's second boom still, 5 m away. Give the first a sample
every 3 s, at -1.5 and 1.5 rad in turn: 9,600 of those, then 2.9 and 0, and then 100 more. Add two
fixtures of radius 0.05, one from (0, 0, -1) to (0, 0, -0.1225), and one at (cos 2.3, sin 2.3) from
z = 0.121 to 1. With a margin of 0.02 that's `:clear`, and the closest gap is 21.1 mm. With the last
sample repeated a float later it's `:unresolved`, with a gap of 22.5 mm and an `at_least` of -7274 m.

### Known gaps, for the owner to decide
1. **Should the hour's job be planned with a `min_pause` of a few seconds?** The ticket says that long
   jobs still should. At 3 s it takes 19 s. At 4 s and 5 s it gives up, after about as long. With a
   `delay_step` of 0.5 s, 5 s is planned in 6 s.
2. **Is the default `max_splits` enough for an hour?** With no `min_pause`, that job also gives up at a
   `delay_step` of 0.01 s or of one sample (0.004 s), and if just one arm has holds. With only the
   second's, three times the splits find a plan in 24 s.
3. **Should a graze between the arms be `:none_found`?** README.md's table says that means no allowed
   plan is clear, and only later that a graze may be passed over. Give the two booms base links that
   are 20.05 mm apart, the same swing, a hold each at sample 0 and a margin of 0.02. A check says to
   start the second 1.65 s later, which is an allowed pause, but `plan_pauses` says `:none_found`.
   Nothing in that answer points to the graze or the tolerance. The same gap to a fixture gives
   `:blocked`, which names the pair.
4. **May a `min_pause` leave no plan?** That's NOTES.md's open question. The ticket's case 4 has a plan
   at 0.5 s, and `:none_found` at 0.51 s. In case 2, a `min_pause` and limits that are all 1.81 s give
   `:none_found` too, since one is rounded up to whole steps and the others down. Both follow the rules.

### What I tried
The times are from a four-core Xeon that was often running a second job.
- Both of README.md's examples, from a program that added the package.
- 22,000 random cells, against distances from a separate program in C, and with shortcuts against
  without. They had 0 to 17 joints, parallel rods and balls, jitter and spikes, margins within three
  tolerances of the least gap, wall clocks, sizes from centimeters to a kilometer, and 1 to 4 cores.
  Intervals, closest approaches, delays, plans and obstructions all held.
- 95,000 jobs for two booms, against a separate step-by-step search of up to 22 steps of pausing for
  each arm, with limits, `max_delay`, many ties and a `min_pause` of up to 7 steps. All agreed, on
  61,000 best plans and 21,000 answers of `:none_found`.
- The edges: `min_pause` from 1e-300 to past 1e15, tiny steps, few splits, a hold at every sample,
  grazes, and gaps that stay the same for hours.
- The 336 s job with a `min_pause` of up to 300 s, tolerances from 1 µm to 1 cm, a wall clock, and a
  ball of up to 10 km in radius as its floor. Each answer took under 2 s.

### What README.md calls proved
I read each sentence against its claims. One said too much: the screen doesn't try each group of links
against the other arm's at all times, but only where a test of the arms' reach, which isn't proved,
says that they may meet. Nor did it say that `delayed` has no claim, or that a stay in a paused motion
is rounded to the clock's floats. I corrected those, and put the section in plainer words.
