import armclear { Hold, Options, Pausing, Sample, delayed, paused }
import ./answers { in_words, listed, rounded }
import ./booms { post, swing, with_hand }
import ./facing { across, at_start, cell, either_way, options, passed_post, scene }
import ./plain
import ./samples { wall_clock }

test "on a tie the second arm pauses, and an arm only pauses if it has a hold" {
  asked = either_way()
  expect in_words(cell().plan_pauses(across, across, asked, at_start, at_start))
    == "none; 1.65 at 0; finish 4.65"
  expect in_words(cell().plan_pauses(across, across, asked, first_holds: at_start))
    == "1.65 at 0; none; finish 4.65"
  expect cell().plan_pauses(across, across, asked) == :none_found
}

test "times may be negative" {
  early = swing([(-10.0, -1.5), (-7.0, 1.5)])
  expect in_words(cell().plan_pauses(early, early, either_way(), at_start, at_start))
    == "none; 1.65 at 0; finish -5.35"
}

test "both arms may pause" {
  first = across + swing([(6.0, 1.5), (9.0, -1.5)])
  second = across + swing([(5.0, 1.5), (8.0, -1.5)])
  answer = cell().plan_pauses(
    first,
    second,
    either_way(),
    [Hold { sample: 2 }],
    [Hold { sample: 0, limit: 2.0 }],
  )
  expect in_words(answer) == "2.3 at 2; 1.65 at 0; finish 11.3"
}

test "a longer pause wins if it finishes earlier, unless it's over max_delay" {
  (second, asked) = (swing([(1.0, -1.5), (4.0, 1.5), (10.0, 2.5)]), either_way())
  expect in_words(cell().plan_pauses(across, second, asked, at_start, at_start))
    == "2.65 at 0; none; finish 10"
  limited = Options { ..asked, max_delay: 2.0 }
  expect in_words(cell().plan_pauses(across, second, limited, at_start, at_start))
    == "none; 0.65 at 0; finish 10.65"
  expect cell().check(across, second, asked).delay == :start_later(:second, 0.65)
}

test "a wait is spread over two holds, up to their limits" {
  (motion, asked) = (swing([(0.0, -2.5), (1.0, -1.5), (4.0, 1.5)]), either_way())
  var holds = [Hold { sample: 1, limit: 0.15 }, Hold { sample: 0, limit: 1.5 }]
  answer = cell().plan_pauses(motion, motion, asked, second_holds: holds)
  expect in_words(answer) == "none; 1.5 at 0, 0.15 at 1; finish 5.65"

  :plan(plan) = answer else panic("it's a plan")
  applied = paused(motion, plan.second)
  expect applied.map(sample => (rounded(sample.time), sample.angles[0]))
    == [(0.0, -2.5), (1.5, -2.5), (2.5, -1.5), (2.65, -1.5), (5.65, 1.5)]
  expect cell().check(motion, applied, asked).verdict == :clear

  holds[0].limit = 0.1
  expect cell().plan_pauses(motion, motion, asked, second_holds: holds) == :none_found
  (limited, endless) =
    (Options { ..asked, max_delay: 1.6 }, [Hold { sample: 1 }, Hold { sample: 0 }])
  expect cell().plan_pauses(motion, motion, limited, second_holds: endless) == :none_found
}

test "an arm can be hit while it stands" {
  second = swing([(0.0, -1.5), (1.5, 0.0), (3.0, 1.5)])
  expect cell().plan_pauses(delayed(across, 1.0), second, either_way(), [], [Hold { sample: 1 }])
    == :none_found
}

test "a clear motion needs no pauses" {
  expect cell().plan_pauses(across, delayed(across, 2.0), either_way(), at_start, at_start)
    == :not_needed
}

test "an arm that hits a fixture is blocked, whatever the holds are" {
  fixtures = [post("post", 0.4, 0.4)]
  holds = at_start.first_items(each(0, 1))
  :blocked(found) = cell(fixtures).plan_pauses(across, across, either_way(), holds, holds)
    else panic("the post is in the way")
  expect found.pair == ("left boom", "post") and 2.07 <= found.time <= 2.5
  expect plain.gaps_at(scene(fixtures), across, across, found.time)
    .any(gap => gap.pair == found.pair and (gap.meters - found.gap).abs() <= 1e-13)
}

test "a hit is found after more near passes than an exhaustive sweep has splits for" {
  // The tip goes to and fro past one post with 0.2 mm to spare, and at last swings into another.
  fixtures = [post("near", -1.1202, 0.0), post("post", 0.0, 0.5)]
  passes = List.filled_by(4_000, i => (F64(i), if i % 2 == 0 { 3.0 } else { 3.3 }))
  first = swing(passes + [(4_000.0, 1.6), (4_001.0, 3.0)])
  asked = Options { ..options, max_splits: 100_000 }
  :blocked(found) = cell(fixtures).plan_pauses(first, across, asked) else panic("the post is hit")
  expect found.pair == ("left boom", "post") and 3_999.0 < found.time < 4_001.0
}

// The first boom's tip passes a post with this many tolerances above the margin.
fn plan_past_post(room: F64) -> Pausing {
  fenced = cell([passed_post(room * options.tolerance)])
  fenced.plan_pauses(across, across, either_way(), at_start, at_start)
}

test "an arm that grazes a fixture is blocked, but not one that clears it beyond the tolerance" {
  :blocked(found) = plan_past_post(each(-1e-8, 1e-8, 0.5)) else panic("the post is grazed")
  expect (found.gap - options.margin).abs() <= options.tolerance
  expect plan_past_post(0.8) is :plan(_)
}

test "an arm that folds onto itself is blocked, unless that pair is exempt" {
  var folding = scene()
  folding.first = with_hand(folding.first)
  fold = [(0.0, 0.0), (3.0, 3.0), (6.0, 0.0)].map(((time, hand)) => {
    Sample { time, angles: [-1.5, hand] }
  })

  asked = either_way()
  report = folding.cell().check(fold, across, asked)
  expect report.verdict == :unsafe and report.delay == :none_found
  :blocked(found) = folding.cell().plan_pauses(fold, across, asked, at_start, at_start)
    else panic("the hand hits the boom")
  expect found.pair == ("left boom", "hand") and 2.72 <= found.time <= 3.28

  folding.exempt.push(found.pair)
  expect folding.cell().check(fold, across, asked).verdict == :clear
  expect folding.cell().plan_pauses(fold, across, asked, at_start, at_start) == :not_needed
}

test "a graze between the arms leaves a delay but no plan, until the tolerance is finer" {
  // The two base links are 20.05 mm apart.
  var grazing = scene()
  grazing.first.base_links = [post("left base", 0.7, 0.0, 0.04, top: -0.5)]
  grazing.second.base_links = [post("right base", 0.69995, 0.0, 0.04, top: -0.5)]
  asked = either_way()
  expect grazing.cell().check(across, across, asked).delay is :start_later(:second, seconds)
    and rounded(seconds) == 1.65
  expect grazing.cell().plan_pauses(across, across, asked, at_start, at_start) == :none_found

  finer = Options { ..asked, tolerance: 0.00001 }
  expect in_words(grazing.cell().plan_pauses(across, across, finer, at_start, at_start))
    == "none; 1.65 at 0; finish 4.65"
}

test "a bad hold is refused, though the motion is clear" {
  later = delayed(across, 2.0)
  expect cell()
    .plan_pauses(across, later, options, at_start, at_start + [Hold { sample: 2 }]) fails :bad_hold(
      "right",
      2,
    )
  expect cell()
    .plan_pauses(across, later, options, at_start, at_start + at_start) fails :duplicate_hold(
      "right",
      0,
    )
  negative = [Hold { sample: 0, limit: -1.0 }]
  expect cell().plan_pauses(across, later, options, at_start, negative) fails :bad_hold("right", 0)
  message = "{cell().plan_pauses(across, later, options, negative)}" catch problem { "{problem}" }
  expect message == "the hold at sample 0 of left needs that sample, and a limit of 0 or more"
}

test "planning refuses whatever a check refuses" {
  expect cell().plan_pauses(across, [], options, at_start, at_start) fails :no_samples("right")
  expect cell().plan_pauses(across + across, across, options) fails :out_of_order("left", 2)
  expect cell().plan_pauses(across, delayed(across, 2.0), Options {
    ..options,
    max_delay: -1.0,
  }) fails :bad_option("max_delay")
}

fn refusal(first: [Sample], asked: Options, second_holds: [Hold]) -> Text {
  "{cell().plan_pauses(first, across, asked, at_start, second_holds)}" catch problem { "{problem}" }
}

test "a refusal says which hold, sample or option is at fault" {
  expect refusal(across, options, at_start + at_start) == "sample 0 of right has two holds"
  expect refusal(swing([(0.0, -1.5)]) + across, options, at_start)
    == "sample 1 of left isn't later than the one before it"
  expect refusal(across, Options { ..options, delay_step: 0.0 }, at_start)
    == "the option delay_step is out of range"
}

test "a bad min_pause is refused, by a check too, though the motion is clear" {
  later = delayed(across, 2.0)
  asked = Options { ..options, min_pause: each(-0.1, F64.nan(), F64.infinity(), 1.1e15) }
  expect cell().plan_pauses(across, later, asked, at_start, at_start) fails :bad_option("min_pause")
  expect cell().check(across, later, asked) fails :bad_option("min_pause")
}

test "a valid min_pause changes no check's report" {
  (later, asked) = (delayed(across, 1.5), either_way())
  report = cell().check(across, later, Options { ..asked, min_pause: each(0.5, 1e15) })
  expect report == cell().check(across, later, asked)
  expect report.delay is :start_later(:second, seconds) and rounded(seconds) == 0.15
}

test "with a tiny step the search gives up, and with a huge one it doesn't" {
  tiny = Options { ..options, delay_step: each(1e-9, 1e-300), max_splits: each(2_000, 100_000) }
  expect cell().plan_pauses(across, across, tiny, at_start, at_start) == :gave_up
  huge = Options { ..tiny, delay_step: 1e9 }
  expect in_words(cell().plan_pauses(across, across, huge, at_start, at_start))
    == "none; 1000000000 at 0; finish 1000000003"
}

test "where no timing can help, none is tried, however small the step" {
  tiny = Options { ..either_way(), delay_step: 1e-12 }
  (parked, inward) = (swing([(wall_clock, 0.0)]), swing([(0.0, -1.5), (1.5, 0.0)]))
  expect cell().plan_pauses(across, parked, tiny, at_start, at_start) == :none_found
  expect cell().plan_pauses(parked, across, tiny, at_start, at_start) == :none_found
  expect cell().plan_pauses(inward, inward, tiny, at_start, at_start) == :none_found
}

test "too few splits never give another answer" {
  var answers = List<Text>()
  for max_splits in 0..1_500 by 7 {
    asked = Options { ..options, max_splits }
    _ = answers.push_unique(in_words(cell().plan_pauses(across, across, asked, at_start, at_start)))
  }

  expect answers == ["gave_up", "none; 1.65 at 0; finish 4.65"]
}

test "samples that are a float apart cost no plan" {
  crowded = swing([(0.0, -1.5), (1e-20, -1.5), (0.6, -0.9), (6.0 * 0.1, -0.9), (3.0, 1.5)])
  expect in_words(cell().plan_pauses(crowded, crowded, options, at_start, at_start))
    == "none; 1.65 at 0; finish 4.65"
}

test "a valid motion isn't refused because rounding takes its paused times out of range" {
  flick = swing([(0.0, -1.5), (3e-20, 1.5)])
  longest = Options { ..options, delay_step: 1e15 }
  expect cell().plan_pauses(flick, flick, longest, at_start, at_start) == :gave_up
}

test "finishes that differ only by rounding tie, on any clock" {
  // The first needs 53 steps or the second 13, and they'd then end together.
  clock = each(0.0, wall_clock) + 0.1 * F64(each(0..10))
  second = delayed(swing([(1.0, -1.5), (4.0, 1.5), (5.1, 1.5)]), clock)
  first = delayed(across + swing([(3.1, 1.5)]), clock)
  :plan(plan) =
    cell().plan_pauses(first, second, options, at_start, at_start) else panic("either can wait")
  expect plan.first.is_empty() and listed(plan.second) == "0.65 at 0"
}

// Swings across in its first 3 s, and then stands.
fn across_at(times: [F64]) -> List<Sample> {
  swing(times.map(time => (time, min(time - times[0], 3.0) - 1.5)))
}

test "finishes tie though one arm's times were added up a sample at a time" {
  var summed: List<F64> = [1.0]
  for index in 0..149_750 { summed.push(summed[index] + 0.004) }
  (first, second) = (across_at(List.filled_by(149_501, i => F64(i) * 0.004)), across_at(summed))
  :plan(plan) =
    cell().plan_pauses(first, second, options, at_start, at_start) else panic("either can wait")
  expect plan.first.is_empty() and listed(plan.second) == "0.65 at 0"
  expect plan.finish == summed[149_750] + 0.65
}

test "finishes tie within a thousandth of a step, and a plan's finish is its own" {
  (end, expected) = each(
    (10.00004, "none; 0.65 at 0; finish 10.65004"),
    (10.00006, "2.65 at 0; none; finish 10.65"),
  )
  (first, second) = (across + swing([(8.0, 1.5)]), swing([(1.0, -1.5), (4.0, 1.5), (end, 1.5)]))
  expect in_words(cell().plan_pauses(first, second, either_way(), at_start, at_start)) == expected
}
