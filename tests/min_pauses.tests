import armclear { Hold, Options, Sample, delayed }
import ./answers { in_words }
import ./booms { swing }
import ./facing { across, at_start, cell, either_way }

fn at_least(min_pause: F64) -> Options { Options { ..either_way(), min_pause } }

// Each arm has a hold at sample 0, and the first makes the swing.
fn beside_swing(second: [Sample], asked: Options) -> Text {
  in_words(cell().plan_pauses(across, second, asked, at_start, at_start))
}

test "a pause that would be shorter lasts for min_pause, and the finish counts it" {
  later = delayed(across, 1.5)
  expect beside_swing(later, either_way()) == "none; 0.15 at 0; finish 4.65"
  expect beside_swing(later, at_least(0.5)) == "none; 0.5 at 0; finish 5"
}

test "a pause that's long enough is left as it is" {
  expect beside_swing(across, at_least(each(1.0, 1.65))) == "none; 1.65 at 0; finish 4.65"
  expect beside_swing(across, at_least(2.0)) == "none; 2 at 0; finish 5"
}

test "min_pause counts as the next step up, unless it's whole steps but for rounding" {
  expect beside_swing(across, at_least(1.81)) == "none; 1.85 at 0; finish 4.85"
  expect beside_swing(across, Options { ..at_least(2.1), delay_step: 0.3 })
    == "none; 2.1 at 0; finish 5.1"
}

test "a limit that equals min_pause allows no pause, unless both are whole steps" {
  (limit, expected) = each((1.81, "none_found"), (1.85, "none; 1.85 at 0; finish 4.85"))
  holds = [Hold { sample: 0, limit }]
  expect in_words(cell().plan_pauses(across, across, at_least(1.81), holds, holds)) == expected
}

test "a clear motion needs no pauses, whatever min_pause is" {
  expect beside_swing(delayed(across, 2.0), at_least(2.0)) == "not_needed"
}

const out_and_back = across + swing([(7.0, 1.5), (10.0, -1.5)])

// It needs 0.15 s on the way out, and swings back at `back`.
fn follower(back: F64) -> List<Sample> {
  swing([(1.5, -1.5), (4.5, 1.5), (back, 1.5), (back + 3.0, -1.5)])
}

test "min_pause applies to each pause by itself" {
  holds = [Hold { sample: 0, limit: 0.5 }, Hold { sample: 2 }]
  expect in_words(cell().plan_pauses(out_and_back, follower(8.1), at_least(0.5), [], holds))
    == "none; 0.5 at 0, 0.5 at 2; finish 12.1"
}

test "a longer stay isn't left to cause a clash further on" {
  // The second swings back ahead of the first, with less than half a second to spare.
  (second, holds) = (follower(5.0), [Hold { sample: 2 }])
  expect in_words(cell().plan_pauses(out_and_back, second, either_way(), holds, at_start))
    == "none; 0.15 at 0; finish 10"
  expect in_words(cell().plan_pauses(out_and_back, second, at_least(0.5), holds, at_start))
    == "0.5 at 2; 0.5 at 0; finish 10.5"
  expect in_words(cell().plan_pauses(out_and_back, second, at_least(0.5), [], at_start))
    == "none; 3.65 at 0; finish 11.65"
}

test "min_pause takes no pause past its hold's limit, or past max_delay" {
  (later, asked) = (delayed(across, 1.5), at_least(0.5))
  brief = [Hold { sample: 0, limit: 0.45 }]
  expect in_words(cell().plan_pauses(across, later, asked, at_start, brief))
    == "3.15 at 0; none; finish 6.15"
  expect cell().plan_pauses(across, later, asked, [], brief) == :none_found
  expect beside_swing(later, Options { ..asked, max_delay: 0.45 }) == "none_found"
  expect beside_swing(later, Options { ..asked, max_delay: 0.5 }) == "none; 0.5 at 0; finish 5"
}

test "an arm can be hit at any time in its shortest pause" {
  (first, second) = (delayed(across, 1.0), swing([(0.0, -1.5), (1.5, 0.0), (3.0, 1.5)]))
  expect cell().plan_pauses(first, second, at_least(5.0), [], [Hold { sample: 1 }]) == :none_found
}

test "the other arm pauses instead, if min_pause makes that finish earlier" {
  expect beside_swing(delayed(across, 1.5), at_least(2.0)) == "3.15 at 0; none; finish 6.15"
}

test "a min_pause of many steps takes no more splits" {
  asked = Options { ..at_least(1e9), max_splits: 2_000 }
  expect beside_swing(across, asked) == "none; 1000000000 at 0; finish 1000000003"
  expect beside_swing(across, Options { ..asked, min_pause: 2.0, delay_step: 1e-12 })
    == "none; 2 at 0; finish 5"
}

test "no plan goes past the largest time, and one with too many steps to count is given up" {
  expect beside_swing(across, at_least(1e15)) == "none_found"
  tiny = Options { ..at_least(each(2.0, 1e9)), delay_step: each(1e-17, 1e-300) }
  expect beside_swing(across, tiny) == "gave_up"
}

test "a plan that comes to just the most steps that can be counted is given up" {
  asked = Options { ..at_least(F64(1 << 36)), delay_step: 1.0 / F64(1 << 20) }
  lingering = across + swing([(1e12, 1.5)])
  expect cell().plan_pauses(lingering, across, asked, [], at_start) == :gave_up
}
