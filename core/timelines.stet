// What was found for each stretch of time, and the verdict that follows from it.

// - clear: every gap is bounded above the margin, at every moment.
// - unsafe: some gap was measured at or under the margin.
// - unresolved: neither could be shown, so it has to be treated as unsafe.
pub type Verdict = clear | unsafe | unresolved

pub data Interval { start: F64, end: F64, verdict: Verdict }

// The intervals run from `start` to `end`. Each starts where the one before it ends, so no time is
// passed over.
pub spec fn run_between(intervals: [Interval], start: F64, end: F64) -> Bool {
  intervals.first()?.start == start
    and intervals.last()?.end == end
    and (every interval in intervals { interval.start <= interval.end })
    and every i in 1..intervals.size { identical(intervals[i].start, intervals[i - 1].end) }
}

// One of the intervals says that this moment is clear.
pub spec fn call_clear(intervals: [Interval], time: F64) -> Bool {
  any interval in intervals {
    interval.verdict == :clear and interval.start <= time <= interval.end
  }
}

// The verdicts so far on the time from `start` to `end`.
pub type Timeline {
  pub readonly start: F64,
  pub readonly end: F64,
  pub readonly intervals: List<Interval> = [],
}
  claim if @intervals.last() is some(last) {
    run_between(@intervals, @start, last.end) and last.end <= @end
  }

pub fn Timeline.new(start: F64, end: F64) -> Timeline { Timeline { start, end } }

// Where the next interval starts.
pub fn Timeline.now(self) -> F64 { @intervals.last()?.end else @start }

pub fn Timeline.is_complete(self) -> Bool {
  claim result == run_between(@intervals, @start, @end)

  @intervals.last()?.end == @end
}

// Gives a verdict on the time from the end of the last interval to `end`.
pub fn Timeline.record(edit self, end: F64, verdict: Verdict) {
  require @now() <= end <= @end
  claim @intervals.last() is some(last) and last.verdict == verdict and identical(last.end, end)

  // Nothing that was recorded earlier is moved, or has its verdict changed.
  claim @intervals.size >= old @intervals.size
  claim every i, before in old @intervals {
    @intervals[i].verdict == before.verdict and identical(@intervals[i].start, before.start)
  }

  // No other time becomes clear.
  claim every time: F64 {
    if call_clear(@intervals, time) {
      call_clear(old @intervals, time) or (verdict == :clear and (old self).now() <= time <= end)
    }
  }

  if edit @intervals.last() is some(last) and last.verdict == verdict {
    last.end = end
  } else {
    @intervals.push(Interval { start: @now(), end, verdict })
  }
}

// Time that has no verdict yet isn't clear.
pub fn Timeline.verdict(self) -> Verdict {
  claim (result == :clear)
    == (@is_complete() and every interval in @intervals { interval.verdict == :clear })
  claim (result == :unsafe) == any interval in @intervals { interval.verdict == :unsafe }

  if @first_unsafe() is not none { return :unsafe }
  if @is_complete() and @intervals.all(interval => interval.verdict == :clear) {
    :clear
  } else {
    :unresolved
  }
}

pub fn Timeline.first_unsafe(self) -> Interval? {
  @intervals.first_where(interval => interval.verdict == :unsafe)
}

pub fn Timeline.unresolved(self) -> List<Interval> {
  claim every interval in @intervals {
    (interval.verdict == :unresolved) == any listed in result { identical(listed, interval) }
  }

  @intervals.filter(interval => interval.verdict == :unresolved)
}

test "a timeline isn't clear until all of its time is" {
  var timeline = Timeline(0.0, 2.0)
  expect timeline.verdict() == :unresolved
  timeline.record(1.0, :clear)
  expect timeline.verdict() == :unresolved
  timeline.record(2.0, :clear)
  expect timeline.verdict() == :clear
}
