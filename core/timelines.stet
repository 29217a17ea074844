// What was found for each stretch of time, and the verdict that follows from it.

// - clear: every gap is bounded above the margin, at every moment.
// - unsafe: some gap was measured at or under the margin.
// - unresolved: neither could be shown, so it has to be treated as unsafe.
pub type Verdict = clear | unsafe | unresolved

pub data Interval { start: F64, end: F64, verdict: Verdict }

pub type Timeline { start: F64, pub readonly intervals: List<Interval> = [] }
  // Each interval starts where the one before it ends, so no time is passed over.
  claim every i in 1..@intervals.size { identical(@intervals[i].start, @intervals[i - 1].end) }

pub fn Timeline.new(start: F64) -> Timeline { Timeline { start } }

// Gives a verdict on the time from the end of the last interval to `end`.
pub fn Timeline.record(edit self, end: F64, verdict: Verdict) {
  claim @intervals.last() is some(last) and last.verdict == verdict and identical(last.end, end)

  // Nothing that was recorded earlier is moved, or has its verdict changed.
  claim @intervals.size >= old @intervals.size
  claim every i, before in old @intervals {
    @intervals[i].verdict == before.verdict and identical(@intervals[i].start, before.start)
  }

  if edit @intervals.last() is some(last) and last.verdict == verdict {
    last.end = end
  } else {
    @intervals.push(Interval { start: @intervals.last()?.end else @start, end, verdict })
  }
}

pub fn Timeline.verdict(self) -> Verdict {
  claim (result == :clear) == every interval in @intervals { interval.verdict == :clear }
  claim (result == :unsafe) == any interval in @intervals { interval.verdict == :unsafe }

  if @first_unsafe() is not none { return :unsafe }
  if @intervals.all(interval => interval.verdict == :clear) { :clear } else { :unresolved }
}

pub fn Timeline.first_unsafe(self) -> Interval? {
  @intervals.first_where(interval => interval.verdict == :unsafe)
}

pub fn Timeline.unresolved(self) -> List<Interval> {
  claim every interval in @intervals {
    (interval.verdict == :unresolved) == any listed in result { identical(listed, interval) }
  }

  @intervals.filter(interval => interval.verdict == :unresolved)
}
