// Turns a screen's doubts into the spans of time that have to be swept, and the tiles for each.

import ./reels { slices_per_reel }
import ./rows { endless }
import ./screens { Doubt, Findings, every_slice }
import ./sketches { Grid }
import ./sweeps { Watch }
import ./timelines { Verdict }
import ./wides { Wide, has_bit }

// The doubts about whether a gap comes down to some cutoff.
pub type Chart {
  pub readonly grid: Grid,
  pub readonly cutoff: F32,
  pub readonly doubts: List<read Doubt>,

  // For each slice.
  is_doubtful: List<Bool>,
  is_unsafe: List<Bool>,
}
  claim every j, doubt in @doubts {
    every i in 0..j { @doubts[i].first <= doubt.first }
  }

// The doubt's pair may come down to `cutoff` in this slice.
pub spec fn reaches(doubt: Doubt, slice: Int, cutoff: F32) -> Bool {
  0 <= slice - doubt.first < slices_per_reel and doubt.floors.lanes[slice - doubt.first] <= cutoff
}

// The doubt is kept, and each slice in which it reaches the cutoff is marked.
spec fn is_charted(doubt: Doubt, cutoff: F32, doubts: [read Doubt], marks: [Bool]) -> Bool {
  every slice in 0..marks.size {
    if reaches(doubt, slice, cutoff) {
      marks[slice] and any kept in doubts { identical(kept, doubt) }
    }
  }
}

// No doubt of these findings has been lost.
pub spec fn Chart.has_doubts_of(self, findings: Findings) -> Bool {
  every doubt in findings.doubts { is_charted(doubt, @cutoff, @doubts, @is_doubtful) }
}

pub spec fn Chart.ends_at(self, end: F64) -> Bool { @grid.has_in_slice(end, @is_doubtful.size - 1) }

// It covers the time from the grid's start to `end`.
pub fn Chart.new(grid: Grid, end: F64, cutoff: F32, take all: List<read Findings>) -> Chart {
  claim identical(result.grid, grid) and identical(result.cutoff, cutoff) and result.ends_at(end)
  claim every findings in all { result.has_doubts_of(findings) }

  var is_doubtful = List.filled(grid.slice_at(end) + 1, false)
  var is_unsafe = copy is_doubtful, doubts = List<read Doubt>()
  for findings in all {
    for unsafe in findings.unsafe { mark(edit is_unsafe, unsafe.first, unsafe.slices) }
    gather(findings.doubts, cutoff, edit doubts, edit is_doubtful)
  }

  doubts.sort_by_int(doubt => doubt.first)
  Chart { grid, cutoff, doubts, is_doubtful, is_unsafe }
}

simd fn gather(found: [Doubt], cutoff: F32, edit doubts: List<read Doubt>, edit marks: [Bool]) {
  from found
  claim every doubt in found { is_charted(doubt, cutoff, doubts, marks) }
  claim every slice, was_marked in old marks { marks[slice] or not was_marked }
  claim doubts.size >= old doubts.size
    and every i, doubt in old doubts { identical(doubts[i], doubt) }

  // A reel's doubts come together, and mostly have the same slices, which are only marked once.
  var first = 0, marked: u16 = 0
  for doubt in found {
    invariant every slice in 0..marks.size { marks[slice] or not has_bit(marked, slice - first) }

    slices = slices_of(doubt, cutoff)
    if slices == 0 { continue }

    doubts.push(doubt)
    if doubt.first != first { (first, marked) = (doubt.first, 0) }
    mark(edit marks, first, slices & ~marked)
    marked |= slices
  }
}

inline fn slices_of(doubt: Doubt, cutoff: F32) -> u16 {
  claim every slice: Int {
    has_bit(result, slice - doubt.first) == reaches(doubt, slice, cutoff)
  }

  doubt.floors.at_most(Wide.all(cutoff)) & every_slice
}

// A reel can run past the end, where nothing moves.
inline fn mark(edit marks: [Bool], first: Int, slices: u16) {
  claim every slice, was_marked in old marks {
    marks[slice] == (was_marked or has_bit(slices, slice - first))
  }

  var left = slices
  while left != 0 {
    invariant left & ~slices == 0

    if edit marks.get(first + Int(left.trailing_zeros())) is some(is_marked) { is_marked = true }
    left &= left - 1
  }
}

pub spec fn Chart.has_doubt_at(self, time: F64) -> Bool {
  any slice: Int { @grid.has_in_slice(time, slice) and @has_doubt_in(slice) }
}

// The screen's own verdict on a stretch of time.
pub fn Chart.verdict_on(self, start: F64, end: F64) -> Verdict {
  claim every time: F64 {
    if result == :clear and start <= time <= end { not @has_doubt_at(time) }
  }

  (first, last) = (@grid.slice_at(start), @grid.slice_at(end))
  if not @is_unsafe[first..=last].has(false) { return :unsafe }
  if @is_doubtful[first..=last].has(true) { :unresolved } else { :clear }
}

// The slices that are in doubt, in order.
pub fn Chart.doubtful(self) -> List<Int> {
  claim are_rising(result) and every slice: Int { result.has(slice) == @has_doubt_in(slice) }

  var slices = List<Int>()
  for slice, is_doubtful in @is_doubtful {
    if is_doubtful { slices.push(slice) }
  }

  slices
}

// Of those, the ones that aren't known to be unsafe.
pub fn Chart.undecided(self) -> List<Int> {
  claim are_rising(result) and every slice: Int { result.has(slice) == @is_undecided(slice) }

  @doubtful().filter(slice => not @is_unsafe[slice])
}

pub spec fn Chart.has_doubt_in(self, slice: Int) -> Bool { @is_doubtful.get(slice) == true }

pub spec fn Chart.is_undecided(self, slice: Int) -> Bool {
  @has_doubt_in(slice) and @is_unsafe.get(slice) != true
}

spec fn are_rising(slices: [Int]) -> Bool {
  every j in 0..slices.size {
    every i in 0..j { slices[i] < slices[j] }
  }
}

// An interval that halving would come to. One that's too wide to sweep is halved at once.
pub data Span { start: F64, end: F64, is_wide: Bool }

pub fn Span.middle(self) -> F64 { @start + (@end - @start) / 2.0 }

// The most slices that fit in a span that's swept, unless all of them are in doubt.
const span_slices = 2.0

// An Int counts the slices, so this many halvings bring any interval down to one.
const max_levels = 64

// Some span that's narrow enough to sweep has this moment in it.
pub spec fn is_swept(spans: [Span], time: F64) -> Bool {
  any span in spans { not span.is_wide and span.start <= time <= span.end }
}

// Each moment from `start` to `end` that's in one of these slices is swept.
pub spec fn Chart.covers(self, spans: [Span], start: F64, end: F64, slices: [Int]) -> Bool {
  every slice in slices {
    every time: F64 {
      if start <= time <= end and @grid.has_in_slice(time, slice) { is_swept(spans, time) }
    }
  }
}

// Halves an interval as a sweep would, and lists the parts that overlap `slices`, in the order that
// a sweep would come to them.
pub fn Chart.spans(self, start: F64, end: F64, slices: [Int]) -> List<Span> {
  proved require are_rising(slices)
  claim @covers(result, start, end, slices)
  claim if start <= end {
    every span in result { start <= span.start <= span.end <= end }
  }

  var spans = List<Span>()
  @divide(start, end, slices, max_levels, edit spans)
  spans
}

// allow(deep-input): `levels` limits its depth.
fn Chart.divide(self, start: F64, end: F64, slices: [Int], levels: Size, edit spans: List<Span>) {
  proved require are_rising(slices)
  decreases levels
  claim terminates
  claim @covers(spans, start, end, slices)
  claim every time: F64 {
    if is_swept(old spans, time) { is_swept(spans, time) }
  }

  claim spans.size >= old spans.size and every i, span in old spans { identical(spans[i], span) }
  claim if start <= end {
    every i in old spans.size..spans.size { start <= spans[i].start <= spans[i].end <= end }
  }

  (first, last) = (@grid.slice_at(start), @grid.slice_at(end))
  inside = those_from(slices, first, last)
  if inside.is_empty() { return }

  is_covered = inside.size > last - first
  var span = Span { start, end, is_wide: end - start > span_slices * @grid.step and not is_covered }

  // As in a sweep, an interval is only halved if there's a float between its ends.
  if levels == 0 or not (start < span.middle() < end) { span.is_wide = false }
  spans.push(span)
  if span.is_wide {
    @divide(start, span.middle(), inside, levels - 1, edit spans)
    @divide(span.middle(), end, inside, levels - 1, edit spans)
  }
}

fn those_from(slices: [Int], first: Int, last: Int) -> [Int] {
  proved require are_rising(slices)
  claim are_rising(result) and every slice in slices {
    if first <= slice <= last { result.has(slice) }
  }

  slices[slices.partition_point(i => i < first)..slices.partition_point(i => i <= last)]
}

// Lists the tiles in which a gap may be at or under `cutoff` from `start` to `end`, in order.
pub simd fn Chart.watch(self, start: F64, end: F64, cutoff: F32, edit watches: List<Watch>) {
  claim every doubt in @doubts {
    if @may_reach(doubt, start, end, cutoff) { is_watched(watches, doubt) }
  }

  (first, last) = (@grid.slice_at(start), @grid.slice_at(end))
  watches.clear()
  skipped = @doubts.partition_point(doubt => doubt.first <= first - slices_per_reel)
  for index in skipped..@doubts.size {
    doubt = @doubts[index]
    if doubt.first > last { break }
    if reaches_any(doubt, first, last, cutoff) { add_watch(edit watches, doubt) }
  }
}

// The doubt's pair may come down to `cutoff` at some moment from `start` to `end`.
pub spec fn Chart.may_reach(self, doubt: Doubt, start: F64, end: F64, cutoff: F32) -> Bool {
  any time: F64 {
    any slice: Int {
      start <= time <= end and @grid.has_in_slice(time, slice) and reaches(doubt, slice, cutoff)
    }
  }
}

pub spec fn is_watched(watches: [Watch], doubt: Doubt) -> Bool {
  any watch in watches { watch.tile == doubt.tile }
}

inline fn reaches_any(doubt: Doubt, first: Int, last: Int, cutoff: F32) -> Bool {
  claim result or every slice in first..last + 1 { not reaches(doubt, slice, cutoff) }

  (from, to) = (max(first - doubt.first, 0), min(last - doubt.first + 1, slices_per_reel))
  has_any_bit(slices_of(doubt, cutoff), from, to)
}

inline fn has_any_bit(mask: u16, from: Size, to: Size) -> Bool {
  require from <= to <= slices_per_reel
  claim result or every bit in 0..slices_per_reel { not (from <= bit < to and has_bit(mask, bit)) }

  mask & u16((1 << to) - (1 << from)) != 0
}

inline fn add_watch(edit watches: List<Watch>, doubt: Doubt) {
  claim any watch in watches {
    watch.tile == doubt.tile and identical(watch.floors[doubt.lane], doubt.floor)
  }

  claim every earlier in old watches {
    any watch in watches { watch.tile == earlier.tile }
  }

  at = watches.partition_point(watch => watch.tile < doubt.tile)
  if watches.get(at)?.tile != doubt.tile {
    watches.insert(at, Watch { tile: doubt.tile, floors: endless })
  }

  watches[at].floors[doubt.lane] = doubt.floor
}
