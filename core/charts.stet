// Turns a screen's doubts into the spans of time that have to be swept, and the tiles for each.

import masks
import ./reels { slices_per_reel }
import ./rows { endless }
import ./screens { Doubt, Findings, every_slice }
import ./sketches { Grid }
import ./sweeps { Watch }
import ./wides { Wide, has_bit }

// The doubts about whether a gap comes down to some cutoff.
pub type Chart {
  pub readonly grid: Grid,
  pub readonly cutoff: F32,

  // In order of their first slices.
  doubts: List<read Doubt> = [],

  // For each slice.
  is_doubtful: List<Bool>,
  is_unsafe: List<Bool>,
}

// It covers the time from the grid's start to `end`.
pub fn Chart.new(grid: Grid, end: F64, cutoff: F32) -> Chart {
  marks = List.filled(grid.slice_at(end) + 1, false)
  Chart { grid, cutoff, is_doubtful: marks, is_unsafe: marks }
}

pub simd fn Chart.add(edit self, findings: Findings) {
  from findings

  for unsafe in findings.unsafe { mark(edit @is_unsafe, unsafe.first, unsafe.slices) }
  for reel in findings.doubts.chunks_by(doubt => doubt.first) {
    var any_slices: u16 = 0
    for doubt in reel {
      slices = doubt.floors.at_most(Wide.all(@cutoff)) & every_slice
      if slices != 0 { @doubts.push(doubt) }
      any_slices |= slices
    }

    mark(edit @is_doubtful, reel[0].first, any_slices)
  }
}

// Call this once everything has been added.
pub fn Chart.finish(edit self) { @doubts.sort_by_int(doubt => doubt.first) }

// A reel can run past the end, where nothing moves.
inline fn mark(edit marks: [Bool], first: Int, slices: u16) {
  var left = u64(slices)
  while left != 0 {
    if edit marks.get(first + masks.first_set_bit(left)) is some(is_marked) { is_marked = true }
    left = masks.clear_first_set_bit(left)
  }
}

pub fn Chart.is_unsafe_at(self, time: F64) -> Bool { @is_unsafe[@grid.slice_at(time)] }

// The slices that are in doubt, in order.
pub fn Chart.doubtful(self) -> List<Int> {
  claim are_rising(result) and every slice: Int { result.has(slice) == @has_doubt_in(slice) }

  var slices = List<Int>()
  for slice, is_doubtful in @is_doubtful {
    if is_doubtful { slices.push(slice) }
  }

  slices
}

// Of those, the ones that aren't known to be unsafe.
pub fn Chart.undecided(self) -> List<Int> {
  claim are_rising(result) and every slice: Int { result.has(slice) == @is_undecided(slice) }

  @doubtful().filter(slice => not @is_unsafe[slice])
}

pub spec fn Chart.has_doubt_in(self, slice: Int) -> Bool { @is_doubtful.get(slice) == true }

pub spec fn Chart.is_undecided(self, slice: Int) -> Bool {
  @has_doubt_in(slice) and @is_unsafe.get(slice) != true
}

spec fn are_rising(slices: [Int]) -> Bool {
  every j in 0..slices.size {
    every i in 0..j { slices[i] < slices[j] }
  }
}

// An interval that a plain sweep would come to. One that's too wide to sweep is halved at once.
pub data Span { start: F64, end: F64, is_wide: Bool }

pub fn Span.middle(self) -> F64 { @start + (@end - @start) / 2.0 }

// The most slices that fit in a span that's swept, unless all of them are in doubt.
const span_slices = 2.0

// An Int counts the slices, so this many halvings bring any interval down to one.
const max_levels = 64

// Some span that's narrow enough to sweep has this moment in it.
pub spec fn is_swept(spans: [Span], time: F64) -> Bool {
  any span in spans { not span.is_wide and span.start <= time <= span.end }
}

// Each moment from `start` to `end` that's in one of these slices is swept.
pub spec fn Chart.covers(self, spans: [Span], start: F64, end: F64, slices: [Int]) -> Bool {
  every slice in slices {
    every time: F64 {
      if start <= time <= end and @grid.has_in_slice(time, slice) { is_swept(spans, time) }
    }
  }
}

// Halves an interval as a sweep would, and lists the parts that overlap `slices`, in the order that
// a sweep would come to them.
pub fn Chart.spans(self, start: F64, end: F64, slices: [Int]) -> List<Span> {
  proved require are_rising(slices)
  claim @covers(result, start, end, slices)
  claim if start <= end {
    every span in result { start <= span.start <= span.end <= end }
  }

  var spans = List<Span>()
  @divide(start, end, slices, max_levels, edit spans)
  spans
}

// allow(deep-input): `levels` limits its depth.
fn Chart.divide(self, start: F64, end: F64, slices: [Int], levels: Size, edit spans: List<Span>) {
  proved require are_rising(slices)
  decreases levels
  claim terminates
  claim @covers(spans, start, end, slices)
  claim every time: F64 {
    if is_swept(old spans, time) { is_swept(spans, time) }
  }

  claim spans.size >= old spans.size and every i, span in old spans { identical(spans[i], span) }
  claim if start <= end {
    every i in old spans.size..spans.size { start <= spans[i].start <= spans[i].end <= end }
  }

  (first, last) = (@grid.slice_at(start), @grid.slice_at(end))
  inside = those_from(slices, first, last)
  if inside.is_empty() { return }

  is_covered = inside.size > last - first
  var span = Span { start, end, is_wide: end - start > span_slices * @grid.step and not is_covered }

  // As in a sweep, an interval is only halved if there's a float between its ends.
  if levels == 0 or not (start < span.middle() < end) { span.is_wide = false }
  spans.push(span)
  if span.is_wide {
    @divide(start, span.middle(), inside, levels - 1, edit spans)
    @divide(span.middle(), end, inside, levels - 1, edit spans)
  }
}

fn those_from(slices: [Int], first: Int, last: Int) -> [Int] {
  proved require are_rising(slices)
  claim are_rising(result) and every slice in slices {
    if first <= slice <= last { result.has(slice) }
  }

  slices[slices.partition_point(i => i < first)..slices.partition_point(i => i <= last)]
}

// Lists the tiles in which a gap may be at or under `cutoff` from `start` to `end`, in order.
pub simd fn Chart.watch(self, start: F64, end: F64, cutoff: F32, edit watches: List<Watch>) {
  (first, last) = (@grid.slice_at(start), @grid.slice_at(end))
  watches.clear()
  for doubt in @doubts[@doubts.partition_point(doubt => doubt.first + slices_per_reel <= first)..] {
    if doubt.first > last { break }

    (from, to) = (max(first - doubt.first, 0), min(last - doubt.first + 1, slices_per_reel))
    if doubt.floors.at_most(Wide.all(cutoff)) & u16((1 << to) - (1 << from)) == 0 { continue }

    at = watches.partition_point(watch => watch.tile < doubt.tile)
    if watches.get(at)?.tile != doubt.tile {
      watches.insert(at, Watch { tile: doubt.tile, floors: endless })
    }

    watches[at].floors[doubt.lane] = doubt.floor
  }
}
