// A rough copy of a motion, which is small and evenly spaced however the motion was sampled.

import cpu/simd512
import ./rows { Row, dot, lane_count }
import ./tracks { Track }
import ./wides { Wide, width }

// Time, cut into `count` slices. Slice i runs from knot i to knot i + 1. The numbering carries on
// in both directions, though nothing moves there unless it's delayed.
pub data Grid { start: F64, step: F64, count: Size }
  where start.is_finite() and step.is_finite() and step > 0.0

pub fn Grid.knot(self, index: Int) -> F64 { @start + @step * F64(index) }

pub fn Grid.slice_at(self, time: F64) -> Int {
  claim @has_in_slice(time, result) and time.is_finite()

  // However they're rounded, a later time is never in an earlier slice.
  claim every other: F64 {
    every slice: Int {
      if @has_in_slice(other, slice) {
        (slice >= result or other < time) and (slice <= result or other > time)
      }
    }
  } by {
    proof slices_rise(self, time, other)
    proof slices_rise(self, other, time)
  }

  ((time - @start) / @step).to_int() else panic("a time is near the grid")
}

pub spec fn Grid.has_in_slice(self, time: F64, slice: Int) -> Bool {
  opaque

  ((time - @start) / @step).to_int() is some(found) and found == slice
}

proof fn slices_rise(grid: Grid, early: F64, late: F64) {
  claim if early <= late
      and ((early - grid.start) / grid.step).to_int() is some(a)
      and ((late - grid.start) / grid.step).to_int() is some(b) {
    a <= b
  }

  if early <= late {
    prove early - grid.start <= late - grid.start
    prove (early - grid.start) / grid.step <= (late - grid.start) / grid.step
  }
}

// A number for each knot or slice. Those off either end are the same as the nearest.
pub type Strip { values: List<F32> }

// Room for indexes from 0 to `last`, and for a `Wide` that's put at any of them.
pub fn Strip.new(last: Size) -> Strip { Strip { values: List.filled(last + 2 * width, 0.0) } }

pub inline fn Strip.put(edit self, index: Size, value: F32) { @values[width + index] = value }

pub inline fn Strip.put_wide(edit self, index: Size, values: Wide) {
  @values[width + index..2 * width + index].copy_from(values.lanes)
}

// Call this once everything has been put.
pub fn Strip.finish(edit self) {
  last = @values.size - width
  (before, after) = (@values[width], @values[last])
  @values[..width].fill(before)
  @values[last..].fill(after)
}

// Puts strips end to end, each without its last index, which is the next one's first.
pub fn Strip.joined<T>(parts: [T], strip_of: fn(T) -> read Strip) -> Strip {
  var values = List.filled(width, F32(0))
  for part in parts {
    own = strip_of(part).values
    values.extend(own[width..own.size - width])
  }

  values.grow_by(width, values[values.size - 1])
  var strip = Strip { values }
  strip.finish()
  strip
}

pub inline fn Strip.wide_at(self, index: Int) -> Wide {
  Wide.load(@values, (index + width).clamp(0, @values.size - width))
}

pub data Sketch {
  // Each joint's angle at each knot.
  angles: List<Strip>,

  // In each slice, how far a link can be from where it would be if the joints turned steadily.
  strays: Strip,
}

// `levers` are the longest about each joint.
pub simd fn Sketch.new(track: Track, levers: [Row], grid: Grid) -> Sketch {
  simd512.enable()
  var sketch = Sketch {
    angles: List.filled(track.joint_count, Strip(grid.count)),
    strays: Strip(grid.count),
  }

  for row in 0..track.row_count() {
    edit strips = sketch.angles[row * lane_count..min((row + 1) * lane_count, track.joint_count)]
    track.walk(grid.count + 1, knot => grid.knot(knot), row, (slice, angles, strays) => {
      for lane, edit strip in strips { strip.put(slice, F32(angles[lane])) }
      sketch.strays.values[width + slice] += F32(dot(strays, levers[row]))
    })
  }

  for edit strip in sketch.angles { strip.finish() }
  sketch
}
