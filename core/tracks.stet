// An arm's planned motion, which can be read at any moment. Angles come in rows of eight joints.

import cpu/simd512
import ./arms { Chain }
import ./problems { Problem, is_in_range }
import ./rows { Row, dot, greater, lane_count, lesser, row_of, zeros }
import ./shares { Shares }

// An arm's joint angles at one time. Each joint turns at a steady rate from one sample to the next.
// Angles aren't wrapped, so from 6.2 to 0.1 is almost a whole turn backward.
pub data Sample { time: F64, angles: List<F64> }

pub type Track {
  pub readonly samples: [Sample],
  pub readonly joint_count: Size,

  // Samples per second, on average.
  rate: F64,

  // One for each row of joints.
  surveys: List<Survey>,
}
  claim @samples.first() is some(first)
    and @samples.last() is some(last)
    and is_in_range(first.time)
    and is_in_range(last.time)
  claim not @surveys.is_empty()
    and every row, found in @surveys { found.covers(@samples, row, 0, @samples.size) }

// What one pass over the samples finds out about a row of joints.
data Survey {
  lowest: Row,
  highest: Row,

  // From one sample to the next.
  top_rates: Row,
  shortest_step: F64,

  // Each joint has an odometer, which adds up its turning in both directions. Two readings bound
  // how far it turned between them, however many samples lie there. It's read at every `stride`th
  // sample, and at the last.
  odometers: List<Row>,
} where not shortest_step.is_nan()

// From sample `from` up to `to`, no angle is outside its joint's range, the times rise, and no step
// is shorter than the shortest.
spec fn Survey.covers(self, samples: [Sample], row: Int, from: Int, to: Int) -> Bool {
  every i, sample in samples {
    if from <= i < to {
      @has_in_range(sample, row)
        and (i == max(from, 0) or @allows_step(samples[i - 1].time, sample.time))
    }
  }
}

spec fn Survey.has_in_range(self, sample: Sample, row: Int) -> Bool {
  every lane in 0..lane_count {
    angle = sample.angles.get(row * lane_count + lane) else 0.0
    not (angle < @lowest[lane] or angle > @highest[lane])
  }
}

spec fn Survey.allows_step(self, from: F64, to: F64) -> Bool {
  from < to and @shortest_step <= to - from
}

const stride = 32

// Readings are rounded up, so that a long motion's rounding errors can't hide any turning.
const round_up = 1.0 + 2.0 * F64.epsilon()

// The fewest strides that a core is given.
const least_share = 32

// Each sample's angles are somewhere else in memory, so they're asked for this many samples early.
const lookahead = 64

pub fn Track.new(chain: Chain, samples: [Sample]) -> Track fails Problem {
  claim if succeeds { identical(result.samples, samples) }

  if samples.is_empty() { fail :no_samples(chain.name) }

  joint_count = chain.mounts.size
  var surveys = List<Survey>()
  for row in 0..chain.row_count() {
    invariant row == 0
      or (is_in_range(samples[0].time) and is_in_range(samples[samples.size - 1].time))

    surveys.push(survey_in_shares(samples, joint_count, row) else fail first_fault(chain, samples))
  }

  duration = samples[samples.size - 1].time - samples[0].time
  rate = if duration > 0.0 { F64(samples.size - 1) / duration } else { 0.0 }
  Track { samples, joint_count, rate, surveys }
}

// The tracks of a cell's two arms.
pub fn Track.pair(chains: [Chain], first: [Sample], second: [Sample]) -> [Track; 2] fails Problem {
  claim if succeeds {
    identical(result[0].samples, first) and identical(result[1].samples, second)
  }

  [Track(chains[0], first), Track(chains[1], second)]
}

// Returns none if any sample is at fault.
simd fn survey_in_shares(samples: [Sample], joint_count: Size, row: Size) -> Survey? {
  claim if result is some(found) {
    found.covers(samples, row, 0, samples.size)
      and is_in_range(samples[0].time)
      and is_in_range(samples[samples.size - 1].time)
  }

  // Neighbors have one sample in common, so that no step is left out.
  shares = Shares(max((samples.size - 1).ceil_div(stride), 1), least_share)
  var parts = shares.map(first => {
    survey(
      samples.first_items((first + shares.length) * stride + 1),
      first * stride,
      joint_count,
      row,
    )
  })

  spec steps = shares.length * stride

  var whole = try parts[0].take()
  for index in 1..parts.size {
    invariant whole.covers(samples, row, 0, index * steps + 1)

    whole.extend(try parts[index])
  }

  add_up(edit whole.odometers)

  // The extremes may pass over a NaN, but an odometer doesn't.
  is_valid = [samples[0].time, samples[samples.size - 1].time].all(is_in_range)
    and whole.lowest.all(is_in_range)
    and whole.highest.all(is_in_range)
    and whole.odometers[whole.odometers.size - 1].all(turned => turned.is_finite())
  if is_valid { whole } else { none }
}

// Turns each stride's own turning into a reading of the odometers.
inline fn add_up(edit odometers: [Row]) {
  for mark in 1..odometers.size {
    before = odometers[mark - 1]
    for lane, edit reading in odometers[mark] { reading = next_reading(before[lane], reading) }
  }
}

inline fn next_reading(before: F64, turned: F64) -> F64 {
  // However large the reading is, rounding hides none of the turning that's added to it.
  claim if 0.0 <= before <= 1e40 and 1e-20 <= turned <= 1e40 { result - before >= turned }

  (before + turned) * round_up
}

fn Survey.extend(edit self, later: Survey) {
  claim every part in [old self, later] {
    not (part.shortest_step < @shortest_step) and every lane in 0..lane_count {
      (@lowest[lane] <= part.lowest[lane] or @lowest[lane].is_nan())
        and (@highest[lane] >= part.highest[lane] or @highest[lane].is_nan())
    }
  }

  for lane in 0..lane_count {
    @lowest[lane] = min(@lowest[lane], later.lowest[lane])
    @highest[lane] = max(@highest[lane], later.highest[lane])
    @top_rates[lane] = greater(@top_rates[lane], later.top_rates[lane])
  }

  @shortest_step = lesser(@shortest_step, later.shortest_step)
  @odometers.extend(later.odometers[1..])
}

// Surveys the samples from `from` on. Returns none if one is out of order, or has the wrong number
// of angles.
simd fn survey(samples: [Sample], from: Size, joint_count: Size, row: Size) -> Survey? {
  claim if result is some(found) { found.covers(samples, row, from, samples.size) }

  simd512.enable()
  first = samples[from]
  if first.angles.size != joint_count { return none }

  var before = row_of(first.angles, row), time = first.time
  var lowest = before, highest = before, top_rates = zeros, shortest_step = F64.infinity()
  var odometers = List.filled((samples.size - from - 1).ceil_div(stride) + 1, zeros)
  for mark in 1..odometers.size {
    var turns = zeros
    for index in from + (mark - 1) * stride + 1..min(from + mark * stride + 1, samples.size) {
      invariant identical(time, samples[index - 1].time) and not shortest_step.is_nan()
      invariant Survey { lowest, highest, top_rates: zeros, shortest_step, odometers: [] }.covers(
        samples, row, from, index,
      )

      prefetch(samples, index)
      sample = samples[index]
      if sample.angles.size != joint_count or not (sample.time > time) { return none }
      (angles, frequency) = (row_of(sample.angles, row), 1.0 / (sample.time - time))
      for lane in 0..lane_count {
        turn = (angles[lane] - before[lane]).abs()
        turns[lane] += turn
        top_rates[lane] = greater(turn * frequency, top_rates[lane])
        lowest[lane] = lesser(angles[lane], lowest[lane])
        highest[lane] = greater(angles[lane], highest[lane])
      }

      shortest_step = lesser(shortest_step, sample.time - time)
      (before, time) = (angles, sample.time)
    }

    odometers[mark] = turns
  }

  Survey { lowest, highest, top_rates, shortest_step, odometers }
}

inline fn prefetch(samples: [Sample], index: Size) {
  samples.prefetch(index + 2 * lookahead)
  if samples.get(index + lookahead) is some(later) { later.angles.prefetch(0) }
}

fn first_fault(chain: Chain, samples: [Sample]) -> Problem {
  for index, sample in samples {
    if not (is_in_range(sample.time) and chain.accepts(sample.angles)) {
      return :bad_sample(chain.name, index)
    }

    if index > 0 and sample.time <= samples[index - 1].time {
      return :out_of_order(chain.name, index)
    }
  }

  panic("a survey only fails if a sample is at fault")
}

// The motion of an arm that stands at one of these samples for good.
pub fn Track.parked_at(self, sample: Size) -> Track {
  samples = @samples[sample..sample + 1]
  var surveys = List<Survey>()
  for row in 0..@row_count() {
    surveys.push(survey(samples, 0, @joint_count, row) else panic("a track's samples are valid"))
  }

  prove @samples[0].time <= samples[0].time <= @end()
  Track { samples, joint_count: @joint_count, rate: 0.0, surveys }
}

pub fn Track.row_count(self) -> Size { @surveys.size }

pub fn Track.start(self) -> F64 { @samples[0].time }

pub fn Track.end(self) -> F64 {
  claim every sample in @samples { @samples[0].time <= sample.time <= result }

  @samples[@samples.size - 1].time
}

pub fn Track.lowest(self, joint: Size) -> F64 {
  claim every sample in @samples {
    if sample.angles.get(joint) is some(angle) { not (angle < result) }
  }

  @surveys[joint / lane_count].lowest[joint % lane_count]
}

pub fn Track.highest(self, joint: Size) -> F64 {
  claim every sample in @samples {
    if sample.angles.get(joint) is some(angle) { not (angle > result) }
  }

  @surveys[joint / lane_count].highest[joint % lane_count]
}

pub fn Track.is_still(self) -> Bool { @surveys.all(found => found.lowest == found.highest) }

// How far a joint turns in all.
pub fn Track.turned(self, joint: Size) -> F64 {
  odometers = @surveys[joint / lane_count].odometers
  odometers[odometers.size - 1][joint % lane_count]
}

// A bound on how far a point with these levers travels in all.
pub fn Track.travel(self, levers: [Row]) -> F64 {
  var travel = 0.0
  for row, found in @surveys {
    travel += dot(found.odometers[found.odometers.size - 1], levers[row])
  }

  travel
}

// The furthest that each joint gets from 0, added up.
pub fn Track.largest_angles(self) -> F64 {
  var sum = 0.0
  for joint in 0..@joint_count { sum += max(@lowest(joint).abs(), @highest(joint).abs()) }
  sum
}

// A bound on all of the angles and readings together, which scales their rounding errors.
pub fn Track.magnitude(self) -> F64 {
  var total = 0.0
  for joint, angle in @samples[0].angles { total += angle.abs() + @turned(joint) }
  total
}

// The least time from one sample to the next.
pub fn Track.shortest_step(self) -> F64 {
  claim every i in 1..@samples.size {
    @samples[i - 1].time < @samples[i].time and result <= @samples[i].time - @samples[i - 1].time
  }

  @surveys[0].shortest_step
}

// A bound on the speed of a point with these levers.
pub fn Track.top_speed(self, levers: [Row]) -> F64 {
  var speed = 0.0
  for row, found in @surveys { speed += dot(found.top_rates, levers[row]) }
  speed
}

// A moment of a motion that starts `delay` late, and how many of its samples lie up to then.
//
// The delay is added to the samples' times, and not taken from `time`, so that it rounds exactly
// as it will when the caller applies it.
pub data Spot { time: F64, delay: F64, passed: Size }

// `near` is the count of samples at some other spot. The search spreads out from where this one
// would be from there, if the samples were evenly spaced.
pub inline fn Track.spot(self, time: F64, delay: F64, near: Size) -> Spot {
  require near <= @samples.size

  known = max(near - 1, 0)
  ahead = (time - delay - @samples[known].time) * @rate
  guess = (F64(known + 1) + ahead).to_int_clamped(0, @samples.size)
  var low = guess, high = guess
  while low > 0 and @samples[low - 1].time + delay > time {
    low = max(low - 4 * (high - low) - 1, 0)
  }

  while high < @samples.size and @samples[high].time + delay <= time {
    high = min(high + 4 * (high - low) + 1, @samples.size)
  }

  passed = low + @samples[low..high].partition_point(sample => sample.time + delay <= time)
  Spot { time, delay, passed }
}

// Before the first sample and after the last, the arm stands still, and is as much in the way as
// ever.
pub inline fn Track.angles(self, spot: Spot, row: Size) -> Row {
  Spot { time, delay, passed } = spot
  before = max(passed - 1, 0)
  after = min(passed, @samples.size - 1)
  start = @samples[before].time + delay
  end = @samples[after].time + delay
  fraction = if before == after { 0.0 } else { (time - start) / (end - start) }
  var angles = row_of(@samples[before].angles, row)
  to = row_of(@samples[after].angles, row)
  for lane in 0..lane_count { angles[lane] += (to[lane] - angles[lane]) * fraction }
  angles
}

// What a row of joints does in an interval.
pub data Course {
  // How far each joint turns, in both directions.
  turns: Row,

  // How far it strays from turning at one steady rate throughout.
  strays: Row,
}

// The course from one spot to a later one. `start` and `end` are the angles there.
pub inline fn Track.course(self, from: Spot, start: Row, to: Spot, end: Row, row: Size) -> Course {
  var turns = zeros, strays = zeros, before = start, index = from.passed, has_skipped = false
  last_mark = (to.passed - 1) / stride
  while index < to.passed {
    angles = row_of(@samples[index].angles, row)
    done = (@samples[index].time + from.delay - from.time) / (to.time - from.time)
    for lane in 0..lane_count {
      turns[lane] += (angles[lane] - before[lane]).abs()
      steady = start[lane] + (end[lane] - start[lane]) * done
      strays[lane] = greater(strays[lane], (angles[lane] - steady).abs())
    }

    before = angles
    if index % stride == 0 and index / stride < last_mark {
      odometers = @surveys[row].odometers
      (early, late) = (odometers[index / stride], odometers[last_mark])
      for lane in 0..lane_count { turns[lane] += late[lane] - early[lane] }
      (index, has_skipped) = (last_mark * stride, true)
      before = row_of(@samples[index].angles, row)
    }

    index += 1
  }

  for lane in 0..lane_count { turns[lane] += (end[lane] - before[lane]).abs() }
  Course { turns, strays: if has_skipped { turns } else { strays } }
}

// Goes through `count` intervals in a row, whose ends are at `time_of(0)` to `time_of(count)`. It
// gives `visit` each one's number, the angles at its start, and its strays as in a `Course`.
pub inline fn Track.walk(
  self,
  count: Size,
  time_of: fn(Size) -> F64,
  row: Size,
  visit: fn(Size, Row, Row),
) {
  var from = @spot(time_of(0), 0.0, 0)
  var start = @angles(from, row)
  for interval in 0..count {
    var to = Spot { ..from, time: time_of(interval + 1) }
    while to.passed < @samples.size and @samples[to.passed].time <= to.time {
      prefetch(@samples, to.passed)
      to.passed += 1
    }

    end = @angles(to, row)
    pace = 1.0 / (to.time - from.time)
    var strays = zeros
    for sample in @samples[from.passed..to.passed] {
      (angles, done) = (row_of(sample.angles, row), (sample.time - from.time) * pace)
      for lane in 0..lane_count {
        steady = (end[lane] - start[lane]).mul_add(done, start[lane])
        strays[lane] = greater(strays[lane], (angles[lane] - steady).abs())
      }
    }

    visit(interval, start, strays)
    (from, start) = (to, end)
  }
}
