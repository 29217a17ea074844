// Sixteen F32s as one number, for rough work on sixteen moments at once. Call these from a
// `simd fn`.

import masks
import math { tau }
import vectors { Vec3 }
import ./rows { greater, lesser }

pub const width = 16

pub data Wide { lanes: [F32; width] = [0.0; width] }

pub Wide is vector

pub inline fn Wide.all(x: F32) -> Wide { Wide { lanes: [x; width] } }

inline fn Wide.by(lane_of: fn(masks.Lane16) -> F32) -> Wide {
  var lanes = [F32(0); width]
  for lane in 0..width { lanes[lane] = lane_of(lane) }
  Wide { lanes }
}

pub inline fn Wide.load(values: [F32], at: Size) -> Wide {
  part = values[at..at + width]
  Wide.by(k => part[k])
}

pub inline fn Wide.times(self, b: Wide) -> Wide { Wide.by(k => @lanes[k] * b.lanes[k]) }

pub inline fn Wide.over(self, b: Wide) -> Wide { Wide.by(k => @lanes[k] / b.lanes[k]) }

pub inline fn Wide.mul_add(self, by: Wide, plus: Wide) -> Wide {
  Wide.by(k => @lanes[k].mul_add(by.lanes[k], plus.lanes[k]))
}

// Where either is NaN, these give `b`.
pub inline fn Wide.min(self, b: Wide) -> Wide { Wide.by(k => lesser(@lanes[k], b.lanes[k])) }

pub inline fn Wide.max(self, b: Wide) -> Wide { Wide.by(k => greater(@lanes[k], b.lanes[k])) }

pub inline fn Wide.abs(self) -> Wide { Wide.by(k => @lanes[k].abs()) }

pub inline fn Wide.sqrt(self) -> Wide { Wide.by(k => @lanes[k].sqrt()) }

// Each lane gets the next one's number, and the last keeps its own.
pub inline fn Wide.next(self) -> Wide { Wide.by(k => @lanes[min(k + 1, width - 1)]) }

pub spec fn has_bit(mask: u16, lane: Int) -> Bool { 0 <= lane < width and (mask >> lane) & 1 == 1 }

// A bit for each lane that's no more than `b`'s.
pub inline fn Wide.at_most(self, b: Wide) -> u16 {
  claim every k in 0..width { has_bit(result, k) == (@lanes[k] <= b.lanes[k]) }

  masks.bitmask_x16(k => @lanes[k] <= b.lanes[k])
}

// The lanes of `chosen` where `mask` has a bit, and otherwise this one's.
pub inline fn Wide.unless(self, mask: u16, chosen: Wide) -> Wide {
  Wide.by(k => if (u32(mask) >> k) & 1 != 0 { chosen.lanes[k] } else { @lanes[k] })
}

pub inline fn Wide.least(self) -> F32 {
  var half = [F32(0); 8], quarter = [F32(0); 4]
  for k in 0..8 { half[k] = lesser(@lanes[k], @lanes[k + 8]) }
  for k in 0..4 { quarter[k] = lesser(half[k], half[k + 4]) }
  lesser(lesser(quarter[0], quarter[2]), lesser(quarter[1], quarter[3]))
}

pub inline fn Wide.most(self) -> F32 { -(-self).least() }

// Taylor series in x², from the highest power down, for sin(x) / x and for cos(x).
const sine_terms: [F32; 6] = [
  -1.0 / 39_916_800.0,
  1.0 / 362_880.0,
  -1.0 / 5_040.0,
  1.0 / 120.0,
  -1.0 / 6.0,
  1.0,
]

const cosine_terms: [F32; 7] = [
  1.0 / 479_001_600.0,
  -1.0 / 3_628_800.0,
  1.0 / 40_320.0,
  -1.0 / 720.0,
  1.0 / 24.0,
  -0.5,
  1.0,
]

// Each is off by no more than a few roundings of 1 and of the angle.
pub inline fn Wide.cos_and_sin(self) -> (Wide, Wide) {
  whole_turns = Wide.by(k => (@lanes[k] * F32(1.0 / tau)).round_half_even())
  half = whole_turns.mul_add(Wide.all(F32(-tau)), self) * 0.5
  square = half * half
  var sine = Wide.all(sine_terms[0]), cosine = Wide.all(cosine_terms[0])
  for term in 1..6 { sine = sine.mul_add(square, Wide.all(sine_terms[term])) }
  for term in 1..7 {
    cosine = cosine.mul_add(square, Wide.all(cosine_terms[term]))
  }

  sine = sine * half
  twice = sine + sine
  ((-twice).mul_add(sine, Wide.all(1.0)), twice * cosine)
}

pub type Point32 = Vec3<F32>

// Sixteen points.
pub data Points { x: Wide = Wide {}, y: Wide = Wide {}, z: Wide = Wide {} }

pub Points is vector

pub inline fn Points.all(p: Point32) -> Points {
  Points { x: Wide.all(p.x), y: Wide.all(p.y), z: Wide.all(p.z) }
}

pub inline fn Points.dot(self, b: Points) -> Wide { @z.mul_add(b.z, @y.mul_add(b.y, @x * b.x)) }

// At least the length, and less than a quarter more, with no square root.
pub inline fn Points.rough_length(self) -> Wide {
  (x, y, z) = (@x.abs(), @y.abs(), @z.abs())
  (x + y + z + x.max(y).max(z)) * 0.5
}

pub inline fn Points.scaled(self, by: Wide) -> Points {
  Points { x: @x * by, y: @y * by, z: @z * by }
}

pub inline fn Points.mul_add(self, by: Wide, plus: Points) -> Points {
  Points { x: @x.mul_add(by, plus.x), y: @y.mul_add(by, plus.y), z: @z.mul_add(by, plus.z) }
}

pub inline fn Points.min(self, b: Points) -> Points {
  Points { x: @x.min(b.x), y: @y.min(b.y), z: @z.min(b.z) }
}

pub inline fn Points.max(self, b: Points) -> Points {
  Points { x: @x.max(b.x), y: @y.max(b.y), z: @z.max(b.z) }
}

pub inline fn Points.next(self) -> Points { Points { x: @x.next(), y: @y.next(), z: @z.next() } }

// The corners of the box that holds all sixteen.
pub inline fn Points.least(self) -> Point32 {
  Point32 { x: @x.least(), y: @y.least(), z: @z.least() }
}

pub inline fn Points.most(self) -> Point32 { Point32 { x: @x.most(), y: @y.most(), z: @z.most() } }

pub fn Points.put(edit self, lane: masks.Lane16, p: Point32) {
  (@x.lanes[lane], @y.lanes[lane], @z.lanes[lane]) = (p.x, p.y, p.z)
}
