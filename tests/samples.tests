// Random inputs for the tests.

import random { Rng }
import /core/shapes { Point, point }

// A number from -limit to limit.
pub fn any_number(edit rng: Rng, limit: F64) -> F64 { (rng.float() * 2.0 - 1.0) * limit }

pub fn any_point(edit rng: Rng, limit: F64) -> Point {
  point(any_number(edit rng, limit), any_number(edit rng, limit), any_number(edit rng, limit))
}
