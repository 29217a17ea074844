// Rows of eight numbers, which are vectors inside a `simd fn`.

pub const lane_count = 8

pub type Lane = Int where 0 <= it < lane_count
pub type Row = [F64; lane_count]

pub const zeros: Row = [0.0; lane_count]
pub const endless: Row = [F64.infinity(); lane_count]

// One instruction each, where `min` and `max` take several to pass on a NaN.
pub inline fn lesser<T: Ordered + Plain>(a: T, b: T) -> T {
  if a < b { a } else { b }
}

pub inline fn greater<T: Ordered + Plain>(a: T, b: T) -> T {
  if a > b { a } else { b }
}

pub inline fn least(row: Row) -> F64 {
  claim (any number in row { number.is_nan() }) or every number in row { result <= number }

  var half = [0.0; 4]
  for lane in 0..4 { half[lane] = lesser(row[lane], row[lane + 4]) }
  lesser(lesser(half[0], half[2]), lesser(half[1], half[3]))
}

pub inline fn total(row: Row) -> F64 {
  var half = [0.0; 4]
  for lane in 0..4 { half[lane] = row[lane] + row[lane + 4] }
  (half[0] + half[2]) + (half[1] + half[3])
}

pub inline fn dot(a: Row, b: Row) -> F64 {
  var products = zeros
  for lane in 0..lane_count { products[lane] = a[lane] * b[lane] }
  total(products)
}

pub inline fn has_at_most(row: Row, limit: F64) -> Bool {
  claim result == any lane in 0..lane_count { row[lane] <= limit }

  var found: u64 = 0
  for lane in 0..lane_count {
    found |= if row[lane] <= limit { u64(1) << lane } else { 0 }
  }

  found != 0
}

// The numbers that fall in one row when `numbers` is cut into rows, with zeros after the last.
pub inline fn row_of(numbers: [F64], index: Size) -> Row {
  claim every lane in 0..lane_count {
    identical(result[lane], numbers.get(index * lane_count + lane) else 0.0)
  }

  rest = numbers[index * lane_count..]

  // Built from two halves like this, a row stays in registers with AVX2 too. Most arms have six
  // joints, and the branches always go the same way.
  (low, high) = if rest.size == 6 {
    ([rest[0], rest[1], rest[2], rest[3]], [rest[4], rest[5], 0.0, 0.0])
  } else {
    (four_of(rest, 0), four_of(rest, 4))
  }

  var row = zeros
  for lane in 0..4 { row[lane] = low[lane] }
  for lane in 0..4 { row[lane + 4] = high[lane] }
  row
}

inline fn four_of(numbers: [F64], at: Size) -> [F64; 4] {
  count = numbers.size - at
  if count >= 4 {
    [numbers[at], numbers[at + 1], numbers[at + 2], numbers[at + 3]]
  } else if count == 2 {
    [numbers[at], numbers[at + 1], 0.0, 0.0]
  } else if count == 3 {
    [numbers[at], numbers[at + 1], numbers[at + 2], 0.0]
  } else if count == 1 {
    [numbers[at], 0.0, 0.0, 0.0]
  } else {
    [0.0; 4]
  }
}
