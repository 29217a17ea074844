part of hinges

// Both of `Arc.most`'s answers are bounds. It scales (a, b) to a unit vector.
proof fn most_is_a_bound(arc: Arc, a: F64, b: F64, cos: F64, sin: F64) {
  require arc.has_turn(cos, sin), a.abs() <= 10.0, 0.0 <= b <= 10.0

  spec peak = (a * a + b * b).sqrt()
  claim a * cos + b * sin <= peak + 1e-6
  claim a >= peak * arc.half_cos or a * cos + b * sin <= a * arc.half_cos + b * arc.half_sin + 1e-6

  if peak < 1e-10 {
    prove a.abs() <= 2e-10 and b <= 2e-10
    return
  }

  (u, v) = (a / peak, b / peak)
  prove peak <= 15.0
  prove (u * u + v * v - 1.0).abs() <= 2e-15
  prove u.abs() <= 1.1 and 0.0 <= v <= 1.1
  prove (u - cos) * (u - cos) >= 0.0 and (v - sin) * (v - sin) >= 0.0
  prove u * cos + v * sin <= 1.0 + 1e-13
  prove peak * (u * cos + v * sin) <= peak + 1e-10
  if a < peak * arc.half_cos {
    prove u <= arc.half_cos + 5e-16
    is_past_the_end(u, v, arc.half_cos, arc.half_sin)
    end_is_nearest(u, v, cos, sin, arc.half_cos, arc.half_sin)
    prove peak * (u * (cos - arc.half_cos) + v * (sin - arc.half_sin)) <= 9e-7
  }
}

// Of two unit vectors above the x axis, the one with the lesser x is further round.
proof fn is_past_the_end(u: F64, v: F64, x: F64, y: F64) {
  require u.abs() <= 1.1, 0.0 <= v <= 1.1, (u * u + v * v - 1.0).abs() <= 2e-15
  require x.abs() <= 1.0, 1e-3 <= y <= 1.0, (x * x + y * y - 1.0).abs() <= 1e-15
  require u <= x + 5e-16
  claim u * y - v * x <= 2e-11

  if u >= 0.0 { prove y - v <= 1.1e-11 } else if x <= 0.0 { prove v - y <= 1.1e-11 }
}

// The arc lies behind its tangent at (x, y), so that end gets furthest toward any (u, v) beyond it.
proof fn end_is_nearest(u: F64, v: F64, cos: F64, sin: F64, x: F64, y: F64) {
  require u.abs() <= 1.1, 0.0 <= v <= 1.1, u * y - v * x <= 2e-11
  require x.abs() <= 1.0, 1e-3 <= y <= 1.0, (x * x + y * y - 1.0).abs() <= 1e-15
  require x <= cos <= 1.0, sin.abs() <= 1.0, cos * cos + sin * sin <= 1.0
  claim u * (cos - x) + v * (sin - y) <= 5.5e-8

  // Expanding these two squares gives the next line.
  prove (cos - x) * (cos - x) >= 0.0 and (sin - y) * (sin - y) >= 0.0
  prove x * (cos - x) + y * (sin - y) <= 1e-14
  prove y * (u * (cos - x) + v * (sin - y)) <= 5e-11
}
