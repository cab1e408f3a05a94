import vectors { Vec3 }

pub type Point = Vec3<F64>

// A power of two that's about as large as the largest coordinate. Dividing by it is exact, and
// keeps products of lengths from overflowing or vanishing, whatever units the points are in.
pub fn unit_for(points: [Point]) -> F64 {
  var largest = 0.0
  for point in points { largest = max(largest, point.max_abs_component()) }
  (_, exponent) = largest.frexp()
  F64(0.5).ldexp(exponent)
}

// Points along a polygon's normal, and is twice as long as the polygon's area.
pub fn area_vector(corners: [Point]) -> Point {
  var total = Point.zero()
  for at in 2..corners.size {
    total += (corners[at - 1] - corners[0]).cross(corners[at] - corners[0])
  }

  total
}
