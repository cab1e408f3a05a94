import vectors { Vec3 }

pub type Point = Vec3<F64>

// A power of two that's about as large as the largest coordinate. Dividing by it is exact, and
// keeps products of lengths from overflowing or vanishing, whatever units the points are in.
pub fn unit_for(points: [Point]) -> F64 {
  var largest = 0.0
  for point in points { largest = max(largest, point.max_abs_component()) }
  (_, exponent) = largest.frexp()
  F64(0.5).ldexp(exponent)
}

// Two vectors, both scaled by one power of two if a product of four of their lengths could
// otherwise overflow or vanish.
pub inline fn in_range(a: Point, b: Point) -> (Point, Point) {
  if 1e-60 < max(a.max_abs_component(), b.max_abs_component()) < 1e60 { return (a, b) }
  unit = unit_for([a, b])
  (a / unit, b / unit)
}

// Unlike Vec3.length, this is right however long or short the vector is.
pub inline fn length_of(vector: Point) -> F64 {
  squared = vector.length_squared()
  if 1e-280 < squared < 1e280 { return squared.sqrt() }
  size = vector.max_abs_component()
  if size == 0.0 { 0.0 } else { (vector / size).length() * size }
}

// How far along an edge the nearest place to a point is.
pub fn fraction_along(start: Point, end: Point, point: Point) -> F64 {
  (along, offset) = in_range(end - start, point - start)
  if along.length_squared() == 0.0 { return 0.5 }
  (offset.dot(along) / along.length_squared()).clamp(0.0, 1.0)
}

// Points along a polygon's normal, and is twice as long as the polygon's area.
pub fn area_vector(corners: [Point]) -> Point {
  var total = Point.zero()
  for at in 2..corners.size {
    total += (corners[at - 1] - corners[0]).cross(corners[at] - corners[0])
  }

  total
}
