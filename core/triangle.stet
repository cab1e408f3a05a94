// How far a point is from a triangle.
//
// A triangle is held in axes of its own. Unlike a normal from a cross product, those stay accurate
// however thin it is, so a line or a point will do as a triangle too.
import vectors { Vec2, vec2, vec3 }
import ./geometry { Point }

// A distance that's less than this fraction of the coordinates that it came from is only rounding.
const rounding = 8.0 * F64.epsilon()

// Three directions at right angles, each with a length of 1.
pub type Axes { x: Point, y: Point, z: Point }

pub fn Axes.coordinates(self, offset: Point) -> Point {
  vec3(@x.dot(offset), @y.dot(offset), @z.dot(offset))
}

// Its longest side runs along x from the origin, and its tip is on the side of that where y > 0.
pub type Triangle { origin: Point, pub readonly axes: Axes, length: F64, tip: Vec2<F64> }

pub fn Triangle.new(corners: [Point; 3]) -> Triangle {
  var start = corners[0], end = corners[1], tip = corners[2]
  if (tip - start).length_squared() > (end - start).length_squared() { swap(edit end, edit tip) }
  if (tip - end).length_squared() > (end - start).length_squared() { swap(edit start, edit tip) }

  // One corner that's very far away mustn't cost the other two their precision.
  if start.max_abs_component() > end.max_abs_component() { swap(edit start, edit end) }

  x = (end - start).normalize() else vec3(1.0, 0.0, 0.0)
  across = x.unit_perpendicular() else panic("x has a length of 1")
  up = x.cross(across)
  toward = vec2(across.dot(tip - start), up.dot(tip - start)).normalize() else vec2(1.0, 0.0)
  y = across * toward.x + up * toward.y
  axes = Axes { x, y, z: x.cross(y) }
  Triangle {
    origin: start,
    axes,
    length: x.dot(end - start),
    tip: axes.coordinates(tip - start).xy(),
  }
}

// This is 0 for a point that's on the triangle but for rounding, so that a tolerance of 0 is met.
pub fn Triangle.distance_squared(self, point: Point) -> F64 {
  at = @axes.coordinates(point - @origin)
  squared = at.z * at.z + @flat_distance_squared(at.xy())
  noise = rounding * max(point.max_abs_component(), @origin.max_abs_component())
  if squared <= noise * noise { 0.0 } else { squared }
}

// The angles at the longest side are acute, so the nearest side is one that the point is beyond.
fn Triangle.flat_distance_squared(self, at: Vec2<F64>) -> F64 {
  end = vec2(@length, 0.0)
  if at.y <= 0.0 { return to_segment_squared(at, end) }
  if @tip.cross(at) < 0.0 and (@tip - end).cross(at - end) > 0.0 { return 0.0 }
  min(to_segment_squared(at, @tip), to_segment_squared(at - end, @tip - end))
}

// For a segment that starts at zero.
fn to_segment_squared(at: Vec2<F64>, end: Vec2<F64>) -> F64 {
  reach = at.dot(end)
  if reach <= 0.0 { return at.length_squared() }
  if reach >= end.length_squared() { return (at - end).length_squared() }
  end.cross(at).powi(2) / end.length_squared()
}
