// How far a point is from a triangle.
//
// A triangle is held in axes of its own. Unlike a normal from a cross product, those stay accurate
// however thin it is, so a line or a point will do as a triangle too. No two lengths are ever
// multiplied, so one corner may be any number of times as far off as the others.
import vectors { Vec2, vec2, vec3 }
import ./geometry { Point, length_of }
import ./scale { noise_ratio }

// A direction loses any part that's less than about this fraction of it.
const underflow = 1e-320

// Three directions at right angles, each with a length of 1.
pub type Axes { x: Point, y: Point, z: Point }

pub fn Axes.coordinates(self, offset: Point) -> Point {
  vec3(@x.dot(offset), @y.dot(offset), @z.dot(offset))
}

// A vector that has the given length, scaled to a length of 1. If it's zero, this runs along x.
inline fn direction_of(vector: Point, length: F64) -> Point {
  // A length that's any smaller may have too few digits to divide by.
  if length > 1e-300 { return vector / length }
  (vector * 1e300).normalize() else vec3(1.0, 0.0, 0.0)
}

// A side in the triangle's plane. Its direction has a length of 1.
data Side { direction: Vec2<F64>, length: F64 }

fn Side.new(along: Vec2<F64>) -> Side {
  vector = vec3(along.x, along.y, 0.0)
  length = length_of(vector)
  Side { direction: direction_of(vector, length).xy(), length }
}

// For a point that's measured from the side's start.
fn Side.distance(self, at: Point) -> F64 {
  reach = @direction.dot(at.xy())
  length_of(vec3(reach - reach.clamp(0.0, @length), @direction.cross(at.xy()), at.z))
}

// The longer side from the origin is the base, which runs along x. The other rises to the tip,
// where y > 0, and the third falls from there to the base's end.
pub type Triangle {
  origin: Point,
  axes: Axes,
  base: F64,
  rise: Side,
  fall: Side,
  // How far rounding may have put it from where it should be.
  noise: F64,
}

pub fn Triangle.new(corners: [Point; 3]) -> Triangle {
  // Corners that are very far away mustn't cost the others their precision.
  var origin = corners[0], end = corners[1], tip = corners[2]
  if origin.max_abs_component() > end.max_abs_component() { swap(edit origin, edit end) }
  if origin.max_abs_component() > tip.max_abs_component() { swap(edit origin, edit tip) }
  (to_end, to_tip) = (length_of(end - origin), length_of(tip - origin))
  if to_tip > to_end { swap(edit end, edit tip) }

  base = max(to_end, to_tip)
  x = direction_of(end - origin, base)
  across = x.unit_perpendicular() else panic("x has a length of 1")
  up = x.cross(across)
  height = Side(vec2(across.dot(tip - origin), up.dot(tip - origin)))
  y = across * height.direction.x + up * height.direction.y
  top = vec2(x.dot(tip - origin), height.length)
  z = x.cross(y)
  Triangle {
    origin,
    axes: Axes { x, y, z },
    base,
    rise: Side(top),
    fall: Side(vec2(base, 0.0) - top),
    // Rounding that only slides the origin along the base doesn't move the triangle's middle.
    noise: noise_ratio * y.abs().max(z.abs()).dot(origin.abs()) + underflow * base,
  }
}

// Axes in which x runs along the longest side, and z is the normal.
pub fn Triangle.lengthwise_axes(self) -> Axes {
  if @fall.length <= @base { return @axes }
  x = @axes.x * @fall.direction.x + @axes.y * @fall.direction.y
  Axes { x, y: @axes.z.cross(x), z: @axes.z }
}

// This is 0 for a point that's on the triangle but for rounding, so that a tolerance of 0 is met.
//
// Beside huge coordinates, rounding may be wider than the mesh's own details. So none is forgiven
// if it's more than the grain, and a triangle that's much vaguer than the point is taken at its
// worst.
pub fn Triangle.distance(self, point: Point, grain: F64 = F64.infinity()) -> F64 {
  distance = @distance_in_axes(@axes.coordinates(point - @origin))
  point_noise = noise_ratio * point.max_abs_component()
  noise = max(@noise, point_noise)
  if noise > grain {
    return if @noise > 4.0 * point_noise { distance + @noise } else { distance }
  }

  if distance <= noise { 0.0 } else { distance }
}

// The angle at the base's end is acute, so the base is the nearest side to all that's below it.
fn Triangle.distance_in_axes(self, at: Point) -> F64 {
  if at.y <= 0.0 and at.x >= 0.0 { return length_of(vec3(max(at.x - @base, 0.0), at.y, at.z)) }
  tip = @rise.direction * @rise.length
  from_tip = at - vec3(tip.x, tip.y, 0.0)
  is_inside = at.y > 0.0
    and at.x < @base
    and @rise.direction.cross(at.xy()) < 0.0
    and @fall.direction.cross(from_tip.xy()) < 0.0
  if is_inside { at.z.abs() } else { min(@rise.distance(at), @fall.distance(from_tip)) }
}
