// Garland and Heckbert's error quadric: a weighted sum of squared distances to some planes.
//
// A quadric is measured from a point of its own, such as its vertex, and not from the origin. So a
// tiny error isn't lost as the difference of huge ones when a mesh is far from the origin.
import vectors { vec3 }
import ./geometry { Point }

// How much a move costs in any direction, as a fraction of the planes' total weight. Without it,
// planes that are nearly parallel would put their best point far away.
const damping = 1e-3

// Planes that weigh less than this are too small to solve for without overflow.
const least_weight = 1e-280

// At an offset d, the error is d·Ad + 2 slope·d + error, for a symmetric matrix A.
pub type Quadric {
  diagonal: Point,
  // The entries yz, zx and xy.
  off_diagonal: Point,
  slope: Point,
  pub readonly error: F64,
}

pub Quadric is vector

pub fn Quadric.zero() -> Quadric { Quadric.of_plane(Point.zero(), 0.0) }

// For a plane through the quadric's own point. The normal has to have a length of 1.
pub fn Quadric.of_plane(normal: Point, weight: F64) -> Quadric {
  Quadric {
    diagonal: normal * normal * weight,
    off_diagonal: vec3(normal.y * normal.z, normal.z * normal.x, normal.x * normal.y) * weight,
    slope: Point.zero(),
    error: 0.0,
  }
}

// The same planes, measured from a point that's this far from the old one.
pub fn Quadric.moved(self, offset: Point) -> Quadric {
  change = multiply(@diagonal, @off_diagonal, offset)
  Quadric { ..self, slope: @slope + change, error: @error + offset.dot(change + @slope * 2.0) }
}

// The planes' total weight.
pub fn Quadric.weight(self) -> F64 { @diagonal.x + @diagonal.y + @diagonal.z }

// The offset to the point with the least error, or to the nearest such point if there are many.
pub fn Quadric.best_offset(self) -> Point {
  weight = @weight()
  if weight < least_weight { return Point.zero() }

  // This is Cramer's rule. The damped matrix is positive definite, so its determinant isn't 0.
  (d, o) = (@diagonal / weight + damping, @off_diagonal / weight)
  cofactors = vec3(d.y * d.z - o.x * o.x, d.z * d.x - o.y * o.y, d.x * d.y - o.z * o.z)
  off_cofactors = vec3(o.y * o.z - d.x * o.x, o.z * o.x - d.y * o.y, o.x * o.y - d.z * o.z)
  determinant = d.x * cofactors.x + o.z * off_cofactors.z + o.y * off_cofactors.y
  scale = -1.0 / (determinant * weight)

  // Damping makes a step fall short, and a second one makes up most of that.
  first = multiply(cofactors, off_cofactors, @slope) * scale
  first + multiply(cofactors, off_cofactors, @moved(first).slope) * scale
}

// A symmetric matrix times a vector.
fn multiply(diagonal: Point, off: Point, v: Point) -> Point {
  diagonal * v
    + vec3(off.z * v.y + off.y * v.z, off.x * v.z + off.z * v.x, off.y * v.x + off.x * v.y)
}
