// How decimation measures a mesh of any size, even if a few of its vertices are very far off.
//
// Two lengths keep the arithmetic in range. Both are powers of two, so dividing by them is exact.
// - The unit is what the caller's positions are divided by, to make points. It scales a tiny mesh
//   up, but never divides by more than the headroom, so one huge point can't make the rest vanish.
// - The headroom is how many times smaller than the largest float a point has to be, so that sums
//   and differences of a few points can't overflow.
// - The step is about as long as the mesh's shorter edges, in units. Quadrics and costs multiply
//   lengths, so they're measured in steps, and only overflow beside a vertex that's far off.
//
// Three more allow for rounding when there's a tolerance. They're all measured in units.
// - The noise is how wrong rounding may make one distance, and goes by the coordinates that it came
//   from. Triangle.distance counts a distance that's within its noise as 0.
// - The grain is the most noise that's forgiven in that way. Beside a huge coordinate, noise may be
//   wider than the mesh's own details.
// - The slack is how far over the tolerance a distance may be when it's measured again at the end.
import ./geometry { Point }
import ./topology { Topology, first_half }

const headroom = 16.0

// The noise, as a fraction of the coordinates.
pub const noise_ratio = 8.0 * F64.epsilon()

// The grain, as a fraction of a step.
const grain_ratio = 1e-3

// The slack, as a fraction of the largest coordinate and the tolerance. It's far more than two
// measurements of one distance can differ by.
const slack_ratio = 1e-12

pub type Scale { unit: F64, pub readonly step: F64 }

// Returns the scale for some finite positions, and their points.
pub fn Scale.measure(topology: Topology, positions: [Point]) -> (Scale, List<Point>) {
  unit = min(geometry.unit_for(positions), headroom)
  points = positions.map(position => position / unit)
  (Scale { unit, step: typical_edge(topology, points) }, points)
}

// A power of two that's about as long as the mesh's shorter edges, however long most of them are. A
// tenth of those that have any length are no longer.
fn typical_edge(topology: Topology, points: [Point]) -> F64 {
  // A float has fewer than this many exponents, and half of them are negative.
  var counts = List.filled(2200, 0)
  for edge in 0..topology.links.size / 2 {
    if topology.is_vacant(edge) { continue }
    along = points[topology.target(first_half(edge))] - points[topology.origin(first_half(edge))]
    (fraction, exponent) = along.max_abs_component().frexp()
    if fraction > 0.0 { counts[1100 + exponent] += 1 }
  }

  var left = counts.sum() / 10
  for at, count in counts {
    left -= count
    if left < 0 { return F64(0.5).ldexp(at - 1100) }
  }

  1.0
}

// This is none if the position isn't finite, or leaves too little headroom.
pub fn Scale.point_at(self, position: Point) -> Point? {
  point = position / @unit
  if (point * headroom).is_finite() { point } else { none }
}

pub fn Scale.position_of(self, point: Point) -> Point { point * @unit }

// For one of the caller's distances.
pub fn Scale.in_units(self, distance: F64) -> F64 { distance / @unit }

// A length in units as a distance for the caller, which rounding can't have made too small.
pub fn Scale.distance_rounded_up(self, length: F64) -> F64 { length * (1.0 + slack_ratio) * @unit }

pub fn Scale.grain(self) -> F64 { grain_ratio * @step }

// The limit is the tolerance in units.
pub fn slack_for(points: [Point], limit: F64) -> F64 {
  slack_ratio * (geometry.unit_for(points) + limit)
}
