// The geometry of decimation: what each collapse would cost, and where it would put its vertex.
part boundary

import ./bend { Bend }
import ./constraints { Constraints }
import ./geometry { Point }
import ./quadric { Quadric }
import ./scale { Scale }
import ./topology { Topology, edge_of, first_half, twin }

// On a flat part every collapse is free, and one vertex would swallow all the others. A cost that's
// just above rounding error puts short edges first there, and keeps their vertices in the middle.
const tie_breaker = 1e-12

// One collapse may turn a triangle by up to about 78 degrees.
const least_cosine = 0.2

// A triangle whose height is less than this fraction of its length has no normal worth keeping.
const sliver_ratio = 1e-6

// Trying a collapse takes time in proportion to its ends' edges, so trying each edge of the tip of
// a fine cone would be quadratic. The edges of a vertex that has more than this wait for it to thin
// out.
const crowded_valence = 64

pub fn is_crowded(topology: Topology, vertex: Int) -> Bool {
  topology.has_more_edges_than(vertex, crowded_valence)
}

// The lists are by vertex. Points are measured in units, and quadrics and costs in steps.
pub type Decimator {
  pub readonly scale: Scale,
  pub readonly points: List<Point>,
  quadrics: List<Quadric>,
}

// The half-edge's origin would merge into its target, which would then be at the point.
pub data Collapse { halfedge: Int, point: Point, quadric: Quadric, cost: F64 }

// Where a collapse puts its vertex. The offset is the same place, measured from the target in
// steps. The surcharge is a cost that the quadric leaves out.
data Placement { point: Point, offset: Point, surcharge: F64 = 0.0 }

// The faces have to be triangles, and the positions have to be finite.
pub fn Decimator.new(
  topology: Topology,
  faces: [Int],
  positions: [Point],
  constraints: Constraints,
) -> Decimator {
  (scale, points) = Scale.measure(topology, positions)
  var quadrics = List.filled(points.size, Quadric.zero())
  for face in faces {
    start = topology.face_starts[face]
    sides = [start, topology.next(start), topology.previous(start)]
    (a, b, c) = (topology.origin(sides[0]), topology.origin(sides[1]), topology.origin(sides[2]))
    area = area_in_steps(points[a], points[b], points[c], scale.step)
    normal = area.normalize_or_zero()
    plane = Quadric.of_plane(normal, area.length() / 2.0)
    for side in sides {
      (origin, target) = (topology.origin(side), topology.target(side))
      quadrics[origin] += plane
      if not constraints.is_on_line(topology, side) { continue }

      tip = topology.target(topology.next(side))
      wall = wall_on(points[origin], points[target], points[tip], scale.step)
      quadrics[origin] += wall
      quadrics[target] += wall
    }
  }

  Decimator { scale, points, quadrics }
}

// Points along a triangle's normal, and is twice as long as its area.
fn area_in_steps(a: Point, b: Point, c: Point, step: F64) -> Point {
  ((b - a) / step).cross((c - a) / step)
}

// A candidate's best collapse, or none if it has none.
pub fn Decimator.plan(
  self,
  topology: Topology,
  constraints: Constraints,
  candidate: Int,
) -> Collapse? {
  claim if result is some(collapse) { constraints.may_try(topology, collapse.halfedge) }

  halfedge = try constraints.direction(topology, candidate)
  (origin, target) = (topology.origin(halfedge), topology.target(halfedge))
  along = (@points[target] - @points[origin]) / @scale.step
  at_target = @quadrics[target] + @quadrics[origin].moved(along)
  placement = if constraints.may_change(target) {
    @best_placement(topology, constraints, halfedge, at_target, along)
  } else {
    @held_placement(topology, constraints, halfedge, at_target)
  }

  quadric = at_target.moved(placement.offset)
  cost = quadric.error + placement.surcharge + tie_breaker * along.length_squared().powi(2)
  Collapse {
    halfedge,
    point: placement.point,
    quadric,
    cost: if cost.is_finite() { cost } else { F64.infinity() },
  }
}

// A free vertex goes where its quadric has the least error, unless that bends the boundary too far.
// along is the half-edge, in steps.
inline fn Decimator.best_placement(
  self,
  topology: Topology,
  constraints: Constraints,
  halfedge: Int,
  at_target: Quadric,
  along: Point,
) -> Placement {
  target = topology.target(halfedge)
  (start, offset) = @search(target, at_target, along)
  point = @point_from(target, offset)
  if @bend_at(topology, constraints, halfedge, start) is some(bend)
      and bends_too_far(topology, halfedge, bend, point) {
    return Placement { point: bend.at, offset: (bend.at - @points[target]) / @scale.step }
  }

  Placement { point, offset }
}

// A vertex that's fixed or on a seam stays where it is. If the boundary has to come to it, that
// counts as if everything there moved.
inline fn Decimator.held_placement(
  self,
  topology: Topology,
  constraints: Constraints,
  halfedge: Int,
  at_target: Quadric,
) -> Placement {
  (origin, target) = (topology.origin(halfedge), topology.target(halfedge))
  staying = Placement { point: @points[target], offset: Point.zero() }
  if constraints.is_boundary_vertex(target) or not constraints.is_boundary_vertex(origin) {
    return staying
  }

  shift = @bend_around(topology, origin).shift_to(staying.point)
  Placement { ..staying, surcharge: at_target.weight() * (shift / @scale.step).powi(2) }
}

// Returns two offsets from a target: the place on the edge where the search starts, and the best
// point. They're both zero if that point is too far out to be a position.
inline fn Decimator.search(self, target: Int, at_target: Quadric, along: Point) -> (Point, Point) {
  start = best_start(at_target, -along)
  best = start + at_target.moved(start).best_offset()
  if @scale.position_of(@point_from(target, best)).is_finite() { return (start, best) }
  (Point.zero(), Point.zero())
}

// The point that's some steps away from a vertex.
fn Decimator.point_from(self, vertex: Int, offset: Point) -> Point {
  @points[vertex] + offset * @scale.step
}

// The search for the best point is damped, so it starts from the better end if that beats the
// middle. That leaves a sharp corner exactly where it was.
fn best_start(quadric: Quadric, other_end: Point) -> Point {
  var start = other_end / 2.0
  var least = quadric.moved(start).error - tie_breaker * quadric.weight() * start.length_squared()
  if quadric.error < least { (start, least) = (Point.zero(), quadric.error) }
  if quadric.moved(other_end).error < least { other_end } else { start }
}

// A planned collapse, with its vertex at the position that it was really given. This is none if
// that's too large to measure from, or isn't finite.
pub fn Decimator.placed(self, planned: Collapse, position: Point) -> Collapse? {
  point = try @scale.point_at(position)
  Collapse {
    ..planned,
    point,
    quadric: planned.quadric.moved((point - planned.point) / @scale.step),
  }
}

// Whether a collapse would turn any triangle over, or squash it into a line.
pub fn Decimator.would_fold(self, topology: Topology, collapse: Collapse) -> Bool {
  ends = [topology.origin(collapse.halfedge), topology.target(collapse.halfedge)]

  // This is seldom needed, and takes a whole turn around each end.
  var surroundings: Point? = none
  any_outward(topology, collapse.halfedge, side => {
    (second, third) = (topology.target(side), topology.origin(topology.previous(side)))
    is_kept = not (topology.is_on_hole(side) or ends.has(second) or ends.has(third))
    before = @points[topology.origin(side)]
    is_kept and folds(before, collapse.point, @points[second], @points[third], () => {
      normal = surroundings else @normal_around(topology, ends)
      surroundings = normal
      normal
    })
  })
}

// Whether any half-edge that leaves either end of an edge passes a test. A fold is usually beside
// the edge, so this turns away from it both ways around both ends in step. Otherwise, trying each
// edge of a vertex that can't be merged would take time in the square of their number.
fn any_outward(topology: Topology, halfedge: Int, passes: fn(Int) -> Bool) -> Bool {
  // For each end, the first and last half-edges of the run that's still to be tested.
  var runs: [(Int, Int)?; 2] = [whole_fan(topology, halfedge), whole_fan(topology, twin(halfedge))]
  while runs.any(run => run is not none) {
    for edit run in runs {
      (first, last) = run else continue
      if passes(first) or (last != first and passes(last)) { return true }
      is_done = first == last or topology.rotate(first) == last
      run = if is_done { none } else { (topology.rotate(first), topology.next(twin(last))) }
    }
  }

  false
}

fn whole_fan(topology: Topology, first: Int) -> (Int, Int) { (first, topology.next(twin(first))) }

// The way that the triangles around some vertices face on the whole, or zero if they have no area.
fn Decimator.normal_around(self, topology: Topology, vertices: [Int]) -> Point {
  var total = Point.zero()
  for vertex in vertices {
    topology.each_in_fan(topology.vertex_starts[vertex], side => {
      if topology.is_on_hole(side) { return }
      (second, third) = (topology.target(side), topology.origin(topology.previous(side)))
      total += area_in_steps(@points[vertex], @points[second], @points[third], @scale.step)
    })
  }

  total.normalize_or_zero()
}

// Whether a triangle is spoiled when its first corner moves. One that's a line already has no
// normal of its own, so if it opens out, it mustn't face against its surroundings.
fn folds(
  before: Point,
  after: Point,
  second: Point,
  third: Point,
  surroundings: fn() -> Point,
) -> Bool {
  old_normal = clear_normal(before, second, third)
  new_normal = clear_normal(after, second, third) else return old_normal is not none
  if old_normal is some(normal) { return normal.dot(new_normal) < least_cosine }
  surroundings().dot(new_normal) < 0.0
}

fn clear_normal(a: Point, b: Point, c: Point) -> Point? {
  (first, second) = geometry.in_range(b - a, c - a)
  area = first.cross(second)
  longest =
    max(first.length_squared(), max(second.length_squared(), (second - first).length_squared()))
  length = area.length()
  if length > sliver_ratio * longest { area / length } else { none }
}

// The collapse's point, as one of the caller's positions.
pub fn Decimator.position(self, collapse: Collapse) -> Point { @scale.position_of(collapse.point) }

// How far along the half-edge the nearest place to the collapse's point is.
pub fn Decimator.fraction(self, topology: Topology, collapse: Collapse) -> F64 {
  (origin, target) = (topology.origin(collapse.halfedge), topology.target(collapse.halfedge))
  geometry.fraction_along(@points[origin], @points[target], collapse.point)
}

// Notes a collapse, whose merged vertex is kept.
pub fn Decimator.record(edit self, kept: Int, collapse: Collapse, stretches: [Stretch]) {
  @points[kept] = collapse.point
  @quadrics[kept] = collapse.quadric
  for stretch in stretches { @quadrics[stretch.far_end] += stretch.wall }
}
