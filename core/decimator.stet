// The geometry of decimation: what each collapse would cost, and where it would put its vertex.
import ./bend { Bend }
import ./constraints { Constraints }
import ./geometry { Point }
import ./quadric { Quadric }
import ./scale { Scale }
import ./topology { Topology, edge_of, first_half, twin }

// How much more it costs to move a boundary or a seam sideways than to move off the surface.
const line_weight = 10.0

// On a flat part every collapse is free, and one vertex would swallow all the others. A cost that's
// just above rounding error puts short edges first there, and keeps their vertices in the middle.
const tie_breaker = 1e-12

// One collapse may turn a triangle by up to about 78 degrees.
const least_cosine = 0.2

// A triangle whose height is less than this fraction of its length has no normal worth keeping.
const sliver_ratio = 1e-6

// A boundary edge's wall is too weak to hold it once it's this many times as long.
const most_stretch = 100.0

// A vertex's best point may move the boundary by this fraction of its width there. The walls of a
// hole that's smaller than the triangles around it weigh too little to keep the point near.
const leeway = 0.2

// A rim that loses an edge needs more, or a round hole would shrink as it came down to a triangle.
const thinning_leeway = 0.35

// Trying a collapse takes time in proportion to its ends' edges, so trying each edge of the tip of
// a fine cone would be quadratic. The edges of a vertex that has more than this wait for it to thin
// out.
pub const crowded_valence = 64

// The lists are by vertex. Points are measured in units, and quadrics and costs in steps.
pub type Decimator {
  pub readonly scale: Scale,
  pub readonly points: List<Point>,
  quadrics: List<Quadric>,
}

// The half-edge's origin would merge into its target, which would then be at the point.
pub data Collapse { halfedge: Int, point: Point, quadric: Quadric, cost: F64 }

// The faces have to be triangles, and the positions have to be finite.
pub fn Decimator.new(
  topology: Topology,
  faces: [Int],
  positions: [Point],
  constraints: Constraints,
) -> Decimator {
  (scale, points) = Scale.measure(topology, positions)
  var quadrics = List.filled(points.size, Quadric.zero())
  for face in faces {
    start = topology.face_starts[face]
    sides = [start, topology.next(start), topology.previous(start)]
    (a, b, c) = (topology.origin(sides[0]), topology.origin(sides[1]), topology.origin(sides[2]))
    area = area_in_steps(points[a], points[b], points[c], scale.step)
    normal = area.normalize_or_zero()
    plane = Quadric.of_plane(normal, area.length() / 2.0)
    for side in sides {
      (origin, target) = (topology.origin(side), topology.target(side))
      quadrics[origin] += plane
      if not constraints.is_on_line(topology, side) { continue }

      tip = topology.target(topology.next(side))
      wall = wall_on(points[origin], points[target], points[tip], scale.step)
      quadrics[origin] += wall
      quadrics[target] += wall
    }
  }

  Decimator { scale, points, quadrics }
}

// Points along a triangle's normal, and is twice as long as its area.
fn area_in_steps(a: Point, b: Point, c: Point, step: F64) -> Point {
  ((b - a) / step).cross((c - a) / step)
}

// A plane that stands on a boundary or seam edge keeps its line in place. If the edge's triangle is
// a line, there's no telling which way is sideways, so two planes hold it from every side.
fn wall_on(origin: Point, target: Point, tip: Point, step: F64) -> Quadric {
  along = (target - origin) / step
  weight = line_weight * along.length_squared()
  direction = along.normalize() else return Quadric.zero()
  if clear_normal(origin, target, tip) is some(normal) {
    return Quadric.of_plane(direction.cross(normal), weight)
  }

  across = direction.unit_perpendicular() else panic("the direction has a length of 1")
  Quadric.of_plane(across, weight) + Quadric.of_plane(direction.cross(across), weight)
}

// A candidate's best collapse, or none if it has none.
pub fn Decimator.plan(
  self,
  topology: Topology,
  constraints: Constraints,
  candidate: Int,
) -> Collapse? {
  claim if result is some(collapse) {
    topology.is_linked(first_half(edge_of(collapse.halfedge)))
      and collapse.halfedge >= 0
      and not constraints.is_fixed(topology.origin(collapse.halfedge))
  }

  halfedge = try constraints.direction(topology, candidate)
  (origin, target) = (topology.origin(halfedge), topology.target(halfedge))
  along = (@points[target] - @points[origin]) / @scale.step
  at_target = @quadrics[target] + @quadrics[origin].moved(along)
  may_move = constraints.may_change(target)
  var (start, offset) = (Point.zero(), Point.zero())
  if may_move {
    nearby = best_start(at_target, -along)
    best = nearby + at_target.moved(nearby).best_offset()
    if @scale.position_of(@points[target] + best * @scale.step).is_finite() {
      (start, offset) = (nearby, best)
    }
  }

  var point = @points[target] + offset * @scale.step, shift_cost = 0.0
  if @bend_at(topology, constraints, halfedge, start) is some(bend) {
    shift = bend.shift_to(point)
    allowed = if topology.is_on_boundary(halfedge) { thinning_leeway } else { leeway }
    if not may_move {
      // The boundary has to come to a locked vertex, and that counts as if everything there moved.
      shift_cost = at_target.weight() * (shift / @scale.step).powi(2)
    } else if shift > allowed * bend.width() {
      (point, offset) = (bend.at, (bend.at - @points[target]) / @scale.step)
    }
  }

  quadric = at_target.moved(offset)
  cost = quadric.error + shift_cost + tie_breaker * along.length_squared().powi(2)
  Collapse { halfedge, point, quadric, cost: if cost.is_finite() { cost } else { F64.infinity() } }
}

// The search for the best point is damped, so it starts from the better end if that beats the
// middle. That leaves a sharp corner exactly where it was.
fn best_start(quadric: Quadric, other_end: Point) -> Point {
  var start = other_end / 2.0
  var least = quadric.moved(start).error - tie_breaker * quadric.weight() * start.length_squared()
  if quadric.error < least { (start, least) = (Point.zero(), quadric.error) }
  if quadric.moved(other_end).error < least { other_end } else { start }
}

// The boundary that a collapse would leave if its vertex stayed on it, or none if there's none to
// move. On a boundary edge, the vertex is at the given offset from the target.
fn Decimator.bend_at(
  self,
  topology: Topology,
  constraints: Constraints,
  halfedge: Int,
  offset: Point,
) -> Bend? {
  (origin, target) = (topology.origin(halfedge), topology.target(halfedge))
  if constraints.is_boundary_vertex(target) and not constraints.may_change(target) { return none }
  if constraints.is_boundary_vertex(origin) and constraints.is_boundary_vertex(target) {
    hole = try [halfedge, twin(halfedge)].first_where(side => topology.is_on_hole(side))
    return Bend {
      before: @points[topology.origin(topology.previous(hole))],
      at: @points[target] + offset * @scale.step,
      after: @points[topology.target(topology.next(hole))],
    }
  }

  end = try [origin, target].first_where(vertex => constraints.is_boundary_vertex(vertex))
  at = @points[end]

  // A crowded vertex's neighbors take too long to find, so it gets a bend that has no width.
  if topology.has_more_edges_than(end, crowded_valence) {
    return Bend { before: at, at, after: at }
  }

  sides = rims_at(topology, end)
  Bend { before: @points[topology.target(sides[1])], at, after: @points[topology.target(sides[0])] }
}

// A planned collapse, with its vertex at the position that it was really given. This is none if
// that's too large to measure from, or isn't finite.
pub fn Decimator.placed(self, planned: Collapse, position: Point) -> Collapse? {
  point = try @scale.point_at(position)
  Collapse {
    ..planned,
    point,
    quadric: planned.quadric.moved((point - planned.point) / @scale.step),
  }
}

// Whether a collapse would turn any triangle over, or squash it into a line.
pub fn Decimator.would_fold(self, topology: Topology, collapse: Collapse) -> Bool {
  ends = [topology.origin(collapse.halfedge), topology.target(collapse.halfedge)]

  // This is seldom needed, and takes a whole turn around each end.
  var surroundings: Point? = none
  any_outward(topology, collapse.halfedge, side => {
    (second, third) = (topology.target(side), topology.origin(topology.previous(side)))
    is_kept = not (topology.is_on_hole(side) or ends.has(second) or ends.has(third))
    before = @points[topology.origin(side)]
    is_kept and folds(before, collapse.point, @points[second], @points[third], () => {
      normal = surroundings else @normal_around(topology, ends)
      surroundings = normal
      normal
    })
  })
}

// Whether any half-edge that leaves either end of an edge passes a test. A fold is usually beside
// the edge, so this turns away from it both ways around both ends in step. Otherwise, trying each
// edge of a vertex that can't be merged would take time in the square of their number.
fn any_outward(topology: Topology, halfedge: Int, passes: fn(Int) -> Bool) -> Bool {
  // For each end, the first and last half-edges of the run that's still to be tested.
  var runs: [(Int, Int)?; 2] = [whole_fan(topology, halfedge), whole_fan(topology, twin(halfedge))]
  while runs.any(run => run is not none) {
    for edit run in runs {
      (first, last) = run else continue
      if passes(first) or (last != first and passes(last)) { return true }
      is_done = first == last or topology.rotate(first) == last
      run = if is_done { none } else { (topology.rotate(first), topology.next(twin(last))) }
    }
  }

  false
}

fn whole_fan(topology: Topology, first: Int) -> (Int, Int) { (first, topology.next(twin(first))) }

// The way that the triangles around some vertices face on the whole, or zero if they have no area.
fn Decimator.normal_around(self, topology: Topology, vertices: [Int]) -> Point {
  var total = Point.zero()
  for vertex in vertices {
    topology.each_in_fan(topology.vertex_starts[vertex], side => {
      if topology.is_on_hole(side) { return }
      (second, third) = (topology.target(side), topology.origin(topology.previous(side)))
      total += area_in_steps(@points[vertex], @points[second], @points[third], @scale.step)
    })
  }

  total.normalize_or_zero()
}

// Whether a triangle is spoiled when its first corner moves. One that's a line already has no
// normal of its own, so if it opens out, it mustn't face against its surroundings.
fn folds(
  before: Point,
  after: Point,
  second: Point,
  third: Point,
  surroundings: fn() -> Point,
) -> Bool {
  old_normal = clear_normal(before, second, third)
  new_normal = clear_normal(after, second, third) else return old_normal is not none
  if old_normal is some(normal) { return normal.dot(new_normal) < least_cosine }
  surroundings().dot(new_normal) < 0.0
}

fn clear_normal(a: Point, b: Point, c: Point) -> Point? {
  (first, second) = geometry.in_range(b - a, c - a)
  area = first.cross(second)
  longest =
    max(first.length_squared(), max(second.length_squared(), (second - first).length_squared()))
  length = area.length()
  if length > sliver_ratio * longest { area / length } else { none }
}

// The collapse's point, as one of the caller's positions.
pub fn Decimator.position(self, collapse: Collapse) -> Point { @scale.position_of(collapse.point) }

// How far along the half-edge the nearest place to the collapse's point is.
pub fn Decimator.fraction(self, topology: Topology, collapse: Collapse) -> F64 {
  (origin, target) = (topology.origin(collapse.halfedge), topology.target(collapse.halfedge))
  geometry.fraction_along(@points[origin], @points[target], collapse.point)
}

pub fn Decimator.record(edit self, kept: Int, collapse: Collapse) {
  @points[kept] = collapse.point
  @quadrics[kept] = collapse.quadric
}

// Whether a collapse would take a boundary vertex far from both of its neighbors there. Its edges
// have next to no walls, so it could drag a slit into the surface for free.
pub fn Decimator.would_stretch_both(
  self,
  topology: Topology,
  collapse: Collapse,
  vertex: Int,
) -> Bool {
  rims_at(topology, vertex).all(side => @would_stretch(topology, collapse, side))
}

// The boundary half-edges that leave a collapse's ends, and that it would make far longer.
pub fn Decimator.stretched_rims(
  self,
  topology: Topology,
  constraints: Constraints,
  collapse: Collapse,
) -> List<Int> {
  var stretched = List<Int>()
  for end in [topology.origin(collapse.halfedge), topology.target(collapse.halfedge)] {
    if not constraints.is_boundary_vertex(end) { continue }
    for side in rims_at(topology, end) {
      if @would_stretch(topology, collapse, side) { stretched.push(side) }
    }
  }

  stretched
}

// The two half-edges that leave a vertex along the boundary.
fn rims_at(topology: Topology, vertex: Int) -> [Int; 2] {
  hole = topology.hole_at(vertex) else panic("the vertex is on the boundary")
  [hole, twin(topology.previous(hole))]
}

// For a half-edge that leaves one of the collapse's ends.
fn Decimator.would_stretch(self, topology: Topology, collapse: Collapse, side: Int) -> Bool {
  (near, far) = (@points[topology.origin(side)], @points[topology.target(side)])
  edge_of(side) != edge_of(collapse.halfedge)
    and (far - collapse.point).max_abs_component() > most_stretch * (far - near).max_abs_component()
}

// Holds a half-edge's target to the line that it'll run along once a collapse has stretched it.
// Otherwise, an edge that had next to no length would have no wall, and the corner at its target
// could be cut for free.
pub fn Decimator.record_stretch(edit self, topology: Topology, halfedge: Int, collapse: Collapse) {
  on_face = if topology.is_on_hole(halfedge) { twin(halfedge) } else { halfedge }
  (target, tip) = (topology.target(halfedge), topology.target(topology.next(on_face)))
  @quadrics[target] += wall_on(collapse.point, @points[target], @points[tip], @scale.step)
}
