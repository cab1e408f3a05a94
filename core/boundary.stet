// How decimation keeps the boundary in place. Four things share the job, and the first two look
// after seams as well.
// - A wall is a plane that stands on an edge, in the quadrics of its ends. It makes moving the edge
//   sideways cost something, and weighs by the edge's length. That's enough for most boundaries,
//   and the other three are for where the edges are so short that their walls weigh next to
//   nothing.
// - A stretch is an edge that a collapse makes far longer. Its far end gets a new wall that suits
//   the new length, so that a later collapse can't cut the corner there for free.
// - A slit is what a collapse would open by stretching both of a vertex's boundary edges. No wall
//   has priced that, so the collapse is turned down.
// - A bend is the two boundary edges at the merged vertex. Around a small hole, the surface
//   outweighs the walls, so a best point that moves the bend by much of its width is given up for
//   one on the boundary. If the vertex is locked and can't go there, the move is added to the cost.
part of decimator

// How much more it costs to move a boundary or a seam sideways than to move off the surface.
const line_weight = 10.0

// A boundary edge's wall is too weak to hold it once it's this many times as long.
const most_stretch = 100.0

// A vertex's best point may move the boundary by this fraction of its width there. The walls of a
// hole that's smaller than the triangles around it weigh too little to keep the point near.
const leeway = 0.2

// A rim that loses an edge needs more, or a round hole would shrink as it came down to a triangle.
const thinning_leeway = 0.35

// A plane that stands on a boundary or seam edge keeps its line in place. If the edge's triangle is
// a line, there's no telling which way is sideways, so two planes hold it from every side.
fn wall_on(origin: Point, target: Point, tip: Point, step: F64) -> Quadric {
  along = (target - origin) / step
  weight = line_weight * along.length_squared()
  direction = along.normalize() else return Quadric.zero()
  if clear_normal(origin, target, tip) is some(normal) {
    return Quadric.of_plane(direction.cross(normal), weight)
  }

  across = direction.unit_perpendicular() else panic("the direction has a length of 1")
  Quadric.of_plane(across, weight) + Quadric.of_plane(direction.cross(across), weight)
}

// The boundary that a collapse would leave if its vertex stayed on it, or none if there's none to
// move. On a boundary edge, the vertex is at the given offset from the target.
fn Decimator.bend_at(
  self,
  topology: Topology,
  constraints: Constraints,
  halfedge: Int,
  offset: Point,
) -> Bend? {
  (origin, target) = (topology.origin(halfedge), topology.target(halfedge))
  if constraints.is_boundary_vertex(origin) and constraints.is_boundary_vertex(target) {
    hole = try [halfedge, twin(halfedge)].first_where(side => topology.is_on_hole(side))
    return Bend {
      before: @points[topology.origin(topology.previous(hole))],
      at: @point_from(target, offset),
      after: @points[topology.target(topology.next(hole))],
    }
  }

  end = try [origin, target].first_where(vertex => constraints.is_boundary_vertex(vertex))
  @bend_around(topology, end)
}

// A crowded vertex's neighbors take too long to find, so it gets a bend that has no width.
fn Decimator.bend_around(self, topology: Topology, vertex: Int) -> Bend {
  at = @points[vertex]
  if is_crowded(topology, vertex) { return Bend { before: at, at, after: at } }
  sides = rims_at(topology, vertex)
  Bend { before: @points[topology.target(sides[1])], at, after: @points[topology.target(sides[0])] }
}

// Whether a collapse would move a bend by more than its leeway, if its vertex went to a point.
fn bends_too_far(topology: Topology, halfedge: Int, bend: Bend, point: Point) -> Bool {
  allowed = if topology.is_on_boundary(halfedge) { thinning_leeway } else { leeway }
  bend.shift_to(point) > allowed * bend.width()
}

// Whether a collapse would take a boundary vertex far from both of its neighbors there. This is
// asked before the slower questions, so it mustn't turn all around a crowded vertex.
pub fn Decimator.would_slit(
  self,
  topology: Topology,
  constraints: Constraints,
  collapse: Collapse,
) -> Bool {
  ends = [topology.origin(collapse.halfedge), topology.target(collapse.halfedge)]
  not topology.is_on_boundary(collapse.halfedge) and ends.any(end => {
    constraints.is_boundary_vertex(end)
      and not is_crowded(topology, end)
      and rims_at(topology, end).all(side => @would_stretch(topology, collapse, side))
  })
}

// An edge that a collapse stretches, by its far end and the new wall that holds that end to it.
pub type Stretch { pub readonly far_end: Int, pub readonly is_seam: Bool, wall: Quadric }

// The boundary edges that a collapse would make far longer. If it runs along a seam, there's also
// the seam edge behind it, however little that grows.
pub fn Decimator.stretches(
  self,
  topology: Topology,
  constraints: Constraints,
  collapse: Collapse,
) -> List<Stretch> {
  halfedge = collapse.halfedge
  var stretches = List<Stretch>()
  for end in [topology.origin(halfedge), topology.target(halfedge)] {
    if not constraints.is_boundary_vertex(end) { continue }
    for side in rims_at(topology, end) {
      if not @would_stretch(topology, collapse, side) { continue }
      on_face = if topology.is_on_hole(side) { twin(side) } else { side }
      stretches.push(
        @stretch(collapse, topology.target(side), topology.tip(on_face), is_seam: false)
      )
    }
  }

  if constraints.seam_behind(topology, halfedge) is some(side) {
    // If the collapse removes this side's triangle, the seam edge will border the one beyond it.
    loses_face = side == topology.next(twin(halfedge))
    on_face = if loses_face { twin(topology.next(side)) } else { side }
    stretches.push(@stretch(collapse, topology.target(side), topology.tip(on_face), is_seam: true))
  }

  stretches
}

// The tip is the third corner of the triangle that the wall stands on.
fn Decimator.stretch(self, collapse: Collapse, far_end: Int, tip: Int, is_seam: Bool) -> Stretch {
  wall = wall_on(collapse.point, @points[far_end], @points[tip], @scale.step)
  Stretch { far_end, is_seam, wall }
}

// The two half-edges that leave a vertex along the boundary.
fn rims_at(topology: Topology, vertex: Int) -> [Int; 2] {
  hole = topology.hole_at(vertex) else panic("the vertex is on the boundary")
  [hole, twin(topology.previous(hole))]
}

// For a half-edge that leaves one of the collapse's ends.
fn Decimator.would_stretch(self, topology: Topology, collapse: Collapse, side: Int) -> Bool {
  (near, far) = (@points[topology.origin(side)], @points[topology.target(side)])
  edge_of(side) != edge_of(collapse.halfedge)
    and (far - collapse.point).max_abs_component() > most_stretch * (far - near).max_abs_component()
}
