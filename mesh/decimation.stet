// Simplifying a triangle mesh by quadric error.
part of halfedge

// A decimation stops short when each collapse that's left would do one of these:
// - change the components, boundary loops or tunnels, or leave something that isn't a manifold
// - turn a triangle too far, squash it into a line, or drag a slit into the boundary
// - get a position from move_to that isn't finite, or is too large to measure from
// - break a rule of the seams, the locks or a pinned boundary
// - break the tolerance, or take too long to show that it doesn't
pub type Decimation = reached_target | stopped_short

// The error is the greatest of the distances that a tolerance limits, in the positions' units.
pub data MeasuredDecimation { outcome: Decimation, error: F64 }

// This isn't a case of Refusal, so that a match on all of those needn't know about tolerances.
pub type ToleranceError = | invalid_tolerance

pub ToleranceError is Shown {
  fn text(self) -> Text { "the tolerance is negative or not a number" }
}

// Collapses edges, starting with those that change the surface least, until there are at most
// target_faces. Every face has to be a triangle. A merged vertex's data is mixed along its edge,
// and then move_to gives it its best position. A collapse is judged by the position that it really
// gets, so both may be called on copies for collapses that are then passed over.
//
// With pin_boundary, boundary vertices stay exactly as they are, so that no crack opens between
// tiles. So do the vertices that is_locked picks when the call begins. Others may merge into them.
//
// is_seam picks seam edges when the call begins. It's given the data of an edge and of its two
// faces, and may say yes for either order of those. Seams and the regions between them are all
// kept. A junction stays exactly as it is, and any other seam vertex either does too, or merges
// into a neighbor along its seam.
pub fn Mesh.decimate(
  edit self,
  target_faces: Int,
  position: fn(V) -> Point,
  move_to: fn(edit V, Point),
  blend: Blend<V, E, F>,
  pin_boundary: Bool = false,
  is_seam: fn(E, F, F) -> Bool = no_seams,
  is_locked: fn(V) -> Bool = no_locks,
) -> Decimation fails Refusal {
  claim if fails { identical(self, old self) }
  claim @euler_characteristic() == (old self).euler_characteristic()
  claim if succeeds {
    (result == :reached_target) == (@face_count() <= target_faces)
  }

  @check_triangles()
  positions = @positions(position)
  var constraints = @constraints(pin_boundary, is_seam, is_locked)
  var decimator = Decimator(@topology, @face_pool.indexes(), positions, constraints)
  var gauge: Gauge? = none
  @simplify(edit decimator, edit constraints, edit gauge, target_faces, position, move_to, blend)
}

// Decimates in the same way, but passes over any collapse that would break a tolerance, which is a
// distance in the positions' units. Each original vertex stays that close to the new surface, and
// to any seam or boundary loop that it was on. Each vertex that's left stays that close to the
// original surface, and if it's on a boundary loop, to that loop as it was. An infinite tolerance
// just measures.
pub fn Mesh.decimate_within(
  edit self,
  tolerance: F64,
  target_faces: Int,
  position: fn(V) -> Point,
  move_to: fn(edit V, Point),
  blend: Blend<V, E, F>,
  pin_boundary: Bool = false,
  is_seam: fn(E, F, F) -> Bool = no_seams,
  is_locked: fn(V) -> Bool = no_locks,
) -> MeasuredDecimation fails Refusal | ToleranceError {
  claim if fails { identical(self, old self) }
  claim @euler_characteristic() == (old self).euler_characteristic()
  claim if succeeds {
    (result.outcome == :reached_target) == (@face_count() <= target_faces)
  }

  claim (fails ToleranceError) == not tolerance >= 0.0
  claim if succeeds { result.error <= tolerance }
  claim if succeeds and @face_count() == (old self).face_count() { result.error == 0.0 }

  if not tolerance >= 0.0 { fail ToleranceError.invalid_tolerance }
  @check_triangles()
  positions = @positions(position)
  before = @face_count()
  if before <= target_faces {
    return MeasuredDecimation { outcome: :reached_target, error: 0.0 }
  }

  var constraints = @constraints(pin_boundary, is_seam, is_locked)
  var decimator = Decimator(@topology, @face_pool.indexes(), positions, constraints)
  var gauge: Gauge? = Gauge(
    @topology,
    constraints,
    @vertex_pool.indexes(),
    decimator.scale,
    decimator.points,
    tolerance,
  )
  outcome =
    @simplify(edit decimator, edit constraints, edit gauge, target_faces, position, move_to, blend)
  if @face_count() == before { return MeasuredDecimation { outcome, error: 0.0 } }

  // The gauge has checked that only rounding can put its error above the tolerance.
  error =
    gauge?.error(@topology, constraints, decimator.points) else panic("simplify keeps its gauge")
  MeasuredDecimation { outcome, error: if error <= tolerance { error } else { tolerance } }
}

// The default for is_seam.
pub fn no_seams<E: Owned + Copy, F: Owned + Copy>(_edge: E, _left: F, _right: F) -> Bool { false }

// The default for is_locked.
pub fn no_locks<V: Owned + Copy>(_vertex: V) -> Bool { false }

fn Mesh.constraints(
  self,
  pins_boundary: Bool,
  is_seam: fn(E, F, F) -> Bool,
  is_locked: fn(V) -> Bool,
) -> Constraints {
  Constraints(
    @topology,
    pins_boundary,
    edge => @is_seam_edge(edge, is_seam),
    vertex => is_locked(@vertex_pool.at(vertex)),
  )
}

// An edge's direction is arbitrary, so the answer mustn't depend on which face comes first.
fn Mesh.is_seam_edge(self, edge: Int, is_seam: fn(E, F, F) -> Bool) -> Bool {
  left = @face_pool.at(@topology.face(first_half(edge)))
  right = @face_pool.at(@topology.face(twin(first_half(edge))))
  is_seam(@edge_pool.at(edge), left, right) or is_seam(@edge_pool.at(edge), right, left)
}

// Whether each fixed vertex of the earlier mesh, and each seam vertex that's still here, has the
// same id and data.
spec fn Mesh.keeps_held(self, earlier: Mesh<V, E, F>, constraints: Constraints) -> Bool {
  every vertex: Int {
    if (constraints.is_fixed(vertex) and earlier.vertex_pool.has(vertex))
        or (constraints.is_held(vertex) and @vertex_pool.has(vertex)) {
      @vertex_pool.is_same_at(vertex, earlier.vertex_pool)
    }
  }
}

fn Mesh.simplify(
  edit self,
  edit decimator: Decimator,
  edit constraints: Constraints,
  edit gauge: Gauge?,
  target_faces: Int,
  position: fn(V) -> Point,
  move_to: fn(edit V, Point),
  blend: Blend<V, E, F>,
) -> Decimation {
  claim @euler_characteristic() == (old self).euler_characteristic()
  claim (result == :reached_target) == (@face_count() <= target_faces)
  claim constraints.has_same_roles(old constraints) and @keeps_held(old self, old constraints)

  // A collapse that was turned down may be fine once its surroundings have changed. Crowded
  // vertices get their turn when nothing else can be done.
  var puts_off_crowds = true
  while @face_count() > target_faces {
    before = @face_count()
    @decimate_once(
      edit decimator,
      edit constraints,
      edit gauge,
      target_faces,
      puts_off_crowds,
      position,
      move_to,
      blend,
    )
    if @face_count() < before { continue }
    if not puts_off_crowds { return :stopped_short }
    puts_off_crowds = false
  }

  :reached_target
}

// Tries each edge, cheapest first. One that's turned down is tried again if an end of it moves. If
// there are seams, it's also tried when a neighbor moves, so that no corner is cut while a straight
// run waits for the next pass.
fn Mesh.decimate_once(
  edit self,
  edit decimator: Decimator,
  edit constraints: Constraints,
  edit gauge: Gauge?,
  target_faces: Int,
  puts_off_crowds: Bool,
  position: fn(V) -> Point,
  move_to: fn(edit V, Point),
  blend: Blend<V, E, F>,
) {
  claim @euler_characteristic() == (old self).euler_characteristic()
  claim constraints.has_same_roles(old constraints) and @keeps_held(old self, old constraints)

  has_seams = constraints.has_seams()
  var is_waiting = List.filled(@vertex_pool.index_limit(), false)
  var queue = CandidateQueue(constraints.candidate_limit())
  for edge in @edge_pool.indexes() {
    offer(edit queue, decimator, @topology, constraints, gauge, edge)
  }

  while @face_count() > target_faces {
    invariant constraints.has_same_roles(old constraints) and @keeps_held(old self, old constraints)

    candidate = queue.pop() else return
    planned = decimator.plan(@topology, constraints, candidate) else continue
    halfedge = planned.halfedge
    if gauge is some(limits) and limits.has_ruled_out(@topology, halfedge) { continue }
    (gone, target) = (@topology.origin(halfedge), @topology.target(halfedge))
    if puts_off_crowds and [gone, target].any(end => is_crowded(@topology, end)) { continue }

    if constraints.would_pinch_boundary(@topology, halfedge)
        or constraints.would_join_lines(@topology, halfedge) {
      is_waiting[gone] = true
      continue
    }

    // The position is read back, since move_to may have rounded it or snapped it to a grid.
    merged = @merged_vertex(decimator, constraints, planned, move_to, blend)
    collapse = decimator.placed(planned, position(merged)) else continue
    if decimator.would_slit(@topology, constraints, collapse)
        or decimator.would_fold(@topology, collapse)
        or collapse_refusal(@topology, halfedge) is not none {
      is_waiting[gone] = true
      continue
    }

    if edit gauge is some(limits) {
      fit = limits.fit(@topology, constraints, decimator.points, halfedge, collapse.point) else {
        limits.pass_over(@topology, halfedge)
        continue
      }

      limits.record(@topology, halfedge, fit)
    }

    stretches = decimator.stretches(@topology, constraints, collapse)
    spared = constraints.edge_to_spare(@topology, halfedge)
    kept = @merge_ends(halfedge, merged, blend, spared)
    constraints.record(gone, kept)
    decimator.record(kept, collapse, stretches)

    // A new wall changes the costs at its far end, so those have to be offered again.
    offer_around(edit queue, decimator, @topology, constraints, gauge, kept)
    for stretch in stretches {
      if stretch.is_seam {
        is_waiting[stretch.far_end] = true
      } else {
        offer_around(edit queue, decimator, @topology, constraints, gauge, stretch.far_end)
      }
    }

    if not has_seams { continue }
    @topology.each_in_fan(@topology.vertex_starts[kept], spoke => {
      neighbor = @topology.target(spoke)
      if is_waiting[neighbor] and not is_crowded(@topology, neighbor) {
        is_waiting[neighbor] = false
        offer_around(edit queue, decimator, @topology, constraints, gauge, neighbor)
      }
    })
  }
}

fn offer_around(
  edit queue: CandidateQueue,
  decimator: Decimator,
  topology: Topology,
  constraints: Constraints,
  gauge: Gauge?,
  vertex: Int,
) {
  topology.each_in_fan(topology.vertex_starts[vertex], halfedge => {
    offer(edit queue, decimator, topology, constraints, gauge, edge_of(halfedge))
  })
}

inline fn offer(
  edit queue: CandidateQueue,
  decimator: Decimator,
  topology: Topology,
  constraints: Constraints,
  gauge: Gauge?,
  edge: Int,
) {
  constraints.each_candidate(edge, candidate => {
    queue.prefetch(candidate)
    if decimator.plan(topology, constraints, candidate) is some(collapse) {
      if gauge is some(limits) and limits.has_ruled_out(topology, collapse.halfedge) { return }
      queue.put(candidate, collapse.cost)
    }
  })
}

fn Mesh.merged_vertex(
  self,
  decimator: Decimator,
  constraints: Constraints,
  collapse: Collapse,
  move_to: fn(edit V, Point),
  blend: Blend<V, E, F>,
) -> V {
  claim if constraints.is_held(@topology.target(collapse.halfedge)) {
    identical(result, @vertex_pool.at(@topology.target(collapse.halfedge)))
  }

  target = @topology.target(collapse.halfedge)
  if not constraints.may_change(target) { return @vertex_pool.at(target) }
  var merged = @mix_along(collapse.halfedge, decimator.fraction(@topology, collapse), blend)
  move_to(edit merged, decimator.position(collapse))
  merged
}
