// Simplifying a triangle mesh by quadric error.
part of halfedge

// A decimation stops short when each collapse that's left would do one of these:
// - change the components, boundary loops or tunnels, or leave something that isn't a manifold
// - turn a triangle too far, squash it into a line, or drag a slit into the boundary
// - get a position from move_to that isn't finite, or is too large to measure from
// - break a rule of the seams, the locks or a pinned boundary
// - break the tolerance, or take too long to show that it doesn't
pub type Decimation = reached_target | stopped_short

// The error is the greatest of the distances that a tolerance limits, in the positions' units.
pub data MeasuredDecimation { outcome: Decimation, error: F64 }

// This isn't a case of Refusal, so that a match on all of those needn't know about tolerances.
pub type ToleranceError = | invalid_tolerance

pub ToleranceError is Shown {
  fn text(self) -> Text { "the tolerance is negative or not a number" }
}

// Collapses edges, starting with those that change the surface least, until there are at most
// target_faces. Every face has to be a triangle. A merged vertex's data is mixed along its edge,
// and then move_to gives it its best position. A collapse is judged by the position that it really
// gets, so both may be called on copies for collapses that are then passed over.
//
// With pin_boundary, boundary vertices stay exactly as they are, so that no crack opens between
// tiles. So do the vertices that is_locked picks when the call begins. Others may merge into them.
//
// is_seam picks seam edges when the call begins. It's given the data of an edge and of its two
// faces, and may say yes for either order of those. Seams and the regions between them are all
// kept. A junction stays exactly as it is, and any other seam vertex either does too, or merges
// into a neighbor along its seam.
pub fn Mesh.decimate(
  edit self,
  target_faces: Int,
  position: fn(V) -> Point,
  move_to: fn(edit V, Point),
  blend: Blend<V, E, F>,
  pin_boundary: Bool = false,
  is_seam: fn(E, F, F) -> Bool = no_seams,
  is_locked: fn(V) -> Bool = no_locks,
) -> Decimation fails Refusal {
  claim if fails { identical(self, old self) }
  claim @euler_characteristic() == (old self).euler_characteristic()
  claim if succeeds {
    (result == :reached_target) == (@face_count() <= target_faces)
  }

  @check_triangles()
  positions = @positions(position)
  constraints = @constraints(pin_boundary, is_seam, is_locked)
  var job = Job(@topology, @face_pool.indexes(), constraints, positions, tolerance: none)
  @simplify(edit job, target_faces, position, move_to, blend)
}

// Decimates in the same way, but passes over any collapse that would break a tolerance, which is a
// distance in the positions' units. Each original vertex stays that close to the new surface, and
// to any seam or boundary loop that it was on. Each vertex that's left stays that close to the
// original surface, and if it's on a boundary loop, to that loop as it was. An infinite tolerance
// just measures.
pub fn Mesh.decimate_within(
  edit self,
  tolerance: F64,
  target_faces: Int,
  position: fn(V) -> Point,
  move_to: fn(edit V, Point),
  blend: Blend<V, E, F>,
  pin_boundary: Bool = false,
  is_seam: fn(E, F, F) -> Bool = no_seams,
  is_locked: fn(V) -> Bool = no_locks,
) -> MeasuredDecimation fails Refusal | ToleranceError {
  claim if fails { identical(self, old self) }
  claim @euler_characteristic() == (old self).euler_characteristic()
  claim if succeeds {
    (result.outcome == :reached_target) == (@face_count() <= target_faces)
  }

  claim (fails ToleranceError) == not tolerance >= 0.0
  claim if succeeds { result.error <= tolerance }
  claim if succeeds and @face_count() == (old self).face_count() { result.error == 0.0 }

  if not tolerance >= 0.0 { fail ToleranceError.invalid_tolerance }
  @check_triangles()
  positions = @positions(position)
  before = @face_count()
  if before <= target_faces {
    return MeasuredDecimation { outcome: :reached_target, error: 0.0 }
  }

  constraints = @constraints(pin_boundary, is_seam, is_locked)
  var job = Job(@topology, @face_pool.indexes(), constraints, positions, tolerance)
  outcome = @simplify(edit job, target_faces, position, move_to, blend)
  if @face_count() == before { return MeasuredDecimation { outcome, error: 0.0 } }

  // The gauge has checked that only rounding can put its error above the tolerance.
  error = job.error(@topology)
  MeasuredDecimation { outcome, error: if error <= tolerance { error } else { tolerance } }
}

// The default for is_seam.
pub fn no_seams<E: Owned + Copy, F: Owned + Copy>(_edge: E, _left: F, _right: F) -> Bool { false }

// The default for is_locked.
pub fn no_locks<V: Owned + Copy>(_vertex: V) -> Bool { false }

fn Mesh.constraints(
  self,
  pins_boundary: Bool,
  is_seam: fn(E, F, F) -> Bool,
  is_locked: fn(V) -> Bool,
) -> Constraints {
  Constraints(
    @topology,
    pins_boundary,
    edge => @is_seam_edge(edge, is_seam),
    vertex => is_locked(@vertex_pool.at(vertex)),
  )
}

// An edge's direction is arbitrary, so the answer mustn't depend on which face comes first.
fn Mesh.is_seam_edge(self, edge: Int, is_seam: fn(E, F, F) -> Bool) -> Bool {
  left = @face_pool.at(@topology.face(first_half(edge)))
  right = @face_pool.at(@topology.face(twin(first_half(edge))))
  is_seam(@edge_pool.at(edge), left, right) or is_seam(@edge_pool.at(edge), right, left)
}

// Whether each fixed vertex of the earlier mesh, and each seam vertex that's still here, has the
// same id and data.
spec fn Mesh.keeps_held(self, earlier: Mesh<V, E, F>, constraints: Constraints) -> Bool {
  every vertex: Int {
    if (constraints.is_fixed(vertex) and earlier.vertex_pool.has(vertex))
        or (constraints.is_held(vertex) and @vertex_pool.has(vertex)) {
      @vertex_pool.is_same_at(vertex, earlier.vertex_pool)
    }
  }
}

fn Mesh.simplify(
  edit self,
  edit job: Job,
  target_faces: Int,
  position: fn(V) -> Point,
  move_to: fn(edit V, Point),
  blend: Blend<V, E, F>,
) -> Decimation {
  claim @euler_characteristic() == (old self).euler_characteristic()
  claim (result == :reached_target) == (@face_count() <= target_faces)
  claim job.constraints.has_same_roles(old job.constraints)
    and @keeps_held(old self, old job.constraints)

  // A collapse that was turned down may be fine once its surroundings have changed. Crowded
  // vertices get their turn when nothing else can be done.
  while @face_count() > target_faces {
    before = @face_count()
    @decimate_once(edit job, target_faces, position, move_to, blend)
    if @face_count() < before { continue }
    if not job.puts_off_crowds { return :stopped_short }
    job.puts_off_crowds = false
  }

  :reached_target
}

// Makes one pass over the edges.
fn Mesh.decimate_once(
  edit self,
  edit job: Job,
  target_faces: Int,
  position: fn(V) -> Point,
  move_to: fn(edit V, Point),
  blend: Blend<V, E, F>,
) {
  claim @euler_characteristic() == (old self).euler_characteristic()
  claim job.constraints.has_same_roles(old job.constraints)
    and @keeps_held(old self, old job.constraints)

  var agenda = Agenda(@topology, @edge_pool.indexes(), job)
  while @face_count() > target_faces {
    invariant job.constraints.has_same_roles(old job.constraints)
      and @keeps_held(old self, old job.constraints)

    planned = agenda.next(@topology, job) else return
    match take @judge(job, planned, position, move_to, blend) {
      :allowed(collapse, merged, fit) => {
        stretches = job.record(@topology, collapse, fit)
        spared = job.constraints.edge_to_spare(@topology, collapse.halfedge)
        kept = @merge_ends(collapse.halfedge, merged, blend, spared)
        agenda.catch_up(@topology, job, kept, stretches)
      }
      :turned_down => agenda.turn_down(@topology, planned.halfedge)
      :over_tolerance => job.pass_over(@topology, planned.halfedge)
      :unusable_position => {}
    }
  }
}

type Verdict<V: Owned + Copy> =
  // The collapse as it was really placed, its vertex's data, and its fit if there's a tolerance.
  | allowed(Collapse, V, Fit?)
  // It would spoil the connectivity, a seam, the boundary or a triangle.
  | turned_down
  | over_tolerance
  | unusable_position

// The quicker questions come first.
fn Mesh.judge(
  self,
  job: Job,
  planned: Collapse,
  position: fn(V) -> Point,
  move_to: fn(edit V, Point),
  blend: Blend<V, E, F>,
) -> Verdict<V> {
  proved require job.constraints.may_try(@topology, planned.halfedge)
  claim if result is :allowed(collapse, merged, _) {
    collapse.halfedge == planned.halfedge
      and @topology.can_collapse(planned.halfedge)
      and if job.constraints.is_held(@topology.target(planned.halfedge)) {
        identical(merged, @vertex_pool.at(@topology.target(planned.halfedge)))
      }
  }

  halfedge = planned.halfedge
  if job.constraints.would_pinch_boundary(@topology, halfedge)
      or job.constraints.would_join_lines(@topology, halfedge) {
    return :turned_down
  }

  // The position is read back, since move_to may have rounded it or snapped it to a grid.
  merged = @merged_vertex(job, planned, move_to, blend)
  collapse = job.decimator.placed(planned, position(merged)) else return :unusable_position
  if job.decimator.would_slit(@topology, job.constraints, collapse)
      or job.decimator.would_fold(@topology, collapse)
      or collapse_refusal(@topology, halfedge) is not none {
    return :turned_down
  }

  gauge = job.gauge else return :allowed(collapse, merged, none)
  fit = gauge.fit(@topology, job.constraints, job.decimator.points, halfedge, collapse.point)
    else return :over_tolerance
  :allowed(collapse, merged, fit)
}

fn Mesh.merged_vertex(
  self,
  job: Job,
  collapse: Collapse,
  move_to: fn(edit V, Point),
  blend: Blend<V, E, F>,
) -> V {
  claim if job.constraints.is_held(@topology.target(collapse.halfedge)) {
    identical(result, @vertex_pool.at(@topology.target(collapse.halfedge)))
  }

  target = @topology.target(collapse.halfedge)
  if not job.constraints.may_change(target) { return @vertex_pool.at(target) }
  var merged = @mix_along(collapse.halfedge, job.decimator.fraction(@topology, collapse), blend)
  move_to(edit merged, job.decimator.position(collapse))
  merged
}
