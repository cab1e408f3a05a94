// All that one decimation keeps, apart from the mesh itself.
import ./constraints { Constraints }
import ./decimator { Collapse, Decimator, Stretch }
import ./gauge { Fit, Gauge }
import ./geometry { Point }
import ./topology { Topology }

// There's a gauge only if there's a tolerance.
pub data Job {
  constraints: Constraints,
  decimator: Decimator,
  gauge: Gauge?,
  // Whether the edges of crowded vertices are left for later.
  puts_off_crowds: Bool = true,
}

// The faces have to be triangles, and the positions have to be finite.
pub fn Job.new(
  topology: Topology,
  faces: [Int],
  take constraints: Constraints,
  positions: [Point],
  tolerance: F64?,
) -> Job {
  decimator = Decimator(topology, faces, positions, constraints)
  gauge =
    tolerance.map(limit => Gauge(topology, constraints, decimator.scale, decimator.points, limit))
  Job { constraints, decimator, gauge }
}

// A candidate's best collapse, or none if it has none that's worth trying now.
pub inline fn Job.plan(self, topology: Topology, candidate: Int) -> Collapse? {
  claim if result is some(collapse) { @constraints.may_try(topology, collapse.halfedge) }

  collapse = try @decimator.plan(topology, @constraints, candidate)
  if @gauge is some(gauge) and gauge.has_ruled_out(topology, collapse.halfedge) { return none }
  collapse
}

// Notes that a collapse would have broken the tolerance.
pub fn Job.pass_over(edit self, topology: Topology, halfedge: Int) {
  claim @constraints.has_same_roles((old self).constraints)

  edit gauge = @gauge else panic("there's a tolerance")
  gauge.pass_over(topology, halfedge)
}

// Notes a collapse that's about to be made, and returns the edges that it stretches.
pub fn Job.record(edit self, topology: Topology, collapse: Collapse, fit: Fit?) -> List<Stretch> {
  claim @constraints.has_same_roles((old self).constraints)

  (gone, kept) = (topology.origin(collapse.halfedge), topology.target(collapse.halfedge))
  stretches = @decimator.stretches(topology, @constraints, collapse)
  @constraints.record(gone, kept)
  @decimator.record(kept, collapse, stretches)
  if fit is some(found) {
    edit gauge = @gauge else panic("a fit comes from the gauge")
    gauge.record(topology, collapse.halfedge, found)
  }

  stretches
}

// The greatest of the distances that the tolerance limits.
pub fn Job.error(self, topology: Topology) -> F64 {
  @gauge?.error(topology, @constraints, @decimator.points) else panic("there's a tolerance")
}
