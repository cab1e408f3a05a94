// Which vertices a decimation may move or remove.
import ./topology { Topology, first_half, twin }

// Others may merge into a fixed vertex, but it stays exactly as it is.
type Role = free | fixed

pub type Constraints {
  // By vertex.
  roles: List<Role>,
}

// is_locked is asked about each vertex that the topology has.
pub fn Constraints.new(
  topology: Topology,
  pins_boundary: Bool,
  is_locked: fn(Int) -> Bool,
) -> Constraints {
  var is_on_boundary = List.filled(topology.vertex_starts.size, false)
  for halfedge in 0..topology.links.size {
    if topology.is_linked(halfedge) and topology.is_on_hole(halfedge) {
      is_on_boundary[topology.origin(halfedge)] = true
    }
  }

  roles = List.filled_by(is_on_boundary.size, vertex => {
    is_pinned = pins_boundary and is_on_boundary[vertex]
    if (topology.has_vertex(vertex) and is_locked(vertex)) or is_pinned {
      Role.fixed
    } else {
      Role.free
    }
  })

  Constraints { roles }
}

// Whether a vertex may get a new position and new data when another merges into it.
pub fn Constraints.may_change(self, vertex: Int) -> Bool { @roles[vertex] == :free }

// The half of an edge whose origin may merge into its target, if either's may.
pub fn Constraints.direction(self, topology: Topology, edge: Int) -> Int? {
  first = first_half(edge)
  if @may_merge(topology, first) { return first }
  if @may_merge(topology, twin(first)) { twin(first) } else { none }
}

fn Constraints.may_merge(self, topology: Topology, halfedge: Int) -> Bool {
  @roles[topology.origin(halfedge)] == :free
}
