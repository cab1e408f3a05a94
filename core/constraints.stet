// Which collapses a decimation's seams, locks and pinned boundary allow.
import ./topology { Topology, edge_of, first_half, twin }

// Only a free vertex ever gets a new position or new data. One that's on a seam may merge into a
// neighbor along it. Junctions, and locked and pinned vertices, are fixed, and merge into nothing.
type Role = free | on_seam | fixed

data Standing {
  role: Role = :free,
  is_on_boundary: Bool = false,
  has_seam: Bool = false,
  is_junction: Bool = false,
}

pub type Constraints {
  // By vertex.
  standings: List<Standing>,
  // By edge. A seam edge outlasts any edge that it merges with, so this never has to change.
  seam_flags: List<Bool>,
}

// is_seam is asked about each edge that's between two faces, and is_locked about each vertex.
pub fn Constraints.new(
  topology: Topology,
  pins_boundary: Bool,
  is_seam: fn(Int) -> Bool,
  is_locked: fn(Int) -> Bool,
) -> Constraints {
  var seam_flags = List.filled(topology.links.size / 2, false)
  var seam_counts = List.filled(topology.vertex_starts.size, 0)
  var boundary_flags = List.filled(topology.vertex_starts.size, false)
  for edge in 0..seam_flags.size {
    if topology.is_vacant(edge) { continue }
    ends = [topology.origin(first_half(edge)), topology.target(first_half(edge))]
    if topology.is_on_boundary(first_half(edge)) {
      for end in ends { boundary_flags[end] = true }
    } else if is_seam(edge) {
      seam_flags[edge] = true
      for end in ends { seam_counts[end] += 1 }
    }
  }

  standings = List.filled_by(topology.vertex_starts.size, vertex => {
    if not topology.has_vertex(vertex) { return Standing {} }
    (seam_edges, is_on_boundary) = (seam_counts[vertex], boundary_flags[vertex])
    has_seam = seam_edges > 0
    is_junction = has_seam and (seam_edges != 2 or is_on_boundary)
    is_fixed = is_locked(vertex) or is_junction or (pins_boundary and is_on_boundary)
    role: Role = if is_fixed { :fixed } else if has_seam { :on_seam } else { :free }
    Standing { role, is_on_boundary, has_seam, is_junction }
  })

  Constraints { standings, seam_flags }
}

pub fn Constraints.has_seams(self) -> Bool { @seam_flags.has(true) }
pub fn Constraints.is_on_seam(self, halfedge: Int) -> Bool { @seam_flags[edge_of(halfedge)] }

pub fn Constraints.is_boundary_vertex(self, vertex: Int) -> Bool {
  @standings[vertex].is_on_boundary
}

// Seams and boundary loops are both called lines.
pub fn Constraints.is_on_line(self, topology: Topology, halfedge: Int) -> Bool {
  @is_on_seam(halfedge) or topology.is_on_boundary(halfedge)
}

// The edges of each seam and each boundary loop.
pub fn Constraints.lines(self, topology: Topology) -> List<List<Int>> {
  var lines = List<List<Int>>(), is_seen = List.filled(@seam_flags.size, false)
  for edge in 0..@seam_flags.size {
    first = first_half(edge)
    if is_seen[edge] or topology.is_vacant(edge) or not @is_on_line(topology, first) { continue }
    var edges: List<Int> = [edge]
    is_seen[edge] = true
    for start in [first, twin(first)] {
      var side = start
      while @next_on_line(topology, side) is some(next) and not is_seen[edge_of(next)] {
        is_seen[edge_of(next)] = true
        edges.push(edge_of(next))
        side = next
      }
    }

    lines.push(edges)
  }

  lines
}

// The half-edge that carries a line on from this one's target, or none if a seam ends there.
fn Constraints.next_on_line(self, topology: Topology, halfedge: Int) -> Int? {
  (vertex, is_seam) = (topology.target(halfedge), @is_on_seam(halfedge))
  if is_seam and @standings[vertex].is_junction { return none }
  topology.find_in_fan(
    vertex,
    side => side != twin(halfedge) and @is_on_line(topology, side) and @is_on_seam(side) == is_seam,
  )
}

// Whether a vertex may get a new position and new data when another merges into it.
pub fn Constraints.may_change(self, vertex: Int) -> Bool { @standings[vertex].role == :free }

pub spec fn Constraints.is_fixed(self, vertex: Int) -> Bool {
  0 <= vertex < @standings.size and @standings[vertex].role == :fixed
}

// Whether a vertex is either fixed or on a seam.
pub spec fn Constraints.is_held(self, vertex: Int) -> Bool {
  0 <= vertex < @standings.size and @standings[vertex].role != :free
}

// Whether a half-edge is in the mesh, and its origin isn't fixed.
pub spec fn Constraints.may_try(self, topology: Topology, halfedge: Int) -> Bool {
  topology.is_linked(first_half(edge_of(halfedge)))
    and halfedge >= 0
    and not @is_fixed(topology.origin(halfedge))
}

pub spec fn Constraints.has_same_roles(self, earlier: Constraints) -> Bool {
  every vertex: Int {
    @is_fixed(vertex) == earlier.is_fixed(vertex) and @is_held(vertex) == earlier.is_held(vertex)
  }
}

// A candidate is a number for one way to collapse an edge, and is usually the edge's own. If either
// end of a seam edge may merge into the other, the two ways have different costs, so the edge has a
// second candidate, which is numbered after all of the first ones.
pub fn Constraints.candidate_limit(self) -> Size { 2 * @seam_flags.size }

pub inline fn Constraints.each_candidate(self, edge: Int, visit: fn(Int)) {
  visit(edge)
  if @seam_flags[edge] { visit(@seam_flags.size + edge) }
}

// The half-edge whose origin a candidate would merge into its target, or none if the edge has been
// removed or can't be collapsed that way.
pub inline fn Constraints.direction(self, topology: Topology, candidate: Int) -> Int? {
  is_second = candidate >= @seam_flags.size
  first = first_half(if is_second { candidate - @seam_flags.size } else { candidate })
  if not topology.is_linked(first) { return none }
  if @may_merge(topology, first) {
    if not is_second { return first }
  } else if is_second {
    return none
  }

  if @may_merge(topology, twin(first)) { twin(first) } else { none }
}

inline fn Constraints.may_merge(self, topology: Topology, halfedge: Int) -> Bool {
  (origin, target) = (@standings[topology.origin(halfedge)], @standings[topology.target(halfedge)])
  match origin.role {
    // That would bring the boundary to a seam.
    :free => not (origin.is_on_boundary and target.has_seam and not target.is_on_boundary)
    :on_seam => @is_on_seam(halfedge)
    :fixed => false
  }
}

// Whether an inner edge has both ends on the boundary. The link condition catches that too, but it
// takes a whole turn around each end, and a tolerance can leave a boundary vertex with very many
// edges to try.
pub fn Constraints.would_pinch_boundary(self, topology: Topology, halfedge: Int) -> Bool {
  @is_boundary_vertex(topology.origin(halfedge))
    and @is_boundary_vertex(topology.target(halfedge))
    and not topology.is_on_boundary(halfedge)
}

// Whether a collapse would make a seam edge one with another, or with a boundary edge. That's the
// only way left for a ring to close up, or for a region to vanish.
pub fn Constraints.would_join_lines(self, topology: Topology, halfedge: Int) -> Bool {
  @standings[topology.target(halfedge)].has_seam and [halfedge, twin(halfedge)].any(side => {
    others = [topology.next(side), topology.previous(side)]
    not topology.is_on_hole(side)
      and others.any(other => @is_on_seam(other))
      and others.all(other => @is_on_line(topology, other))
  })
}

// The seam edge that a collapse would remove, along with a triangle, unless it's spared. An origin
// has at most one besides the collapsed edge.
pub fn Constraints.edge_to_spare(self, topology: Topology, halfedge: Int) -> Size? {
  at_origin = [topology.previous(halfedge), topology.next(twin(halfedge))]
  edge_of(try at_origin.first_where(side => @is_on_seam(side)))
}

// The origin's other seam half-edge, which a collapse along a seam stretches to reach its target.
pub fn Constraints.seam_behind(self, topology: Topology, halfedge: Int) -> Int? {
  if not @is_on_seam(halfedge) { return none }
  topology.find_in_fan(topology.origin(halfedge), side => side != halfedge and @is_on_seam(side))
}

// Notes that one vertex has merged into another.
pub fn Constraints.record(edit self, gone: Int, kept: Int) {
  claim @has_same_roles(old self)

  if @standings[gone].is_on_boundary { @standings[kept].is_on_boundary = true }
}
