// Turns a polygon list into half-edges, in linear time, or finds why it isn't a manifold.
import ./audit { is_full, is_manifold }
import ./topology { Link, Topology, first_half, no_face, twin, unlinked }

// Why a polygon list isn't a consistently oriented manifold. The numbers are positions in the lists
// of polygons and of vertices.
pub type BuildError =
  | too_few_corners(polygon: Int)
  | unknown_vertex(polygon: Int, vertex: Int)
  | repeated_corner(polygon: Int, vertex: Int)
  | unused_vertex(vertex: Int)
  | crowded_edge(low: Int, high: Int)
  | opposite_windings(first: Int, second: Int)
  | pinched_vertex(vertex: Int)
  | back_to_back(first: Int, second: Int)

pub BuildError is Shown {
  fn text(self) -> Text {
    match self {
      :too_few_corners(polygon) => "polygon {polygon} has fewer than three corners"
      :unknown_vertex(polygon, vertex) => "polygon {polygon} uses vertex {vertex}, which is missing"
      :repeated_corner(polygon, vertex) => "polygon {polygon} uses vertex {vertex} more than once"
      :unused_vertex(vertex) => "no polygon uses vertex {vertex}"
      :crowded_edge(low, high) => "more than two polygons share the edge from {low} to {high}"
      :opposite_windings(first, second) => "polygons {first} and {second} wind in opposite ways"
      :pinched_vertex(vertex) => "separate fans of polygons meet at vertex {vertex}"
      :back_to_back(first, second) => "triangles {first} and {second} have the same corners"
    }
  }
}

// One side of one polygon.
data Side { origin: Int, target: Int, face: Int }

fn Side.low(self) -> Int { min(@origin, @target) }
fn Side.high(self) -> Int { max(@origin, @target) }

// Vertices and faces keep their positions as their indexes. An edge's first half leaves the lower
// of its two vertices, and a face starts at its polygon's first corner.
pub fn wire(vertex_count: Size, polygons: [List<Int>]) -> Topology fails BuildError {
  claim if succeeds {
    result.is_manifold() and is_full(result) and result.links.size % 2 == 0
  }

  claim if succeeds {
    result.vertex_starts.size == vertex_count and result.face_starts.size == polygons.size
  }

  sides = sides_of(vertex_count, polygons)
  var topology = Topology { vertex_starts: List.filled(vertex_count, unlinked) }
  halfedges = pair_sides(edit topology, sides)
  chain_faces(edit topology, polygons, halfedges)
  chain_holes(edit topology)

  // The edits' proofs start from this, so it's checked and not taken on trust.
  if is_manifold(topology) { return topology }

  check_fans(topology)
  for face, start in topology.face_starts {
    other = topology.face(twin(start))
    if other != no_face and topology.is_back_to_back(start) { fail :back_to_back(face, other) }
  }

  panic("the polygons were wired up wrongly")
}

fn sides_of(vertex_count: Size, polygons: [List<Int>]) -> List<Side> fails BuildError {
  var sides = List<Side>(), last_user = List.filled(vertex_count, no_face)
  for face, corners in polygons {
    if corners.size < 3 { fail :too_few_corners(face) }
    for at, origin in corners {
      if not 0 <= origin < vertex_count { fail :unknown_vertex(face, origin) }
      if last_user[origin] == face { fail :repeated_corner(face, origin) }
      last_user[origin] = face
      sides.push(Side { origin, target: corners[(at + 1) % corners.size], face })
    }
  }

  if last_user.find(no_face) is some(vertex) { fail :unused_vertex(vertex) }
  sides
}

// Makes an edge for each pair of vertices that a side joins, and returns each side's half-edge.
fn pair_sides(edit topology: Topology, sides: [Side]) -> List<Int> fails BuildError {
  // The sides are taken in order of their lower vertex. So if a side's edge has been made already,
  // it's the latest one to its higher vertex, and no hash table is needed to find it.
  var order = List.filled_by(sides.size, at => Int(at))
  order.sort_by_int(at => sides[at].low())
  var latest_to = List.filled(topology.vertex_starts.size, unlinked)
  var halfedges = List.filled(sides.size, unlinked)
  for at in order {
    side = sides[at]
    (low, high) = (side.low(), side.high())
    if latest_to[high] == unlinked or topology.origin(latest_to[high]) != low {
      latest_to[high] = topology.links.size
      topology.links.extend([Link { origin: low }, Link { origin: high }])
    }

    halfedge = if side.origin == low { latest_to[high] } else { twin(latest_to[high]) }
    if not topology.is_on_hole(halfedge) {
      sharing = sides.count(other => other.low() == low and other.high() == high)
      if sharing > 2 { fail :crowded_edge(low, high) }
      fail :opposite_windings(topology.face(halfedge), side.face)
    }

    topology.links[halfedge].face = side.face
    topology.vertex_starts[side.origin] = halfedge
    halfedges[at] = halfedge
  }

  halfedges
}

fn chain_faces(edit topology: Topology, polygons: [List<Int>], halfedges: [Int]) {
  var first = 0
  for corners in polygons {
    around = halfedges[first..first + corners.size]
    for at, halfedge in around { topology.chain(halfedge, around[(at + 1) % around.size]) }
    topology.face_starts.push(around[0])
    first += corners.size
  }
}

// Links the half-edges that no polygon took. As many of those enter each vertex as leave it.
fn chain_holes(edit topology: Topology) fails BuildError {
  var leaving = List.filled(topology.vertex_starts.size, unlinked)
  for halfedge, link in topology.links {
    if link.face != no_face { continue }
    if leaving[link.origin] != unlinked { fail :pinched_vertex(link.origin) }
    leaving[link.origin] = halfedge
  }

  for halfedge in leaving {
    if halfedge != unlinked { topology.chain(halfedge, leaving[topology.target(halfedge)]) }
  }
}

// Checks that turning around each vertex reaches every half-edge that leaves it.
fn check_fans(topology: Topology) fails BuildError {
  var leaving = List.filled(topology.vertex_starts.size, 0)
  for link in topology.links { leaving[link.origin] += 1 }
  for vertex, count in leaving {
    if topology.valence(vertex) != count { fail :pinched_vertex(vertex) }
  }
}
