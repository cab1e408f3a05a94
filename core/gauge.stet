// Keeps a decimation within a tolerance, and measures its error.
//
// Each original vertex rides on a face that's within the tolerance of it. One that was on a seam or
// a boundary loop also rides on such an edge of that line. A collapse fits only if the riders of
// all that it changes find new seats around the merged vertex. That vertex has to be near the
// original surface too, and if it's on a boundary loop, near that loop as it was.
import ./constraints { Constraints }
import ./geometry { Point }
import ./riders { Riders, Seat }
import ./scale { Scale, slack_for }
import ./topology { Topology, edge_of, first_half, twin }
import ./triangle { Triangle }
import ./triangle_tree { Piece, TriangleTree }

// Trying a collapse takes time in proportion to its ends' edges, so passing over each edge of the
// tip of a fine cone would be quadratic. A vertex is left alone once this many of its collapses
// have been passed over, until a face around it changes.
const most_passed_over = 64

// With more faces than this around a collapse, a quick test comes before building a tree of them.
const many_faces = 64

// How many collapses had been made when a face around a vertex last changed, and how many of its
// own have been passed over since.
data Record { changed_at: Int = 0, passed_over: Int = 0 }

// Points are by vertex, and are measured in units. The gauge keeps the original ones, and its
// methods are given the decimator's, which are where the vertices are now.
pub type Gauge {
  scale: Scale,
  // The tolerance, in units.
  limit: F64,
  original_vertices: List<Int>,
  original_points: List<Point>,
  original_surface: TriangleTree,
  original_loops: List<TriangleTree>,
  // By vertex, the position in original_loops of the boundary loop that it's on now.
  loop_numbers: List<Size?>,
  on_faces: Riders,
  on_lines: Riders,
  collapse_count: Int = 0,
  // By vertex.
  records: List<Record>,
  // By half-edge, how many collapses had been made when it was last passed over, or else -1.
  passed_over_at: List<Int>,
}

// The faces have to be triangles.
pub fn Gauge.new(
  topology: Topology,
  constraints: Constraints,
  scale: Scale,
  points: [Point],
  tolerance: F64,
) -> Gauge {
  vertices =
    List.filled_by(points.size, vertex => Int(vertex)).filter(vertex => topology.has_vertex(vertex))
  var on_faces = Riders(topology.face_starts.size, points.size)
  var on_lines = Riders(topology.links.size / 2, points.size)
  for vertex in vertices {
    corner = topology.find_in_fan(vertex, side => not topology.is_on_hole(side))
      else panic("every vertex has a face")
    on_faces.add(Seat { vertex, host: topology.face(corner) })

    // Only a junction is on more than one line, and it never leaves any of them.
    if topology.find_in_fan(vertex, side => constraints.is_on_line(topology, side)) is some(side) {
      on_lines.add(Seat { vertex, host: edge_of(side) })
    }
  }

  var original_loops = List<TriangleTree>()
  var loop_numbers = List<Size?>.filled(points.size, none)
  for edges in constraints.lines(topology) {
    if constraints.is_on_seam(first_half(edges[0])) { continue }
    for edge in edges {
      for end in ends_of(topology, edge) { loop_numbers[end] = original_loops.size }
    }

    original_loops.push(line_of(topology, points, edges, scale.grain()))
  }

  Gauge {
    scale,
    limit: scale.in_units(tolerance),
    original_vertices: vertices,
    original_points: points,
    original_surface: surface_of(topology, points, scale.grain()),
    original_loops,
    loop_numbers,
    on_faces,
    on_lines,
    records: List.filled(points.size, Record {}),
    passed_over_at: List.filled(topology.links.size, -1),
  }
}

fn surface_of(topology: Topology, points: [Point], grain: F64) -> TriangleTree {
  var pieces = List<Piece>()
  for face, start in topology.face_starts {
    if topology.has_face(face) {
      pieces.push(face_piece(topology, points, start, points[topology.origin(start)]))
    }
  }

  TriangleTree(pieces, grain)
}

fn line_of(topology: Topology, points: [Point], edges: [Int], grain: F64) -> TriangleTree {
  pieces = edges.map(edge => {
    ends = ends_of(topology, edge)
    edge_piece(edge, points[ends[0]], points[ends[1]])
  })

  TriangleTree(pieces, grain)
}

fn ends_of(topology: Topology, edge: Int) -> [Int; 2] {
  [topology.origin(first_half(edge)), topology.target(first_half(edge))]
}

// A half-edge's triangle, with the half-edge's origin at the given point.
fn face_piece(topology: Topology, points: [Point], side: Int, origin: Point) -> Piece {
  (second, third) = (topology.target(side), topology.origin(topology.previous(side)))
  Piece { number: topology.face(side), corners: [origin, points[second], points[third]] }
}

fn edge_piece(edge: Int, start: Point, end: Point) -> Piece {
  Piece { number: edge, corners: [start, end, end] }
}

// The hosts that a collapse would move or remove, and the pieces that their riders could go to.
data Change { hosts: List<Int> = [], pieces: List<Piece> = [] }

// The same hosts, and the seats that were found for their riders.
data Reseating { hosts: List<Int>, seats: List<Seat> }

// What was found for a collapse that's within the tolerance.
pub type Fit { on_faces: Reseating, on_lines: Reseating }

// Whether a collapse isn't worth trying until something near it has changed.
pub fn Gauge.has_ruled_out(self, topology: Topology, halfedge: Int) -> Bool {
  ends = [@records[topology.origin(halfedge)], @records[topology.target(halfedge)]]
  ends.all(end => end.changed_at <= @passed_over_at[halfedge])
    or ends.any(end => end.passed_over >= most_passed_over)
}

// Tests a collapse that would leave its vertex at a point. This is none if it breaks the tolerance.
pub fn Gauge.fit(
  self,
  topology: Topology,
  constraints: Constraints,
  points: [Point],
  halfedge: Int,
  point: Point,
) -> Fit? {
  (origin, target) = (topology.origin(halfedge), topology.target(halfedge))
  (faces, lines) = changes(topology, constraints, points, halfedge, point)
  on_lines = try @reseating(@on_lines, lines)

  // The vertex that goes is the likeliest to be too far, unless the other is coming to its place.
  leaving = if point == points[origin] { target } else { origin }
  if faces.pieces.size > many_faces and @is_far_from_all(leaving, faces.pieces) { return none }
  on_faces = try @reseating(@on_faces, faces)

  if point != points[target] and @is_off_surface(target, point) { return none }
  on_loop = @end_on_loop(origin, target)
  if point != points[on_loop] and @stray(on_loop, point, @limit) > @limit { return none }
  Fit { on_faces, on_lines }
}

// Notes that a collapse didn't fit.
pub fn Gauge.pass_over(edit self, topology: Topology, halfedge: Int) {
  @passed_over_at[halfedge] = @collapse_count
  for end in [topology.origin(halfedge), topology.target(halfedge)] {
    @records[end].passed_over += 1
  }
}

// Notes a collapse that's about to be made.
pub fn Gauge.record(edit self, topology: Topology, halfedge: Int, fit: Fit) {
  (origin, target) = (topology.origin(halfedge), topology.target(halfedge))
  @on_lines.reseat(fit.on_lines.hosts, fit.on_lines.seats)
  @on_faces.reseat(fit.on_faces.hosts, fit.on_faces.seats)
  @loop_numbers[target] = @loop_numbers[@end_on_loop(origin, target)]

  @collapse_count += 1
  for start in [halfedge, twin(halfedge)] {
    topology.each_in_fan(start, side => {
      @records[topology.target(side)] = Record { changed_at: @collapse_count }
    })
  }
}

// Whether a vertex began too far from each of some pieces to ride on it.
fn Gauge.is_far_from_all(self, vertex: Int, pieces: [Piece]) -> Bool {
  point = @original_points[vertex]
  pieces.all(piece => Triangle(piece.corners).distance(point, @scale.grain()) > @limit)
}

// Whether a vertex's new point is too far from the original surface. Under a loose limit, the place
// where the vertex began is usually near enough, which saves a search.
fn Gauge.is_off_surface(self, vertex: Int, point: Point) -> Bool {
  geometry.length_of(point - @original_points[vertex]) > @limit
    and @original_surface.near(point, @limit).distance > @limit
}

// The end of a collapse whose boundary loop the merged vertex will be on, if it's on any.
fn Gauge.end_on_loop(self, origin: Int, target: Int) -> Int {
  if @loop_numbers[target] is none { origin } else { target }
}

// How far a point is from the original of a vertex's boundary loop, or 0 if the vertex isn't on
// one. The search may stop at any distance that's near enough.
fn Gauge.stray(self, vertex: Int, point: Point, enough: F64) -> F64 {
  number = @loop_numbers[vertex] else return 0.0
  @original_loops[number].near(point, enough).distance
}

// What a collapse does to faces, and to a line. The edges are all on one line, since an end that
// moves isn't a junction, and no collapse joins two lines.
fn changes(
  topology: Topology,
  constraints: Constraints,
  points: [Point],
  halfedge: Int,
  point: Point,
) -> (Change, Change) {
  var faces = Change {}, lines = Change {}
  lost_faces = [topology.face(halfedge), topology.face(twin(halfedge))]
  spared = constraints.edge_to_spare(topology, halfedge)
  for start in [halfedge, twin(halfedge)] {
    moves = start == halfedge or point != points[topology.target(halfedge)]
    topology.each_in_fan(start, side => {
      if not topology.is_on_hole(side) {
        // A lost face is around both ends, and has to be listed just once.
        is_lost = lost_faces.has(topology.face(side))
        if start == halfedge or (moves and not is_lost) { faces.hosts.push(topology.face(side)) }
        if not is_lost { faces.pieces.push(face_piece(topology, points, side, point)) }
      }

      if not moves or not constraints.is_on_line(topology, side) or side == twin(halfedge) {
        return
      }

      lines.hosts.push(edge_of(side))
      if side == halfedge { return }
      heir = edge_after(topology, halfedge, spared, edge_of(side))
      lines.pieces.push(edge_piece(heir, point, points[topology.target(side)]))
    })
  }

  (faces, lines)
}

// The edge that another will have merged into after a collapse, or else that one itself.
fn edge_after(topology: Topology, halfedge: Int, spared: Size?, edge: Int) -> Int {
  for merge in [topology.left_merge(halfedge, spared), topology.right_merge(halfedge, spared)] {
    if edge == edge_of(merge.gone) and not topology.is_on_hole(merge.gone) {
      return edge_of(merge.kept)
    }
  }

  edge
}

// A seat on one of the pieces for each rider on the hosts, or none if any rider is too far away.
//
// No seat is further off than some rider's has to be, however loose the limit is. Otherwise they'd
// all crowd onto the first piece, and each collapse near it would move them on and add some more.
fn Gauge.reseating(self, riders: Riders, take change: Change) -> Reseating? {
  Change { hosts, pieces } = take change
  tree = TriangleTree(pieces, @scale.grain())
  var seats = List<Seat>(), worst = 0.0, hint = 0
  all_fit = riders.all_on(hosts, vertex => {
    // Riders that are in one place would crowd together too, and one can stand for them all.
    point = @original_points[vertex]
    if seats.last() is some(seat) and @original_points[seat.vertex] == point { return true }

    found = tree.near(point, worst, hint)
    (worst, hint) = (max(worst, found.distance), found.place)
    seats.push(Seat { vertex, host: found.number })
    worst <= @limit
  })

  if all_fit { Reseating { hosts, seats } } else { none }
}

// The greatest of the distances that the tolerance limits, as the caller measures them, rounded up.
// A seat needn't be the nearest, so this measures each distance afresh.
pub fn Gauge.error(self, topology: Topology, constraints: Constraints, points: [Point]) -> F64 {
  changed = @original_vertices.filter(
    vertex => not topology.has_vertex(vertex) or points[vertex] != @original_points[vertex]
  )
  moved = changed.filter(vertex => topology.has_vertex(vertex))
  var worst = farthest(changed, @original_points, surface_of(topology, points, @scale.grain()), 0.0)
  worst = farthest(moved, points, @original_surface, worst)
  for edges in constraints.lines(topology) {
    line = line_of(topology, points, edges, @scale.grain())
    worst = farthest(@on_lines.list(edges), @original_points, line, worst)
  }

  for vertex in @original_vertices {
    if topology.has_vertex(vertex) { worst = max(worst, @stray(vertex, points[vertex], worst)) }
  }

  slack = slack_for(@original_points, @limit)
  if not worst <= @limit + slack { panic("each collapse was within the tolerance") }
  @scale.distance_rounded_up(worst)
}

// The greatest distance from some vertices to a tree, or at_least if that's more.
fn farthest(vertices: [Int], points: [Point], tree: TriangleTree, at_least: F64) -> F64 {
  var worst = at_least, hint = 0
  for vertex in vertices {
    found = tree.near(points[vertex], worst, hint)
    (worst, hint) = (max(worst, found.distance), found.place)
  }

  worst
}
