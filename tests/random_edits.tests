// Runs random edits on both a mesh and the model. The mesh has to allow an edit exactly when the
// model's result is a manifold of the same shape, apart from a hole that it closes, and then it has
// to give that same result. Only removing a face may leave any shape. Where geometry decides the
// result, the model judges what the mesh chose.
import halfedge { Blend, EdgeId, FaceId, HalfedgeId, Mesh, Point, VertexId, from_polygons_with }
import random { Rng }
import vectors { vec3 }
import ./checks { expect_sound }
import ./model { Shape }
import ./model_edits
import ./samples { Sample }

// Each element's data is a number of its own, which is also the model's name for a vertex. Blending
// gives this value, which is replaced after each edit.
const blended = -1

type Numbered = Mesh<Int, Int, Int>

fn mixed(_a: Int, _b: Int, _fraction: F64) -> Int { blended }
fn inside(_face: Int) -> Int { blended }
fn piece(_whole: Int, _share: F64) -> Int { blended }

fn blend() -> Blend<Int, Int, Int> {
  Blend { mix_vertices: mixed, new_edge: inside, edge_piece: piece, face_piece: piece }
}

// The vertices are scattered, so the surface passes through itself all over.
fn position(number: Int) -> Point {
  if number <= blended {
    digits = blended - number
    return vec3(F64(digits % 1000), F64(digits / 1000 % 1000), F64(digits / 1_000_000)) / 1000.0
  }

  var rng = random.new(u64(number))
  vec3(rng.float(), rng.float(), rng.float())
}

// Until it's renumbered, a vertex that has been moved holds three digits of each coordinate.
fn move_to(edit number: Int, at: Point) {
  digits = [at.x, at.y, at.z].map(x => (x * 1000.0).to_int_clamped(0, 999))
  number = blended - (digits[0] + 1000 * digits[1] + 1_000_000 * digits[2])
}

type Edit =
  | split_edge
  | split_face
  | split_face_at_center
  | collapse_edge
  | remove_face
  | cap_hole
  | fill_hole
  | triangulate_face
  | triangulate
  | subdivide_loop
  | subdivide_catmull_clark
  | decimate

// Whether the mesh allowed an edit, and what the model makes of it. added is the number of vertices
// that it should add, unless geometry or the naive result decides that.
data Attempt { is_allowed: Bool, naive: List<List<Int>>?, added: Int?, closes_hole: Bool = false }

type Run { mesh: Numbered, rng: Rng, last_number: Int = 0 }

fn Run.new(sample: Sample, seed: u64) -> Run {
  polygons = sample.polygons()
  vertices = List.filled(samples.vertex_count(polygons), blended)
  mesh = from_polygons_with(vertices, polygons, (_, _) => blended, _ => blended)
  var run = Run { mesh, rng: random.new(seed) }
  run.renumber()
  run
}

fn next_number(edit last: Int) -> Int {
  last += 1
  last
}

fn Run.number_vertices(edit self) {
  for vertex in @mesh.vertices() {
    if @mesh.vertex(vertex) <= blended { @mesh.vertex(vertex) = next_number(edit @last_number) }
  }
}

fn Run.renumber(edit self) {
  @number_vertices()
  for edge in @mesh.edges() {
    if @mesh.edge(edge) == blended { @mesh.edge(edge) = next_number(edit @last_number) }
  }

  for face in @mesh.faces() {
    if @mesh.face(face) == blended { @mesh.face(face) = next_number(edit @last_number) }
  }
}

fn corners_of(mesh: Numbered, faces: [FaceId]) -> List<List<Int>> {
  faces.map(face => mesh.corners(face).map(corner => mesh.vertex(corner)))
}

fn polygons_of(mesh: Numbered) -> List<List<Int>> { corners_of(mesh, mesh.faces()) }

fn ends(mesh: Numbered, halfedge: HalfedgeId) -> (Int, Int) {
  (mesh.vertex(mesh.origin(halfedge)), mesh.vertex(mesh.target(halfedge)))
}

// Each edge's and face's data, by the vertices that it has.
fn data_by_place(mesh: Numbered) -> Map<List<Int>, Int> {
  var places = Map<List<Int>, Int>()
  for edge in mesh.edges() {
    (a, b) = ends(mesh, edge.halfedge())
    places[[min(a, b), max(a, b)].list()] = mesh.edge(edge)
  }

  faces = mesh.faces()
  for at, corners in polygons_of(mesh) { places[model.from_lowest(corners)] = mesh.face(faces[at]) }
  places
}

fn pick<T: Owned + Copy>(edit rng: Rng, items: [T]) -> T { items[rng.below(items.size)] }

// Tries an edit on random elements.
fn Run.attempt(edit self, kind: Edit) -> Attempt {
  edge = pick(edit @rng, @mesh.edges())
  halfedge = pick(edit @rng, [edge.halfedge(), edge.halfedge().twin()])
  at = @rng.below(@mesh.face_count())
  match kind {
    :split_edge => @split_edge(halfedge)
    :split_face => @split_face(at, @mesh.origin(halfedge))
    :split_face_at_center => @split_face_at_center(at)
    :collapse_edge => @collapse_edge(halfedge)
    :remove_face => @remove_face(at)
    :cap_hole => @cap_hole(@likely_rim(halfedge))
    :fill_hole => @fill_hole(@likely_rim(halfedge))
    :triangulate_face => @triangulate_face(at)
    :triangulate => @triangulate()
    :subdivide_loop | :subdivide_catmull_clark => @subdivide(kind == :subdivide_loop)
    :decimate => @decimate()
  }
}

fn Run.split_edge(edit self, halfedge: HalfedgeId) -> Attempt {
  (a, b) = ends(@mesh, halfedge)
  number = next_number(edit @last_number)
  naive = model_edits.split_edge(polygons_of(@mesh), a, b, number)
  vertex = @mesh.split_edge(halfedge, 0.5, blend())
  @mesh.vertex(vertex) = number
  Attempt { is_allowed: true, naive, added: 1 }
}

fn Run.split_face(edit self, at: Int, stray: VertexId) -> Attempt {
  face = @mesh.faces()[at]
  corners = @mesh.corners(face) + [stray]
  (origin, target) = (pick(edit @rng, corners), pick(edit @rng, corners))
  naive = model_edits.split_face(polygons_of(@mesh), at, @mesh.vertex(origin), @mesh.vertex(target))
  _ = @mesh.split_face(face, origin, target, blend()) catch _ { return refused(naive, 0) }
  Attempt { is_allowed: true, naive, added: 0 }
}

fn refused(take naive: List<List<Int>>?, added: Int, closes_hole: Bool = false) -> Attempt {
  Attempt { is_allowed: false, naive, added, closes_hole }
}

fn Run.split_face_at_center(edit self, at: Int) -> Attempt {
  number = next_number(edit @last_number)
  naive = model_edits.split_face_at_center(polygons_of(@mesh), at, number)
  vertex = @mesh.split_face_at_center(@mesh.faces()[at], blend())
  @mesh.vertex(vertex) = number
  Attempt { is_allowed: true, naive, added: 1 }
}

fn Run.collapse_edge(edit self, halfedge: HalfedgeId) -> Attempt {
  (a, b) = ends(@mesh, halfedge)
  naive = model_edits.collapse_edge(polygons_of(@mesh), a, b)
  vertex = @mesh.collapse_edge(halfedge, 0.5, blend()) catch _ { return refused(naive, -1) }
  @mesh.vertex(vertex) = b
  Attempt { is_allowed: true, naive, added: -1 }
}

// What's left has to have the ids and data that it had. Comparing polygons shows what that is.
fn Run.remove_face(edit self, at: Int) -> Attempt {
  before = copy @mesh
  face = before.faces()[at]
  naive = model_edits.without(polygons_of(before), at)
  removed = @mesh.remove_face(face) catch reason {
    expect reason == :would_pinch_boundary
    return Attempt { is_allowed: false, naive, added: none }
  }

  expect removed == before.face(face)
  expect @mesh.vertices().all(vertex => @mesh.vertex(vertex) == before.vertex(vertex))
  expect @mesh.edges().all(edge => @mesh.edge(edge) == before.edge(edge))
  expect @mesh.faces().all(other => @mesh.face(other) == before.face(other))
  for side in before.sides(face).filter(side => @mesh.has_edge(side.edge())) {
    expect @mesh.face_of(side) is none and ends(@mesh, side) == ends(before, side)
  }

  Attempt { is_allowed: true, naive, added: none }
}

// Few half-edges are on a hole, so one that's picked from them all would mostly be refused.
fn Run.likely_rim(edit self, stray: HalfedgeId) -> HalfedgeId {
  pick(edit @rng, @mesh.boundary_loops().flat_map(rim => rim) + [stray])
}

// The polygons, with a last one that covers the hole on a half-edge.
fn capped(mesh: Numbered, rim: HalfedgeId) -> List<List<Int>>? {
  (a, b) = ends(mesh, rim)
  polygons_of(mesh) + [try model_edits.hole_along(polygons_of(mesh), a, b)]
}

fn Run.cap_hole(edit self, rim: HalfedgeId) -> Attempt {
  naive = capped(@mesh, rim)
  lid = @mesh.cap_hole(rim, blended) catch _ { return refused(naive, 0, closes_hole: true) }
  expect @mesh.face_of(rim) == lid
  Attempt { is_allowed: true, naive, added: 0, closes_hole: true }
}

fn Run.fill_hole(edit self, rim: HalfedgeId) -> Attempt {
  with_lid = capped(@mesh, rim)
  patch = @mesh.fill_hole(rim, blended, position, blend()) catch _ {
    return refused(with_lid, 0, closes_hole: true)
  }

  naive = with_lid.map(polygons => @with_triangles(polygons, polygons.size - 1, patch))
  Attempt { is_allowed: true, naive, added: none, closes_hole: true }
}

fn Run.triangulate_face(edit self, at: Int) -> Attempt {
  polygons = polygons_of(@mesh)
  pieces = @mesh.triangulate_face(@mesh.faces()[at], position, blend())
  Attempt { is_allowed: true, naive: @with_triangles(polygons, at, pieces), added: none }
}

// Replaces one polygon by some of the mesh's faces, which have to triangulate it.
fn Run.with_triangles(
  edit self,
  polygons: [List<Int>],
  at: Int,
  faces: [FaceId],
) -> List<List<Int>> {
  @number_vertices()
  triangles = corners_of(@mesh, faces)
  expect model_edits.is_triangulation(triangles, polygons[at])
  model_edits.without(polygons, at) + triangles
}

// This has to give what triangulating each face in turn does, down to the numbers of new vertices.
fn Run.triangulate(edit self) -> Attempt {
  var stepwise = copy self
  for face in @mesh.faces() { _ = stepwise.mesh.triangulate_face(face, position, blend()) }

  stepwise.number_vertices()
  @mesh.triangulate(position, blend())
  @number_vertices()
  expect polygons_of(@mesh).all(corners => corners.size == 3)
  Attempt { is_allowed: true, naive: polygons_of(stepwise.mesh), added: none }
}

// Every id stays good. So an old half-edge ends at its middle, and an old face's id leads to a
// piece that has its center.
fn Run.subdivide(edit self, is_loop: Bool) -> Attempt {
  before = copy @mesh
  polygons = polygons_of(before)
  if is_loop {
    @mesh.subdivide_loop(blend()) catch _ {
      return refused(model_edits.subdivide_loop(polygons, (_, _) => blended), 0)
    }
  } else {
    @mesh.subdivide_catmull_clark(blend())
  }

  for vertex in before.vertices() { @mesh.vertex(vertex) = before.vertex(vertex) }
  @number_vertices()
  var middles = Map<(Int, Int), Int>()
  for edge in before.edges() {
    (a, b) = ends(before, edge.halfedge())
    middles[(a, b)] = ends(@mesh, edge.halfedge()).1
    middles[(b, a)] = middles[(a, b)]
  }

  if is_loop {
    naive = model_edits.subdivide_loop(polygons, (a, b) => middles[(a, b)])
    return Attempt { is_allowed: true, naive, added: before.edge_count() }
  }

  on_edges = Set.of(polygons.flat_map(corners => corners) + middles.values())
  centers = corners_of(@mesh, before.faces())
    .flat_map(quad => quad.filter(corner => not on_edges.has(corner)))
  naive =
    model_edits.subdivide_catmull_clark(polygons, (a, b) => middles[(a, b)], at => centers[at])
  Attempt { is_allowed: true, naive, added: before.edge_count() + before.face_count() }
}

fn Run.decimate(edit self) -> Attempt {
  before = copy @mesh
  is_all_triangles = polygons_of(before).all(corners => corners.size == 3)
  (target, pins) = (@rng.below(before.face_count()), @rng.below(2) == 0)
  _ = @mesh.decimate(target, position, move_to, blend(), pins) catch _ {
    return refused(if is_all_triangles { polygons_of(before) } else { none }, 0)
  }

  @number_vertices()
  expect is_all_triangles and polygons_of(@mesh).all(corners => corners.size == 3)
  expect @mesh.vertices().all(vertex => before.has_vertex(vertex))
  Attempt { is_allowed: true, naive: polygons_of(@mesh), added: none }
}

// Subdividing a mesh that has more faces than this would make the model too slow.
const most_to_subdivide = 32

// Returns whether the edit was allowed.
fn Run.step(edit self, kind: Edit) -> Bool {
  // An empty mesh has nothing to pick.
  if @mesh.face_count() == 0 { return false }
  if kind is :subdivide_loop | :subdivide_catmull_clark and @mesh.face_count() > most_to_subdivide {
    return false
  }

  before = copy @mesh
  Attempt { is_allowed, naive, added, closes_hole } = @attempt(kind)
  shape = model.shape(polygons_of(before))
  is_sound = naive is some(polygons)
    and model.is_manifold(polygons)
    and (kind == :remove_face
      or model.shape(polygons)
        == Shape { ..shape, boundary_loops: shape.boundary_loops - Int(closes_hole) })
    and (added is none
      or added == Set.of(polygons.flat_map(corners => corners)).size - before.vertex_count())
  expect is_allowed == is_sound
  if not is_allowed {
    expect @mesh.to_polygons() == before.to_polygons()
    expect data_by_place(@mesh) == data_by_place(before) and @mesh.edges() == before.edges()
    return false
  }

  expect_sound(@mesh)
  expect naive.map(polygons => model.canonical(polygons)) == model.canonical(polygons_of(@mesh))

  // Whatever still has the same vertices still has the same data.
  after = data_by_place(@mesh)
  expect data_by_place(before)
    .all((place, number) => after.get(place) is none or after.get(place) == number)

  // An id that's still here has its own data, or what a blend made of it. Only a collapse or a
  // removal takes any away.
  (edges, faces) = (
    before.edges().filter(edge => @mesh.has_edge(edge)),
    before.faces().filter(face => @mesh.has_face(face)),
  )
  expect edges.all(edge => [before.edge(edge), blended].has(@mesh.edge(edge)))
  expect faces.all(face => [before.face(face), blended].has(@mesh.face(face)))
  if kind is not :collapse_edge | :remove_face | :decimate {
    expect edges == before.edges() and faces == before.faces()
    expect before.vertices().all(vertex => @mesh.has_vertex(vertex))
  }

  if kind == :split_edge {
    uncut = faces.filter(face => before.sides(face).size > 3)
    expect uncut.all(face => @mesh.corners(face)[0] == before.corners(face)[0])
  }

  @renumber()
  true
}

type Edits = List<Edit> where it.size <= 24

test "random edits agree with the model" (sample: Sample, edits: Edits, seed: u64) {
  var run = Run(sample, seed)
  for kind in edits { _ = run.step(kind) }
}

const local_edits = [Edit.split_edge, :split_face, :split_face_at_center, :collapse_edge]

// A position in local_edits.
type LocalEdit = Int where 0 <= it < 4
type LocalEdits = List<LocalEdit> where it.size <= 24

// The other edits tend to leave closed meshes of triangles, and these keep holes and polygons.
test "random splits and collapses agree with the model" (
  sample: Sample,
  edits: LocalEdits,
  seed: u64,
) {
  var run = Run(sample, seed)
  for at in edits { _ = run.step(local_edits[at]) }
}

// Refusals are commonest on the smallest meshes, which random edits seldom get down to.
test "meshes that are mostly collapsed agree with the model" {
  var run = Run(each(Sample.all), each(u64(1), 2, 3))
  for at in 0..60 {
    _ = run.step(if at % 5 == 0 { pick(edit run.rng, local_edits) } else { :collapse_edge })
  }
}

// Pieces come apart and vanish, and what's added in between reuses their indexes.
test "meshes whose faces are mostly removed agree with the model" {
  var run = Run(each(Sample.all), each(u64(1), 2, 3))
  if each(true, false) { _ = run.step(:subdivide_catmull_clark) }
  for at in 0..60 {
    _ = run.step(if at % 6 == 5 { pick(edit run.rng, Edit.all) } else { :remove_face })
  }
}

// Holes seldom open, so a random run has often closed its own before it reuses an index.
test "each edit works on a decimated mesh, both before and after its indexes are reused" {
  var run = Run(each(Sample.sheet, :tube, :punctured_torus), 1)
  expect run.step(:subdivide_loop)
  while run.mesh.face_count() > 26 { expect run.step(:decimate) }
  for _ in 0..each(0, 2) { expect run.step(:split_edge) }

  kind = each(Edit.all)
  if kind == :split_face { expect run.step(:subdivide_catmull_clark) }
  var tries = 1
  while not run.step(kind) {
    tries += 1
    expect tries < 100
  }

  for later in [Edit.triangulate, :decimate, :fill_hole, :split_edge, :collapse_edge] {
    _ = run.step(later)
  }
}

test "an id never comes back" (sample: Sample, edits: Edits, seed: u64) {
  var run = Run(sample, seed)
  var vertices = Set<VertexId>(), edges = Set<EdgeId>(), faces = Set<FaceId>()
  for kind in edits {
    before = copy run.mesh
    vertices.extend(before.vertices())
    edges.extend(before.edges())
    faces.extend(before.faces())
    _ = run.step(kind)
    expect vertices.all(vertex => before.has_vertex(vertex) or not run.mesh.has_vertex(vertex))
    expect edges.all(edge => before.has_edge(edge) or not run.mesh.has_edge(edge))
    expect faces.all(face => before.has_face(face) or not run.mesh.has_face(face))
  }
}
