// Runs random edits on both a mesh and the model. The mesh has to allow an edit exactly when the
// model's result is a manifold of the same shape, and then it has to give that same result.
import halfedge { Blend, EdgeId, FaceId, HalfedgeId, Mesh, VertexId, from_polygons_with }
import random { Rng }
import ./checks { expect_sound }
import ./model
import ./model_edits
import ./samples { Sample }

// Each element's data is a number of its own, which is also the model's name for a vertex. Blending
// gives this value, which is replaced after each edit.
const blended = -1

type Numbered = Mesh<Int, Int, Int>

fn mixed(_a: Int, _b: Int, _fraction: F64) -> Int { blended }
fn inside(_face: Int) -> Int { blended }
fn piece(_whole: Int, _share: F64) -> Int { blended }

fn blend() -> Blend<Int, Int, Int> {
  Blend { mix_vertices: mixed, new_edge: inside, edge_piece: piece, face_piece: piece }
}

type Edit = split_edge | split_face | split_face_at_center | collapse_edge

type Run { mesh: Numbered, rng: Rng, last_number: Int = 0 }

fn Run.new(sample: Sample, seed: u64) -> Run {
  polygons = sample.polygons()
  vertices = List.filled(samples.vertex_count(polygons), blended)
  mesh = from_polygons_with(vertices, polygons, (_, _) => blended, _ => blended)
  var run = Run { mesh, rng: random.new(seed) }
  run.renumber()
  run
}

fn next_number(edit last: Int) -> Int {
  last += 1
  last
}

fn Run.renumber(edit self) {
  for vertex in @mesh.vertices() {
    if @mesh.vertex(vertex) == blended { @mesh.vertex(vertex) = next_number(edit @last_number) }
  }

  for edge in @mesh.edges() {
    if @mesh.edge(edge) == blended { @mesh.edge(edge) = next_number(edit @last_number) }
  }

  for face in @mesh.faces() {
    if @mesh.face(face) == blended { @mesh.face(face) = next_number(edit @last_number) }
  }
}

fn polygons_of(mesh: Numbered) -> List<List<Int>> {
  mesh.faces().map(face => mesh.corners(face).map(corner => mesh.vertex(corner)))
}

fn ends(mesh: Numbered, halfedge: HalfedgeId) -> (Int, Int) {
  (mesh.vertex(mesh.origin(halfedge)), mesh.vertex(mesh.target(halfedge)))
}

// Each edge's and face's data, by the vertices that it has.
fn data_by_place(mesh: Numbered) -> Map<List<Int>, Int> {
  var places = Map<List<Int>, Int>()
  for edge in mesh.edges() {
    (a, b) = ends(mesh, edge.halfedge())
    places[[min(a, b), max(a, b)].list()] = mesh.edge(edge)
  }

  faces = mesh.faces()
  for at, corners in polygons_of(mesh) { places[model.from_lowest(corners)] = mesh.face(faces[at]) }
  places
}

fn pick<T: Owned + Copy>(edit rng: Rng, items: [T]) -> T { items[rng.below(items.size)] }

// Tries an edit on random elements, and returns whether the mesh allowed it, along with the model's
// result and the number of vertices that it should add.
fn Run.attempt(edit self, kind: Edit) -> (Bool, List<List<Int>>?, Int) {
  polygons = polygons_of(@mesh)
  edge = pick(edit @rng, @mesh.edges())
  halfedge = pick(edit @rng, [edge.halfedge(), edge.halfedge().twin()])
  (a, b) = ends(@mesh, halfedge)
  at = @rng.below(polygons.size)
  face = @mesh.faces()[at]
  number = next_number(edit @last_number)
  match kind {
    :split_edge => {
      vertex = @mesh.split_edge(halfedge, 0.5, blend())
      @mesh.vertex(vertex) = number
      (true, model_edits.split_edge(polygons, a, b, number), 1)
    }
    :split_face => {
      corners = @mesh.corners(face) + [@mesh.origin(halfedge)]
      (origin, target) = (pick(edit @rng, corners), pick(edit @rng, corners))
      expected = model_edits.split_face(polygons, at, @mesh.vertex(origin), @mesh.vertex(target))
      _ = @mesh.split_face(face, origin, target, blend()) catch _ { return (false, expected, 0) }
      (true, expected, 0)
    }
    :split_face_at_center => {
      vertex = @mesh.split_face_at_center(face, blend())
      @mesh.vertex(vertex) = number
      (true, model_edits.split_face_at_center(polygons, at, number), 1)
    }
    :collapse_edge => {
      expected = model_edits.collapse_edge(polygons, a, b)
      vertex = @mesh.collapse_edge(halfedge, 0.5, blend()) catch _ { return (false, expected, -1) }
      @mesh.vertex(vertex) = b
      (true, expected, -1)
    }
  }
}

fn Run.step(edit self, kind: Edit) {
  before = copy @mesh
  (is_allowed, naive, added) = @attempt(kind)
  is_sound = naive is some(polygons)
    and model.is_manifold(polygons)
    and model.shape(polygons) == model.shape(polygons_of(before))
    and Set.of(polygons.flat_map(corners => corners)).size == before.vertex_count() + added
  expect is_allowed == is_sound
  if not is_allowed {
    expect @mesh.to_polygons() == before.to_polygons()
    expect data_by_place(@mesh) == data_by_place(before) and @mesh.edges() == before.edges()
    return
  }

  expect_sound(@mesh)
  expect model.canonical(polygons_of(@mesh)) == model.canonical(try naive)

  // Whatever still has the same vertices still has the same data.
  after = data_by_place(@mesh)
  expect data_by_place(before)
    .all((place, number) => after.get(place) is none or after.get(place) == number)
  @renumber()
}

type Edits = List<Edit> where it.size <= 24

test "random edits agree with the model" (sample: Sample, edits: Edits, seed: u64) {
  var run = Run(sample, seed)
  for kind in edits { run.step(kind) }
}

// Refusals are commonest on the smallest meshes, which random edits seldom get down to.
test "meshes that are mostly collapsed agree with the model" {
  var run = Run(each(Sample.all), each(u64(1), 2, 3))
  for at in 0..60 {
    run.step(if at % 5 == 0 { pick(edit run.rng, Edit.all) } else { :collapse_edge })
  }
}

test "an id never comes back" (sample: Sample, edits: Edits, seed: u64) {
  var run = Run(sample, seed)
  var vertices = Set<VertexId>(), edges = Set<EdgeId>(), faces = Set<FaceId>()
  for kind in edits {
    before = copy run.mesh
    vertices.extend(before.vertices())
    edges.extend(before.edges())
    faces.extend(before.faces())
    _ = run.attempt(kind)
    expect vertices.all(vertex => before.has_vertex(vertex) or not run.mesh.has_vertex(vertex))
    expect edges.all(edge => before.has_edge(edge) or not run.mesh.has_edge(edge))
    expect faces.all(face => before.has_face(face) or not run.mesh.has_face(face))
  }
}
