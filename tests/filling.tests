import halfedge { Point, from_polygons }
import vectors { vec3 }
import ./checks { expect_sound }
import ./labeled { between, face_labels, labeled, spelling }
import ./model { Shape }
import ./samples { Sample }
import ./solids { crumpled, is_all_triangles, itself, linear, shape_of }

test "a cap closes a hole with one face" {
  var mesh = labeled(Sample.cube.polygons()[1..])
  lid = mesh.cap_hole(between(mesh, "a", "c"), "lid")
  expect_sound(mesh)
  expect mesh.face(lid) == "lid" and mesh.boundary_loops().is_empty()
  expect mesh.corners(lid).map(corner => mesh.vertex(corner)) == ["a", "c", "d", "b"]
}

test "a patch's data is shared among its triangles" {
  var mesh = labeled(Sample.cube.polygons()[1..])
  rim = between(mesh, "a", "c")
  patch = mesh.fill_hole(rim, "lid", _ => vec3(0.0, 0.0, 0.0), spelling())
  expect patch.map(face => mesh.face(face)) == ["lid*0.5", "lid*0.5"]
  expect face_labels(mesh) == ["A", "B", "C", "D", "E", "lid*0.5", "lid*0.5"]
  expect mesh.edges().count(edge => mesh.edge(edge) == "in lid") == 1
}

test "a U-shaped hole in a sheet is filled exactly, and the sheet's own rim stays open" {
  cut_out = [6, 7, 8, 11, 13, 16, 18]
  var quads = samples.grid(5, 5)
  for at in reverse cut_out { _ = quads.remove(at) }
  var mesh = from_polygons(solids.sheet_points(5), samples.halved(quads))
  hole = try mesh.boundary_loops().min_by(rim => rim.size)
  expect mesh.fill_hole(hole[0], (), itself, linear()).size == 14
  expect_sound(mesh)
  expect mesh.boundary_loops().map(rim => rim.size) == [20]
  expect solids.areas_from_above(mesh).all(area => area == 0.5)
}

test "a vertex is added if every cut would double an edge" {
  // A torus with the hole a, b, c, d, both of whose diagonals are already edges.
  var mesh = labeled([
    [0, 3, 4],
    [0, 4, 2],
    [0, 2, 5],
    [0, 5, 6],
    [0, 6, 1],
    [1, 6, 4],
    [1, 4, 3],
    [1, 3, 5],
    [1, 5, 2],
    [2, 4, 6],
    [2, 6, 3],
    [3, 6, 5],
  ])

  patch = mesh.fill_hole(between(mesh, "a", "b"), "lid", _ => vec3(0.0, 0.0, 0.0), spelling())
  expect_sound(mesh)
  expect patch.map(face => mesh.face(face)) == List.filled(4, "lid*0.25")
  expect mesh.vertex(mesh.vertices()[7]) == "(((a b 0.5) c 0.33) d 0.25)"
}

test "only a hole can be filled, and not one behind a lone triangle" {
  var mesh = labeled(Sample.triangle.polygons())
  (front, back) = (between(mesh, "a", "b"), between(mesh, "b", "a"))
  expect mesh.cap_hole(front, "lid") fails :not_a_hole
  expect mesh.cap_hole(back, "lid") fails :would_flatten
  expect mesh.fill_hole(back, "lid", _ => vec3(0.0, 0.0, 0.0), spelling()) fails :would_flatten
}

test "a position that isn't finite is refused before anything is cut" {
  var mesh = crumpled(:quad_sheet, 1)
  mesh.vertex(mesh.vertices()[11]).y = each(F64.infinity(), F64.nan())
  expect mesh.triangulate(itself, linear()) fails :position_not_finite
  expect mesh.triangulate_face(mesh.faces()[5], itself, linear()) fails :position_not_finite
  expect mesh.fill_hole(
    mesh.boundary_loops()[0][0],
    (),
    itself,
    linear(),
  ) fails :position_not_finite
  expect mesh.to_polygons().polygons == Sample.quad_sheet.polygons()
}

test "each fill closes one hole, and changes nothing else about the shape" (
  sample: Sample,
  seed: u64,
) {
  if sample == :triangle { return }
  var mesh = crumpled(sample, seed)
  for rim in mesh.boundary_loops() {
    (shape, faces) = (shape_of(mesh), mesh.faces())
    patch = mesh.fill_hole(rim[0], (), itself, linear())
    expect_sound(mesh)
    expect shape_of(mesh) == Shape { ..shape, boundary_loops: shape.boundary_loops - 1 }
    expect rim.all(side => mesh.face_of(side) is some(face) and patch.has(face))
    expect Set.of(mesh.faces()) == Set.of(faces + patch)
      and patch.all(face => mesh.sides(face).size == 3)
  }
}

test "triangulating keeps the shape" (sample: Sample, seed: u64) {
  var mesh = crumpled(sample, seed)
  mesh.triangulate(itself, linear())
  expect_sound(mesh)
  expect is_all_triangles(mesh) and shape_of(mesh) == model.shape(sample.polygons())
}

test "filling a hole or triangulating a face reads the positions of its own corners alone" {
  var mesh = labeled(Sample.cube.polygons()[1..]), asked = List<Text>()
  rim = between(mesh, "a", "c")
  if each(true, false) {
    _ = mesh.fill_hole(rim, "lid", name => noted(edit asked, name), spelling())
  } else {
    lid = mesh.cap_hole(rim, "lid")
    _ = mesh.triangulate_face(lid, name => noted(edit asked, name), spelling())
  }

  expect asked.sorted() == ["a", "b", "c", "d"]
}

fn noted(edit asked: List<Text>, name: Str) -> Point {
  asked.push(name)
  Point.zero()
}

test "a hole that has two corners in one place is filled without overlapping" {
  // The outline is a dart, and its two wings end in a pair of corners each.
  gap = each(0.0, 1e-15, 1e-7)
  rim = [(3.0, 0.0), (6.0, 3.0 - gap), (6.0, 3.0), (5.0, 3.0), (0.0, 6.0), (0.0, 6.0 - gap)]
  points = rim.map(((x, y)) => vec3(x, y, 0.0)) + [vec3(3.0, 2.0, -1.0)]
  var mesh = from_polygons(points, List.filled_by(6, at => [(at + 1) % 6, at, 6].list()))
  _ = mesh.fill_hole(mesh.boundary_loops()[0][0], (), itself, linear())
  expect solids.areas_from_above(mesh)[6..].all(area => area > -1e-6)
}

test "a face that crosses itself is cut with no new vertex" {
  points = [(0.0, 0.0), (4.0, 4.0), (4.0, 0.0), (0.0, 2.0)].map(((x, y)) => vec3(x, y, 0.0))
  var mesh = from_polygons(points, [[0, 1, 2, 3]])
  mesh.triangulate(itself, linear())
  corners = mesh.vertices()
  expect corners.size == 4 and mesh.halfedge_between(corners[0], corners[2]) is not none
  expect solids.areas_from_above(mesh).sorted() == [-8.0, 4.0]
}
