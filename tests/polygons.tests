import halfedge { from_polygons, from_polygons_with, without_unused_vertices }
import random
import ./model
import ./samples { Sample }

fn build(vertex_count: Size, polygons: [List<Int>]) {
  _ = from_polygons(List.filled(vertex_count, ()), polygons)
}

test "a mesh gives back the lists that it was built from" {
  polygons: List<List<Int>> = [[3, 0, 1, 2], [4, 3, 2]]
  mesh = from_polygons_with(["a", "b", "c", "d", "e"], polygons, (_, _) => (), at => at * 10)
  expect (mesh.vertex_count(), mesh.edge_count(), mesh.face_count()) == (5, 6, 2)
  out = mesh.to_polygons()
  expect out.vertices == ["a", "b", "c", "d", "e"] and out.polygons == polygons
  expect out.faces == [0, 10]
}

test "a mesh may be empty" { expect build(0, []) succeeds }

test "a list that isn't a manifold is refused with the place that's wrong" {
  expect build(3, [[0, 1, 2], [0, 1]]) fails :too_few_corners(1)
  expect build(3, [[0, 1, 3]]) fails :unknown_vertex(0, 3)
  expect build(3, [[0, -1, 2]]) fails :unknown_vertex(0, -1)
  expect build(3, [[0, 1, 2, 1]]) fails :repeated_corner(0, 1)
  expect build(4, [[0, 1, 3]]) fails :unused_vertex(2)
  expect build(5, [[0, 1, 2], [0, 1, 3], [1, 0, 4]]) fails :crowded_edge(0, 1)
  expect build(4, [[0, 1, 2], [0, 1, 3]]) fails :opposite_windings(0, 1)
  expect build(5, [[0, 1, 2], [0, 3, 4]]) fails :pinched_vertex(0)
  expect build(3, [[0, 1, 2], [2, 1, 0]]) fails :back_to_back(0, 1)
}

test "unused vertices can be dropped first" {
  (vertices, polygons) = without_unused_vertices([10, 11, 12, 13, 14, 15], [[4, 1, 3]])
  expect vertices == [11, 13, 14] and polygons == [[2, 0, 1]]
  expect without_unused_vertices([10, 11], [[0, 1, 2]]) fails :unknown_vertex(0, 2)
}

test "a closed surface can't touch another surface at a vertex" {
  tetrahedron: List<List<Int>> = [[0, 1, 2], [0, 2, 3], [0, 3, 1], [1, 3, 2]]
  expect build(6, tetrahedron + [[3, 4, 5]]) fails :pinched_vertex(3)

  second = tetrahedron.map(corners => corners.map(corner => corner + 3))
  expect build(7, tetrahedron + second) fails :pinched_vertex(3)
}

test "a Möbius strip can't be oriented" {
  expect build(6, [[0, 1, 4, 3], [1, 2, 5, 4], [2, 3, 0, 5]]) fails :opposite_windings(_, _)
}

// Builds the polygons, with a vertex for each number that they use.
fn expect_accepted_if_manifold(polygons: [List<Int>]) {
  used = Set.of(polygons.flat_map(corners => corners)).keys()
  packed = polygons.map(corners => corners.map(corner => Int(used.find(corner) else panic("used"))))
  mesh = from_polygons(used, packed) catch _ {
    expect not model.is_manifold(polygons)
    return
  }

  expect model.is_manifold(polygons) and mesh.to_polygons().polygons == packed
}

test "of all sets of up to four triangles on five vertices, just the manifolds are accepted" {
  var triangles = List<List<Int>>()
  for a in 0..5 {
    for b in a + 1..5 {
      for c in b + 1..5 { triangles.extend([[a, b, c].list(), [c, b, a].list()]) }
    }
  }

  for chosen in 0..1 << triangles.size {
    if u32(chosen).count_ones() > 4 { continue }
    var polygons = List<List<Int>>()
    for at, triangle in triangles {
      if (chosen >> at) & 1 == 1 { polygons.push(triangle) }
    }

    expect_accepted_if_manifold(polygons)
  }
}

type Damage = drop | flip | weld | add

test "a damaged surface is accepted just if it's still a manifold" (
  sample: Sample,
  damages: List<Damage>,
  seed: u64,
) {
  var polygons = sample.polygons(), rng = random.new(seed)
  limit = samples.vertex_count(polygons)
  for damage in damages {
    if polygons.is_empty() { break }
    (at, a, b, c) = (rng.below(polygons.size), rng.below(limit), rng.below(limit), rng.below(limit))
    match damage {
      :drop => _ = polygons.remove(at)
      :flip => polygons[at].reverse()
      :weld => polygons =
        polygons.map(corners => corners.map(corner => if corner == a { b } else { corner }))
      :add => polygons.push([a, b, c])
    }

    expect_accepted_if_manifold(polygons)
  }
}
