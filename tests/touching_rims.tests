// Flat holes whose rims touch or run along themselves, without crossing.
import halfedge { HalfedgeId, Point, from_polygons }
import math
import random { Rng }
import vectors { vec3 }
import ./checks { expect_sound }
import ./samples
import ./solids { Solid, areas_from_above, itself, linear }

fn rim_of(mesh: Solid, sides: Int) -> List<HalfedgeId> {
  loops = mesh.boundary_loops()
  loops.first_where(rim => rim.size == sides) else panic("no hole has that many sides")
}

// Fills a hole, and returns the areas of its patch as they're seen from above.
fn patch_areas(edit mesh: Solid, side: HalfedgeId) -> List<F64> {
  mesh.fill_hole(side, (), itself, linear()).map(face => {
    corners = mesh.corners(face).map(corner => mesh.vertex(corner))
    (corners[1] - corners[0]).cross(corners[2] - corners[0]).z / 2.0
  })
}

test "two holes that meet at a doubled vertex are each filled once, from any side" {
  // Vertex 7 is at (2, 1), and 20 is its copy.
  var triangles = samples.halved(samples.grid(4, 3))
  triangles.retain(corners => corners != [6, 7, 12] and corners != [7, 8, 13])
  triangles[try triangles.find([7, 13, 12])] = [20, 13, 12]
  var mesh = from_polygons(solids.grid_points(4, 3) + [vec3(2.0, 1.0, 0.0)], triangles)
  expect patch_areas(edit mesh, rim_of(mesh, 6)[each(0..6)]).sorted() == [0.0, 0.0, 0.5, 0.5]
  expect_sound(mesh)
}

test "a face that passes through one place twice is covered once, from any corner" {
  spots = [(1.0, 1.0), (2.0, 1.0), (3.0, 1.0), (3.0, 2.0), (2.0, 1.0), (2.0, 2.0)]
  first = each(0..6)
  corners = List.filled_by(6, at => Int((first + at) % 6))
  var mesh = from_polygons(spots.map(((x, y)) => vec3(x, y, 0.0)), [corners])
  mesh.triangulate(itself, linear())
  expect areas_from_above(mesh).sorted() == [0.0, 0.0, 0.5, 0.5]
}

// A grid of 60 by 60 that's cut from (10, 10) to (50, 10) to (50, 50).
fn cracked_sheet() -> Solid {
  var points = solids.sheet_points(60), copies = Map<Int, Int>()
  for step in 1..80 {
    vertex = (10 + max(step - 40, 0)) * 61 + 10 + min(step, 40)
    copies[vertex] = points.size
    points.push(points[vertex])
  }

  triangles = samples.halved(samples.grid(60, 60)).map(corners => {
    center = (points[corners[0]] + points[corners[1]] + points[corners[2]]) / 3.0
    is_inside = center.x < 50.0 and center.y > 10.0
    corners.map(corner => if is_inside { copies.get(corner) else corner } else { corner })
  })

  from_polygons(points, triangles)
}

test "a crack with no width is filled with no area" {
  var mesh = cracked_sheet()
  expect patch_areas(edit mesh, rim_of(mesh, 160)[each(0, 1, 57)]) == List.filled(158, 0.0)
  expect math.sum(areas_from_above(mesh)) == 3600.0
}

// A sheet that has lost some triangles and been cut along some edges. Each fan that's left has a
// vertex of its own.
fn torn_sheet(edit rng: Rng) -> Solid {
  (losses, cuts) = (rng.below(5), rng.below(4))
  triangles = samples.halved(samples.grid(7, 7)).filter(_ => rng.below(16) >= losses)
  corners = triangles.flat_map(triangle => triangle)

  // Each corner starts as a fan of its own, and an edge that isn't cut joins the fans at its ends.
  var fans = List.filled_by(corners.size, at => Int(at)), sides = Map<(Int, Int), (Int, Int)>()
  for start in 0..corners.size {
    end = start - start % 3 + (start + 1) % 3
    sides[(corners[start], corners[end])] = (start, end)
    (other_start, other_end) = sides.get((corners[end], corners[start])) else continue
    if rng.below(12) < cuts { continue }
    for (here, there) in [(start, other_end), (end, other_start)] {
      (gone, kept) = (fans[here], fans[there])
      fans = fans.map(fan => if fan == gone { kept } else { fan })
    }
  }

  (used, points) = (Set.of(fans).keys(), solids.sheet_points(7))
  from_polygons(
    used.map(fan => points[corners[fan]]),
    List.filled_by(triangles.size, at => {
      fans[3 * at..3 * at + 3].map(fan => used.find(fan) else panic("every fan is used"))
    }),
  )
}

test "every hole and crack in a torn sheet is covered once, facing up" (seed: u64) {
  var rng = random.new(seed), mesh = torn_sheet(edit rng)
  for rim in mesh.boundary_loops() {
    area = math.sum(rim.map(side => {
      mesh.vertex(mesh.origin(side)).cross(mesh.vertex(mesh.target(side))).z / 2.0
    }))

    // The outer rim of a piece runs the other way.
    if area < 0.0 { continue }
    areas = patch_areas(edit mesh, rim[rng.below(rim.size)])
    expect areas.all(piece => piece >= 0.0) and math.sum(areas) == area
  }
}
