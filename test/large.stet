// Runs and times each operation at a real size, and on shapes that tend to show up a quadratic
// cost.
import halfedge { FaceId, from_polygons }
import vectors { vec3 }
import ./shapes { Grid, Solid, cone, itself, linear, move_to, on_circle, on_plane }
import ./timing { check, timed }

fn euler(mesh: Solid) -> Int { mesh.vertex_count() - mesh.edge_count() + mesh.face_count() }

// The builder refuses anything that isn't a manifold.
fn check_manifold(mesh: Solid) {
  out = mesh.to_polygons()
  check(from_polygons(out.vertices, out.polygons).edge_count() == mesh.edge_count(), "edge count")
}

// A bumpy torus of 2 * size * size triangles.
fn torus(size: Int) -> Solid {
  Grid.torus(size).solid((x, y) => {
    tube = on_circle(y, size) * (1.0 + 0.1 * on_circle(9 * x + 4 * y, size).x)
    on_circle(x, size) * (3.0 + tube.x) + vec3(0.0, 0.0, tube.y)
  })
}

fn whole_mesh_operations() {
  var mesh = torus(3)
  _ = timed("build 1,000,000 triangles", () => { mesh = torus(708) })
  _ = timed("decimate them to 60,000", () => {
    check(mesh.decimate(60_000, itself, move_to, linear()) == :reached_target, "target")
  })

  mesh.subdivide_loop(linear())
  _ = timed("Loop to 960,000", () => mesh.subdivide_loop(linear()))
  check_manifold(mesh)
  check(euler(mesh) == 0, "tunnels")

  mesh = torus(408)
  _ = timed("Catmull-Clark to 1,000,000", () => mesh.subdivide_catmull_clark(linear()))
  _ = timed("triangulate those", () => mesh.triangulate(itself, linear()))
  check(euler(mesh) == 0, "tunnels")
}

fn time_local_edits(size: Int) -> Duration {
  var mesh = torus(size)
  corner = mesh.vertices()[0]
  timed("600,000 local edits among {mesh.face_count()} triangles", () => {
    for _ in 0..100_000 {
      middle = mesh.split_edge(mesh.outgoing(corner)[0], 0.5, linear())
      center = mesh.split_face_at_center(mesh.faces_around(middle)[0], linear())
      tip = mesh.split_face_at_center(mesh.faces_around(center)[0], linear())
      for (gone, kept) in [(tip, center), (center, middle), (middle, corner)] {
        halfedge = mesh.halfedge_between(gone, kept) else panic("those were joined")
        _ = mesh.collapse_edge(halfedge, 1.0, linear())
      }
    }
  })
}

fn crowded_neighborhoods() {
  for (height, roughness) in [(1.0, 0.0), (0.0, 0.0), (1.0, 0.001), (0.0, 0.5)] {
    var mesh = cone(100_000, height, roughness)
    _ = timed("fill a hole of 100,000 sides, of roughness {roughness}", () => {
      _ = mesh.fill_hole(mesh.boundary_loops()[0][0], (), itself, linear())
    })

    check(euler(mesh) == 2, "closed")
    _ = timed("decimate that cone, of height {height}", () => {
      check(mesh.decimate(100, itself, move_to, linear()) == :reached_target, "target")
    })

    check_manifold(mesh)
  }

  var mesh = cone(100_000, 1.0, 0.0)
  lid = mesh.cap_hole(mesh.boundary_loops()[0][0], ())
  tip = mesh.vertices()[100_000]
  _ = timed("edits at vertices of 100,000 edges", () => {
    center = mesh.split_face_at_center(lid, linear())
    hub = mesh.collapse_edge(mesh.outgoing(center)[0], 1.0, linear())
    spoke = mesh.halfedge_between(hub, tip) else panic("the tip is joined to the whole rim")
    check(mesh.collapse_refusal(spoke.edge()) == :would_double_edge, "common neighbors")
  })
}

// Settling each ear that other corners touch would take time in the square of their number.
fn touching_outlines() {
  zigzag = List.filled_by(100_000, at => on_plane(at, at % 2))
  (right, left) =
    ([vec3(2e5, -5.0, 0.0), vec3(2e5, 5.0, 0.0)], [vec3(-5.0, 5.0, 0.0), vec3(-5.0, -5.0, 0.0)])
  corridor = zigzag + right + zigzag.reversed() + left
  steps = List.filled_by(200_000, at => on_plane((at + 1) / 2, at / 2))
  for (label, points) in [("corridor", corridor), ("staircase", steps + [vec3(0.0, 1e5, 0.0)])] {
    var mesh = from_polygons(points, [List.filled_by(points.size, at => Int(at))])
    _ = timed("triangulate a {label} of 200,000 corners", () => mesh.triangulate(itself, linear()))
    faces_up = mesh.to_polygons().polygons
      .all(at => (points[at[1]] - points[at[0]]).cross(points[at[2]] - points[at[0]]).z >= 0.0)
    check(faces_up, "no overlap")
  }
}

fn remove_all(edit mesh: Solid, faces: [FaceId], label: Str) {
  _ = timed("remove {label}", () => {
    for face in faces { mesh.remove_face(face) }
  })

  check_manifold(mesh)
}

// Quads in a row, with one boundary loop around them all.
fn strip(size: Int) -> Solid {
  points = List.filled_by(2 * size + 2, at => on_plane(at / 2, at % 2))
  quads = List.filled_by(size, at => [2 * at, 2 * at + 2, 2 * at + 3, 2 * at + 1].list())
  from_polygons(points, quads)
}

// A removal that turned around a whole vertex, or walked a whole hole, would take hours on these.
fn removals() {
  var mesh = cone(1_000_000, 1.0, 0.0)
  lid = mesh.cap_hole(mesh.boundary_loops()[0][0], ())
  fan = mesh.faces().filter(face => face != lid)
  remove_all(edit mesh, fan, "1,000,000 triangles around one vertex")
  check(mesh.vertex_count() == 1_000_000 and mesh.edge_count() == 1_000_000, "just the lid is left")
  remove_all(edit mesh, [lid], "a face of 1,000,000 sides")
  check(mesh.vertex_count() == 0 and mesh.edge_count() == 0, "nothing is left")

  mesh = strip(1_000_000)
  quads = mesh.faces()
  remove_all(edit mesh, List.filled_by(500_000, at => quads[2 * at]), "half of 1,000,000 quads")
  check(mesh.boundary_loops().size == 500_000, "each of the others is a piece")
}

fn main() {
  whole_mesh_operations()

  // The margin is for a busy machine. The second mesh is 10,000 times the size of the first.
  check(time_local_edits(7) * 20 > time_local_edits(700), "local edits slow down with size")
  crowded_neighborhoods()
  touching_outlines()
  removals()
}
