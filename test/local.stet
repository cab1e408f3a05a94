// Times each local edit and walk on the same few cones, first alone and then beside a million
// triangles that it doesn't touch.
import halfedge { HalfedgeId, from_polygons }
import vectors { vec3 }
import ./shapes { Grid, Solid, itself, linear, on_circle, on_plane }
import ./timing { check, elapsed }

// An edit can't be undone, so each timed call gets a cone of its own.
const batches = 5
const cones_per_batch = 20
const rim_size = 6

// The second mesh is over 1,000 times the size of the first, and this is left for a busy machine.
const margin = 20

// A batch that's quicker than this is timed mostly by what happens to be in the cache.
const least_time = 10us

type Operation =
  | split_edge
  | split_face
  | split_face_at_center
  | collapse_edge
  | remove_face
  | cap_hole
  | fill_hole
  | triangulate_face
  | walks

fn Operation.needs_lid(self) -> Bool {
  self is :split_face | :split_face_at_center | :triangulate_face
}

// A closed surface of 2 * size * size triangles, and then the cones, which are open underneath. So
// a search from the start of any list has to pass all of the rest first.
fn cones_after_torus(size: Int) -> Solid {
  var points = Grid.torus(size).points(on_plane), triangles = Grid.torus(size).triangles()
  for _ in 0..batches * cones_per_batch {
    tip = points.size
    points.push(vec3(0.0, 0.0, 1.0))
    for step in 0..rim_size {
      points.push(on_circle(step, rim_size))
      triangles.push([tip, tip + 1 + step, tip + 1 + (step + 1) % rim_size])
    }
  }

  from_polygons(points, triangles)
}

fn perform(edit mesh: Solid, operation: Operation, rim: HalfedgeId) {
  (origin, target) = (mesh.origin(rim), mesh.target(mesh.next(rim)))
  face = mesh.face_of(rim) else mesh.face_of(rim.twin()) else panic("an edge has a face")
  match operation {
    :split_edge => _ = mesh.split_edge(rim, 0.5, linear())
    :split_face => _ = mesh.split_face(face, origin, target, linear())
    :split_face_at_center => _ = mesh.split_face_at_center(face, linear())
    :collapse_edge => _ = mesh.collapse_edge(rim, 0.5, linear())
    :remove_face => mesh.remove_face(face)
    :cap_hole => _ = mesh.cap_hole(rim, ())
    :fill_hole => _ = mesh.fill_hole(rim, (), itself, linear())
    :triangulate_face => _ = mesh.triangulate_face(face, itself, linear())
    :walks => {
      found = [
        mesh.outgoing(origin).size == 3,
        mesh.neighbors(origin).size == 3,
        mesh.faces_around(origin).size == 2,
        mesh.sides(face).size == 3,
        mesh.corners(face).size == 3,
        mesh.loop_from(rim).size == rim_size,
        mesh.halfedge_between(origin, target) is none,
        mesh.is_boundary_vertex(origin) and mesh.is_boundary_edge(rim.edge()),
        mesh.collapse_refusal(rim.edge()) is none,
      ]

      check(not found.has(false), "a walk around a cone")
    }
  }
}

// Takes the fastest batch, since another may be interrupted, or be the one in which a list grows.
fn time_of(operation: Operation, original: Solid) -> Duration {
  var mesh = copy original, times = List<Duration>()
  rims = mesh.boundary_loops().map(rim => rim[0])
  if operation.needs_lid() {
    for rim in rims { _ = mesh.cap_hole(rim, ()) }
  }

  for batch in rims.chunks(cones_per_batch) {
    times.push(elapsed(() => {
      for rim in batch { perform(edit mesh, operation, rim) }
    }))
  }

  times.min() else panic("there are cones")
}

fn main() {
  (small, huge) = (cones_after_torus(3), cones_after_torus(708))
  for operation in Operation.all {
    (on_small, on_huge) = (time_of(operation, small), time_of(operation, huge))
    Console.print("{cones_per_batch} x {operation}: {on_small} when small, {on_huge} when huge")
    check(on_huge <= max(on_small, least_time) * margin, "{operation} slows with size")
  }
}
