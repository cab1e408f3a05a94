// Measures how far each collapse of a decimation turns the triangles that it leaves.
import halfedge { Decimation, FaceId, Mesh, Point }

// Decimates by one collapse at a time for as long as it can, and returns the cosine of each
// triangle's turn in each of those. A triangle that had no normal is left out, and one that loses
// its normal gives 0.
pub fn cosines<V: Owned + Copy, E: Owned + Copy, F: Owned + Copy>(
  take mesh: Mesh<V, E, F>,
  decimate_to: fn(edit Mesh<V, E, F>, Int) -> Decimation,
  normal_of: fn(Mesh<V, E, F>, FaceId) -> Point?,
) -> List<F64> {
  var found = List<F64>()
  loop {
    before = copy mesh
    if decimate_to(edit mesh, before.face_count() - 1) == :stopped_short { return found }
    for face in mesh.faces() {
      normal = normal_of(before, face) else continue
      found.push(normal.dot(normal_of(mesh, face) else Point.zero()))
    }
  }
}
