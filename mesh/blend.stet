// How the user's data is made when elements appear or merge.
part of halfedge

// Each field is a named function. A share is from 0 to 1, and the shares of one element's pieces
// add up to 1. So multiply an amount such as a mass by it, and ignore it for a label.
pub data Blend<V: Owned + Copy, E: Owned + Copy, F: Owned + Copy> {
  // The data that lies a fraction of the way from the first vertex to the second. An average of
  // more vertices is made by several calls.
  mix_vertices: fn(V, V, F64) -> V,
  // The data for an edge that's drawn across a face.
  new_edge: fn(F) -> E,
  // The data for a piece of an edge, given its share. By default, it's a copy.
  edge_piece: fn(E, F64) -> E = copied,
  // The data for a piece of a face, given its share. By default, it's a copy.
  face_piece: fn(F, F64) -> F = copied,
  // The data for two edges that become one. The first is the one that stays, and is the default.
  merge_edges: fn(E, E) -> E = first_of,
}

// The blend for a mesh that has data only on its vertices.
pub fn blend_vertices<V: Owned + Copy>(take mix: fn(V, V, F64) -> V) -> Blend<V, (), ()> {
  Blend { mix_vertices: mix, new_edge: no_data }
}

// A new_edge function for a mesh that has no data on its edges.
pub fn no_data<F: Owned + Copy>(_face: F) -> () { () }

fn copied<T: Owned + Copy>(whole: T, _share: F64) -> T { whole }
fn first_of<T: Owned + Copy>(first: T, _second: T) -> T { first }

// There has to be at least one value.
fn mean<V: Owned + Copy, E: Owned + Copy, F: Owned + Copy>(
  values: [V],
  blend: Blend<V, E, F>,
) -> V {
  var so_far = copy values[0]
  for at in 1..values.size {
    so_far = blend.mix_vertices(so_far, values[at], 1.0 / F64(at + 1))
  }

  so_far
}

// The mean of the vertices that some half-edges leave.
fn Mesh.center_of(self, sides: [Int], blend: Blend<V, E, F>) -> V {
  mean(sides.map(side => @vertex_pool.at(@topology.origin(side))), blend)
}
