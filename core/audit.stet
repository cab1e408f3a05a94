// Checks in linear time that newly wired links make a manifold, however they were made.
import ./topology {
  Link, Topology, nexts_stay_in_loops, no_face, turns_stay_in_fans, twin, unlinked,
}

// Whether every index is in use.
pub spec fn is_full(topology: Topology) -> Bool {
  every h in 0..topology.links.size { topology.is_linked(h) }
    and every start in topology.vertex_starts { start != unlinked }
    and every start in topology.face_starts { start != unlinked }
}

pub fn is_manifold(topology: Topology) -> Bool {
  claim if result {
    topology.is_manifold() and is_full(topology) and topology.links.size % 2 == 0
  }

  has_sound_links(topology) and has_sound_faces(topology) and has_sound_vertices(topology)
}

fn has_sound_links(topology: Topology) -> Bool {
  claim if result {
    topology.is_oriented()
      and topology.edges_have_two_sides()
      and topology.has_no_triangles_back_to_back()
      and every h in 0..topology.links.size { topology.is_linked(h) }
  }

  if topology.links.size % 2 != 0 { return false }
  for halfedge in 0..topology.links.size {
    if not is_wired(topology, halfedge) { return false }
  }

  true
}

fn is_wired(topology: Topology, halfedge: Int) -> Bool {
  Link { next, previous, origin, face } = topology.links[halfedge]
  topology.is_linked(next)
    and topology.is_linked(previous)
    and topology.previous(next) == halfedge
    and topology.next(previous) == halfedge
    and topology.origin(next) == topology.target(halfedge)
    and topology.face(next) == face
    and topology.target(halfedge) != origin
    and topology.face(twin(halfedge)) != face
    and (topology.is_on_boundary(halfedge) or not topology.is_back_to_back(halfedge))
}

// Walks around each face, and checks that no side was missed.
fn has_sound_faces(topology: Topology) -> Bool {
  proved require topology.is_oriented()
  claim if result {
    topology.has_one_loop_per_face() and every start in topology.face_starts { start != unlinked }
  }

  proof nexts_stay_in_loops(topology)
  var is_seen = List.filled(topology.links.size, false)
  for face, start in topology.face_starts {
    invariant are_in_their_loops(topology, is_seen)
    invariant every f in 0..face {
      topology.is_linked(topology.face_starts[f]) and topology.face(topology.face_starts[f]) == f
    }

    if not topology.is_linked(start) or topology.face(start) != face { return false }
    topology.each_in_loop(start, side => {
      invariant topology.is_linked(side) and topology.face(side) == face
      invariant topology.loop_name(side) == topology.loop_name(start)

      is_seen[side] = true
    })
  }

  for side, link in topology.links {
    if link.face != no_face and not is_seen[side] { return false }
  }

  true
}

spec fn are_in_their_loops(t: Topology, is_seen: [Bool]) -> Bool {
  is_seen.size == t.links.size and every h in 0..t.links.size {
    if is_seen[h] {
      t.has_face(t.face(h)) and t.loop_name(h) == t.loop_name(t.face_starts[t.face(h)])
    }
  }
}

// Turns around each vertex, and checks that no neighbor or face comes twice, and that no half-edge
// was missed.
fn has_sound_vertices(topology: Topology) -> Bool {
  proved require topology.is_oriented()
  claim if result {
    topology.has_one_fan_per_vertex()
      and topology.has_no_repeated_corner()
      and topology.has_no_doubled_edge()
      and every start in topology.vertex_starts { start != unlinked }
  }

  proof turns_stay_in_fans(topology)
  var is_seen = List.filled(topology.links.size, false)

  // The latest vertex to have met each neighbor, and each face. Holes come before the first face.
  var met_neighbor = List.filled(topology.vertex_starts.size, unlinked)
  var met_face = List.filled(topology.face_starts.size + 1, unlinked)
  for vertex, start in topology.vertex_starts {
    if not topology.is_linked(start) or topology.origin(start) != vertex { return false }
    var leaving = start
    loop {
      invariant are_in_their_fans(topology, is_seen) and are_all_different(topology, is_seen)
      invariant topology.is_linked(leaving) and topology.origin(leaving) == vertex
      invariant topology.fan_name(leaving) == topology.fan_name(start)
      invariant every h in 0..is_seen.size {
        if is_seen[h] {
          topology.origin(h) < vertex
            or (topology.origin(h) == vertex
              and met_neighbor.get(topology.target(h)) == vertex
              and met_face.get(topology.face(h) + 1) == vertex)
        }
      }

      (neighbor, face) = (topology.target(leaving), topology.face(leaving) + 1)
      if met_neighbor[neighbor] == vertex or met_face[face] == vertex { return false }
      (met_neighbor[neighbor], met_face[face]) = (vertex, vertex)
      is_seen[leaving] = true
      leaving = topology.rotate(leaving)
      if leaving == start { break }
    }
  }

  not is_seen.has(false)
}

spec fn are_in_their_fans(t: Topology, is_seen: [Bool]) -> Bool {
  is_seen.size == t.links.size and every h in 0..t.links.size {
    if is_seen[h] {
      t.has_vertex(t.origin(h)) and t.fan_name(h) == t.fan_name(t.vertex_starts[t.origin(h)])
    }
  }
}

spec fn are_all_different(t: Topology, is_seen: [Bool]) -> Bool {
  is_seen.size == t.links.size and every a in 0..t.links.size {
    every b in 0..t.links.size {
      if is_seen[a] and is_seen[b] and a != b and t.origin(a) == t.origin(b) {
        t.target(a) != t.target(b) and t.face(a) != t.face(b)
      }
    }
  }
}
