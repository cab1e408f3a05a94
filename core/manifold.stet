// What it means for the links to make a consistently oriented manifold.
part of topology

pub spec fn Topology.is_manifold(self) -> Bool {
  @is_surface() and @has_no_doubled_edge() and @has_no_triangles_back_to_back()
}

// This much holds even partway through an edit, when a face may have only two sides.
pub spec fn Topology.is_surface(self) -> Bool {
  opaque
  @is_oriented()
    and @has_one_fan_per_vertex()
    and @has_one_loop_per_face()
    and @has_no_repeated_corner()
    and @edges_have_two_sides()
}

// Half-edges come in opposite pairs, and run head to tail in closed loops that each have one face.
// So an edge has at most two faces, and those run along it in opposite directions.
pub spec fn Topology.is_oriented(self) -> Bool {
  @is_chained() and @loops_are_unbroken() and @has_one_face_per_loop()
}

pub spec fn Topology.is_chained(self) -> Bool {
  opaque
  @links.size % 2 == 0 and every h in 0..@links.size {
    if @is_linked(h) {
      @is_linked(twin(h))
        and @is_linked(@next(h))
        and @is_linked(@previous(h))
        and @previous(@next(h)) == h
        and @next(@previous(h)) == h
    }
  }
}

pub spec fn Topology.meets_next(self, h: Int) -> Bool { @target(h) == @origin(@next(h)) }

pub spec fn Topology.loops_are_unbroken(self) -> Bool {
  opaque
  every h in 0..@links.size {
    if @is_linked(h) { @meets_next(h) }
  }
}

pub spec fn Topology.has_one_face_per_loop(self) -> Bool {
  opaque
  every h in 0..@links.size {
    if @is_linked(h) { @face(@next(h)) == @face(h) }
  }
}

// Each vertex that's still here starts at a half-edge that leaves it.
pub spec fn Topology.has_vertex_starts(self) -> Bool {
  every vertex, start in @vertex_starts {
    start == unlinked or (@is_linked(start) and @origin(start) == vertex)
  }
}

// Each face that's still here starts at one of its sides.
pub spec fn Topology.has_face_starts(self) -> Bool {
  every face, start in @face_starts {
    start == unlinked or (@is_linked(start) and @face(start) == face)
  }
}

// Each half-edge leaves a vertex that's still here, and turning around that vertex reaches it.
pub spec fn Topology.has_one_fan_per_vertex(self) -> Bool {
  @has_vertex_starts() and every h in 0..@links.size {
    if @is_linked(h) {
      @has_vertex(@origin(h)) and @fan_name(h) == @fan_name(@vertex_starts[@origin(h)])
    }
  }
}

// Each half-edge is on a hole, or on a face that's still here, and walking around that reaches it.
pub spec fn Topology.has_one_loop_per_face(self) -> Bool {
  @has_face_starts() and every h in 0..@links.size {
    if @is_linked(h) and not @is_on_hole(h) {
      @has_face(@face(h)) and @loop_name(h) == @loop_name(@face_starts[@face(h)])
    }
  }
}

// No face comes to a vertex twice. Nor do holes, which would part its faces into two fans.
pub spec fn Topology.has_no_repeated_corner(self) -> Bool {
  every a in 0..@links.size {
    every b in 0..@links.size {
      if @is_linked(a) and @is_linked(b) and a != b {
        @origin(a) != @origin(b) or @face(a) != @face(b)
      }
    }
  }
}

// An edge joins two different vertices, and is between two different faces, or a face and a hole.
pub spec fn Topology.edges_have_two_sides(self) -> Bool {
  every h in 0..@links.size {
    if @is_linked(h) { @origin(h) != @target(h) and @face(h) != @face(twin(h)) }
  }
}

pub spec fn Topology.has_no_doubled_edge(self) -> Bool {
  every a in 0..@links.size {
    every b in 0..@links.size {
      if @is_linked(a) and @is_linked(b) and a != b {
        @origin(a) != @origin(b) or @target(a) != @target(b)
      }
    }
  }
}

pub spec fn Topology.are_joined(self, origin: Int, target: Int) -> Bool {
  any h in 0..@links.size {
    @is_linked(h) and @origin(h) == origin and @target(h) == target
  }
}

pub spec fn Topology.has_no_triangles_back_to_back(self) -> Bool {
  opaque
  every h in 0..@links.size {
    if @is_linked(h) and not @is_on_boundary(h) { not @is_flat_at(h) }
  }
}

// Whether a half-edge's loop has three sides, and their twins make a loop the other way.
pub spec fn Topology.is_flat_at(self, h: Int) -> Bool {
  @are_back_to_back(h, @next(h), @next(@next(h)))
}

pub spec fn Topology.are_back_to_back(self, a: Int, b: Int, c: Int) -> Bool {
  @is_linked(a)
    and @is_linked(b)
    and @is_linked(c)
    and @is_linked(twin(a))
    and @is_linked(twin(b))
    and @is_linked(twin(c))
    and @next(a) == b
    and @next(b) == c
    and @next(c) == a
    and @next(twin(a)) == twin(c)
    and @next(twin(c)) == twin(b)
    and @next(twin(b)) == twin(a)
}

// Two half-edges have the same name if turning around a vertex leads from one to the other.
pub spec fn Topology.fan_name(self, halfedge: Int) -> Int {
  opaque
  rings.ring_name(@turns(), halfedge)
}

// Two half-edges have the same name if following next leads from one to the other.
pub spec fn Topology.loop_name(self, halfedge: Int) -> Int {
  opaque
  rings.ring_name(@nexts(), halfedge)
}

spec fn Topology.turns(self) -> [Int] {
  opaque
  range_list(0, @links.size).map(h => if @is_linked(h) { @rotate(h) } else { h })
}

spec fn Topology.nexts(self) -> [Int] {
  opaque
  range_list(0, @links.size).map(h => if @is_linked(h) { @next(h) } else { h })
}
