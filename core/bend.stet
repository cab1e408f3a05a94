// How far a collapse would move the boundary.
import ./geometry { Point }

// The two edges that a boundary has at one point, which may be in a straight line.
pub data Bend { before: Point, at: Point, after: Point }

// How far the two edges would move if their point did. Sliding along a straight line is no move at
// all, but cutting a corner is one, and so is going on past the tip of a crack.
pub fn Bend.shift_to(self, point: Point) -> F64 {
  max(@distance(point), Bend { ..self, at: point }.distance(@at))
}

// This is the shorter edge's length, unless the corner is so sharp that its edges are closer.
pub fn Bend.width(self) -> F64 {
  min(to_edge(@before, @at, @after), to_edge(@after, @at, @before))
}

fn Bend.distance(self, point: Point) -> F64 {
  min(to_edge(point, @at, @before), to_edge(point, @at, @after))
}

fn to_edge(point: Point, start: Point, end: Point) -> F64 {
  geometry.length_of(point - start - (end - start) * geometry.fraction_along(start, end, point))
}
