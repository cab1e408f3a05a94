// Finds the corners of a flat polygon that are near a triangle, without trying them all.
//
// Corners that are close in order are close in space. So a binary tree of boxes over the corners,
// in their own order, lets a search pass over most of them.
import vectors { Vec2, vec2 }

data Bounds { low: Vec2<F64>, high: Vec2<F64> }

fn Bounds.of(point: Vec2<F64>) -> Bounds { Bounds { low: point, high: point } }

fn Bounds.empty() -> Bounds {
  far = vec2(F64.infinity(), F64.infinity())
  Bounds { low: far, high: -far }
}

fn Bounds.union(self, other: Bounds) -> Bounds {
  Bounds { low: @low.min(other.low), high: @high.max(other.high) }
}

fn Bounds.overlaps(self, other: Bounds, slack: F64) -> Bool {
  gap = (@low - other.high).max(other.low - @high)
  gap.x <= slack and gap.y <= slack
}

// Whether any of the box is on the left of the line from start to end, or about that close to it.
fn Bounds.reaches_left_of(self, start: Vec2<F64>, end: Vec2<F64>, slack: F64) -> Bool {
  along = end - start
  x = if along.y > 0.0 { @low.x } else { @high.x }
  y = if along.x > 0.0 { @high.y } else { @low.y }
  along.cross(vec2(x, y) - start) >= -slack * (along.x.abs() + along.y.abs())
}

// Node 1 is the root, node k has the children 2k and 2k + 1, and the second half is the corners.
pub type CornerTree { nodes: List<Bounds> }

pub fn CornerTree.new(corners: [Vec2<F64>]) -> CornerTree {
  var nodes = List.filled(corners.size, Bounds.empty())
  for corner in corners { nodes.push(Bounds.of(corner)) }
  for node in reverse 1..corners.size { nodes[node] = nodes[2 * node].union(nodes[2 * node + 1]) }
  CornerTree { nodes }
}

pub fn CornerTree.remove(edit self, corner: Int) {
  var node = @nodes.size / 2 + corner
  @nodes[node] = Bounds.empty()
  while node > 1 {
    node /= 2
    @nodes[node] = @nodes[2 * node].union(@nodes[2 * node + 1])
  }
}

// Whether any corner that's in a triangle, or within about the slack of it, passes a test. The
// triangle has to be counterclockwise.
pub fn CornerTree.any_within(
  self,
  triangle: [Vec2<F64>; 3],
  slack: F64,
  passes: fn(Int) -> Bool,
) -> Bool {
  [a, b, c] = triangle
  around = Bounds.of(a).union(Bounds.of(b)).union(Bounds.of(c))
  var waiting: List<Int> = [1]
  while waiting.pop() is some(node) {
    bounds = @nodes[node]
    is_near = bounds.overlaps(around, slack)
      and bounds.reaches_left_of(a, b, slack)
      and bounds.reaches_left_of(b, c, slack)
      and bounds.reaches_left_of(c, a, slack)
    if not is_near { continue }

    if node < @nodes.size / 2 {
      waiting.extend([2 * node, 2 * node + 1])
    } else if passes(node - @nodes.size / 2) {
      return true
    }
  }

  false
}
