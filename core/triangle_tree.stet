// Finds the nearest of many triangles to a point, without trying them all.
//
// Each box is turned to match one of its triangles. Upright boxes around long, thin triangles would
// nearly all overlap, and decimation makes many of those.
import ./geometry { Point, length_of }
import ./triangle { Axes, Triangle }

// The triangles around most edges fit in one leaf, which needs no box.
const leaf_size = 12

data Bounds { axes: Axes, low: Point, high: Point }

fn Bounds.distance(self, point: Point) -> F64 {
  at = @axes.coordinates(point)
  length_of((@low - at).max(at - @high).max(Point.zero()))
}

// A leaf has the entries from one position up to another, and a fork is a position in forks.
type Node = leaf(Int, Int) | fork(Int)

data Branch { bounds: Bounds, node: Node }

// The number is the caller's own name for the triangle.
pub data Piece { number: Int, corners: [Point; 3] }

fn Piece.center(self) -> Point { (@corners[0] + @corners[1] + @corners[2]) / 3.0 }

data Entry { number: Int, triangle: Triangle }

// The grain is as in Triangle.distance.
pub type TriangleTree { entries: List<Entry>, forks: List<[Branch; 2]>, root: Node, grain: F64 }

pub fn TriangleTree.new(take pieces: List<Piece>, grain: F64 = F64.infinity()) -> TriangleTree {
  var forks = List<[Branch; 2]>()
  root = grow(edit pieces, 0, edit forks)
  entries = pieces.map(piece => Entry { number: piece.number, triangle: Triangle(piece.corners) })
  TriangleTree { entries, forks, root, grain }
}

// Puts the pieces in the order of their leaves. start is the position of the first among them all.
fn grow(edit pieces: [Piece], start: Int, edit forks: List<[Branch; 2]>) -> Node {
  if pieces.size <= leaf_size { return :leaf(start, start + pieces.size) }
  middle = part_in_two(edit pieces)

  // allow(may-not-terminate): Each part has fewer pieces, and half the spread or half the number.
  left = grow(edit pieces[..middle], start, edit forks)
  right = grow(edit pieces[middle..], start + middle, edit forks)
  forks.push([
    Branch { bounds: bounds_of(pieces[..middle]), node: left },
    Branch { bounds: bounds_of(pieces[middle..]), node: right },
  ])
  :fork(forks.size - 1)
}

// Cuts across the way that the pieces are most spread out, and returns how many come before the
// cut.
fn part_in_two(edit pieces: [Piece]) -> Int {
  var low = pieces[0].center(), high = low
  for piece in pieces {
    (low, high) = (low.min(piece.center()), high.max(piece.center()))
  }

  axis = (high - low).dominant_axis()
  cut = (low + high).component(axis) / 2.0
  var count = 0
  for at in 0..pieces.size {
    if pieces[at].center().component(axis) < cut {
      pieces.swap(at, count)
      count += 1
    }
  }

  // Pieces that are all in one place can be parted anywhere.
  if 0 < count < pieces.size { count } else { pieces.size / 2 }
}

fn bounds_of(pieces: [Piece]) -> Bounds {
  axes = Triangle(pieces[pieces.size / 2].corners).lengthwise_axes()
  var low = axes.coordinates(pieces[0].corners[0]), high = low
  for piece in pieces {
    for corner in piece.corners {
      at = axes.coordinates(corner)
      (low, high) = (low.min(at), high.max(at))
    }
  }

  Bounds { axes, low, high }
}

// place is where the tree keeps the triangle.
pub data Nearby { place: Int, number: Int, distance: F64 }

// Finds any triangle that's near enough, or else the nearest. It tries the one
// at the hinted place first, so pass the place that was found for a point close by. The tree has to
// have a triangle.
pub fn TriangleTree.near(self, point: Point, enough: F64, hint: Int = 0) -> Nearby {
  var best = @nearby(hint, point)
  if best.distance > enough { @search(@root, point, enough, edit best) }
  best
}

fn TriangleTree.nearby(self, place: Int, point: Point) -> Nearby {
  entry = @entries[place]
  Nearby { place, number: entry.number, distance: entry.triangle.distance(point, @grain) }
}

fn TriangleTree.search(self, node: Node, point: Point, enough: F64, edit best: Nearby) {
  match node {
    :leaf(start, end) => {
      for place in start..end {
        found = @nearby(place, point)
        if found.distance < best.distance { best = found }
        if best.distance <= enough { return }
      }
    }
    :fork(fork) => {
      gaps = [@forks[fork][0].bounds.distance(point), @forks[fork][1].bounds.distance(point)]
      nearer = Int(gaps[1] < gaps[0])
      for side in [nearer, 1 - nearer] {
        if best.distance > max(enough, gaps[side]) {
          // allow(may-not-terminate): A fork only leads to earlier ones.
          @search(@forks[fork][side].node, point, enough, edit best)
        }
      }
    }
  }
}
