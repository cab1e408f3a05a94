// A slow, plain account of surfaces as polygon lists, which uses none of the package's code.
// Vertices are named by any numbers.

pub data Shape { components: Int, boundary_loops: Int, tunnels: Int }

pub fn sides(corners: [Int]) -> List<(Int, Int)> {
  List.filled_by(corners.size, at => (corners[at], corners[(at + 1) % corners.size]))
}

pub fn all_sides(polygons: [List<Int>]) -> List<(Int, Int)> {
  polygons.flat_map(corners => sides(corners))
}

// The sides that have no polygon across them.
pub fn open_sides(polygons: [List<Int>]) -> List<(Int, Int)> {
  all = Set.of(all_sides(polygons))
  all.keys().filter(((a, b)) => not all.has((b, a)))
}

pub fn is_manifold(polygons: [List<Int>]) -> Bool {
  if polygons.any(corners => corners.size < 3 or has_repeats(corners)) { return false }

  // No side is there twice, so an edge has at most two polygons, which run in opposite directions.
  if has_repeats(all_sides(polygons)) { return false }
  triangles = polygons.filter(corners => corners.size == 3)
  if has_repeats(triangles.map(corners => corners.sorted())) { return false }

  // A polygon ties together its two edges at a vertex, and all of those have to hang together.
  var ties = Map<Int, List<(Int, Int)>>()
  for corners in polygons {
    for at, before in corners {
      corner = corners[(at + 1) % corners.size]
      ties.get_or_insert(corner, []).push((before, corners[(at + 2) % corners.size]))
    }
  }

  ties.all((_, pairs) => group_count(pairs) == 1)
}

// The shape of a manifold, by Euler's formula.
pub fn shape(polygons: [List<Int>]) -> Shape {
  all = all_sides(polygons)
  open = open_sides(polygons)
  euler = Set.of(all.map(side => side.0)).size - (all.size + open.size) / 2 + polygons.size
  components = group_count(all)
  boundary_loops = group_count(open)
  Shape { components, boundary_loops, tunnels: (2 * components - boundary_loops - euler) / 2 }
}

// Puts a polygon list in a form that's the same wherever each polygon starts, and in any order.
pub fn canonical(polygons: [List<Int>]) -> List<List<Int>> {
  polygons.map(corners => from_lowest(corners)).sorted()
}

pub fn from_lowest(corners: [Int]) -> List<Int> {
  start = corners.find_min_by(corner => corner) else 0
  List.filled_by(corners.size, at => corners[(start + at) % corners.size])
}

fn has_repeats<T: Key + Copy + Owned>(items: [T]) -> Bool { Set.of(items).size < items.size }

// How many groups the numbers fall into, if each pair is in the same group.
fn group_count(pairs: [(Int, Int)]) -> Int {
  var tied = Map<Int, List<Int>>()
  for (a, b) in pairs {
    tied.get_or_insert(a, []).push(b)
    tied.get_or_insert(b, []).push(a)
  }

  var seen = Set<Int>(), count = 0
  for start, _ in tied {
    if seen.has(start) { continue }
    count += 1
    var waiting: List<Int> = [start]
    while waiting.pop() is some(number) {
      if seen.has(number) { continue }
      seen.add(number)
      waiting.extend(tied.get(number) else panic("both ends of a pair are keys"))
    }
  }

  count
}
