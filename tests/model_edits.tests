// Each edit done naively on a polygon list, with no thought for whether the result is a manifold.
import ./model

pub fn split_edge(polygons: [List<Int>], a: Int, b: Int, middle: Int) -> List<List<Int>> {
  var out = List<List<Int>>()
  for corners in polygons {
    if model.sides(corners).first_where(side => side == (a, b) or side == (b, a))
        is some((start, _)) {
      turned = starting_at(corners, start)
      if corners.size == 3 {
        out.push([start, middle, turned[2]])
        out.push([middle, turned[1], turned[2]])
      } else {
        out.push([start, middle] + turned[1..])
      }
    } else {
      out.push(corners)
    }
  }

  out
}

// Returns none if a or b isn't a corner.
pub fn split_face(polygons: [List<Int>], at: Int, a: Int, b: Int) -> List<List<Int>>? {
  if not polygons[at].has(a) { return none }
  turned = starting_at(polygons[at], a)
  cut = try turned.find(b)
  var out = without(polygons, at)
  out.push(turned[..cut + 1])
  out.push(turned[cut..] + [a])
  out
}

pub fn split_face_at_center(polygons: [List<Int>], at: Int, center: Int) -> List<List<Int>> {
  without(polygons, at) + model.sides(polygons[at]).map(((a, b)) => [a, b, center].list())
}

pub fn collapse_edge(polygons: [List<Int>], gone: Int, kept: Int) -> List<List<Int>> {
  polygons
    .map(corners => corners.map(corner => if corner == gone { kept } else { corner }))
    .map(corners => model.sides(corners).filter(((a, b)) => a != b).map(side => side.0))
    .filter(corners => corners.size >= 3)
}

fn starting_at(corners: [Int], start: Int) -> List<Int> {
  at = corners.find(start) else panic("start is a corner")
  corners[at..] + corners[..at]
}

fn without(polygons: [List<Int>], at: Int) -> List<List<Int>> {
  polygons[..at] + polygons[at + 1..]
}
