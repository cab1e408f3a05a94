// The sides of a face make a ring, and so do the half-edges that leave a vertex.
//
// steps[a] is the number that comes after a, and no two numbers have the same one after them. So a
// walk from any number comes back to it, and the numbers fall into rings.

pub spec fn is_one_to_one(steps: [Int]) -> Bool {
  every a in 0..steps.size {
    0 <= steps[a] < steps.size and every b in 0..steps.size { a == b or steps[a] != steps[b] }
  }
}

// The numbers that a walk visits before it's back at start.
pub spec fn ring(steps: [Int], start: Int) -> [Int] {
  opaque

  claim result.size > 0

  completed(steps, [start])
}

spec fn completed(steps: [Int], path: [Int]) -> [Int] {
  require path.size > 0
  decreases steps.size - path.size
  claim result.size > 0

  next = steps.get(path[path.size - 1]) else return path
  if next == path[0] or path.size >= steps.size { path } else { completed(steps, path + [next]) }
}

// A name that all of a ring's numbers share, which is the least of them.
pub spec fn ring_name(steps: [Int], start: Int) -> Int {
  opaque
  least(ring(steps, start))
}

spec fn least(numbers: [Int]) -> Int {
  require numbers.size > 0
  claim numbers.has(result) and every number in numbers { result <= number }

  last = numbers[numbers.size - 1]
  if numbers.size == 1 { last } else { min(least(numbers[..numbers.size - 1]), last) }
}

// How many steps it takes to get from start to a number, or -1 if that's on another ring.
pub spec fn distance(steps: [Int], start: Int, number: Int) -> Int {
  opaque
  ring(steps, start).find_where(each => each == number) else -1
}

spec fn is_path(steps: [Int], path: [Int]) -> Bool {
  path.size > 0
    and every i in 0..path.size { 0 <= path[i] < steps.size }
    and every i in 1..path.size { path[i] == steps[path[i - 1]] }
    and every j in 0..path.size {
      every i in 0..j { path[i] != path[j] }
    }
}

spec fn is_ring(steps: [Int], path: [Int], start: Int) -> Bool {
  is_path(steps, path) and path[0] == start and steps[path[path.size - 1]] == start
}

proof fn paths_close(steps: [Int], path: [Int]) {
  require is_one_to_one(steps), is_path(steps, path)
  decreases steps.size - path.size
  claim is_ring(steps, completed(steps, path), path[0])

  next = steps[path[path.size - 1]]
  if next != path[0] {
    // No two numbers step to the same one, so a path can only come back to its start.
    prove is_path(steps, path + [next])
    pigeonhole_in_range(path + [next], number => number, 0, steps.size)
    paths_close(steps, path + [next])
  }
}

proof fn rings_close(steps: [Int], start: Int) {
  require is_one_to_one(steps), 0 <= start < steps.size
  claim is_ring(steps, ring(steps, start), start)

  paths_close(steps, [start])
}

proof fn same_along_path(steps: [Int], path: [Int], label: fn(Int) -> Int, count: Int) {
  require is_path(steps, path), 0 <= count < path.size
  require every i in 0..path.size - 1 { label(steps[path[i]]) == label(path[i]) }
  decreases count
  claim every i in 0..=count { label(path[i]) == label(path[0]) }

  if count > 0 { same_along_path(steps, path, label, count - 1) }
}

// A label that no step changes is the same all around a ring.
proof fn same_around_ring(steps: [Int], start: Int, label: fn(Int) -> Int) {
  require is_one_to_one(steps), 0 <= start < steps.size
  require every a in 0..steps.size { label(steps[a]) == label(a) }
  claim every a in ring(steps, start) { 0 <= a < steps.size and label(a) == label(start) }

  rings_close(steps, start)
}

proof fn ring_is_closed(steps: [Int], start: Int) {
  require is_one_to_one(steps), 0 <= start < steps.size
  claim ring(steps, start).has(start)
  claim every a in 0..steps.size {
    ring(steps, start).has(steps[a]) == ring(steps, start).has(a)
  }

  rings_close(steps, start)
}

proof fn ring_is_within(steps: [Int], a: Int, b: Int) {
  require is_one_to_one(steps), 0 <= a < steps.size, 0 <= b < steps.size, ring(steps, a).has(b)
  claim every c in ring(steps, b) { ring(steps, a).has(c) }

  ring_is_closed(steps, a)
}

pub proof fn steps_keep_names(steps: [Int]) {
  require is_one_to_one(steps)
  claim every a in 0..steps.size { ring_name(steps, steps[a]) == ring_name(steps, a) } by {
    ring_is_closed(steps, a)
    ring_is_within(steps, a, steps[a])
    ring_is_within(steps, steps[a], a)
  }
}

// A label that no step changes depends only on the ring.
pub proof fn spreads(steps: [Int], label: fn(Int) -> Int) {
  require is_one_to_one(steps), every a in 0..steps.size { label(steps[a]) == label(a) }
  claim every a in 0..steps.size {
    0 <= ring_name(steps, a) < steps.size and label(ring_name(steps, a)) == label(a)
  } by {
    same_around_ring(steps, a, label)
  }
}

// If a label changed at one step, it would have to change back at another.
pub proof fn spreads_past(steps: [Int], gap: Int, label: fn(Int) -> Int) {
  require is_one_to_one(steps), 0 <= gap < steps.size
  require every a in 0..steps.size { a == gap or label(steps[a]) == label(a) }
  claim label(steps[gap]) == label(gap)

  path = ring(steps, steps[gap])
  rings_close(steps, steps[gap])
  same_along_path(steps, path, label, path.size - 1)
}

// Distances put a ring in order, from start to the number that comes before it.
pub proof fn distances_count_up(steps: [Int], start: Int) {
  require is_one_to_one(steps), 0 <= start < steps.size
  claim distance(steps, start, start) == 0
  claim every a in 0..steps.size {
    (distance(steps, start, a) >= 0) == (ring_name(steps, a) == ring_name(steps, start))
  }

  claim every a in 0..steps.size {
    if distance(steps, start, a) >= 0 and steps[a] != start {
      distance(steps, start, steps[a]) == distance(steps, start, a) + 1
    }
  }

  claim every a in 0..steps.size {
    every b in 0..steps.size {
      if distance(steps, start, a) >= 0 and a != b {
        distance(steps, start, a) != distance(steps, start, b)
          and (steps[a] != start or distance(steps, start, b) < distance(steps, start, a))
      }
    }
  }

  path = ring(steps, start)
  rings_close(steps, start)

  steps_keep_names(steps)
  same_around_ring(steps, start, a => ring_name(steps, a))
  spreads(steps, a => Int(path.has(a)))
}
