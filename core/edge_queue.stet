// A priority queue of edges, in which an edge's cost can be changed.
//
// std's Heap can't do that, and would fill up with stale entries, several for each collapse.

// A node has four children, which halves the heap's depth, and keeps them together in memory.
const branching = 4

const not_queued = -1

data Entry { cost: F64, edge: Int }

// places has each edge's position in the heap.
pub type EdgeQueue { heap: List<Entry>, places: List<Int> }

// Makes an empty queue for the edges below the limit.
pub fn EdgeQueue.new(edge_limit: Size) -> EdgeQueue {
  EdgeQueue { heap: [], places: List.filled(edge_limit, not_queued) }
}

// Adds an edge, or changes its cost if it's already there.
pub fn EdgeQueue.put(edit self, edge: Int, cost: F64) {
  entry = Entry { cost, edge }
  place = @places[edge]
  if place == not_queued {
    @heap.push(entry)
    @sift_up(@heap.size - 1, entry)
  } else if cost < @heap[place].cost {
    @sift_up(place, entry)
  } else {
    @sift_down(place, entry)
  }
}

// Starts to load what a put of this edge will read, which in a large queue is seldom in the cache.
pub fn EdgeQueue.prefetch(self, edge: Int) { @heap.prefetch(@places[edge]) }

// Removes the cheapest edge.
pub fn EdgeQueue.pop(edit self) -> Int? {
  cheapest = (try @heap.first()).edge
  @places[cheapest] = not_queued
  last = try @heap.pop()
  if not @heap.is_empty() { @sift_down(0, last) }
  cheapest
}

fn EdgeQueue.sift_up(edit self, start: Int, entry: Entry) {
  var place = start
  while place > 0 {
    parent = (place - 1) / branching
    if @heap[parent].cost <= entry.cost { break }
    @store(place, @heap[parent])
    place = parent
  }

  @store(place, entry)
}

fn EdgeQueue.sift_down(edit self, start: Int, entry: Entry) {
  var place = start
  while place * branching + 1 < @heap.size {
    first = place * branching + 1

    // The next level is loaded while this one is compared.
    for child in first..first + branching { @heap.prefetch(child * branching + 1) }
    var least = first
    for child in first + 1..min(first + branching, @heap.size) {
      if @heap[child].cost < @heap[least].cost { least = child }
    }

    if entry.cost <= @heap[least].cost { break }
    @store(place, @heap[least])
    place = least
  }

  @store(place, entry)
}

fn EdgeQueue.store(edit self, place: Int, entry: Entry) {
  @heap[place] = entry
  @places[entry.edge] = place
}
