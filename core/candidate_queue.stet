// A priority queue of candidates, which are the numbers that Constraints gives to collapses.
//
// A candidate's cost can be changed. std's Heap can't do that, and would fill up with stale
// entries, several for each collapse.

// A node has four children, which halves the heap's depth, and keeps them together in memory.
const branching = 4

const not_queued = -1

data Entry { cost: F64, candidate: Int }

// places has each candidate's position in the heap.
pub type CandidateQueue { heap: List<Entry>, places: List<Int> }

// Makes an empty queue for the candidates below the limit.
pub fn CandidateQueue.new(candidate_limit: Size) -> CandidateQueue {
  CandidateQueue { heap: [], places: List.filled(candidate_limit, not_queued) }
}

// Adds a candidate, or changes its cost if it's already there.
pub fn CandidateQueue.put(edit self, candidate: Int, cost: F64) {
  entry = Entry { cost, candidate }
  place = @places[candidate]
  if place == not_queued {
    @heap.push(entry)
    @sift_up(@heap.size - 1, entry)
  } else if cost < @heap[place].cost {
    @sift_up(place, entry)
  } else {
    @sift_down(place, entry)
  }
}

// Starts to load what a put of this candidate will read, which in a large queue is seldom in the
// cache.
pub fn CandidateQueue.prefetch(self, candidate: Int) { @heap.prefetch(@places[candidate]) }

// Removes the cheapest candidate.
pub fn CandidateQueue.pop(edit self) -> Int? {
  cheapest = (try @heap.first()).candidate
  @places[cheapest] = not_queued
  last = try @heap.pop()
  if not @heap.is_empty() { @sift_down(0, last) }
  cheapest
}

fn CandidateQueue.sift_up(edit self, start: Int, entry: Entry) {
  var place = start
  while place > 0 {
    parent = (place - 1) / branching
    if @heap[parent].cost <= entry.cost { break }
    @store(place, @heap[parent])
    place = parent
  }

  @store(place, entry)
}

fn CandidateQueue.sift_down(edit self, start: Int, entry: Entry) {
  var place = start
  while place * branching + 1 < @heap.size {
    first = place * branching + 1

    // The next level is loaded while this one is compared.
    for child in first..first + branching { @heap.prefetch(child * branching + 1) }
    var least = first
    for child in first + 1..min(first + branching, @heap.size) {
      if @heap[child].cost < @heap[least].cost { least = child }
    }

    if entry.cost <= @heap[least].cost { break }
    @store(place, @heap[least])
    place = least
  }

  @store(place, entry)
}

fn CandidateQueue.store(edit self, place: Int, entry: Entry) {
  @heap[place] = entry
  @places[entry.candidate] = place
}
