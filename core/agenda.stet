// Which collapse to try next, in one pass over a mesh's edges.
//
// A pass tries each candidate, cheapest first. One that's turned down is tried again if an end of
// it moves. If there are seams, it's also tried when a neighbor moves, so that no corner is cut
// while a straight run waits for the next pass.
import ./candidate_queue { CandidateQueue }
import ./decimator { Collapse, Stretch, is_crowded }
import ./job { Job }
import ./topology { Topology, edge_of }

pub type Agenda {
  queue: CandidateQueue,
  has_seams: Bool,
  // By vertex, whether the queue is out of date for the edges around it.
  is_stale: List<Bool>,
}

pub fn Agenda.new(topology: Topology, edges: [Int], job: Job) -> Agenda {
  var agenda = Agenda {
    queue: CandidateQueue(job.constraints.candidate_limit()),
    has_seams: job.constraints.has_seams(),
    is_stale: List.filled(topology.vertex_starts.size, false),
  }

  for edge in edges { agenda.offer(topology, job, edge) }
  agenda
}

// Takes the cheapest collapse that's worth trying, or returns none when the pass is over.
pub fn Agenda.next(edit self, topology: Topology, job: Job) -> Collapse? {
  claim if result is some(collapse) { job.constraints.may_try(topology, collapse.halfedge) }

  while @queue.pop() is some(candidate) {
    collapse = job.plan(topology, candidate) else continue
    ends = [topology.origin(collapse.halfedge), topology.target(collapse.halfedge)]
    if not (job.puts_off_crowds and ends.any(end => is_crowded(topology, end))) { return collapse }
  }

  none
}

// Notes that a collapse was turned down, and so is missing from the queue.
pub fn Agenda.turn_down(edit self, topology: Topology, halfedge: Int) {
  @is_stale[topology.origin(halfedge)] = true
}

// Offers again the edges whose costs a collapse has changed, and those that it may have unblocked.
pub fn Agenda.catch_up(edit self, topology: Topology, job: Job, kept: Int, stretches: [Stretch]) {
  @offer_around(topology, job, kept)

  // Every collapse along a seam has a stretch, so its far end has to wait if it's crowded.
  for stretch in stretches {
    if stretch.is_seam {
      @is_stale[stretch.far_end] = true
    } else {
      @offer_around(topology, job, stretch.far_end)
    }
  }

  if not @has_seams { return }
  topology.each_in_fan(topology.vertex_starts[kept], spoke => {
    neighbor = topology.target(spoke)
    if @is_stale[neighbor] and not is_crowded(topology, neighbor) {
      @is_stale[neighbor] = false
      @offer_around(topology, job, neighbor)
    }
  })
}

fn Agenda.offer_around(edit self, topology: Topology, job: Job, vertex: Int) {
  topology.each_in_fan(topology.vertex_starts[vertex], halfedge => {
    @offer(topology, job, edge_of(halfedge))
  })
}

inline fn Agenda.offer(edit self, topology: Topology, job: Job, edge: Int) {
  job.constraints.each_candidate(edge, candidate => {
    @queue.prefetch(candidate)
    if job.plan(topology, candidate) is some(collapse) { @queue.put(candidate, collapse.cost) }
  })
}
