// Lists of vertices that each ride on one host, which is a face or an edge.

const nobody = -1

// firsts is by host, and nexts is by vertex.
pub type Riders { firsts: List<Int>, nexts: List<Int> }

pub data Seat { vertex: Int, host: Int }

pub fn Riders.new(host_limit: Size, vertex_limit: Size) -> Riders {
  Riders { firsts: List.filled(host_limit, nobody), nexts: List.filled(vertex_limit, nobody) }
}

// The vertex mustn't have a host already.
pub fn Riders.add(edit self, seat: Seat) {
  @nexts[seat.vertex] = @firsts[seat.host]
  @firsts[seat.host] = seat.vertex
}

// Whether each vertex on some hosts passes a test. It stops at the first that doesn't.
pub fn Riders.all_on(self, hosts: [Int], passes: fn(Int) -> Bool) -> Bool {
  for host in hosts {
    var vertex = @firsts[host]
    while vertex != nobody {
      if not passes(vertex) { return false }
      vertex = @nexts[vertex]
    }
  }

  true
}

pub fn Riders.list(self, hosts: [Int]) -> List<Int> {
  var vertices = List<Int>()
  _ = @all_on(hosts, vertex => {
    vertices.push(vertex)
    true
  })

  vertices
}

// The seats have to be for vertices on those hosts. Any that has none stops riding.
pub fn Riders.reseat(edit self, hosts: [Int], seats: [Seat]) {
  for host in hosts { @firsts[host] = nobody }
  for seat in seats { @add(seat) }
}
