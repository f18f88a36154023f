// Making a whole mesh at once. The sweep that says what goes where isn't proved, so what a sound
// mesh needs of it is checked here.
part of mesh

// A boundary's position is its edge number. The spokes are the edges that leave each junction in
// turn, counterclockwise.
pub fn Mesh.assemble(boundaries: [Side], spokes: [Edge], limit: EdgeLimit) -> Mesh {
  require boundaries.size <= limit
  claim terminates
  claim result.is_wired() and result.is_labeled() and result.is_unworn(limit)

  var mesh = Mesh(limit)
  for i, side in boundaries {
    invariant mesh.is_wired() and mesh.is_unworn(limit) and mesh.quads.size == i

    if side.from == side.to { panic("a boundary has a length") }
    edge = mesh.add(Segment { from: side.from, to: side.to }, side.left, side.right)
    mesh.set_ditch(edge, side.ditch)
  }

  for i in 1..spokes.size {
    invariant mesh.is_wired() and mesh.is_unworn(limit)

    (spoke, next) = (spokes[i - 1], spokes[i])
    if not mesh.is_boundary(spoke) or not mesh.is_boundary(next) { panic("a spoke is a boundary") }
    if mesh.origin(spoke) == mesh.origin(next) { mesh.splice(spoke, next) }
  }

  if mesh.find_side(side => mesh.is_mislabeled(side)) is not none {
    panic("a field's sides lead to each other")
  }

  mesh
}

// The limit is kept, and every edge number that has been used is still on its first boundary.
pub spec fn Mesh.is_unworn(self, limit: Int) -> Bool {
  @quads.size <= @limit == limit
    and @vacant.size == 0
    and every quad in @quads { quad.is_live and quad.generation == 0 }
}

fn Mesh.is_boundary(self, edge: Edge) -> Bool {
  claim result == @is_side(edge)

  @has(edge) and not edge.is_link()
}

fn Mesh.is_mislabeled(self, side: Edge) -> Bool {
  @left(side) == @right(side) or @left(@next_side(side)) != @left(side)
}

// Finds the side with the lowest edge number that no walk from one of these sides visits.
pub fn Mesh.find_stray(self, firsts: [Edge]) -> Edge? {
  proved require @is_wired() and every first in firsts { @is_side(first) }
  claim terminates
  claim if result is none { @is_covered_by(firsts) }

  var visited = List.filled(@quads.size * 2, false)
  for first in firsts {
    invariant every edge: Edge {
      if @is_side(edge) and visited[direction_number(edge)] { @is_reached_from(firsts, edge) }
    }

    for side in @sides_from(first) {
      invariant every edge: Edge {
        if @is_side(edge) and visited[direction_number(edge)] { @is_reached_from(firsts, edge) }
      }

      prove @is_side(side) and @is_reached_from(firsts, side)
      proof directions_differ(self, side)
      visited[direction_number(side)] = true
    }
  }

  @find_side(side => not visited[direction_number(side)])
}

pub spec fn Mesh.is_covered_by(self, firsts: [Edge]) -> Bool {
  every edge: Edge {
    if @is_side(edge) { @is_reached_from(firsts, edge) }
  }
}

spec fn Mesh.is_reached_from(self, firsts: [Edge], edge: Edge) -> Bool {
  opaque
  any first in firsts { @ring(first).has(edge) }
}

fn direction_number(side: Edge) -> Int { side.number() * 2 + side.rotation() / 2 }

// Tries both directions of each boundary, in order of their numbers.
pub fn Mesh.find_side(self, is_wanted: pure fn(Edge) -> Bool) -> Edge? {
  claim if result is some(side) {
    @is_side(side) and is_wanted(side)
  } else {
    every edge: Edge { not @is_side(edge) or not is_wanted(edge) }
  }

  edges = @edges()
  proof sides_are_listed(self, edges)
  for edge in edges {
    if is_wanted(edge) { return edge }
    if is_wanted(edge.reversed()) { return edge.reversed() }
  }

  none
}
