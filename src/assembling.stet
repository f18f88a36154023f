// Making a whole mesh at once. The sweep that says what goes where isn't proved, so what a sound
// mesh needs of it is checked here.
part of mesh

// A boundary's position is its edge number. The spokes are the edges that leave each junction in
// turn, counterclockwise.
pub fn Mesh.assemble(boundaries: [Side], spokes: [Edge], limit: EdgeLimit) -> Mesh {
  require boundaries.size <= limit

  var mesh = Mesh(limit)
  for side in boundaries {
    if side.from == side.to { panic("a boundary has a length") }
    edge = mesh.add(Segment { from: side.from, to: side.to }, side.left, side.right)
    mesh.set_ditch(edge, side.ditch)
  }

  for i in 1..spokes.size {
    (spoke, next) = (spokes[i - 1], spokes[i])
    if not mesh.is_boundary(spoke) or not mesh.is_boundary(next) { panic("a spoke is a boundary") }
    if mesh.origin(spoke) == mesh.origin(next) { mesh.splice(spoke, next) }
  }

  if mesh.find_side(side => mesh.is_mislabeled(side)) is not none {
    panic("a field's sides lead to each other")
  }

  mesh
}

fn Mesh.is_boundary(self, edge: Edge) -> Bool { @has(edge) and not edge.is_link() }

fn Mesh.is_mislabeled(self, side: Edge) -> Bool {
  @left(side) == @right(side) or @left(@next_side(side)) != @left(side)
}

// Finds the side with the lowest edge number that no walk from one of these sides visits.
pub fn Mesh.find_stray(self, firsts: [Edge]) -> Edge? {
  var visited = List.filled(@quads.size * 2, false)
  for first in firsts {
    for side in @sides_from(first) { visited[direction_number(side)] = true }
  }

  @find_side(side => not visited[direction_number(side)])
}

fn direction_number(side: Edge) -> Int { side.number() * 2 + side.rotation() / 2 }

// Tries both directions of each boundary, in order of their numbers.
pub fn Mesh.find_side(self, is_wanted: pure fn(Edge) -> Bool) -> Edge? {
  for edge in @edges() {
    if is_wanted(edge) { return edge }
    if is_wanted(edge.reversed()) { return edge.reversed() }
  }

  none
}
