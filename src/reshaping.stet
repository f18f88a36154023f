// The changes that a map makes to its mesh. Each leaves every field with one ring of sides.
part of mesh

// Draws the first field, through points that end where they start. Returns its first side.
pub fn Mesh.add_ring(edit self, path: [Point], inside: u32, outside: u32) -> Edge {
  Chain { first, last, legs } = @add_path(path, inside, outside)
  @splice(last.reversed(), first)
  first
}

// Replaces a boundary with the two that meet at a point partway along it.
pub fn Mesh.divide(edit self, side: Edge, point: Point) -> (Edge, Edge) {
  segment = @segment(side)
  Chain { first, last, legs } =
    @add_path([segment.from, point, segment.to], @left(side), @right(side))
  @set_ditch(first, @ditch(side))
  @set_ditch(last, @ditch(side))
  @splice(side, first)
  @splice(side.reversed(), last.reversed())
  @remove(side)
  (first, last)
}

// Replaces two boundaries that make one straight line with a single one.
pub fn Mesh.join(edit self, first: Edge, last: Edge) -> Edge {
  segment = Segment { from: @origin(first), to: @segment(last).to }
  whole = @add(segment, @left(first), @right(first))
  @set_ditch(whole, @ditch(first))
  @splice(first, whole)
  @splice(last.reversed(), whole.reversed())
  @remove(first)
  @remove(last)
  whole
}

// Draws a path between the junctions that two sides of a field leave, and gives the sides on its
// right to a new field. Returns the path's first leg.
pub fn Mesh.cut(
  edit self,
  from_start: Edge,
  from_end: Edge,
  path: [Point],
  new_field: u32,
) -> Edge {
  Chain { first, last, legs } = @add_path(path, @left(from_start), new_field)
  @set_left_until(from_start, from_end, new_field)
  @splice(from_start, first)
  @splice(from_end, last.reversed())
  first
}

// Removes the stretch of sides between two fields, and gives the field on its left to the other.
// Returns the sides of the merged field that leave the stretch's start and its end.
pub fn Mesh.erase(edit self, stretch: [Edge]) -> (Edge, Edge) {
  from_start = @next_side(stretch[0].reversed())
  from_end = @next_side(stretch[stretch.size - 1])
  @set_left_until(from_end, stretch[0], @right(stretch[0]))
  for side in stretch { @remove(side) }
  (from_start, from_end)
}

// Whether these sides follow one another, with no other boundary at the junctions between them,
// and both of their fields go on to some other neighbor.
pub fn Mesh.is_stretch(self, sides: [Edge]) -> Bool {
  for i in 1..sides.size {
    if not @is_only_way_on(sides[i - 1], sides[i]) { return false }
  }

  (first, last) = (sides[0], sides[sides.size - 1])
  @right(@next_side(last)) != @right(first) and @right(@next_side(first.reversed())) != @left(first)
}

// Whether `next` comes after `side`, at a junction that has no other boundary.
pub fn Mesh.is_only_way_on(self, side: Edge, next: Edge) -> Bool {
  @next_side(side) == next and @next_side(next.reversed()) == side.reversed()
}
