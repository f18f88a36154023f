// Dividing fields and boundaries. Each call makes all of its checks before its first change.
part of parcels

// Both halves of a boundary are added before it's removed.
const room_per_junction = 2

// Divides a field along a path, which has to run through its inside from one point of its border to
// another. The field keeps the land on the path's left, and the land on its right is returned as a
// new field. Where the path ends partway along a boundary, a junction is added as by add_junction.
pub fn ParcelMap.split(edit self, field: Field, path: [Point]) -> Field fails Refusal {
  claim if fails { identical(self, old self) }

  sides = @sides(field)
  corners = sides.map(side => @mesh.origin(side))
  (start_at, end_at) = survey.check_cut(corners, path)
  (start, end) = (path[0], path[path.size - 1])
  new_junctions = Int(start != corners[start_at]) + Int(end != corners[end_at])
  if @mesh.room() < path.size - 1 + new_junctions * room_per_junction { fail :full }

  (from_start, from_end) = @junctions_at(sides[start_at], start, sides[end_at], end)
  new_field = @field_table.add()
  (first, last) = @mesh.add_path(path, field.number, new_field.number)
  @mesh.set_left_until(from_start, from_end, new_field.number)
  @mesh.splice(from_start, first)
  @mesh.splice(from_end, last.reversed())
  @anchor_fields(first)
  new_field
}

// Replaces a boundary with the two that meet at a point partway along it, and returns them in
// order. The old handle expires, so that it can't come to mean a shorter boundary.
pub fn ParcelMap.add_junction(edit self, edge: Edge, point: Point) -> (Edge, Edge) fails Refusal {
  claim if fails { identical(self, old self) }

  @check_boundary(edge)
  segment = @mesh.segment(edge)
  if not segment.has(point) { fail :not_on_border(point) }
  if point == segment.from or point == segment.to { fail :repeated_point(point) }
  if @mesh.room() < room_per_junction { fail :full }

  second = @junction_at(edge, point)
  (@mesh.previous_side(second), second)
}

// Returns the side that leaves a point on this side, after adding a junction there if need be.
fn ParcelMap.junction_at(edit self, side: Edge, point: Point) -> Edge {
  segment = @mesh.segment(side)
  if point == segment.from { side } else { @redraw([side], [segment.from, point, segment.to]) }
}

// Does that for two points. If they're on one side, its handle is only good for the first.
fn ParcelMap.junctions_at(
  edit self,
  a_side: Edge,
  a: Point,
  b_side: Edge,
  b: Point,
) -> (Edge, Edge) {
  if a_side != b_side { return (@junction_at(a_side, a), @junction_at(b_side, b)) }

  is_a_nearer = Segment { from: @mesh.origin(a_side), to: b }.has(a)
  (near, far) = if is_a_nearer { (a, b) } else { (b, a) }
  rest = @junction_at(a_side, near)
  from_far = @junction_at(rest, far)
  from_near = @mesh.previous_side(from_far)
  if is_a_nearer { (from_near, from_far) } else { (from_far, from_near) }
}

// Replaces a straight run of boundaries with one or two that join these points, and have the same
// ends, fields and ditch. Returns the last of the new boundaries.
fn ParcelMap.redraw(edit self, run: [Edge], points: [Point]) -> Edge {
  require 2 <= points.size <= 3

  (first, last) = @mesh.add_path(points, @mesh.left(run[0]), @mesh.right(run[0]))
  @mesh.splice(run[0], first)
  @mesh.splice(run[run.size - 1].reversed(), last.reversed())
  if @mesh.ditch(run[0]) is some(ditch) {
    for edge in [first, last] { @add_to_ditch(edge, ditch) }
    for edge in run { @remove_from_ditch(edge) }
  }

  for edge in run { @mesh.remove(edge) }
  @anchor_fields(first)
  last
}

// Has the fields on both sides of a boundary start their walks from it.
fn ParcelMap.anchor_fields(edit self, edge: Edge) {
  @field_table.set_side(@mesh.left(edge), edge)
  @field_table.set_side(@mesh.right(edge), edge.reversed())
}
