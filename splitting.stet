// Dividing fields and boundaries. Each call makes all of its checks before its first change.
part of parcels

// Both halves of a boundary are added before it's removed.
const room_per_junction = 2

// Divides a field along a path, which has to run through its inside from one point of its border to
// another. The field keeps the land on the path's left, and the land on its right is returned as a
// new field. Where the path ends partway along a boundary, a junction is added as by add_junction.
pub fn ParcelMap.split(edit self, field: Field, path: [Point]) -> Field fails Refusal {
  claim if fails { identical(self, old self) }

  sides = @sides(field)
  corners = sides.map(side => @mesh.origin(side))
  (start_at, end_at) = survey.check_cut(corners, path)
  (start, end) = (path[0], path[path.size - 1])
  new_junctions = Int(start != corners[start_at]) + Int(end != corners[end_at])
  if @mesh.room() < path.size - 1 + new_junctions * room_per_junction { fail :full }

  (from_start, from_end) = @junctions_at(sides[start_at], start, sides[end_at], end)
  new_field = @field_table.add()
  first = @mesh.cut(from_start, from_end, path, new_field.number)
  anchor_fields(edit @field_table, @mesh, first)
  new_field
}

// Replaces a boundary with the two that meet at a point partway along it, and returns them in
// order. The old handle expires, so that it can't come to mean a shorter boundary.
pub fn ParcelMap.add_junction(edit self, edge: Edge, point: Point) -> (Edge, Edge) fails Refusal {
  claim if fails { identical(self, old self) }

  @check_boundary(edge)
  segment = @mesh.segment(edge)
  if not segment.has(point) { fail :not_on_border(point) }
  if point == segment.from or point == segment.to { fail :repeated_point(point) }
  if @mesh.room() < room_per_junction { fail :full }

  @divide(edge, point)
}

// Returns the side that leaves a point on this side, after adding a junction there if need be.
fn ParcelMap.junction_at(edit self, side: Edge, point: Point) -> Edge {
  if point == @mesh.origin(side) { side } else { @divide(side, point).1 }
}

// Does that for two points. If they're on one side, its handle is only good for the first.
fn ParcelMap.junctions_at(
  edit self,
  a_side: Edge,
  a: Point,
  b_side: Edge,
  b: Point,
) -> (Edge, Edge) {
  if a_side != b_side { return (@junction_at(a_side, a), @junction_at(b_side, b)) }

  is_a_nearer = Segment { from: @mesh.origin(a_side), to: b }.has(a)
  (near, far) = if is_a_nearer { (a, b) } else { (b, a) }
  rest = @junction_at(a_side, near)
  (from_near, from_far) = @divide(rest, far)
  if is_a_nearer { (from_near, from_far) } else { (from_far, from_near) }
}

fn ParcelMap.divide(edit self, side: Edge, point: Point) -> (Edge, Edge) {
  (first, last) = @mesh.divide(side, point)
  if @mesh.ditch(first) is some(ditch) {
    @courses.add(ditch, first)
    @courses.add(ditch, last)
    @courses.remove(ditch, side)
  }

  anchor_fields(edit @field_table, @mesh, first)
  (first, last)
}

// Has the fields on both sides of a boundary start their walks from it.
fn anchor_fields(edit table: FieldTable, district: Mesh, edge: Edge) {
  table.set_side(district.left(edge), edge)
  table.set_side(district.right(edge), edge.reversed())
}
