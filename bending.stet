// Moving a boundary to a surveyor's stake.
part of parcels

// Replaces a boundary with the two that lead from its start to a point and on to its end, and
// returns them in that order. The old handle expires. The triangle between the old line and the new
// ones passes from the field on the point's side to the other, so the new ones have to stay inside
// that field. With a point that's exactly on the boundary, this is add_junction.
pub fn ParcelMap.bend(edit self, edge: Edge, point: Point) -> (Edge, Edge) fails Refusal {
  @check_boundary(edge)
  segment = @mesh.segment(edge)
  if segment.has(point) { return @add_junction(edge, point) }

  if @mesh.left(edge) == outside or @mesh.right(edge) == outside { fail :on_outer_border }
  if @mesh.ditch(edge) is some(ditch) { fail :ditch_in_the_way(ditch) }

  // Only the field that gives land is visited, since lines inside it can't meet any other's sides.
  giving = if geometry.cross(segment.from, segment.to, point) < 0 { edge.reversed() } else { edge }
  survey.check_bend(@mesh.sides_from(giving).map(side => @mesh.origin(side)), point)
  if @mesh.room() < room_per_junction { fail :full }

  @divide(edge, point)
}
