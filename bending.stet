// Moving a boundary to a surveyor's stake.
part of parcels

// Replaces a boundary with the two that lead from its start to a point and on to its end, and
// returns them in that order. The old handle expires. The triangle between the old line and the new
// ones passes from the field on the point's side to the other, so the new ones have to stay inside
// that field. With a point that's exactly on the boundary, this is add_junction.
pub fn ParcelMap.bend(edit self, edge: Edge, point: Point) -> (Edge, Edge) fails Refusal {
  spec whole = (old @mesh).side(edge)
  spec is_on_line = whole.segment().has(point)
  claim terminates
  claim if fails {
    identical(self, old self)
  } else {
    @has_bent(old self, edge, point, result.0, result.1)
  }

  claim if succeeds and is_on_line { @has_divided(old self, edge, point, result.0, result.1) }

  // The new lines meet the border of the field on the point's side only at the old one's two ends.
  spec giving_side = if whole.twice_triangle(point) < 0 { edge.reversed() } else { edge }
  claim if succeeds and not is_on_line { (old self).bend_keeps_clear(giving_side, point) }

  // A refusal that isn't the new lines' fault gives a true reason.
  spec has_room = (old @mesh).room() >= 2
  claim if edge.is_link() {
    fails :not_a_boundary
  } else if not (old self).has_edge(edge) {
    fails :stale_edge
  } else if whole.ends_at(point) {
    fails :repeated_point(given) and given == point
  } else if is_on_line {
    if has_room { succeeds } else { fails :full }
  } else if is_outer(whole) {
    fails :on_outer_border
  } else if whole.ditch is some(ditch) {
    fails :ditch_in_the_way(given) and given == ditch
  } else {
    fails :crossing(_, _) or fails :would_swallow or if has_room { succeeds } else { fails :full }
  }

  @check_boundary(edge)
  segment = @mesh.segment(edge)
  if segment.has(point) { return @add_junction(edge, point) }

  if @mesh.left(edge) == outside or @mesh.right(edge) == outside { fail :on_outer_border }
  if @mesh.ditch(edge) is some(ditch) { fail :ditch_in_the_way(ditch) }

  // Only the field that gives land is visited, since lines inside it can't meet any other's sides.
  giving = if geometry.cross(segment.from, segment.to, point) < 0 { edge.reversed() } else { edge }
  @check_bend(giving, point)
  if @mesh.room() < room_per_junction { fail :full }

  @lead_through(edge, point)
}

// Refuses to bend a side into the field on its left, unless the new lines stay inside that field.
fn ParcelMap.check_bend(self, side: Edge, point: Point) fails Refusal {
  proved require @mesh.is_side(side) and not @mesh.side(side).ends_at(point)
  claim succeeds or fails :crossing(_, _) or fails :would_swallow
  claim if succeeds { @bend_keeps_clear(side, point) }

  corners = @mesh.sides_from(side).map(edge => @mesh.origin(edge))
  prove corners == @mesh.ring(side).map(edge => @mesh.side(edge).from)
  prove corners.size >= 2 and @mesh.ring(side)[1] == @mesh.after(side)
  prove corners[0] == @mesh.side(side).from and corners[1] == @mesh.side(side).to
  survey.check_bend(corners, point)
}
