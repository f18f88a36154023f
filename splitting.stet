// Dividing fields and boundaries. Each call makes all of its checks before its first change.
part of parcels

// Divides a field along a path, which has to run through its inside from one point of its border to
// another. The field keeps the land on the path's left, and the land on its right is returned as a
// new field. Where the path ends partway along a boundary, a junction is added as by add_junction.
pub fn ParcelMap.split(edit self, field: Field, path: [Point]) -> Field fails Refusal {
  claim terminates
  claim if fails { identical(self, old self) }

  // A refusal that isn't the path's fault gives a true reason. Each leg needs an edge number, and
  // each of the path's two ends may need two more, for a new junction.
  spec legs = path.size - 1
  spec room_for_ends = 2 * 2
  claim (fails :stale_field) == not (old self).has_field(field)
  claim if fails :full { (old @mesh).room() < legs + room_for_ends }

  // The two parts have exactly the field's area, and no other field's changes.
  claim if succeeds {
    @twice_area_of(field) + @twice_area_of(result) == (old self).twice_area_of(field)
      and every other: Field {
        if (old @field_table).has(other) and other != field {
          @twice_area_of(other) == (old self).twice_area_of(other)
        }
      }
  }

  // No field has or had the new handle, and every other field keeps its own.
  claim if succeeds {
    not (old @field_table).has(result) and not (old @field_table).has_expired(result)
  }

  claim if succeeds {
    every other: Field {
      @field_table.has(other) == ((old @field_table).has(other) or other == result)
    }
  }

  // The new handle is told apart from one for another cut, or for the same cut of other land.
  claim if succeeds {
    result.fingerprint == fingerprint.of(path, seed: fingerprint.of((old self).corners_of(field)))
  }

  // The path becomes the boundary between the two.
  claim if succeeds { @mesh.has_path(path, field.number, result.number) }

  // Every boundary keeps its handle, unless the path starts or ends partway along it.
  claim if succeeds {
    every edge: Edge {
      was = (old @mesh).side(edge).segment()
      if (old @mesh).is_side(edge) {
        @keeps(old self, edge) or was.has_inside(path[0]) or was.has_inside(path[path.size - 1])
      }
    }
  }

  // The path crosses nothing. A longer one is checked by a sweep, which is only tested.
  claim if succeeds and legs <= survey.max_proved_legs {
    survey.keeps_clear((old self).corners_of(field), path)
  }

  sides = @sides(field)
  corners = sides.map(side => @mesh.origin(side))
  (start_at, end_at) = survey.check_cut(corners, path)
  (start, end) = (path[0], path[path.size - 1])
  new_junctions = Int(start != corners[start_at]) + Int(end != corners[end_at])
  if @mesh.room() < path.size - 1 + new_junctions * room_per_junction { fail :full }

  prove every i in 0..sides.size { survey.side_at(corners, i) == @mesh.side(sides[i]).segment() }
  (from_start, from_end) = @junctions_at(sides[start_at], start, sides[end_at], end)

  // The corners and the path settle what land the new field has, with no need to walk around it.
  @cut(from_start, from_end, path, fingerprint.of(path, seed: fingerprint.of(corners)))
}

fn ParcelMap.cut(edit self, start: Edge, end: Edge, path: [Point], fingerprint: u64) -> Field {
  spec field = (old @mesh).side(start).left
  proved require path.size >= 2 and survey.has_no_repeats(path)
  proved require @mesh.is_side(start) and @mesh.side(start).from == path[0] and field != outside
  proved require @mesh.is_side(end)
    and @mesh.side(end).from == path[path.size - 1]
    and @mesh.side(end).left == field
  claim not (old @field_table).has(result) and not (old @field_table).has_expired(result)
  claim every other: Field {
    @field_table.has(other) == ((old @field_table).has(other) or other == result)
  }

  claim (old @field_table).anchor(result.number) is none and result.fingerprint == fingerprint
  claim @mesh.only_trades_land(old @mesh, field, result.number)
    and (old self).twice_area_of(result) == 0
  claim @mesh.has_path(path, field, result.number)
    and @mesh.is_split(old @mesh, field, result.number)

  number = @field_table.next_number()
  first = @mesh.cut(start, end, path, number)
  proof mesh.splitting_keeps_water(old @mesh, @mesh, field, number)
  proof mesh.splitting_keeps_land(old @mesh, @mesh, field, number)
  @field_table.set_side(@mesh.left(first), first)
  @field_table.add(first.reversed(), fingerprint)
}

// Replaces a boundary with the two that meet at a point partway along it, and returns them in
// order. The old handle expires, so that it can't come to mean a shorter boundary.
pub fn ParcelMap.add_junction(edit self, edge: Edge, point: Point) -> (Edge, Edge) fails Refusal {
  claim terminates
  claim if fails {
    identical(self, old self)
  } else {
    @has_divided(old self, edge, point, result.0, result.1)
  }

  // Any point partway along a boundary is accepted while there's room, and a refusal says why not.
  spec whole = (old @mesh).side(edge).segment()
  claim if edge.is_link() {
    fails :not_a_boundary
  } else if not (old self).has_edge(edge) {
    fails :stale_edge
  } else if not whole.has(point) {
    fails :not_on_border(given) and given == point
  } else if not whole.has_inside(point) {
    fails :repeated_point(given) and given == point
  } else if (old @mesh).room() < 2 {
    fails :full
  } else {
    succeeds
  }

  @check_boundary(edge)
  segment = @mesh.segment(edge)
  if not segment.has(point) { fail :not_on_border(point) }
  if point == segment.from or point == segment.to { fail :repeated_point(point) }
  if @mesh.room() < room_per_junction { fail :full }

  @lead_through(edge, point)
}

// Returns the side that leaves a point on this side, after adding a junction there if need be.
fn ParcelMap.junction_at(edit self, side: Edge, point: Point) -> Edge {
  spec whole = (old @mesh).side(side)
  proved require @mesh.is_side(side) and whole.segment().has(point) and point != whole.to
  claim @field_table.has_fields_of(old @field_table) and @mesh.has_land_of(old @mesh)
  claim @mesh.is_side(result) and @mesh.side(result) == Side { ..whole, from: point }
  claim result == side or not (old @mesh).is_side(result)
  claim every edge: Edge {
    if (old @mesh).is_side(edge) {
      @mesh.agrees_with(old @mesh, edge) or (is_either_way(edge, side) and point != whole.from)
    }
  }

  if point == @mesh.origin(side) { side } else { @lead_through(side, point).1 }
}

// Does that for two points. If they're on one side, its handle is only good for the first.
fn ParcelMap.junctions_at(
  edit self,
  a_side: Edge,
  a: Point,
  b_side: Edge,
  b: Point,
) -> (Edge, Edge) {
  spec field = (old @mesh).side(a_side).left
  proved require @mesh.is_side(a_side)
    and @mesh.side(a_side).segment().has(a)
    and a != @mesh.side(a_side).to
  proved require @mesh.is_side(b_side)
    and @mesh.side(b_side).segment().has(b)
    and b != @mesh.side(b_side).to
  proved require a != b and @mesh.side(b_side).left == field
  claim @field_table.has_fields_of(old @field_table) and @mesh.has_land_of(old @mesh)
  claim @mesh.is_side(result.0)
    and @mesh.side(result.0).from == a
    and @mesh.side(result.0).left == field
  claim @mesh.is_side(result.1)
    and @mesh.side(result.1).from == b
    and @mesh.side(result.1).left == field
  claim every edge: Edge {
    was = (old @mesh).side(edge).segment()
    if (old @mesh).is_side(edge) {
      @mesh.agrees_with(old @mesh, edge) or was.has_inside(a) or was.has_inside(b)
    }
  }

  proof geometry.has_either_way(@mesh.side(a_side).segment(), a)
  proof geometry.has_either_way(@mesh.side(b_side).segment(), b)
  if a_side != b_side { return (@junction_at(a_side, a), @junction_at(b_side, b)) }

  is_a_nearer = Segment { from: @mesh.origin(a_side), to: b }.has(a)
  (near, far) = if is_a_nearer { (a, b) } else { (b, a) }
  proof geometry.comes_in_order(@mesh.side(a_side).segment(), a, b)
  rest = @junction_at(a_side, near)
  (from_near, from_far) = @lead_through(rest, far)
  if is_a_nearer { (from_near, from_far) } else { (from_far, from_near) }
}
