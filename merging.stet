// Joining two fields into one.
part of parcels

// Gives all of one field's land to its neighbor, and removes the boundaries between them. The
// absorbed field's handle expires. It's quicker to keep the larger, since each corner of the other
// is visited, at the cost of the boundaries that meet there or, if fewer, the kept field's sides.
pub fn ParcelMap.merge(edit self, kept: Field, absorbed: Field) fails Refusal {
  claim if fails { identical(self, old self) } else { @field_table.has_expired(absorbed) }
  claim terminates

  // Only neighbors merge, and these reasons for a refusal are true.
  claim if succeeds { (old self).are_neighbors(absorbed, kept) }
  claim if fails :not_neighbors { not (old self).are_neighbors(absorbed, kept) }
  claim if fails :stale_field {
    not (old self).has_field(absorbed) or not (old self).has_field(kept)
  }

  claim if fails :ditch_in_the_way(ditch) { (old self).runs_between(ditch, absorbed, kept) }

  claim succeeds
    or fails :not_neighbors
    or fails :stale_field
    or fails :ditch_in_the_way(_)
    or (fails :would_surround and (old self).are_neighbors(absorbed, kept))

  // The field that's kept has exactly the area of both, and no other field's changes.
  claim if succeeds {
    @twice_area_of(kept) == (old self).twice_area_of(kept) + (old self).twice_area_of(absorbed)
      and every other: Field {
        if @field_table.has(other) and other != kept {
          @twice_area_of(other) == (old self).twice_area_of(other)
        }
      }
  }

  // Every other field keeps its handle.
  claim if succeeds {
    every other: Field {
      @field_table.has(other) == ((old @field_table).has(other) and other != absorbed)
    }
  }

  // So does every boundary that has no junction in common with those between the two.
  claim if succeeds {
    every edge: Edge {
      was = (old @mesh).side(edge)
      if (old @mesh).is_side(edge) {
        @keeps(old self, edge)
          or (old self).is_on_line_between(was.from, kept, absorbed)
          or (old self).is_on_line_between(was.to, kept, absorbed)
      }
    }
  }

  stretch = @stretch_between(absorbed, kept)
  for side in stretch {
    prove @is_side_of(side, absorbed) and @is_side_of(side.reversed(), kept)
    if @mesh.ditch(side) is some(ditch) { fail :ditch_in_the_way(ditch) }
  }

  (from_start, from_end) = @erase(stretch, absorbed)
  prove (old self).is_on_line_between(@mesh.side(from_start).from, kept, absorbed) by {
    prove (old @mesh).is_side(stretch[0])
  }

  prove (old self).is_on_line_between(@mesh.side(from_end).from, kept, absorbed) by {
    prove (old @mesh).is_side(stretch[stretch.size - 1].reversed())
  }

  @drop_needless_junctions(from_end, from_start)
}

fn ParcelMap.erase(edit self, stretch: [Edge], absorbed: Field) -> (Edge, Edge) {
  spec first = (old @mesh).side(stretch[0])
  proved require @mesh.is_whole_stretch(stretch)
    and @is_side_of(stretch[0], absorbed)
    and first.right != outside
  proved require every side in stretch { @mesh.side(side).ditch is none }
  claim @field_table.has_expired(absorbed)
    and @mesh.is_merged(old @mesh, first.right, absorbed.number)
  claim every other: Field {
    @field_table.has(other) == ((old @field_table).has(other) and other != absorbed)
  }

  claim (old @mesh).only_trades_land(@mesh, first.right, absorbed.number)
    and @twice_area_of(absorbed) == 0
  claim result.0 != result.1 and @mesh.side(result.0).left == @mesh.side(result.1).left
  claim @mesh.is_side(result.0) and @mesh.side(result.0).from == first.from
  claim @mesh.is_side(result.1)
    and @mesh.side(result.1).from == (old @mesh).side(stretch[stretch.size - 1]).to

  (from_start, from_end) = @mesh.erase(stretch)
  proof mesh.merging_keeps_land(old @mesh, @mesh, first.right, absorbed.number)
  @field_table.remove(absorbed)
  @field_table.set_side(@mesh.left(from_start), from_start)
  proof merge_keeps_fields(
    old @mesh,
    @mesh,
    old @field_table,
    @field_table,
    from_start,
    absorbed.number,
  )
  proof merge_keeps_ditches(old @mesh, @mesh, @courses, stretch, first.right, absorbed.number)
  (from_start, from_end)
}

// Removes the junctions that two sides leave, if they're needless.
fn ParcelMap.drop_needless_junctions(edit self, a: Edge, b: Edge) {
  proved require @mesh.is_side(a) and @mesh.is_side(b) and a != b
  proved require @mesh.side(a).left == @mesh.side(b).left
  claim @field_table.has_fields_of(old @field_table) and @mesh.has_land_of(old @mesh)
  claim every edge: Edge {
    was = (old @mesh).side(edge)
    if (old @mesh).is_side(edge) {
      @mesh.agrees_with(old @mesh, edge)
        or was.ends_at((old @mesh).side(a).from)
        or was.ends_at((old @mesh).side(b).from)
    }
  }

  // The first of these replaces b too, if that runs straight on into a.
  joined = @drop_needless_junction(a)
  _ = @drop_needless_junction(if @mesh.has(b) { b } else { joined })
}

// The sides that a field shares with a neighbor, in order. It's refused unless they're one unbroken
// stretch, and the two fields touch nowhere else.
fn ParcelMap.stretch_between(self, field: Field, neighbor: Field) -> List<Edge> fails Refusal {
  claim if succeeds { @are_neighbors(field, neighbor) }
  claim if fails :not_neighbors { not @are_neighbors(field, neighbor) }
  claim if fails :stale_field {
    not @field_table.has(field) or not @field_table.has(neighbor)
  }

  claim succeeds
    or fails :not_neighbors
    or fails :stale_field
    or (fails :would_surround and @are_neighbors(field, neighbor))
  claim if succeeds {
    @mesh.is_whole_stretch(result) and @mesh.lists_facing(result, field.number, neighbor.number)
  }

  var sides = @sides_facing(field, neighbor)
  if sides.is_empty() { fail :not_neighbors }
  prove @are_neighbors(field, neighbor) by { prove sides.has(sides[0]) }

  // The walk may have set out partway along the stretch.
  start = sides.find_where(side => @mesh.right(@mesh.previous_side(side)) != neighbor.number)
    else panic("no field is surrounded by another")
  sides.rotate_left(start)
  prove @mesh.lists_facing(sides, field.number, neighbor.number)
    and sides.has(sides[0])
    and sides.has(sides[sides.size - 1])
  if not @mesh.is_stretch(sides) or @mesh.touches_elsewhere(sides[0], sides[sides.size - 1]) {
    fail :would_surround
  }

  sides
}

// Removes the junction that a side leaves, if all that it does is break a straight line. Otherwise
// each split and merge would leave two more behind. Returns the side, or what replaced it.
fn ParcelMap.drop_needless_junction(edit self, side: Edge) -> Edge {
  spec junction = (old @mesh).side(side).from
  proved require @mesh.is_side(side)
  claim @field_table.has_fields_of(old @field_table) and @mesh.has_land_of(old @mesh)
  claim @mesh.is_side(result)
  claim every edge: Edge {
    if (old @mesh).is_side(edge)
        and (old @mesh).side(edge).left == (old @mesh).side(side).left
        and edge != side {
      @mesh.agrees_with(old @mesh, edge)
        or (not @mesh.is_side(edge) and @mesh.side(result).from == (old @mesh).side(edge).from)
    }
  }

  claim every edge: Edge {
    if (old @mesh).is_side(edge) {
      @mesh.agrees_with(old @mesh, edge) or (old @mesh).side(edge).ends_at(junction)
    }
  }

  previous = @mesh.previous_side(side)
  whole = Segment { from: @mesh.origin(previous), to: @mesh.segment(side).to }
  is_needless = @mesh.is_only_way_on(previous, side)
    and whole.has(@mesh.origin(side))
    and @mesh.ditch(previous) == @mesh.ditch(side)

  // There's no room only if the map was full and the merge retired a slot. The junction does no
  // harm, so that's no reason to refuse the merge.
  if not is_needless or @mesh.room() == 0 { return side }

  joined = @mesh.join(previous, side)
  proof mesh.leading_keeps_water(@mesh, old @mesh, joined, junction, previous, side)
  proof mesh.leading_moves_triangle(@mesh, old @mesh, joined, junction, previous, side)
  update_tables(
    edit @field_table,
    edit @courses,
    proof_only(old @mesh),
    @mesh,
    previous,
    side,
    joined,
    joined,
  )
  joined
}
