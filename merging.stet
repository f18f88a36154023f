// Joining two fields into one.
part of parcels

// Gives all of one field's land to its neighbor, and removes the boundaries between them. The
// absorbed field's handle expires. Only that field is walked, so it's quicker to keep the larger.
pub fn ParcelMap.merge(edit self, kept: Field, absorbed: Field) fails Refusal {
  claim if fails { identical(self, old self) } else { @field_table.has_expired(absorbed) }

  stretch = @stretch_between(absorbed, kept)
  for side in stretch {
    if @mesh.ditch(side) is some(ditch) { fail :ditch_in_the_way(ditch) }
  }

  (from_start, from_end) = @mesh.erase(stretch)
  @field_table.remove(absorbed)
  anchor_fields(edit @field_table, @mesh, from_start)

  // The first of these replaces from_start too, if that runs straight on into from_end.
  joined = @drop_needless_junction(from_end)
  _ = @drop_needless_junction(if @mesh.has(from_start) { from_start } else { joined })
}

// The sides that a field shares with a neighbor, in order. It's refused unless they're one unbroken
// stretch, and the two fields touch nowhere else.
fn ParcelMap.stretch_between(self, field: Field, neighbor: Field) -> List<Edge> fails Refusal {
  var sides = @sides_facing(field, neighbor)
  if sides.is_empty() { fail :not_neighbors }

  // The walk may have set out partway along the stretch.
  start = sides.find_where(side => @mesh.right(@mesh.previous_side(side)) != neighbor.number)
    else fail :would_surround
  sides.rotate_left(start)
  if not @mesh.is_stretch(sides) or @touches_elsewhere(sides[0], sides[sides.size - 1], neighbor) {
    fail :would_surround
  }

  sides
}

// Whether the neighbor comes to any junction of the field that isn't on this stretch. The two would
// then close a ring around the land between that junction and the stretch.
fn ParcelMap.touches_elsewhere(self, first: Edge, last: Edge, neighbor: Field) -> Bool {
  var side = @mesh.next_side(@mesh.next_side(last))
  while side != first {
    if @junction_has(side, neighbor) { return true }
    side = @mesh.next_side(side)
  }

  false
}

// Whether a field is among the others around the junction that a side leaves.
fn ParcelMap.junction_has(self, side: Edge, field: Field) -> Bool {
  var spoke = @mesh.next(side)
  while spoke != side {
    if @mesh.left(spoke) == field.number { return true }
    spoke = @mesh.next(spoke)
  }

  false
}

// Removes the junction that a side leaves, if all that it does is break a straight line. Otherwise
// each split and merge would leave two more behind. Returns the side, or what replaced it.
fn ParcelMap.drop_needless_junction(edit self, side: Edge) -> Edge {
  previous = @mesh.previous_side(side)
  whole = Segment { from: @mesh.origin(previous), to: @mesh.segment(side).to }
  is_needless = @mesh.is_only_way_on(previous, side)
    and whole.has(@mesh.origin(side))
    and @mesh.ditch(previous) == @mesh.ditch(side)

  // There's no room only if the map was full and the merge retired a slot. The junction does no
  // harm, so that's no reason to refuse the merge.
  if not is_needless or @mesh.room() == 0 { return side }

  joined = @mesh.join(previous, side)
  if @mesh.ditch(joined) is some(ditch) {
    @courses.add(ditch, joined)
    @courses.remove(ditch, previous)
    @courses.remove(ditch, side)
  }

  anchor_fields(edit @field_table, @mesh, joined)
  joined
}
