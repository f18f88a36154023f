// Joining two fields into one.
part of parcels

// Gives all of one field's land to its neighbor, and removes the boundaries between them. The
// absorbed field's handle expires. Only that field is walked, so it's quicker to keep the larger.
pub fn ParcelMap.merge(edit self, kept: Field, absorbed: Field) fails Refusal {
  claim if fails { identical(self, old self) } else { @field_table.has_expired(absorbed) }

  shared_sides = @sides_facing(absorbed, kept)
  if shared_sides.is_empty() { fail :not_neighbors }
  (first, last) = @ends_of_stretch(shared_sides[0])
  if @touches_elsewhere(first, last, kept) { fail :would_surround }
  for side in shared_sides {
    if @mesh.ditch(side) is some(ditch) { fail :ditch_in_the_way(ditch) }
  }

  // These will leave the stretch's two ends, with the merged field on their left.
  absorbed_side = @mesh.next_side(last)
  kept_side = @mesh.next_side(first.reversed())

  @mesh.set_left_until(absorbed_side, first, kept.number)
  for side in shared_sides { @mesh.remove(side) }
  @anchor_fields(kept_side)

  // The first of these replaces kept_side too, if that runs straight on into absorbed_side.
  joined = @drop_needless_junction(absorbed_side)
  _ = @drop_needless_junction(if @mesh.has(kept_side) { kept_side } else { joined })
  @field_table.remove(absorbed)
}

// The first and last of the unbroken run of sides that have the same two fields as this one.
fn ParcelMap.ends_of_stretch(self, side: Edge) -> (Edge, Edge) {
  neighbor = @mesh.right(side)
  var first = side, last = side
  while @mesh.right(@mesh.previous_side(first)) == neighbor { first = @mesh.previous_side(first) }
  while @mesh.right(@mesh.next_side(last)) == neighbor { last = @mesh.next_side(last) }
  (first, last)
}

// Whether the neighbor comes to any junction of the field that isn't on this stretch. The two would
// then close a ring around the land between that junction and the stretch.
fn ParcelMap.touches_elsewhere(self, first: Edge, last: Edge, neighbor: Field) -> Bool {
  var side = @mesh.next_side(@mesh.next_side(last))
  while side != first {
    if @junction_has(side, neighbor) { return true }
    side = @mesh.next_side(side)
  }

  false
}

// Whether a field is among the others around the junction that a side leaves.
fn ParcelMap.junction_has(self, side: Edge, field: Field) -> Bool {
  var spoke = @mesh.next(side)
  while spoke != side {
    if @mesh.left(spoke) == field.number { return true }
    spoke = @mesh.next(spoke)
  }

  false
}

// Removes the junction that a side leaves, if all that it does is break a straight line. Otherwise
// each split and merge would leave two more behind. Returns the side, or what replaced it.
fn ParcelMap.drop_needless_junction(edit self, side: Edge) -> Edge {
  previous = @mesh.previous_side(side)
  whole = Segment { from: @mesh.origin(previous), to: @mesh.segment(side).to }
  is_needless = @mesh.next(previous.reversed()) == side
    and whole.has(@mesh.origin(side))
    and @mesh.ditch(previous) == @mesh.ditch(side)

  // There's no room only if the map was full and the merge retired a slot. The junction does no
  // harm, so that's no reason to refuse the merge.
  if not is_needless or @mesh.room() == 0 { return side }
  @redraw([previous, side], [whole.from, whole.to])
}
