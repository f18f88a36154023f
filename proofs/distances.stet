// Why the search outward from the ditches finds each field at its distance.
part of parcels

spec fn is_marked(marks: [Bool], number: u32) -> Bool { marks.get(number) == true }

// The marked fields are the ones that are listed, in order, and none is further than `distance`.
spec fn ParcelMap.is_tally(self, found: [(Field, Int)], marks: [Bool], distance: Int) -> Bool {
  opaque
  marks.size == @field_table.slot_count()
    and found.all_distinct(entry => entry.0)
    and (every i in 1..found.size { found[i - 1].1 <= found[i].1 })
    and (every entry in found {
      entry.1 <= distance and @is_at_distance(entry.0, entry.1) and is_marked(marks, entry.0.number)
    })
    and every field: Field {
      if @field_table.has(field) and is_marked(marks, field.number) {
        any entry in found { entry.0 == field }
      }
    }
}

// Water or a marked field is on this side's right, and the field on its left isn't marked yet.
spec fn is_frontier(district: Mesh, marks: [Bool], edge: Edge) -> Bool {
  side = district.side(edge)
  district.is_side(edge)
    and side.left != outside
    and not is_marked(marks, side.left)
    and (side.ditch is not none or is_marked(marks, side.right))
}

spec fn lead_near_water(district: Mesh, entrances: [Edge], distance: Int) -> Bool {
  every edge in entrances {
    district.is_side(edge)
      and (district.side(edge).left == outside
        or is_near_water(district, district.side(edge).left, distance))
  }
}

spec fn marks_all_within(district: Mesh, marks: [Bool], distance: Int) -> Bool {
  every number: u32 {
    if is_near_water(district, number, distance) { is_marked(marks, number) }
  }
}

// Once every field that's nearer is marked, so is each at this distance whose entrances are done.
proof fn level_is_done(district: Mesh, old_marks: [Bool], marks: [Bool], distance: Int) {
  require marks_all_within(district, old_marks, distance - 1)
  require every number: u32 {
    if is_marked(old_marks, number) { is_marked(marks, number) }
  }

  require every edge: Edge {
    if is_frontier(district, old_marks, edge) { is_marked(marks, district.side(edge).left) }
  }

  claim marks_all_within(district, marks, distance)
}

proof fn all_are_marked(district: Mesh, marks: [Bool], distance: Int) {
  require every edge: Edge { not is_frontier(district, marks, edge) }
  decreases max(distance + 1, 0)
  claim marks_all_within(district, marks, distance)

  if distance >= 0 { all_are_marked(district, marks, distance - 1) }
}

proof fn tally_grows(
  map: ParcelMap,
  found: [(Field, Int)],
  marks: [Bool],
  field: Field,
  distance: Int,
) {
  require map.is_tally(found, marks, distance), map.is_at_distance(field, distance)
  require field.number < marks.size,
    not is_marked(marks, field.number),
    0 <= distance <= Int.max_value()
  claim map.is_tally(found + [(field, distance)], marks.with_item_at(field.number, true), distance)
}

proof fn neighbors_are_near(district: Mesh, sides: [Edge], number: u32, distance: Int) {
  require is_near_water(district, number, distance)
  require every edge in sides {
    district.is_side(edge) and district.side(edge).right == number
  }

  claim lead_near_water(district, sides, distance + 1)
}
