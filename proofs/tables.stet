// Why the table of fields and the index of ditches still agree with the mesh after a change.
part of parcels

proof fn merge_keeps_fields(
  was: Mesh,
  now: Mesh,
  old_table: FieldTable,
  table: FieldTable,
  side: Edge,
  absorbed: u32,
) {
  spec kept = now.side(side).left

  require lists_fields(old_table, was), now.is_merged(was, kept, absorbed), now.is_side(side)
  require kept != absorbed, kept != outside, absorbed != outside
  require every number: u32 {
    table.anchor(number)
      == if number == kept {
        side
      } else if number == absorbed {
        none
      } else {
        old_table.anchor(number)
      }
  }

  claim lists_fields(table, now)
}

proof fn merge_keeps_ditches(
  was: Mesh,
  now: Mesh,
  index: Courses,
  stretch: [Edge],
  kept: u32,
  absorbed: u32,
) {
  require lists_ditches(index, was), now.is_merged(was, kept, absorbed)
  require was.lists_facing(stretch, absorbed, kept),
    every side in stretch { was.side(side).ditch is none }
  claim lists_ditches(index, now) and now.has_water_of(was)

  prove every edge: Edge {
    if was.is_side(edge) and was.side(edge).is_between(kept, absorbed) {
      was.side(edge).ditch is none
    }
  }
}

proof fn redrawing_keeps_ditches(
  was: Mesh,
  now: Mesh,
  old_index: Courses,
  index: Courses,
  first: Edge,
  last: Edge,
  new_first: Edge,
  new_last: Edge,
) {
  spec dug = was.side(first).ditch

  require lists_ditches(old_index, was), now.has_replaced(was, first, last, new_first, new_last)
  require was.side(last).ditch == dug,
    now.side(new_first).ditch == dug,
    now.side(new_last).ditch == dug
  require every ditch: Ditch {
    every edge: Edge {
      is_old = is_either_way(edge, first) or is_either_way(edge, last)
      is_new = is_either_way(edge, new_first) or is_either_way(edge, new_last)
      index.has(ditch, edge)
        == if dug == ditch and (is_old or is_new) { not is_old } else { old_index.has(ditch, edge) }
    }
  }

  claim lists_ditches(index, now)

  prove every ditch: Ditch {
    every edge: Edge {
      index.has(ditch, edge) == (now.is_side(edge) and now.side(edge).ditch == ditch)
    }
  }
}

proof fn all_neighbors_are_noted(map: ParcelMap, field: Field, found: Set<Field>) {
  require every edge: Edge {
    if map.is_side_of(edge, field) { map.has_noted(found, edge.reversed()) }
  }

  claim every other: Field {
    if map.are_neighbors(field, other) { found.keys().has(other) }
  }

  prove every other: Field {
    if map.are_neighbors(field, other) { found.has(other) }
  }
}

proof fn fields_cover_district(map: ParcelMap, fields: [Field]) {
  require fields.all_distinct(field => field),
    every field: Field { fields.has(field) == map.field_table.has(field) }
  claim fields.sum(field => map.twice_area_of(field)) == map.twice_whole_area()

  numbers = fields.map(field => field.number)
  prove every field in fields { map.field_table.has(field) and field.number != outside }
  prove numbers.all_distinct(number => number) and not numbers.has(outside)
  prove every number: u32 {
    if map.field_table.anchor(number) is not none { numbers.has(number) }
  } by {
    if map.field_table.anchor(number) is not none {
      if map.field_table.handle(number) is some(field) { prove fields.has(field) }
    }
  }

  mesh.all_land_cancels(map.mesh, numbers + [outside])
  prove numbers.sum(number => map.mesh.land(number))
    == fields.sum(field => map.twice_area_of(field))
}
