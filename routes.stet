// Breadth-first searches for water, which step from field to field and never leave the district.
part of parcels

// `links[i]` leads into `crossed[i]`, and the field where the route starts isn't listed. The water
// is at `ditch_side`, which has the route's last field on its left.
pub data Route { crossed: List<Field>, links: List<Edge>, ditch_side: Edge }

// Finds a way to a ditch that crosses the fewest other fields, or none if the map has no ditch. It
// only looks at fields as far away as the water, however large the map is.
pub fn ParcelMap.route_to_water(self, field: Field) -> Route? fails Refusal {
  // For each field that has been reached, its side where the search came in. A Map keeps its order,
  // so this is the queue too.
  var entrances = Map.of_pairs([(field.number, @first_side(field))]), visited = 0
  while visited < entrances.size {
    invariant every _, side in entrances { @mesh.is_side(side) }

    proof mesh.ring_is_field(@mesh, entrances.value_at(visited))
    for side in @mesh.sides_from(entrances.value_at(visited)) {
      invariant every _, entrance in entrances { @mesh.is_side(entrance) }
      invariant every later in _rest.remaining() { @mesh.is_side(later) }

      if @mesh.ditch(side) is not none { return @retrace(entrances, side) }

      neighbor = @mesh.right(side)
      if neighbor != outside { _ = entrances.position_or_insert(neighbor, side.reversed()) }
    }

    visited += 1
  }

  none
}

fn ParcelMap.retrace(self, entrances: Map<u32, Edge>, ditch_side: Edge) -> Route {
  var route = Route { crossed: [], links: [], ditch_side }, number = @mesh.left(ditch_side)
  while number != entrances.key_at(0) {
    entrance = entrances[number]
    route.crossed.push(@field_table.handle(number) else panic("the search stays in the district"))
    route.links.push(entrance.turned_left())
    number = @mesh.right(entrance)
  }

  route.crossed.reverse()
  route.links.reverse()
  route
}

// Every field, with how many others its route to water crosses, nearest first. It's one search of
// the whole map, outward from the ditches, and is empty if there are none.
pub fn ParcelMap.distances_to_water(self) -> List<(Field, Int)> {
  var found = List<(Field, Int)>(), is_found = List.filled(@field_table.slot_count(), false)

  // Each of these sides has a field on its left that's no further than `distance` from water.
  var entrances = @courses.banks(), distance = 0
  while not entrances.is_empty() {
    for entrance in entrances.take() {
      field = @field_table.handle(@mesh.left(entrance)) else continue
      if replace(edit is_found[field.number], true) { continue }

      found.push((field, distance))
      for side in @mesh.sides_from(entrance) { entrances.push(side.reversed()) }
    }

    distance += 1
  }

  found
}
