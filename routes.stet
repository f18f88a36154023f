// Breadth-first searches for water, which step from field to field and never leave the district.
part of parcels

// `links[i]` leads into `crossed[i]`, and the field where the route starts isn't listed. The water
// is at `ditch_side`, which has the route's last field on its left.
pub data Route { crossed: List<Field>, links: List<Edge>, ditch_side: Edge }

// Finds a way to a ditch that crosses the fewest other fields, or none if the map has no ditch. It
// only looks at fields as far away as the water, but may visit every side of each of those.
pub fn ParcelMap.route_to_water(self, field: Field) -> Route? fails Refusal {
  claim terminates
  claim if @field_table.has(field) { succeeds } else { fails :stale_field }
  claim if succeeds and result is some(route) {
    @is_route(field, route) and not is_near_water(@mesh, field.number, route.crossed.size - 1)
  }

  claim if succeeds and result is none {
    every steps: Int { not is_near_water(@mesh, field.number, steps) }
  }

  claim if succeeds and @has_no_ditch() { result is none }

  // With no ditch, a search would go through the whole map to find nothing.
  first = @first_side(field)
  if @courses.is_empty() {
    proof no_ditch_no_way(self)
    return none
  }

  // For each field that has been reached, its side where the search came in. A Map keeps its order,
  // so this is the queue too.
  var entrances = Map<u32, Edge>(), visited = 0
  var depths: ProofOnly<Depths> = proof_only(SpecMap())
  entrances[field.number] = first
  while visited < entrances.size {
    invariant 0 <= visited <= entrances.size and is_tree(@mesh, entrances, depths, field.number)
    invariant visited == entrances.size
      or is_queue(entrances, depths, depth(depths, entrances.key_at(visited)))
    invariant are_explored(@mesh, entrances, depths, entrances.keys()[..visited])
    decreases (1 << 32) - visited

    spec was = entrances
    spec old_depths = depths
    spec number = entrances.key_at(visited)
    prove entrances.get(number) == entrances.value_at(visited)
    if explore(@mesh, edit entrances, edit depths, entrances.value_at(visited))
        is some(ditch_side) {
      proof water_is_nearest(@mesh, was, old_depths, visited)
      return @retrace(entrances, depths, proof_only(field), ditch_side)
    }

    proof search_goes_on(@mesh, was, old_depths, entrances, depths, visited)
    visited += 1
  }

  prove every steps: Int { not is_near_water(@mesh, field.number, steps) } by {
    no_water_is_nearer(@mesh, entrances, depths, entrances.keys(), steps + 1, field.number, steps)
  }

  none
}

// Walks around a field until it finds a ditch, and adds each neighbor on the way to the search.
fn explore(
  district: Mesh,
  edit entrances: Map<u32, Edge>,
  edit depths: ProofOnly<Depths>,
  first: Edge,
) -> Edge? {
  spec number = district.side(first).left
  spec start = (old entrances).key_at(0)
  spec level = depth(old depths, number)
  proved require entrances.size > 0
    and district.is_sound()
    and district.is_side(first)
    and entrances.has(number)
  proved require is_tree(district, entrances, depths, start) and is_queue(entrances, depths, level)
  claim terminates
  claim is_tree(district, entrances, depths, start) and is_queue(entrances, depths, level)
  claim only_grows(old entrances, old depths, entrances, depths)
  claim if result is some(edge) {
    district.is_side(edge)
      and district.side(edge).left == number
      and district.side(edge).ditch is not none
  } else {
    are_explored(district, entrances, depths, [number])
  }

  spec ring = district.ring(first)
  spec var done = 0
  proof mesh.ring_is_field(district, first)
  for side in district.sides_from(first) {
    invariant 0 <= done <= ring.size and _rest.remaining() == ring[done..]
    invariant is_tree(district, entrances, depths, start) and is_queue(entrances, depths, level)
    invariant only_grows(old entrances, old depths, entrances, depths)
    invariant every edge in ring[..done] { is_crossed(district, entrances, depths, edge) }

    prove ring[..done + 1] == ring[..done] + [side]
      and district.is_side(side)
      and district.side(side).left == number
    if district.ditch(side) is not none { return side }

    enter(district, edit entrances, edit depths, side)
    spec done += 1
  }

  prove ring[..done] == ring
  none
}

// Adds the field across a side to the search, unless it's there already or is the outside.
inline fn enter(
  district: Mesh,
  edit entrances: Map<u32, Edge>,
  edit depths: ProofOnly<Depths>,
  side: Edge,
) {
  spec start = (old entrances).key_at(0)
  spec level = depth(old depths, district.side(side).left)
  proved require entrances.size > 0 and district.is_side(side) and district.side(side).ditch is none
  proved require entrances.has(district.side(side).left)
  proved require is_tree(district, entrances, depths, start) and is_queue(entrances, depths, level)
  claim is_tree(district, entrances, depths, start) and is_queue(entrances, depths, level)
  claim only_grows(old entrances, old depths, entrances, depths)
    and is_crossed(district, entrances, depths, side)

  neighbor = district.right(side)
  if neighbor == outside { return }
  depths = proof_only(
    if entrances.has(neighbor) {
      depths
    } else {
      depths.with_entry(neighbor, Depth { steps: level + 1 })
    }
  )
  _ = entrances.position_or_insert(neighbor, side.reversed())
}

fn ParcelMap.retrace(
  self,
  entrances: Map<u32, Edge>,
  depths: ProofOnly<Depths>,
  start: ProofOnly<Field>,
  ditch_side: Edge,
) -> Route {
  spec end = @mesh.side(ditch_side).left
  proved require is_tree(@mesh, entrances, depths, start.number) and @field_table.has(start)
  proved require @mesh.is_side(ditch_side)
    and @mesh.side(ditch_side).ditch is not none
    and entrances.has(end)
  claim terminates
  claim @is_route(start, result) and result.crossed.size == depth(depths, end)

  var route = Route { crossed: [], links: [], ditch_side }, number = @mesh.left(ditch_side)
  while number != entrances.key_at(0) {
    invariant entrances.has(number)
      and route.crossed.size + depth(depths, number) == depth(depths, end)

    // What's listed so far leads back from the water to this field.
    invariant @is_trail(route.crossed, route.links, end, number)
    decreases depth(depths, number)

    entrance = entrances[number]
    field = @field_table.handle(number) else panic("the search stays in the district")
    proof trail_grows(self, route.crossed, route.links, end, field, entrance)
    route.crossed.push(field)
    route.links.push(entrance.turned_left())
    number = @mesh.right(entrance)
  }

  spec trail = route
  route.crossed.reverse()
  route.links.reverse()
  proof trail_is_route(self, trail, route, start)
  route
}

// Every field, with how many others its route to water crosses, nearest first. It's one search of
// the whole map, outward from the ditches, and is empty if there are none.
pub fn ParcelMap.distances_to_water(self) -> List<(Field, Int)> {
  claim terminates
  claim every entry in result { @is_at_distance(entry.0, entry.1) }
  claim result.all_distinct(entry => entry.0)
    and every i in 1..result.size { result[i - 1].1 <= result[i].1 }

  // No field that has a way to water is left out.
  claim every field: Field {
    every steps: Int {
      if @field_table.has(field) and is_near_water(@mesh, field.number, steps) {
        any entry in result { entry.0 == field }
      }
    }
  }

  claim if @has_no_ditch() { result.is_empty() }

  if @courses.is_empty() {
    proof no_ditch_no_way(self)
    return []
  }

  var found = List<(Field, Int)>(), is_found = List.filled(@field_table.slot_count(), false)

  // Each of these sides has a field on its left that's no further than `distance` from water.
  var entrances = @courses.banks(), distance = 0
  prove every edge in entrances { @mesh.is_side(edge) and @mesh.side(edge).ditch is not none }
  prove every edge: Edge {
    if @mesh.is_side(edge) and @mesh.side(edge).ditch is some(ditch) {
      @courses.has(ditch, edge) and entrances.has(edge)
    }
  }

  while not entrances.is_empty() {
    // Every nearer field is listed, and `entrances` has each way on from those.
    invariant @is_tally(found, is_found, distance)
      and marks_all_within(@mesh, is_found, distance - 1)
      and every edge: Edge {
        if is_frontier(@mesh, is_found, edge) { entrances.has(edge) }
      }

    invariant lead_near_water(@mesh, entrances, distance)
    decreases (is_found.count(is_done => not is_done), entrances.size)

    entrances = @find_fields(edit found, edit is_found, entrances, distance)
    distance += 1
  }

  prove every steps: Int { marks_all_within(@mesh, is_found, steps) } by {
    all_are_marked(@mesh, is_found, steps)
  }

  found
}

// Lists each new field that these sides lead into, and returns the sides that lead on from those.
fn ParcelMap.find_fields(
  self,
  edit found: List<(Field, Int)>,
  edit is_found: List<Bool>,
  entrances: [Edge],
  distance: Int,
) -> List<Edge> {
  proved require distance >= 0
    and @is_tally(found, is_found, distance)
    and marks_all_within(@mesh, is_found, distance - 1)
  proved require lead_near_water(@mesh, entrances, distance)
  proved require every edge: Edge {
    if is_frontier(@mesh, is_found, edge) { entrances.has(edge) }
  }

  claim terminates
  claim @is_tally(found, is_found, distance) and marks_all_within(@mesh, is_found, distance)
  claim lead_near_water(@mesh, result, distance + 1)
  claim every edge: Edge {
    if is_frontier(@mesh, is_found, edge) { result.has(edge) }
  }

  claim is_found.count(is_done => not is_done) + Int(result.size > 0)
    <= (old is_found).count(is_done => not is_done)

  var onward = List<Edge>()
  for i, entrance in entrances {
    invariant every number: u32 {
      if is_marked(old is_found, number) { is_marked(is_found, number) }
    }

    invariant every edge in entrances[..i] {
      @mesh.side(edge).left == outside or is_marked(is_found, @mesh.side(edge).left)
    }

    invariant every edge: Edge {
      if is_frontier(@mesh, is_found, edge) {
        is_frontier(@mesh, old is_found, edge) or onward.has(edge)
      }
    }

    field = @field_table.handle(@mesh.left(entrance)) else continue
    if is_found[field.number] { continue }

    proof tally_grows(self, found, is_found, field, distance)
    is_found[field.number] = true
    found.push((field, distance))
    add_ways_out(@mesh, edit onward, entrance, proof_only(distance))
  }

  proof level_is_done(@mesh, old is_found, is_found, distance)
  onward
}

// Adds the far side of each boundary of the field on the left of `first`.
inline fn add_ways_out(
  district: Mesh,
  edit onward: List<Edge>,
  first: Edge,
  distance: ProofOnly<Int>,
) {
  spec number = district.side(first).left
  proved require district.is_sound() and district.is_side(first)
  proved require is_near_water(district, number, distance)
    and lead_near_water(district, onward, distance + 1)
  claim terminates
  claim lead_near_water(district, onward, distance + 1)
  claim every edge: Edge {
    if (old onward).has(edge) or (district.is_side(edge) and district.side(edge).right == number) {
      onward.has(edge)
    }
  }

  spec ring = district.ring(first)
  spec ways = ring.map(side => side.reversed())
  for side in district.sides_from(first) { onward.push(side.reversed()) }
  prove onward == old onward + ways
  proof mesh.ring_is_field(district, first)
  proof neighbors_are_near(district, ways, number, distance)
  prove every edge: Edge {
    if district.is_side(edge) and district.side(edge).right == number { ways.has(edge) }
  } by {
    prove ring.has(edge.reversed())
  }
}
