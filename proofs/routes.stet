// Why the search from one field finds the nearest water.
part of parcels

// How many fields the search crossed to reach each one.
type Depths = SpecMap<u32, Depth>
spec data Depth { steps: Int }

spec fn depth(depths: Depths, number: u32) -> Int { depths.get(number)?.steps else 0 }

// Each field but the first was entered from one that's a step nearer.
spec fn is_tree(district: Mesh, entrances: Map<u32, Edge>, depths: Depths, start: u32) -> Bool {
  entrances.size > 0 and entrances.key_at(0) == start and every number: u32 {
    if entrances.get(number) is some(edge) {
      parent = district.side(edge).right
      district.is_side(edge)
        and district.side(edge).left == number
        and number != outside
        and if number == start {
          depth(depths, number) == 0
        } else {
          entrances.has(parent)
            and depth(depths, number) == depth(depths, parent) + 1
            and depth(depths, number) > 0
        }
    }
  }
}

// The fields are in order of depth, and none is more than a step beyond `level`.
spec fn is_queue(entrances: Map<u32, Edge>, depths: Depths, level: Int) -> Bool {
  every j in 0..entrances.size {
    depth(depths, entrances.key_at(j)) <= level + 1 and every i in 0..j {
      depth(depths, entrances.key_at(i)) <= depth(depths, entrances.key_at(j))
    }
  }
}

// A side has no ditch, and the search has reached what's across it in good time.
spec fn is_crossed(district: Mesh, entrances: Map<u32, Edge>, depths: Depths, edge: Edge) -> Bool {
  side = district.side(edge)
  side.ditch is none
    and (side.right == outside
      or (entrances.has(side.right) and depth(depths, side.right) <= depth(depths, side.left) + 1))
}

// That's true of every side of these fields.
spec fn are_explored(
  district: Mesh,
  entrances: Map<u32, Edge>,
  depths: Depths,
  numbers: [u32],
) -> Bool {
  every edge: Edge {
    if district.is_side(edge) and numbers.has(district.side(edge).left) {
      is_crossed(district, entrances, depths, edge)
    }
  }
}

// The search has only added fields, and kept the depths of those that it had.
spec fn only_grows(
  was: Map<u32, Edge>,
  old_depths: Depths,
  now: Map<u32, Edge>,
  depths: Depths,
) -> Bool {
  was.size <= now.size
    and (every i in 0..was.size { now.key_at(i) == was.key_at(i) })
    and every number: u32 {
      if was.has(number) {
        now.has(number) and depth(depths, number) == depth(old_depths, number)
      }
    }
}

proof fn no_ditch_no_way(map: ParcelMap) {
  require map.courses.is_empty()
  claim every number: u32 {
    every steps: Int { not is_near_water(map.mesh, number, steps) }
  }

  prove every edge: Edge {
    if map.mesh.side(edge).ditch is some(ditch) {
      map.courses.has(ditch, edge) == map.mesh.is_side(edge)
    }
  }

  prove every steps: Int {
    every number: u32 { not is_near_water(map.mesh, number, steps) }
  } by {
    no_ditch_is_near(map, steps)
  }
}

proof fn no_ditch_is_near(map: ParcelMap, steps: Int) {
  require map.has_no_ditch()
  decreases max(steps + 1, 0)
  claim every number: u32 { not is_near_water(map.mesh, number, steps) }

  if steps >= 0 { no_ditch_is_near(map, steps - 1) }
}

proof fn no_water_is_nearer(
  district: Mesh,
  entrances: Map<u32, Edge>,
  depths: Depths,
  explored: [u32],
  level: Int,
  number: u32,
  steps: Int,
) {
  require are_explored(district, entrances, depths, explored)
  require every other: u32 {
    if entrances.has(other) and depth(depths, other) < level { explored.has(other) }
  }

  require entrances.has(number), depth(depths, number) + steps < level
  decreases max(steps + 1, 0)
  claim not is_near_water(district, number, steps)

  if steps >= 0 {
    prove every edge: Edge {
      if district.is_side(edge) and district.side(edge).left == number {
        district.side(edge).ditch is none
          and not is_near_water(district, district.side(edge).right, steps - 1)
      }
    } by {
      if district.side(edge).right != outside {
        no_water_is_nearer(
          district,
          entrances,
          depths,
          explored,
          level,
          district.side(edge).right,
          steps - 1,
        )
      }
    }
  }
}

// Every field that's nearer than the one being visited has been explored, and had no ditch.
proof fn water_is_nearest(district: Mesh, entrances: Map<u32, Edge>, depths: Depths, visited: Int) {
  spec level = depth(depths, entrances.key_at(visited))

  require 0 <= visited < entrances.size, depth(depths, entrances.key_at(0)) == 0
  require is_queue(entrances, depths, level),
    are_explored(district, entrances, depths, entrances.keys()[..visited])

  claim not is_near_water(district, entrances.key_at(0), level - 1)

  keys = entrances.keys()

  no_water_is_nearer(
    district,
    entrances,
    depths,
    keys[..visited],
    level,
    entrances.key_at(0),
    level - 1,
  )
}

proof fn search_goes_on(
  district: Mesh,
  was: Map<u32, Edge>,
  old_depths: Depths,
  now: Map<u32, Edge>,
  depths: Depths,
  visited: Int,
) {
  require 0 <= visited < was.size, only_grows(was, old_depths, now, depths)
  require is_queue(now, depths, depth(old_depths, was.key_at(visited)))
  require are_explored(district, was, old_depths, was.keys()[..visited])
  require are_explored(district, now, depths, [was.key_at(visited)])
  claim are_explored(district, now, depths, now.keys()[..visited + 1])
  claim visited + 1 == now.size or is_queue(now, depths, depth(depths, now.key_at(visited + 1)))

  prove now.keys()[..visited + 1] == was.keys()[..visited] + [was.key_at(visited)]
}

// These fields and links lead backward, from the field numbered `end` to the one numbered
// `reached`.
spec fn ParcelMap.is_trail(self, fields: [Field], links: [Edge], end: u32, reached: u32) -> Bool {
  fields.size == links.size
    and end == (if fields.size == 0 { reached } else { fields[0].number })
    and every i, link in links {
      @is_side_of(link.turned_right(), fields[i])
        and @mesh.is_side(link.turned_left())
        and @mesh.side(link.turned_left()).left
          == if i + 1 == fields.size { reached } else { fields[i + 1].number }
    }
}

proof fn trail_grows(
  map: ParcelMap,
  fields: [Field],
  links: [Edge],
  end: u32,
  field: Field,
  entrance: Edge,
) {
  require map.is_trail(fields, links, end, field.number), map.is_side_of(entrance, field)
  claim map.is_trail(
    fields + [field],
    links + [entrance.turned_left()],
    end,
    map.mesh.side(entrance).right,
  )

  prove entrance.turned_left().turned_right() == entrance
    and entrance.turned_left().turned_left() == entrance.reversed()
}

proof fn trail_is_route(map: ParcelMap, trail: Route, route: Route, start: Field) {
  require map.field_table.has(start),
    map.is_trail(trail.crossed, trail.links, map.mesh.side(route.ditch_side).left, start.number)
  require map.mesh.is_side(route.ditch_side), map.mesh.side(route.ditch_side).ditch is not none
  require route.crossed == trail.crossed.reversed(), route.links == trail.links.reversed()
  claim map.is_route(start, route)
}
