// What makes a map sound, and the words that its claims are written in.
part of parcels

// The table has just the mesh's fields, each with one of its own sides.
spec fn lists_fields(table: FieldTable, district: Mesh) -> Bool {
  (every number: u32 {
    if table.anchor(number) is some(edge) {
      district.is_side(edge) and district.side(edge).left == number
    }
  })
    and every edge: Edge {
      if district.is_side(edge) {
        district.side(edge).left == outside or table.anchor(district.side(edge).left) is not none
      }
    }
}

// The index has just the mesh's ditches.
spec fn lists_ditches(index: Courses, district: Mesh) -> Bool {
  every ditch: Ditch {
    every edge: Edge {
      index.has(ditch, edge) == (district.is_side(edge) and district.side(edge).ditch == ditch)
    }
  }
}

// Whether a field is on the map, and this is a boundary that has it on its left.
spec fn ParcelMap.is_side_of(self, edge: Edge, field: Field) -> Bool {
  @field_table.has(field) and @mesh.is_side(edge) and @mesh.side(edge).left == field.number
}

spec fn ParcelMap.twice_area_of(self, field: Field) -> Int { @mesh.land(field.number) }

// `fields` claims that their areas add up to this.
spec fn ParcelMap.twice_whole_area(self) -> Int { -@mesh.land(outside) }

// Each side of an outline is a boundary between one field and the outside.
spec fn ParcelMap.is_bordered_by(self, outline: [Point]) -> Bool {
  any number: u32 {
    @mesh.has_path(polygon.closed(outline), number, outside)
      or @mesh.has_path(polygon.closed(outline), outside, number)
  }
}

// Two fields are on opposite sides of a boundary that has some length.
spec fn ParcelMap.are_neighbors(self, a: Field, b: Field) -> Bool {
  any edge: Edge {
    @is_side_of(edge, a)
      and @is_side_of(edge.reversed(), b)
      and @mesh.side(edge).from != @mesh.side(edge).to
  }
}

// A ditch runs along a side of the field that has some length.
spec fn ParcelMap.is_beside(self, field: Field, ditch: Ditch) -> Bool {
  any edge: Edge {
    @is_side_of(edge, field)
      and @mesh.side(edge).ditch == ditch
      and @mesh.side(edge).from != @mesh.side(edge).to
  }
}

// A ditch runs along a boundary that two fields share. It isn't enough that both are beside it.
spec fn ParcelMap.runs_between(self, ditch: Ditch, a: Field, b: Field) -> Bool {
  any edge: Edge {
    @is_side_of(edge, a) and @is_side_of(edge.reversed(), b) and @mesh.side(edge).ditch == ditch
  }
}

// The field on a boundary's left is in this set, if there's such a field.
spec fn ParcelMap.has_noted(self, found: Set<Field>, edge: Edge) -> Bool {
  every field: Field {
    if @is_side_of(edge, field) { found.has(field) }
  }
}

// Whether a number in the mesh stands for this field, or for the outside if that's none.
spec fn ParcelMap.stands_for(self, number: u32, land: Field?) -> Bool {
  if land is some(field) {
    @field_table.has(field) and field.number == number
  } else {
    number == outside
  }
}

// One boundary's ditch has been set, and nothing else has changed.
spec fn ParcelMap.has_only_dug(self, earlier: ParcelMap, edge: Edge, ditch: Ditch?) -> Bool {
  identical(@field_table, earlier.field_table)
    and @mesh.is_side(edge)
    and @mesh.side(edge) == Side { ..earlier.mesh.side(edge), ditch }
    and every other: Edge {
      is_either_way(other, edge) or @mesh.agrees_with(earlier.mesh, other)
    }
}

// The sides that a walk around a field visits, and the points where they start.
spec fn ParcelMap.ring_of(self, field: Field) -> [Edge] {
  first = @field_table.anchor(field.number) else return []
  @mesh.ring(first)
}

spec fn ParcelMap.corners_of(self, field: Field) -> [Point] {
  @ring_of(field).map(side => @mesh.side(side).from)
}

// A boundary of the earlier map still has its handle, its ends and its ditch.
spec fn ParcelMap.keeps(self, earlier: ParcelMap, edge: Edge) -> Bool {
  (now, was) = (@mesh.side(edge), earlier.mesh.side(edge))
  @mesh.is_side(edge) and now.from == was.from and now.to == was.to and now.ditch == was.ditch
}

// A boundary has given way to its two halves, no land has moved, and nothing else has changed.
spec fn ParcelMap.has_divided(
  self,
  earlier: ParcelMap,
  edge: Edge,
  point: Point,
  first: Edge,
  last: Edge,
) -> Bool {
  @field_table.has_fields_of(earlier.field_table)
    and @mesh.has_land_of(earlier.mesh)
    and @mesh.is_led_through(earlier.mesh, edge, point, first, last)
}

// A boundary has given way to the two that meet at a point, the triangle between them has changed
// hands, and nothing else has changed.
spec fn ParcelMap.has_bent(
  self,
  earlier: ParcelMap,
  edge: Edge,
  point: Point,
  first: Edge,
  last: Edge,
) -> Bool {
  @field_table.has_fields_of(earlier.field_table)
    and @mesh.has_moved_triangle(earlier.mesh, earlier.mesh.side(edge), point)
    and @mesh.is_led_through(earlier.mesh, edge, point, first, last)
}

// The way through a point from one end of a side to the other keeps clear of its field's border.
spec fn ParcelMap.bend_keeps_clear(self, side: Edge, point: Point) -> Bool {
  corners = @mesh.ring(side).map(edge => @mesh.side(edge).from)
  survey.keeps_clear(corners, [@mesh.side(side).from, point, @mesh.side(side).to])
}

spec fn is_outer(side: Side) -> Bool { side.left == outside or side.right == outside }

// Whether a point is a junction on a boundary between two fields.
spec fn ParcelMap.is_on_line_between(self, point: Point, a: Field, b: Field) -> Bool {
  any edge: Edge {
    @mesh.is_side(edge)
      and @mesh.side(edge).is_between(a.number, b.number)
      and @mesh.side(edge).from == point
  }
}

spec fn ParcelMap.has_no_ditch(self) -> Bool {
  every edge: Edge { not @mesh.is_side(edge) or @mesh.side(edge).ditch is none }
}

// Whether water can be reached from a field by crossing at most this many others. Each step is over
// a boundary, and stays in the district.
spec fn is_near_water(district: Mesh, number: u32, steps: Int) -> Bool {
  opaque

  decreases max(steps + 1, 0)

  steps >= 0 and number != outside and any edge: Edge {
    side = district.side(edge)
    district.is_side(edge)
      and side.left == number
      and (side.ditch is not none or is_near_water(district, side.right, steps - 1))
  }
}

spec fn ParcelMap.is_at_distance(self, field: Field, steps: Int) -> Bool {
  @field_table.has(field)
    and is_near_water(@mesh, field.number, steps)
    and not is_near_water(@mesh, field.number, steps - 1)
}

// A route leads from this field over each of its links in turn, to a field that has a ditch.
spec fn ParcelMap.is_route(self, field: Field, route: Route) -> Bool {
  stops = [field] + route.crossed
  route.links.size == route.crossed.size
    and (every i, link in route.links {
      @is_side_of(link.turned_left(), stops[i]) and @is_side_of(link.turned_right(), stops[i + 1])
    })
    and @is_side_of(route.ditch_side, stops[route.crossed.size])
    and @mesh.side(route.ditch_side).ditch is not none
}

// Each of these is a side of the field whose number is its position.
spec fn are_first_sides(district: Mesh, firsts: [Edge]) -> Bool {
  every i, first in firsts {
    district.is_side(first) and district.side(first).left == i and i != outside
  }
}

// A run goes along just this boundary, and has its ditch.
spec fn ParcelMap.is_course_of(self, edge: Edge, run: Run) -> Bool {
  side = @mesh.side(edge)
  @mesh.is_side(edge) and side.ditch == run.ditch and run.path == [side.from, side.to]
}
