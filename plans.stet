// Loading a map from a plan, and writing it out again.
part of parcels

// Makes a map of a plan, and returns it with each parcel's field, in the plan's order. Its
// junctions are just the points that the plan lists. edge_limit is as for `new`.
pub fn ParcelMap.load(plan: Plan, edge_limit: EdgeLimit = max_edges) -> (ParcelMap, List<Field>)
    fails Mistake {
  claim terminates

  // Each parcel has a field of its own with exactly its area, and there are no others.
  claim if succeeds {
    (map, fields) = result
    fields.size == plan.parcels.size
      and fields.all_distinct(field => field)
      and (every field: Field { fields.has(field) == map.has_field(field) })
      and every i, field in fields {
        map.twice_area_of(field) == polygon.twice_area_inside(plan.parcels[i])
      }
  }

  // It accepts no handle that was given for another parcel.
  claim if succeeds {
    every field: Field {
      if result.0.has_field(field) {
        plan.parcels.get(field.number) is some(outline)
          and field.fingerprint == fingerprint.of(outline)
      }
    }
  }

  claim if succeeds { result.0.mesh.is_unworn(edge_limit) }

  // The mistakes that need no geometry are never missed or made up.
  claim (fails :no_parcels) == plan.parcels.is_empty()
  claim if succeeds {
    every run in plan.runs { is_path(run.path) }
  }

  claim if fails :short_run(run) { plan.has_short_run(run) }
  claim if fails :repeated_point(run, point) { plan.repeats(run, point) }

  laid = layout.of(plan, edge_limit)
  district = Mesh.assemble(laid.boundaries, laid.spokes, edge_limit)
  firsts = first_sides(district, plan.parcels)
  check_no_gap(district, firsts)

  map = ParcelMap {
    field_table: FieldTable.of(firsts, plan.parcels.map(outline => fingerprint.of(outline))),
    courses: courses_of(district),
    mesh: district,
  }

  fields = map.fields()
  map.check_areas(fields, plan.parcels)
  (map, fields)
}

// Each parcel's side that leaves its first point, so that its corners are listed from there.
fn first_sides(district: Mesh, outlines: [List<Point>]) -> List<Edge> {
  claim result.size == outlines.size and are_first_sides(district, result)

  var firsts = List<Edge?>.filled(outlines.size, none)
  edges = district.edges()
  proof mesh.sides_are_listed(district, edges)
  for edge in edges {
    invariant firsts.size == outlines.size and every i, first in firsts {
      if first is some(found) {
        district.is_side(found) and district.side(found).left == i and i != outside
      }
    }

    for side in [edge, edge.reversed()] {
      number = district.left(side)
      if number != outside and district.origin(side) == outlines[number][0] {
        firsts[number] = side
      }
    }
  }

  firsts.map(first => first else panic("each point of an outline is a junction"))
}

// The district is in one piece, so a ring of sides that's neither a parcel's nor the outer border
// goes around a gap. Edge numbers are in the sweep's order, so the first side of the outside is on
// that border, and the first of a gap starts at its westernmost corner.
fn check_no_gap(district: Mesh, firsts: [Edge]) fails Mistake {
  proved require district.is_wired() and district.is_labeled() and are_first_sides(district, firsts)
  claim if succeeds { district.is_sound() }
  claim if succeeds {
    every edge: Edge {
      left = district.side(edge).left
      if district.is_side(edge) { left == outside or left < firsts.size }
    }
  }

  border =
    district.find_side(side => district.left(side) == outside) else panic("a district has a border")
  stray = district.find_stray(firsts + [border]) else {
    proof mesh.covered_is_sound(district, firsts + [border])
    return
  }

  if district.left(stray) != outside { panic("a parcel has one ring of sides") }
  fail :gap(district.origin(stray))
}

fn courses_of(district: Mesh) -> Courses {
  claim lists_ditches(result, district)

  var index = Courses()
  edges = district.edges()
  proof mesh.sides_are_listed(district, edges)
  for i, edge in edges {
    invariant every ditch: Ditch {
      every side: Edge {
        index.has(ditch, side)
          == ((edges[..i].has(side) or edges[..i].has(side.reversed()))
            and district.side(side).ditch == ditch)
      }
    }

    prove edges[..i + 1] == edges[..i] + [edge] and district.is_side(edge)
    if district.ditch(edge) is some(ditch) { index.add(ditch, edge) }
  }

  index
}

// The sweep isn't proved, and a slip in it mustn't gain or lose anyone's land unnoticed.
fn ParcelMap.check_areas(self, fields: [Field], outlines: [List<Point>]) {
  require fields.size == outlines.size
  claim every i, field in fields {
    @twice_area_of(field) == polygon.twice_area_inside(outlines[i])
  }

  for i, field in fields {
    twice_area = @twice_area(field) catch _ { panic("a listed field is on the map") }
    if twice_area != polygon.twice_area(outlines[i]).abs() {
      panic("a field has its parcel's area")
    }
  }
}

// The district as plain data. Its parcels are in the order of `fields`, and each boundary that has
// a ditch is a run.
pub fn ParcelMap.plan(self) -> Plan {
  claim terminates
  claim result.parcels.size == @fields().size
  claim every i, field in @fields() { result.parcels[i] == @corners_of(field) }
  claim every run in result.runs {
    any edge: Edge { @is_course_of(edge, run) }
  }

  claim every edge in @boundaries() {
    @mesh.side(edge).ditch is none or any run in result.runs { @is_course_of(edge, run) }
  }

  parcels =
    @fields().map(field => @corners(field) catch _ { panic("a listed field is on the map") })
  runs = @boundaries().filter_map(edge => {
    Run { ditch: try @mesh.ditch(edge), path: [@mesh.origin(edge), @mesh.origin(edge.reversed())] }
  })

  Plan { parcels, runs }
}
