// Loading a map from a plan, and writing it out again.
part of parcels

// Makes a map of a plan, and returns it with each parcel's field, in the plan's order. Its
// junctions are just the points that the plan lists. edge_limit is as for `new`.
pub fn ParcelMap.load(plan: Plan, edge_limit: EdgeLimit = max_edges) -> (ParcelMap, List<Field>)
    fails Mistake {
  laid = layout.of(plan, edge_limit)
  district = Mesh.assemble(laid.boundaries, laid.spokes, edge_limit)
  firsts = first_sides(district, plan.parcels)
  check_no_gap(district, firsts)

  map = ParcelMap {
    field_table: FieldTable.of(firsts),
    courses: courses_of(district),
    mesh: district,
  }

  fields = map.fields()
  (map, fields)
}

// Each parcel's side that leaves its first point, so that its corners are listed from there.
fn first_sides(district: Mesh, outlines: [List<Point>]) -> List<Edge> {
  var firsts = List<Edge?>.filled(outlines.size, none)
  for edge in district.edges() {
    for side in [edge, edge.reversed()] {
      number = district.left(side)
      if number != outside and district.origin(side) == outlines[number][0] {
        firsts[number] = side
      }
    }
  }

  firsts.map(first => first else panic("each point of an outline is a junction"))
}

// The district is in one piece, so a ring of sides that's neither a parcel's nor the outer border
// goes around a gap. Edge numbers are in the sweep's order, so the first side of the outside is on
// that border, and the first of a gap starts at its westernmost corner.
fn check_no_gap(district: Mesh, firsts: [Edge]) fails Mistake {
  border =
    district.find_side(side => district.left(side) == outside) else panic("a district has a border")
  stray = district.find_stray(firsts + [border]) else return
  if district.left(stray) != outside { panic("a parcel has one ring of sides") }
  fail :gap(district.origin(stray))
}

fn courses_of(district: Mesh) -> Courses {
  var index = Courses()
  for edge in district.edges() {
    if district.ditch(edge) is some(ditch) { index.add(ditch, edge) }
  }

  index
}

// The district as plain data. Its parcels are in the order of `fields`, and each boundary that has
// a ditch is a run.
pub fn ParcelMap.plan(self) -> Plan {
  parcels =
    @fields().map(field => @corners(field) catch _ { panic("a listed field is on the map") })
  runs = @boundaries().filter_map(edge => {
    Run { ditch: try @mesh.ditch(edge), path: [@mesh.origin(edge), @mesh.origin(edge.reversed())] }
  })

  Plan { parcels, runs }
}
