// Loading plans, and what a refused one tells its reader.
import parcels {
  Ditch, EdgeLimit, Mistake, ParcelMap, Plan, Point, Run, Segment, max_edges, room_of,
}
import ./plane { points }
import ./samples { outline, plan_of, run, square, twice_areas }

const canal = Ditch(7)

// A long parcel in the south, facing a clockwise one and a closed one.
fn three_parcels(runs: [Run] = []) -> Plan {
  outlines: List<List<(Int, Int)>> = [
    [(0, 0), (60, 0), (60, 20), (0, 20)],
    [(0, 20), (0, 50), (30, 50), (30, 20)],
    [(30, 20), (60, 20), (60, 50), (30, 50), (30, 20)],
  ]

  plan_of(outlines, runs)
}

// The triangle's long side passes through (5, 2).
fn slanted(y: Int) -> Plan {
  plan_of([
    [(0, 0), (10, 0), (10, 4)],
    [(0, 0), (5, y), (5, 9), (0, 9)],
    [(5, y), (10, 4), (10, 9), (5, 9)],
  ])
}

// The squares count from the southwest, a row at a time.
fn nine_squares(without: [Int]) -> Plan {
  kept = List.filled_by(9, i => i).filter(i => not without.has(i))
  plan_of(kept.map(i => square(i % 3 * 10, i / 3 * 10, 10)))
}

fn boundary_count(plan: Plan) -> Int { ParcelMap.load(plan).0.boundaries().size }

fn mistake_in(plan: Plan, edge_limit: EdgeLimit = max_edges) -> Mistake {
  _ = ParcelMap.load(plan, edge_limit) catch mistake { return mistake }
  panic("the plan should have been refused")
}

test "one long side faces two short ones" {
  (map, fields) = ParcelMap.load(three_parcels())
  expect twice_areas(map, fields) == [2400, 1800, 1800]
  expect map.boundaries().size == 10
  expect map.corners(fields[0]) == points([(0, 0), (60, 0), (60, 20), (30, 20), (0, 20)])
  for field in fields {
    expect Set.of(map.neighbors(field)) == Set.of(fields.filter(other => other != field))
  }

  expect room_of(ParcelMap.load(three_parcels(), edge_limit: 10).0) == 0
  expect ParcelMap.load(three_parcels(), edge_limit: 9) fails :full
}

test "a run may start partway along a side" {
  (map, fields) = ParcelMap.load(three_parcels([run(7, [(10, 20), (30, 20)])]))
  expect map.boundaries().size == 11
  expect Set.of(map.fields_along(canal)) == Set.of(fields[..2])
  expect map.route_to_water(fields[2])?.crossed.size == 1
}

test "a leg may pass a junction" {
  (map, fields) = ParcelMap.load(three_parcels([run(7, [(10, 20), (45, 20)])]))
  expect map.boundaries().size == 12 and map.course(canal).size == 2
  expect Set.of(map.fields_along(canal)) == Set.of(fields)
}

test "a leg has to be on boundaries all the way" {
  (from, to) = each((Point(0, 0), Point(60, 20)), (Point(0, 20), Point(70, 20)))
  expect mistake_in(three_parcels([Run { ditch: canal, path: [from, to] }]))
    == :off_boundaries(0, Segment { from, to })
}

test "different ditches may meet or cross, but not share a length" {
  west = run(7, [(0, 20), (40, 20)])
  expect mistake_in(three_parcels([west, run(8, [(35, 20), (60, 20)])]))
    == :ditches_overlap(canal, Ditch(8), Point(35, 20))
  expect boundary_count(three_parcels([west, run(8, [(40, 20), (60, 20)])])) == 11

  runs = [run(7, [(0, 10), (30, 10)]), run(8, [(10, 30), (10, 0)])]
  (map, _) = ParcelMap.load(Plan { ..nine_squares([]), runs })
  expect map.course(canal).size == 3 and map.course(Ditch(8)).size == 3
}

test "a corner has to be exactly on a slanted side" {
  (map, fields) = ParcelMap.load(slanted(2))
  expect twice_areas(map, fields) == [40, 80, 60] and map.boundaries().size == 9
  expect mistake_in(slanted(1)) is :overlap(0, 1 | 2)
  expect mistake_in(slanted(3)) == :in_pieces(0, 1)
}

test "a parcel inside another, or listed twice, overlaps it" {
  inner = each(square(40, 40, 20), square(0, 0, 100))
  expect mistake_in(plan_of([square(0, 0, 100), inner])) == :overlap(0, 1)
}

test "a corner doesn't join two parcels" {
  expect mistake_in(plan_of([square(0, 0, 10), square(10, 10, 10)])) == :in_pieces(0, 1)
}

test "an outline can't cross itself" {
  bow_tie = plan_of([square(0, 0, 10), [(10, 0), (20, 10), (20, 0), (10, 10)]])
  expect mistake_in(bow_tie) is :bad_outline(1, :crossing(_, _))
}

test "unlisted land is a gap if it's enclosed, even at a corner, and not if it's a bay" {
  expect boundary_count(nine_squares([])) == 24
  expect mistake_in(nine_squares([4])) == :gap(Point(10, 10))
  expect mistake_in(nine_squares([4, each(0, 2, 6, 8)])) == :gap(Point(10, 10))
  expect boundary_count(nine_squares([4, each(1, 3, 5, 7)])) == 22
}

test "a changed map is written out and loads as the same district" {
  var (changed, fields) = ParcelMap.load(three_parcels([run(7, [(10, 20), (45, 20)])]))
  changed.merge(fields[1], fields[2])
  _ = changed.split(fields[0], points([(20, 0), (20, 20)]))
  (again, _) = ParcelMap.load(changed.plan())
  for map in [changed, again] {
    expect twice_areas(map, map.fields()) == [800, 3600, 1600]
    expect map.fields().map(field => map.corners(field).size) == [5, 7, 5]
    expect map.boundaries().size == 12
    course = map.course(canal).map(edge => map.boundary(edge))
    expect course.all(line => line.from.y == 20 and line.to.y == 20)
    expect course.map(line => [line.from.x, line.to.x].sorted()).sorted() == [[10, 20], [20, 45]]
  }
}

test "writing and loading renews a map that has worn out" {
  var (worn, fields) = ParcelMap.load(plan_of([square(0, 0, 4)]), edge_limit: 12)
  cut = points([(2, 0), (2, 4)])
  loop {
    worn.merge(fields[0], worn.split(fields[0], cut) catch :full { break })
  }

  var (map, new_fields) = ParcelMap.load(worn.plan(), edge_limit: 12)
  expect outline(map, new_fields[0]) == outline(worn, fields[0])
  expect room_of(map) == 12 - map.boundaries().size
  expect map.split(new_fields[0], cut) succeeds
}

test "each mistake's words say where it is" {
  expect "{mistake_in(plan_of([]))}" == "the plan has no parcels"
  expect "{mistake_in(plan_of([square(0, 0, 1), square(5, 5, 0)]))}"
    == "parcel 1 has a bad outline: the point (5, 5) is repeated"
  expect "{mistake_in(plan_of([square(0, 0, 1), square(0, 0, 2)]))}" == "parcels 0 and 1 overlap"
  expect "{mistake_in(nine_squares([4]))}"
    == "the parcels enclose unlisted land, which has a corner at (10, 10)"
  expect "{mistake_in(nine_squares([3, 4, 5]))}" == "no chain of neighbors joins parcels 0 and 3"
  expect "{mistake_in(nine_squares([]), 23)}" == "the plan has more boundaries than the edge limit"

  south = run(7, [(0, 0), (60, 0)])
  expect "{mistake_in(three_parcels([south, run(7, [(0, 0)])]))}"
    == "run 1 has fewer than two points"
  expect "{mistake_in(three_parcels([south, run(7, [(5, 0), (5, 0)])]))}"
    == "run 1 has the point (5, 0) twice in a row"
  expect "{mistake_in(three_parcels([south, run(7, [(5, 0), (5, 1)])]))}"
    == "run 1 isn't on boundaries all the way from (5, 0) to (5, 1)"
  expect "{mistake_in(three_parcels([south, run(8, [(5, 0), (6, 0)])]))}"
    == "ditches 7 and 8 share a boundary at (5, 0)"
}
