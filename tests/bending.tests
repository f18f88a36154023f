// Bending a boundary through a stake, and the bends that are refused.
import parcels { Boundary, Ditch, Field, ParcelMap, Point }
import ./expectations { words_of }
import ./plane { points }
import ./samples { edge_between, grid, outline, plan_of, twice_areas, two_fields }

fn dry_boundary(from: Point, to: Point, left: Field, right: Field) -> Boundary {
  Boundary { from, to, left, right, ditch: none }
}

test "a bend gives its two boundaries in order, and the old handle expires" {
  var (map, west, east, fence) = two_fields()
  expect twice_areas(map, [west, east]) == [230, 170] and map.boundaries().size == 7

  (first, last) = map.bend(fence, Point(12, 5))
  expect map.boundary(first) == dry_boundary(Point(10, 0), Point(12, 5), west, east)
  expect map.boundary(last) == dry_boundary(Point(12, 5), Point(13, 10), west, east)
  expect twice_areas(map, [west, east]) == [235, 165] and map.boundaries().size == 8
  expect map.corners(west).size == 5 and map.corners(east).size == 5
  expect map.bend(fence, Point(12, 5)) fails :stale_edge
  expect map.bend(first.turned_left(), Point(11, 2)) fails :not_a_boundary
}

test "a cut may end at the stake, and the map loads again as the same district" {
  var (map, west, east, fence) = two_fields()
  cut = points([(0, 5), (12, 5)])
  expect map.split(west, cut) fails :not_on_border(_)

  _ = map.bend(fence, Point(12, 5))
  south = map.split(west, cut)
  expect twice_areas(map, [west, south, east]) == [125, 110, 165] and map.boundaries().size == 10

  (again, fields) = ParcelMap.load(map.plan())
  expect fields.map(field => outline(again, field))
    == map.fields().map(field => outline(map, field))
  expect again.boundaries().size == 10
}

test "a boundary bends in either direction, and its fields still merge" {
  var (map, west, east, fence) = two_fields()
  (first, last) = map.bend(fence.reversed(), Point(4, 5))
  expect map.boundary(first) == dry_boundary(Point(13, 10), Point(4, 5), east, west)
  expect map.boundary(last) == dry_boundary(Point(4, 5), Point(10, 0), east, west)
  expect twice_areas(map, [west, east]) == [155, 245]

  map.merge(west, east)
  expect map.fields() == [west] and map.twice_area(west) == 400 and map.corners(west).size == 4
}

test "a new boundary bends again, and the other keeps its handle" {
  var (map, west, east, fence) = two_fields()
  (first, last) = map.bend(fence, Point(11, 2))
  _ = map.bend(last, Point(12, 4))
  expect twice_areas(map, [west, east]) == [238, 162] and map.boundaries().size == 9
  expect map.corners(west).size == 6 and map.corners(east).size == 6
  expect map.boundary(first) == dry_boundary(Point(10, 0), Point(11, 2), west, east)
}

test "the outer border takes a junction, but doesn't move" {
  var (map, west, east, _) = two_fields()
  south = each(edge_between(map, (0, 0), (10, 0)), edge_between(map, (10, 0), (0, 0)))
  expect map.bend(south, each(Point(5, 1), Point(5, -1), Point(15, 0))) fails :on_outer_border
  expect map.bend(south, Point(10, 0)) fails :repeated_point(Point { x: 10, y: 0 })

  _ = map.bend(south, Point(5, 0))
  expect twice_areas(map, [west, east]) == [230, 170] and map.boundaries().size == 8
}

test "a bend needs two free edge numbers" {
  var (roomy, _, _, fence) = two_fields(edge_limit: 9)
  expect roomy.bend(fence, Point(12, 5)) succeeds

  var (tight, west, east, kept) = two_fields(edge_limit: 8)
  expect tight.bend(kept, Point(12, 5)) fails :full
  expect tight.boundary(kept) == dry_boundary(Point(10, 0), Point(13, 10), west, east)
}

test "a bend is refused for the outer border, then a ditch, then a crossing, and then as full" {
  var (map, west, east, fence) = two_fields(edge_limit: 8)
  south = edge_between(map, (0, 0), (10, 0))
  map.dig(fence, Ditch(7))
  map.dig(south, Ditch(7))
  expect map.bend(south, Point(5, 1)) fails :on_outer_border
  expect map.bend(fence, Point(20, 5)) fails :ditch_in_the_way(7)

  map.fill_in(fence)
  expect map.bend(fence, Point(20, 5)) fails :crossing(_, _)
  expect map.bend(fence, Point(12, 5)) fails :full
  expect twice_areas(map, [west, east]) == [230, 170]
}

test "a surveyed field is halved between stakes on two of its sides" {
  var (map, fields) = ParcelMap.load(plan_of([
    [(0, -30000), (40000, -30000), (40127, 638), (312, -455)],
    [(312, -455), (40127, 638), (39660, 29302), (-584, 30211)],
    [(-584, 30211), (39660, 29302), (40000, 60000), (0, 60000)],
  ]))

  _ = map.bend(edge_between(map, (312, -455), (40127, 638)), Point(20219, 91))
  _ = map.bend(edge_between(map, (39660, 29302), (-584, 30211)), Point(19538, 29756))
  east = map.split(fields[1], points([(20219, 91), (19538, 29756)]))
  expect twice_areas(map, [fields[0], fields[1], east, fields[2]])
    == [2_401_493_798, 1_207_566_553, 1_167_508_317, 2_427_299_494]
  expect map.boundaries().size == 13
}

test "a junction stays when a bend leaves it only breaking a straight line" {
  var (map, west, _, fence) = two_fields()
  (first, last) = map.bend(fence, Point(10, 2))
  _ = map.bend(last, Point(10, 4))
  expect outline(map, west) == [(0, 0), (10, 0), (10, 2), (10, 4), (13, 10), (0, 10)]
  expect map.has_edge(first)
}

test "a ditch takes a junction, but has to be filled in before its boundary moves" {
  var (map, _) = grid(2)
  bank = edge_between(map, (2, 0), (2, 2))
  map.dig(bank, Ditch(7))
  expect map.bend(bank, each(Point(1, 1), Point(3, 1))) fails :ditch_in_the_way(_)

  (first, last) = map.bend(bank, Point(2, 1))
  expect map.boundary(first).ditch == Ditch(7) and map.boundary(last).ditch == Ditch(7)

  map.fill_in(first)
  _ = map.bend(first, Point(3, 1))
  expect map.course(Ditch(7)) == [last.unturned()]
}

test "a ditch that's filled in for a refused bend is dug again with the same handle" {
  var (map, west, east, fence) = two_fields()
  map.dig(fence, Ditch(7))
  before = copy map
  expect map.bend(fence, Point(12, 5)) fails :ditch_in_the_way(ditch) and ditch == Ditch(7)

  map.fill_in(fence)
  expect map.bend(fence, Point(20, 5)) fails :crossing(_, _)
  expect map.fields_along(Ditch(7)) == []

  map.dig(fence, Ditch(7))
  expect Set.of(map.fields_along(Ditch(7))) == Set.of([west, east])
  expect twice_areas(map, [west, east]) == [230, 170] and map == before
}

test "half a square unit changes hands in the largest district" {
  (low, high) = (Int(i32.min_value()), Int(i32.max_value()))
  start = (low, low)
  end = (high, high - 1)
  var (map, fields) =
    ParcelMap.load(plan_of([[start, end, (low, high)], [end, start, (high, low)]]))
  before = twice_areas(map, fields)
  _ = map.bend(edge_between(map, start, end), Point(i32(high - 1), i32(high - 2)))
  expect twice_areas(map, fields) == [before[0] + 1, before[1] - 1]
}

// Bends the base of a small triangle, which has a field over it and a notched one under it.
fn bend_base(x: i32, y: i32) -> Text {
  (start, _) = ParcelMap.load(plan_of([
    [(2, 0), (8, 0), (5, 2)],
    [(0, 0), (2, 0), (5, 2), (8, 0), (10, 0), (10, 9), (0, 9)],
    [(0, 0), (0, -9), (10, -9), (6, -4), (10, 0)],
  ]))

  base = edge_between(start, (2, 0), (8, 0))
  words_of(start, (edit map) => { _ = map.bend(base, Point(x, y)) })
}

test bend_base {
  5, 1  => "accepted"
  1, -8 => "accepted"
  5, 2  => "(2, 0) to (5, 2) would cross or touch (8, 0) to (5, 2)"
  5, 3  => "the bend would go around the whole of a field"
  5, 99 => "the bend would go around the whole of a field"
  0, -5 => "(8, 0) to (0, -5) would cross or touch (0, 0) to (0, -9)"
  5, -6 => "(8, 0) to (5, -6) would cross or touch (10, -9) to (6, -4)"
  7, -8 => "(8, 0) to (7, -8) would cross or touch (10, -9) to (6, -4)"
  9, 0  => "(2, 0) to (9, 0) would cross or touch (9, 0) to (8, 0)"
  1, 0  => "(2, 0) to (1, 0) would cross or touch (1, 0) to (8, 0)"
}
