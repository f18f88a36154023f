import parcels { ParcelMap, Point, Refusal, Segment }
import ./expectations { words_of }
import ./plane { points }
import ./samples { edge_between, outline, square_map }

test "a field keeps the land on the left of a cut" {
  var map = square_map(3)
  field = map.fields()[0]
  new_field = map.split(field, points([(0, 0), (3, 3)]))
  expect outline(map, field) == [(0, 0), (3, 3), (0, 3)]
  expect outline(map, new_field) == [(0, 0), (3, 0), (3, 3)]
  expect map.twice_area(field) == 9 and map.twice_area(new_field) == 9
}

test "a cut that ends partway along a boundary gives the neighbor a corner too" {
  var map = square_map(4)
  west = map.fields()[0]
  east = map.split(west, points([(2, 0), (2, 4)]))
  middle = edge_between(map, (2, 0), (2, 4))
  _ = map.split(west, points([(0, 1), (1, 3), (2, 1)]))
  expect outline(map, west) == [(0, 1), (1, 3), (2, 1), (2, 4), (0, 4)]
  expect outline(map, east) == [(2, 0), (4, 0), (4, 4), (2, 4), (2, 1)]
  expect not map.has_edge(middle)
}

test "a cut may start and end on one side, in either direction" {
  var map = square_map(4)
  field = map.fields()[0]
  start = each(0, 1)
  path = points([(start, 0), (2, 2), (3, 0)])
  (plot, rest) = if each(true, false) {
    (map.split(field, path), field)
  } else {
    (field, map.split(field, path.reversed()))
  }

  expect outline(map, plot) == [(start, 0), (3, 0), (2, 2)]
  expect map.twice_area(plot) + map.twice_area(rest) == 32
}

test "a sliver of half a square unit can be cut from the largest district" {
  (low, high) = (Int(i32.min_value()), Int(i32.max_value()))
  var map = ParcelMap(points([(low, low), (high, low), (high, high - 1)]))
  sliver = map.fields()[0]
  whole = map.twice_area(sliver)
  rest = map.split(sliver, points([(low, low), (high - 1, high - 2), (high, high - 1)]))
  expect map.twice_area(sliver) == 1 and map.twice_area(rest) == whole - 1
}

// Tries a cut of the west field, which the east one bites into.
fn cut_west_field(path: [(Int, Int)]) -> Text {
  var start = square_map(8)
  west = start.fields()[0]
  _ = start.split(west, points([(6, 0), (3, 4), (6, 8)]))
  words_of(start, (edit map) => { _ = map.split(west, points(path)) })
}

test cut_west_field {
  [(2, 0), (2, 8)]                 => "accepted"
  [(4, 0), (4, 8)]                 => "(4, 0) to (4, 8) would cross or touch (6, 0) to (3, 4)"
  [(3, 0), (3, 8)]                 => "(3, 0) to (3, 8) would cross or touch (6, 0) to (3, 4)"
  [(1, 0), (2, 0)]                 => "(1, 0) to (2, 0) would cross or touch (0, 0) to (6, 0)"
  [(0, 1), (2, 3), (2, 1), (0, 3)] => "(2, 1) to (0, 3) would cross or touch (0, 1) to (2, 3)"
  [(6, 0), (6, 8)]                 => "the cut runs outside the field"
  [(0, 4), (8, 4)]                 => "the point (8, 4) isn't exactly on the border"
  [(0, 4), (2, 4)]                 => "the point (2, 4) isn't exactly on the border"
  [(0, 4), (1, 3), (1, 5), (0, 4)] => "the point (0, 4) is repeated"
  [(0, 4)]                         => "an outline needs three points, and a cut needs two"
}

test "a split that has no room is refused" {
  var map = square_map(4, edge_limit: 5)
  field = map.fields()[0]
  expect map.split(field, points([(2, 0), (4, 4)])) fails :full
  expect map.add_junction(map.first_side(field), Point(2, 0)) fails :full
  expect map.split(field, points([(0, 0), (4, 4)])) succeeds
}

test "a junction can only be added partway along a boundary" {
  var map = square_map(4)
  south = edge_between(map, (4, 0), (0, 0))
  expect map.add_junction(south, each(Point(5, 0), Point(1, 1))) fails :not_on_border(_)
  expect map.add_junction(south, each(Point(0, 0), Point(4, 0))) fails :repeated_point(_)
  expect map.add_junction(south.turned_left(), Point(1, 0)) fails :not_a_boundary

  halves = map.add_junction(south, Point(1, 0))
  expect halves == (edge_between(map, (4, 0), (1, 0)), edge_between(map, (1, 0), (0, 0)))
  expect map.add_junction(south, Point(2, 0)) fails :stale_edge
}
