import parcels { Ditch, Point }
import ./plane { points }
import ./samples { edge_between, grid, outline, run, square_map, twice_areas, two_fields }

const canal = Ditch(7)

test "a ditch borders the fields on both banks, and not those at its ends" {
  (start, cells) = grid(3)
  var map = copy start
  expect map.fields_along(canal) == []
  map.dig(edge_between(map, (2, 2), (2, 4)), canal)
  expect Set.of(map.fields_along(canal)) == Set.of([cells[0][1], cells[1][1]])
}

test "a ditch's fields follow a split and a merge" {
  var map = square_map(4)
  west = map.fields()[0]
  map.dig(edge_between(map, (0, 0), (4, 0)), canal)
  east = map.split(west, points([(2, 0), (2, 4)]))
  expect Set.of(map.fields_along(canal)) == Set.of([west, east]) and map.course(canal).size == 2

  map.merge(east, west)
  expect map.fields_along(canal) == [east]
  expect map.course(canal) == [edge_between(map, (0, 0), (4, 0)).unturned()]
}

test "a cut with both ends on a ditch divides it in three, and a merge makes it one again" {
  var map = square_map(10)
  field = map.fields()[0]
  map.dig(edge_between(map, (0, 0), (10, 0)), canal)
  new_field = map.split(field, points([(7, 0), (5, 3), (3, 0)]))
  expect twice_areas(map, [field, new_field]) == [12, 188] and map.course(canal).size == 3
  expect Set.of(map.fields_along(canal)) == Set.of([field, new_field])

  map.merge(field, new_field)
  expect map.twice_area(field) == 200 and map.corners(field).size == 4
  expect map.course(canal).size == 1
}

test "a merge over a bent fence joins the runs at its foot only if they're of one ditch" {
  (east_ditch, corners) = each(
    (u32(7), points([(0, 0), (20, 0), (20, 10), (0, 10)])),
    (u32(8), points([(0, 0), (10, 0), (20, 0), (20, 10), (0, 10)])),
  )

  var (map, west, east, fence) =
    two_fields([run(7, [(0, 0), (10, 0)]), run(east_ditch, [(10, 0), (20, 0)])])
  _ = map.bend(fence, Point(12, 5))
  map.merge(west, east)
  expect map.twice_area(west) == 400 and points(outline(map, west)) == corners
  expect map.course(canal).size == 1 and map.course(Ditch(east_ditch)).size == 1
}

test "a merge keeps the junction where a ditch ends" {
  var map = square_map(4)
  west = map.fields()[0]
  east = map.split(west, points([(2, 0), (2, 4)]))
  map.dig(edge_between(map, (0, 0), (2, 0)), canal)
  if each(true, false) { map.dig(edge_between(map, (2, 0), (4, 0)), Ditch(8)) }
  map.merge(west, east)
  expect outline(map, west) == [(0, 0), (2, 0), (4, 0), (4, 4), (0, 4)]
}

test "a ditch has to be filled in before it's replaced or merged over" {
  var map = square_map(4)
  west = map.fields()[0]
  east = map.split(west, points([(2, 0), (2, 4)]))
  middle = edge_between(map, (2, 0), (2, 4))
  map.dig(middle, canal)
  expect map.dig(middle.reversed(), canal) succeeds
  expect map.dig(middle, Ditch(8)) fails :ditch_in_the_way(7)
  expect map.merge(west, east) fails :ditch_in_the_way(7)

  map.fill_in(middle.reversed())
  expect map.course(canal) == []
  expect map.fill_in(middle) succeeds
  map.merge(west, east)
  expect map.dig(middle, canal) fails :stale_edge
  expect map.fill_in(middle) fails :stale_edge
}
