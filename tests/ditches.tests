import parcels { Ditch, Point }
import ./plane { points }
import ./samples { edge_between, grid, outline, square_map }

const canal = Ditch(7)

test "a ditch borders the fields on both banks, and not those at its ends" {
  (start, cells) = grid(3)
  var map = copy start
  expect map.fields_along(canal) == []
  map.dig(edge_between(map, (2, 2), (2, 4)), canal)
  expect Set.of(map.fields_along(canal)) == Set.of([cells[0][1], cells[1][1]])
}

test "a ditch's fields follow a split and a merge" {
  var map = square_map(4)
  west = map.fields()[0]
  map.dig(edge_between(map, (0, 0), (4, 0)), canal)
  east = map.split(west, points([(2, 0), (2, 4)]))
  expect Set.of(map.fields_along(canal)) == Set.of([west, east]) and map.course(canal).size == 2

  map.merge(east, west)
  expect map.fields_along(canal) == [east]
  expect map.course(canal) == [edge_between(map, (0, 0), (4, 0)).unturned()]
}

test "a merge keeps the junction where a ditch ends" {
  var map = square_map(4)
  west = map.fields()[0]
  east = map.split(west, points([(2, 0), (2, 4)]))
  map.dig(edge_between(map, (0, 0), (2, 0)), canal)
  if each(true, false) { map.dig(edge_between(map, (2, 0), (4, 0)), Ditch(8)) }
  map.merge(west, east)
  expect outline(map, west) == [(0, 0), (2, 0), (4, 0), (4, 4), (0, 4)]
}

test "a ditch has to be filled in before it's replaced or merged over" {
  var map = square_map(4)
  west = map.fields()[0]
  east = map.split(west, points([(2, 0), (2, 4)]))
  middle = edge_between(map, (2, 0), (2, 4))
  map.dig(middle, canal)
  expect map.dig(middle.reversed(), canal) succeeds
  expect map.dig(middle, Ditch(8)) fails :ditch_in_the_way(7)
  expect map.merge(west, east) fails :ditch_in_the_way(7)

  map.fill_in(middle.reversed())
  expect map.course(canal) == []
  expect map.fill_in(middle) succeeds
  map.merge(west, east)
  expect map.dig(middle, canal) fails :stale_edge
  expect map.fill_in(middle) fails :stale_edge
}
