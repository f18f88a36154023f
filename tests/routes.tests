import parcels { Ditch, Field, Link, ParcelMap, Point, Route }
import ./samples { edge_between, grid, plan_of, run, square }

test "a map with no ditch has no routes" {
  (map, cells) = grid(2)
  expect map.route_to_water(cells[0][0]) is none
  expect map.distances_to_water() == []
}

test "a map has no routes once its last ditch is filled in, though that was divided and joined" {
  var (map, cells) = grid(2)
  map.dig(edge_between(map, (0, 0), (2, 0)), Ditch(1))
  map.dig(edge_between(map, (4, 0), (4, 2)), Ditch(2))
  half = map.split(cells[0][0], [Point(1, 0), Point(1, 2)])
  map.merge(cells[0][0], half)

  map.fill_in(edge_between(map, (0, 0), (2, 0)))
  expect map.route_to_water(cells[0][0])?.crossed == [cells[1][0]]

  map.fill_in(edge_between(map, (4, 0), (4, 2)))
  expect map.route_to_water(cells[0][0]) is none and map.distances_to_water() == []
  expect map.route_to_water(half) fails :stale_field
}

test "a route lists the other fields that it crosses, and doesn't go around by the outside" {
  (start, cells) = grid(3)
  var map = copy start
  ditch_side = edge_between(map, (6, 0), (6, 2))
  map.dig(ditch_side, Ditch(1))
  expect map.route_to_water(cells[2][0]) == Route { crossed: [], links: [], ditch_side }

  route = try map.route_to_water(cells[0][0])
  expect route.crossed == [cells[1][0], cells[2][0]] and route.ditch_side == ditch_side
  expect map.link(route.links[0]) == Link { from: cells[0][0], to: cells[1][0] }
}

test "water doesn't pass through a corner" {
  (start, cells) = grid(5)
  var map = copy start
  map.dig(edge_between(map, (0, 0), (2, 0)), Ditch(1))
  distances = Map.of_pairs(map.distances_to_water())
  for x in 0..5 {
    for y in 0..5 {
      expect distances[cells[x][y]] == x + y
      expect (try map.route_to_water(cells[x][y])).crossed.size == x + y
    }
  }
}

test "each field goes to the nearest ditch that hasn't been filled in" {
  row = List.filled_by(4, i => square(i * 10, 0, 10))
  runs = [run(7, [(0, 0), (0, 10)]), run(8, [(40, 0), (40, 10)])]
  var (map, fields) = ParcelMap.load(plan_of(row, runs))
  expect_distances(map, fields, [0, 1, 1, 0])

  map.fill_in(edge_between(map, (0, 0), (0, 10)))
  expect_distances(map, fields, [3, 2, 1, 0])

  map.fill_in(edge_between(map, (40, 0), (40, 10)))
  expect map.distances_to_water() == [] and fields.all(field => map.route_to_water(field) is none)
}

fn expect_distances(map: ParcelMap, fields: [Field], expected: [Int]) {
  distances = Map.of_pairs(map.distances_to_water())
  for i, field in fields {
    expect distances[field] == expected[i]
    expect map.route_to_water(field)?.crossed.size == expected[i]
  }
}
