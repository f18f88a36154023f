import bytes
import json
import parcels { Ditch, Plan, Run }
import ./plane { points }
import ./samples { edge_between, grid, square_map }

test "a plan has each field's corners, in the order of the map's fields" {
  var (map, cells) = grid(3)
  map.merge(cells[1][1], cells[0][1])
  _ = map.split(cells[2][2], points([(4, 4), (6, 6)]))
  expect map.plan() == Plan { parcels: map.fields().map(field => map.corners(field)), runs: [] }
}

test "a plan has a run for each boundary that has a ditch" {
  var map = square_map(4)
  map.dig(edge_between(map, (4, 0), (0, 0)), Ditch(7))
  map.dig(edge_between(map, (4, 0), (4, 4)), Ditch(8))
  map.dig(edge_between(map, (4, 4), (0, 4)), Ditch(9))
  map.fill_in(edge_between(map, (4, 0), (4, 4)))
  expect map.plan().runs == [
    Run { ditch: Ditch(7), path: points([(0, 0), (4, 0)]) },
    Run { ditch: Ditch(9), path: points([(4, 4), (0, 4)]) },
  ]
}

test "any plan reads back from JSON and from bytes" (plan: Plan) {
  expect json.decode<Plan>(json.encode(plan)) == plan
  expect bytes.try_decode<Plan>(bytes.encode(plan)) == plan
}

test "a plan's JSON can be written by hand, and has to say whether there are ditches" {
  parcels = `"parcels":[[{"x":0,"y":0},{"x":3,"y":0},{"x":0,"y":-3}]]`
  runs = `"runs":[{"ditch":7,"path":[{"x":0,"y":0},{"x":3,"y":0}]}]`
  expect json.decode<Plan>("\{{parcels},{runs}}") == Plan {
    parcels: [points([(0, 0), (3, 0), (0, -3)])],
    runs: [Run { ditch: Ditch(7), path: points([(0, 0), (3, 0)]) }],
  }

  expect json.try_decode<Plan>("\{{parcels}}") is none
}
