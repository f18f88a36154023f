// What a refusal tells the person who reads it.
import parcels { Ditch, ParcelMap, Point }
import ./expectations { words_of }
import ./plane { points }
import ./samples { edge_between, square_map }

const no_room = "the map has too few free edge numbers"

// Halves a square and merges it again, which leaves it as it was.
fn halve_and_merge(edit map: ParcelMap, times: Int) {
  field = map.fields()[0]
  for _ in 0..times {
    half = map.split(field, points([(2, 0), (2, 4)]))
    map.merge(field, half)
  }
}

test "a map of four boundaries isn't said to have reached a limit of a hundred" {
  var map = square_map(4, edge_limit: 100)
  expect halve_and_merge(edit map, 4000) fails refusal and "{refusal}" == no_room
  expect map.boundaries().size == 4
}

test "a new map that's under its limit isn't said to have reached it, whichever call has no room" {
  expect square_map(4, edge_limit: 3) fails refusal and "{refusal}" == no_room

  start = square_map(4, edge_limit: 5)
  south = edge_between(start, (0, 0), (4, 0))
  expect words_of(start, (edit map) => halve_and_merge(edit map, 1)) == no_room
  expect words_of(start, (edit map) => { _ = map.add_junction(south, Point(2, 0)) }) == no_room
}

// splitting.tests has the words for each kind of bad path.
test "every other refusal's words fit the call that gets it" {
  var start = square_map(8)
  west = start.fields()[0]
  south = edge_between(start, (0, 0), (8, 0))
  middle = start.split(west, points([(4, 0), (4, 8)]))
  east = start.split(middle, points([(4, 2), (6, 4), (4, 6)]))
  shared = edge_between(start, (4, 2), (4, 6))
  border = edge_between(start, (0, 0), (4, 0))
  start.dig(shared, Ditch(7))

  expect words_of(start, (edit map) => map.merge(west, middle))
    == "ditch 7 runs along that boundary"
  expect words_of(start, (edit map) => map.merge(west, east))
    == "the merged field would surround another"
  expect words_of(start, (edit map) => map.merge(west, west))
    == "those fields don't share a boundary"
  expect words_of(start, (edit map) => map.fill_in(south)) == "that edge isn't on the map any more"
  expect words_of(start, (edit map) => map.fill_in(shared.turned_left()))
    == "that edge is a link between fields, and not a boundary"
  expect words_of(start, (edit map) => { _ = map.link(shared) })
    == "that edge is a boundary, and not a link between fields"
  expect words_of(start, (edit map) => { _ = map.bend(border, Point(2, 1)) })
    == "that boundary is on the district's outer border"
  expect words_of(start, (edit map) => { _ = map.bend(shared, Point(3, 4)) })
    == "ditch 7 runs along that boundary"

  start.merge(east, middle)
  expect words_of(start, (edit map) => map.merge(east, middle))
    == "that field isn't on the map any more"
}
