// What a refusal tells the person who reads it.
import parcels { Ditch, EdgeLimit, ParcelMap, Point, Refusal }
import ./plane { points }
import ./samples { edge_between, square }

fn limited_square(edge_limit: EdgeLimit) -> ParcelMap {
  ParcelMap(points([(0, 0), (4, 0), (4, 4), (0, 4)]), edge_limit)
}

// Halves a square and merges it again, which leaves it as it was.
fn halve_and_merge(edit map: ParcelMap, times: Int) {
  field = map.fields()[0]
  for _ in 0..times {
    half = map.split(field, points([(2, 0), (2, 4)]))
    map.merge(field, half)
  }
}

fn words_of(call: fn() fails Refusal) -> Text {
  call() catch refusal { return "{refusal}" }
  "accepted"
}

test "a map of four boundaries isn't said to have reached a limit of a hundred" {
  var map = limited_square(100)
  words = words_of(() => halve_and_merge(edit map, 4000))
  expect map.boundaries().size == 4
  expect words == "the map has too few free edge numbers"
}

test "nor is a new map that's under its limit, whichever call has no room" {
  var map = limited_square(5)
  south = edge_between(map, (0, 0), (4, 0))
  words = each(
    words_of(() => { _ = limited_square(3) }),
    words_of(() => halve_and_merge(edit map, 1)),
    words_of(() => { _ = map.add_junction(south, Point(2, 0)) }),
  )

  expect words == "the map has too few free edge numbers"
}

// splitting.tests has the words for each kind of bad path.
test "every other refusal's words fit the call that gets it" {
  var map = square(8)
  west = map.fields()[0]
  south = edge_between(map, (0, 0), (8, 0))
  middle = map.split(west, points([(4, 0), (4, 8)]))
  east = map.split(middle, points([(4, 2), (6, 4), (4, 6)]))
  shared = edge_between(map, (4, 2), (4, 6))
  map.dig(shared, Ditch(7))

  expect words_of(() => map.merge(west, middle)) == "ditch 7 runs along that boundary"
  expect words_of(() => map.merge(west, east)) == "the merged field would surround another"
  expect words_of(() => map.merge(west, west)) == "those fields don't share a boundary"
  expect words_of(() => map.fill_in(south)) == "that edge isn't on the map any more"
  expect words_of(() => map.fill_in(shared.turned_left()))
    == "that edge is a link between fields, and not a boundary"
  expect words_of(() => { _ = map.link(shared) })
    == "that edge is a boundary, and not a link between fields"
  expect words_of(() => { _ = map.bend(edge_between(map, (0, 0), (4, 0)), Point(2, 1)) })
    == "that boundary is on the district's outer border"
  expect words_of(() => { _ = map.bend(shared, Point(3, 4)) }) == "ditch 7 runs along that boundary"

  map.merge(east, middle)
  expect words_of(() => map.merge(east, middle)) == "that field isn't on the map any more"
}
