// What a refusal tells the person who reads it.
import parcels { EdgeLimit, ParcelMap, Refusal }
import ./plane { points }

fn limited_square(edge_limit: EdgeLimit) -> ParcelMap {
  ParcelMap(points([(0, 0), (4, 0), (4, 4), (0, 4)]), edge_limit)
}

// Halves a square and merges it again, which leaves it as it was.
fn halve_and_merge(edit map: ParcelMap, times: Int) {
  field = map.fields()[0]
  for _ in 0..times {
    half = map.split(field, points([(2, 0), (2, 4)]))
    map.merge(field, half)
  }
}

fn words_of(call: fn() fails Refusal) -> Text {
  call() catch refusal { return "{refusal}" }
  "accepted"
}

test "a map of four boundaries isn't said to have reached a limit of a hundred" {
  var map = limited_square(100)
  words = words_of(() => halve_and_merge(edit map, 4000))
  expect map.boundaries().size == 4
  expect words == "the map has too few free edge numbers"
}
