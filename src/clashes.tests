import random
import ../tests/plane

// Returns whether the polygon is simple.
fn check_against_plain(corners: [Point]) -> Bool {
  for i, corner in corners {
    if corner == corners[(i + 1) % corners.size] { return false }
  }

  ring = plane.ring_steps(corners)
  found = find_clash(corners)
  expect (found is none) == plane.is_simple(ring)
  expect polygon.twice_area(corners) == plane.twice_area(ring)
  if found is some((i, j)) { expect i != j and clash(corners, i, j) is not none }
  found is none
}

test "every polygon of up to six corners on a 3 by 3 grid" {
  size = each(3..=6)
  for code in 0..9.pow(size) {
    cells = List.filled_by(size, i => code / 9.pow(i) % 9)
    _ = check_against_plain(plane.points(cells.map(cell => (cell % 3, cell / 3))))
  }
}

// Most random polygons cross themselves many times. These have one fault at most.
test "a polygon that grows a corner at a time" (seed: u32) {
  var rng = random.new(seed), corners = plane.points([(3, 3), (7, 3), (5, 7)])
  for _ in 0..300 {
    at = rng.below(corners.size)
    corners.insert(at, Point(i32(rng.below(11)), i32(rng.below(11))))
    if not check_against_plain(corners) { corners.remove(at) }
  }
}

test "one crooked tooth is found in a comb of thousands" {
  teeth = 2000
  var corners = plane.points(List.filled_by(teeth * 2 + 1, i => (i % 2 * 9000, i + i % 2 * 9000)))
  corners.push(Point(-1, 0))
  expect find_clash(corners) is none

  corners[each(1, 511, 513, 2049, teeth * 2 - 3)].y += 3
  expect find_clash(corners) is not none
}
