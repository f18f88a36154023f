import random
import ../tests/plane
import ../tests/reasons

// It has convex, straight and reflex corners, and whole points partway along its sides.
fn notched_field() -> List<Point> {
  plane.points([(0, 0), (3, 0), (4, 0), (4, 4), (2, 2), (1, 4), (0, 3)])
}

test "every path of up to three legs is judged as the plain version judges it, by both methods" {
  corners = notched_field()
  ring = plane.ring_steps(corners)
  grid = plane.points(List.filled_by(30, i => (i % 5, i / 5 - 1)))
  inner_corners = each(0..=2)
  for code in 0..grid.size.pow(inner_corners) {
    middle = List.filled_by(inner_corners, i => grid[code / grid.size.pow(i) % grid.size])
    for first in ring {
      for last in ring {
        path = [first.from] + middle + [last.from]
        is_accepted = passes(ring, path, () => { _ = check_cut(corners, path) })
        expect is_accepted == plane.is_cut(ring, path)
        if not passes(ring, path, () => check_no_repeats(path)) { continue }

        (start, end) = (find_side(corners, first.from), find_side(corners, last.from))
        by_sweep = check_both_pieces(corners, path, start, end) succeeds
        expect by_sweep == passes(ring, path, () => check_each_leg(corners, path))
      }
    }
  }
}

test "a path that grows a corner at a time, until it needs the sweep" (seed: u32) {
  corners = notched_field().map(corner => Point(corner.x * 4, corner.y * 4))
  ring = plane.ring_steps(corners)
  var rng = random.new(seed), path = plane.points([(0, 5), (16, 5)])
  while path.size <= max_direct_legs + 4 {
    at = 1 + rng.below(path.size - 1)
    path.insert(at, Point(i32(rng.below(17)), i32(rng.below(17))))
    is_accepted = passes(ring, path, () => { _ = check_cut(corners, path) })
    expect is_accepted == plane.is_cut(ring, path)
    if not is_accepted { path.remove(at) }
  }
}

// A check that refuses the path has to give a true reason.
fn passes(ring: [plane.Step], path: [Point], check: fn() fails Refusal) -> Bool {
  check() catch reason {
    expect reasons.is_true_of_cut(reason, ring, path)
    return false
  }

  true
}
