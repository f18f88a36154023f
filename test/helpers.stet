// Shorthand that the scripts and the benchmark share.
import parcels { Plan, Point }

pub fn at(x: Int, y: Int) -> Point { Point(i32(x), i32(y)) }

pub fn insist(is_true: Bool, problem: Str) {
  if not is_true { panic("{problem}") }
}

// The outline of a rectangle that's one unit high, from its southwest corner.
pub fn block(x: Int, y: Int, width: Int) -> List<Point> {
  [at(x, y), at(x + width, y), at(x + width, y + 1), at(x, y + 1)]
}

// A grid of size by size parcels, listed a row at a time from the southwest.
pub fn unit_squares(size: Int) -> Plan {
  Plan { parcels: List.filled_by(size * size, i => block(i % size, i / size, 1)), runs: [] }
}
