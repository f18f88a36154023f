// Slow, plain geometry on small coordinates, for checking the package. It calls none of the
// package's geometry, and works each answer out another way.
import ../src/geometry { Point }

pub fn points(pairs: [(Int, Int)]) -> List<Point> {
  pairs.map(((x, y)) => Point { x: i32(x), y: i32(y) })
}

// Every whole point from start to end, in order.
pub fn points_along(start: Point, end: Point) -> List<Point> {
  (dx, dy) = (Int(end.x) - start.x, Int(end.y) - start.y)
  parts = dx.abs().gcd(dy.abs())
  if parts == 0 { return [start] }
  points(List.filled_by(parts + 1, i => (start.x + dx / parts * i, start.y + dy / parts * i)))
}

// Solves a + s * (b - a) = c + t * (d - c) by Cramer's rule, and says whether both s and t are
// strictly between 0 and 1.
pub fn lines_cross(a: Point, b: Point, c: Point, d: Point) -> Bool {
  whole = (b.x - a.x) * (c.y - d.y) - (c.x - d.x) * (b.y - a.y)
  s = (c.x - a.x) * (c.y - d.y) - (c.x - d.x) * (c.y - a.y)
  t = (b.x - a.x) * (c.y - a.y) - (c.x - a.x) * (b.y - a.y)
  (0 < s < whole and 0 < t < whole) or (whole < s < 0 and whole < t < 0)
}
