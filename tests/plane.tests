// Slow, plain geometry on small coordinates, for checking the package. It calls none of the
// package's geometry, and works each answer out another way.
import ../src/geometry { Point }

pub fn points(pairs: [(Int, Int)]) -> List<Point> {
  pairs.map(((x, y)) => Point { x: i32(x), y: i32(y) })
}

// Every whole point from start to end, in order.
pub fn points_along(start: Point, end: Point) -> List<Point> {
  (dx, dy) = (Int(end.x) - start.x, Int(end.y) - start.y)
  parts = dx.abs().gcd(dy.abs())
  if parts == 0 { return [start] }
  points(List.filled_by(parts + 1, i => (start.x + dx / parts * i, start.y + dy / parts * i)))
}

// Solves a + s * (b - a) = c + t * (d - c) by Cramer's rule, and says whether both s and t are
// strictly between 0 and 1.
pub fn lines_cross(a: Point, b: Point, c: Point, d: Point) -> Bool {
  whole = (b.x - a.x) * (c.y - d.y) - (c.x - d.x) * (b.y - a.y)
  s = (c.x - a.x) * (c.y - d.y) - (c.x - d.x) * (c.y - a.y)
  t = (b.x - a.x) * (c.y - a.y) - (c.x - a.x) * (b.y - a.y)
  (0 < s < whole and 0 < t < whole) or (whole < s < 0 and whole < t < 0)
}

// A move between two whole points that has no other whole point on it. Written as steps, a line is
// the same wherever its corners were put, and two lines overlap only if they share a step.
pub data Step { from: Point, to: Point }

pub fn Step.reversed(self) -> Step { Step { from: @to, to: @from } }

// The next step in the same direction.
pub fn Step.continued(self) -> Step {
  Step { from: @to, to: Point { x: @to.x * 2 - @from.x, y: @to.y * 2 - @from.y } }
}

pub fn steps(path: [Point]) -> List<Step> {
  var all = List<Step>()
  for i in 1..path.size {
    stops = points_along(path[i - 1], path[i])
    for k in 1..stops.size { all.push(Step { from: stops[k - 1], to: stops[k] }) }
  }

  all
}

pub fn ring_steps(corners: [Point]) -> List<Step> { steps(corners + [corners[0]]) }

pub fn any_cross(these: [Step], those: [Step]) -> Bool {
  these.any(a => those.any(b => lines_cross(a.from, a.to, b.from, b.to)))
}

pub fn is_simple(ring: [Step]) -> Bool {
  ring.size >= 3
    and Set.of(ring.map(step => step.from)).size == ring.size
    and not any_cross(ring, ring)
}

// Adds up the trapezoids under the steps.
pub fn twice_area(ring: [Step]) -> Int {
  ring.sum(step => Int(step.from.x - step.to.x) * (step.from.y + step.to.y))
}

// Whether the middle of a step is inside a ring, by counting the ring's steps to the east of it.
pub fn is_inside(ring: [Step], step: Step) -> Bool {
  (x, y) = (F64(step.from.x + step.to.x) / 2.0, F64(step.from.y + step.to.y) / 2.0)
  var is_odd = false
  for side in ring {
    (x0, y0, x1, y1) = (F64(side.from.x), F64(side.from.y), F64(side.to.x), F64(side.to.y))
    if (y0 > y) != (y1 > y) and x < x0 + (x1 - x0) * (y - y0) / (y1 - y0) { is_odd = not is_odd }
  }

  is_odd
}

// Whether a path has both ends on a ring, and otherwise stays inside it and clear of itself.
pub fn is_cut(ring: [Step], path: [Point]) -> Bool {
  if path.size < 2 or Set.of(path).size < path.size { return false }

  cut = steps(path)
  stops = [path[0]] + cut.map(step => step.to)
  on_border = stops.filter(stop => ring.any(side => side.from == stop))
  on_border == [path[0], path[path.size - 1]]
    and Set.of(stops).size == stops.size
    and not any_cross(cut, ring + cut)
    and cut.all(step => not ring.has(step) and not ring.has(step.reversed()))
    and cut.all(step => is_inside(ring, step))
}
