// Decides with plain geometry whether the reason that a refusal gives is true.
import ../src/geometry { Point, Segment }
import ../src/refusal { Refusal }
import ./plane { Step, points_along }

pub fn is_true_of_cut(reason: Refusal, ring: [Step], path: [Point]) -> Bool {
  match reason {
    :too_few_points => path.size < 2
    :repeated_point(point) => path.count(other => other == point) > 1
    :not_on_border(point) => is_end(path, point) and not ring.any(step => step.from == point)
    :crossing(a, b) => leg_clashes(ring, path, a, b) or leg_clashes(ring, path, b, a)
    :outside_field => plane.steps(path).all(step => not plane.is_inside(ring, step))
    else => false
  }
}

// The ring is that of a field beside the line. The line itself would be gone, so it's no obstacle.
pub fn is_true_of_bend(reason: Refusal, ring: [Step], line: Segment, point: Point) -> Bool {
  path = [line.from, point, line.to]
  lost = plane.steps([line.from, line.to, line.from])
  rest = ring.filter(step => not lost.has(step))
  match reason {
    :crossing(leg, other) => leg_clashes(rest, path, leg, other)
    :would_swallow => {
      triangle = plane.ring_steps(path)
      rest.all(step => plane.is_inside(triangle, step)) and not plane.any_cross(rest, triangle)
    }
    else => false
  }
}

pub fn is_true_of_outline(reason: Refusal, corners: [Point]) -> Bool {
  match reason {
    :too_few_points => corners.size < 3
    :repeated_point(point) => corners.count(other => other == point) > 1
    :crossing(a, b) => {
      closed = corners + [corners[0]]
      positions(closed, a).any(i => positions(closed, b).any(k => {
        (low, high) = (min(i, k), max(i, k))
        var joints = List<Point>()
        if high - low == 1 { joints.push(corners[high]) }
        if high - low == corners.size - 1 { joints.push(corners[0]) }
        i != k and meet_apart_from(a, b, joints)
      }))
    }
    else => false
  }
}

fn is_end(path: [Point], point: Point) -> Bool { path.first() == point or path.last() == point }

// Whether `leg` is one of the path's, and `other` is another of them or a part of the border that
// it meets where it shouldn't.
fn leg_clashes(ring: [Step], path: [Point], leg: Segment, other: Segment) -> Bool {
  last = path.size - 2
  is_border = plane.steps([other.from, other.to]).all(step => ring.has(step))
  for i in positions(path, leg) {
    var tips = List<Point>()
    if i == 0 { tips.push(path[0]) }
    if i == last { tips.push(path[last + 1]) }
    if is_border and meet_apart_from(leg, other, tips) { return true }
    for k in positions(path, other) {
      joint: List<Point> = if (i - k).abs() == 1 { [path[max(i, k)]] } else { [] }
      if k != i and meet_apart_from(leg, other, joint) { return true }
    }
  }

  false
}

// Where a path has this leg, in either direction.
fn positions(path: [Point], leg: Segment) -> List<Int> {
  List.filled_by(path.size - 1, i => i).filter(i => {
    path[i..i + 2] == [leg.from, leg.to] or path[i..i + 2] == [leg.to, leg.from]
  })
}

// Segments with two points in common run along each other, whatever those points are.
fn meet_apart_from(a: Segment, b: Segment, allowed: [Point]) -> Bool {
  common = points_along(a.from, a.to).filter(point => points_along(b.from, b.to).has(point))
  if common.is_empty() { return plane.lines_cross(a.from, a.to, b.from, b.to) }
  common.size > 1 or not allowed.has(common[0])
}
