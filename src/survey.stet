// Decides whether new boundaries may be drawn. It only sees lists of points, so a refusal can't
// leave a map half changed.
import ./geometry { Point, Segment, cross, is_same_direction }
import ./polygon
import ./refusal { Refusal }

// Up to this many legs, testing each one against every side is faster than a sweep.
const max_direct_legs = 16

// Refuses corners that aren't a simple polygon's.
pub fn check_outline(corners: [Point]) fails Refusal {
  if corners.size < 3 { fail :too_few_points }
  check_no_repeats(corners)
  if polygon.find_clash(corners) is some((i, j)) {
    fail :crossing(polygon.side(corners, min(i, j)), polygon.side(corners, max(i, j)))
  }
}

// Refuses a path unless it runs through the inside of a field, from one point on its border to
// another. The corners go counterclockwise. Returns the sides where the path starts and ends.
pub fn check_cut(corners: [Point], path: [Point]) -> (Int, Int) fails Refusal {
  if path.size < 2 { fail :too_few_points }
  check_no_repeats(path)
  start = find_side(corners, path[0])
  end = find_side(corners, path[path.size - 1])

  if path.size - 1 <= max_direct_legs {
    check_each_leg(corners, path)
  } else {
    check_both_pieces(corners, path, start, end)
  }

  // The path doesn't meet the border on the way, so it's all inside or all outside.
  if not heads_inward(corners, start, path[0], path[1]) { fail :outside_field }
  (start, end)
}

fn check_no_repeats(ring: [Point]) fails Refusal {
  for i, point in ring {
    if point == ring[polygon.after(ring, i)] { fail :repeated_point(point) }
  }
}

// A corner belongs to the side that leaves it.
fn find_side(corners: [Point], point: Point) -> Int fails Refusal {
  for i in 0..corners.size {
    side = polygon.side(corners, i)
    if side.has(point) and point != side.to { return i }
  }

  fail :not_on_border(point)
}

fn check_each_leg(corners: [Point], path: [Point]) fails Refusal {
  for i in 0..path.size - 1 {
    leg = polygon.side(path, i)
    for k in 0..corners.size {
      side = polygon.side(corners, k)
      if not leg.meets(side) { continue }

      is_start = i == 0 and only_touches(side, leg.from, leg.to)
      is_end = i == path.size - 2 and only_touches(side, leg.to, leg.from)
      if not is_start and not is_end { fail :crossing(leg, side) }
    }

    for k in 0..i {
      earlier = polygon.side(path, k)
      is_bend = k == i - 1 and only_touches(earlier, leg.from, leg.to)
      if not is_bend and leg.meets(earlier) { fail :crossing(leg, earlier) }
    }
  }
}

// Whether the leg from tip to tail has its tip on the side, and doesn't run along it.
fn only_touches(side: Segment, tip: Point, tail: Point) -> Bool {
  side.has(tip)
    and not is_same_direction(tip, tail, side.from)
    and not is_same_direction(tip, tail, side.to)
}

// Each piece has the whole path, and between them they have the whole border.
fn check_both_pieces(corners: [Point], path: [Point], start: Int, end: Int) fails Refusal {
  check_outline(left_piece(corners, path, start, end))
  check_outline(left_piece(corners, path.reversed(), end, start))
}

// The path, and then the border from its end around to its start.
fn left_piece(corners: [Point], path: [Point], start: Int, end: Int) -> List<Point> {
  var piece = copy path, at = end
  rest_of_side = Segment { from: path[path.size - 1], to: polygon.side(corners, end).to }
  if rest_of_side.has(path[0]) { return piece }

  loop {
    at = polygon.after(corners, at)
    if corners[at] != path[0] { piece.push(corners[at]) }
    if at == start { return piece }
  }
}

// Whether a leg from a point on this side sets off between the two arms of the border there.
fn heads_inward(corners: [Point], side: Int, point: Point, toward: Point) -> Bool {
  ahead = corners[polygon.after(corners, side)]
  behind = corners[if point == corners[side] { polygon.before(corners, side) } else { side }]
  is_left_of_ahead = cross(point, ahead, toward) > 0
  is_left_of_behind = cross(behind, point, toward) > 0
  is_convex = cross(behind, point, ahead) > 0
  if is_convex {
    is_left_of_ahead and is_left_of_behind
  } else {
    is_left_of_ahead or is_left_of_behind
  }
}
