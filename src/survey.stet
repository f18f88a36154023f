// Decides whether new boundaries may be drawn. It only sees lists of points, so a refusal can't
// leave a map half changed.
import ./clashes { find_clash }
import ./geometry { Point, Segment, cross, is_clear_if_checked, is_clear_of }
import ./polygon
import ./refusal { Refusal }

// Up to this many legs, testing each one against every side is faster than a sweep.
const max_direct_legs = 16

// The sweep isn't proved, so the claims on a cut only cover this many legs. It's a constant of its
// own, so that lowering the one above fails a proof, and can't quietly shrink what's claimed.
pub const max_proved_legs = 16

// Each point differs from the one before it, and the last from the first.
pub spec fn has_no_repeats(ring: [Point]) -> Bool {
  (every i in 1..ring.size { ring[i - 1] != ring[i] })
    and (ring.size == 0 or ring[0] != ring[ring.size - 1])
}

// The side from corner i to the next.
pub spec fn side_at(corners: [Point], i: Int) -> Segment {
  require 0 <= i < corners.size

  Segment { from: corners[i], to: corners[if i + 1 == corners.size { 0 } else { i + 1 }] }
}

// A corner belongs to the side that leaves it.
pub spec fn is_on_side(corners: [Point], i: Int, point: Point) -> Bool {
  0 <= i < corners.size and side_at(corners, i).has(point) and point != side_at(corners, i).to
}

// A path meets a border only at its own two ends, and meets itself only where two legs join.
pub spec fn keeps_clear(corners: [Point], path: [Point]) -> Bool {
  every i in 0..path.size - 1 { leg_keeps_clear(corners, path, i) }
}

spec fn leg_keeps_clear(corners: [Point], path: [Point], i: Int) -> Bool {
  require 0 <= i < path.size - 1

  leg = side_at(path, i)
  (every k in 0..corners.size {
    is_clear_of(leg, side_at(corners, k), i == 0, i == path.size - 2)
  }) and every k in 0..i { is_clear_of(leg, side_at(path, k), k == i - 1, false) }
}

// The way around an outline, counterclockwise from its first point and back to that. It's refused
// unless the outline is a simple polygon's.
pub inline fn border_of(outline: [Point]) -> List<Point> fails Refusal {
  claim terminates
  claim if succeeds {
    result == polygon.closed(outline) or result == polygon.closed(outline).reversed()
  }

  claim if succeeds { result.size > 3 and result[0] == result[result.size - 1] }
  claim if succeeds {
    every i in 1..result.size { result[i - 1] != result[i] }
  }

  corners = polygon.corners_of(outline)
  check_outline(corners)

  // A plan may have millions of these, so each is allocated just once.
  var border = List<Point>()
  border.reserve_exact(corners.size + 1)
  border.extend(corners)
  border.push(corners[0])
  if polygon.twice_area(corners) < 0 { border.reverse() }
  border
}

// Refuses corners that aren't a simple polygon's.
fn check_outline(corners: [Point]) fails Refusal {
  claim terminates
  claim not (fails :stale_field or fails :full)
  claim if succeeds { corners.size >= 3 and has_no_repeats(corners) }

  if corners.size < 3 { fail :too_few_points }
  check_no_repeats(corners)
  if find_clash(corners) is some((i, j)) {
    fail :crossing(polygon.side(corners, min(i, j)), polygon.side(corners, max(i, j)))
  }
}

// Refuses a path unless it runs through the inside of a field, from one point on its border to
// another. The corners go counterclockwise. Returns the sides where the path starts and ends.
pub fn check_cut(corners: [Point], path: [Point]) -> (Int, Int) fails Refusal {
  claim terminates
  claim not (fails :stale_field or fails :full)
  claim if succeeds { path.size >= 2 and has_no_repeats(path) }
  claim if succeeds {
    is_on_side(corners, result.0, path[0]) and is_on_side(corners, result.1, path[path.size - 1])
  }

  claim if succeeds and path.size - 1 <= max_proved_legs { keeps_clear(corners, path) }

  if path.size < 2 { fail :too_few_points }
  check_no_repeats(path)
  start = find_side(corners, path[0])
  end = find_side(corners, path[path.size - 1])

  if path.size - 1 <= max_direct_legs {
    check_each_leg(corners, path)
  } else {
    check_both_pieces(corners, path, start, end)
  }

  // The path doesn't meet the border on the way, so it's all inside or all outside.
  if not heads_inward(corners, start, path[0], path[1]) { fail :outside_field }
  (start, end)
}

// Refuses to bend a field's first side through a point, unless both new lines stay inside the
// field. The corners go counterclockwise, and the point isn't on that side or to its right.
pub fn check_bend(corners: [Point], point: Point) fails Refusal {
  proved require corners.size >= 2 and has_no_repeats([corners[0], point, corners[1]])
  claim succeeds or fails :crossing(_, _) or fails :would_swallow
  claim if succeeds { keeps_clear(corners, [corners[0], point, corners[1]]) }

  path = [corners[0], point, corners[1]]

  // The lines would also run along the old side, but that's no reason, since it would be gone.
  if cross(corners[0], corners[1], point) == 0 {
    fail :crossing(polygon.side(path, 0), polygon.side(path, 1))
  }

  check_each_leg(corners, path)

  // The lines don't meet the border on the way, so they're inside the field or all around it.
  if not heads_inward(corners, 0, corners[0], point) { fail :would_swallow }
}

fn check_no_repeats(ring: [Point]) fails Refusal {
  claim succeeds == has_no_repeats(ring)

  for i, point in ring {
    if point == ring[polygon.after(ring, i)] { fail :repeated_point(point) }
  }
}

fn find_side(corners: [Point], point: Point) -> Int fails Refusal {
  claim if succeeds { is_on_side(corners, result, point) }

  for i in 0..corners.size {
    side = polygon.side(corners, i)
    if side.has(point) and point != side.to { return i }
  }

  fail :not_on_border(point)
}

fn check_each_leg(corners: [Point], path: [Point]) fails Refusal {
  proved require has_no_repeats(path)
  claim if succeeds { keeps_clear(corners, path) }

  for i in 0..path.size - 1 {
    leg = polygon.side(path, i)
    for k in 0..corners.size {
      invariant every j in 0..k {
        is_clear_of(leg, side_at(corners, j), i == 0, i == path.size - 2)
      }

      check_leg(leg, polygon.side(corners, k), i == 0, i == path.size - 2)
    }

    for k in 0..i {
      invariant every j in 0..k { is_clear_of(leg, side_at(path, j), j == i - 1, false) }

      check_leg(leg, polygon.side(path, k), k == i - 1, false)
    }
  }
}

inline fn check_leg(leg: Segment, other: Segment, may_start_on: Bool, may_end_on: Bool)
    fails Refusal {
  proved require leg.from != leg.to
  claim if succeeds { is_clear_of(leg, other, may_start_on, may_end_on) }

  if leg.meets(other) {
    is_start = may_start_on and other.is_only_touched_by(leg.from, leg.to)
    is_end = may_end_on and other.is_only_touched_by(leg.to, leg.from)
    if not is_start and not is_end { fail :crossing(leg, other) }
  }

  proof is_clear_if_checked(leg, other, may_start_on, may_end_on)
}

// Each piece has the whole path, and between them they have the whole border.
fn check_both_pieces(corners: [Point], path: [Point], start: Int, end: Int) fails Refusal {
  check_outline(left_piece(corners, path, start, end))
  check_outline(left_piece(corners, path.reversed(), end, start))
}

// The path, and then the border from its end around to its start.
fn left_piece(corners: [Point], path: [Point], start: Int, end: Int) -> List<Point> {
  require 0 <= start < corners.size, 0 <= end < corners.size

  var piece = copy path, at = end
  rest_of_side = Segment { from: path[path.size - 1], to: polygon.side(corners, end).to }
  if rest_of_side.has(path[0]) { return piece }

  loop {
    decreases if at < start { start - at } else { start + corners.size - at }

    at = polygon.after(corners, at)
    if corners[at] != path[0] { piece.push(corners[at]) }
    if at == start { return piece }
  }
}

// Whether a leg from a point on this side sets off between the two arms of the border there.
fn heads_inward(corners: [Point], side: Int, point: Point, toward: Point) -> Bool {
  ahead = corners[polygon.after(corners, side)]
  behind = corners[if point == corners[side] { polygon.before(corners, side) } else { side }]
  is_left_of_ahead = cross(point, ahead, toward) > 0
  is_left_of_behind = cross(behind, point, toward) > 0
  is_convex = cross(behind, point, ahead) > 0
  if is_convex {
    is_left_of_ahead and is_left_of_behind
  } else {
    is_left_of_ahead or is_left_of_behind
  }
}
