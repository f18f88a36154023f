// Finds where a polygon crosses or touches itself.
import ./geometry { Point, Segment, cross, is_same_direction }
import ./polygon { after, before, side }
import ./sweep_line { SweepLine, sweep_order }

// Finds two sides that meet anywhere but at a corner that joins them, or returns none if the
// polygon is simple. No side may have a length of 0.
//
// This is Shamos and Hoey's sweep, which takes n log n steps. It visits the corners from left to
// right, and only compares sides that come next to each other on the sweep line.
pub fn find_clash(corners: [Point]) -> (Int, Int)? {
  require corners.size >= 3

  var order = List.filled_by(corners.size, i => i)
  order.sort_by_int(i => sweep_order(corners[i]))
  for i in 1..order.size {
    if corners[order[i - 1]] == corners[order[i]] { return (order[i - 1], order[i]) }
  }

  var line = SweepLine()
  for corner in order {
    if sweep_past(edit line, corners, corner) is some(clash) { return clash }
  }

  none
}

// Takes the sides that end at a corner off the line, and puts on those that start there.
fn sweep_past(edit line: SweepLine, corners: [Point], corner: Int) -> (Int, Int)? {
  point = corners[corner]
  (incoming, outgoing) = (before(corners, corner), corner)
  gap = line.find_gap(i => height_above(side(corners, i), point) > 0)
  while line.above(gap) is some(i) and height_above(side(corners, i), point) == 0 {
    decreases line.size()

    if i != incoming and i != outgoing { return (i, outgoing) }
    line.remove_above(gap)
  }

  (below, above) = (line.below(gap), line.above(gap))
  (lowest, highest) = starting_sides(corners, corner) else return clash(corners, below, above)
  if lowest == highest { line.fill(gap, [lowest]) } else { line.fill(gap, [lowest, highest]) }

  clash(corners, incoming, outgoing)
    else clash(corners, below, lowest)
    else clash(corners, highest, above)
}

// The lowest and the highest of the sides that the line first meets at this corner.
fn starting_sides(corners: [Point], corner: Int) -> (Int, Int)? {
  (incoming, outgoing) = (before(corners, corner), corner)
  (previous, point, next) = (corners[incoming], corners[corner], corners[after(corners, corner)])
  match (sweep_order(previous) > sweep_order(point), sweep_order(next) > sweep_order(point)) {
    (false, false) => none
    (true, false) => (incoming, incoming)
    (false, true) => (outgoing, outgoing)
    (true, true) if cross(point, previous, next) > 0 => (incoming, outgoing)
    (true, true) => (outgoing, incoming)
  }
}

// Positive if the point is above the segment's line, and 0 if it's on it.
fn height_above(segment: Segment, point: Point) -> i128 {
  to_left = cross(segment.from, segment.to, point)
  if sweep_order(segment.from) < sweep_order(segment.to) { to_left } else { -to_left }
}

// Returns the two sides, if both exist and they meet where they shouldn't.
fn clash(corners: [Point], first: Int?, second: Int?) -> (Int, Int)? {
  (i, j) = (try first, try second)
  (a, b) = (side(corners, i), side(corners, j))
  is_clash = if after(corners, i) == j {
    is_same_direction(a.to, a.from, b.to)
  } else if after(corners, j) == i {
    is_same_direction(b.to, b.from, a.to)
  } else {
    a.meets(b)
  }

  if is_clash { (i, j) } else { none }
}
