// Polygons, as lists of their corners. Side i runs from corner i to the next one, and the last side
// returns to corner 0.
import splitmix
import ./geometry { Point, Segment, cross, is_same_direction }
import ./mesh { shoelace }
import ./sweep_line { SweepLine }

// An outline's corners, without the first if that's repeated at the end.
pub fn corners_of(outline: [Point]) -> List<Point> {
  var corners = copy outline
  if corners.first() == corners.last() { corners.pop() }
  corners
}

// Positive if the corners go counterclockwise.
pub fn twice_area(corners: [Point]) -> i128 {
  claim result.abs() == twice_area_inside(corners)

  var total: i128 = 0
  for i in 2..corners.size {
    invariant corners.size < 2
      or total == swept(corners[..i]) + shoelace(corners[i - 1], corners[0])

    total += cross(corners[0], corners[i - 1], corners[i])
  }

  total
}

// The shoelace sum over an outline's sides, whichever way it goes and whether or not it's closed.
pub spec fn twice_area_inside(outline: [Point]) -> Int {
  last = outline.last() else return 0
  (swept(outline) + shoelace(last, outline[0])).abs()
}

spec fn swept(path: [Point]) -> Int {
  last = path.size - 1
  if last < 1 { 0 } else { swept(path[..last]) + shoelace(path[last - 1], path[last]) }
}

// A hash of points in their order, and of whatever the seed is a hash of. Each position has its own
// key, so that no point has to wait for the hash of the one before.
pub fn fingerprint(points: [Point], seed: u64 = 0) -> u64 {
  var key = seed, total: u64 = 0
  for point in points {
    bits = (u64(u32.wrap(point.x)) << 32) | u32.wrap(point.y)
    key = key +% splitmix.increment
    total = total +% splitmix.mix(bits ^ key)
  }

  total
}

pub inline fn side(corners: [Point], i: Int) -> Segment {
  Segment { from: corners[i], to: corners[after(corners, i)] }
}

pub fn after(corners: [Point], i: Int) -> Int {
  if i == corners.size - 1 { 0 } else { i + 1 }
}

pub fn before(corners: [Point], i: Int) -> Int {
  if i == 0 { corners.size - 1 } else { i - 1 }
}

// Finds two sides that meet anywhere but at a corner that joins them, or returns none if the
// polygon is simple. No side may have a length of 0.
//
// This is Shamos and Hoey's sweep, which takes n log n steps. It visits the corners from left to
// right, and only compares sides that come next to each other on the sweep line.
pub fn find_clash(corners: [Point]) -> (Int, Int)? {
  require corners.size >= 3

  var order = List.filled_by(corners.size, i => i)
  order.sort_by_int(i => sweep_order(corners[i]))
  for i in 1..order.size {
    if corners[order[i - 1]] == corners[order[i]] { return (order[i - 1], order[i]) }
  }

  var line = SweepLine()
  for corner in order {
    if sweep_past(edit line, corners, corner) is some(clash) { return clash }
  }

  none
}

// By x and then by y, as if the line leaned a little, so a vertical side is no special case.
pub fn sweep_order(point: Point) -> Int { Int(point.x) * (1 << 32) + (Int(point.y) + (1 << 31)) }

// The line never meets two points at once, however far apart they are.
pub proof fn sweep_has_no_ties(a: Point, b: Point) {
  claim (sweep_order(a) < sweep_order(b)) == (a.x < b.x or (a.x == b.x and a.y < b.y))
}

// Takes the sides that end at a corner off the line, and puts on those that start there.
fn sweep_past(edit line: SweepLine, corners: [Point], corner: Int) -> (Int, Int)? {
  point = corners[corner]
  (incoming, outgoing) = (before(corners, corner), corner)
  gap = line.find_gap(i => height_above(side(corners, i), point) > 0)
  while line.above(gap) is some(i) and height_above(side(corners, i), point) == 0 {
    decreases line.size()

    if i != incoming and i != outgoing { return (i, outgoing) }
    line.remove_above(gap)
  }

  (below, above) = (line.below(gap), line.above(gap))
  (lowest, highest) = starting_sides(corners, corner) else return clash(corners, below, above)
  if lowest == highest { line.fill(gap, [lowest]) } else { line.fill(gap, [lowest, highest]) }

  clash(corners, incoming, outgoing)
    else clash(corners, below, lowest)
    else clash(corners, highest, above)
}

// The lowest and the highest of the sides that the line first meets at this corner.
fn starting_sides(corners: [Point], corner: Int) -> (Int, Int)? {
  (incoming, outgoing) = (before(corners, corner), corner)
  (previous, point, next) = (corners[incoming], corners[corner], corners[after(corners, corner)])
  match (sweep_order(previous) > sweep_order(point), sweep_order(next) > sweep_order(point)) {
    (false, false) => none
    (true, false) => (incoming, incoming)
    (false, true) => (outgoing, outgoing)
    (true, true) if cross(point, previous, next) > 0 => (incoming, outgoing)
    (true, true) => (outgoing, incoming)
  }
}

// Positive if the point is above the segment's line, and 0 if it's on it.
fn height_above(segment: Segment, point: Point) -> i128 {
  to_left = cross(segment.from, segment.to, point)
  if sweep_order(segment.from) < sweep_order(segment.to) { to_left } else { -to_left }
}

// Returns the two sides, if both exist and they meet where they shouldn't.
fn clash(corners: [Point], first: Int?, second: Int?) -> (Int, Int)? {
  (i, j) = (try first, try second)
  (a, b) = (side(corners, i), side(corners, j))
  is_clash = if after(corners, i) == j {
    is_same_direction(a.to, a.from, b.to)
  } else if after(corners, j) == i {
    is_same_direction(b.to, b.from, a.to)
  } else {
    a.meets(b)
  }

  if is_clash { (i, j) } else { none }
}
