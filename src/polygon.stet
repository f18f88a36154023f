// Polygons, as lists of their corners. Side i runs from corner i to the next one, and the last side
// returns to corner 0.
import ./geometry { Point, Segment, cross, shoelace }

// An outline's corners, without the first if that's repeated at the end.
pub inline fn corners_of(outline: [Point]) -> [Point] {
  if outline.size > 0 and outline[0] == outline[outline.size - 1] {
    outline[..outline.size - 1]
  } else {
    outline
  }
}

// An outline that ends where it starts.
pub spec fn closed(outline: [Point]) -> [Point] {
  first = outline.first() else return []
  if outline.last() == first { outline } else { outline + [first] }
}

// Positive if the corners go counterclockwise.
pub fn twice_area(corners: [Point]) -> i128 {
  claim result.abs() == twice_area_inside(corners)

  var total: i128 = 0
  for i in 2..corners.size {
    invariant corners.size < 2
      or total == swept(corners[..i]) + shoelace(corners[i - 1], corners[0])

    total += cross(corners[0], corners[i - 1], corners[i])
  }

  total
}

// The shoelace sum over an outline's sides, whichever way it goes and whether or not it's closed.
pub spec fn twice_area_inside(outline: [Point]) -> Int {
  last = outline.last() else return 0
  (swept(outline) + shoelace(last, outline[0])).abs()
}

spec fn swept(path: [Point]) -> Int {
  last = path.size - 1
  if last < 1 { 0 } else { swept(path[..last]) + shoelace(path[last - 1], path[last]) }
}

pub inline fn side(corners: [Point], i: Int) -> Segment {
  Segment { from: corners[i], to: corners[after(corners, i)] }
}

pub fn after(corners: [Point], i: Int) -> Int {
  if i == corners.size - 1 { 0 } else { i + 1 }
}

pub fn before(corners: [Point], i: Int) -> Int {
  if i == 0 { corners.size - 1 } else { i - 1 }
}
