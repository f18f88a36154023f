part of geometry

// `cross` is linear along a segment and 0 on the line, so it can't have one sign at both ends.
proof fn reaches_line(segment: Segment, line: Segment, a: Int, b: Int, whole: Int) {
  require whole > 0, 0 <= a <= whole
  require mix(segment.from.x, segment.to.x, a, whole) == mix(line.from.x, line.to.x, b, whole)
  require mix(segment.from.y, segment.to.y, a, whole) == mix(line.from.y, line.to.y, b, whole)
  claim not segment.is_to_one_side_of(line)

  start = cross(line.from, line.to, segment.from)
  end = cross(line.from, line.to, segment.to)
  prove mix(start, end, a, whole) == 0
}

// Where two segments meet: by Cramer's rule, or at an end of one if they're on the same line.
spec fn contact(first: Segment, second: Segment) -> Shares {
  require first.meets(second)
  claim is_common_point(first, second, result)

  a = cross(second.from, second.to, first.from)
  b = cross(first.from, first.to, second.from)
  whole = a - cross(second.from, second.to, first.to)
  if whole > 0 { return Shares { first: a, second: -b, whole } }
  if whole < 0 { return Shares { first: -a, second: b, whole: -whole } }

  proof overlap_has_an_end(first, second)
  if first.has(second.from) { return along(first, second.from) }
  if first.has(second.to) {
    at = along(first, second.to)
    return Shares { ..at, second: at.whole }
  }

  at = along(second, first.from)
  Shares { first: 0, second: at.first, whole: at.whole }
}

// How far along a segment one of its points is.
spec fn along(segment: Segment, point: Point) -> Shares {
  require segment.has(point)
  claim is_common_point(segment, Segment { from: point, to: point }, result) and result.second == 0

  (width, height) = (segment.to.x - segment.from.x, segment.to.y - segment.from.y)
  (x, y) = (point.x - segment.from.x, point.y - segment.from.y)
  if width > 0 { return Shares { first: x, second: 0, whole: width } }
  if width < 0 { return Shares { first: -x, second: 0, whole: -width } }
  if height > 0 { return Shares { first: y, second: 0, whole: height } }
  Shares { first: -y, second: 0, whole: max(-height, 1) }
}

proof fn overlap_has_an_end(first: Segment, second: Segment) {
  require first.box_meets(second)
  require cross(second.from, second.to, first.from) == 0,
    cross(second.from, second.to, first.to) == 0
  require cross(first.from, first.to, second.from) == 0, cross(first.from, first.to, second.to) == 0
  claim first.has(second.from) or first.has(second.to) or second.has(first.from)

  on_line(first, second.from)
  on_line(first, second.to)
  on_line(second, first.from)
}

// On a segment's line, one coordinate is enough to tell whether a point is on the segment.
proof fn on_line(segment: Segment, point: Point) {
  spec a = segment.from
  spec b = segment.to

  require cross(a, b, point) == 0

  claim if a.x != b.x and min(a.x, b.x) <= point.x <= max(a.x, b.x) {
    min(a.y, b.y) <= point.y <= max(a.y, b.y)
  }

  claim if a.x == b.x and a.y != b.y { point.x == a.x }
}

// Any other common point would be a way along the leg that also leads to one of the side's ends.
proof fn touch_is_at_tip(leg: Segment, side: Segment, at: Shares) {
  require leg.from != leg.to,
    side.is_only_touched_by(leg.from, leg.to),
    is_common_point(leg, side, at)
  claim at.first == 0

  tip = along(side, leg.from)
  ahead = at.second * tip.whole - tip.first * at.whole
  reach = at.first * tip.whole
  prove reach * (leg.to.x - leg.from.x) == ahead * (side.to.x - side.from.x)
  prove reach * (leg.to.y - leg.from.y) == ahead * (side.to.y - side.from.y)
  if at.first > 0 {
    prove reach > 0
    prove ahead != 0
    if ahead > 0 {
      prove tip.first < tip.whole
      is_parallel(leg.from, leg.to, side.to, reach * (tip.whole - tip.first), ahead * tip.whole)
    } else {
      prove tip.first > 0
      is_parallel(leg.from, leg.to, side.from, reach * tip.first, -ahead * tip.whole)
    }
  }
}

proof fn is_parallel(corner: Point, a: Point, b: Point, times_a: Int, times_b: Int) {
  require a != corner, times_a > 0, times_b > 0
  require times_a * (a.x - corner.x) == times_b * (b.x - corner.x)
  require times_a * (a.y - corner.y) == times_b * (b.y - corner.y)
  claim is_same_direction(corner, a, b)
}

proof fn between_in_halves(a: Place, b: Place, middle: Place, place: Place) {
  require is_between(a, b, middle)
  claim is_between(a, b, place) == (is_between(a, middle, place) or is_between(middle, b, place))

  if is_between(a, b, place) {
    half_has_place(a, b, middle, place)
    half_has_place(b, a, middle, place)
  }
}

proof fn half_has_place(a: Place, b: Place, middle: Place, place: Place) {
  require is_between(a, b, middle), is_between(a, b, place)
  claim if a.x != b.x and min(a.x, middle.x) <= place.x <= max(a.x, middle.x) {
    is_between(a, middle, place)
  }

  claim if a.x == b.x and min(a.y, middle.y) <= place.y <= max(a.y, middle.y) {
    is_between(a, middle, place)
  }

  if a != b { lines_agree(a, b, middle, place) }
}

// Two places on the line from a to b are in line with a.
proof fn lines_agree(a: Place, b: Place, c: Place, d: Place) {
  require a != b, is_in_line(a, b, c), is_in_line(a, b, d)
  claim is_in_line(a, c, d)
}
