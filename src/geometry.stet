// Exact tests on points and segments. The x axis points right and the y axis up.
//
// A difference of coordinates takes 33 bits, so a product of two needs an i128.

must not panic

part proofs/geometry

import bytes { Bytes }
import json { Json }

pub data Point { x: i32, y: i32 }

pub fn Point.new(x: i32, y: i32) -> Point { Point { x, y } }

pub Point is Json, Bytes

pub Point is Shown {
  fn text(self) -> Text { "({@x}, {@y})" }
}

// A straight line between two points, including both of them.
pub data Segment { from: Point, to: Point }

pub Segment is Shown {
  fn text(self) -> Text { "{@from} to {@to}" }
}

// Twice the signed area of a triangle. It's positive if c is to the left of the line from a to b.
pub inline fn cross(a: Point, b: Point, c: Point) -> i128 {
  claim result == a.x * b.y - b.x * a.y + b.x * c.y - c.x * b.y + c.x * a.y - a.x * c.y

  i128(Int(b.x) - a.x) * (Int(c.y) - a.y) - i128(Int(b.y) - a.y) * (Int(c.x) - a.x)
}

// Twice the signed area of the triangle between a line and the origin.
pub spec fn shoelace(from: Point, to: Point) -> Int { from.x * to.y - to.x * from.y }

// Whether the segments from corner to a and from corner to b share more than that corner.
pub fn is_same_direction(corner: Point, a: Point, b: Point) -> Bool {
  dot = i128(Int(a.x) - corner.x) * (Int(b.x) - corner.x)
    + i128(Int(a.y) - corner.y) * (Int(b.y) - corner.y)

  dot > 0 and cross(corner, a, b) == 0
}

pub inline fn Segment.has(self, point: Point) -> Bool {
  @box_meets(Segment { from: point, to: point }) and cross(@from, @to, point) == 0
}

// Whether two segments have any point in common, even one whose coordinates aren't whole.
pub inline fn Segment.meets(self, other: Segment) -> Bool {
  @box_meets(other) and not @is_to_one_side_of(other) and not other.is_to_one_side_of(self)
}

// Whether two segments pass through each other, at a point that's partway along both.
internal fn Segment.crosses(self, other: Segment) -> Bool {
  @straddles(other) and other.straddles(self)
}

// Whether the leg from tip to tail has its tip on this segment, and doesn't run along it.
internal fn Segment.is_only_touched_by(self, tip: Point, tail: Point) -> Bool {
  @has(tip) and not is_same_direction(tip, tail, @from) and not is_same_direction(tip, tail, @to)
}

inline fn Segment.box_meets(self, other: Segment) -> Bool {
  min(@from.x, @to.x) <= max(other.from.x, other.to.x)
    and min(other.from.x, other.to.x) <= max(@from.x, @to.x)
    and min(@from.y, @to.y) <= max(other.from.y, other.to.y)
    and min(other.from.y, other.to.y) <= max(@from.y, @to.y)
}

fn Segment.is_to_one_side_of(self, line: Segment) -> Bool {
  start = cross(line.from, line.to, @from)
  end = cross(line.from, line.to, @to)
  (start > 0 and end > 0) or (start < 0 and end < 0)
}

fn Segment.straddles(self, line: Segment) -> Bool {
  start = cross(line.from, line.to, @from)
  end = cross(line.from, line.to, @to)
  (start > 0 and end < 0) or (start < 0 and end > 0)
}

// Whether a point is on a segment, and isn't one of its ends.
pub spec fn Segment.has_inside(self, point: Point) -> Bool {
  @has(point) and point != @from and point != @to
}

// The places that are first / whole of the way along one segment, and second / whole along another.
pub spec data Shares { first: Int, second: Int, whole: Int }

pub spec fn is_common_point(first: Segment, second: Segment, at: Shares) -> Bool {
  at.whole > 0
    and 0 <= at.first <= at.whole
    and 0 <= at.second <= at.whole
    and mix(first.from.x, first.to.x, at.first, at.whole)
      == mix(second.from.x, second.to.x, at.second, at.whole)
    and mix(first.from.y, first.to.y, at.first, at.whole)
      == mix(second.from.y, second.to.y, at.second, at.whole)
}

// A leg has no point in common with another segment, except perhaps at its own start or end.
pub spec fn is_clear_of(leg: Segment, other: Segment, but_start: Bool, but_end: Bool) -> Bool {
  opaque
  every at: Shares {
    if is_common_point(leg, other, at) {
      (but_start and at.first == 0) or (but_end and at.first == at.whole)
    }
  }
}

// The number that's share / whole of the way from start to end, multiplied by whole.
pub spec fn mix(start: Int, end: Int, share: Int, whole: Int) -> Int {
  start * (whole - share) + end * share
}

// No contact is missed.
pub proof fn common_point_is_found(first: Segment, second: Segment, at: Shares) {
  require is_common_point(first, second, at)
  claim first.meets(second)

  reaches_line(first, second, at.first, at.second, at.whole)
  reaches_line(second, first, at.second, at.first, at.whole)
}

// No contact is made up.
pub proof fn contact_is_real(first: Segment, second: Segment) {
  require first.meets(second)
  claim any at: Shares { is_common_point(first, second, at) }

  prove is_common_point(first, second, contact(first, second))
}

// These checks are enough to keep a leg clear of another segment.
pub proof fn is_clear_if_checked(leg: Segment, other: Segment, but_start: Bool, but_end: Bool) {
  require leg.from != leg.to
  require not leg.meets(other)
    or (but_start and other.is_only_touched_by(leg.from, leg.to))
    or (but_end and other.is_only_touched_by(leg.to, leg.from))
  claim is_clear_of(leg, other, but_start, but_end)

  prove every at: Shares {
    if is_common_point(leg, other, at) {
      (but_start and at.first == 0) or (but_end and at.first == at.whole)
    }
  } by {
    common_point_is_found(leg, other, at)
    if other.is_only_touched_by(leg.from, leg.to) { touch_is_at_tip(leg, other, at) }
    if other.is_only_touched_by(leg.to, leg.from) {
      touch_is_at_tip(Segment { from: leg.to, to: leg.from }, other, Shares {
        ..at,
        first: at.whole - at.first,
      })
    }
  }
}

pub proof fn has_either_way(segment: Segment, point: Point) {
  claim segment.has(point) == Segment { from: segment.to, to: segment.from }.has(point)
}

// Of two points on a segment, one is on the way to the other, which is on the rest of the segment.
pub proof fn comes_in_order(segment: Segment, a: Point, b: Point) {
  require segment.has(a), segment.has(b), a != b
  claim if Segment { ..segment, to: b }.has(a) {
    Segment { ..segment, from: a }.has(b)
  } else {
    Segment { ..segment, from: b }.has(a)
  }

  halves_make_whole(segment, a, Spot { x: b.x, y: b.y, scale: 1 })
}

// The point (x / scale, y / scale), whose coordinates needn't be whole.
pub spec data Spot { x: Int, y: Int, scale: Int }

pub spec fn passes(segment: Segment, spot: Spot) -> Bool {
  opaque
  spot.scale > 0
    and is_between(scaled(segment.from, spot.scale), scaled(segment.to, spot.scale), Place {
      x: spot.x,
      y: spot.y,
    })
}

spec data Place { x: Int, y: Int }

spec fn scaled(point: Point, scale: Int) -> Place {
  Place { x: point.x * scale, y: point.y * scale }
}

spec fn is_between(a: Place, b: Place, place: Place) -> Bool {
  min(a.x, b.x) <= place.x <= max(a.x, b.x)
    and min(a.y, b.y) <= place.y <= max(a.y, b.y)
    and is_in_line(a, b, place)
}

spec fn is_in_line(a: Place, b: Place, c: Place) -> Bool {
  (b.x - a.x) * (c.y - a.y) == (b.y - a.y) * (c.x - a.x)
}

// Dividing a segment at one of its points neither adds any point nor loses one.
pub proof fn halves_make_whole(segment: Segment, point: Point, spot: Spot) {
  require segment.has(point)
  claim passes(segment, spot)
    == (passes(Segment { ..segment, to: point }, spot)
      or passes(Segment { ..segment, from: point }, spot))

  if spot.scale > 0 {
    between_in_halves(
      scaled(segment.from, spot.scale),
      scaled(segment.to, spot.scale),
      scaled(point, spot.scale),
      Place { x: spot.x, y: spot.y },
    )
  }
}
