import ../tests/plane

fn small_grid() -> List<Point> { plane.points(List.filled_by(16, i => (i % 4, i / 4))) }

test "every pair of segments on a small grid meets just when the plain version says so" {
  grid = small_grid()
  segments = grid.flat_map(start => grid.map(end => Segment { from: start, to: end }))
  for first in segments {
    on_first = plane.points_along(first.from, first.to)
    expect grid.all(point => first.has(point) == on_first.has(point))

    for second in segments {
      common = plane.points_along(second.from, second.to).count(point => on_first.has(point))
      crosses = plane.lines_cross(first.from, first.to, second.from, second.to)
      expect first.meets(second) == (common > 0 or crosses)
      if first.from == second.from {
        expect is_same_direction(first.from, first.to, second.to) == (common > 1)
      }
    }
  }
}

test "a miss by less than a billionth of a unit is still a miss" {
  (low, high) = (i32.min_value(), i32.max_value())
  diagonal = Segment { from: Point(low, low), to: Point(high, high - 1) }
  just_below = Point(high - 1, high - 2)
  expect cross(diagonal.from, diagonal.to, just_below) == -1
  expect not diagonal.meets(Segment { from: just_below, to: Point(high, low) })
  expect diagonal.meets(Segment { from: just_below, to: Point(low, high) })
}
