import ../tests/plane { points }
import ./mesh { Ditch }
import ./plan { Run }
import ./polygon

const triangle = points([(0, 0), (3, 0), (0, 3)])

fn with_run(path: [(Int, Int)]) -> Plan {
  runs = [triangle, points(path)].map(each_path => Run { ditch: Ditch(7), path: each_path })
  Plan { parcels: [triangle], runs }
}

test "a parcel's sides go counterclockwise, whichever way it's listed and whether it's closed" {
  outline = each(triangle, triangle.reversed(), triangle + [Point(0, 0)])
  strokes = of(Plan { parcels: [outline], runs: [] })
  expect strokes.size == 3 and strokes.map(stroke => sweep_order(stroke.from)).is_sorted()
  expect Set.of(strokes.map(stroke => stroke.line()))
    == Set.of(List.filled_by(3, i => polygon.side(triangle, i)))
}

test "a bad outline is refused for the reason that a new map would give" {
  expect of(Plan { parcels: [], runs: [] }) fails :no_parcels
  expect of(Plan { parcels: [triangle, []], runs: [] }) fails :bad_outline(1, :too_few_points)
  expect of(Plan { parcels: [[Point(0, 0)] + triangle, triangle], runs: [] }) fails :bad_outline(
    0,
    :repeated_point(Point { x: 0, y: 0 }),
  )
}

test "a run needs two points, and may come back to one but not stay on it" {
  expect of(with_run(each([], [(0, 0)]))) fails :short_run(1)
  expect of(with_run([(0, 0), (3, 0), (3, 0)])) fails :repeated_point(1, Point { x: 3, y: 0 })
  expect of(with_run([(0, 0), (3, 0), (0, 0)])).count(stroke => stroke.is_leg) == 4
}
