import ../tests/plane { points }
import ../tests/samples { run }
import ./mesh { Ditch }

// A wide parcel, with a narrow one on the middle of its north side.
const wide = points([(0, 0), (6, 0), (6, 2), (0, 2)])
const narrow = points([(2, 2), (4, 2), (3, 4)])

fn with_runs(runs: [Run]) -> Layout { of(Plan { parcels: [wide, narrow], runs }, 100) }

// Where each boundary along the wide parcel's north side starts, and its ditch.
fn north_side(layout: Layout) -> List<(i32, Ditch?)> {
  layout.boundaries
    .filter(side => side.from.y == 2 and side.to.y == 2)
    .map(side => (side.from.x, side.ditch))
}

test "a side is divided where other parcels' corners lie on it" {
  layout = with_runs([])
  expect layout.boundaries.size == 8
  north = layout.boundaries.filter(side => side.from.y == 2 and side.to.y == 2)
  expect north.map(side => (side.to.x, side.left, side.right))
    == [(2, outside, 0), (4, 1, 0), (6, outside, 0)]
}

test "a junction's spokes go counterclockwise" {
  layout = with_runs([])
  lines = layout.spokes.map(spoke => {
    side = layout.boundaries[spoke.number()]
    if spoke.rotation() == 0 { (side.from, side.to) } else { (side.to, side.from) }
  })

  expect lines.size == 16 and lines.chunks_by(line => line.0).size == 7
  expect lines.filter(line => line.0 == Point(4, 2)).map(line => line.1)
    == points([(3, 4), (2, 2), (6, 2)])
}

test "a short run doesn't end a longer one of the same ditch" {
  runs = [run(7, [(5, 2), (1, 2)]), run(7, [(1, 2), (3, 2)]), run(8, [(5, 2), (6, 2)])]
  (seven, eight) = (Ditch(7), Ditch(8))
  expect north_side(with_runs(each(runs, runs.reversed())))
    == [(0, none), (1, seven), (2, seven), (3, seven), (4, seven), (5, eight)]
}

test "different ditches can't share a boundary" {
  expect with_runs([
    run(8, [(3, 2), (6, 2)]),
    run(7, [(5, 2), (0, 2)]),
  ]) fails Mistake.ditches_overlap(Ditch(7), Ditch(8), Point(3, 2))
}

test "a leg that leaves the boundaries is given in its own direction" {
  (from, to) = each(((0, 0), (6, 2)), ((7, 2), (0, 2)), ((-1, 2), (1, 2)), ((9, 9), (9, 8)))
  [start, end] = points([from, to]) else panic("there are two")
  expect with_runs([run(7, [(0, 0), (6, 0)]), run(7, [from, to])]) fails Mistake.off_boundaries(
    1,
    Segment { from: start, to: end },
  )
}

test "parcels overlap if their sides cross, if they share a bank, or if one is inside the other" {
  other = points(
    each(
      [(5, -1), (7, -1), (5, 1)],
      [(1, 0), (2, 0), (1, 1)],
      [(1, 1), (5, 1), (3, 2)],
      [(-9, -9), (9, -9), (0, 2)],
    )
  )

  expect of(Plan { parcels: [wide, narrow, other], runs: [] }, 100) fails :overlap(0, 2)
}

test "exactly as many boundaries as the limit fit" {
  plan = Plan { parcels: [wide, narrow], runs: [] }
  expect of(plan, 8) succeeds
  expect of(plan, 7) fails :full
}
