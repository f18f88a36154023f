import parcels { Boundary, Edge, Field, Link, ParcelMap, Plan, Point, Refusal, Segment }
import random
import ./frames { frames }
import ./plane { points }
import ./samples { edge_between, square_map }

test "an outline may go either way around, and may be closed" {
  triangle = points([(0, 0), (3, 0), (0, 3)])
  map = ParcelMap(each(triangle, points([(0, 0), (0, 3), (3, 0)]), triangle + [Point(0, 0)]))
  expect map.fields().size == 1 and map.boundaries().size == 3
  expect map.corners(map.fields()[0]) == triangle
  expect map.twice_area(map.fields()[0]) == 9
}

test "any simple outline makes one field with just its corners and its area" (seed: u32) {
  frame = each(frames)
  var rng = random.new(seed), corners = points([(3, 3), (7, 3), (5, 7)])
  for _ in 0..100 {
    var grown = copy corners
    grown.insert(rng.below(grown.size), Point(i32(rng.below(11)), i32(rng.below(11))))
    if Set.of(grown).size < grown.size { continue }

    var outline = frame.place_all(grown)
    twice_area = plane.twice_area(plane.ring_steps(grown))
    counterclockwise = if twice_area > 0 { copy outline } else { outline.reversed() }
    if rng.chance(0.5) { outline.reverse() }
    if rng.chance(0.5) { outline.push(outline[0]) }
    if not plane.is_simple(plane.ring_steps(grown)) {
      expect ParcelMap(outline) fails :crossing(_, _)
      continue
    }

    expect ParcelMap(outline, edge_limit: grown.size - 1) fails :full
    map = ParcelMap(outline, edge_limit: grown.size)
    [field] = map.fields() else panic("a new map has one field")
    start = counterclockwise.find(outline[0]) else panic("both have the same corners")
    expect map.corners(field) == counterclockwise[start..] + counterclockwise[..start]
    expect map.twice_area(field) == twice_area.abs() * frame.cell_area()
    corners = grown
  }
}

test "an outline has to be a simple polygon" {
  expect ParcelMap([]) fails :too_few_points
  expect ParcelMap(points([(0, 0), (3, 0), (0, 0)])) fails :too_few_points
  expect ParcelMap(points([(0, 0), (3, 0), (3, 0), (0, 3)])) fails :repeated_point(_)
  expect ParcelMap(points([(0, 0), (1, 0), (2, 0)])) fails :crossing(_, _)
  expect ParcelMap(points([(0, 0), (3, 3), (3, 0), (0, 3)])) fails :crossing(_, _)
}

test "an outline has to fit the edge limit" {
  triangle = points([(0, 0), (3, 0), (0, 3)])
  expect ParcelMap(triangle, edge_limit: 3) succeeds
  expect ParcelMap(triangle, edge_limit: 2) fails :full
}

test "a new map checks its edge limit before its outline, and a plan does the reverse" {
  bow_tie = points([(0, 0), (3, 3), (3, 0), (0, 3)])
  crossing = Refusal.crossing(
    Segment { from: Point(0, 0), to: Point(3, 3) },
    Segment { from: Point(3, 0), to: Point(0, 3) },
  )

  expect ParcelMap(bow_tie, edge_limit: 3) fails :full
  expect ParcelMap(bow_tie, edge_limit: 4) fails reason and reason == crossing
  plan = Plan { parcels: [bow_tie], runs: [] }
  expect ParcelMap.load(plan, edge_limit: 3) fails :bad_outline(0, reason) and reason == crossing
}

test "a closed, clockwise outline keeps its first corner, in a new map and in a loaded one" {
  triangle = points([(3, 0), (0, 0), (0, 3), (3, 0)])
  map = each(
    ParcelMap(triangle, edge_limit: 3),
    ParcelMap.load(Plan { parcels: [triangle], runs: [] }, edge_limit: 3).0,
  )

  expect map.corners(map.fields()[0]) == points([(3, 0), (0, 3), (0, 0)])
  expect map.twice_area(map.fields()[0]) == 9
}

test "the largest district has an exact area" {
  (low, high) = (Int(i32.min_value()), Int(i32.max_value()))
  map = ParcelMap(points([(low, low), (high, low), (high, high), (low, high)]))
  expect map.twice_area(map.fields()[0]) == 36_893_488_130_239_234_050
}

test "a handle's four rotations are a boundary and a link, each in both directions" {
  map = square_map(2)
  field = map.fields()[0]
  south = edge_between(map, (0, 0), (2, 0))
  expect map.boundary(south).left == field and map.boundary(south).right is none
  expect map.boundary(south.reversed()) is Boundary { from: Point { x: 2, y: 0 }, left: none, .. }
  expect map.link(south.turned_right()) == Link { from: field, to: none }
  expect map.link(south.turned_left()) == Link { from: none, to: field }
  expect map.link(south) fails :not_a_link
  expect map.boundary(south.turned_left()) fails :not_a_boundary

  east = edge_between(map, (2, 0), (2, 2))
  expect map.next_around_left(south) == east and map.previous_around_left(east) == south
  expect map.next_around_origin(south.turned_right()) == east.turned_right()
  expect map.previous_around_origin(east.turned_right()) == south.turned_right()
}

test "a made-up handle is refused" (edge: Edge, field: Field) {
  map = square_map(2)
  expect map.has_edge(edge) == map.boundaries().has(edge.unturned())
  if not map.has_edge(edge) {
    expect map.next_around_origin(edge) fails :stale_edge
    expect map.previous_around_origin(edge) fails :stale_edge
    expect map.next_around_left(edge) fails :stale_edge
    expect map.previous_around_left(edge) fails :stale_edge
    expect map.boundary(edge.unturned()) fails :stale_edge
  }

  expect map.has_field(field) == map.fields().has(field)
  if not map.has_field(field) { expect map.sides(field) fails :stale_field }
}
