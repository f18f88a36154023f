// Every comparison of a trial's map with its plain version.
import parcels { Edge, Link, ParcelMap, Segment, room_of }
import ./plane
import ./trial { Trial, ditches, reusable }

// Compares the map with the plain version, and with itself as it was before its last change.
pub fn compare(edit trial: Trial, before: ParcelMap) {
  expect total_area(trial.map) == total_area(before)
  compare_fields(trial)
  compare_boundaries(trial)
  compare_water(trial)
  compare_old_handles(edit trial, before)
  compare_room(trial, before)
}

fn total_area(map: ParcelMap) -> i128 { map.fields().sum(field => map.twice_area(field)) }

fn expect_same<T: Key + Copy>(actual: [T], expected: [T]) {
  expect actual.size == expected.size and Set.of(actual) == Set.of(expected)
}

fn steps_of(trial: Trial, edges: [Edge]) -> List<plane.Step> {
  edges.map(edge => trial.ends(trial.map, edge)).flat_map(line => plane.steps([line.from, line.to]))
}

fn compare_fields(trial: Trial) {
  expect_same(trial.map.fields(), trial.plain.fields.keys())
  for field, ring in trial.plain.fields {
    expect_same(
      plane.ring_steps(trial.map.corners(field).map(corner => trial.frame.find(corner))),
      ring,
    )
    expect_same(steps_of(trial, trial.map.sides(field)), ring)
    expect trial.map.sides(field).all(side => trial.map.boundary(side).left == field)
    expect 0 < trial.map.twice_area(field) == plane.twice_area(ring) * trial.frame.cell_area()
    expect_same(trial.map.neighbors(field), trial.plain.neighbors(field))
    in_turn = trial.map.sides(field).filter_map(side => trial.map.boundary(side).right)
    expect trial.map.neighbors(field) == Set.of(in_turn).keys()
    for other, _ in trial.plain.fields {
      expect_same(
        steps_of(trial, trial.map.sides_facing(field, other)),
        trial.plain.between(field, other),
      )
    }
  }
}

fn compare_boundaries(trial: Trial) {
  steps = steps_of(trial, trial.map.boundaries())
  expect not plane.any_cross(steps, steps)

  directed = trial.map.boundaries() + trial.map.boundaries().map(edge => edge.reversed())
  expect_same(directed.map(edge => trial.ends(trial.map, edge)), trial.plain.boundaries())
  inner = directed.filter(edge => trial.map.boundary(edge).left is not none)
  expect_same(inner, trial.map.fields().flat_map(field => trial.map.sides(field)))

  // A walk around a junction has to visit all of its boundaries, in order of their angles.
  for _, leaving in directed.group_by(edge => trial.map.boundary(edge).from) {
    spokes = leaving.sorted_by(edge => angle(trial, edge))
    for i, spoke in spokes {
      next = spokes[(i + 1) % spokes.size]
      expect trial.map.next_around_origin(spoke) == next
        and trial.map.previous_around_origin(next) == spoke
      expect trial.map.next_around_left(spoke.turned_left()) == next.turned_left()
      expect trial.map.link(spoke.turned_left()).to == trial.map.link(next.turned_left()).from
    }
  }
}

fn angle(trial: Trial, edge: Edge) -> F64 {
  boundary = trial.ends(trial.map, edge)
  F64(boundary.to.y - boundary.from.y).atan2(F64(boundary.to.x - boundary.from.x))
}

fn compare_water(trial: Trial) {
  for edge in trial.map.boundaries() {
    expect steps_of(trial, [edge])
      .all(step => trial.plain.ditches.get(step) == trial.map.boundary(edge).ditch)
  }

  for ditch in ditches {
    expect_same(
      trial.map.course(ditch),
      trial.map.boundaries().filter(edge => trial.map.boundary(edge).ditch == ditch),
    )
    expect_same(trial.map.fields_along(ditch), trial.plain.fields_along(ditch))
  }

  distances = trial.plain.distances_to_water()
  expect_same(trial.map.distances_to_water(), distances.map((field, distance) => (field, distance)))
  expect trial.map.distances_to_water().map(((_, distance)) => distance).is_sorted()
  for field in trial.map.fields() {
    route = trial.map.route_to_water(field) else {
      expect not distances.has(field)
      continue
    }

    expect route.crossed.size == distances[field] and route.links.size == distances[field]
    stops = [field] + route.crossed
    for i, link in route.links {
      expect trial.map.link(link) == Link { from: stops[i], to: stops[i + 1] }
    }

    water = trial.map.boundary(route.ditch_side)
    expect water.ditch is not none and water.left == stops.last()
  }
}

fn compare_old_handles(edit trial: Trial, before: ParcelMap) {
  expect not trial.absorbed.any(field => trial.map.has_field(field))

  current = trial.map.boundaries()
  for edge in current {
    if trial.edges_seen.put(edge, trial.ends(trial.map, edge)) is some(earlier) {
      expect trial.ends(trial.map, edge) == earlier
    }
  }

  // A handle expires only if its boundary is gone.
  remaining = Set.of(trial.plain.boundaries())
  for edge in before.boundaries() {
    expect trial.map.has_edge(edge) == remaining.has(trial.ends(before, edge))
  }

  expect_same(trial.edges_seen.keys().filter(edge => trial.map.has_edge(edge)), current)
}

// Each new boundary takes an edge number, and each that's gone gives its number back unless that
// was its last use.
fn compare_room(trial: Trial, before: ParcelMap) {
  gone = before.boundaries().filter(edge => not trial.map.has_edge(edge))
  drawn = trial.map.boundaries().filter(edge => not before.has_edge(edge))
  expected = room_of(before) + reusable(gone) - drawn.size
  if room_of(trial.map) == expected { return }

  // Cutting a boundary in three, or joining three, draws one on the way that no caller sees. That
  // may be its number's last use too.
  expect room_of(trial.map) == expected - 1
  (gone_lines, drawn_lines) =
    (gone.map(edge => trial.ends(before, edge)), drawn.map(edge => trial.ends(trial.map, edge)))
  expect any_has_three(gone_lines, drawn_lines) or any_has_three(drawn_lines, gone_lines)
}

fn any_has_three(wholes: [Segment], parts: [Segment]) -> Bool {
  wholes.any(whole => {
    along = plane.points_along(whole.from, whole.to)
    parts.count(piece => along.has(piece.from) and along.has(piece.to)) == 3
  })
}
