// Makes a change to a trial's map and to its plain version, and expects both to accept it or both
// to refuse it. Each returns whether the map accepted.
import parcels { Edge, Field, ParcelMap, Point, Segment, room_of }
import ./plane
import ./random_plans { pick }
import ./reasons
import ./trial { Trial, ditches, reusable }

pub fn at_random(edit trial: Trial, split_chance: F64) -> Bool {
  if trial.rng.chance(0.2) {
    return bend(edit trial, trial.any_boundary(), trial.any_point())
  }

  if trial.rng.chance(split_chance) { return split(edit trial) }
  match trial.rng.below(10) {
    0 => add_junction(edit trial)
    1..=2 => dig_or_fill(edit trial)
    else => merge(edit trial)
  }
}

fn split(edit trial: Trial) -> Bool {
  field = pick(edit trial.rng, trial.map.fields())
  ring = copy trial.plain.fields[field]
  var path: List<Point> = [pick(edit trial.rng, ring).from]
  while trial.rng.chance(0.3) { path.push(trial.any_point()) }
  path.push(
    if trial.rng.chance(0.05) { trial.any_point() } else { pick(edit trial.rng, ring).from }
  )
  cut(edit trial, field, path)
}

pub fn cut(edit trial: Trial, field: Field, path: [Point]) -> Bool {
  ring = copy trial.plain.fields[field]
  new_junctions = [path[0], path[path.size - 1]].count(end => not trial.plain.junctions.has(end))
  has_room = room_of(trial.map) >= path.size - 1 + new_junctions * 2
  new_field = trial.map.split(field, trial.frame.place_all(path)) catch reason {
    expect if plane.is_cut(ring, path) {
      reason is :full and not has_room
    } else {
      reasons.is_true_of_cut(trial.frame.find_refusal(reason), ring, path)
    }

    return false
  }

  expect has_room and plane.is_cut(ring, path) and not trial.plain.fields.has(new_field)
  expect not trial.absorbed.has(new_field)
  trial.plain.junctions.extend(path)
  trial.plain.fields[new_field] = trial.plain.left_of(field, path.reversed())
  trial.plain.fields[field] = trial.plain.left_of(field, path)
  true
}

pub fn merge(edit trial: Trial) -> Bool {
  // Picking by a boundary favors the large fields, which are the ones that can surround another.
  kept = trial.map.boundary(pick(edit trial.rng, trial.map.boundaries())).left else return false
  neighbors = trial.plain.neighbors(kept) + [kept]
  absorbed = pick(edit trial.rng, neighbors + neighbors + trial.map.fields().first_items(2))
  expected = trial.plain.merged(kept, absorbed)
  lost = trial.plain.between(absorbed, kept)
  before = copy trial.map
  trial.map.merge(kept, absorbed) catch reason {
    expect expected is none
    expect match reason {
      :not_neighbors => lost.is_empty()
      :would_surround => not lost.is_empty() and trial.plain.joint_border(kept, absorbed) is none
      :ditch_in_the_way(ditch) => lost.any(step => trial.plain.ditches.get(step) == ditch)
      else => false
    }

    return false
  }

  trial.plain.fields[kept] = expected else panic("that merge should have been refused")
  trial.plain.fields.swap_remove(absorbed)
  trial.absorbed.push(absorbed)
  drop_junctions(edit trial, before, lost)
  true
}

// The junctions partway along the boundary that a merge removed go with it. Those at its end and
// then at its start go if they're needless, and there's an edge number for what replaces them.
fn drop_junctions(edit trial: Trial, before: ParcelMap, lost: [plane.Step]) {
  (starts, stops) = (lost.map(step => step.from), lost.map(step => step.to))
  for point in starts.filter(start => stops.has(start)) { trial.plain.junctions.swap_remove(point) }

  shared = before.boundaries().filter(edge => {
    line = trial.ends(before, edge)
    plane.steps([line.from, line.to, line.from]).any(step => lost.has(step))
  })

  var room = room_of(before) + reusable(shared)
  for end in stops.filter(stop => not starts.has(stop))
      + starts.filter(start => not stops.has(start)) {
    if room == 0 or not trial.plain.is_needless(end) { continue }
    trial.plain.junctions.swap_remove(end)
    at_end = before.boundaries()
      .filter(edge => trial.ends(before, edge).from == end or trial.ends(before, edge).to == end)
    room += reusable(at_end.filter(edge => not shared.has(edge))) - 1
  }
}

fn add_junction(edit trial: Trial) -> Bool {
  edge = trial.any_boundary()
  boundary = trial.ends(trial.map, edge)
  along = plane.points_along(boundary.from, boundary.to)
  point = pick(edit trial.rng, along + [trial.any_point()])
  has_room = room_of(trial.map) >= 2
  (first, second) = trial.map.add_junction(edge, trial.frame.place(point)) catch reason {
    expect match trial.frame.find_refusal(reason) {
      :repeated_point(given) => given == point and (point == boundary.from or point == boundary.to)
      :not_on_border(given) => given == point and not along.has(point)
      :full => not has_room and along.has(point) and not trial.plain.junctions.has(point)
      else => false
    }

    return false
  }

  expect trial.ends(trial.map, first) == Segment { from: boundary.from, to: point }
  expect trial.ends(trial.map, second) == Segment { from: point, to: boundary.to }
  expect has_room and along.has(point) and not trial.plain.junctions.has(point)
  trial.plain.junctions.add(point)
  true
}

pub fn bend(edit trial: Trial, edge: Edge, point: Point) -> Bool {
  line = trial.ends(trial.map, edge)
  if plane.points_along(line.from, line.to).has(point) {
    return bend_in_line(edit trial, edge, point)
  }

  rings = trial.plain.beside(line).map(field => copy trial.plain.fields[field])
  ditch = trial.plain.ditches.get(plane.steps([line.from, line.to])[0])
  may_move = rings.size == 2 and ditch is none
  expected = if may_move { trial.plain.bent(line, point) } else { none }
  has_room = room_of(trial.map) >= 2
  (first, second) = trial.map.bend(edge, trial.frame.place(point)) catch refusal {
    reason = trial.frame.find_refusal(refusal)
    expect match reason {
      :on_outer_border => rings.size == 1
      :ditch_in_the_way(given) => rings.size == 2 and ditch == given
      :full => expected is not none and not has_room
      else => may_move
        and expected is none
        and rings.any(ring => reasons.is_true_of_bend(reason, ring, line, point))
    }

    return false
  }

  expect trial.ends(trial.map, first) == Segment { from: line.from, to: point }
  expect trial.ends(trial.map, second) == Segment { from: point, to: line.to }
  expect has_room and not trial.plain.junctions.has(point)
  trial.plain.fields = expected else panic("that bend should have been refused")
  trial.plain.junctions.add(point)
  true
}

// Through a point on the boundary, a bend has to end just as adding a junction does.
fn bend_in_line(edit trial: Trial, edge: Edge, point: Point) -> Bool {
  var divided = copy trial.map
  halves = divided.add_junction(edge, trial.frame.place(point)) catch reason {
    expect trial.map.bend(edge, trial.frame.place(point)) fails given and given == reason
    return false
  }

  expect trial.map.bend(edge, trial.frame.place(point)) == halves
  expect trial.map == divided
  trial.plain.junctions.add(point)
  true
}

fn dig_or_fill(edit trial: Trial) -> Bool {
  ditch = pick(edit trial.rng, ditches)
  course = trial.map.course(ditch)
  is_filling = course.size > trial.rng.below(4)
  edge = if is_filling { pick(edit trial.rng, course) } else { trial.any_boundary() }
  boundary = trial.map.boundary(edge)
  if is_filling {
    trial.map.fill_in(edge)
  } else {
    trial.map.dig(edge, ditch) catch reason {
      expect reason is :ditch_in_the_way(other) and boundary.ditch == other and other != ditch
      return false
    }

    expect boundary.ditch is none or boundary.ditch == ditch
  }

  line = trial.ends(trial.map, edge)
  trial.plain.set_ditch(line.from, line.to, if is_filling { none } else { ditch })
  true
}
