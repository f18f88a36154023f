// Makes random changes to a map and to the plain version, and compares every answer. The district
// is a small grid, so that cuts often hit corners and run along boundaries. Every point here is one
// of that grid's, except on its way to or from the map.
import parcels {
  Ditch, Edge, EdgeLimit, Field, Link, ParcelMap, Plan, Point, Segment, max_edges, room_of,
}
import random { Rng }
import ./expectations { expect_expired }
import ./frames { Frame, frames }
import ./plain_map { PlainMap }
import ./plain_plan
import ./plane { points }
import ./random_plans { pick }
import ./reasons

const ditches = [Ditch(0), Ditch(1)]

type Trial {
  rng: Rng,
  frame: Frame,
  width: Int,
  map: ParcelMap,
  plain: PlainMap,
  edges_seen: Map<Edge, Segment> = Map(),
  absorbed: List<Field> = [],
}

test "a map agrees with the plain version through splits, merges, bends and digging" (seed: u64) {
  var trial = Trial(seed, max_edges)
  for round in 0..500 {
    split_chance = if round < 350 { 0.8 } else { 0.1 }
    trial.check((edit changed) => changed.change(split_chance))
  }
}

test "so does a map that's nearly full, while its edge numbers retire" (seed: u64) {
  var trial = Trial(seed, edge_limit: 26)
  trial.wear_out()

  // It's a matter of chance how soon a number retires, so a run goes on if none has yet.
  for round in 0..2000 {
    if round >= 500 and numbers_in_service(trial.map) < 26 { break }
    trial.check((edit changed) => changed.change(split_chance: 0.6))
  }

  expect numbers_in_service(trial.map) < 26
}

test "so does a cut of so many legs that it's checked by a sweep" (seed: u64) {
  try_long_cuts(seed)
}

test "so does one where the first splits leave only narrow fields" { try_long_cuts(2_147_483_649) }

fn try_long_cuts(seed: u64) {
  var trial = Trial(seed, max_edges, scale: 2), accepted = 0
  for _ in 0..4 {
    trial.check((edit changed) => changed.change(split_chance: 0.7))
  }

  // Each sound cut grows by one more bend, and is tried on a copy once it's long enough.
  var field = largest_field(trial.map), path = List<Point>(), tries = 0
  while accepted < 2 {
    // Even the largest field may be too narrow for such a cut, so fields merge until one isn't.
    tries += 1
    if tries % 20_000 == 0 {
      trial.check((edit changed) => changed.merge())
      field = largest_field(trial.map)
      path = []
    }

    ring = trial.plain.fields[field]
    if path.is_empty() or trial.rng.chance(0.001) {
      path = [pick(edit trial.rng, ring).from, pick(edit trial.rng, ring).from]
    }

    var longer = copy path
    longer.insert(1 + trial.rng.below(path.size - 1), trial.any_point())
    is_cut = plane.is_cut(ring, longer)
    if longer.size > 17 {
      var fork = copy trial
      fork.check((edit changed) => changed.cut(field, longer))
      if is_cut { fork.check((edit changed) => changed.merge()) }
      accepted += Int(is_cut)
    }

    if is_cut { path = longer } else if path.size == 2 { path = [] }
  }
}

test "so does a boundary that's bent through each point of the grid" (seed: u64) {
  var trial = Trial(seed, max_edges)
  for _ in 0..8 {
    for _ in 0..10 { _ = trial.change(split_chance: 0.6) }

    // Each bend is tried on a copy, and the trial goes on from one of those.
    edge = trial.any_boundary()
    forks = List.filled_by((trial.width + 1).pow(2), i => {
      point = Point(i32(i % (trial.width + 1)), i32(i / (trial.width + 1)))
      var fork = copy trial
      fork.check((edit changed) => changed.bend(edge, point))
      fork
    })

    trial = pick(edit trial.rng, forks)
  }
}

test "so does a map that's written out and loaded again between changes" (seed: u64) {
  edge_limit = each(26, max_edges)
  var trial = Trial(seed, edge_limit)
  for _ in 0..12 {
    for _ in 0..19 {
      trial.check((edit changed) => changed.change(split_chance: 0.6))
    }

    written = trial.map.plan()
    before = copy trial.plain
    expect trial.load(trial.frame.find_plan(written), edge_limit)
    expect trial.map.plan().parcels == written.parcels
    expect trial.plain.junctions == before.junctions and trial.plain.ditches == before.ditches
  }
}

test "a plan loads as the plain version does, or is refused for a mistake that it has" (seed: u64) {
  var trial = Trial(seed, max_edges)
  for _ in 0..trial.rng.below(150) { _ = trial.change(split_chance: 0.85) }
  var sound = trial.frame.find_plan(trial.map.plan())
  for _ in 0..60 {
    plan = random_plans.changed(edit trial.rng, sound)
    edge_limit =
      max(plain_plan.boundary_count(plan) + pick(edit trial.rng, [-1, 0, 0, 9, 99, 99]), 0)
    if not trial.load(plan, edge_limit) { continue }
    for _ in 0..4 {
      trial.check((edit changed) => changed.change(split_chance: 0.3))
    }

    sound = plan
  }
}

test "so does a plan of a few polygons that are put anywhere" (seed: u64) {
  var trial = Trial(seed, max_edges), sound = Plan { parcels: [], runs: [] }
  for _ in 0..300 {
    plan = random_plans.grown(edit trial.rng, sound)
    if trial.load(plan, max_edges) { sound = plan }
  }
}

// One of a family of maps, with the land that each of its fields began as, by the field's number.
type Version { trial: Trial, beginnings: Map<u32, Set<plane.Step>> = Map() }

test "any map accepts a handle only for a field that began as the handle's land" (seed: u64) {
  var rng = random.new(seed), given = List<(Field, Set<plane.Step>)>()
  var versions: List<Version> = [Version { trial: Trial(seed, max_edges) }]
  versions[0].note_new_fields(edit given)
  for _ in 0..40 {
    // Going on from any version but the last is an undo.
    var version = pick(edit rng, if rng.chance(0.7) { versions.last_items(1) } else { versions })
    version.trial.rng = random.new(rng.next())
    if rng.chance(0.2) {
      version = Version { trial: version.trial.restarted() }
      version.note_new_fields(edit given)
    }

    for _ in 0..8 {
      _ = version.trial.change(split_chance: 0.6)
      version.note_new_fields(edit given)
    }

    versions.push(version)
  }

  for version in versions {
    map = version.trial.map
    for (field, land) in given {
      if map.has_field(field) {
        expect version.beginnings[field.number] == land
      } else if rng.chance(0.05) {
        expect_expired(map, field)
      }
    }
  }
}

// Records the land of each field that has just begun, and forgets those that are gone.
fn Version.note_new_fields(edit self, edit given: List<(Field, Set<plane.Step>)>) {
  var beginnings = Map<u32, Set<plane.Step>>()
  for field, ring in @trial.plain.fields {
    expect @trial.map.has_field(field)
    if not @beginnings.has(field.number) { given.push((field, Set.of(ring))) }
    beginnings[field.number] = @beginnings.get(field.number) else Set.of(ring)
  }

  @beginnings = beginnings
}

// A new map, of one parcel's outline or of them all, perhaps in another order.
fn Trial.restarted(self) -> Trial {
  var trial = copy self, plan = @frame.find_plan(@map.plan())
  if trial.rng.chance(0.5) { trial.rng.shuffle(edit plan.parcels) }
  if trial.rng.chance(0.7) {
    expect trial.load(plan, max_edges)
    return trial
  }

  Trial.of_outline(trial.rng, @frame, @width, plan.parcels[0], max_edges)
}

// Starts from a square or from a notched field, in any of the frames.
fn Trial.new(seed: u64, edge_limit: EdgeLimit, scale: i32 = 1) -> Trial {
  corners = each(
    points([(0, 0), (6, 0), (6, 6), (0, 6)]),
    points([(0, 0), (4, 2), (6, 0), (6, 6), (4, 6), (3, 3), (0, 6), (0, 3)]),
  ).map(corner => Point(corner.x * scale, corner.y * scale))

  var rng = random.new(seed)
  frame = pick(edit rng, frames)
  Trial.of_outline(rng, frame, 6 * scale, corners, edge_limit)
}

fn Trial.of_outline(
  take rng: Rng,
  frame: Frame,
  width: Int,
  corners: [Point],
  edge_limit: EdgeLimit,
) -> Trial {
  map = ParcelMap(frame.place_all(corners), edge_limit)
  expect room_of(map) == edge_limit - corners.size
  Trial.of_map(rng, frame, width, map, Plan { parcels: [corners], runs: [] })
}

// Pairs a new map with the plain version of the plan that it should match, and compares the two.
fn Trial.of_map(take rng: Rng, frame: Frame, width: Int, map: ParcelMap, plan: Plan) -> Trial {
  var trial = Trial { rng, frame, width, map, plain: plain_plan.map_of(plan, map.fields()) }
  trial.compare(before: map)
  trial
}

// Draws and removes one cut until each of its ten edge numbers has only a few uses left.
fn Trial.wear_out(edit self) {
  cut = points([
    (0, 0),
    (1, 1),
    (1, 2),
    (2, 2),
    (3, 2),
    (4, 3),
    (5, 2),
    (5, 3),
    (5, 4),
    (5, 5),
    (6, 6),
  ])
  field = @map.fields()[0]
  for _ in 0..250 + @rng.below(6) {
    half = @map.split(field, @frame.place_all(cut))
    @map.merge(field, half)
    @absorbed.push(half)
  }
}

// Starts again from a plan and compares everything, or returns false if the plan is refused.
fn Trial.load(edit self, plan: Plan, edge_limit: EdgeLimit) -> Bool {
  (map, fields) = ParcelMap.load(@frame.place_plan(plan), edge_limit) catch mistake {
    expect plain_plan.has_mistake(plan, edge_limit, @frame.find_mistake(mistake))
    expect not plain_plan.is_sound(plan, edge_limit)
    return false
  }

  expect plain_plan.is_sound(plan, edge_limit) and fields == map.fields()
  expect room_of(map) == edge_limit - map.boundaries().size
  expect map.boundaries().all(edge => edge.generation() == 0)
  self = Trial.of_map(@rng, @frame, @width, map, plan)
  true
}

// Tries a change, and then compares everything.
fn Trial.check(edit self, change: fn(edit Trial) -> Bool) {
  before = copy @map
  if change(edit self) { @compare(before) } else { expect @map == before }
}

// Compares the map with the plain version, and with itself as it was before its last change.
fn Trial.compare(edit self, before: ParcelMap) {
  expect total_area(@map) == total_area(before)
  @check_fields()
  @check_boundaries()
  @check_water()
  @check_old_handles(before)
  @check_room(before)
}

// How many edge numbers are freed by removing these boundaries.
fn reusable(edges: [Edge]) -> Int { edges.count(edge => edge.generation() < 255) }

fn numbers_in_service(map: ParcelMap) -> Int { room_of(map) + map.boundaries().size }

fn largest_field(map: ParcelMap) -> Field {
  map.fields().max_by(field => map.twice_area(field)) else panic("no fields")
}

fn total_area(map: ParcelMap) -> i128 { map.fields().sum(field => map.twice_area(field)) }

// This and the changes below return whether the map accepted.
fn Trial.change(edit self, split_chance: F64) -> Bool {
  if @rng.chance(0.2) { return @bend(@any_boundary(), @any_point()) }
  if @rng.chance(split_chance) { return @split() }
  match @rng.below(10) {
    0 => @add_junction()
    1..=2 => @dig_or_fill()
    else => @merge()
  }
}

fn Trial.any_point(edit self) -> Point {
  Point(i32(@rng.below(@width + 1)), i32(@rng.below(@width + 1)))
}

fn Trial.split(edit self) -> Bool {
  field = pick(edit @rng, @map.fields())
  ring = copy @plain.fields[field]
  var path: List<Point> = [pick(edit @rng, ring).from]
  while @rng.chance(0.3) { path.push(@any_point()) }
  path.push(if @rng.chance(0.05) { @any_point() } else { pick(edit @rng, ring).from })
  @cut(field, path)
}

fn Trial.cut(edit self, field: Field, path: [Point]) -> Bool {
  ring = copy @plain.fields[field]
  new_junctions = [path[0], path[path.size - 1]].count(end => not @plain.junctions.has(end))
  has_room = room_of(@map) >= path.size - 1 + new_junctions * 2
  new_field = @map.split(field, @frame.place_all(path)) catch reason {
    expect if plane.is_cut(ring, path) {
      reason is :full and not has_room
    } else {
      reasons.is_true_of_cut(@frame.find_refusal(reason), ring, path)
    }

    return false
  }

  expect has_room and plane.is_cut(ring, path) and not @plain.fields.has(new_field)
  expect not @absorbed.has(new_field)
  @plain.junctions.extend(path)
  @plain.fields[new_field] = @plain.left_of(field, path.reversed())
  @plain.fields[field] = @plain.left_of(field, path)
  true
}

fn Trial.merge(edit self) -> Bool {
  // Picking by a boundary favors the large fields, which are the ones that can surround another.
  kept = @map.boundary(pick(edit @rng, @map.boundaries())).left else return false
  neighbors = @plain.neighbors(kept) + [kept]
  absorbed = pick(edit @rng, neighbors + neighbors + @map.fields().first_items(2))
  expected = @plain.merged(kept, absorbed)
  lost = @plain.between(absorbed, kept)
  before = copy @map
  @map.merge(kept, absorbed) catch reason {
    expect expected is none
    expect match reason {
      :not_neighbors => lost.is_empty()
      :would_surround => not lost.is_empty() and @plain.joint_border(kept, absorbed) is none
      :ditch_in_the_way(ditch) => lost.any(step => @plain.ditches.get(step) == ditch)
      else => false
    }

    return false
  }

  @plain.fields[kept] = expected else panic("that merge should have been refused")
  @plain.fields.swap_remove(absorbed)
  @absorbed.push(absorbed)
  @drop_junctions(before, lost)
  true
}

// The junctions partway along the boundary that a merge removed go with it. Those at its end and
// then at its start go if they're needless, and there's an edge number for what replaces them.
fn Trial.drop_junctions(edit self, before: ParcelMap, lost: [plane.Step]) {
  (starts, stops) = (lost.map(step => step.from), lost.map(step => step.to))
  for point in starts.filter(start => stops.has(start)) { @plain.junctions.swap_remove(point) }

  shared = before.boundaries().filter(edge => {
    line = @ends(before, edge)
    plane.steps([line.from, line.to, line.from]).any(step => lost.has(step))
  })

  var room = room_of(before) + reusable(shared)
  for end in stops.filter(stop => not starts.has(stop))
      + starts.filter(start => not stops.has(start)) {
    if room == 0 or not @plain.is_needless(end) { continue }
    @plain.junctions.swap_remove(end)
    at_end = before.boundaries()
      .filter(edge => @ends(before, edge).from == end or @ends(before, edge).to == end)
    room += reusable(at_end.filter(edge => not shared.has(edge))) - 1
  }
}

fn Trial.any_boundary(edit self) -> Edge {
  edge = pick(edit @rng, @map.boundaries())
  if @rng.chance(0.5) { edge.reversed() } else { edge }
}

fn Trial.add_junction(edit self) -> Bool {
  edge = @any_boundary()
  boundary = @ends(@map, edge)
  along = plane.points_along(boundary.from, boundary.to)
  point = pick(edit @rng, along + [@any_point()])
  has_room = room_of(@map) >= 2
  (first, second) = @map.add_junction(edge, @frame.place(point)) catch reason {
    expect match @frame.find_refusal(reason) {
      :repeated_point(given) => given == point and (point == boundary.from or point == boundary.to)
      :not_on_border(given) => given == point and not along.has(point)
      :full => not has_room and along.has(point) and not @plain.junctions.has(point)
      else => false
    }

    return false
  }

  expect @ends(@map, first) == Segment { from: boundary.from, to: point }
  expect @ends(@map, second) == Segment { from: point, to: boundary.to }
  expect has_room and along.has(point) and not @plain.junctions.has(point)
  @plain.junctions.add(point)
  true
}

fn Trial.bend(edit self, edge: Edge, point: Point) -> Bool {
  line = @ends(@map, edge)
  if plane.points_along(line.from, line.to).has(point) { return @bend_in_line(edge, point) }

  rings = @plain.beside(line).map(field => copy @plain.fields[field])
  ditch = @plain.ditches.get(plane.steps([line.from, line.to])[0])
  may_move = rings.size == 2 and ditch is none
  expected = if may_move { @plain.bent(line, point) } else { none }
  has_room = room_of(@map) >= 2
  (first, second) = @map.bend(edge, @frame.place(point)) catch refusal {
    reason = @frame.find_refusal(refusal)
    expect match reason {
      :on_outer_border => rings.size == 1
      :ditch_in_the_way(given) => rings.size == 2 and ditch == given
      :full => expected is not none and not has_room
      else => may_move
        and expected is none
        and rings.any(ring => reasons.is_true_of_bend(reason, ring, line, point))
    }

    return false
  }

  expect @ends(@map, first) == Segment { from: line.from, to: point }
  expect @ends(@map, second) == Segment { from: point, to: line.to }
  expect has_room and not @plain.junctions.has(point)
  @plain.fields = expected else panic("that bend should have been refused")
  @plain.junctions.add(point)
  true
}

// Through a point on the boundary, a bend has to end just as adding a junction does.
fn Trial.bend_in_line(edit self, edge: Edge, point: Point) -> Bool {
  var divided = copy @map
  halves = divided.add_junction(edge, @frame.place(point)) catch reason {
    expect @map.bend(edge, @frame.place(point)) fails given and given == reason
    return false
  }

  expect @map.bend(edge, @frame.place(point)) == halves
  expect @map == divided
  @plain.junctions.add(point)
  true
}

fn Trial.dig_or_fill(edit self) -> Bool {
  ditch = pick(edit @rng, ditches)
  course = @map.course(ditch)
  is_filling = course.size > @rng.below(4)
  edge = if is_filling { pick(edit @rng, course) } else { @any_boundary() }
  boundary = @map.boundary(edge)
  if is_filling {
    @map.fill_in(edge)
  } else {
    @map.dig(edge, ditch) catch reason {
      expect reason is :ditch_in_the_way(other) and boundary.ditch == other and other != ditch
      return false
    }

    expect boundary.ditch is none or boundary.ditch == ditch
  }

  line = @ends(@map, edge)
  @plain.set_ditch(line.from, line.to, if is_filling { none } else { ditch })
  true
}

fn expect_same<T: Key + Copy>(actual: [T], expected: [T]) {
  expect actual.size == expected.size and Set.of(actual) == Set.of(expected)
}

fn Trial.ends(self, map: ParcelMap, edge: Edge) -> Segment {
  boundary = map.boundary(edge)
  @frame.find_segment(Segment { from: boundary.from, to: boundary.to })
}

fn Trial.steps_of(self, edges: [Edge]) -> List<plane.Step> {
  edges.map(edge => @ends(@map, edge)).flat_map(line => plane.steps([line.from, line.to]))
}

fn Trial.check_fields(self) {
  expect_same(@map.fields(), @plain.fields.keys())
  for field, ring in @plain.fields {
    expect_same(plane.ring_steps(@map.corners(field).map(corner => @frame.find(corner))), ring)
    expect_same(@steps_of(@map.sides(field)), ring)
    expect @map.sides(field).all(side => @map.boundary(side).left == field)
    expect 0 < @map.twice_area(field) == plane.twice_area(ring) * @frame.cell_area()
    expect_same(@map.neighbors(field), @plain.neighbors(field))
    in_turn = @map.sides(field).filter_map(side => @map.boundary(side).right)
    expect @map.neighbors(field) == Set.of(in_turn).keys()
    for other, _ in @plain.fields {
      expect_same(@steps_of(@map.sides_facing(field, other)), @plain.between(field, other))
    }
  }
}

fn Trial.check_boundaries(self) {
  steps = @steps_of(@map.boundaries())
  expect not plane.any_cross(steps, steps)

  directed = @map.boundaries() + @map.boundaries().map(edge => edge.reversed())
  expect_same(directed.map(edge => @ends(@map, edge)), @plain.boundaries())
  inner = directed.filter(edge => @map.boundary(edge).left is not none)
  expect_same(inner, @map.fields().flat_map(field => @map.sides(field)))

  // A walk around a junction has to visit all of its boundaries, in order of their angles.
  for _, leaving in directed.group_by(edge => @map.boundary(edge).from) {
    spokes = leaving.sorted_by(edge => @angle(edge))
    for i, spoke in spokes {
      next = spokes[(i + 1) % spokes.size]
      expect @map.next_around_origin(spoke) == next and @map.previous_around_origin(next) == spoke
      expect @map.next_around_left(spoke.turned_left()) == next.turned_left()
      expect @map.link(spoke.turned_left()).to == @map.link(next.turned_left()).from
    }
  }
}

fn Trial.angle(self, edge: Edge) -> F64 {
  boundary = @ends(@map, edge)
  F64(boundary.to.y - boundary.from.y).atan2(F64(boundary.to.x - boundary.from.x))
}

fn Trial.check_water(self) {
  for edge in @map.boundaries() {
    expect @steps_of([edge]).all(step => @plain.ditches.get(step) == @map.boundary(edge).ditch)
  }

  for ditch in ditches {
    expect_same(
      @map.course(ditch),
      @map.boundaries().filter(edge => @map.boundary(edge).ditch == ditch),
    )
    expect_same(@map.fields_along(ditch), @plain.fields_along(ditch))
  }

  distances = @plain.distances_to_water()
  expect_same(@map.distances_to_water(), distances.map((field, distance) => (field, distance)))
  expect @map.distances_to_water().map(((_, distance)) => distance).is_sorted()
  for field in @map.fields() {
    route = @map.route_to_water(field) else {
      expect not distances.has(field)
      continue
    }

    expect route.crossed.size == distances[field] and route.links.size == distances[field]
    stops = [field] + route.crossed
    for i, link in route.links {
      expect @map.link(link) == Link { from: stops[i], to: stops[i + 1] }
    }

    water = @map.boundary(route.ditch_side)
    expect water.ditch is not none and water.left == stops.last()
  }
}

fn Trial.check_old_handles(edit self, before: ParcelMap) {
  expect not @absorbed.any(field => @map.has_field(field))

  current = @map.boundaries()
  for edge in current {
    if @edges_seen.put(edge, @ends(@map, edge)) is some(earlier) {
      expect @ends(@map, edge) == earlier
    }
  }

  // A handle expires only if its boundary is gone.
  remaining = Set.of(@plain.boundaries())
  for edge in before.boundaries() {
    expect @map.has_edge(edge) == remaining.has(@ends(before, edge))
  }

  expect_same(@edges_seen.keys().filter(edge => @map.has_edge(edge)), current)
}

// Each new boundary takes an edge number, and each that's gone gives its number back unless that
// was its last use.
fn Trial.check_room(self, before: ParcelMap) {
  gone = before.boundaries().filter(edge => not @map.has_edge(edge))
  drawn = @map.boundaries().filter(edge => not before.has_edge(edge))
  expected = room_of(before) + reusable(gone) - drawn.size
  if room_of(@map) == expected { return }

  // Cutting a boundary in three, or joining three, draws one on the way that no caller sees. That
  // may be its number's last use too.
  expect room_of(@map) == expected - 1
  (gone_lines, drawn_lines) =
    (gone.map(edge => @ends(before, edge)), drawn.map(edge => @ends(@map, edge)))
  expect any_has_three(gone_lines, drawn_lines) or any_has_three(drawn_lines, gone_lines)
}

fn any_has_three(wholes: [Segment], parts: [Segment]) -> Bool {
  wholes.any(whole => {
    along = plane.points_along(whole.from, whole.to)
    parts.count(piece => along.has(piece.from) and along.has(piece.to)) == 3
  })
}
