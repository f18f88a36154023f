// Makes random changes to a map and to the plain version, and compares every answer.
import parcels { Field, ParcelMap, Plan, Point, max_edges, room_of }
import ./changes
import ./plain_plan
import ./plane { points }
import ./random_plans { pick }
import ./trial { Trial }

test "a map agrees with the plain version through splits, merges, bends and digging" (seed: u64) {
  var trial = Trial(seed, max_edges)
  for round in 0..500 {
    split_chance = if round < 350 { 0.8 } else { 0.1 }
    trial.check_any_change(split_chance)
  }
}

test "a nearly full map agrees with the plain version while its edge numbers retire" (seed: u64) {
  var trial = Trial(seed, edge_limit: 26)
  trial.wear_out()

  // It's a matter of chance how soon a number retires, so a run goes on if none has yet.
  for round in 0..2000 {
    if round >= 500 and numbers_in_service(trial.map) < 26 { break }
    trial.check_any_change(split_chance: 0.6)
  }

  expect numbers_in_service(trial.map) < 26
}

test "a cut that's long enough for the sweep is judged as the plain version judges it" (seed: u64) {
  try_long_cuts(seed)
}

test "a long cut is found and judged even if the first splits leave only narrow fields" {
  try_long_cuts(2_147_483_649)
}

fn try_long_cuts(seed: u64) {
  var trial = Trial(seed, max_edges, scale: 2), accepted = 0
  for _ in 0..4 { trial.check_any_change(split_chance: 0.7) }

  // Each sound cut grows by one more corner, and is tried on a copy once it's long enough.
  var field = largest_field(trial.map), path = List<Point>(), tries = 0
  while accepted < 2 {
    // Even the largest field may be too narrow for such a cut, so fields merge until one isn't.
    tries += 1
    if tries % 20_000 == 0 {
      trial.check((edit changed) => changes.merge(edit changed))
      field = largest_field(trial.map)
      path = []
    }

    ring = trial.plain.fields[field]
    if path.is_empty() or trial.rng.chance(0.001) {
      path = [pick(edit trial.rng, ring).from, pick(edit trial.rng, ring).from]
    }

    var longer = copy path
    longer.insert(1 + trial.rng.below(path.size - 1), trial.any_point())
    is_cut = plane.is_cut(ring, longer)
    if longer.size > 17 {
      var fork = copy trial
      fork.check((edit changed) => changes.cut(edit changed, field, longer))
      if is_cut { fork.check((edit changed) => changes.merge(edit changed)) }
      accepted += Int(is_cut)
    }

    if is_cut { path = longer } else if path.size == 2 { path = [] }
  }
}

test "a bend through each point of the grid agrees with the plain version" (seed: u64) {
  var trial = Trial(seed, max_edges)
  for _ in 0..8 {
    for _ in 0..10 { _ = changes.at_random(edit trial, split_chance: 0.6) }

    // Each bend is tried on a copy, and the trial goes on from one of those.
    edge = trial.any_boundary()
    forks = List.filled_by((trial.width + 1).pow(2), i => {
      point = Point(i32(i % (trial.width + 1)), i32(i / (trial.width + 1)))
      var fork = copy trial
      fork.check((edit changed) => changes.bend(edit changed, edge, point))
      fork
    })

    trial = pick(edit trial.rng, forks)
  }
}

test "a map agrees with the plain version when it's reloaded between changes" (seed: u64) {
  edge_limit = each(26, max_edges)
  var trial = Trial(seed, edge_limit)
  for _ in 0..12 {
    for _ in 0..19 { trial.check_any_change(split_chance: 0.6) }

    written = trial.map.plan()
    before = copy trial.plain
    expect trial.load(trial.frame.find_plan(written), edge_limit)
    expect trial.map.plan().parcels == written.parcels
    expect trial.plain.junctions == before.junctions and trial.plain.ditches == before.ditches
  }
}

test "a plan loads as the plain version does, or is refused for a mistake that it has" (seed: u64) {
  var trial = Trial(seed, max_edges)
  for _ in 0..trial.rng.below(150) { _ = changes.at_random(edit trial, split_chance: 0.85) }
  var sound = trial.frame.find_plan(trial.map.plan())
  for _ in 0..60 {
    plan = random_plans.changed(edit trial.rng, sound)
    edge_limit =
      max(plain_plan.boundary_count(plan) + pick(edit trial.rng, [-1, 0, 0, 9, 99, 99]), 0)
    if not trial.load(plan, edge_limit) { continue }
    for _ in 0..4 { trial.check_any_change(split_chance: 0.3) }

    sound = plan
  }
}

test "a plan of polygons that are put anywhere is judged as the plain version judges it" (
  seed: u64,
) {
  var trial = Trial(seed, max_edges), sound = Plan { parcels: [], runs: [] }
  for _ in 0..300 {
    plan = random_plans.grown(edit trial.rng, sound)
    if trial.load(plan, max_edges) { sound = plan }
  }
}

fn Trial.check_any_change(edit self, split_chance: F64) {
  @check((edit changed) => changes.at_random(edit changed, split_chance))
}

fn numbers_in_service(map: ParcelMap) -> Int { room_of(map) + map.boundaries().size }

fn largest_field(map: ParcelMap) -> Field {
  map.fields().max_by(field => map.twice_area(field)) else panic("no fields")
}

// Draws and removes one cut until each of its ten edge numbers has only a few uses left.
fn Trial.wear_out(edit self) {
  cut = points([
    (0, 0),
    (1, 1),
    (1, 2),
    (2, 2),
    (3, 2),
    (4, 3),
    (5, 2),
    (5, 3),
    (5, 4),
    (5, 5),
    (6, 6),
  ])
  field = @map.fields()[0]
  for _ in 0..250 + @rng.below(6) {
    half = @map.split(field, @frame.place_all(cut))
    @map.merge(field, half)
    @absorbed.push(half)
  }
}
