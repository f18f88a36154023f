// Loads large plans of awkward shapes from shuffled lists, writes each out, and loads it again.
import json
import parcels { Ditch, Field, ParcelMap, Plan, Point, Run }
import random
import ./helpers { at, block, insist, unit_squares }

const many = 200_000

// Each plan takes a few seconds at most, and would take many minutes if some work were quadratic.
const time_limit = 60s

fn main() {
  _ = round_trip("grid", unit_squares(1000), 2_002_000)

  teeth = List.filled_by(many, i => block(i, 1, 1))
  comb = Plan { parcels: teeth + [block(0, 0, many)], runs: [] }
  (map, fields) = round_trip("strip", comb, many * 3 + 4)
  strip = fields.max_by(field => map.twice_area(field)) else panic("the map has fields")
  insist(map.neighbors(strip).size == many, "the strip lost a neighbor")
  insist(map.corners(strip).size == many + 3, "the strip lost a corner")

  // Each of these legs passes nearly every junction.
  runs = List.filled_by(many / 2, i => Run { ditch: Ditch(1), path: [at(i, 1), at(many - i, 1)] })
  (wet, _) = round_trip("repeated runs", Plan { ..comb, runs }, many * 3 + 4)
  insist(wet.course(Ditch(1)).size == many, "the ditch lost a boundary")
  insist(json.decode<Plan>(json.encode(wet.plan())) == wet.plan(), "the JSON didn't read back")

  // The sweep's line crosses all of these at once.
  rows = List.filled_by(many * 2, i => block(0, i, 9))
  _ = round_trip("rows", Plan { parcels: rows, runs: [] }, many * 6 + 1)
  for x in [9, -9] {
    wedges = List.filled_by(many * 2, i => wedge(x, i))
    _ = round_trip("fan toward {x}", Plan { parcels: wedges, runs: [] }, many * 4 + 1)
  }
}

fn round_trip(name: Str, take plan: Plan, boundaries: Int) -> (ParcelMap, List<Field>) {
  var rng = random.new(1)
  rng.shuffle(edit plan.parcels)
  rng.shuffle(edit plan.runs)

  start = Clock.monotonic()
  (map, _) = ParcelMap.load(plan)
  written = map.plan()
  (again, fields) = ParcelMap.load(written)
  elapsed = Clock.monotonic() - start
  Console.print("{name}: {elapsed}")

  insist(elapsed < time_limit, "{name} took too long")
  insist(map.boundaries().size == boundaries, "{name} has the wrong number of boundaries")
  insist(fields.size == plan.parcels.size and again.plan() == written, "{name} came back changed")
  (again, fields)
}

fn wedge(x: Int, y: Int) -> List<Point> { [at(0, 0), at(x, y), at(x, y + 1)] }
