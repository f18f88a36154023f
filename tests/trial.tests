// A map and its plain version, side by side. The district is a small grid, so that cuts often hit
// corners and run along boundaries. Every point of a trial is one of that grid's, except on its way
// to or from the map.
import parcels { Ditch, Edge, EdgeLimit, Field, ParcelMap, Plan, Point, Segment, room_of }
import random { Rng }
import ./comparisons { compare }
import ./frames { Frame, frames }
import ./plain_map { PlainMap }
import ./plain_plan
import ./plane { points }
import ./random_plans { pick }

pub const ditches = [Ditch(0), Ditch(1)]

pub data Trial {
  rng: Rng,
  frame: Frame,
  width: Int,
  map: ParcelMap,
  plain: PlainMap,
  edges_seen: Map<Edge, Segment> = Map(),
  absorbed: List<Field> = [],
}

// Starts from a square or from a notched field, in any of the frames.
pub fn Trial.new(seed: u64, edge_limit: EdgeLimit, scale: i32 = 1) -> Trial {
  corners = each(
    points([(0, 0), (6, 0), (6, 6), (0, 6)]),
    points([(0, 0), (4, 2), (6, 0), (6, 6), (4, 6), (3, 3), (0, 6), (0, 3)]),
  ).map(corner => Point(corner.x * scale, corner.y * scale))

  var rng = random.new(seed)
  frame = pick(edit rng, frames)
  Trial.of_outline(rng, frame, 6 * scale, corners, edge_limit)
}

pub fn Trial.of_outline(
  take rng: Rng,
  frame: Frame,
  width: Int,
  corners: [Point],
  edge_limit: EdgeLimit,
) -> Trial {
  map = ParcelMap(frame.place_all(corners), edge_limit)
  expect room_of(map) == edge_limit - corners.size
  Trial.of_map(rng, frame, width, map, Plan { parcels: [corners], runs: [] })
}

// Pairs a new map with the plain version of the plan that it should match, and compares the two.
fn Trial.of_map(take rng: Rng, frame: Frame, width: Int, map: ParcelMap, plan: Plan) -> Trial {
  var trial = Trial { rng, frame, width, map, plain: plain_plan.map_of(plan, map.fields()) }
  compare(edit trial, before: map)
  trial
}

// Starts again from a plan and compares everything, or returns false if the plan is refused.
pub fn Trial.load(edit self, plan: Plan, edge_limit: EdgeLimit) -> Bool {
  (map, fields) = ParcelMap.load(@frame.place_plan(plan), edge_limit) catch mistake {
    expect plain_plan.has_mistake(plan, edge_limit, @frame.find_mistake(mistake))
    expect not plain_plan.is_sound(plan, edge_limit)
    return false
  }

  expect plain_plan.is_sound(plan, edge_limit) and fields == map.fields()
  expect room_of(map) == edge_limit - map.boundaries().size
  expect map.boundaries().all(edge => edge.generation() == 0)
  self = Trial.of_map(@rng, @frame, @width, map, plan)
  true
}

// Tries a change, and then compares everything.
pub fn Trial.check(edit self, change: fn(edit Trial) -> Bool) {
  before = copy @map
  if change(edit self) { compare(edit self, before) } else { expect @map == before }
}

pub fn Trial.any_point(edit self) -> Point {
  Point(i32(@rng.below(@width + 1)), i32(@rng.below(@width + 1)))
}

pub fn Trial.any_boundary(edit self) -> Edge {
  edge = pick(edit @rng, @map.boundaries())
  if @rng.chance(0.5) { edge.reversed() } else { edge }
}

pub fn Trial.ends(self, map: ParcelMap, edge: Edge) -> Segment {
  boundary = map.boundary(edge)
  @frame.find_segment(Segment { from: boundary.from, to: boundary.to })
}

// How many edge numbers are freed by removing these boundaries.
pub fn reusable(edges: [Edge]) -> Int { edges.count(edge => edge.generation() < 255) }
