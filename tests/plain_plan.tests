// Says with plain geometry what's wrong with a plan on a small grid, or which map it stands for.
import parcels { Ditch, Field, Mistake, Plan, Point, Refusal, Segment }
import ./plain_map { PlainMap }
import ./plane { Step }
import ./reasons

pub fn map_of(plan: Plan, fields: [Field]) -> PlainMap {
  var plain = PlainMap { fields: Map(), junctions: Set() }
  for i, outline in plan.parcels {
    plain.fields[fields[i]] = ring_of(outline)
    plain.junctions.extend(outline)
  }

  for run in plan.runs {
    plain.junctions.extend(run.path)
    for i in 1..run.path.size { plain.set_ditch(run.path[i - 1], run.path[i], run.ditch) }
  }

  plain
}

pub fn is_sound(plan: Plan, edge_limit: Int) -> Bool {
  if plan.parcels.is_empty() or not plan.parcels.all(outline => is_outline(outline)) {
    return false
  }

  rings = plan.parcels.map(outline => ring_of(outline))
  for i, ring in rings {
    if rings[..i].any(other => share_area(ring, other)) { return false }
  }

  for run in plan.runs {
    if run.path.size < 2 or not legs(run.path).all(leg => is_on_boundaries(plan, leg)) {
      return false
    }

    if plan.runs.any(other => not shared_steps(plan, run.ditch, other.ditch).is_empty()) {
      return false
    }
  }

  joined_to(rings, 0).size == rings.size
    and plane.is_simple(border(rings))
    and gap_corners(rings).is_empty()
    and boundary_count(plan) <= edge_limit
}

pub fn has_mistake(plan: Plan, edge_limit: Int, mistake: Mistake) -> Bool {
  rings = plan.parcels.map(outline => ring_of(outline))
  match mistake {
    :no_parcels => plan.parcels.is_empty()
    :bad_outline(parcel, reason) => reasons.is_true_of_outline(reason, opened(plan.parcels[parcel]))
    :overlap(a, b) => a != b and share_area(rings[a], rings[b])
    :gap(corner) => gap_corners(rings).has(corner)
    :in_pieces(a, b) => not joined_to(rings, a).has(b)
    :short_run(run) => plan.runs[run].path.size < 2
    :repeated_point(run, point) => legs(plan.runs[run].path).has(Segment { from: point, to: point })
    :off_boundaries(run, leg) =>
      legs(plan.runs[run].path).has(leg) and not is_on_boundaries(plan, leg)
    :ditches_overlap(a, b, point) => shared_steps(plan, a, b).any(step => step.from == point)
    :full => boundary_count(plan) > edge_limit
  }
}

fn opened(outline: [Point]) -> [Point] {
  is_closed = outline.size > 0 and outline[0] == outline[outline.size - 1]
  outline[..outline.size - Int(is_closed)]
}

fn is_outline(outline: [Point]) -> Bool {
  corners = opened(outline)
  corners.size >= 3 and Set.of(corners).size == corners.size and plane.is_simple(ring_of(outline))
}

// An outline's steps, counterclockwise.
fn ring_of(outline: [Point]) -> List<Step> {
  if outline.is_empty() { return [] }
  ring = plane.ring_steps(outline)
  if plane.twice_area(ring) > 0 { ring } else { plane.ring_steps(outline.reversed()) }
}

fn both_ways(steps: [Step]) -> List<Step> { steps + steps.map(step => step.reversed()) }

// Every step of every outline, in both directions.
pub fn steps_of(plan: Plan) -> Set<Step> {
  Set.of(both_ways(plan.parcels.flat_map(outline => ring_of(outline))))
}

fn share_area(a: [Step], b: [Step]) -> Bool {
  plane.any_cross(a, b) or a.any(step => b.has(step)) or enters(a, b) or enters(b, a)
}

fn enters(ring: [Step], other: [Step]) -> Bool {
  ring.any(step => not other.has(step.reversed()) and plane.is_inside(other, step))
}

fn joined_to(rings: [List<Step>], start: Int) -> List<Int> {
  var joined: List<Int> = [start], done = 0
  while done < joined.size {
    for i, ring in rings {
      if rings[joined[done]].any(step => ring.has(step.reversed())) { joined.push_unique(i) }
    }

    done += 1
  }

  joined
}

// The steps that have unlisted land on their left.
fn border(rings: [List<Step>]) -> List<Step> {
  listed = Set.of(rings.flat_map(ring => copy ring))
  listed.keys().map(step => step.reversed()).filter(step => not listed.has(step))
}

// A walk that always takes the leftmost turn stays beside the same land. If that's enclosed, the
// walk goes counterclockwise.
fn gap_corners(rings: [List<Step>]) -> List<Point> {
  steps = border(rings)
  steps.filter_map(first => {
    var walk: List<Step> = [first]
    loop {
      last = walk[walk.size - 1]
      next = steps.filter(step => step.from == last.to).max_by(step => turn(last, step))
        else panic("a border has no loose end")
      if next == first { break }
      walk.push(next)
    }

    if plane.twice_area(walk) > 0 and walk[1] != first.continued() { first.to } else { none }
  })
}

fn turn(a: Step, b: Step) -> F64 {
  (ax, ay) = (a.to.x - a.from.x, a.to.y - a.from.y)
  (bx, by) = (b.to.x - b.from.x, b.to.y - b.from.y)
  F64(ax * by - ay * bx).atan2(F64(ax * bx + ay * by))
}

fn legs(path: [Point]) -> List<Segment> {
  List.filled_by(max(path.size - 1, 0), i => Segment { from: path[i], to: path[i + 1] })
}

fn is_on_boundaries(plan: Plan, leg: Segment) -> Bool {
  leg.from != leg.to and steps_of(plan).has_all(Set.of(plane.steps([leg.from, leg.to])))
}

// The steps of boundaries that two different ditches are both dug along.
fn shared_steps(plan: Plan, a: Ditch, b: Ditch) -> List<Step> {
  (first, second) = (dug(plan, a), dug(plan, b))
  steps_of(plan).keys().filter(step => a != b and first.has(step) and second.has(step))
}

fn dug(plan: Plan, ditch: Ditch) -> List<Step> {
  both_ways(plan.runs.filter(run => run.ditch == ditch).flat_map(run => plane.steps(run.path)))
}

// Each boundary leaves a listed point twice, once from each of its ends.
pub fn boundary_count(plan: Plan) -> Int {
  listed = Set.of(plan.parcels.join([]) + plan.runs.flat_map(run => copy run.path))
  steps_of(plan).count(step => listed.has(step.from)) / 2
}
