// Changes a sound plan a little, so that it's often still sound, and otherwise only just wrong.
import parcels { Ditch, Plan, Point, Run }
import random { Rng }
import ./plain_plan
import ./plane

const width = 6

pub fn pick<T: Copy>(edit rng: Rng, items: [T]) -> T { items[rng.below(items.size)] }

fn any_point(edit rng: Rng) -> Point { Point(i32(rng.below(width + 1)), i32(rng.below(width + 1))) }

// The same parcels in another order and another spelling, with one or two changes.
pub fn changed(edit rng: Rng, sound: Plan) -> Plan {
  var plan = Plan { parcels: sound.parcels.map(outline => respelled(edit rng, outline)), runs: [] }
  plan.runs = sound.runs.filter(_ => rng.chance(0.7))
  rng.shuffle(edit plan.parcels)
  for _ in 0..1 + rng.below(2) {
    if plan.parcels.is_empty() { break }
    at = rng.below(plan.parcels.size)
    match rng.below(12) {
      0..=2 => _ = plan.parcels.remove(at)
      3 => plan.parcels.push(respelled(edit rng, pick(edit rng, sound.parcels)))
      4 => move_corner(edit rng, edit plan.parcels[at..at + 1])
      5 => move_corner(edit rng, edit plan.parcels)
      6 => plan.parcels[at].pop()
      else => plan.runs.insert(rng.below(plan.runs.size + 1), any_run(edit rng, sound))
    }
  }

  plan
}

// One more polygon, or two, which mostly have their corners on the borders that are there.
pub fn grown(edit rng: Rng, sound: Plan) -> Plan {
  var plan = copy sound
  on_borders = plain_plan.steps_of(sound).map(step => step.from)
  for _ in 0..1 + Int(rng.chance(0.1)) {
    outline = List.filled_by(3 + Int(rng.chance(0.2)), _ => {
      if on_borders.is_empty() or rng.chance(0.35) {
        any_point(edit rng)
      } else {
        pick(edit rng, on_borders)
      }
    })

    plan.parcels.insert(rng.below(plan.parcels.size + 1), outline)
  }

  plan
}

// It may start elsewhere, go the other way, be closed, and leave out corners on a straight line.
fn respelled(edit rng: Rng, outline: [Point]) -> List<Point> {
  var corners = Set.of(outline).keys()
  for _ in 0..3 {
    corners.rotate_left(rng.below(corners.size))
    if plane.points_along(corners[0], corners[2]).has(corners[1]) { corners.remove(1) }
  }

  if rng.chance(0.5) { corners.reverse() }
  if rng.chance(0.3) { corners.push(corners[0]) }
  corners
}

// Moves one corner of the first outline, in all of those that list it.
fn move_corner(edit rng: Rng, edit outlines: [List<Point>]) {
  (from, to) = (pick(edit rng, outlines[0]), any_point(edit rng))
  for edit outline in outlines {
    outline = outline.map(corner => if corner == from { to } else { corner })
  }
}

// A walk along boundaries, which lists only some of the points where it goes straight on.
fn any_run(edit rng: Rng, plan: Plan) -> Run {
  steps = plain_plan.steps_of(plan).keys()
  var step = pick(edit rng, steps)
  var path: List<Point> = [step.from]
  while rng.chance(0.75) {
    if steps.has(step.continued()) and rng.chance(0.7) {
      step = step.continued()
    } else {
      path.push(step.to)
      step = pick(edit rng, steps.filter(next => next.from == step.to))
    }
  }

  if rng.chance(0.95) { path.push(step.to) }
  if rng.chance(0.15) { path.insert(rng.below(path.size), any_point(edit rng)) }
  Run { ditch: Ditch(u32(rng.below(2))), path }
}
