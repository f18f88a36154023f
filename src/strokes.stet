// Checks each of a plan's outlines and runs by itself, and takes them apart into straight lines.
import ./geometry { Point, Segment }
import ./plan { Mistake, Plan, is_path }
import ./survey
import ./sweep_line { sweep_order }

// A parcel's side, going counterclockwise, or a run's leg. It's reversed if need be, so that a
// sweep meets `from` first. The owner is the position of the parcel or the run.
pub data Stroke { from: Point, to: Point, owner: u32, is_leg: Bool, is_reversed: Bool }

fn Stroke.new(line: Segment, owner: Int, is_leg: Bool) -> Stroke {
  is_reversed = sweep_order(line.from) > sweep_order(line.to)
  (from, to) = if is_reversed { (line.to, line.from) } else { (line.from, line.to) }
  Stroke { from, to, owner: u32(owner), is_leg, is_reversed }
}

// The side or the leg, in its own direction.
pub fn Stroke.line(self) -> Segment {
  if @is_reversed { Segment { from: @to, to: @from } } else { Segment { from: @from, to: @to } }
}

// Every side and every leg, in the order in which a sweep meets them.
pub fn of(plan: Plan) -> List<Stroke> fails Mistake {
  claim terminates
  claim (fails :no_parcels) == plan.parcels.is_empty()
  claim if succeeds {
    every run in plan.runs { is_path(run.path) }
  }

  claim if fails :short_run(run) { plan.has_short_run(run) }
  claim if fails :repeated_point(run, point) { plan.repeats(run, point) }

  if plan.parcels.is_empty() { fail :no_parcels }

  var strokes = List<Stroke>()
  for parcel, outline in plan.parcels {
    border = survey.border_of(outline) catch reason { fail :bad_outline(parcel, reason) }
    for i in 1..border.size {
      strokes.push(Stroke(Segment { from: border[i - 1], to: border[i] }, parcel, false))
    }
  }

  for position, run in plan.runs {
    if run.path.size < 2 { fail :short_run(position) }
    for i in 1..run.path.size {
      if run.path[i - 1] == run.path[i] { fail :repeated_point(position, run.path[i]) }
      strokes.push(Stroke(Segment { from: run.path[i - 1], to: run.path[i] }, position, true))
    }
  }

  strokes.sort_by_int(stroke => sweep_order(stroke.from))
  strokes
}
