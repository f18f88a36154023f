// Finds a plan's boundaries by one sweep over all of its points, in n log n steps.
//
// The sides and legs that leave a junction in one direction are bundled into a strand, which lasts
// until the next junction on it. So a long side is divided as the sweep goes, and a stretch that's
// listed many times is only followed once.
import graph { UnionFind }
import ./edge { Edge, pack }
import ./field_table { outside }
import ./geometry { Point, Segment, cross }
import ./mesh { EdgeLimit, Side }
import ./plan { Mistake, Plan, Run, is_path }
import ./strokes { Stroke }
import ./sweep_line { SweepLine, sweep_order }

// A boundary's position is its edge number, and its left and right are parcels' positions. The
// boundaries are in the sweep's order of their starts. The spokes are the edges that leave each
// junction in turn, counterclockwise.
pub data Layout { boundaries: List<Side>, spokes: List<Edge> }

// One boundary, with the side of the parcel above it, that of the parcel below it, and the leg that
// goes farthest along it. Until its end is found, the segment goes as far as the shorter side.
data Strand { segment: Segment, above: Stroke? = none, below: Stroke? = none, leg: Stroke? = none }

// The line holds positions in `strands`.
type Sweep { line: SweepLine, strands: List<Strand> = [], spokes: List<Edge> = [] }

// Finds every mistake but a gap.
pub fn of(plan: Plan, edge_limit: EdgeLimit) -> Layout fails Mistake {
  claim terminates
  claim (fails :no_parcels) == plan.parcels.is_empty()
  claim if succeeds {
    every run in plan.runs { is_path(run.path) }
  }

  claim if fails :short_run(run) { plan.has_short_run(run) }
  claim if fails :repeated_point(run, point) { plan.repeats(run, point) }

  all = strokes.of(plan)
  var sweep = Sweep { line: SweepLine() }, leaving = List<Stroke>(), next = 0
  for junction in junctions(plan) {
    leaving.clear()
    while next < all.size and all[next].from == junction {
      leaving.push(all[next])
      next += 1
    }

    sweep.pass(junction, edit leaving, plan.runs, edge_limit)
  }

  boundaries = sweep.strands.map(strand => strand.boundary(plan.runs))
  check_joined(boundaries, plan.parcels.size)
  Layout { boundaries, spokes: take sweep.spokes }
}

// Every point that the plan lists, once, in the sweep's order.
fn junctions(plan: Plan) -> List<Point> {
  var points = List<Point>()
  for outline in plan.parcels { points.extend(outline) }
  for run in plan.runs { points.extend(run.path) }
  points.sort_by_int(point => sweep_order(point))
  points.dedup()
  points
}

fn check_joined(boundaries: [Side], parcel_count: Int) fails Mistake {
  var pieces = UnionFind()
  for side in boundaries {
    if side.left != outside and side.right != outside { _ = pieces.union(side.left, side.right) }
  }

  for parcel in 1..parcel_count {
    if pieces.find(parcel) != pieces.find(0) { fail :in_pieces(0, parcel) }
  }
}

// Ends the strands that reach a junction, and starts new ones. `leaving` has the strokes that start
// there, and gains those that pass through.
fn Sweep.pass(
  edit self,
  junction: Point,
  edit leaving: List<Stroke>,
  runs: [Run],
  edge_limit: EdgeLimit,
) fails Mistake {
  claim not (fails :no_parcels or fails :short_run(_) or fails :repeated_point(_, _))

  first_spoke = @spokes.size
  gap = @line.find_gap(i => @strands[i].height_of(junction) > 0)
  while @line.above(gap) is some(i) and @strands[i].height_of(junction) == 0 {
    decreases @line.size()

    @line.remove_above(gap)
    @strands[i].end_at(junction, edit leaving)
    @spokes.push(pack(i, 0).reversed())
  }

  // Counterclockwise is downward on the side that has been swept, and upward on the other.
  @spokes[first_spoke..].reverse()
  leaving.sort_with((a, b) => cross(junction, a.to, b.to) > 0)
  var started = List<Int>(), first = 0
  for end in 1..=leaving.size {
    if end < leaving.size and cross(junction, leaving[first].to, leaving[end].to) == 0 { continue }
    strand = Strand(junction, leaving[first..end], runs)
    if @strands.size == edge_limit { fail :full }
    started.push(@strands.size)
    @spokes.push(pack(@strands.size, 0))
    @strands.push(strand)
    first = end
  }

  var lower = @line.below(gap)
  for upper in started {
    @check_apart(lower, upper)
    lower = upper
  }

  @check_apart(lower, @line.above(gap))
  @line.fill(gap, started)
}

// Two strands that are next to each other on the line mustn't cross, and have to agree on whose
// land lies between them. If only one has a parcel there, that goes on past the other, and into the
// parcel on its far side.
fn Sweep.check_apart(self, first: Int?, second: Int?) fails Mistake {
  (lower, upper) = (@strands[first else return], @strands[second else return])
  if lower.above?.owner != upper.below?.owner or lower.segment.crosses(upper.segment) {
    (a, b) = (lower.above else lower.below, upper.below else upper.above)
    fail overlap(a else panic("a strand has a side"), b else panic("a strand has a side"))
  }
}

fn overlap(a: Stroke, b: Stroke) -> Mistake {
  :overlap(min(a.owner, b.owner), max(a.owner, b.owner))
}

// Bundles strokes that leave a junction in the same direction.
fn Strand.new(junction: Point, bundle: [Stroke], runs: [Run]) -> Strand fails Mistake {
  side = bundle.first_where(stroke => not stroke.is_leg)
    else fail :off_boundaries(bundle[0].owner, bundle[0].line())

  var strand = Strand { segment: Segment { from: junction, to: side.to } }
  for stroke in bundle {
    if stroke.is_leg { strand.add_leg(stroke, runs) } else { strand.add_side(stroke) }
  }

  strand
}

// A parcel is on the left of its sides, so it's above one that goes the way of the sweep.
fn Strand.add_side(edit self, side: Stroke) fails Mistake {
  edit place = if side.is_reversed { @below } else { @above }
  if place is some(other) { fail overlap(other, side) }
  place = side
  if sweep_order(side.to) < sweep_order(@segment.to) { @segment.to = side.to }
}

fn Strand.add_leg(edit self, leg: Stroke, runs: [Run]) fails Mistake {
  if @leg is some(other) {
    (a, b) = (runs[other.owner].ditch, runs[leg.owner].ditch)
    if a != b { fail :ditches_overlap(min(a, b), max(a, b), @segment.from) }
    if sweep_order(leg.to) <= sweep_order(other.to) { return }
  }

  @leg = leg
}

// Positive if the point is above the strand, and 0 if it's on it.
fn Strand.height_of(self, point: Point) -> i128 { cross(@segment.from, @segment.to, point) }

fn Strand.end_at(edit self, junction: Point, edit going_on: List<Stroke>) {
  @segment.to = junction
  for part in [@above, @below, @leg] {
    if part is some(stroke) and stroke.to != junction { going_on.push(stroke) }
  }
}

fn Strand.boundary(self, runs: [Run]) -> Side {
  Side {
    from: @segment.from,
    to: @segment.to,
    left: @above?.owner else outside,
    right: @below?.owner else outside,
    ditch: @leg.map(leg => runs[leg.owner].ditch),
  }
}
