// A district as plain data, which a caller can build, read and store.
import bytes { Bytes }
import json { Json }
import ./geometry { Point, Segment }
import ./mesh { Ditch }
import ./refusal { Refusal }

// Each parcel is an outline. Positions in both lists count from 0.
pub data Plan { parcels: List<List<Point>>, runs: List<Run> }

// A ditch is dug along the whole of each leg of the path.
pub data Run { ditch: Ditch, path: List<Point> }

pub Plan is Json, Bytes { is_saved = true }

// Why a plan was refused. Parcels and runs are given by their positions.
pub type Mistake =
  | no_parcels
  | bad_outline(parcel: Int, reason: Refusal)
  | overlap(Int, Int)
  | gap(Point)
  | in_pieces(Int, Int)
  | short_run(run: Int)
  | repeated_point(run: Int, point: Point)
  | off_boundaries(run: Int, leg: Segment)
  | ditches_overlap(Ditch, Ditch, Point)
  | full

pub Mistake is Shown {
  fn text(self) -> Text {
    match self {
      :no_parcels => "the plan has no parcels"
      :bad_outline(parcel, reason) => "parcel {parcel} has a bad outline: {reason}"
      :overlap(a, b) => "parcels {a} and {b} overlap"
      :gap(corner) => "the parcels enclose unlisted land, which has a corner at {corner}"
      :in_pieces(a, b) => "no chain of neighbors joins parcels {a} and {b}"
      :short_run(run) => "run {run} has fewer than two points"
      :repeated_point(run, point) => "run {run} has the point {point} twice in a row"
      :off_boundaries(run, leg) => "run {run} isn't on boundaries all the way from {leg}"
      :ditches_overlap(a, b, point) => "ditches {u32(a)} and {u32(b)} share a boundary at {point}"
      :full => "the plan has more boundaries than the edge limit"
    }
  }
}

// At least two points, each of which differs from the one before it.
pub spec fn is_path(path: [Point]) -> Bool {
  path.size >= 2 and every i in 1..path.size { path[i - 1] != path[i] }
}

pub spec fn Plan.has_short_run(self, position: Int) -> Bool {
  @runs.get(position) is some(run) and run.path.size < 2
}

pub spec fn Plan.repeats(self, position: Int, point: Point) -> Bool {
  @runs.get(position) is some(run)
    and any i in 1..run.path.size { run.path[i - 1] == point and run.path[i] == point }
}
