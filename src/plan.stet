// A district as plain data, which a caller can build, read and store.
import bytes { Bytes }
import json { Json }
import ./geometry { Point }
import ./mesh { Ditch }
import ./refusal { Refusal }

// Each parcel is an outline. Positions in both lists count from 0.
pub data Plan { parcels: List<List<Point>>, runs: List<Run> }

// A ditch is dug along the whole of each leg of the path.
pub data Run { ditch: Ditch, path: List<Point> }

pub Plan is Json, Bytes { is_saved = true }

// Why a plan was refused. Parcels and runs are given by their positions.
pub type Mistake =
  | no_parcels
  | bad_outline(parcel: Int, reason: Refusal)
  | short_run(run: Int)
  | repeated_point(run: Int, point: Point)

pub Mistake is Shown {
  fn text(self) -> Text {
    match self {
      :no_parcels => "the plan has no parcels"
      :bad_outline(parcel, reason) => "parcel {parcel} has a bad outline: {reason}"
      :short_run(run) => "run {run} has fewer than two points"
      :repeated_point(run, point) => "run {run} has the point {point} twice in a row"
    }
  }
}
