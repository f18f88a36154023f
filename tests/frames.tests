// The plain version only handles small coordinates. A frame puts its grid elsewhere in the plane,
// by a linear map that keeps straight lines straight and left on the left.
import parcels { Mistake, Plan, Point, Refusal, Run, Segment }

// The grid's coordinates go from 0 to this.
const grid_size = 12

// Where the grid's origin goes, and where a step east and a step north lead.
pub data Frame { origin: (Int, Int), east: (Int, Int), north: (Int, Int) }

const low = Int(i32.min_value())
const high = Int(i32.max_value())
const widest = (high - low) / grid_size
const slant = widest / 2 - 1

pub const frames = [
  // Across both axes.
  Frame { origin: (-3, -3), east: (1, 0), north: (0, 1) },
  // At the ends of the range, and turned by a quarter.
  Frame { origin: (high, low), east: (0, 1), north: (-1, 0) },
  // Over the whole plane, and turned by a half.
  Frame { origin: (high, high), east: (-widest, 0), north: (0, -widest) },
  // A sliver from corner to corner, whose cells have an area of 1 and sides of a quarter of a
  // billion.
  Frame { origin: (low, low), east: (slant, slant - 1), north: (slant + 1, slant) },
]

pub fn Frame.place(self, point: Point) -> Point {
  Point(
    i32(@origin.0 + @east.0 * point.x + @north.0 * point.y),
    i32(@origin.1 + @east.1 * point.x + @north.1 * point.y),
  )
}

pub fn Frame.place_all(self, path: [Point]) -> List<Point> { path.map(point => @place(point)) }

pub fn Frame.place_plan(self, plan: Plan) -> Plan { moved(plan, point => @place(point)) }

// The point of the grid that's placed here. There has to be one.
pub fn Frame.find(self, placed: Point) -> Point {
  (x, y) = (i128(placed.x - @origin.0), i128(placed.y - @origin.1))
  point = Point(
    i32((x * @north.1 - y * @north.0) / @cell_area()),
    i32((y * @east.0 - x * @east.1) / @cell_area()),
  )

  expect @place(point) == placed
  point
}

pub fn Frame.find_segment(self, segment: Segment) -> Segment {
  Segment { from: @find(segment.from), to: @find(segment.to) }
}

pub fn Frame.find_plan(self, plan: Plan) -> Plan { moved(plan, point => @find(point)) }

pub fn Frame.find_refusal(self, reason: Refusal) -> Refusal {
  match reason {
    :repeated_point(point) => :repeated_point(@find(point))
    :not_on_border(point) => :not_on_border(@find(point))
    :crossing(first, second) => :crossing(@find_segment(first), @find_segment(second))
    else => reason
  }
}

pub fn Frame.find_mistake(self, mistake: Mistake) -> Mistake {
  match mistake {
    :bad_outline(parcel, reason) => :bad_outline(parcel, @find_refusal(reason))
    :gap(corner) => :gap(@find(corner))
    :repeated_point(run, point) => :repeated_point(run, @find(point))
    :off_boundaries(run, leg) => :off_boundaries(run, @find_segment(leg))
    :ditches_overlap(a, b, point) => :ditches_overlap(a, b, @find(point))
    else => mistake
  }
}

pub fn Frame.cell_area(self) -> i128 { i128(@east.0) * @north.1 - i128(@east.1) * @north.0 }

fn moved(plan: Plan, move: fn(Point) -> Point) -> Plan {
  Plan {
    parcels: plan.parcels.map(outline => outline.map(move)),
    runs: plan.runs.map(run => Run { ditch: run.ditch, path: run.path.map(move) }),
  }
}
