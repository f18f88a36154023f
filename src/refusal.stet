import ./geometry { Point, Segment }
import ./mesh { Ditch }

// Why a call was refused. The map is then as it was before the call.
pub type Refusal =
  | stale_field
  | stale_edge
  | not_a_boundary
  | not_a_link
  | too_few_points
  | repeated_point(Point)
  | crossing(Segment, Segment)
  | not_on_border(Point)
  | outside_field
  | not_neighbors
  | would_surround
  | ditch_in_the_way(Ditch)
  | full
  | on_outer_border
  | would_swallow

pub Refusal is Shown {
  fn text(self) -> Text {
    match self {
      :stale_field => "that field isn't on the map any more"
      :stale_edge => "that edge isn't on the map any more"
      :not_a_boundary => "that edge is a link between fields, and not a boundary"
      :not_a_link => "that edge is a boundary, and not a link between fields"
      :too_few_points => "an outline needs three points, and a cut needs two"
      :repeated_point(point) => "the point {point} is repeated"
      :crossing(first, second) => "{first} would cross or touch {second}"
      :not_on_border(point) => "the point {point} isn't exactly on the border"
      :outside_field => "the cut runs outside the field"
      :not_neighbors => "those fields don't share a boundary"
      :would_surround => "the merged field would surround another"
      :ditch_in_the_way(ditch) => "ditch {u32(ditch)} runs along that boundary"
      :full => "the map has too few free edge numbers"
      :on_outer_border => "that boundary is on the district's outer border"
      :would_swallow => "the bend would go around the whole of a field"
    }
  }
}
