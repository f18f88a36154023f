// Decides whether new boundaries may be drawn. It only sees lists of points, so a refusal can't
// leave a map half changed.
import ./geometry { Point }
import ./polygon
import ./refusal { Refusal }

// Refuses corners that aren't a simple polygon's.
pub fn check_outline(corners: [Point]) fails Refusal {
  if corners.size < 3 { fail :too_few_points }

  for i in 0..corners.size {
    side = polygon.side(corners, i)
    if side.from == side.to { fail :repeated_point(side.from) }
  }

  if polygon.find_clash(corners) is some((i, j)) {
    fail :crossing(polygon.side(corners, min(i, j)), polygon.side(corners, max(i, j)))
  }
}
