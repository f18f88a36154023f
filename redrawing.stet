// What splitting, bending and merging share: replacing boundaries with others that have the same
// two ends, between the same two fields.
part of parcels

// Both new boundaries are added before the old one is removed.
const room_per_junction = 2

// Replaces a boundary with the two that meet at a point. One that's off the line moves land.
fn ParcelMap.lead_through(edit self, side: Edge, point: Point) -> (Edge, Edge) {
  spec whole = (old @mesh).side(side)
  proved require @mesh.is_side(side) and not whole.ends_at(point)
  proved require whole.segment().has(point) or (whole.ditch is none and not is_outer(whole))
  claim @has_bent(old self, side, point, result.0, result.1)
  claim if whole.segment().has(point) { @has_divided(old self, side, point, result.0, result.1) }

  (first, last) = @mesh.lead_through(side, point)
  proof mesh.is_no_link(@mesh, first)
  proof mesh.is_no_link(@mesh, last)
  if @mesh.ditch(first) is some(ditch) {
    @courses.add(ditch, first)
    @courses.add(ditch, last)
    @courses.remove(ditch, side)
  }

  proof mesh.leading_keeps_water(old @mesh, @mesh, side, point, first, last)
  proof mesh.leading_moves_triangle(old @mesh, @mesh, side, point, first, last)
  proof redrawing_keeps_ditches(old @mesh, @mesh, old @courses, @courses, side, side, first, last)
  anchor_fields(edit @field_table, @mesh, first)
  (first, last)
}

// Has the fields on both sides of a boundary start their walks from it.
fn anchor_fields(edit table: FieldTable, district: Mesh, edge: Edge) {
  spec side = district.side(edge)
  proved require side.left == outside or table.anchor(side.left) is not none
  proved require side.right == outside or table.anchor(side.right) is not none
  claim table.has_fields_of(old table) and table.honors_handles_of(old table)
  claim every number: u32 {
    table.anchor(number)
      == if number == outside {
        none
      } else if number == side.right {
        edge.reversed()
      } else if number == side.left {
        edge
      } else {
        (old table).anchor(number)
      }
  }

  table.set_side(district.left(edge), edge)
  table.set_side(district.right(edge), edge.reversed())
}
