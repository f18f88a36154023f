// What splitting, bending and merging share: replacing boundaries with others that have the same
// two ends, between the same two fields.
part of parcels

// Both new boundaries are added before the old one is removed.
const room_per_junction = 2

// Replaces a boundary with the two that meet at a point. One that's off the line moves land.
fn ParcelMap.lead_through(edit self, side: Edge, point: Point) -> (Edge, Edge) {
  spec whole = (old @mesh).side(side)
  proved require @mesh.is_side(side) and not whole.ends_at(point)
  proved require whole.segment().has(point) or (whole.ditch is none and not is_outer(whole))
  claim @has_bent(old self, side, point, result.0, result.1)
  claim if whole.segment().has(point) { @has_divided(old self, side, point, result.0, result.1) }

  (first, last) = @mesh.lead_through(side, point)
  proof mesh.leading_keeps_water(old @mesh, @mesh, side, point, first, last)
  proof mesh.leading_moves_triangle(old @mesh, @mesh, side, point, first, last)
  update_tables(
    edit @field_table,
    edit @courses,
    proof_only(old @mesh),
    @mesh,
    side,
    side,
    first,
    last,
  )
  (first, last)
}

// Brings the table of fields and the index of ditches up to date, after `first` and `last` have
// given way to `new_first` and `new_last`. Either pair may be one boundary, given twice.
inline fn update_tables(
  edit table: FieldTable,
  edit index: Courses,
  was: ProofOnly<Mesh>,
  district: Mesh,
  first: Edge,
  last: Edge,
  new_first: Edge,
  new_last: Edge,
) {
  spec dug = was.side(first).ditch
  proved require lists_fields(table, was) and lists_ditches(index, was)
  proved require district.has_replaced(was, first, last, new_first, new_last)
    and last != first.reversed()
  proved require was.side(last).ditch == dug
    and district.side(new_first).ditch == dug
    and district.side(new_last).ditch == dug
  claim lists_fields(table, district) and lists_ditches(index, district)
  claim table.has_fields_of(old table) and table.honors_handles_of(old table)

  proof mesh.is_no_link(district, new_first)
  proof mesh.is_no_link(district, new_last)
  if district.ditch(new_first) is some(ditch) {
    index.add(ditch, new_first)
    if new_last != new_first { index.add(ditch, new_last) }
    index.remove(ditch, first)
    if last != first { index.remove(ditch, last) }
  }

  proof redrawing_keeps_ditches(was, district, old index, index, first, last, new_first, new_last)
  anchor_fields(edit table, district, new_first)
}

// Has the fields on both sides of a boundary start their walks from it.
inline fn anchor_fields(edit table: FieldTable, district: Mesh, edge: Edge) {
  spec side = district.side(edge)
  proved require side.left == outside or table.anchor(side.left) is not none
  proved require side.right == outside or table.anchor(side.right) is not none
  claim table.has_fields_of(old table) and table.honors_handles_of(old table)
  claim every number: u32 {
    table.anchor(number)
      == if number == outside {
        none
      } else if number == side.right {
        edge.reversed()
      } else if number == side.left {
        edge
      } else {
        (old table).anchor(number)
      }
  }

  table.set_side(district.left(edge), edge)
  table.set_side(district.right(edge), edge.reversed())
}
