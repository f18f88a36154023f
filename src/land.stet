// A field's area, in a form that doesn't depend on the order of its sides, and what changes keep
// it.
part of mesh

// What a handle adds to a field's area.
pub spec fn Mesh.share(self, edge: Edge, field: u32) -> Int {
  side = @side(edge)
  if @is_side(edge) and side.left == field { shoelace(side.from, side.to) } else { 0 }
}

// Twice a field's area. The outside is walked the other way, so it has the district's, negated.
pub spec fn Mesh.land(self, field: u32) -> Int {
  opaque
  all_handles().sum(edge => @share(edge, field))
}

pub spec fn Mesh.has_land_of(self, was: Mesh) -> Bool {
  every field: u32 { @land(field) == was.land(field) }
}

// Two fields have as much land between them as they had, and each of the others has just what it
// had.
pub spec fn Mesh.only_trades_land(self, was: Mesh, a: u32, b: u32) -> Bool {
  @land(a) + @land(b) == was.land(a) + was.land(b)
    and every field: u32 { field == a or field == b or @land(field) == was.land(field) }
}

// Twice the area of the triangle between a side and a point, which is positive on the side's left.
pub spec fn Side.twice_triangle(self, point: Point) -> Int {
  shoelace(@from, @to) - shoelace(@from, point) - shoelace(point, @to)
}

// The field on the point's side has lost that triangle, the one across has gained it, and each of
// the others has just what it had.
pub spec fn Mesh.has_moved_triangle(self, was: Mesh, side: Side, point: Point) -> Bool {
  every field: u32 {
    lost = if field == side.left { side.twice_triangle(point) } else { 0 }
    gained = if field == side.right { side.twice_triangle(point) } else { 0 }
    @land(field) == was.land(field) - lost + gained
  }
}

// A walk around a field measures all of its land.
pub proof fn ring_has_land(mesh: Mesh, first: Edge) {
  spec field = mesh.side(first).left

  require mesh.is_sound(), mesh.is_side(first)

  claim mesh.land(field) == mesh.ring(first).sum(edge => mesh.share(edge, field))

  ring_is_field(mesh, first)
  sum_of_some(all_handles(), mesh.ring(first), edge => mesh.share(edge, field))
}

pub proof fn no_sides_no_land(mesh: Mesh, field: u32) {
  require not mesh.has_field(field)
  claim mesh.land(field) == 0
}

pub proof fn digging_keeps_land(was: Mesh, now: Mesh, dug: Edge) {
  require was.is_side(dug),
    now.is_side(dug),
    now.side(dug) == Side { ..was.side(dug), ditch: now.side(dug).ditch }
  require every edge: Edge { is_either_way(edge, dug) or now.agrees_with(was, edge) }
  claim now.has_land_of(was)

  prove every field: u32 { now.land(field) == was.land(field) } by { same_shares(was, now, field) }
}

pub proof fn leading_moves_triangle(
  was: Mesh,
  now: Mesh,
  whole: Edge,
  point: Point,
  first: Edge,
  last: Edge,
) {
  require now.is_led_through(was, whole, point, first, last),
    was.side(whole).from != was.side(whole).to
  claim now.has_moved_triangle(was, was.side(whole), point)
  claim if was.side(whole).segment().has(point) { now.has_land_of(was) }

  // If the point is on the line, the halves sweep the same area as the whole.
  prove if was.side(whole).segment().has(point) { was.side(whole).twice_triangle(point) == 0 }

  changed = [whole, whole.reversed(), first, first.reversed(), last, last.reversed()]
  prove was.is_side(whole)
    and now.is_side(first)
    and now.is_side(last)
    and not is_either_way(first, last)
  side = was.side(whole)
  prove every field: u32 {
    lost = if field == side.left { side.twice_triangle(point) } else { 0 }
    gained = if field == side.right { side.twice_triangle(point) } else { 0 }
    now.land(field) == was.land(field) - lost + gained
  } by {
    land_changes_by(was, now, field, changed)
    sum_of_six(changed, edge => now.share(edge, field) - was.share(edge, field))
  }
}

// A split is a merge with the two meshes the other way around.
pub proof fn splitting_keeps_land(whole: Mesh, parts: Mesh, field: u32, new_field: u32) {
  require whole.is_labeled(), parts.is_split(whole, field, new_field), field != new_field
  claim parts.only_trades_land(whole, field, new_field) and whole.land(new_field) == 0

  merging_keeps_land(parts, whole, field, new_field)
}

pub proof fn merging_keeps_land(parts: Mesh, whole: Mesh, field: u32, other: u32) {
  require whole.is_merged(parts, field, other), field != other
  claim parts.only_trades_land(whole, field, other) and whole.land(other) == 0

  no_sides_no_land(whole, other)
  prove every third: u32 {
    third == field or third == other or parts.land(third) == whole.land(third)
  } by {
    if third != field and third != other { same_shares(whole, parts, third) }
  }

  // A boundary between the two is walked both ways, so what it adds to one field it takes from the
  // other.
  prove every edge: Edge {
    gain(whole, parts, field, other, edge.reversed()) == -gain(whole, parts, field, other, edge)
  }

  opposites_cancel(edge => gain(whole, parts, field, other, edge))
  gains_add_up(whole, parts, field, other, all_handles())
}

// The land of any fields that include every one, and the outside, adds up to nothing.
pub proof fn all_land_cancels(mesh: Mesh, fields: [u32]) {
  require fields.all_distinct(field => field)
  require every edge: Edge {
    if mesh.is_side(edge) { fields.has(mesh.side(edge).left) }
  }

  claim fields.sum(field => mesh.land(field)) == 0

  land_by_edges(mesh, fields)
  opposites_cancel(edge => share_among(mesh, edge, fields))
}
