// A map of fields, the boundaries between them and the ditches along those, on exact integer
// coordinates. Left, right and counterclockwise assume that x points east and y points north.

pub module

part splitting, bending, merging, redrawing, ditches, routes, plans, rules
part proofs/distances, proofs/routes, proofs/tables

import ./src/courses { Courses }
import ./src/edge as edges
import ./src/field_table { FieldTable, outside }
import ./src/fingerprint
import ./src/geometry
import ./src/layout
import ./src/mesh { Mesh, Side, is_either_way }
import ./src/plan { is_path }
import ./src/polygon
import ./src/refusal
import ./src/survey

pub type Point = geometry.Point
pub type Segment = geometry.Segment
pub type Edge = edges.Edge
pub type EdgeNumber = edges.EdgeNumber
pub type Rotation = edges.Rotation
pub type EdgeLimit = mesh.EdgeLimit
pub type Ditch = mesh.Ditch
pub type Field = field_table.Field
pub type Refusal = refusal.Refusal
pub type Plan = plan.Plan
pub type Run = plan.Run
pub type Mistake = plan.Mistake

// The most edge numbers that a map can have, since a handle has 22 bits for one.
pub const max_edges = edges.max_edges

// A district that's divided into fields, each of which is a simple polygon. Any map refuses a
// field's handle unless its own field began as the same land. An edge's handle has no room for that
// check, so use it only with the map that it came from, or with a later copy of that.
pub type ParcelMap { mesh: Mesh, field_table: FieldTable, courses: Courses }
  // Each field has one closed ring of sides, and the two tables agree with the mesh.
  claim @mesh.is_sound() and lists_fields(@field_table, @mesh) and lists_ditches(@courses, @mesh)

  // No change gains or loses any land.
  claim every method { @twice_whole_area() == (old self).twice_whole_area() }

  // A ditch stays where it was dug.
  claim every method except [dig, fill_in] { @mesh.has_water_of(old @mesh) }

  // An edge's handle keeps its two ends until it expires, and no handle comes back from that.
  claim every method {
    @mesh.honors_handles_of(old @mesh) and @field_table.honors_handles_of(old @field_table)
  }

// What an edge with rotation 0 or 2 stands for. A field of none is the land outside the district.
pub data Boundary { from: Point, to: Point, left: Field?, right: Field?, ditch: Ditch? }

// What an edge with rotation 1 or 3 stands for: a step across a boundary.
pub data Link { from: Field?, to: Field? }

// Makes a district of one field. The corners may go either way around, and the first may be
// repeated at the end.
//
// edge_limit is how many edge numbers the map has. A lower one caps its memory, and also its life,
// since each number retires after it has served 256 boundaries.
pub fn ParcelMap.new(outline: [Point], edge_limit: EdgeLimit = max_edges) -> ParcelMap
    fails Refusal {
  claim terminates
  claim if succeeds { result.is_bordered_by(outline) }

  // It accepts no handle that was given for another outline.
  claim if succeeds {
    every field: Field {
      if result.has_field(field) { field.fingerprint == fingerprint.of(outline) }
    }
  }

  if polygon.corners_of(outline).size > edge_limit { fail :full }
  border = survey.border_of(outline)

  var district = Mesh(edge_limit), table = FieldTable()
  number = table.next_number()
  _ = table.add(district.add_ring(border, number, outside), fingerprint.of(outline))
  proof mesh.path_goes_both_ways(district, polygon.closed(outline), border, number, outside)
  ParcelMap { mesh: district, field_table: table, courses: Courses() }
}

pub fn ParcelMap.fields(self) -> List<Field> {
  claim result.all_distinct(field => field)
    and every field: Field { result.has(field) == @has_field(field) }
  claim result.sum(field => @twice_area_of(field)) == @twice_whole_area()

  fields = @field_table.handles()
  proof fields_cover_district(self, fields)
  fields
}

// Every boundary, in one of its two directions.
pub fn ParcelMap.boundaries(self) -> List<Edge> {
  claim result.all_distinct(edge => edge)
  claim every edge: Edge {
    result.has(edge) == (@has_edge(edge) and edge.rotation() == 0)
  }

  @mesh.edges()
}

pub fn ParcelMap.has_field(self, field: Field) -> Bool { @field_table.side(field) is not none }

pub fn ParcelMap.has_edge(self, edge: Edge) -> Bool { @mesh.has(edge) }

// One of the boundaries that have this field on their left, for a walk to start from.
pub fn ParcelMap.first_side(self, field: Field) -> Edge fails Refusal {
  claim if succeeds { @field_table.anchor(field.number) == result }
  claim if @field_table.has(field) {
    succeeds and @is_side_of(result, field)
  } else {
    fails :stale_field
  }

  @field_table.side(field) else fail :stale_field
}

// A field's boundaries, counterclockwise, each with the field on its left.
pub fn ParcelMap.sides(self, field: Field) -> List<Edge> fails Refusal {
  claim terminates
  claim if @field_table.has(field) {
    succeeds and result == @ring_of(field)
  } else {
    fails :stale_field
  }

  claim if succeeds {
    @mesh.is_ring(result) and every edge: Edge { result.has(edge) == @is_side_of(edge, field) }
  }

  first = @first_side(field)
  proof mesh.ring_is_field(@mesh, first)
  @mesh.sides_from(first).list()
}

// The point where each of those sides starts.
pub fn ParcelMap.corners(self, field: Field) -> List<Point> fails Refusal {
  claim terminates
  claim if @field_table.has(field) { succeeds } else { fails :stale_field }
  claim if succeeds { result == @corners_of(field) }

  @mesh.sides_from(@first_side(field)).map(side => @mesh.origin(side))
}

// An area on whole coordinates can end in a half, so it's doubled to keep it exact.
pub fn ParcelMap.twice_area(self, field: Field) -> i128 fails Refusal {
  claim terminates
  claim if @field_table.has(field) {
    succeeds and result == @twice_area_of(field)
  } else {
    fails :stale_field
  }

  first = @first_side(field)
  apex = @mesh.origin(first)
  var total: i128 = 0
  spec ring = @mesh.ring(first)
  spec var done = 0
  spec var reached = apex
  proof mesh.ring_is_field(@mesh, first)
  for side in @mesh.sides_from(first) {
    invariant 0 <= done <= ring.size and _rest.remaining() == ring[done..]
    invariant reached == @mesh.side(if done == ring.size { first } else { ring[done] }).from
    invariant total
      == ring[..done].sum(edge => @mesh.share(edge, field.number))
        + geometry.shoelace(reached, apex)

    prove ring[..done + 1] == ring[..done] + [side] and @is_side_of(side, field)
    segment = @mesh.segment(side)
    total += geometry.cross(apex, segment.from, segment.to)
    spec done += 1
    spec reached = segment.to
  }

  proof mesh.ring_has_land(@mesh, first)
  total
}

// The fields that share a length of boundary with this one, each once, counterclockwise.
pub fn ParcelMap.neighbors(self, field: Field) -> List<Field> fails Refusal {
  claim terminates
  claim if @field_table.has(field) { succeeds } else { fails :stale_field }
  claim if succeeds {
    result.all_distinct(other => other) and not result.has(field)
  }

  claim if succeeds {
    every other: Field { result.has(other) == @are_neighbors(field, other) }
  }

  first = @first_side(field)
  proof mesh.ring_is_field(@mesh, first)
  var found = Set<Field>()
  spec ring = @mesh.ring(first)
  spec var done = 0
  for side in @mesh.sides_from(first) {
    invariant 0 <= done <= ring.size and _rest.remaining() == ring[done..]
    invariant every other in found { @are_neighbors(field, other) }
    invariant every edge in ring[..done] { @has_noted(found, edge.reversed()) }

    prove ring[..done + 1] == ring[..done] + [side] and @is_side_of(side, field)
    @note_left(edit found, side.reversed())
    spec done += 1
  }

  prove ring[..done] == ring
  proof all_neighbors_are_noted(self, field, found)
  found.keys()
}

// The sides of a field that have the other on their right. There are none unless they're neighbors.
pub fn ParcelMap.sides_facing(self, field: Field, other: Field) -> List<Edge> fails Refusal {
  claim terminates
  claim if @field_table.has(field) and @field_table.has(other) {
    succeeds
  } else {
    fails :stale_field
  }

  claim if succeeds { @mesh.lists_facing(result, field.number, other.number) }

  if not @has_field(other) { fail :stale_field }
  first = @first_side(field)
  proof mesh.ring_is_field(@mesh, first)
  proof mesh.filter_is_distinct(@mesh.ring(first), side => @mesh.side(side).right == other.number)
  facing = @mesh.sides_from(first).filter(side => @mesh.right(side) == other.number)
  prove facing == @mesh.ring(first).filter(side => @mesh.side(side).right == other.number)
  facing
}

pub fn ParcelMap.boundary(self, edge: Edge) -> Boundary fails Refusal {
  spec side = @mesh.side(edge)
  claim succeeds == @mesh.is_side(edge)
  claim if fails {
    if edge.is_link() { fails :not_a_boundary } else { fails :stale_edge }
  }

  claim if succeeds {
    result.from == side.from and result.to == side.to and result.ditch == side.ditch
  }

  claim if succeeds {
    @stands_for(side.left, result.left) and @stands_for(side.right, result.right)
  }

  @check_boundary(edge)
  Boundary {
    from: @mesh.origin(edge),
    to: @mesh.origin(edge.reversed()),
    left: @field_table.handle(@mesh.left(edge)),
    right: @field_table.handle(@mesh.right(edge)),
    ditch: @mesh.ditch(edge),
  }
}

pub fn ParcelMap.link(self, edge: Edge) -> Link fails Refusal {
  spec side = @mesh.side(edge.turned_left())
  claim succeeds == @mesh.is_side(edge.turned_left())
  claim if fails {
    if edge.is_link() { fails :stale_edge } else { fails :not_a_link }
  }

  claim if succeeds {
    @stands_for(side.left, result.from) and @stands_for(side.right, result.to)
  }

  if not edge.is_link() { fail :not_a_link }
  crossed = @boundary(edge.turned_left())
  Link { from: crossed.left, to: crossed.right }
}

// From a boundary, the next one counterclockwise that leaves the same junction. From a link, the
// next one that leaves the same field.
pub fn ParcelMap.next_around_origin(self, edge: Edge) -> Edge fails Refusal {
  claim if @has_edge(edge) {
    succeeds and result == @mesh.before(edge).reversed()
  } else {
    fails :stale_edge
  }

  @check_edge(edge)
  @mesh.next(edge)
}

pub fn ParcelMap.previous_around_origin(self, edge: Edge) -> Edge fails Refusal {
  claim if @has_edge(edge) {
    succeeds and result == @mesh.after(edge.reversed())
  } else {
    fails :stale_edge
  }

  @check_edge(edge)
  @mesh.previous(edge)
}

// From a boundary, the next side of the field on its left. From a link, the next one in the circle
// of links around the junction on its left.
pub fn ParcelMap.next_around_left(self, edge: Edge) -> Edge fails Refusal {
  claim if @has_edge(edge) { succeeds and result == @mesh.after(edge) } else { fails :stale_edge }

  @check_edge(edge)
  @mesh.next_side(edge)
}

pub fn ParcelMap.previous_around_left(self, edge: Edge) -> Edge fails Refusal {
  claim if @has_edge(edge) { succeeds and result == @mesh.before(edge) } else { fails :stale_edge }

  @check_edge(edge)
  @mesh.previous_side(edge)
}

// Adds the field on a boundary's left, unless that's the outside.
inline fn ParcelMap.note_left(self, edit found: Set<Field>, edge: Edge) {
  proved require @mesh.is_side(edge)
  claim every field: Field {
    found.has(field) == ((old found).has(field) or @is_side_of(edge, field))
  }

  if @field_table.handle(@mesh.left(edge)) is some(field) { found.add(field) }
}

fn ParcelMap.check_edge(self, edge: Edge) fails Refusal {
  if not @mesh.has(edge) { fail :stale_edge }
}

fn ParcelMap.check_boundary(self, edge: Edge) fails Refusal {
  claim succeeds == @mesh.is_side(edge)

  if edge.is_link() { fail :not_a_boundary }
  @check_edge(edge)
}
