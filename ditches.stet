// Ditches, which run along boundaries.
part of parcels

// Makes a boundary part of a ditch. It's refused if a different ditch is there.
pub fn ParcelMap.dig(edit self, edge: Edge, ditch: Ditch) fails Refusal {
  claim if fails { identical(self, old self) } else { @has_only_dug(old self, edge, ditch) }
  claim succeeds
    == ((old @mesh).is_side(edge) and ((old @mesh).side(edge).ditch else ditch) == ditch)
  claim succeeds
    or (fails :not_a_boundary and edge.is_link())
    or (fails :stale_edge and not (old self).has_edge(edge))
    or (fails :ditch_in_the_way(other)
      and (old @mesh).is_side(edge)
      and (old @mesh).side(edge).ditch == other)

  @check_boundary(edge)
  if @mesh.ditch(edge) is some(other) and other != ditch { fail :ditch_in_the_way(other) }
  @mesh.change_ditch(edge, ditch)
  @courses.add(ditch, edge)
}

// Leaves a boundary with no ditch.
pub fn ParcelMap.fill_in(edit self, edge: Edge) fails Refusal {
  claim if fails { identical(self, old self) } else { @has_only_dug(old self, edge, none) }
  claim @mesh.has_land_of(old @mesh)
  claim succeeds == (old @mesh).is_side(edge)
  claim if fails {
    if edge.is_link() { fails :not_a_boundary } else { fails :stale_edge }
  }

  @check_boundary(edge)
  ditch = @mesh.ditch(edge) else return
  @mesh.change_ditch(edge, none)
  @courses.remove(ditch, edge)
}

// The boundaries that a ditch runs along, in no particular order or direction.
pub fn ParcelMap.course(self, ditch: Ditch) -> List<Edge> {
  claim result.all_distinct(edge => edge.unturned())
  claim every edge: Edge {
    (result.has(edge) or result.has(edge.reversed()))
      == (@mesh.is_side(edge) and @mesh.side(edge).ditch == ditch)
  }

  @courses.of(ditch)
}

// The fields that have a side on this ditch, each once, in no particular order.
pub fn ParcelMap.fields_along(self, ditch: Ditch) -> List<Field> {
  claim result.all_distinct(field => field)
  claim every field: Field { result.has(field) == @is_beside(field, ditch) }

  var found = Set<Field>()
  course = @course(ditch)
  for i, edge in course {
    invariant every field in found { @is_beside(field, ditch) }
    invariant every done in course[..i] {
      @has_noted(found, done) and @has_noted(found, done.reversed())
    }

    prove @mesh.is_side(edge) and @mesh.side(edge).ditch == ditch
    @note_left(edit found, edge)
    @note_left(edit found, edge.reversed())
  }

  prove every edge: Edge {
    if @mesh.is_side(edge) and @mesh.side(edge).ditch == ditch { @has_noted(found, edge) }
  } by {
    cases course.has(edge)
    prove course.has(edge) or (course.has(edge.reversed()) and edge.reversed().reversed() == edge)
  }

  found.keys()
}
