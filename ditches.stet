// Ditches, which run along boundaries.
part of parcels

// Makes a boundary part of a ditch. It's refused if a different ditch is there.
pub fn ParcelMap.dig(edit self, edge: Edge, ditch: Ditch) fails Refusal {
  claim if fails { identical(self, old self) } else { @mesh.ditch(edge) == ditch }

  @check_boundary(edge)
  if @mesh.ditch(edge) is some(other) and other != ditch { fail :ditch_in_the_way(other) }
  @mesh.change_ditch(edge, ditch)
  @courses.add(ditch, edge)
}

// Leaves a boundary with no ditch.
pub fn ParcelMap.fill_in(edit self, edge: Edge) fails Refusal {
  claim if fails { identical(self, old self) } else { @mesh.ditch(edge) is none }

  @check_boundary(edge)
  ditch = @mesh.ditch(edge) else return
  @mesh.change_ditch(edge, none)
  @courses.remove(ditch, edge)
}

// The boundaries that a ditch runs along, in no particular order or direction.
pub fn ParcelMap.course(self, ditch: Ditch) -> List<Edge> { @courses.of(ditch) }

// The fields that have a side on this ditch, each once, in no particular order.
pub fn ParcelMap.fields_along(self, ditch: Ditch) -> List<Field> {
  var found = Set<Field>()
  for edge in @course(ditch) {
    for bank in [@mesh.left(edge), @mesh.right(edge)] {
      if @field_table.handle(bank) is some(field) { found.add(field) }
    }
  }

  found.keys()
}
