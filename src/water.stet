// Where a ditch runs, whichever boundaries it's drawn along, and what changes leave it there.
part of mesh

pub spec fn Mesh.has_water_at(self, ditch: Ditch, spot: Spot) -> Bool {
  opaque
  any edge: Edge { @carries(edge, ditch, spot) }
}

spec fn Mesh.carries(self, edge: Edge, ditch: Ditch, spot: Spot) -> Bool {
  @is_side(edge) and @side(edge).ditch == ditch and passes(@side(edge).segment(), spot)
}

// Each ditch runs through just the points that it did.
pub spec fn Mesh.has_water_of(self, was: Mesh) -> Bool {
  every ditch: Ditch {
    every spot: Spot { @has_water_at(ditch, spot) == was.has_water_at(ditch, spot) }
  }
}

pub proof fn merging_keeps_water(parts: Mesh, whole: Mesh, kept: u32, absorbed: u32) {
  require whole.is_merged(parts, kept, absorbed)
  require every edge: Edge {
    if parts.is_side(edge) and parts.side(edge).is_between(kept, absorbed) {
      parts.side(edge).ditch is none
    }
  }

  claim whole.has_water_of(parts)
}

pub proof fn splitting_keeps_water(whole: Mesh, parts: Mesh, field: u32, new_field: u32) {
  require whole.is_labeled(), parts.is_split(whole, field, new_field)
  claim parts.has_water_of(whole)

  merging_keeps_water(parts, whole, field, new_field)
}

pub proof fn leading_keeps_water(
  was: Mesh,
  now: Mesh,
  whole: Edge,
  point: Point,
  first: Edge,
  last: Edge,
) {
  require now.is_led_through(was, whole, point, first, last)
  require was.side(whole).segment().has(point) or was.side(whole).ditch is none
  claim now.has_water_of(was)

  prove every ditch: Ditch {
    every spot: Spot {
      now.has_water_at(ditch, spot) == was.has_water_at(ditch, spot)
    }
  } by {
    if was.side(whole).segment().has(point) {
      halves_make_whole(was.side(whole).segment(), point, spot)
    }

    prove was.carries(whole, ditch, spot)
      == (now.carries(first, ditch, spot) or now.carries(last, ditch, spot))
    carries_either_way(now, last, ditch, spot)
    prove every edge: Edge {
      if was.carries(edge, ditch, spot) {
        now.carries(edge, ditch, spot) or was.carries(whole, ditch, spot)
      }
    }

    prove every edge: Edge {
      if now.carries(edge, ditch, spot) {
        was.carries(edge, ditch, spot) or was.carries(whole, ditch, spot)
      }
    }
  }
}

proof fn carries_either_way(mesh: Mesh, edge: Edge, ditch: Ditch, spot: Spot) {
  claim mesh.carries(edge.reversed(), ditch, spot) == mesh.carries(edge, ditch, spot)
}
