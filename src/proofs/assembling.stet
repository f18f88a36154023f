// Why a mesh that passes the checks on a new one is sound.
part of mesh

pub proof fn sides_are_listed(mesh: Mesh, edges: [Edge]) {
  require every edge: Edge { edges.has(edge) == (mesh.has(edge) and edge.rotation() == 0) }
  claim every edge: Edge {
    mesh.is_side(edge) == (edges.has(edge) or edges.has(edge.reversed()))
  }
}

proof fn directions_differ(mesh: Mesh, side: Edge) {
  require mesh.is_side(side)
  claim every edge: Edge {
    if mesh.is_side(edge) and direction_number(edge) == direction_number(side) { edge == side }
  }
}

// Walks from one side of each field visit every side, so no field has a second ring.
pub proof fn covered_is_sound(mesh: Mesh, firsts: [Edge]) {
  require mesh.is_wired(), mesh.is_labeled(), mesh.is_covered_by(firsts)
  require every first in firsts { mesh.is_side(first) }
  require firsts.all_distinct(first => mesh.side(first).left)
  claim mesh.is_sound()
  claim every edge: Edge {
    if mesh.is_side(edge) {
      any first in firsts { mesh.side(first).left == mesh.side(edge).left }
    }
  }

  prove every first in firsts {
    every edge in mesh.ring(first) { mesh.side(edge).left == mesh.side(first).left }
  } by {
    ring_has_one_field(mesh, first)
  }

  prove every a: Edge {
    every b: Edge {
      if mesh.is_side(a) and mesh.is_side(b) and mesh.side(a).left == mesh.side(b).left {
        mesh.ring(a).has(b)
      }
    }
  } by {
    prove mesh.is_reached_from(firsts, a) and mesh.is_reached_from(firsts, b)
    unfold mesh.is_reached_from(firsts, a)
    if firsts.first_where(first => mesh.ring(first).has(a)) is some(first) {
      rings_meet(mesh, first, a, b)
    }
  }
}

proof fn ring_has_one_field(mesh: Mesh, first: Edge) {
  require mesh.is_wired(), mesh.is_labeled(), mesh.is_side(first)
  claim every edge in mesh.ring(first) { mesh.side(edge).left == mesh.side(first).left }
}

proof fn rings_meet(mesh: Mesh, first: Edge, a: Edge, b: Edge) {
  require mesh.is_wired(), mesh.is_side(first), mesh.ring(first).has(a), mesh.ring(first).has(b)
  claim mesh.ring(a).has(b)

  ring = mesh.ring(first)
  ring_is_closed(mesh, a)
  prove every i in 0..ring.size { mesh.ring(a).has(ring[i]) == mesh.ring(a).has(first) }
}
