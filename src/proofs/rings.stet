// Why a walk around a field comes back to where it began.
part of mesh

const handle_count = 1 << 32

// Goes on with a walk until its next step would be its first. That has to come, since no side has
// two that lead to it, and there are only so many handles.
spec fn Mesh.finish_walk(self, walked: [Edge]) -> [Edge] {
  require walked.size > 0
  decreases max(handle_count + 1 - walked.size, 0)
  claim if @is_linked() and @is_walk(walked) { @is_ring(result) and result[0] == walked[0] }

  next = @after(walked[walked.size - 1])
  proof if @is_linked() and @is_walk(walked) { walk_goes_on(self, walked) }
  if next == walked[0] or walked.size > handle_count { return walked }
  @finish_walk(walked + [next])
}

proof fn walk_goes_on(mesh: Mesh, walked: [Edge]) {
  spec next = mesh.after(walked[walked.size - 1])

  require mesh.is_linked(), mesh.is_walk(walked)

  claim walked.size <= handle_count
  claim next == walked[0] or mesh.is_walk(walked + [next])

  handles_run_out(walked)
  prove every i in 1..walked.size { mesh.before(walked[i]) == walked[i - 1] }
  prove every i in 1..walked.size { walked[i] != next }
}

proof fn handles_run_out(edges: [Edge]) {
  require edges.all_distinct(edge => edge)
  claim edges.size <= handle_count

  pigeonhole_in_range(edges, edge => Int(edge.bits), 0, handle_count)
}

// No side leads into this group or out of it.
spec fn Mesh.is_closed(self, group: [Edge]) -> Bool {
  every edge: Edge {
    if @is_side(edge) { group.has(edge) == group.has(@after(edge)) }
  }
}

proof fn ring_is_closed(mesh: Mesh, first: Edge) {
  require mesh.is_linked(), mesh.is_side(first)
  claim mesh.is_closed(mesh.ring(first)) and mesh.ring(first).has(first)

  ring = mesh.ring(first)
  prove every i in 0..ring.size {
    mesh.after(ring[i]) == ring[if i + 1 == ring.size { 0 } else { i + 1 }]
  }

  prove every i in 0..ring.size {
    mesh.before(ring[i]) == ring[if i == 0 { ring.size - 1 } else { i - 1 }]
  }

  prove every edge in ring { ring.has(mesh.after(edge)) and ring.has(mesh.before(edge)) }
}

// If each side of a field passes a test just when the next one does, then all of them agree.
proof fn sides_agree(mesh: Mesh, a: Edge, b: Edge, passes: fn(Edge) -> Bool) {
  require mesh.is_sound(), mesh.is_side(a), mesh.is_side(b), mesh.side(a).left == mesh.side(b).left
  require every edge: Edge {
    if mesh.is_side(edge) and mesh.side(edge).left == mesh.side(a).left {
      passes(edge) == passes(mesh.after(edge))
    }
  }

  claim passes(a) == passes(b)

  ring = mesh.ring(a)
  ring_is_field(mesh, a)
  prove every i in 0..ring.size { passes(ring[i]) == passes(a) }
}

// A walk from any side of a field visits all of that field's sides, and no others.
pub proof fn ring_is_field(mesh: Mesh, first: Edge) {
  require mesh.is_sound(), mesh.is_side(first)
  claim every edge: Edge {
    mesh.ring(first).has(edge)
      == (mesh.is_side(edge) and mesh.side(edge).left == mesh.side(first).left)
  }

  ring = mesh.ring(first)
  prove every i in 0..ring.size { mesh.side(ring[i]).left == mesh.side(first).left }
}
