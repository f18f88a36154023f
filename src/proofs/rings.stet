// Why a walk around a field comes back to where it began.
part of mesh

const handle_count = 1 << 32

// Goes on with a walk until its next step would be its first. That has to come, since no side has
// two that lead to it, and there are only so many handles.
spec fn Mesh.finish_walk(self, walked: [Edge]) -> [Edge] {
  require walked.size > 0
  decreases max(handle_count + 1 - walked.size, 0)
  claim if @is_wired() and @is_walk(walked) { @is_ring(result) and result[0] == walked[0] }

  next = @after(walked[walked.size - 1])
  proof if @is_wired() and @is_walk(walked) { walk_goes_on(self, walked) }
  if next == walked[0] or walked.size > handle_count { return walked }
  @finish_walk(walked + [next])
}

proof fn walk_goes_on(mesh: Mesh, walked: [Edge]) {
  spec next = mesh.after(walked[walked.size - 1])

  require mesh.is_wired(), mesh.is_walk(walked)

  claim walked.size <= handle_count
  claim next == walked[0] or mesh.is_walk(walked + [next])

  handles_run_out(walked)
  prove every i in 1..walked.size { mesh.before(walked[i]) == walked[i - 1] }
}

proof fn handles_run_out(edges: [Edge]) {
  require edges.all_distinct(edge => edge)
  claim edges.size <= handle_count

  pigeonhole_in_range(edges, edge => Int(edge.bits), 0, handle_count)
}

// No side leads into this group or out of it.
spec fn Mesh.is_closed(self, group: [Edge]) -> Bool {
  every edge: Edge {
    if @is_side(edge) { group.has(edge) == group.has(@after(edge)) }
  }
}

proof fn ring_is_closed(mesh: Mesh, first: Edge) {
  require mesh.is_wired(), mesh.is_side(first)
  claim mesh.is_closed(mesh.ring(first)) and mesh.ring(first).has(first)

  ring = mesh.ring(first)

  prove every i in 0..ring.size {
    mesh.before(ring[i]) == ring[if i == 0 { ring.size - 1 } else { i - 1 }]
  }
}

// What's true of one side of a field, and passes from each side to the next, is true of them all.
proof fn holds_all_around(mesh: Mesh, a: Edge, b: Edge, holds: fn(Edge) -> Bool) {
  require mesh.is_sound(), mesh.is_side(a), mesh.is_side(b), mesh.side(a).left == mesh.side(b).left
  require holds(a)
  require every edge: Edge {
    if mesh.is_side(edge) and mesh.side(edge).left == mesh.side(a).left and holds(edge) {
      holds(mesh.after(edge))
    }
  }

  claim holds(b)

  ring = mesh.ring(a)
  ring_is_field(mesh, a)
  prove every i in 1..ring.size { not holds(ring[i - 1]) or holds(ring[i]) }
  marks = ring.map(edge => holds(edge))
  spreads_from_first(marks)
  if ring.find(b) is some(at) { prove marks[at] }
}

proof fn spreads_from_first(marks: [Bool]) {
  require marks.size > 0, marks[0], every i in 1..marks.size { not marks[i - 1] or marks[i] }
  claim every i in 0..marks.size { marks[i] }
}

// An arc is only entered at its first side, and only left for `stop`.
spec fn Mesh.is_arc(self, arc: [Edge], first: Edge, stop: Edge) -> Bool {
  arc.has(first)
    and not arc.has(stop)
    and (every edge in arc { @is_side(edge) and @side(edge).left == @side(first).left })
    and every edge: Edge {
      next = @after(edge)
      if @is_side(edge) {
        arc.has(edge) == (next == stop or (next != first and arc.has(next)))
      }
    }
}

proof fn arc_has_two_ends(mesh: Mesh, first: Edge, stop: Edge) {
  require mesh.is_sound(), mesh.is_side(first), mesh.is_side(stop), first != stop
  require mesh.side(first).left == mesh.side(stop).left
  claim mesh.ring(first).has(stop) and mesh.is_arc(mesh.arc(first, stop), first, stop)

  ring_is_field(mesh, first)
  arc = mesh.arc(first, stop)
  prove mesh.is_walk(arc)
    and arc[0] == first
    and mesh.after(arc[arc.size - 1]) == stop
    and not arc.has(stop)
  walk_has_two_ends(mesh, arc)
}

proof fn walk_has_two_ends(mesh: Mesh, arc: [Edge]) {
  spec stop = mesh.after(arc[arc.size - 1])

  require mesh.is_wired(), mesh.is_labeled(), mesh.is_walk(arc), not arc.has(stop)

  claim mesh.is_arc(arc, arc[0], stop)

  prove every i in 0..arc.size { mesh.side(arc[i]).left == mesh.side(arc[0]).left }
  prove every i in 0..arc.size {
    i == arc.size - 1 or (mesh.after(arc[i]) == arc[i + 1] and arc[i + 1] != arc[0])
  }

  prove every edge in arc {
    mesh.after(edge) == stop or (mesh.after(edge) != arc[0] and arc.has(mesh.after(edge)))
  }

  prove every i in 1..arc.size { mesh.before(arc[i]) == arc[i - 1] }
  prove every edge in arc { edge == arc[0] or arc.has(mesh.before(edge)) }
  prove arc.has(mesh.before(stop))
}

// A walk from any side of a field visits all of that field's sides, and no others.
pub proof fn ring_is_field(mesh: Mesh, first: Edge) {
  require mesh.is_sound(), mesh.is_side(first)
  claim every edge: Edge {
    mesh.ring(first).has(edge)
      == (mesh.is_side(edge) and mesh.side(edge).left == mesh.side(first).left)
  }

  ring = mesh.ring(first)
  prove every i in 0..ring.size { mesh.side(ring[i]).left == mesh.side(first).left }
}

proof fn same_wiring_is_sound(was: Mesh, now: Mesh) {
  require was.is_sound(), now.is_wired(), now.has_wiring_of(was)
  require every edge: Edge {
    if now.is_side(edge) {
      now.side(edge).left == was.side(edge).left and now.side(edge).right == was.side(edge).right
    }
  }

  claim now.is_sound()

  prove every a: Edge {
    every b: Edge {
      if now.is_side(a) and now.is_side(b) and now.side(a).left == now.side(b).left {
        now.ring(a).has(b)
      }
    }
  } by {
    holds_all_around(was, a, b, edge => now.ring(a).has(edge))
  }
}

// These are different sides that leave one junction, in order. A walk around that ends too.
spec fn Mesh.is_fan(self, sides: [Edge]) -> Bool {
  sides.size > 0
    and (every edge in sides { @is_side(edge) })
    and (every i in 1..sides.size { @after(sides[i].reversed()) == sides[i - 1] })
    and sides.all_distinct(edge => edge)
}

proof fn fan_goes_on(mesh: Mesh, passed: [Edge]) {
  spec next = mesh.before(passed[passed.size - 1]).reversed()

  require mesh.is_wired(), mesh.is_fan(passed), next != passed[0]

  claim mesh.is_fan(passed + [next]) and passed.size < handle_count

  handles_run_out(passed + [next])
}
