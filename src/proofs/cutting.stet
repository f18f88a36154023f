// Why drawing the first field, or cutting one along a path, leaves a sound mesh.
part of mesh

proof fn legs_are_connected(
  was: Mesh,
  now: Mesh,
  legs: [Edge],
  left: u32,
  right: u32,
  group: [Edge],
) {
  require legs.size > 0, now.has_legs(was, legs, left, right), now.is_closed(group)
  claim every edge: Edge {
    if now.is_side(edge) and not was.is_side(edge) {
      group.has(edge)
        == group.has(if now.side(edge).left == left { legs[0] } else { legs[0].reversed() })
    }
  }

  unfold now.has_legs(was, legs, left, right)
  prove every i in 0..legs.size { group.has(legs[i]) == group.has(legs[0]) }
  prove every i in 0..legs.size {
    group.has(legs[i].reversed()) == group.has(legs[0].reversed())
  }
}

proof fn first_ring_is_sound(
  was: Mesh,
  drawn: Mesh,
  now: Mesh,
  legs: [Edge],
  path: [Point],
  inside: u32,
  outside: u32,
) {
  require was.is_empty(), drawn.is_wired(), drawn.has_chain(was, legs, path, inside, outside)
  require now.is_wired(),
    now.has_boundaries_of(drawn),
    now.is_spliced(drawn, legs[legs.size - 1].reversed(), legs[0])
  claim now.is_sound() and now.only_separates(inside, outside)

  legs_lead_on(was, drawn, legs, inside, outside)
  legs_stay(was, drawn, now, legs, inside, outside)
  legs_lead_on(was, now, legs, inside, outside)
  prove now.after(legs[legs.size - 1]) == legs[0]
    and now.after(legs[0].reversed()) == legs[legs.size - 1].reversed()
  prove now.is_labeled()
  prove every a: Edge {
    every b: Edge {
      if now.is_side(a) and now.is_side(b) and now.side(a).left == now.side(b).left {
        now.ring(a).has(b)
      }
    }
  } by {
    ring_is_closed(now, a)
    legs_are_connected(was, now, legs, inside, outside, now.ring(a))
  }
}

// A chain from `first` to `last` has been joined to the junctions that `start` and `end` leave.
spec fn Mesh.is_bridged(self, was: Mesh, first: Edge, last: Edge, start: Edge, end: Edge) -> Bool {
  @after(last) == end and @after(first.reversed()) == start and every edge: Edge {
    next = was.after(edge)
    if was.is_side(edge) {
      @after(edge)
        == if next == start { first } else if next == end { last.reversed() } else { next }
    }
  }
}

proof fn bridging_wires(
  was: Mesh,
  drawn: Mesh,
  halfway: Mesh,
  now: Mesh,
  legs: [Edge],
  path: [Point],
  left: u32,
  right: u32,
  start: Edge,
  end: Edge,
) {
  require was.is_wired(), was.is_side(start), was.is_side(end), start != end
  require drawn.is_wired(), drawn.has_chain(was, legs, path, left, right)
  require halfway.has_boundaries_of(drawn), halfway.is_spliced(drawn, start, legs[0])
  require now.has_boundaries_of(halfway),
    now.is_spliced(halfway, end, legs[legs.size - 1].reversed())
  claim now.is_bridged(was, legs[0], legs[legs.size - 1], start, end)
  claim now.has_legs(was, legs, left, right)

  (first, last) = (legs[0], legs[legs.size - 1])
  legs_lead_on(was, drawn, legs, left, right)
  prove first != last.reversed()
  prove drawn.before(first) == first.reversed() and drawn.before(last.reversed()) == last
  prove drawn.before(start) == was.before(start) and drawn.before(end) == was.before(end)
  prove every edge: Edge {
    if drawn.is_side(edge) and not was.is_side(edge) and edge != last and edge != first.reversed() {
      now.after(edge) == drawn.after(edge)
    }
  }

  legs_stay(was, drawn, now, legs, left, right)
}

// The arc is now the new field's, and the legs lie between the two.
spec fn Mesh.is_cut_along(
  self,
  was: Mesh,
  legs: [Edge],
  arc: [Edge],
  start: Edge,
  end: Edge,
  new_field: u32,
) -> Bool {
  was.is_side(start)
    and was.is_side(end)
    and was.side(start).left == was.side(end).left
    and not was.has_field(new_field)
    and was.is_arc(arc, start, end)
    and legs.size > 0
    and @is_bridged(was, legs[0], legs[legs.size - 1], start, end)
    and @has_legs(was, legs, was.side(start).left, new_field)
    and every edge: Edge {
      if was.is_side(edge) {
        @is_side(edge) and @side(edge) == relabeled(was, edge, arc, new_field)
      }
    }
}

proof fn legs_are_new(was: Mesh, parted: Mesh, now: Mesh, legs: [Edge], left: u32, right: u32) {
  require parted.has_wiring_of(was), now.has_legs(parted, legs, left, right)
  claim now.has_legs(was, legs, left, right)
}

proof fn legs_follow_path(
  was: Mesh,
  drawn: Mesh,
  now: Mesh,
  legs: [Edge],
  path: [Point],
  left: u32,
  right: u32,
) {
  require drawn.has_chain(was, legs, path, left, right), now.has_boundaries_of(drawn)
  claim now.has_path(path, left, right)
}

pub proof fn path_goes_both_ways(mesh: Mesh, path: [Point], back: [Point], left: u32, right: u32) {
  require mesh.has_path(back, left, right)
  claim if back == path.reversed() { mesh.has_path(path, right, left) }

  if back == path.reversed() {
    prove every i in 1..path.size {
      mesh.has_side(Side { from: path[i - 1], to: path[i], left: right, right: left, ditch: none })
    } by {
      prove back[path.size - i - 1] == path[i] and back[path.size - i] == path[i - 1]
      side_goes_both_ways(mesh, Side { from: path[i], to: path[i - 1], left, right, ditch: none })
    }
  }
}

proof fn side_goes_both_ways(mesh: Mesh, side: Side) {
  require mesh.has_side(side)
  claim mesh.has_side(side.reversed())
}

proof fn cutting_is_sound(
  was: Mesh,
  now: Mesh,
  legs: [Edge],
  arc: [Edge],
  start: Edge,
  end: Edge,
  new_field: u32,
) {
  spec field = was.side(start).left

  require was.is_sound(), now.is_wired(), now.is_cut_along(was, legs, arc, start, end, new_field)

  claim now.is_sound() and now.is_split(was, field, new_field)

  legs_lead_on(was, now, legs, field, new_field)
  prove every edge: Edge {
    if was.is_side(edge) {
      was.side(edge).left != new_field and was.side(edge.reversed()).left != new_field
    }
  }

  prove now.is_split(was, field, new_field)
  prove every edge: Edge {
    if now.is_side(edge) {
      now.side(now.after(edge)).left == now.side(edge).left
        and now.side(edge).left != now.side(edge).right
    }
  } by {
    if was.is_side(edge) {
      old_side_stays_labeled(was, now, legs, arc, start, end, new_field, edge)
    } else {
      // The path leads on to the sides that leave its two ends.
      prove now.side(end).left == field and now.side(start).left == new_field
      prove now.side(legs[0]).right == new_field and now.side(legs[0].reversed()).left == new_field
    }
  }

  prove every a: Edge {
    every b: Edge {
      if now.is_side(a) and now.is_side(b) and now.side(a).left == now.side(b).left {
        now.ring(a).has(b)
      }
    }
  } by {
    ring_is_closed(now, a)
    cutting_connects(was, now, legs, arc, start, end, new_field, now.ring(a), a, b)
  }
}

proof fn old_side_stays_labeled(
  was: Mesh,
  now: Mesh,
  legs: [Edge],
  arc: [Edge],
  start: Edge,
  end: Edge,
  new_field: u32,
  edge: Edge,
) {
  require was.is_wired(),
    was.is_labeled(),
    now.is_cut_along(was, legs, arc, start, end, new_field),
    was.is_side(edge)
  claim now.side(now.after(edge)).left == now.side(edge).left
    and now.side(edge).left != now.side(edge).right

  // The sides that led into the arc and out of it now lead along the path.
  (next, last) = (was.after(edge), legs[legs.size - 1])
  legs_lead_on(was, now, legs, was.side(start).left, new_field)
  prove now.side(last).right == new_field and now.side(last.reversed()).left == new_field
  prove was.is_side(next) and was.side(next).left == was.side(edge).left
  prove was.side(edge).left != new_field and was.side(edge.reversed()).left != new_field
}

proof fn cutting_connects(
  was: Mesh,
  now: Mesh,
  legs: [Edge],
  arc: [Edge],
  start: Edge,
  end: Edge,
  new_field: u32,
  group: [Edge],
  a: Edge,
  b: Edge,
) {
  require was.is_sound(),
    now.is_cut_along(was, legs, arc, start, end, new_field),
    now.is_closed(group)
  require now.is_side(a), now.is_side(b), now.side(a).left == now.side(b).left
  claim group.has(a) == group.has(b)

  // The path stands in for the other part of the old field, and leads to `exit`.
  field = now.side(a).left
  exit = if field == new_field { start } else { end }
  legs_lead_on(was, now, legs, was.side(start).left, new_field)
  legs_are_connected(was, now, legs, was.side(start).left, new_field, group)
  prove group.has(legs[0]) == group.has(end)
    and group.has(legs[legs.size - 1].reversed()) == group.has(start)
  (old_a, old_b) = (if was.is_side(a) { a } else { exit }, if was.is_side(b) { b } else { exit })
  prove group.has(old_a) == group.has(a) and now.side(old_a).left == field
  prove group.has(old_b) == group.has(b) and now.side(old_b).left == field
  prove every edge: Edge {
    next = was.after(edge)
    if was.is_side(edge) and was.side(edge).left == was.side(old_a).left {
      group.has(if now.side(edge).left == field { edge } else { exit })
        == group.has(if now.side(next).left == field { next } else { exit })
    }
  }

  holds_all_around(
    was,
    old_a,
    old_b,
    edge => group.has(if now.side(edge).left == field { edge } else { exit }) == group.has(a),
  )
}
