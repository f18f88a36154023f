// What each small edit does to the sides of a mesh, so that other proofs needn't look at its slots.
part of mesh

spec fn swapped(edge: Edge, a: Edge, b: Edge) -> Edge {
  if edge == a { b } else if edge == b { a } else { edge }
}

spec fn Mesh.has_boundaries_of(self, was: Mesh) -> Bool {
  every edge: Edge {
    @is_side(edge) == was.is_side(edge) and @side(edge) == was.side(edge)
  }
}

spec fn Mesh.has_wiring_swapped(self, was: Mesh, a: Edge, b: Edge) -> Bool {
  every edge: Edge {
    @has(edge) == was.has(edge)
      and (not @has(edge) or @around(edge) == was.around(swapped(edge, a, b)))
  }
}

// The sides that led to a and b have traded places.
spec fn Mesh.is_spliced(self, was: Mesh, a: Edge, b: Edge) -> Bool {
  every edge: Edge {
    if was.is_side(edge) {
      @after(edge) == swapped(was.after(edge), a, b)
        and @before(edge) == was.before(swapped(edge, a, b))
    }
  }
}

proof fn two_swaps_splice(was: Mesh, halfway: Mesh, now: Mesh, a: Edge, b: Edge) {
  require was.is_wired(), was.is_side(a), was.is_side(b)
  require halfway.has_wiring_swapped(
    was,
    was.before(a).turned_right(),
    was.before(b).turned_right(),
  )
  require now.has_wiring_swapped(halfway, a, b)
  claim now.is_spliced(was, a, b)

  prove every edge: Edge {
    if was.is_side(edge) {
      now.after(edge) == swapped(was.after(edge), a, b)
        and now.before(edge) == was.before(swapped(edge, a, b))
    }
  } by {
    follows_two_swaps(was, halfway, now, a, b, was.before(a), was.before(b), edge)
  }
}

proof fn follows_two_swaps(
  was: Mesh,
  halfway: Mesh,
  now: Mesh,
  a: Edge,
  b: Edge,
  to_a: Edge,
  to_b: Edge,
  edge: Edge,
) {
  require was.is_side(a), was.is_side(b), was.is_side(to_a), was.is_side(to_b), was.is_side(edge)
  require halfway.has_wiring_swapped(was, to_a.turned_right(), to_b.turned_right())
  require now.has_wiring_swapped(halfway, a, b)
  claim now.after(edge) == was.after(swapped(edge, to_a, to_b))
  claim now.before(edge) == was.before(swapped(edge, a, b))

  prove not a.is_link() and not b.is_link() and not to_a.is_link() and not to_b.is_link()
  prove was.has(a) and was.has(b) and was.has(edge) and not edge.is_link()
  prove was.has(edge.turned_right())
  prove (edge.turned_right() == to_a.turned_right()) == (edge == to_a)
  prove (edge.turned_right() == to_b.turned_right()) == (edge == to_b)
  prove now.around(edge.turned_right()) == halfway.around(edge.turned_right())
  prove now.around(edge) == halfway.around(swapped(edge, a, b))
}

proof fn splice_keeps_wiring(was: Mesh, now: Mesh, a: Edge, b: Edge) {
  require was.is_wired(), was.is_side(a), was.is_side(b), was.side(a).from == was.side(b).from
  require now.has_boundaries_of(was), now.is_spliced(was, a, b)
  claim now.is_wired()
}

spec fn Mesh.has_wiring_of(self, was: Mesh) -> Bool {
  every edge: Edge {
    @is_side(edge) == was.is_side(edge)
      and @after(edge) == was.after(edge)
      and @before(edge) == was.before(edge)
  }
}

// A side that's still there, just as it was and with the same wiring.
spec fn Mesh.keeps(self, was: Mesh, edge: Edge) -> Bool {
  @is_side(edge)
    and @side(edge) == was.side(edge)
    and @after(edge) == was.after(edge)
    and @before(edge) == was.before(edge)
}

spec fn Mesh.has_added(self, was: Mesh, new: Edge) -> Bool {
  @is_side(new)
    and not was.is_side(new)
    and @after(new) == new.reversed()
    and @after(new.reversed()) == new
    and @before(new) == new.reversed()
    and @before(new.reversed()) == new
    and every edge: Edge {
      if was.is_side(edge) { @keeps(was, edge) } else { @is_side(edge) == is_either_way(edge, new) }
    }
}

spec fn Mesh.only_lacks(self, was: Mesh, gone: Edge) -> Bool {
  every edge: Edge {
    if was.is_side(edge) and not is_either_way(edge, gone) {
      @keeps(was, edge)
    } else {
      not @is_side(edge)
    }
  }
}

// A boundary is gone, and what led to it leads on to the next side at the same junction.
spec fn Mesh.is_without(self, was: Mesh, gone: Edge) -> Bool {
  every edge: Edge {
    next = was.after(edge)
    if was.is_side(edge) and not is_either_way(edge, gone) {
      @is_side(edge)
        and @side(edge) == was.side(edge)
        and @after(edge)
          == if is_either_way(next, gone) { was.after(next.reversed()) } else { next }
    } else {
      not @is_side(edge)
    }
  }
}

proof fn removal_keeps_wiring(was: Mesh, halfway: Mesh, detached: Mesh, now: Mesh, gone: Edge) {
  spec back = gone.reversed()

  require was.is_wired(), halfway.is_wired(), detached.is_wired(), was.is_side(gone)
  require halfway.has_boundaries_of(was), halfway.is_spliced(was, gone, was.after(back))
  require detached.has_boundaries_of(halfway),
    detached.is_spliced(halfway, back, halfway.after(gone))
  require now.only_lacks(detached, gone)

  claim now.is_wired() and now.is_without(was, gone)

  prove was.after(gone) != gone and was.after(back) != back and was.after(gone) != was.after(back)
  prove halfway.after(gone) == was.after(gone)
  prove detached.after(gone) == back and detached.after(back) == gone
  prove detached.before(gone) == back and detached.before(back) == gone
}

// The mesh has gained these legs and nothing else. Each leads to the next, between two fields.
spec fn Mesh.has_legs(self, was: Mesh, legs: [Edge], left: u32, right: u32) -> Bool {
  opaque
  legs.size > 0
    and left != right
    and legs.all_distinct(leg => leg)
    and (every leg in legs {
      @is_side(leg)
        and not was.is_side(leg)
        and @side(leg).left == left
        and @side(leg).right == right
        and @side(leg).ditch is none
    })
    and (every i in 1..legs.size { @leads_only_to(legs[i - 1], legs[i]) })
    and every edge: Edge {
      if @is_side(edge) and not was.is_side(edge) { legs.has(edge) or legs.has(edge.reversed()) }
    }
}

// They follow a path, and aren't joined to any other boundary.
spec fn Mesh.has_chain(
  self,
  was: Mesh,
  legs: [Edge],
  path: [Point],
  left: u32,
  right: u32,
) -> Bool {
  legs.size == path.size - 1
    and legs.size > 0
    and @has_legs(was, legs, left, right)
    and (every i, leg in legs { @side(leg).from == path[i] and @side(leg).to == path[i + 1] })
    and @after(legs[0].reversed()) == legs[0]
    and @after(legs[legs.size - 1]) == legs[legs.size - 1].reversed()
    and every edge: Edge {
      if was.is_side(edge) {
        @is_side(edge) and @side(edge) == was.side(edge) and @after(edge) == was.after(edge)
      }
    }
}

proof fn legs_lead_on(was: Mesh, now: Mesh, legs: [Edge], left: u32, right: u32) {
  spec last = legs[legs.size - 1]

  require now.has_legs(was, legs, left, right)

  claim legs.size > 0 and left != right
  claim now.is_side(legs[0]) and not was.is_side(legs[0]) and now.side(legs[0]).left == left
  claim now.is_side(last) and not was.is_side(last) and now.side(last).left == left
  claim every edge: Edge {
    if now.is_side(edge) and not was.is_side(edge) {
      now.side(edge).is_between(left, right)
        and now.side(edge).ditch is none
        and (edge == last
          or edge == legs[0].reversed()
          or now.side(now.after(edge)).left == now.side(edge).left)
    }
  }

  unfold now.has_legs(was, legs, left, right)
  prove every i in 0..legs.size {
    i == 0 or now.side(now.after(legs[i].reversed())).left == right
  } by {
    if i > 0 {
      prove now.leads_only_to(legs[i - 1], legs[i]) and now.is_side(legs[i - 1])
    }
  }
}

// Joining a chain's two ends to something leaves the rest of it alone.
proof fn legs_stay(was: Mesh, drawn: Mesh, now: Mesh, legs: [Edge], left: u32, right: u32) {
  require legs.size > 0, drawn.has_legs(was, legs, left, right), now.has_boundaries_of(drawn)
  require every edge: Edge {
    if drawn.is_side(edge)
        and not was.is_side(edge)
        and edge != legs[legs.size - 1]
        and edge != legs[0].reversed() {
      now.after(edge) == drawn.after(edge)
    }
  }

  claim now.has_legs(was, legs, left, right)

  prove every i in 1..legs.size { now.leads_only_to(legs[i - 1], legs[i]) } by {
    prove drawn.is_side(legs[i])
      and drawn.is_side(legs[i - 1])
      and drawn.is_side(legs[0])
      and drawn.is_side(legs[legs.size - 1])
    prove legs[i - 1] != legs[legs.size - 1] and legs[i] != legs[0]
  }
}

proof fn chain_grows(
  was: Mesh,
  shorter: Mesh,
  apart: Mesh,
  now: Mesh,
  legs: [Edge],
  leg: Edge,
  path: [Point],
  point: Point,
  left: u32,
  right: u32,
) {
  require was.is_wired(),
    shorter.is_wired(),
    left != right,
    shorter.has_chain(was, legs, path, left, right)
  require apart.has_added(shorter, leg)
  require apart.side(leg) == Side { from: path[path.size - 1], to: point, left, right, ditch: none }
  require now.has_boundaries_of(apart), now.is_spliced(apart, legs[legs.size - 1].reversed(), leg)
  claim now.has_chain(was, legs + [leg], path + [point], left, right)

  // Only the old last leg leads somewhere new.
  last = legs[legs.size - 1]
  legs_lead_on(was, shorter, legs, left, right)
  prove every edge: Edge {
    if shorter.is_side(edge) and edge != last { now.after(edge) == shorter.after(edge) }
  }

  prove now.after(last) == leg
    and now.after(leg) == leg.reversed()
    and now.after(leg.reversed()) == last.reversed()

  legs_grow(was, shorter, now, legs, leg, left, right)
  prove legs[0].reversed() != last and now.after(legs[0].reversed()) == legs[0]

  path_grows(now, legs, leg, path, point)
}

proof fn path_grows(mesh: Mesh, legs: [Edge], leg: Edge, path: [Point], point: Point) {
  require legs.size == path.size - 1,
    mesh.side(leg).from == path[legs.size],
    mesh.side(leg).to == point
  require every i in 0..legs.size {
    mesh.side(legs[i]).from == path[i] and mesh.side(legs[i]).to == path[i + 1]
  }

  claim every i, each in legs + [leg] {
    mesh.side(each).from == (path + [point])[i] and mesh.side(each).to == (path + [point])[i + 1]
  }
}

proof fn legs_grow(
  was: Mesh,
  shorter: Mesh,
  now: Mesh,
  legs: [Edge],
  leg: Edge,
  left: u32,
  right: u32,
) {
  require legs.size > 0,
    shorter.has_legs(was, legs, left, right),
    now.leads_only_to(legs[legs.size - 1], leg)
  require not was.is_side(leg), not shorter.is_side(leg), now.is_side(leg)
  require now.side(leg).left == left, now.side(leg).right == right, now.side(leg).ditch is none
  require every edge: Edge {
    if shorter.is_side(edge) {
      now.is_side(edge) and now.side(edge) == shorter.side(edge)
    } else {
      now.is_side(edge) == is_either_way(edge, leg)
    }
  }

  require every edge: Edge {
    if shorter.is_side(edge) and edge != legs[legs.size - 1] {
      now.after(edge) == shorter.after(edge)
    }
  }

  claim now.has_legs(was, legs + [leg], left, right)

  // No earlier leg is the last one, in either direction, so each still leads where it did.
  unfold shorter.has_legs(was, legs, left, right)
  prove every i in 1..legs.size { now.leads_only_to(legs[i - 1], legs[i]) } by {
    prove shorter.is_side(legs[i])
      and shorter.is_side(legs[i - 1])
      and shorter.is_side(legs[legs.size - 1])
  }
}

// The part of a ring from `first` up to `stop`, which isn't included.
spec fn Mesh.arc(self, first: Edge, stop: Edge) -> [Edge] {
  ring = @ring(first)
  ring[..(ring.find(stop) else 0)]
}

// What a side becomes when these ones are given to a field.
spec fn relabeled(mesh: Mesh, edge: Edge, sides: [Edge], field: u32) -> Side {
  side = mesh.side(edge)
  Side {
    ..side,
    left: if sides.has(edge) { field } else { side.left },
    right: if sides.has(edge.reversed()) { field } else { side.right },
  }
}

spec fn Mesh.is_relabeled(self, was: Mesh, sides: [Edge], field: u32) -> Bool {
  @has_wiring_of(was) and every edge: Edge {
    if was.is_side(edge) { @side(edge) == relabeled(was, edge, sides, field) }
  }
}

proof fn relabeling_grows(
  was: Mesh,
  halfway: Mesh,
  now: Mesh,
  sides: [Edge],
  side: Edge,
  field: u32,
) {
  require halfway.is_relabeled(was, sides, field), now.is_relabeled(halfway, [side], field)
  claim now.is_relabeled(was, sides + [side], field)
}

proof fn relabeling_keeps_wiring(was: Mesh, now: Mesh, sides: [Edge], field: u32) {
  require was.is_wired(), now.is_relabeled(was, sides, field)
  claim now.is_wired()
}
