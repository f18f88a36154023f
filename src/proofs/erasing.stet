// Why erasing the stretch between two fields leaves a sound mesh.
part of mesh

// These sides make a line that nothing else joins partway, and that doesn't lead back into itself.
spec fn Mesh.is_strand(self, sides: [Edge]) -> Bool {
  last = sides.last() else return false
  (from_start, from_end) = (@after(sides[0].reversed()), @after(last))
  sides.all_distinct(edge => edge)
    and (every edge in sides {
      @is_side(edge)
        and not sides.has(edge.reversed())
        and not is_either_way(from_start, edge)
        and not is_either_way(from_end, edge)
    })
    and every i in 1..sides.size { @leads_only_to(sides[i - 1], sides[i]) }
}

// These sides are gone, and what led into them at either end leads on at the same junction.
spec fn Mesh.is_without_all(self, was: Mesh, gone: [Edge]) -> Bool {
  every edge: Edge {
    next = was.after(edge)
    is_cut_short = gone.size > 0 and (next == gone[0] or next == gone[gone.size - 1].reversed())
    if was.is_side(edge) and not gone.has(edge) and not gone.has(edge.reversed()) {
      @is_side(edge)
        and @side(edge) == was.side(edge)
        and @after(edge) == if is_cut_short { was.after(next.reversed()) } else { next }
    } else {
      not @is_side(edge)
    }
  }
}

proof fn next_of_strand_is_there(was: Mesh, now: Mesh, sides: [Edge], i: Int) {
  require 0 <= i < sides.size, was.is_strand(sides), now.is_without_all(was, sides[..i])
  claim now.is_side(sides[i])

  prove not sides[..i].has(sides[i]) and not sides[..i].has(sides[i].reversed())
}

proof fn strand_shrinks(was: Mesh, longer: Mesh, now: Mesh, sides: [Edge], i: Int) {
  require 0 <= i < sides.size, was.is_wired(), was.is_strand(sides)
  require longer.is_without_all(was, sides[..i]), now.is_without(longer, sides[i])
  claim now.is_without_all(was, sides[..i + 1])

  (gone, side) = (sides[..i], sides[i])
  prove not gone.has(side) and not gone.has(side.reversed())
  prove i + 1 == sides.size or was.after(side) == sides[i + 1]
  prove was.after(side) != sides[0] and not sides.has(was.after(side).reversed())
  strand_shrinks_by(was, longer, now, gone, side)
}

proof fn strand_shrinks_by(was: Mesh, longer: Mesh, now: Mesh, gone: [Edge], side: Edge) {
  require was.is_wired(), was.is_side(side), not gone.has(side), not gone.has(side.reversed())
  require longer.is_without_all(was, gone),
    now.is_without(longer, side),
    longer.after(side) == was.after(side)
  require if gone.last() is some(last) {
    was.is_side(last)
      and was.leads_only_to(last, side)
      and not is_either_way(was.after(gone[0].reversed()), side)
  }

  claim now.is_without_all(was, gone + [side])
}

proof fn stretch_is_strand(mesh: Mesh, stretch: [Edge]) {
  require mesh.is_wired(), mesh.is_labeled(), mesh.is_whole_stretch(stretch)
  claim mesh.is_strand(stretch)

  // Each of these has other fields on its two sides than the stretch has.
  (left, right) = (mesh.side(stretch[0]).left, mesh.side(stretch[0]).right)
  (from_start, from_end) =
    (mesh.after(stretch[0].reversed()), mesh.after(stretch[stretch.size - 1]))
  prove stretch.has(stretch[0]) and stretch.has(stretch[stretch.size - 1]) and left != right
  prove mesh.is_side(from_start) and mesh.side(from_start).left == right
  prove every edge in stretch {
    mesh.is_side(edge)
      and not stretch.has(edge.reversed())
      and not is_either_way(from_start, edge)
      and not is_either_way(from_end, edge)
  } by {
    prove mesh.is_side(edge) and mesh.side(edge).left == left and mesh.side(edge).right == right
    prove mesh.side(edge.reversed()).left == right and mesh.side(edge.reversed()).right == left
  }
}

proof fn strand_stays(was: Mesh, now: Mesh, sides: [Edge]) {
  require was.is_strand(sides), now.has_wiring_of(was)
  claim now.is_strand(sides)
}

// The walk from the stretch's end around to its start has all of the field's other sides.
proof fn rest_of_field(mesh: Mesh, stretch: [Edge]) {
  spec from_end = mesh.after(stretch[stretch.size - 1])
  spec rest = mesh.arc(from_end, stretch[0])

  require mesh.is_sound(), mesh.is_whole_stretch(stretch)

  claim mesh.ring(from_end).has(stretch[0])
  claim every edge: Edge {
    rest.has(edge)
      == (mesh.is_side(edge)
        and mesh.side(edge).left == mesh.side(stretch[0]).left
        and not stretch.has(edge))
  }

  walk_has_two_ends(mesh, stretch)
  arc_has_two_ends(mesh, from_end, stretch[0])
  prove every edge: Edge {
    if mesh.is_side(edge) and mesh.side(edge).left == mesh.side(stretch[0]).left {
      rest.has(edge) != stretch.has(edge)
    }
  } by {
    holds_all_around(mesh, from_end, edge, side => rest.has(side) != stretch.has(side))
  }
}

// What led into the stretch from `first` to `last` leads on at the same junction.
spec fn Mesh.is_closed_up(self, was: Mesh, first: Edge, last: Edge) -> Bool {
  (absorbed, kept) = (was.side(first).left, was.side(first).right)
  was.is_side(first)
    and was.is_side(last)
    and was.side(last).left == absorbed
    and was.side(last).right == kept
    and @is_merged(was, kept, absorbed)
    and @is_side(was.after(last))
    and @is_side(was.after(first.reversed()))
    and every edge: Edge {
      next = was.after(edge)
      if @is_side(edge) {
        @after(edge)
          == if next == first or next == last.reversed() {
            was.after(next.reversed())
          } else {
            next
          }
      }
    }
}

proof fn erasing_closes_up(was: Mesh, given: Mesh, now: Mesh, stretch: [Edge], rest: [Edge]) {
  spec absorbed = was.side(stretch[0]).left
  spec kept = was.side(stretch[0]).right

  require was.is_wired(), was.is_labeled(), was.is_whole_stretch(stretch)
  require every edge: Edge {
    rest.has(edge)
      == (was.is_side(edge) and was.side(edge).left == absorbed and not stretch.has(edge))
  }

  require given.is_relabeled(was, rest, kept), now.is_without_all(given, stretch)

  claim now.is_closed_up(was, stretch[0], stretch[stretch.size - 1])

  prove now.is_merged(was, kept, absorbed)
}

proof fn erasing_is_sound(was: Mesh, now: Mesh, first: Edge, last: Edge) {
  require was.is_sound(), now.is_wired(), now.is_closed_up(was, first, last)
  require now.has_two_exits(was, first, last)
  claim now.is_sound()

  prove now.is_labeled()
  prove every a: Edge {
    every b: Edge {
      if now.is_side(a) and now.is_side(b) and now.side(a).left == now.side(b).left {
        now.ring(a).has(b)
      }
    }
  } by {
    ring_is_closed(now, a)
    erasing_connects(was, now, first, last, now.ring(a), a, b)
  }
}

// The stretch is only left at its two ends.
spec fn Mesh.has_two_exits(self, was: Mesh, first: Edge, last: Edge) -> Bool {
  @is_side(was.before(first)) and every edge: Edge {
    if was.is_side(edge) and not @is_side(edge) and edge != last and edge != first.reversed() {
      not @is_side(was.after(edge))
    }
  }
}

proof fn erasing_connects(
  was: Mesh,
  now: Mesh,
  first: Edge,
  last: Edge,
  group: [Edge],
  a: Edge,
  b: Edge,
) {
  require was.is_sound(),
    now.is_closed_up(was, first, last),
    now.has_two_exits(was, first, last),
    now.is_closed(group)
  require now.is_side(a), now.is_side(b), now.side(a).left == now.side(b).left
  claim group.has(a) == group.has(b)

  // What's left of the two fields is entered from the stretch's two ends, and one leads to the
  // other.
  (absorbed, kept) = (was.side(first).left, was.side(first).right)
  (from_start, from_end) = (was.after(first.reversed()), was.after(last))
  prove absorbed != kept and was.is_side(a) and was.is_side(b)
  prove was.side(from_end).left == absorbed and was.side(from_start).left == kept
  if now.side(a).left == kept {
    rest_is_connected(was, now, first, last, group, from_end, was.before(first))

    // The absorbed field's last side now leads into the kept field's.
    prove group.has(from_start) == group.has(from_end)
    rest_is_connected(
      was,
      now,
      first,
      last,
      group,
      if was.side(a).left == absorbed { from_end } else { from_start },
      a,
    )
    rest_is_connected(
      was,
      now,
      first,
      last,
      group,
      if was.side(b).left == absorbed { from_end } else { from_start },
      b,
    )
  } else {
    rest_is_connected(was, now, first, last, group, a, b)
  }
}

// What's left of an old field is all in the group or all out of it.
proof fn rest_is_connected(
  was: Mesh,
  now: Mesh,
  first: Edge,
  last: Edge,
  group: [Edge],
  start: Edge,
  side: Edge,
) {
  require was.is_sound(), now.is_closed_up(was, first, last), now.is_closed(group)
  require now.is_side(start), now.is_side(side), was.side(start).left == was.side(side).left
  require now.has_two_exits(was, first, last)
  require was.side(start).left != was.side(first).left or start == was.after(last)
  require was.side(start).left != was.side(first).right or start == was.after(first.reversed())
  claim group.has(side) == group.has(start)

  prove was.side(first.reversed()).left == was.side(first).right

  // A walk that goes into the stretch comes out at `start`.
  prove every edge: Edge {
    if was.is_side(edge) and not now.is_side(edge) and was.side(edge).left == was.side(start).left {
      was.after(edge) == start or not now.is_side(was.after(edge))
    }
  }

  prove every edge: Edge {
    if now.is_side(edge) and now.is_side(was.after(edge)) {
      group.has(edge) == group.has(was.after(edge))
    }
  }

  holds_all_around(
    was,
    start,
    side,
    edge => not now.is_side(edge) or group.has(edge) == group.has(start),
  )
}

proof fn stretch_has_two_exits(was: Mesh, now: Mesh, stretch: [Edge]) {
  spec last = stretch[stretch.size - 1]

  require was.is_wired(),
    was.is_labeled(),
    was.is_whole_stretch(stretch),
    now.is_merged(was, was.side(stretch[0]).right, was.side(stretch[0]).left)

  claim now.has_two_exits(was, stretch[0], last)

  prove every edge: Edge {
    if was.is_side(edge)
        and not now.is_side(edge)
        and edge != last
        and edge != stretch[0].reversed() {
      not now.is_side(was.after(edge))
    }
  } by {
    // The side is one of the stretch's, in one direction or the other, and so is the next.
    prove stretch.has(edge) or stretch.has(edge.reversed())
    stretch_leads_on(was, stretch, edge)

    // So the next is erased too. An importer has no saved proofs, so this is spelled out.
    prove was.side(was.after(edge))
      .is_between(was.side(stretch[0]).right, was.side(stretch[0]).left)
  }

  // No side of the stretch leads to its first.
  prove stretch.has(stretch[0]) and was.is_side(stretch[0])
  previous = was.before(stretch[0])
  prove was.is_side(previous)
    and was.after(previous) == stretch[0]
    and was.side(previous).left == was.side(stretch[0]).left
  prove not stretch.has(previous) by {
    if stretch.find(previous) is some(at) {
      // It isn't the last, which leads on to another neighbor.
      prove at + 1 < stretch.size
      prove was.leads_only_to(stretch[at], stretch[at + 1])
    }
  }
}

proof fn stretch_leads_on(mesh: Mesh, stretch: [Edge], edge: Edge) {
  require stretch.size > 0,
    every i in 1..stretch.size { mesh.leads_only_to(stretch[i - 1], stretch[i]) }
  require stretch.has(edge) or stretch.has(edge.reversed())
  require edge != stretch[stretch.size - 1], edge != stretch[0].reversed(), mesh.is_side(edge)
  claim stretch.has(mesh.after(edge)) or stretch.has(mesh.after(edge).reversed())

  // It's followed by the next of the stretch, or by the previous one turned around.
  if stretch.find(edge) is some(at) { prove mesh.after(edge) == stretch[at + 1] }
  if stretch.find(edge.reversed()) is some(at) {
    prove at > 0 and edge == stretch[at].reversed()

    // No third boundary comes between the two.
    prove mesh.after(edge).reversed() == stretch[at - 1]
  }
}

proof fn stretch_ends_stay(was: Mesh, now: Mesh, first: Edge, last: Edge) {
  spec from_start = was.after(first.reversed())
  spec from_end = was.after(last)

  require was.is_wired(), was.is_labeled(), now.is_closed_up(was, first, last)

  claim from_start != from_end
  claim now.side(from_start).left == was.side(first).right
    and now.side(from_start).from == was.side(first).from
  claim now.side(from_end).left == was.side(first).right
    and now.side(from_end).from == was.side(last).to
}
