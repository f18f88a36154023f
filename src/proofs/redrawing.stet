// Why leading a boundary through a point, or joining two, leaves a sound mesh. To show that a field
// still has one ring, this takes a ring of the new mesh, and shows that it has all of the field's
// sides or none.
part of mesh

// A chain from `first` to `last` has been replaced by one from `new_first` to `new_last`.
// Each has one boundary or two.
spec fn Mesh.is_redrawn(
  self,
  was: Mesh,
  first: Edge,
  last: Edge,
  new_first: Edge,
  new_last: Edge,
) -> Bool {
  @has_replaced(was, first, last, new_first, new_last)
    and (first == last or was.leads_only_to(first, last))
    and (new_first == new_last or @leads_only_to(new_first, new_last))
    and @after(new_last) == was.after(last)
    and @after(new_first.reversed()) == was.after(first.reversed())
    and every edge: Edge {
      next = was.after(edge)
      if was.is_side(edge) and @is_side(edge) {
        @after(edge)
          == if next == first {
            new_first
          } else if next == last.reversed() {
            new_last.reversed()
          } else {
            next
          }
      }
    }
}

// The mesh has gained a chain of one boundary or two, and the others are as they were.
spec fn Mesh.has_gained(self, was: Mesh, first: Edge, last: Edge) -> Bool {
  not was.is_side(first)
    and not was.is_side(last)
    and @is_side(first)
    and @is_side(last)
    and (first == last or @leads_only_to(first, last))
    and first != last.reversed()
    and every edge: Edge {
      is_either_way(edge, first) or is_either_way(edge, last) or @agrees_with(was, edge)
    }
}

// That chain isn't joined to anything yet.
spec fn Mesh.has_loose_chain(self, was: Mesh, first: Edge, last: Edge) -> Bool {
  @has_gained(was, first, last)
    and @after(last) == last.reversed()
    and @after(first.reversed()) == first
    and every edge: Edge {
      if was.is_side(edge) { @after(edge) == was.after(edge) }
    }
}

// It has been joined at both ends, beside the chain that it will replace.
spec fn Mesh.is_beside(
  self,
  was: Mesh,
  first: Edge,
  last: Edge,
  new_first: Edge,
  new_last: Edge,
) -> Bool {
  @has_gained(was, new_first, new_last)
    and @after(new_last) == last.reversed()
    and @after(new_first.reversed()) == first
    and every edge: Edge {
      next = was.after(edge)
      if was.is_side(edge) {
        @after(edge)
          == if next == first {
            new_first
          } else if next == last.reversed() {
            new_last.reversed()
          } else {
            next
          }
      }
    }
}

proof fn attaching_wires(
  was: Mesh,
  drawn: Mesh,
  halfway: Mesh,
  now: Mesh,
  first: Edge,
  last: Edge,
  new_first: Edge,
  new_last: Edge,
) {
  require was.is_wired(),
    was.is_side(first),
    was.is_side(last),
    first != last.reversed(),
    drawn.has_loose_chain(was, new_first, new_last)
  require halfway.has_boundaries_of(drawn), halfway.is_spliced(drawn, first, new_first)
  require now.has_boundaries_of(halfway),
    now.is_spliced(halfway, last.reversed(), new_last.reversed())
  claim now.is_beside(was, first, last, new_first, new_last)
}

proof fn leading_redraws(
  was: Mesh,
  attached: Mesh,
  now: Mesh,
  side: Edge,
  first: Edge,
  last: Edge,
) {
  require was.is_wired(),
    was.is_labeled(),
    was.is_side(side),
    attached.is_beside(was, side, side, first, last),
    now.is_without(attached, side)
  require attached.side(first).left == was.side(side).left,
    attached.side(first).right == was.side(side).right
  require attached.side(last).left == was.side(side).left,
    attached.side(last).right == was.side(side).right
  claim now.is_redrawn(was, side, side, first, last)

  prove not is_either_way(was.after(side), side)
    and not is_either_way(was.after(side.reversed()), side)
}

proof fn joining_redraws(
  was: Mesh,
  attached: Mesh,
  shorter: Mesh,
  now: Mesh,
  first: Edge,
  last: Edge,
  whole: Edge,
) {
  require was.is_wired(),
    was.is_labeled(),
    was.is_side(first),
    was.leads_only_to(first, last),
    was.side(first).from != was.side(last).to
  require attached.is_beside(was, first, last, whole, whole),
    shorter.is_without(attached, first),
    now.is_without(shorter, last)
  require attached.side(whole).left == was.side(first).left,
    attached.side(whole).right == was.side(first).right
  claim now.is_redrawn(was, first, last, whole, whole)

  prove was.is_side(last) and not is_either_way(first, last)
  prove was.side(last).left == was.side(first).left
    and was.side(last).right == was.side(first).right
  prove not is_either_way(was.after(last), first) and not is_either_way(was.after(last), last)
  prove not is_either_way(was.after(first.reversed()), first)
    and not is_either_way(was.after(first.reversed()), last)
  prove every edge: Edge {
    if was.is_side(edge) and not is_either_way(edge, first) and not is_either_way(edge, last) {
      was.after(edge) != last
        and was.after(edge) != first.reversed()
        and now.after(edge) == attached.after(edge)
    }
  }
}

proof fn redrawing_is_sound(
  was: Mesh,
  now: Mesh,
  first: Edge,
  last: Edge,
  new_first: Edge,
  new_last: Edge,
) {
  require was.is_sound(), now.is_wired(), now.is_redrawn(was, first, last, new_first, new_last)
  claim now.is_sound()

  prove was.side(was.after(last)).left == was.side(first).left and now.is_side(was.after(last))
  prove was.side(was.after(first.reversed())).left == was.side(first).right
    and now.is_side(was.after(first.reversed()))
  prove every edge: Edge {
    if now.is_side(edge) { now.side(now.after(edge)).left == now.side(edge).left }
  } by {
    cases was.is_side(edge), edge == new_first, edge == new_last, edge == new_first.reversed()
  }

  prove now.is_labeled()
  prove every a: Edge {
    every b: Edge {
      if now.is_side(a) and now.is_side(b) and now.side(a).left == now.side(b).left {
        now.ring(a).has(b)
      }
    }
  } by {
    ring_is_closed(now, a)
    redrawing_connects(was, now, first, last, new_first, new_last, now.ring(a), a, b)
  }
}

// The side of `other` that stands for one of `mesh`, where `mine` has the field that `theirs` has.
spec fn counterpart(mesh: Mesh, other: Mesh, mine: Edge, theirs: Edge, edge: Edge) -> Edge {
  if other.is_side(edge) {
    edge
  } else if mesh.side(edge).left == mesh.side(mine).left {
    theirs
  } else {
    theirs.reversed()
  }
}

proof fn redrawing_connects(
  was: Mesh,
  now: Mesh,
  first: Edge,
  last: Edge,
  new_first: Edge,
  new_last: Edge,
  group: [Edge],
  a: Edge,
  b: Edge,
) {
  require was.is_sound(),
    now.is_redrawn(was, first, last, new_first, new_last),
    now.is_closed(group)
  require now.is_side(a), now.is_side(b), now.side(a).left == now.side(b).left
  claim group.has(a) == group.has(b)

  prove group.has(new_first) == group.has(new_last)
    and group.has(new_first.reversed()) == group.has(new_last.reversed())
  prove every edge: Edge {
    if was.is_side(edge) {
      group.has(counterpart(was, now, first, new_first, edge))
        == group.has(counterpart(was, now, first, new_first, was.after(edge)))
    }
  }

  (old_a, old_b) =
    (counterpart(now, was, new_first, first, a), counterpart(now, was, new_first, first, b))
  prove group.has(counterpart(was, now, first, new_first, old_a)) == group.has(a)

  prove group.has(counterpart(was, now, first, new_first, old_b)) == group.has(b)

  prove was.is_side(old_a) and was.side(old_a).left == now.side(a).left
  prove was.is_side(old_b) and was.side(old_b).left == now.side(b).left
  holds_all_around(
    was,
    old_a,
    old_b,
    edge => group.has(counterpart(was, now, first, new_first, edge)) == group.has(a),
  )
}
