// What makes a mesh sound, in words that only claims use.
part of mesh

pub spec fn Side.reversed(self) -> Side {
  Side { from: @to, to: @from, left: @right, right: @left, ditch: @ditch }
}

pub spec fn Side.segment(self) -> Segment { Segment { from: @from, to: @to } }

pub spec fn Side.ends_at(self, point: Point) -> Bool { @from == point or @to == point }

// Whether a handle is current, and is for a boundary.
pub spec fn Mesh.is_side(self, edge: Edge) -> Bool {
  opaque
  @has(edge) and not edge.is_link()
}

pub spec fn Mesh.side(self, edge: Edge) -> Side {
  opaque
  quad = @quads.get(edge.number())
    else return Side { from: Point(0, 0), to: Point(0, 0), left: 0, right: 0, ditch: none }
  forward = Side {
    from: quad.junctions[0],
    to: quad.junctions[1],
    left: quad.fields[1],
    right: quad.fields[0],
    ditch: quad.ditch,
  }

  if edge.rotation() < 2 { forward } else { forward.reversed() }
}

// The mesh's wiring, which says what edge comes after each. These are `next`, `next_side` and
// `previous_side`, with a value for any handle.
spec fn Mesh.around(self, edge: Edge) -> Edge {
  opaque
  quad = @quads.get(edge.number()) else return edge
  quad.next[edge.rotation()]
}

pub spec fn Mesh.after(self, edge: Edge) -> Edge {
  opaque
  @around(edge.turned_right()).turned_left()
}

pub spec fn Mesh.before(self, edge: Edge) -> Edge {
  opaque
  @around(edge).reversed()
}

// Each side has a length, and is wired both ways to one that starts where it ends.
pub spec fn Mesh.is_wired(self) -> Bool {
  every edge: Edge {
    if @is_side(edge) {
      @is_side(@after(edge))
        and @is_side(@before(edge))
        and @before(@after(edge)) == edge
        and @after(@before(edge)) == edge
        and @side(@after(edge)).from == @side(edge).to
        and @side(edge).from != @side(edge).to
    }
  }
}

// These are different sides, and each leads to the next.
pub spec fn Mesh.is_walk(self, sides: [Edge]) -> Bool {
  sides.size > 0
    and (every edge in sides { @is_side(edge) })
    and (every i in 1..sides.size { @after(sides[i - 1]) == sides[i] })
    and sides.all_distinct(edge => edge)
}

pub spec fn Mesh.is_ring(self, sides: [Edge]) -> Bool {
  @is_walk(sides) and @after(sides[sides.size - 1]) == sides[0]
}

// The sides that a walk from this one visits.
pub spec fn Mesh.ring(self, first: Edge) -> [Edge] {
  opaque

  claim if @is_wired() and @is_side(first) { @is_ring(result) and result[0] == first }

  @finish_walk([first])
}

// A side lies between two different fields, and leads to another side of the one on its left.
pub spec fn Mesh.is_labeled(self) -> Bool {
  every edge: Edge {
    if @is_side(edge) {
      @side(edge).left != @side(edge).right and @side(@after(edge)).left == @side(edge).left
    }
  }
}

pub spec fn Mesh.has_one_ring_each(self) -> Bool {
  opaque
  every a: Edge {
    every b: Edge {
      if @is_side(a) and @is_side(b) and @side(a).left == @side(b).left { @ring(a).has(b) }
    }
  }
}

pub spec fn Mesh.is_sound(self) -> Bool { @is_wired() and @is_labeled() and @has_one_ring_each() }

// The two meshes have the same boundary under this handle, or neither has one.
pub spec fn Mesh.agrees_with(self, other: Mesh, edge: Edge) -> Bool {
  @is_side(edge) == other.is_side(edge) and (not @is_side(edge) or @side(edge) == other.side(edge))
}

// Whether two handles are for the same boundary, in either direction.
pub spec fn is_either_way(edge: Edge, other: Edge) -> Bool {
  edge == other or edge == other.reversed()
}

pub proof fn is_no_link(mesh: Mesh, edge: Edge) {
  require mesh.is_side(edge)
  claim not edge.is_link()
}

pub proof fn both_directions(mesh: Mesh, edge: Edge) {
  about mesh.is_side(edge)
  claim mesh.is_side(edge.reversed()) == mesh.is_side(edge)
  claim if mesh.is_side(edge) { mesh.side(edge.reversed()) == mesh.side(edge).reversed() }
  claim edge.reversed() != edge and edge.reversed().reversed() == edge
}

// One side leads to the other, at a junction that has no third boundary.
pub spec fn Mesh.leads_only_to(self, side: Edge, next: Edge) -> Bool {
  @after(side) == next and @after(next.reversed()) == side.reversed()
}

// The boundaries `first` and `last` have given way to two new ones, between the same two fields,
// and all others are as they were. Either pair may be one boundary, given twice.
pub spec fn Mesh.has_replaced(
  self,
  was: Mesh,
  first: Edge,
  last: Edge,
  new_first: Edge,
  new_last: Edge,
) -> Bool {
  (left, right) = (was.side(first).left, was.side(first).right)
  was.is_side(first)
    and was.is_side(last)
    and not was.is_side(new_first)
    and not was.is_side(new_last)
    and was.side(last).left == left
    and was.side(last).right == right
    and @side(new_first).left == left
    and @side(new_first).right == right
    and @side(new_last).left == left
    and @side(new_last).right == right
    and every edge: Edge {
      if is_either_way(edge, first) or is_either_way(edge, last) {
        not @is_side(edge)
      } else if is_either_way(edge, new_first) or is_either_way(edge, new_last) {
        @is_side(edge)
      } else {
        @agrees_with(was, edge)
      }
    }
}

// A boundary has given way to the two that meet at a point, and nothing else has changed.
pub spec fn Mesh.is_led_through(
  self,
  was: Mesh,
  whole: Edge,
  point: Point,
  first: Edge,
  last: Edge,
) -> Bool {
  @has_replaced(was, whole, whole, first, last)
    and @side(first) == Side { ..was.side(whole), to: point }
    and @side(last) == Side { ..was.side(whole), from: point }
}

pub spec fn Mesh.is_empty(self) -> Bool {
  every edge: Edge { not @is_side(edge) }
}

pub spec fn Mesh.has_field(self, field: u32) -> Bool {
  any edge: Edge { @is_side(edge) and @side(edge).left == field }
}

// Whether this has one of two fields on its left, and the other on its right.
pub spec fn Side.is_between(self, a: u32, b: u32) -> Bool {
  (@left == a and @right == b) or (@left == b and @right == a)
}

// The same side, with one field's place taken by another.
pub spec fn Side.given(self, giver: u32, taker: u32) -> Side {
  Side {
    ..self,
    left: if @left == giver { taker } else { @left },
    right: if @right == giver { taker } else { @right },
  }
}

pub spec fn Mesh.only_separates(self, a: u32, b: u32) -> Bool {
  every edge: Edge {
    if @is_side(edge) { @side(edge).is_between(a, b) and @side(edge).ditch is none }
  }
}

// Some of a field's sides have gone to a new field, and the only new boundaries are between those
// two.
pub spec fn Mesh.is_split(self, was: Mesh, field: u32, new_field: u32) -> Bool {
  every edge: Edge {
    if was.is_side(edge) {
      @is_side(edge) and @side(edge).given(new_field, field) == was.side(edge)
    } else {
      not @is_side(edge) or (@side(edge).is_between(field, new_field) and @side(edge).ditch is none)
    }
  }
}

pub spec fn Mesh.has_side(self, side: Side) -> Bool {
  opaque
  any edge: Edge { @is_side(edge) and @side(edge) == side }
}

// Each leg of this path is a boundary, between these two fields.
pub spec fn Mesh.has_path(self, path: [Point], left: u32, right: u32) -> Bool {
  every i in 1..path.size {
    @has_side(Side { from: path[i - 1], to: path[i], left, right, ditch: none })
  }
}

// The boundaries between two fields are gone, and one of them has the other's sides.
pub spec fn Mesh.is_merged(self, was: Mesh, kept: u32, absorbed: u32) -> Bool {
  every edge: Edge {
    if was.is_side(edge) and not was.side(edge).is_between(kept, absorbed) {
      @is_side(edge) and @side(edge) == was.side(edge).given(absorbed, kept)
    } else {
      not @is_side(edge)
    }
  }
}

// These are all of the sides that one field shares with another, each once.
pub spec fn Mesh.lists_facing(self, sides: [Edge], left: u32, right: u32) -> Bool {
  sides.all_distinct(edge => edge) and every edge: Edge {
    sides.has(edge) == (@is_side(edge) and @side(edge).left == left and @side(edge).right == right)
  }
}

// They're also in order along one stretch, after which both fields go on to other neighbors.
pub spec fn Mesh.is_whole_stretch(self, sides: [Edge]) -> Bool {
  last = sides.last() else return false
  (left, right) = (@side(sides[0]).left, @side(sides[0]).right)
  @lists_facing(sides, left, right)
    and (every i in 1..sides.size { @leads_only_to(sides[i - 1], sides[i]) })
    and @side(@after(last)).right != right
    and @side(@after(sides[0].reversed())).right != left
}
