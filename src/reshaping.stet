// The changes that a map makes to its mesh. Each leaves every field with one ring of sides.
part of mesh

// Draws the first field, through points that end where they start. Returns its first side.
pub fn Mesh.add_ring(edit self, path: [Point], inside: u32, outside: u32) -> Edge {
  require path.size >= 2
  proved require @is_empty() and inside != outside and path[0] == path[path.size - 1]
  proved require every i in 1..path.size { path[i - 1] != path[i] }
  claim @is_sound() and @only_separates(inside, outside) and @has_path(path, inside, outside)
  claim @is_side(result) and @side(result).left == inside

  chain = @add_path(path, inside, outside)
  spec drawn = self
  proof legs_lead_on(old self, self, chain.legs, inside, outside)
  @splice(chain.last.reversed(), chain.first)
  proof legs_follow_path(old self, drawn, self, chain.legs, path, inside, outside)
  proof first_ring_is_sound(old self, drawn, self, chain.legs, path, inside, outside)
  chain.first
}

pub fn Mesh.change_ditch(edit self, side: Edge, ditch: Ditch?) {
  proved require @is_sound() and @is_side(side)
  claim @is_sound() and @is_side(side) and @side(side) == Side { ..(old self).side(side), ditch }
  claim every edge: Edge { is_either_way(edge, side) or @agrees_with(old self, edge) }
  claim @has_land_of(old self)

  @set_ditch(side, ditch)

  proof same_wiring_is_sound(old self, self)
  proof digging_keeps_land(old self, self, side)
}

// Replaces a boundary with the two that meet at a point, which needn't be on it.
pub fn Mesh.lead_through(edit self, side: Edge, point: Point) -> (Edge, Edge) {
  spec whole = (old self).side(side)
  proved require @is_sound() and @is_side(side) and point != whole.from and point != whole.to
  claim @is_sound() and @has_replaced(old self, side, side, result.0, result.1)
  claim @side(result.0) == Side { ..whole, to: point }
    and @side(result.1) == Side { ..whole, from: point }

  segment = @segment(side)
  Chain { first, last, legs: _legs } =
    @add_path([segment.from, point, segment.to], @left(side), @right(side))
  proof unfold @has_legs(old self, _legs, whole.left, whole.right)
  prove _legs == [first, last] and not is_either_way(first, last)
  prove @has_loose_chain(old self, first, last)
  prove @side(first) == Side { ..whole, to: point, ditch: none }
  prove @side(last) == Side { ..whole, from: point, ditch: none }
  @set_ditch(first, @ditch(side))
  @set_ditch(last, @ditch(side))
  spec drawn = self
  prove @has_loose_chain(old self, first, last)
  prove @side(first) == Side { ..whole, to: point } and @side(last) == Side { ..whole, from: point }
  @splice(side, first)
  spec halfway = self
  @splice(side.reversed(), last.reversed())
  spec attached = self
  @remove(side)
  proof attaching_wires(old self, drawn, halfway, attached, side, side, first, last)
  proof leading_redraws(old self, attached, self, side, first, last)
  proof redrawing_is_sound(old self, self, side, side, first, last)
  (first, last)
}

// Replaces two boundaries that make one straight line with a single one.
pub fn Mesh.join(edit self, first: Edge, last: Edge) -> Edge {
  proved require @is_sound() and @is_side(first) and @leads_only_to(first, last)
  proved require @side(first).from != @side(last).to
  claim @is_sound() and @has_replaced(old self, first, last, result, result)
  claim @side(result) == Side { ..(old self).side(first), to: (old self).side(last).to }

  segment = Segment { from: @origin(first), to: @segment(last).to }
  whole = @add(segment, @left(first), @right(first))
  @set_ditch(whole, @ditch(first))
  spec drawn = self
  prove @has_loose_chain(old self, whole, whole)
  @splice(first, whole)
  spec halfway = self
  @splice(last.reversed(), whole.reversed())
  spec attached = self
  proof attaching_wires(old self, drawn, halfway, attached, first, last, whole, whole)
  @remove(first)
  spec shorter = self
  @remove(last)
  proof joining_redraws(old self, attached, shorter, self, first, last, whole)
  proof redrawing_is_sound(old self, self, first, last, whole, whole)
  whole
}

// Draws a path between the junctions that two sides of a field leave, and gives the sides on its
// right to a new field. Returns the path's first leg.
pub fn Mesh.cut(edit self, start: Edge, end: Edge, path: [Point], new_field: u32) -> Edge {
  require path.size >= 2
  proved require @is_sound() and not @has_field(new_field)
  proved require @is_side(start)
    and @is_side(end)
    and start != end
    and @side(start).left == @side(end).left
  proved require @side(start).from == path[0] and @side(end).from == path[path.size - 1]
  proved require every i in 1..path.size { path[i - 1] != path[i] }
  claim @is_sound() and @is_split(old self, (old self).side(start).left, new_field)
  claim @has_path(path, (old self).side(start).left, new_field)
  claim @is_side(result)
    and @side(result).left == (old self).side(start).left
    and @side(result).right == new_field

  field = @left(start)
  spec arc = @arc(start, end)
  proof arc_has_two_ends(self, start, end)
  @set_left_until(start, end, new_field)
  spec parted = self
  chain = @add_path(path, field, new_field)
  spec drawn = self
  proof legs_lead_on(parted, drawn, chain.legs, field, new_field)
  prove @is_side(start) and @side(start).from == @side(chain.first).from
  prove @is_side(end) and @side(end).from == @side(chain.last.reversed()).from
  @splice(start, chain.first)
  spec halfway = self
  @splice(end, chain.last.reversed())
  proof {
    bridging_wires(parted, drawn, halfway, self, chain.legs, path, field, new_field, start, end)
    legs_follow_path(parted, drawn, self, chain.legs, path, field, new_field)
    legs_are_new(old self, parted, self, chain.legs, field, new_field)
    cutting_is_sound(old self, self, chain.legs, arc, start, end, new_field)
  }

  chain.first
}

// Removes the stretch of sides between two fields, and gives the field on its left to the other.
// Returns the sides of the merged field that leave the stretch's start and its end.
pub fn Mesh.erase(edit self, stretch: [Edge]) -> (Edge, Edge) {
  spec first = (old self).side(stretch[0])
  spec last = (old self).side(stretch[stretch.size - 1])
  proved require @is_sound() and @is_whole_stretch(stretch)
  claim @is_sound() and @is_merged(old self, first.right, first.left)
  claim @is_side(result.0)
    and @side(result.0).left == first.right
    and @side(result.0).from == first.from
  claim result.1 != result.0 and @side(result.1).left == first.right
  claim @is_side(result.1) and @side(result.1).from == last.to

  from_start = @next_side(stretch[0].reversed())
  from_end = @next_side(stretch[stretch.size - 1])
  spec rest = @arc(from_end, stretch[0])
  proof rest_of_field(self, stretch)
  proof stretch_is_strand(self, stretch)
  @set_left_until(from_end, stretch[0], @right(stretch[0]))
  spec given = self
  proof strand_stays(old self, given, stretch)
  @remove_strand(stretch)
  proof erasing_closes_up(old self, given, self, stretch, rest)
  proof stretch_has_two_exits(old self, self, stretch)
  proof erasing_is_sound(old self, self, stretch[0], stretch[stretch.size - 1])
  proof stretch_ends_stay(old self, self, stretch[0], stretch[stretch.size - 1])
  (from_start, from_end)
}

fn Mesh.remove_strand(edit self, sides: [Edge]) {
  proved require @is_wired() and @is_strand(sides)
  claim @is_wired() and @is_without_all(old self, sides)

  for i, side in sides {
    // The rest of the strand hangs loose from its far end.
    invariant @is_without_all(old self, sides[..i])

    spec longer = self
    proof next_of_strand_is_there(old self, self, sides, i)
    @remove(side)
    proof strand_shrinks(old self, longer, self, sides, i)
  }
}

// Whether these sides follow one another, with no other boundary at the junctions between them,
// and both of their fields go on to some other neighbor.
pub fn Mesh.is_stretch(self, sides: [Edge]) -> Bool {
  require sides.size > 0
  claim if @lists_facing(sides, @side(sides[0]).left, @side(sides[0]).right) {
    result == @is_whole_stretch(sides)
  }

  for i in 1..sides.size {
    if not @is_only_way_on(sides[i - 1], sides[i]) { return false }
  }

  (first, last) = (sides[0], sides[sides.size - 1])
  @right(@next_side(last)) != @right(first) and @right(@next_side(first.reversed())) != @left(first)
}

// Whether `next` comes after `side`, at a junction that has no other boundary.
pub fn Mesh.is_only_way_on(self, side: Edge, next: Edge) -> Bool {
  claim result == @leads_only_to(side, next)

  @next_side(side) == next and @next_side(next.reversed()) == side.reversed()
}

// Whether the neighbor across the stretch from first to last comes to any other junction of the
// field. The two would then close a ring around the land between that junction and the stretch.
pub fn Mesh.touches_elsewhere(self, first: Edge, last: Edge) -> Bool {
  proved require @is_sound()
    and @is_side(first)
    and @is_side(last)
    and @side(first).left == @side(last).left
  claim terminates

  var side = @next_side(@next_side(last))
  spec ring = @ring(side)
  proof ring_is_field(self, side)
  spec end = ring.find(first) else 0
  spec var at = 0
  while side != first {
    invariant 0 <= at <= end and side == ring[at]
    decreases end - at

    if @junction_has(side, first.reversed()) { return true }
    side = @next_side(side)
    spec at += 1
  }

  false
}

// Whether the field on the left of `border` is among the others around the junction that a side
// leaves. A walk around the junction would tell, and so would one around that field. Either may be
// very long, so this takes both in step, and stops with the shorter.
fn Mesh.junction_has(self, side: Edge, border: Edge) -> Bool {
  proved require @is_wired() and @is_side(side)
  claim terminates

  var spoke = @next(side), along = border
  spec var passed: List<Edge> = [side]
  while spoke != side {
    invariant @is_fan(passed)
      and passed[0] == side
      and spoke == @before(passed[passed.size - 1]).reversed()
    decreases max(handle_count - passed.size, 0)

    proof fan_goes_on(self, passed)
    if @left(spoke) == @left(border) or @origin(along) == @origin(side) { return true }
    along = @next_side(along)
    if along == border { return false }
    spec passed = passed + [spoke]
    spoke = @next(spoke)
  }

  false
}
