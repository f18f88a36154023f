// Guibas and Stolfi's quad-edge structure, in one array whose slots are reused.
//
// Only `has` looks at a handle's generation. Every other method needs a handle that passes it, as
// all those that a walk leads to do.

part assembling, land, reshaping, soundness, water
part proofs/assembling, proofs/cutting, proofs/edits, proofs/erasing, proofs/redrawing
part proofs/rings, proofs/sums

import ./edge { Edge, max_edges, pack }
import ./geometry { Point, Segment, Spot, halves_make_whole, passes, shoelace }

pub type EdgeLimit = Int where 0 <= it <= max_edges

// A ditch's number, which the caller chooses.
pub type Ditch = distinct u32

// What one direction of a boundary holds, apart from its wiring.
pub data Side { from: Point, to: Point, left: u32, right: u32, ditch: Ditch? }

// One boundary. A handle's two rotation bits index `next`, and the higher of them picks where it
// starts: one of `junctions` for a boundary, or one of `fields` for a link.
type Quad {
  next: [Edge; 4],
  junctions: [Point; 2],
  fields: [u32; 2],
  ditch: Ditch? = none,
  generation: u8,
  is_live: Bool,
}

pub type Mesh { quads: List<Quad> = [], vacant: List<u32> = [], limit: EdgeLimit }
  // No slot is handed out while it's in use.
  claim every number in @vacant { number < @quads.size and not @quads[number].is_live }
  claim @vacant.all_distinct(number => number)
  claim every method { @honors_handles_of(old self) }

pub fn Mesh.new(limit: EdgeLimit) -> Mesh {
  claim result.is_empty()

  Mesh { limit }
}

pub fn Mesh.has(self, edge: Edge) -> Bool {
  claim if @has_expired(edge) { not result }

  @quads.get(edge.number()) is some(quad) and quad.is_live and quad.generation == edge.generation()
}

pub spec fn Mesh.has_expired(self, edge: Edge) -> Bool {
  quad = @quads.get(edge.number()) else return false
  edge.generation() < quad.generation or (edge.generation() == quad.generation and not quad.is_live)
}

// A handle that had expired still has, and one that worked has either expired or kept its two ends.
pub spec fn Mesh.honors_handles_of(self, earlier: Mesh) -> Bool {
  (every edge: Edge {
    if earlier.has_expired(edge) { @has_expired(edge) }
  })
    and every edge: Edge {
      if earlier.has(edge) {
        @has_expired(edge) or (@has(edge) and @segment(edge) == earlier.segment(edge))
      }
    }
}

// How many more boundaries can be added.
pub fn Mesh.room(self) -> Int { @limit - @quads.size + @vacant.size }

// Every boundary, in one of its directions.
pub fn Mesh.edges(self) -> List<Edge> {
  claim result.all_distinct(edge => edge)
  claim every edge: Edge { result.has(edge) == (@has(edge) and edge.rotation() == 0) }

  var edges = List<Edge>()
  for number, quad in @quads {
    invariant every edge: Edge {
      edges.has(edge) == (@has(edge) and edge.rotation() == 0 and edge.number() < number)
    }

    if quad.is_live { edges.push(pack(number, quad.generation)) }
  }

  edges
}

// The next edge counterclockwise around the junction or the field that this one leaves (Onext).
pub inline fn Mesh.next(self, edge: Edge) -> Edge {
  claim result == @before(edge).reversed()

  @quads[edge.number()].next[edge.rotation()]
}

// The next one clockwise (Oprev).
pub inline fn Mesh.previous(self, edge: Edge) -> Edge {
  claim result == @after(edge.reversed())

  @next(edge.turned_left()).turned_left()
}

// The next edge counterclockwise around what's on this one's left (Lnext).
pub inline fn Mesh.next_side(self, edge: Edge) -> Edge {
  claim result == @after(edge)

  @next(edge.turned_right()).turned_left()
}

// The next one clockwise (Lprev).
pub inline fn Mesh.previous_side(self, edge: Edge) -> Edge {
  claim result == @before(edge)

  @next(edge).reversed()
}

// The junction that a boundary leaves.
pub inline fn Mesh.origin(self, edge: Edge) -> Point {
  claim result == @side(edge).from

  @quads[edge.number()].junctions[edge.rotation() >> 1]
}

pub inline fn Mesh.segment(self, edge: Edge) -> Segment {
  claim result == @side(edge).segment()

  Segment { from: @origin(edge), to: @origin(edge.reversed()) }
}

// The number of the field on a boundary's right.
pub inline fn Mesh.right(self, edge: Edge) -> u32 {
  claim result == @side(edge).right

  @quads[edge.number()].fields[edge.rotation() >> 1]
}

pub inline fn Mesh.left(self, edge: Edge) -> u32 {
  claim result == @side(edge).left

  @right(edge.reversed())
}

// Gives a field the left of each side from `first` up to `stop`, which isn't included.
fn Mesh.set_left_until(edit self, first: Edge, stop: Edge, field: u32) {
  proved require @is_wired() and @is_side(first) and @ring(first).has(stop)
  claim terminates
  claim @is_wired() and @is_relabeled(old self, (old self).arc(first, stop), field)

  spec ring = @ring(first)
  spec end = ring.find(stop) else 0
  spec var at = 0
  var side = first
  while side != stop {
    invariant 0 <= at <= end and side == ring[at]
    invariant @is_relabeled(old self, ring[..at], field)
    decreases end - at

    spec was = self
    @set_left(side, field)
    proof relabeling_grows(old self, was, self, ring[..at], side, field)
    side = @next_side(side)
    spec at += 1
  }

  proof relabeling_keeps_wiring(old self, self, ring[..at], field)
}

inline fn Mesh.set_left(edit self, side: Edge, field: u32) {
  proved require @is_side(side)
  claim @is_relabeled(old self, [side], field)

  @quads[side.number()].fields[side.reversed().rotation() >> 1] = field
}

pub fn Mesh.ditch(self, edge: Edge) -> Ditch? {
  claim result == @side(edge).ditch

  @quads[edge.number()].ditch
}

fn Mesh.set_ditch(edit self, edge: Edge, ditch: Ditch?) {
  proved require @is_side(edge)
  claim @has_wiring_of(old self) and @side(edge) == Side { ..(old self).side(edge), ditch }
  claim every other: Edge { is_either_way(other, edge) or @agrees_with(old self, other) }
  claim if (old self).is_wired() { @is_wired() }

  @quads[edge.number()].ditch = ditch
}

// Adds a boundary that isn't joined to any other. There has to be room.
fn Mesh.add(edit self, segment: Segment, left: u32, right: u32) -> Edge {
  claim not (old self).has(result) and not (old self).has_expired(result)
  claim @has_added(old self, result)
  claim @side(result) == Side { from: segment.from, to: segment.to, left, right, ditch: none }
  claim if (old self).is_wired() and segment.from != segment.to { @is_wired() }

  edge = if @vacant.pop() is some(number) {
    pack(number, @quads[number].generation + 1)
  } else {
    pack(@quads.size, 0)
  }

  quad = Quad {
    next: [edge, edge.turned_right(), edge.reversed(), edge.turned_left()],
    junctions: [segment.from, segment.to],
    fields: [right, left],
    generation: edge.generation(),
    is_live: true,
  }

  if edge.number() == @quads.size { @quads.push(quad) } else { @quads[edge.number()] = quad }
  edge
}

// A chain of boundaries that isn't joined to any other yet.
data Chain { first: Edge, last: Edge, legs: ProofOnly<List<Edge>> }

// Adds a chain of boundaries through the points.
fn Mesh.add_path(edit self, path: [Point], left: u32, right: u32) -> Chain {
  require path.size >= 2
  proved require @is_wired() and left != right
  proved require every i in 1..path.size { path[i - 1] != path[i] }
  claim @is_wired() and @has_chain(old self, result.legs, path, left, right)
  claim result.first == result.legs[0] and result.last == result.legs[path.size - 2]

  first = @add(Segment { from: path[0], to: path[1] }, left, right)
  var last = first
  spec var legs: List<Edge> = [first]
  for i in 2..path.size {
    invariant @is_wired() and @has_chain(old self, legs, path[..i], left, right)
    invariant first == legs[0] and last == legs[i - 2]

    spec shorter = self
    leg = @add(Segment { from: path[i - 1], to: path[i] }, left, right)
    spec apart = self
    @splice(last.reversed(), leg)
    proof chain_grows(old self, shorter, apart, self, legs, leg, path[..i], path[i], left, right)
    spec legs = legs + [leg]
    last = leg
  }

  Chain { first, last, legs: proof_only(legs) }
}

// Joins the rings of edges around two origins, or parts them if they're one ring. If b was alone,
// it comes next after a, in the field on a's left.
fn Mesh.splice(edit self, a: Edge, b: Edge) {
  proved require @is_wired() and @is_side(a) and @is_side(b) and @side(a).from == @side(b).from
  claim @is_wired() and @has_boundaries_of(old self) and @is_spliced(old self, a, b)

  spec was = self
  prove @is_side(@before(a)) and @is_side(@before(b))
  @swap_next(@previous_side(a).turned_right(), @previous_side(b).turned_right())
  spec halfway = self
  @swap_next(a, b)
  proof two_swaps_splice(was, halfway, self, a, b)
  proof splice_keeps_wiring(was, self, a, b)
}

inline fn Mesh.swap_next(edit self, a: Edge, b: Edge) {
  proved require @has(a) and @has(b)
  claim @has_boundaries_of(old self) and @has_wiring_swapped(old self, a, b)

  (after_a, after_b) = (@next(a), @next(b))
  @quads[a.number()].next[a.rotation()] = after_b
  @quads[b.number()].next[b.rotation()] = after_a
}

fn Mesh.remove(edit self, edge: Edge) {
  proved require @is_wired() and @is_side(edge)
  claim @has_expired(edge) and @is_wired() and @is_without(old self, edge)

  spec was = self
  @splice(edge, @previous(edge))
  spec halfway = self
  @splice(edge.reversed(), @previous(edge.reversed()))
  spec detached = self
  @release(edge)
  proof removal_keeps_wiring(was, halfway, detached, self, edge)
}

fn Mesh.release(edit self, edge: Edge) {
  proved require @is_side(edge)
  claim @has_expired(edge) and @only_lacks(old self, edge)

  @quads[edge.number()].is_live = false

  // A slot is retired after its last generation, since starting over would revive old handles.
  if edge.generation() < u8.max_value() { @vacant.push(u32(edge.number())) }
}

// Walks once around the field on a boundary's left, starting with that boundary.
pub fn Mesh.sides_from(self, first: Edge) -> Sides {
  proved require @is_wired() and @is_side(first)
  claim result.remaining() == @ring(first)

  Sides { mesh: self, first, upcoming: first }
}

pub type Sides { mesh: read Mesh, first: Edge, upcoming: Edge? }
  claim @mesh.is_wired() and @mesh.is_side(@first)
  claim if @upcoming is some(side) { @mesh.ring(@first).has(side) }

pub spec fn Sides.remaining(self) -> [Edge] {
  ring = @mesh.ring(@first)
  side = @upcoming else return []
  ring[(ring.find(side) else 0)..]
}

pub Sides is Iterator {
  inline fn next(edit self) -> Edge? {
    claim if result is some(side) {
      (old self).remaining() == [side] + @remaining()
    } else {
      (old self).remaining() == [] and @remaining() == []
    }

    side = try @upcoming
    following = @mesh.next_side(side)

    @upcoming = if following == @first { none } else { following }
    side
  }
}
