// Guibas and Stolfi's quad-edge structure, in one array whose slots are reused.
//
// Only `has` looks at a handle's generation. Every other method needs a handle that passes it, as
// all those that a walk leads to do.

part reshaping

import ./edge { Edge, max_edges, pack }
import ./geometry { Point, Segment }

pub type EdgeLimit = Int where 0 <= it <= max_edges

// A ditch's number, which the caller chooses.
pub type Ditch = distinct u32

// One boundary. A handle's two rotation bits index `next`, and the higher of them picks where it
// starts: one of `junctions` for a boundary, or one of `fields` for a link.
type Quad {
  next: [Edge; 4],
  junctions: [Point; 2],
  fields: [u32; 2],
  ditch: Ditch? = none,
  generation: u8,
  is_live: Bool,
}

pub type Mesh { quads: List<Quad> = [], vacant: List<u32> = [], limit: EdgeLimit }
  claim every method { @honors_handles_of(old self) }

pub fn Mesh.new(limit: EdgeLimit) -> Mesh { Mesh { limit } }

pub fn Mesh.has(self, edge: Edge) -> Bool {
  claim if @has_expired(edge) { not result }

  @quads.get(edge.number()) is some(quad) and quad.is_live and quad.generation == edge.generation()
}

pub spec fn Mesh.has_expired(self, edge: Edge) -> Bool {
  quad = @quads.get(edge.number()) else return false
  edge.generation() < quad.generation or (edge.generation() == quad.generation and not quad.is_live)
}

// A handle that had expired still has, and one that worked has either expired or kept its two ends.
pub spec fn Mesh.honors_handles_of(self, earlier: Mesh) -> Bool {
  (every edge: Edge {
    if earlier.has_expired(edge) { @has_expired(edge) }
  })
    and every edge: Edge {
      if earlier.has(edge) {
        @has_expired(edge) or (@has(edge) and @segment(edge) == earlier.segment(edge))
      }
    }
}

// How many more boundaries can be added.
pub fn Mesh.room(self) -> Int { @limit - @quads.size + @vacant.size }

// Every boundary, in one of its directions.
pub fn Mesh.edges(self) -> List<Edge> {
  var edges = List<Edge>()
  for number, quad in @quads {
    if quad.is_live { edges.push(pack(number, quad.generation)) }
  }

  edges
}

// The next edge counterclockwise around the junction or the field that this one leaves (Onext).
pub inline fn Mesh.next(self, edge: Edge) -> Edge { @quads[edge.number()].next[edge.rotation()] }

// The next one clockwise (Oprev).
pub inline fn Mesh.previous(self, edge: Edge) -> Edge { @next(edge.turned_left()).turned_left() }

// The next edge counterclockwise around what's on this one's left (Lnext).
pub inline fn Mesh.next_side(self, edge: Edge) -> Edge { @next(edge.turned_right()).turned_left() }

// The next one clockwise (Lprev).
pub inline fn Mesh.previous_side(self, edge: Edge) -> Edge { @next(edge).reversed() }

// The junction that a boundary leaves.
pub inline fn Mesh.origin(self, edge: Edge) -> Point {
  @quads[edge.number()].junctions[edge.rotation() >> 1]
}

pub inline fn Mesh.segment(self, edge: Edge) -> Segment {
  Segment { from: @origin(edge), to: @origin(edge.reversed()) }
}

// The number of the field on a boundary's right.
pub inline fn Mesh.right(self, edge: Edge) -> u32 {
  @quads[edge.number()].fields[edge.rotation() >> 1]
}

pub inline fn Mesh.left(self, edge: Edge) -> u32 { @right(edge.reversed()) }

// Gives a field the left of each side from `first` up to `stop`, which isn't included.
fn Mesh.set_left_until(edit self, first: Edge, stop: Edge, field: u32) {
  var side = first
  while side != stop {
    @quads[side.number()].fields[side.reversed().rotation() >> 1] = field
    side = @next_side(side)
  }
}

pub fn Mesh.ditch(self, edge: Edge) -> Ditch? { @quads[edge.number()].ditch }

pub fn Mesh.set_ditch(edit self, edge: Edge, ditch: Ditch?) { @quads[edge.number()].ditch = ditch }

// Adds a boundary that isn't joined to any other. There has to be room.
fn Mesh.add(edit self, segment: Segment, left: u32, right: u32) -> Edge {
  claim not (old self).has(result) and not (old self).has_expired(result)
  claim @has(result) and @segment(result) == segment
  claim @left(result) == left and @right(result) == right

  edge = if @vacant.pop() is some(number) {
    pack(number, @quads[number].generation + 1)
  } else {
    pack(@quads.size, 0)
  }

  quad = Quad {
    next: [edge, edge.turned_right(), edge.reversed(), edge.turned_left()],
    junctions: [segment.from, segment.to],
    fields: [right, left],
    generation: edge.generation(),
    is_live: true,
  }

  if edge.number() == @quads.size { @quads.push(quad) } else { @quads[edge.number()] = quad }
  edge
}

// Adds a chain of boundaries through the points, and returns the first and the last of them.
fn Mesh.add_path(edit self, path: [Point], left: u32, right: u32) -> (Edge, Edge) {
  require path.size >= 2

  first = @add(Segment { from: path[0], to: path[1] }, left, right)
  var last = first
  for i in 2..path.size {
    leg = @add(Segment { from: path[i - 1], to: path[i] }, left, right)
    @splice(last.reversed(), leg)
    last = leg
  }

  (first, last)
}

// Joins the rings of edges around two origins, or parts them if they're one ring. If b was alone,
// it comes next after a, in the field on a's left.
fn Mesh.splice(edit self, a: Edge, b: Edge) {
  @swap_next(@next(a).turned_left(), @next(b).turned_left())
  @swap_next(a, b)
}

inline fn Mesh.swap_next(edit self, a: Edge, b: Edge) {
  (after_a, after_b) = (@next(a), @next(b))
  @quads[a.number()].next[a.rotation()] = after_b
  @quads[b.number()].next[b.rotation()] = after_a
}

fn Mesh.remove(edit self, edge: Edge) {
  claim if (old self).has(edge) { @has_expired(edge) }

  @splice(edge, @previous(edge))
  @splice(edge.reversed(), @previous(edge.reversed()))
  @quads[edge.number()].is_live = false

  // A slot is retired after its last generation, since starting over would revive old handles.
  if edge.generation() < u8.max_value() { @vacant.push(u32(edge.number())) }
}

// Walks once around the field on a boundary's left, starting with that boundary.
pub fn Mesh.sides_from(self, first: Edge) -> Sides { Sides { mesh: self, first, upcoming: first } }

pub type Sides { mesh: read Mesh, first: Edge, upcoming: Edge? }

pub Sides is Iterator {
  inline fn next(edit self) -> Edge? {
    side = try @upcoming
    following = @mesh.next_side(side)
    @upcoming = if following == @first { none } else { following }
    side
  }
}
