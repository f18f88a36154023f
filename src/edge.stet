// The 32-bit handle of a quad-edge, and the bit operations that turn it.
//
//     31            10 9          2 1        0
//     |  edge number  | generation | rotation |
//
// Rotations 0 and 2 are the two directions of a boundary. Rotations 1 and 3 are the two directions
// of the link that crosses it, between the fields on its sides.

must not panic

// How many edge numbers fit in a handle.
pub const max_edges = 1 << 22

pub type EdgeNumber = Int where 0 <= it < max_edges
pub type Rotation = Int where 0 <= it < 4

// One direction of a boundary, or of the link across it. Any 32 bits are safe to give to a map,
// which refuses those that aren't one of its current handles.
pub data Edge { bits: u32 }

// Returns the handle with rotation 0.
pub fn pack(number: EdgeNumber, generation: u8) -> Edge {
  claim result.number() == number and result.generation() == generation and result.rotation() == 0

  Edge { bits: (u32(number) << 10) | (u32(generation) << 2) }
}

// All four rotations have the same number, so it can index a caller's own table of boundaries. A
// number is used again, with a later generation, after its boundary is removed.
pub fn Edge.number(self) -> EdgeNumber { Int(@bits >> 10) }

pub fn Edge.generation(self) -> u8 { u8.wrap(@bits >> 2) }

pub fn Edge.rotation(self) -> Rotation { Int(@bits & 3) }

// Whether this leads from a field to a field, and not from a junction to a junction.
pub fn Edge.is_link(self) -> Bool { (@bits & 1) == 1 }

// The same boundary or link, in the other direction.
pub fn Edge.reversed(self) -> Edge {
  claim is_turned(self, result, 2) and result.is_link() == @is_link()

  Edge { bits: @bits ^ 2 }
}

// A quarter turn counterclockwise. A boundary becomes the link from its right field to its left.
pub fn Edge.turned_left(self) -> Edge {
  claim is_turned(self, result, 1) and result.is_link() != @is_link()

  Edge { bits: (@bits & ~3) | ((@bits +% 1) & 3) }
}

// A quarter turn clockwise. A boundary becomes the link from its left field to its right.
pub fn Edge.turned_right(self) -> Edge {
  claim is_turned(self, result, 3) and result.is_link() != @is_link()

  Edge { bits: (@bits & ~3) | ((@bits +% 3) & 3) }
}

// The rotation 0 of this handle, which is the same for all four.
pub fn Edge.unturned(self) -> Edge {
  claim is_turned(self, result, 4 - @rotation())

  Edge { bits: @bits & ~3 }
}

spec fn is_turned(before: Edge, after: Edge, quarters: Int) -> Bool {
  after.number() == before.number()
    and after.generation() == before.generation()
    and after.rotation() == (before.rotation() + quarters) % 4
}
