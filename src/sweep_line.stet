// A vertical line that sweeps from west to east over one polygon or a whole plan: the order in
// which it meets points, and the sides that it crosses, from bottom to top.
//
// The sides' order depends on where the line is, so they have no key for a sorted map. They're kept
// in short blocks, so that an insertion stays cheap when the line crosses millions of them.
import ./geometry { Point }

const block_size = 512

// By x and then by y, as if the line leaned a little, so a vertical side is no special case.
pub fn sweep_order(point: Point) -> Int { Int(point.x) * (1 << 32) + (Int(point.y) + (1 << 31)) }

// The line never meets two points at once, however far apart they are.
pub proof fn sweep_has_no_ties(a: Point, b: Point) {
  claim (sweep_order(a) < sweep_order(b)) == (a.x < b.x or (a.x == b.x and a.y < b.y))
}

// Only the first block may be empty.
pub type SweepLine { blocks: List<List<Int>> }

// A position between two sides. `at` is 0 only at the very bottom.
pub type Gap { block: Int, at: Int }

pub fn SweepLine.new() -> SweepLine { SweepLine { blocks: [[]] } }

pub spec fn SweepLine.size(self) -> Int { @blocks.sum(sides => sides.size) }

// Finds the gap above all the sides that pass the test, which have to be the lowest ones.
pub fn SweepLine.find_gap(self, is_below: fn(Int) -> Bool) -> Gap {
  block = @blocks[1..].partition_point(sides => is_below(sides[0]))
  Gap { block, at: @blocks[block].partition_point(side => is_below(side)) }
}

pub fn SweepLine.below(self, gap: Gap) -> Int? { @blocks[gap.block].get(gap.at - 1) }

pub fn SweepLine.above(self, gap: Gap) -> Int? {
  @blocks[gap.block].get(gap.at) else (try @blocks.get(gap.block + 1))[0]
}

// Removes the side just above a gap. The gap can still be used.
pub fn SweepLine.remove_above(edit self, gap: Gap) {
  claim @size() == (old self).size() - 1

  if gap.at < @blocks[gap.block].size {
    @blocks[gap.block].remove(gap.at)
  } else {
    @blocks[gap.block + 1].remove(0)
    if @blocks[gap.block + 1].is_empty() { @blocks.remove(gap.block + 1) }
  }
}

// Puts sides in a gap, lowest first. The gap can't be used afterward.
pub fn SweepLine.fill(edit self, gap: Gap, sides: [Int]) {
  for offset, side in sides { @blocks[gap.block].insert(gap.at + offset, side) }

  // Any number of sides can start at one junction, so one new block may not be enough.
  while @blocks[gap.block].size > block_size {
    decreases @blocks[gap.block].size

    top = @blocks[gap.block].split_off(@blocks[gap.block].size - block_size / 2)
    @blocks.insert(gap.block + 1, top)
  }
}
