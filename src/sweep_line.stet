// The sides that a vertical line crosses as it sweeps over a polygon, from bottom to top.
//
// Their order depends on where the line is, so they have no key for a sorted map. They're kept in
// short blocks, so that an insertion stays cheap when the line crosses millions of them.

const block_size = 512

// Only the first block may be empty.
pub type SweepLine { blocks: List<List<Int>> }

// A position between two sides. `at` is 0 only at the very bottom.
pub type Gap { block: Int, at: Int }

pub fn SweepLine.new() -> SweepLine { SweepLine { blocks: [[]] } }

pub spec fn SweepLine.size(self) -> Int { @blocks.sum(sides => sides.size) }

// Finds the gap above all the sides that pass the test, which have to be the lowest ones.
pub fn SweepLine.find_gap(self, is_below: fn(Int) -> Bool) -> Gap {
  block = @blocks[1..].partition_point(sides => is_below(sides[0]))
  Gap { block, at: @blocks[block].partition_point(side => is_below(side)) }
}

pub fn SweepLine.below(self, gap: Gap) -> Int? { @blocks[gap.block].get(gap.at - 1) }

pub fn SweepLine.above(self, gap: Gap) -> Int? {
  @blocks[gap.block].get(gap.at) else (try @blocks.get(gap.block + 1))[0]
}

// Removes the side just above a gap. The gap can still be used.
pub fn SweepLine.remove_above(edit self, gap: Gap) {
  claim @size() == (old self).size() - 1

  if gap.at < @blocks[gap.block].size {
    @blocks[gap.block].remove(gap.at)
  } else {
    @blocks[gap.block + 1].remove(0)
    if @blocks[gap.block + 1].is_empty() { @blocks.remove(gap.block + 1) }
  }
}

// Puts sides in a gap, lowest first. The gap can't be used afterward.
pub fn SweepLine.fill(edit self, gap: Gap, sides: [Int]) {
  for offset, side in sides { @blocks[gap.block].insert(gap.at + offset, side) }

  // Any number of sides can start at one junction, so one new block may not be enough.
  while @blocks[gap.block].size > block_size {
    decreases @blocks[gap.block].size

    top = @blocks[gap.block].split_off(@blocks[gap.block].size - block_size / 2)
    @blocks.insert(gap.block + 1, top)
  }
}
