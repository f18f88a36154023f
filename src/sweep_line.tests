import random

test "it agrees with a sorted list as it grows to many blocks and empties again" (seed: u8) {
  var rng = random.new(seed), line = SweepLine(), model = List<Int>()
  var sides = List.filled_by(block_size * 3, i => i)
  for is_adding in [true, false] {
    rng.shuffle(edit sides)
    for side in sides {
      gap = line.find_gap(other => other < side)
      at = model.partition_point(other => other < side)
      if not is_adding {
        line.remove_above(gap)
        model.remove(at)
      }

      expect line.below(gap) == model.get(at - 1) and line.above(gap) == model.get(at)
      if is_adding {
        line.fill(gap, [side])
        model.insert(at, side)
      }
    }

    expect (line.blocks.size > 1) == is_adding
  }
}
