import random

test "it agrees with a sorted list as it grows to many blocks and empties again" (seed: u8) {
  var rng = random.new(seed), line = SweepLine(), model = List<Int>()
  var sides = List.filled_by(block_size * 3, i => i)
  for is_adding in [true, false] {
    rng.shuffle(edit sides)
    for side in sides {
      gap = line.find_gap(other => other < side)
      at = model.partition_point(other => other < side)
      if not is_adding {
        line.remove_above(gap)
        model.remove(at)
      }

      expect line.below(gap) == model.get(at - 1) and line.above(gap) == model.get(at)
      if is_adding {
        line.fill(gap, [side])
        model.insert(at, side)
      }
    }

    expect (line.blocks.size > 1) == is_adding
  }
}

test "its blocks stay short however many sides come at once" {
  count = each(block_size - 2, block_size - 1, block_size * 10 + 1)
  var line = SweepLine()
  line.fill(line.find_gap(_ => false), [0, count + 1])
  line.fill(line.find_gap(side => side == 0), List.filled_by(count, i => i + 1))
  expect line.blocks.all(sides => 0 < sides.size <= block_size)
  expect line.blocks.flat_map(sides => copy sides) == List.filled_by(count + 2, i => i)
}
