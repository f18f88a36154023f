expect pack(1, 2).bits == 0b1_00000010_00
expect pack(max_edges - 1, 255).turned_right().bits == 0xffff_ffff

test "a turn doesn't carry into the generation" {
  expect Edge { bits: 0xffff_ffff }.turned_left() == Edge { bits: 0xffff_fffc }
}

test "turns add up as quarters of a circle do" (edge: Edge) {
  expect edge.turned_left().turned_left() == edge.reversed()
  expect edge.turned_left().turned_right() == edge
  expect edge.reversed().reversed() == edge
  expect edge.turned_right().unturned() == edge.unturned()
}
