import parcels { ParcelMap, Point }
import ./plane { points }
import ./samples { edge_between, grid, outline, square_map }

test "merging undoes a split, and takes away the junctions that it added" {
  var map = square_map(4)
  left = map.fields()[0]
  path = each(points([(1, 0), (3, 4)]), points([(1, 0), (2, 2), (3, 0)]))
  right = map.split(left, path)
  (kept, absorbed) = each((left, right), (right, left))
  map.merge(kept, absorbed)
  expect map.fields() == [kept] and map.boundaries().size == 4
  expect outline(map, kept) == [(0, 0), (4, 0), (4, 4), (0, 4)]
}

test "a merge takes away an added junction at the end of its boundary, and leaves one elsewhere" {
  var map = square_map(10)
  field = map.fields()[0]
  _ = map.add_junction(edge_between(map, (0, 0), (10, 0)), Point(5, 0))
  _ = map.add_junction(edge_between(map, (10, 0), (10, 10)), Point(10, 5))
  east = map.split(field, points([(5, 0), (5, 10)]))
  map.merge(field, east)
  expect map.twice_area(field) == 200
  expect outline(map, field) == [(0, 0), (10, 0), (10, 5), (10, 10), (0, 10)]
}

test "fields that touch only at a corner aren't neighbors" {
  (start, cells) = grid(2)
  var map = copy start
  expect Set.of(map.neighbors(cells[0][0])) == Set.of([cells[0][1], cells[1][0]])
  expect map.sides_facing(cells[0][0], cells[1][1]).is_empty()
  expect map.merge(cells[0][0], each(cells[1][1], cells[0][0])) fails :not_neighbors
}

test "a neighbor along several boundaries is listed once" {
  (start, cells) = grid(2)
  var map = copy start
  map.merge(cells[0][0], cells[0][1])
  map.merge(cells[0][0], cells[1][0])
  expect map.neighbors(cells[1][1]) == [cells[0][0]]
  expect map.sides_facing(cells[1][1], cells[0][0]).size == 2
}

test "a field can't close a ring around another, even by a corner" {
  (start, cells) = grid(3)
  var map = copy start
  horseshoe = cells[0][0]
  for (x, y) in [(1, 0), (2, 0), (2, 1), (0, 1), (0, 2)] { map.merge(horseshoe, cells[x][y]) }
  if each(true, false) { map.merge(horseshoe, cells[2][2]) }
  expect map.merge(horseshoe, cells[1][2]) fails :would_surround
  expect map.merge(cells[1][2], horseshoe) fails :would_surround

  map.merge(horseshoe, cells[1][1])
  expect map.merge(horseshoe, cells[1][2]) succeeds
}

test "a field can't close a ring at a junction of more boundaries than either field has sides" {
  var map = square_map(40)
  west = map.fields()[0]
  south = map.split(west, points([(0, 20), (40, 20)]))
  enclosed = map.split(west, points([(20, 20), (15, 25), (20, 30), (20, 40)]))
  east = map.split(enclosed, points([(20, 20), (25, 25), (20, 30)]))
  for x in 0..40 { _ = map.split(south, points([(20, 20), (x, 0)])) }
  expect map.merge(west, east) fails :would_surround
  expect map.merge(east, west) fails :would_surround

  // Without its corner at that junction, the east field can merge.
  _ = map.split(east, points([(25, 25), (40, 25)]))
  (kept, absorbed) = each((west, east), (east, west))
  expect map.merge(kept, absorbed) succeeds
}

test "the handles of what was merged away don't find what takes their place" {
  var map = square_map(4)
  field = map.fields()[0]
  absorbed = map.split(field, points([(0, 0), (4, 4)]))
  diagonal = map.sides_facing(field, absorbed)[0]
  map.merge(field, absorbed)

  successor = map.split(field, points([(4, 0), (0, 4)]))
  expect successor.number == absorbed.number
  expect map.sides_facing(field, successor)[0].number() == diagonal.number()
  expect map.boundary(diagonal) fails :stale_edge
  expect map.twice_area(absorbed) fails :stale_field
  expect map.merge(field, absorbed) fails :stale_field
  expect map.merge(absorbed, field) fails :stale_field
}

test "a full map can merge even if that frees no slot" {
  var map = ParcelMap(points([(0, 0), (2, 0), (4, 0), (4, 4), (0, 4)]), edge_limit: 6)
  field = map.fields()[0]
  for _ in 0..255 {
    half = map.split(field, points([(0, 0), (4, 4)]))
    map.merge(field, half)
  }

  corner = map.split(field, points([(2, 0), (4, 4)]))
  map.merge(field, corner)
  expect outline(map, field) == [(0, 0), (2, 0), (4, 0), (4, 4), (0, 4)]
  expect map.split(field, points([(0, 0), (4, 4)])) fails :full
}
