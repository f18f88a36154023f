// A field's handle on another map, or after an undo.
import parcels { Field, ParcelMap, Plan, Point }
import ./expectations { expect_expired }
import ./plane { points }
import ./samples { plan_of, square_map, twice_areas, two_fields }

fn expect_expired_or(map: ParcelMap, field: Field, twice_area: i128) {
  if map.has_field(field) {
    expect map.twice_area(field) == twice_area
  } else {
    expect_expired(map, field)
  }
}

fn row() -> Plan {
  spans = [(0, 10), (10, 30), (30, 70), (70, 150)]
  plan_of(spans.map(((west, east)) => [(west, 0), (east, 0), (east, 10), (west, 10)]))
}

fn block() -> (ParcelMap, Field) {
  map = ParcelMap(points([(0, 0), (90, 0), (90, 50), (0, 50)]))
  (map, map.fields()[0])
}

test "after a map is written out and loaded, an old handle names its own land or none" {
  var (map, fields) = ParcelMap.load(row())
  map.merge(fields[0], fields[1])
  (again, new_fields) = ParcelMap.load(map.plan())
  expect twice_areas(again, new_fields) == [600, 800, 1600]

  expect_expired_or(again, fields[2], 800)
  expect_expired_or(again, fields[3], 1600)
  expect_expired(again, fields[0])
  expect_expired(again, fields[1])
  expect map.twice_area(fields[0]) == 600
}

test "on a map of the same parcels in another order, a handle names its own land or none" {
  (map, fields) = ParcelMap.load(row())
  (backward, _) = ParcelMap.load(Plan { parcels: row().parcels.reversed(), runs: [] })
  for field in fields { expect_expired_or(backward, field, map.twice_area(field)) }
}

test "maps of different outlines refuse each other's field" {
  (large, large_field) = block()
  small = square_map(10)
  expect_expired(small, large_field)
  expect_expired(large, small.fields()[0])
}

test "an undone field's handle is refused after another split, even one of the same area" {
  (cut, kept_area, new_area) =
    each((points([(0, 10), (90, 10)]), 7200, 1800), (points([(60, 50), (60, 0)]), 3000, 6000))
  var (map, field) = block()
  saved = copy map
  undone = map.split(field, points([(30, 0), (30, 50)]))
  expect map.twice_area(undone) == 6000

  map = saved
  new_field = map.split(field, cut)
  expect map.twice_area(field) == kept_area and map.twice_area(new_field) == new_area
  expect_expired(map, undone)
}

test "an undone field's handle is refused after the same cut, if a bend has changed its land" {
  var (map, west, _, fence) = two_fields()
  cut = points([(5, 0), (5, 10)])
  saved = copy map
  undone = map.split(west, cut)
  expect map.twice_area(undone) == 130

  map = saved
  _ = map.bend(fence, Point(12, 5))
  new_field = map.split(west, cut)
  expect map.twice_area(new_field) == 135 and map.twice_area(west) == 100
  expect_expired(map, undone)
}

test "an absorbed field's handle stays expired after the same cut, and works on an earlier copy" {
  var (map, west) = block()
  cut = points([(30, 0), (30, 50)])
  east = map.split(west, cut)
  saved = copy map

  map.merge(west, east)
  _ = map.split(west, cut)
  expect_expired(map, east)
  expect saved.twice_area(west) == 3000 and saved.twice_area(east) == 6000
}
