// The cases that the owner gave for a field's handle on another map, or after an undo.
import parcels { Field, ParcelMap, Plan, Point }
import ./plane { points }
import ./samples { edge_between, plan_of, square }

// Every call that takes a field refuses this one as expired, and changes nothing.
pub fn expect_expired(before: ParcelMap, field: Field) {
  var map = copy before
  expect not map.has_field(field) and not map.fields().has(field)
  expect map.twice_area(field) fails :stale_field
  expect map.first_side(field) fails :stale_field
  expect map.sides(field) fails :stale_field
  expect map.corners(field) fails :stale_field
  expect map.neighbors(field) fails :stale_field
  expect map.route_to_water(field) fails :stale_field
  expect map.split(field, points([(5, 0), (5, 10)])) fails :stale_field
  for other in before.fields() + [field] {
    expect map.sides_facing(field, other) fails :stale_field
    expect map.sides_facing(other, field) fails :stale_field
    expect map.merge(field, other) fails :stale_field
    expect map.merge(other, field) fails :stale_field
  }

  expect map == before
}

fn expect_expired_or(map: ParcelMap, field: Field, twice_area: i128) {
  if map.has_field(field) {
    expect map.twice_area(field) == twice_area
  } else {
    expect_expired(map, field)
  }
}

fn row() -> Plan {
  spans = [(0, 10), (10, 30), (30, 70), (70, 150)]
  plan_of(spans.map(((west, east)) => [(west, 0), (east, 0), (east, 10), (west, 10)]))
}

fn block() -> (ParcelMap, Field) {
  map = ParcelMap(points([(0, 0), (90, 0), (90, 50), (0, 50)]))
  (map, map.fields()[0])
}

test "after a map is written out and loaded, an old handle names its own land or none" {
  var (map, fields) = ParcelMap.load(row())
  map.merge(fields[0], fields[1])
  (again, new_fields) = ParcelMap.load(map.plan())
  expect new_fields.map(field => again.twice_area(field)) == [600, 800, 1600]

  expect_expired_or(again, fields[2], 800)
  expect_expired_or(again, fields[3], 1600)
  expect_expired(again, fields[0])
  expect_expired(again, fields[1])
  expect map.twice_area(fields[0]) == 600
}

test "so does a handle on a map of the same parcels in another order" {
  (map, fields) = ParcelMap.load(row())
  (backward, _) = ParcelMap.load(Plan { parcels: row().parcels.reversed(), runs: [] })
  for field in fields { expect_expired_or(backward, field, map.twice_area(field)) }
}

test "maps of different outlines refuse each other's field" {
  (large, large_field) = block()
  small = square(10)
  expect_expired(small, large_field)
  expect_expired(large, small.fields()[0])
}

test "an undone field's handle is refused after another split, even one of the same area" {
  (cut, kept_area, new_area) =
    each((points([(0, 10), (90, 10)]), 7200, 1800), (points([(60, 50), (60, 0)]), 3000, 6000))
  var (map, field) = block()
  saved = copy map
  undone = map.split(field, points([(30, 0), (30, 50)]))
  expect map.twice_area(undone) == 6000

  map = saved
  new_field = map.split(field, cut)
  expect map.twice_area(field) == kept_area and map.twice_area(new_field) == new_area
  expect_expired(map, undone)
}

test "it's refused after the same cut, if a bend has changed what that takes off" {
  var (map, fields) = ParcelMap.load(plan_of([
    [(0, 0), (10, 0), (13, 10), (0, 10)],
    [(10, 0), (20, 0), (20, 10), (13, 10)],
  ]))

  cut = points([(5, 0), (5, 10)])
  saved = copy map
  undone = map.split(fields[0], cut)
  expect map.twice_area(undone) == 130

  map = saved
  _ = map.bend(edge_between(map, (10, 0), (13, 10)), Point(12, 5))
  new_field = map.split(fields[0], cut)
  expect map.twice_area(new_field) == 135 and map.twice_area(fields[0]) == 100
  expect_expired(map, undone)
}

test "an absorbed field's handle stays expired after the same cut, and works on an earlier copy" {
  var (map, west) = block()
  cut = points([(30, 0), (30, 50)])
  east = map.split(west, cut)
  saved = copy map

  map.merge(west, east)
  _ = map.split(west, cut)
  expect_expired(map, east)
  expect saved.twice_area(west) == 3000 and saved.twice_area(east) == 6000
}
