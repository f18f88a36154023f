// What several tests expect of a refusal.
import parcels { Field, ParcelMap, Refusal }
import ./plane { points }

// Tries a call on a copy of a map, and returns its refusal's words or "accepted". A call that's
// refused has to change nothing.
pub fn words_of(before: ParcelMap, call: fn(edit ParcelMap) fails Refusal) -> Text {
  var map = copy before
  call(edit map) catch refusal {
    expect map == before
    return "{refusal}"
  }

  "accepted"
}

// Every call that takes a field refuses this one as expired, and changes nothing.
pub fn expect_expired(before: ParcelMap, field: Field) {
  var map = copy before
  expect not map.has_field(field) and not map.fields().has(field)
  expect map.twice_area(field) fails :stale_field
  expect map.first_side(field) fails :stale_field
  expect map.sides(field) fails :stale_field
  expect map.corners(field) fails :stale_field
  expect map.neighbors(field) fails :stale_field
  expect map.route_to_water(field) fails :stale_field
  expect map.split(field, points([(5, 0), (5, 10)])) fails :stale_field
  for other in before.fields() + [field] {
    expect map.sides_facing(field, other) fails :stale_field
    expect map.sides_facing(other, field) fails :stale_field
    expect map.merge(field, other) fails :stale_field
    expect map.merge(other, field) fails :stale_field
  }

  expect map == before
}
