// A large map that has no ditch yet, or has none any more, answers at once that it has no routes.
import parcels { Ditch, Field, ParcelMap }
import ./helpers { at, insist, unit_squares }

fn main() {
  (large, large_fields) = ParcelMap.load(unit_squares(1000))
  insist_on_no_routes(large, large_fields, time_limit: 5s)

  var (map, fields) = ParcelMap.load(unit_squares(200))
  bank = map.first_side(fields[0])
  insist(map.boundary(bank).from == at(0, 0) and map.boundary(bank).to == at(1, 0), "wrong bank")
  map.dig(bank, Ditch(7))
  insist(map.route_to_water(fields[fields.size - 1])?.crossed.size == 398, "the route is wrong")
  map.fill_in(bank)
  insist_on_no_routes(map, fields, time_limit: 1s)

  map.merge(fields[0], fields[1])
  _ = map.route_to_water(fields[1]) catch :stale_field { return }
  panic("an absorbed field's route should have been refused")
}

fn insist_on_no_routes(map: ParcelMap, fields: [Field], time_limit: Duration) {
  start = Clock.monotonic()
  for done, field in fields {
    insist(map.route_to_water(field) is none, "a map with no ditch has a route")
    insist(map.distances_to_water().is_empty(), "a map with no ditch has distances")
    if Clock.monotonic() - start > time_limit {
      Console.print("only {done + 1} of {fields.size} fields were answered in {time_limit}")
      panic("the routes took too long")
    }
  }

  Console.print("{fields.size} fields had no route in {Clock.monotonic() - start}")
}
