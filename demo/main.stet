// A season in a small irrigation district. Coordinates are in meters.
//
//     300 +---------+---------+
//         | Barley  | Dates   |
//     100 +---------+---------+
//         | Alfalfa | Cotton  |
//       0 +~~canal~~+---------+
//         0        200       400
import parcels { Ditch, Edge, Field, ParcelMap, Point }

const canal = Ditch(1)

type Names = Map<Field, Text>

fn main() {
  var map = ParcelMap([Point(0, 0), Point(400, 0), Point(400, 300), Point(0, 300)])

  // A field keeps the land on the left of a cut, and the new field gets the land on its right.
  alfalfa = map.fields()[0]
  cotton = map.split(alfalfa, [Point(200, 0), Point(200, 300)])
  barley = map.split(alfalfa, [Point(200, 100), Point(0, 100)])
  dates = map.split(cotton, [Point(400, 100), Point(200, 100)])
  names: Names =
    Map.of_pairs([(alfalfa, "Alfalfa"), (barley, "Barley"), (cotton, "Cotton"), (dates, "Dates")])

  for side in map.sides(alfalfa) {
    if map.boundary(side).from == Point(0, 0) { map.dig(side, canal) }
  }

  print_fields(map, names)
  print_junction(map, names, map.sides_facing(alfalfa, barley)[0])

  Console.print("\nAlfalfa tries to fence in some of Barley, and then to merge with Dates.")
  _ = map.split(alfalfa, [Point(0, 50), Point(100, 150), Point(200, 50)]) catch refusal {
    Console.print("Refused: {refusal}.")
  }

  map.merge(alfalfa, dates) catch refusal { Console.print("Refused: {refusal}.") }

  Console.print("\nAlfalfa merges with Cotton.")
  map.merge(alfalfa, cotton)
  print_fields(map, names)
}

fn print_fields(map: ParcelMap, names: Names) {
  Console.print("Beside the canal: {listed(names, map.fields_along(canal))}.")
  for field in map.fields() {
    route = map.route_to_water(field) else panic("the canal has been dug")
    area = "{F64(map.twice_area(field)) / 2.0} m²"
    borders = "borders {listed(names, map.neighbors(field))}"
    water = "crosses {listed(names, route.crossed)} to reach water"
    Console.print("{names[field]}: {area}; {borders}; {water}.")
  }
}

// Walks once around the junction that a boundary leaves.
fn print_junction(map: ParcelMap, names: Names, first: Edge) {
  var spoke = first, around = List<Field>()
  loop {
    if map.boundary(spoke).left is some(field) { around.push(field) }
    spoke = map.next_around_origin(spoke)
    if spoke == first { break }
  }

  Console.print("Around {map.boundary(first).from}: {listed(names, around)}.")
}

fn listed(names: Names, fields: [Field]) -> Text {
  if fields.is_empty() { "nothing" } else { fields.map(field => names[field]).join(", ") }
}
