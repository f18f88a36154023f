// Bends a boundary into a field that has nearly all of a map's edge numbers, with the last two.
import parcels { ParcelMap, Point, max_edges }
import ./helpers { at, insist }

fn main() {
  teeth = List.filled_by(max_edges - 5, i => at(i * 2, i % 2 * -2))
  var map = ParcelMap(teeth + [Point(teeth[teeth.size - 1].x, 9), Point(0, 9)])
  saw = map.fields()[0]
  whole = map.twice_area(saw)
  tooth = map.split(saw, [Point(0, 0), Point(4, 0)])

  start = Clock.monotonic()
  (first, _) = map.bend(map.sides_facing(tooth, saw)[0], Point(2, 3))
  Console.print("a bend into a field of {teeth.size + 1} sides took {Clock.monotonic() - start}")
  insist(map.twice_area(tooth) == 20, "the tooth gained the wrong land")
  insist(map.twice_area(saw) == whole - 20, "the saw lost the wrong land")

  _ = map.bend(first, Point(4, 3)) catch :full { return }
  panic("the map should have been full")
}
