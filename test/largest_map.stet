// Halves the whole coordinate plane again and again until the edge numbers run out, checks that
// map, and merges it all back.
import parcels { Ditch, Field, ParcelMap, Point, max_edges }
import ./helpers { insist }

data Plot { field: Field, west: i32, south: i32, east: i32, north: i32 }

fn main() {
  (low, high) = (i32.min_value(), i32.max_value())
  var map = ParcelMap([Point(low, low), Point(high, low), Point(high, high), Point(low, high)])
  district = map.fields()[0]
  whole = map.twice_area(district)
  map.dig(map.first_side(district), Ditch(1))

  var plots = Deque<Plot>(), splits = List<(Field, Field)>()
  plots.push_back(Plot { field: district, west: low, south: low, east: high, north: high })
  while plots.pop_front() is some(plot) {
    (left, right) = halve(edit map, plot) catch :full { break }
    plots.push_back(left)
    plots.push_back(right)
    splits.push((left.field, right.field))
  }

  insist(map.boundaries().size > max_edges - 5, "the map was full too soon")
  insist(map.fields().sum(field => map.twice_area(field)) == whole, "splitting changed the area")
  distances = map.distances_to_water()
  insist(distances.size == splits.size + 1, "a field has no way to water")
  (farthest, distance) = distances[distances.size - 1]
  insist(map.route_to_water(farthest)?.crossed.size == distance, "the two searches disagree")

  for (kept, absorbed) in reverse splits { map.merge(kept, absorbed) }
  insist(map.fields() == [district] and map.twice_area(district) == whole, "merging lost land")
  insist(map.boundaries().size == 4 and map.course(Ditch(1)).size == 1, "junctions were left")
  Console.print("{distances.size} fields, of which the farthest from water crosses {distance}")
}

fn halve(edit map: ParcelMap, plot: Plot) -> (Plot, Plot) {
  if Int(plot.east) - plot.west > Int(plot.north) - plot.south {
    x = i32((Int(plot.west) + plot.east) / 2)
    field = map.split(plot.field, [Point(x, plot.south), Point(x, plot.north)])
    (Plot { ..plot, east: x }, Plot { ..plot, field, west: x })
  } else {
    y = i32((Int(plot.south) + plot.north) / 2)
    field = map.split(plot.field, [Point(plot.east, y), Point(plot.west, y)])
    (Plot { ..plot, north: y }, Plot { ..plot, field, south: y })
  }
}
