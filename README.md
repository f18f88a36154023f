# parcels

A Stet package for a map of fields that keep being split and merged. It knows which fields border each other and each ditch, measures them exactly, and finds the fewest fields to cross to reach water. It's a quad-edge structure that takes 48 bytes a boundary and 9 a field, and any `i32` is a coordinate.

## Getting started

In your project, add this folder:

    stet add ../parcels local/parcels

```stet
import local/parcels { Ditch, ParcelMap, Point }

fn main() {
  var map = ParcelMap([Point(0, 0), Point(90, 0), Point(90, 50), Point(0, 50)])
  west = map.fields()[0]

  // A field keeps the land on the left of a cut, and the rest is a new field.
  middle = map.split(west, [Point(30, 0), Point(30, 50)])
  east = map.split(middle, [Point(60, 0), Point(70, 25), Point(60, 50)])

  canal = Ditch(1)
  for side in map.sides_facing(west, middle) { map.dig(side, canal) }
  Console.print("{map.fields_along(canal).size} fields are on the canal")  // 2

  if map.route_to_water(east) is some(route) {
    Console.print("east crosses {route.crossed.size} to reach it")  // 1
  }

  map.merge(middle, east)
  Console.print("twice the merged area is {map.twice_area(middle)}")  // 6000
}
```

[demo/main.stet](demo/main.stet) goes further. Build and run it with `stet build demo/main.stet -o tmp/demo && tmp/demo`.

## Calls

| To | Call |
|-|-|
| Start with a district of one field | `ParcelMap(outline)` |
| Divide and join | `split(field, path)`, `merge(kept, absorbed)`, `add_junction(edge, point)` |
| List what's there | `fields()`, `boundaries()`, `has_field(field)`, `has_edge(edge)` |
| Look at a field | `twice_area(field)`, `corners(field)`, `sides(field)`, `first_side(field)` |
| Look at its neighbors | `neighbors(field)`, `sides_facing(field, other)` |
| Keep ditches, under numbers that you choose | `dig(edge, ditch)`, `fill_in(edge)`, `course(ditch)`, `fields_along(ditch)` |
| Reach water | `route_to_water(field)`, or `distances_to_water()` for all fields at once |

A call that can't be done fails with a [`Refusal`](src/refusal.stet), and changes nothing. In particular:

- A cut stays inside one field, and both of its ends lie exactly on that field's border. Nothing is rounded, so a slanted side can only be cut where it passes through a whole point.
- A merge needs a shared boundary with no ditch on it, and can't leave one field surrounding another.

## Edge handles

    31            10 9          2 1        0
    |  edge number  | generation | rotation |

Rotations 0 and 2 are a boundary's two directions, and `map.boundary(edge)` gives its ends, fields and ditch. Rotations 1 and 3 are the link across it, and `map.link(edge)` gives the fields that it leads from and to. Left and counterclockwise assume that x points east and y north.

| From a boundary, to | Write |
|-|-|
| Turn around | `edge.reversed()` |
| Cross from its left field to its right, or back | `edge.turned_right()`, `edge.turned_left()` |
| Walk around its left field | `map.next_around_left(edge)`, `map.previous_around_left(edge)` |
| Walk around the junction that it leaves | `map.next_around_origin(edge)`, `map.previous_around_origin(edge)` |

A handle expires when its boundary is removed, divided or joined to the next, and is refused from then on. Use it only with the map that it came from. A map has 4,194,304 edge numbers, and retires each after 256 uses, so it can draw about a billion boundaries in its life.

## Speed

These are from [bench/main.stet](bench/main.stet), on one core. All but the last are on a map of 2 million fields and 3.9 million boundaries.

| Call | Time |
|-|-|
| Split a four-sided field and merge it again | 2 µs |
| Split a field of 700 sides. A split visits every side of its field | 11 µs |
| An area, or a list of neighbors | 0.1 µs |
| A route over about 5 fields, and one over the whole map | 16 µs, 0.6 s |
| Every field's distance to water | 0.3 s |
| Split a field of 2 million corners along 2 million points | 1.6 s |

## What's proved, and what's tested

Proved, for every call that returns or is refused:

- A refused change leaves the map exactly as it was.
- An edge's handle keeps its two ends until it expires. A merge expires the absorbed field's handle, and no expired handle ever works again.
- Turning a handle changes its rotation by the right amount, and nothing else.
- The check of whether two segments meet never overflows, and never misses a common point. Choosing which segments to compare is only tested.

Only tested, mainly against a slow, plain map through random splits, merges and digging:

- Splits and merges keep the total area exactly. One test fills a map to its edge limit and merges it all back.
- No boundary crosses another, and no sound cut or merge is refused while the map has room.
- A corner never makes a neighbor, each ditch lists just the fields beside it, and routes are the shortest.
- Walks visit every edge in order, and come to an end.

Indexes into the map's arrays are checked at run time.
