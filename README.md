# parcels

A Stet package for a map of fields that keep being split and merged. It knows which fields border each other and each ditch, measures them exactly, and finds the fewest fields to cross to reach water. It's a quad-edge structure that takes 48 bytes a boundary and 17 a field, and any `i32` is a coordinate.

## Getting started

In your project, add this folder:

    stet add ../parcels local/parcels

```stet
import local/parcels { Ditch, ParcelMap, Point }

fn main() {
  var map = ParcelMap([Point(0, 0), Point(90, 0), Point(90, 50), Point(0, 50)])
  west = map.fields()[0]

  // A field keeps the land on the left of a cut, and the rest is a new field.
  middle = map.split(west, [Point(30, 0), Point(30, 50)])
  east = map.split(middle, [Point(60, 0), Point(70, 25), Point(60, 50)])

  canal = Ditch(1)
  for side in map.sides_facing(west, middle) { map.dig(side, canal) }
  Console.print("{map.fields_along(canal).size} fields are on the canal")  // 2

  if map.route_to_water(east) is some(route) {
    Console.print("east crosses {route.crossed.size} to reach it")  // 1
  }

  map.merge(middle, east)
  Console.print("twice the merged area is {map.twice_area(middle)}")  // 6000
}
```

[demo/main.stet](demo/main.stet) goes further. Build and run it with `stet build demo/main.stet -o tmp/demo && tmp/demo`.

## Loading and saving

A `Plan` is a district as plain data: an outline for each parcel, and runs that say where the ditches go. It can be stored with `json` or `bytes`. To let your program use this example's file, run `stet needs src/main.stet --fix`.

```stet
import io
import json
import local/parcels { Ditch, ParcelMap, Plan, Point, Run }

fn main() {
  survey = Plan {
    parcels: [
      [Point(0, 0), Point(60, 0), Point(60, 20), Point(0, 20)],
      [Point(0, 20), Point(30, 20), Point(30, 50), Point(0, 50)],
      [Point(30, 20), Point(60, 20), Point(60, 50), Point(30, 50)],
    ],
    runs: [Run { ditch: Ditch(7), path: [Point(10, 20), Point(45, 20)] }],
  }

  // The fields are in the plan's order.
  var (map, fields) = ParcelMap.load(survey)
  map.merge(fields[1], fields[2])
  io.save("district.json", json.encode(map.plan()))

  // The next day. These fields are in the order of map.fields(), and have handles of their own.
  (again, new_fields) = ParcelMap.load(json.decode<Plan>(io.read("district.json")))
  Console.print("twice the merged area is {again.twice_area(new_fields[1])}")  // 3600
  Console.print("{again.fields_along(Ditch(7)).size} fields are on the ditch")  // 2
}
```

- Parcels come in any order, and each outline is as for `ParcelMap(outline)`. They have to fill one connected district, with no overlap and no gap.
- **An enclave must be listed as a parcel,** even if it isn't the district's land, or it's refused as a gap. No field surrounds another, so the land around it has to be two parcels or more.
- The junctions are exactly the points that the plan lists. One that lies exactly on a side divides it, so a long side may face many short ones. Nothing is rounded.
- Each leg of a run has to be on boundaries all the way. A ditch's runs may repeat a stretch, and different ditches may meet or cross, but not share a length.
- A bad plan is refused whole, with a [`Mistake`](src/plan.stet) that says where. Positions count from 0.
- A plan has no handles and no edge limit. To keep a limit, pass it each time: `ParcelMap.load(plan, edge_limit)`.

## Cutting at a stake

A slanted side seldom passes through a whole point, so a stake on it is a little off the line, and no cut can end there. `bend` leads the boundary through the stake, which becomes a junction. The same call moves a fence to a stake at any distance.

```stet
import local/parcels { ParcelMap, Plan, Point }

fn main() {
  var (map, fields) = ParcelMap.load(Plan {
    parcels: [
      [Point(0, 0), Point(10, 0), Point(13, 10), Point(0, 10)],
      [Point(10, 0), Point(20, 0), Point(20, 10), Point(13, 10)],
    ],
    runs: [],
  })

  // The fence between these passes through (11.5, 5).
  (west, east) = (fields[0], fields[1])
  stake = Point(12, 5)
  Console.print("twice west's area is {map.twice_area(west)}")  // 230

  _ = map.bend(map.sides_facing(west, east)[0], stake)
  Console.print("after the bend it's {map.twice_area(west)}")  // 235

  south = map.split(west, [Point(0, 5), stake])
  Console.print("and the cut takes off {map.twice_area(south)}")  // 110
}
```

- **A bend moves land.** The triangle between the old line and the new ones passes from the field on the stake's side to the other. Both fields keep their handles, and the junctions at both ends stay.
- It returns the two new boundaries in order, and the old handle expires. It needs two free edge numbers.
- The new lines have to stay inside the field on the stake's side, without touching its border on the way.
- The outer border doesn't move, and **nor does a ditch.** To move a ditch's boundary, `fill_in` it, bend it, and `dig` the two new ones. **If the bend is refused, `dig` the old boundary again,** or both fields are left without their ditch. Its handle still works.
- With a stake that's exactly on the boundary, it's just `add_junction`, even on the outer border or a ditch.

## Calls

| To | Call |
|-|-|
| Start with a district of one field | `ParcelMap(outline)` |
| Load a district, and write it out | `ParcelMap.load(plan)`, `plan()` |
| Divide and join | `split(field, path)`, `merge(kept, absorbed)`, `add_junction(edge, point)` |
| Lead a boundary through a stake | `bend(edge, point)` |
| List what's there | `fields()`, `boundaries()`, `has_field(field)`, `has_edge(edge)` |
| Look at a field | `twice_area(field)`, `corners(field)`, `sides(field)`, `first_side(field)` |
| Look at its neighbors | `neighbors(field)`, `sides_facing(field, other)` |
| Keep ditches, under numbers that you choose | `dig(edge, ditch)`, `fill_in(edge)`, `course(ditch)`, `fields_along(ditch)` |
| Reach water | `route_to_water(field)`, or `distances_to_water()` for all fields at once |

A call that can't be done fails with a [`Refusal`](src/refusal.stet), or for `load` a `Mistake`, and changes nothing. In particular:

- A cut stays inside one field, and both of its ends lie exactly on that field's border. Nothing is rounded, so a slanted side can only be cut where it passes through a whole point, or has been bent through one.
- A merge needs a shared boundary with no ditch on it, and can't leave one field surrounding another.

## Field handles

On its own map and later copies of that, a field's handle works however the field changes, until it's absorbed by a merge. Its `number` can index a table of your own, and is used again after that.

A field *begins* as the land that it has when it's made from an outline, loaded, or split off as the new field. **A map accepts a handle only for a field that began as just the same land** as the one that the handle was given for. Otherwise every call refuses it as `stale_field`. So after a load, or after you undo by putting back a copy of the map, a forgotten handle can't name a field that began as other land. If its field did begin as the same land, it may be accepted or refused, so use the new handles.

A handle tells land apart by a 64-bit fingerprint. The chance of a wrong match is about 1 in 2^64 for each handle and map, which is **far rarer than one in a billion.** It guards against mistakes, and not against someone who forges a handle or designs outlines to match.

## Edge handles

    31            10 9          2 1        0
    |  edge number  | generation | rotation |

Rotations 0 and 2 are a boundary's two directions, and `map.boundary(edge)` gives its ends, fields and ditch. Rotations 1 and 3 are the link across it, and `map.link(edge)` gives the fields that it leads from and to. Left and counterclockwise assume that x points east and y north.

| From a boundary, to | Write |
|-|-|
| Turn around | `edge.reversed()` |
| Cross from its left field to its right, or back | `edge.turned_right()`, `edge.turned_left()` |
| Walk around its left field | `map.next_around_left(edge)`, `map.previous_around_left(edge)` |
| Walk around the junction that it leaves | `map.next_around_origin(edge)`, `map.previous_around_origin(edge)` |

A handle expires when its boundary is removed, divided, bent or joined to the next, and is refused from then on. Use it only with the map that it came from, or a later copy of that. It has no room for a fingerprint, so **after a load or an undo, an old edge handle may name another boundary.**

A map has 4,194,304 edge numbers, and retires each after 256 uses, so it can draw about a billion boundaries in its life. A retired number keeps its 48 bytes.

`ParcelMap(outline, edge_limit)` gives a map fewer numbers, which caps its memory and **shortens its life**. Splitting a field between two new junctions and merging it again draws seven boundaries, so a limit of 1,000 lasts for about 36,000 of those. After that, splits are refused as `full`, however few boundaries the map has.

**Writing a map out and loading it again renews it.** `ParcelMap.load(map.plan(), edge_limit)` is the same district with no edge number retired. Use the field handles that it returns, and drop the old edge handles.

## Speed

These are from [bench/main.stet](bench/main.stet), on one core. All but the last are on a map of 2 million fields and 3.9 million boundaries.

| Call | Time |
|-|-|
| Split a four-sided field and merge it again | 2 µs |
| Split a field of 700 sides. A split visits every side of its field | 11 µs |
| Find a side of a four-sided field and bend it. A bend visits every side of the field that gives land | 2 µs |
| An area, or a list of neighbors | 0.1 µs |
| A route over about 5 fields, and one over the whole map | 16 µs, 0.6 s |
| Every field's distance to water | 0.3 s |
| Write the plan, and load it | 0.2 s, 1.8 s |
| Split a field of 2 million corners along 2 million points | 1.6 s |

Loading takes n log n steps for a plan of n points, whatever their shapes and order. A shuffled plan of that size takes 4 s. While it loads, the plan, the map and the work take about 200 bytes a boundary.

A route may visit every side of each field that's no further away than the water, so even a short one is slow across a field with a great many sides. On a map with no ditch, the answer is none at once, whatever the map's size.

A merge visits each corner of the absorbed field, so keep the larger one. It's also slow if a great many boundaries meet at one of those corners, and the kept field has a great many sides too.

## What's proved, and what's tested

The claims are at the top of each public call and below `ParcelMap`, in words that [rules.stet](rules.stet) and [src/soundness.stet](src/soundness.stet) define. Two gaps apply throughout:

- **That the whole map is drawn correctly is only tested.** That means that no boundary crosses or runs along another, no field overlaps or surrounds another, and each field's sides go counterclockwise around a positive area. The proofs about areas, neighbors, ditches and routes go by the boundaries that the map has recorded, so they rely on this to be true on the ground.
- **A call isn't proved never to panic,** and the claims say nothing about one that does. Only the bit operations on handles and the arithmetic on points and segments have that proof. Elsewhere, indexes and overflow are checked at run time.

**Each field has one closed border.**
- Proved: A field's sides make one ring. Each side has a length, starts where the last one ends, and has another field or the outside across it. `ParcelMap(outline)` makes each side of the outline a boundary between one field and the outside.
- Only tested: That a new map has nothing else, and that the boundaries around a junction come in order of their angles.

**Area is kept exactly.**
- Proved: `twice_area` is the shoelace formula over all of a field's sides. A split's two parts add up to the field, and a merged field has the sum of the two. A bend passes just its triangle from the field on the stake's side to the other. No other field's area changes, and no call changes the total.
- Only tested: That `ParcelMap(outline)` has the outline's area.

**A new boundary that would cross another is refused.**
- Proved for a cut: It becomes a boundary between the two parts. If it has up to 16 straight legs, it meets its field's border only at its own two ends, and meets itself only where two legs join.
- Proved for a bend off the line: Its two lines replace the old boundary, and no other changes. They meet the border of the field that gives land only at the old boundary's ends, and meet each other only at the stake.
- Only tested: That longer cuts and outlines don't cross, and that a cut or a bend lies inside its field, and so keeps clear of other fields.

**A corner makes no neighbor.**
- Proved: `neighbors` lists just the fields across a field's boundaries, each once. Only neighbors merge.
- Only tested: That they're listed counterclockwise.

**A ditch stays where it was dug.**
- Proved: No split, merge, bend or new junction changes where a ditch runs, and `dig` and `fill_in` change just one boundary. `course` lists just the ditch's boundaries, and `fields_along` just the fields that have one as a side.

**Routes are the shortest.**
- Proved: A route leads from neighbor to neighbor to a ditch, and no way crosses fewer fields. The answer is none only if there's no way. `distances_to_water` lists each field that has a way, once, at its distance, nearest first.
- Proved for a map with no ditch: Every route is none, and there are no distances.
- Only tested: That every field has a way once the map has a ditch.

**A handle keeps its meaning, on the map that it came from.**
- Proved: A boundary's handle keeps its two ends until it expires, and no expired handle works again. Turning a handle changes only its rotation, by the right amount.
- Proved for fields: A split's new field gets a handle that no field has had. Only an absorbed field's handle expires.
- Proved for boundaries: A split expires only those that it starts or ends partway along. A bend or a new junction expires only its own. A merge expires only those that it removes, and perhaps some that share a junction with them.
- Only tested: Which junctions a merge removes, and so which of those last handles expire.

**A field's handle never names a field that began as other land, on any map.**
- Proved: A map accepts a handle only if it has the fingerprint of what its field was made from. That's the outline, the plan's parcel with the field's number, or a split's path and the corners of the field that it divided. No later call makes a map accept another handle for that field.
- Only tested: That different land has different fingerprints. The limit on a chance match assumes that the hash behaves like a random one.

**A loaded map matches its plan.**
- Proved: It has no edge number retired. A plan is refused if it has no parcels, or a run that's too short or has a point twice in a row, and those three reasons are true when given.
- Checked on every load, which would panic otherwise: The map keeps to its edge limit, and has just one field for each parcel, with one closed border and that parcel's area.
- Only tested: **That the map has just its plan's borders, junctions and ditches,** that every good plan is accepted, and that every other mistake is refused for a true reason.

**A written plan holds the whole district.**
- Proved: It has each field's corners, in the order of `fields`, and a run for each boundary that has a ditch. It has no other land or ditch.
- Only tested: That it loads again as the same district, and reads back from JSON or bytes.

**A refusal changes nothing, and gives a true reason.** That it changes nothing is proved for every call. The reasons are proved in part:

| Call | Proved | Only tested |
|-|-|-|
| Looking at a field or an edge, `route_to_water`, `fill_in` | It's refused only for a bad handle, and the reason is true. | |
| `dig` | It's refused only for a bad handle or another ditch, and the reason is true. | |
| `add_junction`, or `bend` through a point on the boundary | It's accepted anywhere partway along a boundary if two edge numbers are free. Every reason is true. | |
| Any other `bend` | It's refused on the outer border or a ditch. Those reasons are true, and so are a bad handle and `full`. | That `crossing` and `would_swallow` are true, and so that a good bend is accepted. |
| `merge` | `stale_field`, `not_neighbors` and `ditch_in_the_way` are true. | That `would_surround` is true, and so that a good merge is accepted. |
| `split` | `stale_field` is true. It isn't `full` if there's a free edge number for each leg, and four more. | That its other reasons are true, and that a good cut is accepted. |
| `ParcelMap(outline)` | | That its reasons are true, and that a good outline is accepted. |

The proofs about `full` trust the map's own count of free edge numbers. That the count is right, and that no change goes over the edge limit, are only tested.

**No call runs forever.**
- Proved: Making, loading or writing a map, splitting, bending, merging, searching for water and listing a field's sides all come to an end.
- Only tested: How long they take, and so that a map with no ditch answers at once.

The main tests compare the map with a slow, plain one after each random split, merge, bend, junction and dig. They do so on negative and extreme coordinates, on a nearly full map whose edge numbers are retiring, with cuts of more than 16 legs, on loaded maps, and with a boundary bent through each point of a small grid. One more gives each field's handle to every map in a family made by changes, undos and loads. A plain judge says whether each random plan is good, and whether it has the mistake that's given. One script fills a map to its last edge number and merges it all back. Another checks that work on a small field stays quick beside a huge junction, neighbor or ditch, and with no ditch. A third loads a million parcels, and other large plans of awkward shapes. A fourth bends a boundary into a field of 4 million sides, and a fifth asks for a million routes on a map with no ditch.

A project that adds this package proves some of these claims again, which adds about a minute to its first `stet prove`. After changing a proof, run [slow/importer.sh](slow/importer.sh) to see that it still passes there. That also runs the examples above.
