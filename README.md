# parcels

This Stet package keeps the map of an irrigation district whose fields keep being split and merged. It knows which fields border each other and each ditch, measures them exactly, and finds the fewest fields to cross to reach water.

- A **field** is one piece of land, shaped as a polygon. Its corners have whole coordinates, which may be any `i32`, with x pointing east and y north.
- A **boundary** is a straight line between two fields, or between a field and the land outside. A ditch runs along boundaries, and has a number that you choose.
- A **junction** is a point where boundaries end.
- A **handle** is a small value that names a field (a `Field`) or a boundary (an `Edge`). The map gives you handles, and you pass them to its calls. A handle expires when what it names is gone, and is refused from then on.

## Getting started

Add this folder to your project with `stet add ../parcels local/parcels`. This program loads a district, splits and merges fields, lists those along a ditch and finds the way to water.

```stet
import local/parcels { Ditch, ParcelMap, Plan, Point, Run }

fn main() {
  // A plan has an outline for each field, and runs that say where the ditches go.
  canal = Ditch(7)
  plan = Plan {
    parcels: [
      [Point(0, 0), Point(60, 0), Point(60, 20), Point(0, 20)],
      [Point(0, 20), Point(30, 20), Point(30, 50), Point(0, 50)],
      [Point(30, 20), Point(60, 20), Point(60, 50), Point(30, 50)],
    ],
    runs: [Run { ditch: canal, path: [Point(0, 0), Point(60, 0)] }],
  }

  // The fields come back in the plan's order.
  var (map, fields) = ParcelMap.load(plan)
  (south, northwest, northeast) = (fields[0], fields[1], fields[2])

  // A field keeps the land on the left of a cut, and the rest is a new field.
  southeast = map.split(south, [Point(40, 0), Point(40, 20)])

  // An area can end in a half, so it's doubled to keep it exact.
  Console.print("twice the new field's area is {map.twice_area(southeast)}")  // 800

  // The first field takes the second's land, and the second's handle expires.
  map.merge(northwest, northeast)
  Console.print("twice the merged area is {map.twice_area(northwest)}")  // 3600

  along = map.fields_along(canal)
  Console.print("{along.size} fields are along the canal")  // 2

  if map.route_to_water(northwest) is some(route) {
    Console.print("the way to water crosses {route.crossed.size} other field")  // 1
  }
}
```

A call that can't be done changes nothing, and fails with a [`Refusal`](src/refusal.stet). A bad plan fails with a [`Mistake`](src/plan.stet) that says where it's wrong.

- A plan's parcels have to fill one connected district, with no overlap and no gap. **An enclave must be listed as a parcel,** even if it isn't the district's land, and the land around it has to be two parcels or more.
- A cut has to stay inside one field, with both ends exactly on that field's border. Nothing is rounded.
- A merge needs a shared boundary with no ditch on it, so `fill_in` any ditch first. It can't leave one field surrounding another.

[demo/main.stet](demo/main.stet) is a longer example, which `stet run demo/main.stet` runs.

## Cutting at a stake, and saving

A surveyor's stake on a slanted boundary is usually a little off the line, so no cut can end there. `bend` leads the boundary through the stake. **A bend moves land,** since the triangle between the old line and the new ones passes from the field on the stake's side to the other.

To save a map, store its plan as JSON or bytes. This program uses a file, so run `stet needs src/main.stet --fix` first.

```stet
import io
import json
import local/parcels { Ditch, ParcelMap, Plan, Point }

fn main() {
  var map = ParcelMap([Point(0, 0), Point(20, 0), Point(20, 10), Point(0, 10)])
  west = map.fields()[0]
  east = map.split(west, [Point(10, 0), Point(13, 10)])

  // The fence between these passes through (11.5, 5).
  stake = Point(12, 5)
  _ = map.bend(map.sides_facing(west, east)[0], stake)
  south = map.split(west, [Point(0, 5), stake])
  Console.print("twice the area cut off is {map.twice_area(south)}")  // 110

  for side in map.sides_facing(west, south) { map.dig(side, Ditch(7)) }
  io.save("district.json", json.encode(map.plan()))

  // These fields are in the order of map.fields(), and have handles of their own.
  (again, fields) = ParcelMap.load(json.decode<Plan>(io.read("district.json")))
  Console.print("twice west's area is {again.twice_area(fields[0])}")  // 125
}
```

The outer border doesn't bend, and nor does a ditch. To move a ditch's boundary, `fill_in` it, bend it, and `dig` the two new ones. **If the bend is refused, `dig` the old boundary again,** or both fields are left without their ditch.

## Other calls

[parcels.stet](parcels.stet) and the files beside it describe each call.

| To | Call |
|-|-|
| List what's there | `fields()`, `boundaries()`, `has_field(field)`, `has_edge(edge)` |
| Look at a field | `corners(field)`, `sides(field)`, `first_side(field)`, `neighbors(field)` |
| Look at a boundary, or divide it | `boundary(edge)`, `add_junction(edge, point)` |
| List a ditch's boundaries | `course(ditch)` |
| Find every field's distance to water | `distances_to_water()` |
| Turn a boundary around | `edge.reversed()` |
| Get the link that crosses it, and that link's fields | `edge.turned_right()`, `edge.turned_left()`, `link(edge)` |
| Walk around its left field | `next_around_left(edge)`, `previous_around_left(edge)` |
| Walk around the junction that it leaves | `next_around_origin(edge)`, `previous_around_origin(edge)` |

## Keeping handles

A field's handle works however the field changes, until a merge absorbs it. A boundary's handle expires when the boundary is removed, divided, bent or joined to the next.

**After a load, or an undo that puts back a copy of the map, drop the old handles.** An edge's handle has only 32 bits, for an edge number, a generation and a rotation, so **an old one may name another boundary.** A field's handle is safer, since a map accepts it only for a field that began as just the same land. It tells land apart by a 64-bit fingerprint, so the chance of a wrong match is about 1 in 2^64 for each handle and map, which is far rarer than one in a billion. That guards against mistakes, and not against someone who forges a handle or designs outlines to match.

**A map wears out.** It has 4,194,304 edge numbers, and retires each after 256 uses, so it can draw about a billion boundaries in its life. Passing an `edge_limit` when you make or load a map caps its memory, and shortens its life. A limit of 1,000 lasts for about 36,000 splits and merges, and splits are then refused as `full`, however few boundaries there are. `ParcelMap.load(map.plan(), edge_limit)` renews a map. A plan doesn't hold the limit, so pass it each time.

## Speed

The map is a quad-edge structure that takes 48 bytes a boundary and 17 a field, and about 200 bytes a boundary while it loads. On 2 million fields, [bench/main.stet](bench/main.stet) splits and merges a small field in 2 µs, finds every distance to water in 0.3 s, and loads the plan in 1.8 s.

A split visits every side of its field, and a bend every side of the field that gives land. A merge visits each corner of the absorbed field, so **keep the larger one.** It's also slow if a great many boundaries meet at one of those corners and the kept field has a great many sides. A route may visit every side of each field that's no further away than the water, so even a short one is slow across a field with a great many sides.

## What's proved, and what's tested

[SPEC.md](SPEC.md) makes three promises.

1. **Splitting and merging keep the total area exactly.** This is proved.
2. **A new boundary that crosses another is refused, with the map unchanged.** It's proved that a refusal changes nothing, and that neither a bend nor a cut of up to 16 straight legs crosses itself or the border of the field that it's drawn in. Longer cuts are only tested, and so is staying inside the field, which keeps a new boundary clear of all the others.
3. **Fields that touch only at a corner are never neighbors.** This is proved.

Two gaps apply to every proof. The proofs go by the boundaries that the map has recorded, and **that those are drawn correctly is only tested.** That means that none cross, that no field overlaps or surrounds another, and that each field's sides go counterclockwise. Also, **a call isn't proved never to panic,** and the claims say nothing about one that does.

| Topic | Proved | Only tested |
|-|-|-|
| Borders | A field's sides make one closed ring. A new map has each side of its outline as a boundary. | A new map has nothing else, and has its outline's area. An outline that crosses itself is refused. Walks around a junction go in order of angle. |
| Areas | `twice_area` is the shoelace formula over a field's sides. A bend moves just its triangle. No change alters a third field's area. | |
| Neighbors | `neighbors` lists just the fields across a field's boundaries, each once. Only neighbors merge. | They're listed counterclockwise. |
| Ditches | Only `dig` and `fill_in` change where a ditch runs, by one boundary. `course` and `fields_along` list just its boundaries and the fields that have one as a side. | |
| Water | A route leads from neighbor to neighbor to a ditch, and no way crosses fewer fields. It's none only if there's no way, and always if there's no ditch. `distances_to_water` lists each field that has a way, at its distance, nearest first. | Every field has a way once the map has a ditch. |
| Handles | On its own map, a boundary's handle keeps its two ends, and no expired handle works again. A change expires only an absorbed field, and boundaries that it divides, bends or removes, though a merge may also expire some that share a junction with those. Any map accepts a field's handle only with the fingerprint of what that field was made from. | A merge removes the right junctions. Different land has different fingerprints. The chance of a wrong match assumes that the hash behaves like a random one. |
| Loading | A loaded map has no edge number retired. A plan with no parcels, or with a run that's too short or has a point twice in a row, is refused, and those reasons are true. | **The map has just its plan's borders, junctions and ditches.** Good plans are accepted, and other mistakes are refused for a true reason. |
| Writing | A plan has just each field's corners and a run for each boundary that has a ditch. | It loads again as the same district, and reads back from JSON or bytes. |
| Refusals | These reasons are true when given: a bad handle, `not_neighbors`, `ditch_in_the_way`, `on_outer_border`, and all those of `add_junction`. A split or a bend isn't `full` if the map counts enough free edge numbers for the worst case. | The other reasons are true, and a good outline, cut, bend or merge is accepted. The count of free numbers is right, and no change goes over the edge limit. |
| Time | Making, loading, writing, splitting, bending, merging and searching for water all come to an end. | They're quick on large maps, and a map with no ditch answers at once. |

Every load also checks, and would panic otherwise, that the map keeps to its edge limit and has just one field for each parcel, with one closed border and that parcel's area.

The claims are at the top of each public call and below `ParcelMap`, in words that [rules.stet](rules.stet) and [src/soundness.stet](src/soundness.stet) define. The [main tests](tests/against_plain.tests) compare the map with a slow, plain one after each random change or load, and the scripts in [test/](test) try the largest maps. `stet prove` and `stet test --scripts` run it all.

A project that adds this package proves some of the claims again, which adds about a minute to its first `stet prove`. After changing a proof, run [slow/importer.sh](slow/importer.sh), which checks that and runs the examples above.
