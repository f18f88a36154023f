# Notes

## Open questions
None.

## Rules that must always hold
1. No split, merge or bend gains or loses any land, not even half a square unit. What one field loses another gains, and no third field's area changes.
2. No boundary crosses another, and no field surrounds another.
3. A change that's refused leaves the map exactly as it was. The reason that's given is true, and a plan is refused only for a mistake that it really has, at the place given.
4. Fields are neighbors only if they share a length of boundary. A corner isn't enough, for a neighbor or for a ditch.
5. A ditch stays where it was dug, and lists exactly the fields beside it, however they're split, merged and bent.
6. No way to water crosses fewer fields than the route that's given. A route is none exactly when the map has no ditch, and that answer takes no longer on a large map than on a small one.
7. On its own map and later copies of that, a handle never comes to mean some other boundary or field. It works for as long as that one is there, and never again after that. On any other map, as after a load or an undo, an edge's handle may name another boundary, but a field's never names a field that began as other land. A wrong match by chance has to be rarer than one in a billion.
8. A loaded map has exactly the land and ditches of its plan, and keeps every rule that other maps keep. Any map that's written out loads again as the same district.

## Other rules
- An outline that crosses or touches itself is refused. It may go either way around, and may repeat its first point at the end.
- A cut that only touches a boundary or itself on the way, or runs along one, is refused as a crossing.
- A split needs one free edge number for each leg of its path, and two for each new junction. Otherwise it's refused as `full`.
- A merge removes the junction at each end of the old boundary if that now only breaks a straight line, and no ditch starts or changes there. The junction stays if no edge number is free.
- A bend returns its two new boundaries in order. Both fields keep their handles, and the junctions at both ends stay.
- A bend through a point that's exactly on the boundary is the same as adding a junction, refusals included, even on the outer border or a ditch.
- A bend through a point that's off the boundary is refused for the first of these that's true: the boundary is on the outer border, it has a ditch, the new lines don't stay inside the field on the point's side, or fewer than two edge numbers are free.
- A bend's lines are refused as a crossing if they only touch that field's border on the way, or if the point is in line with the boundary but past its end, since they would overlap. Lines that go around the whole field are refused as `would_swallow`.
- A boundary has at most one ditch, and digging another there is refused. A ditch's boundaries needn't be connected, and every ditch counts as water.
- The land outside the district is nobody's neighbor, and no route goes through it.
- A field doesn't count itself among the fields crossed, so one beside a ditch crosses 0.
- A field begins as the land that it has when it's made from an outline, loaded, or split off as the new field. Another map whose field began as the same land may accept or refuse its handle.
- A field's or an edge's number can index a caller's own table, and is used again once its handle has expired. A retired edge number keeps its memory.
- A loaded map's junctions are exactly the points that its plan's outlines and runs list. One that lies partway along a side divides it for the fields on both sides.
- Each leg of a run has to be on boundaries all the way, and its ditch is dug along the whole of it. Runs of one ditch may repeat a stretch, and different ditches may meet or cross at a junction.
- Loading and writing take time roughly in step with the number of points, whatever the parcels' shapes and order.
- A plan is refused if it has no parcels, a bad outline, two parcels that share any area, a gap (even one that's closed only at a corner), parcels that no chain of neighbors joins, a bad run, different ditches on one length of boundary, or more boundaries than the edge limit. If it has several mistakes, any one is given, with positions that count from 0.
