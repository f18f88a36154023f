# Notes

## Open questions
None.

## Rules that must always hold
1. Splitting or merging fields never gains or loses any land, not even half a square unit.
2. No boundary crosses another.
3. A change that's refused leaves the map exactly as it was.
4. Fields are neighbors only if they share a length of boundary. A corner isn't enough, for a neighbor or for a ditch.
5. A ditch stays where it was dug, and lists exactly the fields beside it, however they're split, merged and bent.
6. No way to water crosses fewer fields than the route that I'm given.
7. On its own map and later copies of that, a handle that I kept never comes to mean some other boundary or field. It works for as long as that one is there, and never again after that.
8. The reason that a refusal gives is true.
9. No field surrounds another.
10. A loaded map has exactly the land and ditches of its plan, and keeps every rule that other maps keep.
11. A plan is refused only for a mistake that it really has, at the place given.
12. Any map that I write out loads again as the same district.
13. What one field loses by a bend the other gains, exactly, and no third field's area changes.
14. A field's handle never names a field that began as other land, whichever map I give it to. A wrong match by chance has to be rarer than one in a billion.
15. A route is none exactly when the map has no ditch, and that answer takes no longer on a large map than on a small one.

## Other rules
- A cut that only touches a boundary or itself on the way, or runs along one, is refused as a crossing.
- An outline that crosses or touches itself is refused. It may go either way around, and may repeat its first point at the end.
- A merge removes the junction at each end of the old boundary if that now only breaks a straight line, and no ditch starts or changes there. The junction stays if no edge number is free.
- A boundary has at most one ditch, and digging another there is refused. A ditch's boundaries needn't be connected, and every ditch counts as water.
- The land outside the district is nobody's neighbor, and no route goes through it.
- A split needs one free edge number for each leg of its path, and two for each new junction. Otherwise it's refused as `full`.
- A bend replaces a boundary with two that meet at the given point, and the triangle between them passes from the field on the point's side to the other. Both fields keep their handles, and the junctions at both ends stay.
- A bend through a point that's exactly on the boundary is the same as adding a junction, refusals included.
- A bend through any other point is refused for the first of these that's true: the boundary is on the outer border, it has a ditch, the new lines don't stay inside the field on the point's side, or fewer than two edge numbers are free.
- A bend doesn't take a ditch along. The caller can fill it in, bend, and dig the two new boundaries, or the old one again if the bend is refused.
- New lines that only touch that field's border on the way are refused as a crossing. So is a point that's in line with the boundary but past its end, since the two lines would overlap. Lines that go around the whole field are refused as `would_swallow`.
- A map may wear out, since an edge number retires after 256 uses. A loaded map has none retired.
- A merge over a ditch is refused. The caller can fill in that stretch first.
- A field doesn't count itself among the fields crossed, so one beside a ditch crosses 0.
- A loaded map's junctions are exactly the points that its plan's outlines and runs list. One that lies partway along a side divides it for the fields on both sides.
- A run's ditch is dug along the whole of each leg. Runs of one ditch may repeat a stretch, and different ditches may meet or cross at a junction.
- A plan is refused whole if it has no parcels, a bad outline, two parcels that share any area, a gap (even one that's closed only at a corner), parcels that no chain of neighbors joins, a bad run, different ditches on one length of boundary, or more boundaries than the edge limit. If it has several mistakes, any one is given.
- Loading gives the fields in the plan's order, and writing gives the parcels in the order of `fields()`. The edge limit doesn't carry over.
- Rule 14 isn't asked of an edge handle. After a load or an undo, an old one may name another boundary.
- Loading and writing take time roughly in step with the number of points, whatever the parcels' shapes and order.
