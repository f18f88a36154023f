# Notes

## Open questions
- **May a map wear out?** SPEC.md's district "keeps splitting and merging", and 32-bit handles can't last forever. Here an edge number retires after 256 uses, so that no old handle ever works again. So even a square is `full` for good after 153 million splits and merges, or after 36,000 with an `edge_limit` of 1,000. If the limit counted only current boundaries, every map would have the longer life, but could grow to 200 MB. If generations started over, a map would last forever, but rule 7 would go.
- **May a field surround another?** SPEC.md doesn't say. A quad-edge face has one border, so here a field is a simple polygon, and a merge that would close a ring around other land is refused.
- **What becomes of a ditch between two fields that merge?** The merge is refused, so that nobody loses water by accident. The caller can fill in that stretch first.
- **Does a field count itself among the "fields crossed"?** Here it doesn't, so a field beside a ditch crosses 0.

## Rules that must always hold
1. Splitting or merging fields never gains or loses any land, not even half a square unit.
2. No boundary crosses another.
3. A change that's refused leaves the map exactly as it was.
4. Fields are neighbors only if they share a length of boundary. A corner isn't enough, for a neighbor or for a ditch.
5. A ditch stays where it was dug, and lists exactly the fields beside it, however they're split and merged.
6. No way to water crosses fewer fields than the route that I'm given.
7. A handle that I kept never comes to mean some other boundary or field, and works for as long as that one is there.
8. The reason that a refusal gives is true.

## Other rules
- A cut that only touches a boundary or itself on the way, or runs along one, is refused as a crossing.
- An outline that crosses or touches itself is refused. It may go either way around, and may repeat its first point at the end.
- A merge removes the junction at each end of the old boundary if that now only breaks a straight line, and no ditch starts or changes there. The junction stays if no edge number is free.
- A boundary has at most one ditch, and digging another there is refused. A ditch's boundaries needn't be connected, and every ditch counts as water.
- The land outside the district is nobody's neighbor, and no route goes through it.
- A split needs one free edge number for each leg of its path, and two for each new junction. Otherwise it's refused as `full`.
