# Reviews

## 2027-01-08, at 60c5654

**No bug found.**

### What I tried
- The ticket's seven cases, from a separate caller.
- An independent judge with exact arithmetic, on 5,900 random maps. They were on small grids full of ties, some sheared or stretched to the ends of `i32`. Of 1.1 million splits, bends and merges, 138,000 were accepted, including 1,400 cuts of more than 16 legs. The judge agreed on what's refused, and on every area, walk, neighbor, ditch and route. No refusal changed the map, and no expired edge handle came back.
- 148,000 plans, most of them damaged. Each mistake given was true, and each accepted plan made just its own map. The random maps were also written out and loaded again, through JSON and bytes.
- Large plans: a grid of 4,190,512 boundaries, fans of 2 million wedges, 500,000 nested L shapes, and a million strips under a million overlapping runs. Each loaded in under 3 s, and read back the same. Bending all 978,600 inner fences of a grid took 0.2 s.
- A saved plan cut short at every byte, and JSON with fractions, numbers out of range and repeated keys. All were refused.

### For the owner to decide
Each of these is documented, and could still hurt a user. W, E and the fence are as in the ticket on bending.

1. **After a map is renewed, an old handle can silently mean another field or boundary.** Load four parcels in a row, of twice-areas 200, 400, 800 and 1600. Merge the second into the first, and load the map's plan. The third field's old handle now names the field of 1600, and 4 of the 10 old boundary handles name other boundaries. README.md says to drop them, but a caller who forgets works on the wrong land. Should they be refused?
2. **A field can't be cut at a stake on a slanted outer border.** With W as the whole district, the bend through (12,5) is refused, and so is a cut from (0,5) to (12,5) or (11,5). The ticket asks for this, but it leaves such a side with no way to be cut, short of editing the plan.
3. **Moving a ditch's boundary can lose the ditch.** With a ditch on the fence, the bend through (12,5) is refused (NOTES.md's open question). README.md says to fill in, bend and dig. If that bend is refused, as it is through (20,5), the ditch is gone until the caller digs it again.
4. **With no ditch on the map, each `route_to_water` still searches all of it.** Take one strip with 40,000 plots along its side, and no runs. Asking for each field's route took 98 s, and every answer was none. `distances_to_water` is the quick way.
5. **Bending many fences into one long field takes quadratic time.** On that map, bending all 40,000 fences into the strip took 36 s, and into the plots 0.02 s. That's within the ticket's "as long as splitting one of its two fields".
6. **A map with a low edge limit wears out.** With a limit of 1,000, a square was split and merged 36,344 times, and then refused the split though it had four boundaries. The ticket on plans accepted this, but renewing the map leads to item 1.
