# Reviews

The owner has decided items 1 to 10. Items 1, 3, 4 and 7 were fixed, apart from old edge handles, and the others stay as they are.

## 2027-01-08, at 60c5654

**No bug found.**

### What I tried
- The ticket's seven cases, from a separate caller.
- An independent judge with exact arithmetic, on 5,900 random maps. They were on small grids full of ties, some sheared or stretched to the ends of `i32`. Of 1.1 million splits, bends and merges, 138,000 were accepted, including 1,400 cuts of more than 16 legs. The judge agreed on what's refused, and on every area, walk, neighbor, ditch and route. No refusal changed the map, and no expired edge handle came back.
- 148,000 plans, most of them damaged. Each mistake given was true, and each accepted plan made just its own map. The random maps were also written out and loaded again, through JSON and bytes.
- Large plans: a grid of 4,190,512 boundaries, fans of 2 million wedges, 500,000 nested L shapes, and a million strips under a million overlapping runs. Each loaded in under 3 s, and read back the same. Bending all 978,600 inner fences of a grid took 0.2 s.
- A saved plan cut short at every byte, and JSON with fractions, numbers out of range and repeated keys. All were refused.

### For the owner to decide
Each of these is documented, and could still hurt a user. W, E and the fence are as in the ticket on bending.

1. **After a map is renewed, an old handle can silently mean another field or boundary.** Load four parcels in a row, of twice-areas 200, 400, 800 and 1600. Merge the second into the first, and load the map's plan. The third field's old handle now names the field of 1600, and 4 of the 10 old boundary handles name other boundaries. README.md says to drop them, but a caller who forgets works on the wrong land. Should they be refused?
2. **A field can't be cut at a stake on a slanted outer border.** With W as the whole district, the bend through (12,5) is refused, and so is a cut from (0,5) to (12,5) or (11,5). The ticket asks for this, but it leaves such a side with no way to be cut, short of editing the plan.
3. **Moving a ditch's boundary can lose the ditch.** With a ditch on the fence, the bend through (12,5) is refused (NOTES.md's open question). README.md says to fill in, bend and dig. If that bend is refused, as it is through (20,5), the ditch is gone until the caller digs it again.
4. **With no ditch on the map, each `route_to_water` still searches all of it.** Take one strip with 40,000 plots along its side, and no runs. Asking for each field's route took 98 s, and every answer was none. `distances_to_water` is the quick way.
5. **Bending many fences into one long field takes quadratic time.** On that map, bending all 40,000 fences into the strip took 36 s, and into the plots 0.02 s. That's within the ticket's "as long as splitting one of its two fields".
6. **A map with a low edge limit wears out.** With a limit of 1,000, a square was split and merged 36,344 times, and then refused the split though it had four boundaries. The ticket on plans accepted this, but renewing the map leads to item 1.

## 2027-01-08, at 0270e57

**No bug found.** This review looked where the one above didn't.

### What I tried
- What each refusal says, and maps that are nearly full. A new exact judge followed 2.6 million splits, merges, bends and new junctions, of which 220,000 were accepted, on 1,666 maps with edge limits of 8 to 80. Each reason was true, including the points, lines and ditch that it names, and `full` came just when NOTES.md says, even as 555 edge numbers retired. Each map loaded again at a limit of exactly its boundaries, and was refused at one fewer.
- On those maps, the order of boundaries around each junction, walks from links, which junctions a merge removes, and which handles expire. All were right, and 128,000 made-up, damaged or expired edge handles were refused.
- 175,000 outlines given to `ParcelMap(outline)`, including empty, flat, closed and clockwise ones. The judge agreed on each.
- One small mistake in a large input: 1,500 combs of 256 to 900 teeth with a corner moved, and 1,000 shuffled plans of up to 3,300 parcels with one missing, listed twice, inside another or off by a sliver, or a row missing. Each mistake was found at the right place, and the inputs that were still good were accepted.
- Saved JSON with `runs` missing, misspelled or null, with a negative ditch, and with the plan twice. All were refused.
- Other callers. README.md's three examples prove and run in a new project, and `stet release` passes. Built for JavaScript and for Wasm, a caller gave the native answers to 160,000 calls, including at the ends of `i32`.
- Long jobs. A million fields merged in random order, in 2.8 s, into one with four corners and the whole area. Two million different ditches were dug and filled in, in 1.5 s. A map with the default limit lasted for 153 million splits and merges, and was then refused as `full` with its area intact.

### For the owner to decide
Each of these is documented or follows from what is, and could still hurt a user. The numbers go on from the review above.

7. **After an undo, a handle can silently mean other land.** Take the field (0,0) (90,0) (90,50) (0,50), and keep a copy of the map. Split it along (30,0) (30,50), which gives a new field of twice-area 6000. Put the copy back, and that field's handle is refused. Now split along (0,10) (90,10), and the handle works again, for a field of 1800. Only a comment in parcels.stet says that a handle is for a *later* copy. This is item 1's harm, with no saving or loading.
8. **A merge can remove a stake that the caller placed.** On the square (0,0) to (10,10), add a junction at (5,0), split along (5,0) (5,10), and merge the halves. The junction at (5,0) is gone, though it was there before the split. NOTES.md has this rule, but a district may want its surveyed points kept.
9. **Short routes are slow across a field with many neighbors.** Take item 4's strip with 40,000 plots, and dig a ditch along the strip's far side. Each plot's route crosses just the strip, but asking for them all took 23 s, against 0.9 s for 10,000 plots. `distances_to_water` took 3 ms, but it gives no routes.
10. **The order of a merge's arguments can make it thousands of times slower.** On that map, merging each plot in turn into the strip took 0.01 s. Keeping the plot's handle each time took 35 s. README.md says to keep the larger, but that also decides whose handle expires.
