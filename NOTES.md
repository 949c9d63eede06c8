# Notes

## Rules that must always hold
1. Every point that I give is in the mesh, exactly where I put it.
2. A band has exactly as many triangles as its two loops have corners.
3. No loop joins more than one loop above it, or more than one below.
4. No other band between the same two loops has less area.
5. It doesn't matter where a loop starts, or which way round it runs.
6. The surface has no gaps, caps face out, and so does every band that isn't tangled: away from the
   inside of its loops, or towards it for a hole.
7. Where one loop seems to become several, I'm told.
8. When two loops are equally likely partners, the one that I gave first is joined.
9. Where a loop starts, and which way it runs, changes no pairing.
10. A band is called tangled just if it crosses or touches itself between its levels.
11. Where a loop starts, and which way it runs, doesn't change which bands are tangled.

## Other rules
- A band may not pinch shut. Between loops that barely overlap, the least area can belong to two
  cones that meet along one edge, which four triangles would share. That isn't counted as a band,
  so the cheapest one that stays open is returned.
- A loop needs three corners, and one with fewer is refused. To end in a tip, give a small loop.
- A loop inside another is a hole, whichever way it runs, and a loop inside a hole is solid again.
- Loops on one level may not touch. One that crosses or touches itself or another is refused, so
  outlines that follow the edges of pixels and meet at a corner have to be moved apart first.
- Overlap is of all the area inside a loop, holes included, so a pipe can lean by more than its
  wall's thickness. An open wall, shaped like a C or a U, ends if it moves clear of itself.
- An overlap under the rounding cutoff doesn't count unless it ties, however likely it is. A tie
  counts wherever the other pair lies, so a loop far away can decide whether a sliver is joined.
- A hole joins only a hole, and only if the loops round the two are joined. Otherwise it ends, and
  that isn't flagged.
- A loop isn't matched with those that lie inside or round its likeliest one, so a pipe isn't said
  to branch into a post that stands in it.
- A loop that overlaps several is flagged even if each of them has a partner of its own.
- A level with no loops is a gap, and the loops on both sides of it are capped.
- A loop that joins nothing on either side becomes a flat sheet, with a cap on each face.
- Of equal points in a row, all are in `vertices`, but triangles use only one.
