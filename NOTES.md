# Notes

## Open questions
None.

## Rules that must always hold
1. Every point that I give is in the mesh, exactly where I put it.
2. A band or a fork uses every corner of its loops and no other vertex. It has exactly as many
   triangles as its loops have corners, plus two for each seam.
3. Each loop has exactly one band, cap or fork above it, and exactly one below. So unless I ask for
   stitching, no loop joins more than one loop above it, or more than one below.
4. No edge belongs to more than two triangles of a band or a fork. No other such wall between the
   same loops, tied by the same seams, has less area, beyond rounding.
5. Where a loop starts, and which way it runs, changes no pairing, seam, triangle, area or flag.
6. The surface has no gaps, caps face out, and so does every band or fork that isn't tangled: away
   from the inside of its loops, or towards it for a hole.
7. Where one loop seems to become several, I'm told, and I'm told whether it was stitched.
8. When two free loops are equally likely partners, the one that I gave first is joined.
9. A band or a fork is called tangled just if it crosses or touches itself between its levels.
10. Except at its own two ends, a seam touches no loop and no other seam on its level.
11. Whenever I get a mesh, every pair that I named has a band in it. The order of my pairs, and of
    the two loops in a pair, changes nothing in the mesh.
12. No branch has one limb inside another, and no two bands clash unless I named both. README.md
    says which pairs clash, and which count.
13. Two solids that overlap are never both capped towards each other, unless their pair clashes with
    one that counts.
14. No band or fork loses its shape just because its levels are far apart. At any distance, a band
    between a loop and its copy straight above is the upright prism, and isn't tangled.

## Other rules
- Overlap is of all the area inside a loop, holes included, so a pipe can lean by more than its
  wall's thickness. An open wall, shaped like a C or a U, ends if it moves clear of itself, unless I
  name it in a pair.
- An overlap under the rounding cutoff can tie with a pair anywhere on its two levels, so a loop far
  away can decide whether a sliver is joined.
- A loop whose overlaps with several count is flagged even if each of them has a partner of its own.
- A pair that counts rules out those that clash with it, even if it isn't joined.
- A branch that isn't stitched leaves no seams in the way of later ones.
- Seams aren't chosen again if every wall round them pinches, though others might have allowed one.
- If there are several reasons to refuse a pair, I'm given the first in README.md's table.
- Any two solids can be named, however they're nested. As with a post that's joined by overlap, the
  band may then pass through the cap of the hole that the post stands in.
- Whether the loops round two named holes are joined is judged with all my good pairs, even those
  after a bad one, and with none of the bad ones.
- A loop inside a hole is solid again.
- A level with no loops is a gap, and the loops on both sides of it are capped.
- A loop that joins nothing on either side becomes a flat sheet, with a cap on each face.
- Of equal points in a row, all are in `vertices`, but triangles use only one.
