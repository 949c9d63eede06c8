# Notes

## Open questions
None.

## Rules that must always hold
1. Every point that I give is in the mesh, exactly where I put it.
2. A band has exactly as many triangles as its two loops have corners.
3. Each loop has exactly one band, cap or fork above it, and exactly one below. So unless I ask for
   stitching, no loop joins more than one loop above it, or more than one below.
4. No other band between the same two loops has less area, beyond rounding.
5. It doesn't matter where a loop starts, or which way round it runs.
6. The surface has no gaps, caps face out, and so does every band or fork that isn't tangled: away
   from the inside of its loops, or towards it for a hole.
7. Where one loop seems to become several, I'm told, and I'm told whether it was stitched.
8. When two free loops are equally likely partners, the one that I gave first is joined.
9. Where a loop starts, and which way it runs, changes no pairing.
10. A band or a fork is called tangled just if it crosses or touches itself between its levels.
11. Where a loop starts, and which way it runs, doesn't change which bands are tangled.
12. A fork uses every corner of its loops and no other vertex. It has exactly as many triangles as
    its loops have corners, plus two for each seam.
13. Where a loop starts, and which way it runs, changes no seam and moves no fork's triangle.
14. Except at its own two ends, a seam touches no loop and no other seam on its level.
15. No edge belongs to more than two of a fork's triangles, and no other such wall between its trunk
    and its tied limbs has less area.
16. Whenever I get a mesh, every pair that I named has a band in it.
17. The order of my pairs, and of the two loops in a pair, changes nothing in the mesh.
18. No branch has one limb inside another, and no two bands clash unless I named both. README.md
    says which pairs clash, and which count.
19. Two solids that overlap are never both capped towards each other, unless their pair clashes with
    one that counts.
20. No band or fork loses its shape just because its levels are far apart.
21. A band between a loop and its copy straight above is the upright prism, untangled, however far
    apart they are.

## Other rules
- A band may not pinch shut. Between loops that barely overlap, the least area can belong to two
  cones that meet along one edge, which four triangles would share. That isn't counted as a band,
  so the cheapest one that stays open is returned.
- A loop needs three corners, and one with fewer is refused. To end in a tip, give a small loop.
- A loop inside another is a hole, whichever way it runs, and a loop inside a hole is solid again.
- Loops on one level may not touch. One that crosses or touches itself or another is refused, so
  outlines that follow the edges of pixels and meet at a corner have to be moved apart first.
- Overlap is of all the area inside a loop, holes included, so a pipe can lean by more than its
  wall's thickness. An open wall, shaped like a C or a U, ends if it moves clear of itself, unless I
  name it in a pair.
- An overlap under the rounding cutoff doesn't count unless it ties, however likely it is. A tie
  counts wherever the other pair lies, so a loop far away can decide whether a sliver is joined.
- A hole joins only a hole, and only if the loops round the two are joined, by a band or as a fork's
  trunk and limb. Otherwise it ends, and that isn't flagged.
- A loop whose overlaps with several count is flagged even if each of them has a partner of its own.
- A pair that counts rules out those that clash with it, even if it isn't joined.
- A branch is stitched only if I ask, none of its limbs is itself flagged towards the trunk's level,
  none of its loops is in a pair that I named between those two levels, and it has seams and a wall.
  Otherwise it leaves no seams, and its trunk joins one limb at most.
- Seams are taken from the shortest up, and equals go by their lesser end and then the other. They
  aren't chosen again if every wall round them pinches, though other seams might have allowed one.
- Branches take their seams from the bottom of the stack up, and on one level in the order given.
- Only solids clash, so naming two holes rules out no pair of solids.
- A pair is refused if a loop doesn't exist, their levels aren't neighbors by height, one is a hole
  and the other isn't, an earlier pair gives either another partner on that side, or they're holes
  and the loops round them aren't joined. The first of those reasons that applies is given.
- Any two solids can be named, however they're nested. As with a post that's joined by overlap, the
  band may then pass through the cap of the hole that the post stands in.
- Whether the loops round two named holes are joined is judged with all my good pairs, even later
  ones, and with none of the bad ones.
- A level with no loops is a gap, and the loops on both sides of it are capped.
- A loop that joins nothing on either side becomes a flat sheet, with a cap on each face.
- Of equal points in a row, all are in `vertices`, but triangles use only one.
