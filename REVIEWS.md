# Reviews

## 2027-01-08, of f792f12
Two bugs, neither of them in naming pairs. Below, [a,b,c,d] is the rectangle from (a,b) to (c,d),
Q(r) is [-r,-r,r,r], and levels are at heights 0 and 1 unless a case says otherwise.

### What I tried
- The ticket's cases 1 to 6, which give its figures, and a hull of 19 thin sections named in a chain.
- About 130,000 drawn stacks of nested loops on small grids, with and without stitching and pairs,
  against my own model of README.md and NOTES.md. They agree on joins, flags, seams, refused pairs,
  least band areas and caps. Every surface was closed, and no cut through an untangled wall met
  itself. Reversing or restarting loops, repeating points, shuffling pairs and scaling by 2^±190
  moved no triangle. I didn't check that forks have the least area, or that a tangle is always real.
- About 590,000 small levels, good and bad, and 48,000 turned, stretched or far-off stacks. None of
  the first was wrongly accepted or refused, and none of the second panicked or left a gap.
- Prisms, tips, empty input, extreme heights and ids, and the times for dense, spiral, concentric,
  combed and many-limbed stacks.

### Bugs
1. **A long, straight rod comes out twisted and thin in the middle, with no warning.**
   - Input: the same loop at heights 0 and 100000, with the 200 corners
     (0.0625 cos(2πi/200), 0.0625 sin(2πi/200)). That's 100 m of optical fiber, in mm.
   - Right: the upright prism, of volume 1226.98. No band between equal loops has less area.
   - Seen: volume 1146.07, which is 6.6% short, and `is_tangled` is false. With radius 1 and 1,000
     corners, it's 0.6% short at height 1e5, 6% at 1e6 and 20% at 1e7, and none is flagged. At 1e6
     some edges join corners that are 66° apart. [0,0,1,1] at heights 0 and 1e8 comes out tangled,
     with two thirds of its volume.
   - It takes a gap many thousands of times the loop's width. The area is only a few parts in 10^14
     over the least, so the harm is to the shape and the volume.
2. **A post in one of a branch's pipes is listed as a limb, and the branch then isn't stitched.**
   - Input, asking for stitching: [0,0,13,5] with the holes [1,1,6,4] and [9,1,12,4], under
     [0,0,7,5] and [8,0,13,5] with the same two holes, and the post [10,2,11,3] in the second.
   - Right: two limbs, a fork of area 66.0040, and a band for each hole. That's what it gives with no
     post, or with the post [3,2,4,3] in the first pipe. NOTES.md says that "a pipe isn't said to
     branch into a post that stands in it", though the rule before those words covers only the
     likeliest limb.
   - Seen: three limbs, one of them the post, `is_stitched` false and no fork. The second pipe is
     left as a separate piece, and its bore is capped shut. The post is listed as a limb without
     stitching too.

### For the owner to decide
README.md or NOTES.md allows each of these. I saw each, and each could hurt a user.
- **A hole that moves clear of itself is sealed, and nothing flags it.** In the ticket's case 5 with
  no pair, the bore vanishes and the volume is 60. The same befalls a small bore in a leaning rod.
- **A post can be joined to the outside of its own pipe, unflagged.** Q(10), Q(9), Q(6) under Q(7),
  Q(6), Q(4) gives one band, from the lower post to the upper pipe. Naming the two outer loops joins
  the pipe and its bore, but leaves both posts capped, though they're free and overlap.
- **A ring is joined to a loop that lies wholly over its hole.** Q(10) with the hole Q(9), under
  Q(1), becomes a solid of volume 148, unflagged.
- **Parts can pass through each other with none called tangled.** Put [0,0,10,1] and [0,2,10,3] on
  both levels, and name them crosswise. Without any pair, a post's band can run through a cap.
- **A seam can lie along a cap's edge, so that four triangles share it.** Stitch [0,0,9,4] on both
  levels, with the hole [1,1,8,3] under the holes [1,1,3,3] and [6,1,8,3].
- **A Y-shaped pipe has one bore shut** if its wall and bore split together, as in the ticket's case
  4 with stitching and no pair. The bore's branch does say that it isn't stitched.
- **A tip that's too small is dropped, unflagged,** though NOTES.md says to give a small loop for
  one. Q(500) under Q(5e-9) is a pyramid, and under Q(5e-10) it's two flat sheets.
- **Two slow cases.** Two limbs of 10,000 corners that a loop hides from each other take 137 s to be
  left unstitched, against 0.03 s without asking. Two levels of 90,000 squares take 43 s in a
  column, and 0.4 s in a row.
