# Reviews

## 2027-01-08, of f792f12
Two bugs, neither of them in naming pairs. Below, [a,b,c,d] is the rectangle from (a,b) to (c,d),
Q(r) is [-r,-r,r,r], and levels are at heights 0 and 1 unless a case says otherwise.

### What I tried
- The ticket's cases 1 to 6, which give its figures, and a hull of 19 thin sections named in a chain.
- About 130,000 drawn stacks of nested loops on small grids, with and without stitching and pairs,
  against my own model of README.md and NOTES.md. They agree on joins, flags, seams, refused pairs,
  least band areas and caps. Every surface was closed, and no cut through an untangled wall met
  itself. Reversing or restarting loops, repeating points, shuffling pairs and scaling by 2^±190
  moved no triangle. I didn't check that forks have the least area, or that a tangle is always real.
- About 590,000 small levels, good and bad, and 48,000 turned, stretched or far-off stacks. None of
  the first was wrongly accepted or refused, and none of the second panicked or left a gap.
- Prisms, tips, empty input, extreme heights and ids, and the times for dense, spiral, concentric,
  combed and many-limbed stacks.

### Bugs
1. **A long, straight rod comes out twisted and thin in the middle, with no warning.**
   - Input: the same loop at heights 0 and 100000, with the 200 corners
     (0.0625 cos(2πi/200), 0.0625 sin(2πi/200)). That's 100 m of optical fiber, in mm.
   - Right: the upright prism, of volume 1226.98. No band between equal loops has less area.
   - Seen: volume 1146.07, which is 6.6% short, and `is_tangled` is false. With radius 1 and 1,000
     corners, it's 0.6% short at height 1e5, 6% at 1e6 and 20% at 1e7, and none is flagged. At 1e6
     some edges join corners that are 66° apart. [0,0,1,1] at heights 0 and 1e8 comes out tangled,
     with two thirds of its volume.
   - It takes a gap many thousands of times the loop's width. The area is only a few parts in 10^14
     over the least, so the harm is to the shape and the volume.
2. **A post in one of a branch's pipes is listed as a limb, and the branch then isn't stitched.**
   - Input, asking for stitching: [0,0,13,5] with the holes [1,1,6,4] and [9,1,12,4], under
     [0,0,7,5] and [8,0,13,5] with the same two holes, and the post [10,2,11,3] in the second.
   - Right: two limbs, a fork of area 66.0040, and a band for each hole. That's what it gives with no
     post, or with the post [3,2,4,3] in the first pipe. NOTES.md says that "a pipe isn't said to
     branch into a post that stands in it", though the rule before those words covers only the
     likeliest limb.
   - Seen: three limbs, one of them the post, `is_stitched` false and no fork. The second pipe is
     left as a separate piece, and its bore is capped shut. The post is listed as a limb without
     stitching too.

### For the owner to decide
README.md or NOTES.md allows each of these. I saw each, and each could hurt a user.
- **A hole that moves clear of itself is sealed, and nothing flags it.** In the ticket's case 5 with
  no pair, the bore vanishes and the volume is 60. The same befalls a small bore in a leaning rod.
- **A post can be joined to the outside of its own pipe, unflagged.** Q(10), Q(9), Q(6) under Q(7),
  Q(6), Q(4) gives one band, from the lower post to the upper pipe. Naming the two outer loops joins
  the pipe and its bore, but leaves both posts capped, though they're free and overlap.
- **A ring is joined to a loop that lies wholly over its hole.** Q(10) with the hole Q(9), under
  Q(1), becomes a solid of volume 148, unflagged.
- **Parts can pass through each other with none called tangled.** Put [0,0,10,1] and [0,2,10,3] on
  both levels, and name them crosswise. Without any pair, a post's band can run through a cap.
- **A seam can lie along a cap's edge, so that four triangles share it.** Stitch [0,0,9,4] on both
  levels, with the hole [1,1,8,3] under the holes [1,1,3,3] and [6,1,8,3].
- **A Y-shaped pipe has one bore shut** if its wall and bore split together, as in the ticket's case
  4 with stitching and no pair. The bore's branch does say that it isn't stitched.
- **A tip that's too small is dropped, unflagged,** though NOTES.md says to give a small loop for
  one. Q(500) under Q(5e-9) is a pyramid, and under Q(5e-10) it's two flat sheets.
- **Two slow cases.** Two limbs of 10,000 corners that a loop hides from each other take 137 s to be
  left unstitched, against 0.03 s without asking. Two levels of 90,000 squares take 43 s in a
  column, and 0.4 s in a row.

## 2027-01-08, of 10643fd
One new bug. The code hasn't changed since the review above, so its two bugs are still open. The
notation is the same.

### What I tried
- The two things that the last review left. About 4,800 forks had the least area of any wall that
  doesn't pinch, by my own search, even where the trunk has barely enough corners. For about 2,100
  bands and forks, 60 of them tangled, `is_tangled` agreed with my own exact test. Many had corners
  within rounding of a line or of each other, and their caps faced out and had the exact area.
- Solids whose shape I know, traced by marching squares in 74 slices, at four tilts each: a ring,
  linked rings, a tube, a foam, a shell, and a whole or cleft ball in a shell. Every surface was
  closed. The balls led to the bug below, and the tube to the first gap.
- The same part alone and inside another, and zeros of both signs.
- Times for woodpiles, heat sinks, mirrored combs and squares with many corners in line, both
  upright and turned. None took over 9 s. slow/importer.sh passes.

### Bug
1. **A post that narrows or splits inside a straight pipe is cut off, and nothing is flagged.**
   - Input: the pipe Q(10) with the hole Q(9) on both levels, and in it the post Q(8) under Q(6).
   - Right: three bands, and volume 273.3333. That's the pipe's 76 and the post's 197.3333, which
     each gives alone. The two posts overlap, and neither has any other partner.
   - Seen: two bands, and volume 76. The post is two flat sheets, with or without stitching. It's
     joined if only the pipe's outside is changed, to Q(11). A closer fit needs less taper: in Q(10)
     with the hole Q(9.8), it's lost between Q(9.6) and Q(9.2).
   - A branch is lost too. In the first pipe, put Q(8) under [-8,-8,-1,8] and [1,-8,8,8], and ask
     for stitching. Alone, or if the pipe's outside is Q(13), that's a listed branch with a fork of
     area 208.0428. Here `branches` and `forks` are empty, and the volume is 76 and not 321.3333.
     That breaks NOTES.md's rule 7, "Where one loop seems to become several, I'm told".
   - It happens to ordinary slices. Take a ball of radius 8.5 in a shell of radii 9.5 and 10, all
     centered on the origin, as circles of 64 corners at each whole height from -9 to 9. The ball's
     slices at ±7 and ±8 are loose sheets, and its volume is 2259.93, against 2539.88 alone.
   - This fits the letter of NOTES.md's "A loop isn't matched with those that lie inside or round
     its likeliest one", but README.md's "Which loops are joined" has no such exception. The last
     review left a like case to the owner, where the pipe changed too. Here the pipe doesn't change
     and is rightly joined, so there's no doubt which loops belong together. Naming the two posts
     joins them, but naming the pipe or a limb doesn't get the branch flagged.

### For the owner to decide
README.md or NOTES.md allows each of these. I saw each, and each could hurt a user.
- **A window in a pipe's side plugs its bore at both ends of the window, unflagged.** Put Q(10) with
  the hole Q(9) at heights 0, 1, 3 and 4. At height 2, give that ring as one C-shaped loop, with
  [9,-1,10,1] cut out. The bore is capped at heights 1 and 3, and the volume is 734.67, where the
  whole pipe's is 304. A hole can't be named with the C, and stitching changes nothing. A plain open
  tube that's sliced 29° off its axis likewise comes out as a sealed cavity.
- **A post is joined to the outside of its pipe in ordinary slices too.** Give the ball above a
  radius of 9, and eight bands run between it and the shell's outside, with none flagged.
- **A loop whose last point is its first, but for rounding, may be refused.** The 25 points
  (cos a, sin a), with a = 3° + 2πi/24 for i from 0 to 24, gave "crosses or touches itself". So did
  67 of the 360 whole degrees as a start. Leaving out the last point cures it.
