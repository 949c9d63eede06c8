# skinning
This Stet package builds a closed surface of triangles through a stack of cross-section outlines,
such as a hull's sections or the traced slices of an object.

You give it **levels**, each with a height and some closed **loops**. It decides by their overlap
which loops continue into which, and joins each two with the **band** of triangles that has the
least area. It closes a loop that ends with a flat **cap**. Where one loop seems to become several,
it reports a **branch**, from a trunk to its limbs. If you ask, it **stitches** the branch into one
solid, by a wall that's called a **fork**.

Start with [how to skin a stack](#how-to-skin-a-stack), and
[what's proved and what's only tested](#whats-proved-and-whats-only-tested). The [rules](#rules),
the [limits](#limits) and the [speed](#speed) follow, and then a [map of the code](#the-code).

## How to skin a stack
Add the package to your project with `stet add PATH_TO_THIS_FOLDER local/skinning`, and call `skin`:

```stet
import local/skinning { Level }
import vectors { vec2 }

fn main() {
  base = [vec2(0.0, 0.0), vec2(6.0, 0.0), vec2(6.0, 2.0), vec2(0.0, 2.0)]
  tower = [vec2(0.0, 0.0), vec2(3.0, 0.0), vec2(3.0, 2.0), vec2(0.0, 2.0)]
  turret = [vec2(4.0, 0.0), vec2(5.0, 2.0), vec2(6.0, 0.0)]
  mesh = skinning.skin([
    Level { height: 0.0, loops: [base] },
    Level { height: 1.0, loops: [tower, turret] },
    Level { height: 4.0, loops: [tower, turret] },
  ])

  Console.print("{mesh.vertices.size} vertices, {mesh.triangles().size} triangles")
  for branch in mesh.branches {
    Console.print("{branch.trunk} seems to branch into {branch.limbs.size}")
  }

  for band in mesh.bands {
    if band.is_tangled { Console.print("the band above {band.lower} passes through itself") }
  }
}
```
```text
18 vertices, 28 triangles
loop 0 of level 0 seems to branch into 2
```

Levels can come in any order. A loop has three or more corners, starts anywhere and runs either way,
and a loop inside another is a hole. If the levels [can't be used](#what-is-refused), `skin` fails
with a `Problem` that says why. Otherwise it returns a `Mesh`:

| In the Mesh | What it is |
|-|-|
| `vertices` | Every point in the order that you gave it, with its level's height as z |
| `triangles()` | The whole surface, as three indexes each, counterclockwise as seen from outside |
| `bands` | Each joined pair: its `lower` and `upper` loops, `triangles`, `area` and `is_tangled` |
| `caps` | Each flat lid: its `rim`, `openings`, `side` and `triangles`. Leave some out for an open hull |
| `branches` | Each `trunk` that overlaps several `limbs` on the level to one `side`, `:above` or `:below`, and whether it `is_stitched` |
| `forks` | Each stitched branch: its `trunk`, `limbs`, `side`, `seams`, `triangles`, `area` and `is_tangled` |

`skin` also has two options:
- With `stitch_branches: true`, it [stitches branches](#stitching-branches). Without that, a branch
  is only flagged: the trunk joins one limb at most, and a limb that joins nothing is capped.
- With `pairs`, you [name loops to join](#naming-pairs), whether or not they overlap.

Before you print a part or take its volume, look at its `branches`, and at `is_tangled` on each band
and fork, which says that it passes through itself. Read the [limits](#limits) too, since there are
shapes that come out wrong with no flag.

For a larger example, demo/main.stet skins a forked, hollow vase in one piece, and prints it as an
OBJ file for any 3D viewer. Run this in the package's folder:

    stet build demo/main.stet -o tmp/demo && tmp/demo > tmp/vase.obj

## What's proved, and what's only tested
It's proved that no point is moved, and that each loop has just one part on each side of it. **The
surface's shape is only tested:** that it's closed and faces out, that caps are filled, that bands
and forks have the least area, and that tangles are flagged. The [rules](#rules) explain the seams,
clashes and pinches that these lists mention.

### Proved
`skin` never loops forever, and whenever it returns a mesh:
- Its vertices are exactly the given points, unmoved and in order.
- Every triangle's indexes are within the vertices.
- Each loop has exactly one band, cap or fork above it, and exactly one below.
- Each pair that you named has a band.
- Each band goes from one level to the next one up.
- Each band has as many triangles as its two loops have corners. They use every one of those corners
  and no other vertex, and each triangle reaches from one loop to the other.
- Each fork's limbs are on the level just above its trunk or just below, as its `side` says.
- Each fork has one seam fewer than limbs, and as many triangles as its loops have corners, plus two
  for each seam. The triangles use every one of those corners and no other vertex.
- There are no forks unless you ask for stitching.
- A cap's triangles use only the corners of its rim and openings.

Which loops it chooses to join, flag and stitch is only tested, apart from three steps. Each is
proved for whatever list of overlaps it's handed, but not that the list is right or that its answer
reaches the mesh:
- No two pairs that count clash unless you named both, and a pair that doesn't count clashes with
  one that does. That supposes that the loops' nesting was found rightly.
- Pairing joins only loops that overlap or are named, and never leaves two that overlap both free.
- Flagging marks a loop as a trunk just if it has several overlaps on one side.

These refusals are proved to be true of your input: a bad or repeated height, a bad coordinate, too
few corners, a named loop that doesn't exist, and a pair whose levels aren't neighbors. A refused
pair is always one that you named. The other refusals are only tested, and so is that good input
gets a mesh.

### Only tested
- Good input is accepted and bad input refused.
- The right loops are joined, flagged and capped. That's compared with a plain model of the rules,
  on loops that nest differently on each level.
- The same goes when you name pairs, and the first bad one is refused, for the right reason.
- No branch has one limb inside another, and no two bands clash unless you named both. Two solids
  that overlap aren't both capped towards each other, unless they clash with a pair that counts.
- Reordering, turning round or repeating your pairs changes nothing in the mesh.
- Loops that are apart aren't joined unless you name them, even combs with thousands of teeth.
- Ties and near ties go by [the rule](#which-loops-are-joined). That's compared with areas in exact
  fractions.
- A band is an open tube, its `area` is right, and no other has less. That's compared with trying
  every band for loops of up to five corners, and with a plain search that allows no pinch for
  stars, spirals, combs and other loops of a few dozen.
- Reversing a loop, changing its start or repeating a point moves no triangle, and changes no area,
  no branch, no seam and no `is_tangled`.
- Bands and forks keep their shape at any distance. A long one still has the least area when it's
  squashed, a round taper is a frustum, and a loop and its copy make an untangled, upright prism.
- The surface is closed, and each cap covers its area exactly once.
- A band is called tangled just if it meets itself. That's compared with cutting it at every height
  that could matter, for small loops on a grid, which are also stretched to extreme sizes.
- The right branches are stitched and say so, by the right seams. That's compared with sorting every
  pair of corners, for small loops on a grid, which are also scaled to extreme sizes.
- A fork doesn't pinch, its `area` is right, no other has less, and it's called tangled just if it
  meets itself. That's compared with a plain search of every wall, and with cutting it.
- Caps face out, and so does every band or fork that isn't tangled.
- Loops that mix the largest and smallest numbers reach none of the panics.

### Where it could panic
Every index and sum of integers in the package's own code is proved to be in range. Six things are
assumed and not proved. It checks them as it runs, and panics if one is false. No input is known to
cause that.

| In geometry/ | It assumes that |
|-|-|
| wall.stet | The cheapest band or fork has a finite area, so it can be traced back |
| cap.stet | An edge that ends bounds a region that's being filled |
| nesting.stet | An edge that ends is one that the sweep is crossing |
| plane.stet | A coordinate is a whole multiple of the unit that was chosen for exact sums |
| exact.stet | An edge that isn't upright has some width |
| exact.stet | Loops have some area, and share no more than they have |

`stet add` checks the proofs of those indexes and sums, which can take a minute or so at first. It
also mentions two loops that may not terminate. The proof that `skin` ends covers both.

## Rules
### What is refused
`skin` fails with a `Problem` that names the level or the loop if two levels have the same height,
a loop has too few corners, or a loop crosses or touches itself or another on its level. So that
areas can be computed, it also refuses a number that isn't within ±1e60 and a loop whose area is
under 1e-120.

A point that's repeated in a row, or at both ends of a loop, is allowed, and counts as one corner.

### Which loops are joined
After any that you name, pairs are joined from the likeliest down. A pair's likeness is the area
that its loops share, over the area that they cover. Pairs that are exactly as likely, for the
floats that you gave, always tie. A tie goes to the pair whose lower loop was given first, and then
to the one whose upper loop was, so you can choose which side of a symmetric branch is joined.

Where two likenesses differ by less than 1 part in 10^15 (or by less than 1e-300), either pair may
win. Beyond that, the likelier one does.

Loops that only touch don't overlap, so they're neither joined nor flagged. Nor do loops whose
shared area is as small as a rounding error (a few parts in 10^12 of the box round both, or more if
they're very jagged), unless they tie with another pair of solids, or of holes, that does overlap.

A hole joins only a hole, and only if a band or a fork joins the loops round the two.

### Posts in pipes
A post is a solid that stands in a pipe's bore. Whatever overlaps it overlaps the pipe's outer loop
too, so not every overlap counts. Between two levels, two pairs of solids **clash** if they share a
loop, and one of their other two loops lies inside the other. They also clash if one pair's loop is
inside the other pair's on one level, and round it on the other. Inside means at any depth.

- A pair that you named always counts, ahead of the rest, but makes a limb only if it overlaps.
- The other overlapping pairs are taken from the likeliest down, with ties as above. Each counts
  unless it clashes with one that already counts.
- A pair that doesn't count isn't joined or flagged, and rules out no other.

### Naming pairs
To join loops that don't overlap, or to overrule a guess, name them as the mesh does:

```stet
import local/skinning { Level, LoopId, Mesh }
import vectors { vec2 }

// Joins each section's first loop to that of the next, if they're listed in order of height.
fn plating(sections: [Level]) -> Mesh {
  var pairs = List<skinning.Pair>()
  for level in 1..sections.size {
    pairs.push((LoopId { level: level - 1, index: 0 }, LoopId { level, index: 0 }))
  }

  skinning.skin(sections, pairs: pairs)
}

fn main() {
  // A thin plate that leans so far that no section overlaps the next.
  plate = [vec2(0.0, 0.0), vec2(10.0, 0.0), vec2(10.0, 1.0), vec2(0.0, 1.0)]
  sections = [0.0, 1.0, 2.0].map(height => Level {
    height,
    loops: [plate.map(at => at + vec2(0.0, 2.0 * height))],
  })

  Console.print("{skinning.skin(sections).bands.size} bands by overlap")
  Console.print("{plating(sections).bands.size} bands with the pairs named")
}
```
```text
0 bands by overlap
2 bands with the pairs named
```

Each pair gets an ordinary band, which is listed with the others. The order of the pairs, and of the
two loops in each, makes no difference, and a pair that's given twice counts once. The loops that
are still free are then joined by overlap, and holes go on through a named band as through any
other. A pair that doesn't overlap makes no limb of a branch. A pair of solids also rules out those
that [clash](#posts-in-pipes) with it, unless you name them too.

A pair that can't be joined is refused with `:cannot_join(first, second, reason)`. Faults in the
levels are reported first, and then the first bad pair in your list.

| Reason | When |
|-|-|
| `:no_such_loop(id)` | That loop or its level doesn't exist |
| `:not_neighbors` | The loops are on one level, or another level lies between theirs, even an empty one |
| `:hole_and_solid` | One is a hole and the other isn't, so no band could face the right way for both |
| `:already_paired(id)` | An earlier pair gives that loop another partner on the same side |
| `:solids_not_joined` | They're holes, and no band or fork joins the loops round them. Name those too, anywhere in the list |

### The least area
A band has a triangle for each corner of its two loops. It's the wall of least area between them, of
those that don't **pinch**. A wall pinches if an edge is in more than two of its triangles, as where
two cones meet along one edge. Between loops that barely overlap, such cones can have less area.

Levels can be as far apart as you like. Walls are compared by their *extra* area, beyond what their
triangles would have if they all stood upright, so a great height doesn't hide a twist. A band
between a loop and its copy straight above is always the upright prism.

### Stitching branches
With `skinning.skin(levels, stitch_branches: true)`, a branch gets one fork in place of the band
and caps between its trunk and limbs. No vertex is added or moved.

The limbs are tied together by **seams**. A seam is a straight edge from a corner of one limb to a
corner of another, and is listed as two indexes into `vertices`, with the lesser end first. Except
at its ends, it touches no loop on its level, and no earlier seam there, even another fork's. Seams
are taken from the shortest up, by their exact lengths, skipping any whose limbs are already tied.
Equals go by their lesser ends, by x and then y, and then by their other ends. Branches take their
turns from the bottom of the stack up, and trunks on one level in the order given.

Going round the tied limbs, along each seam once each way, makes one outline. The fork is the wall
of least area between that and the trunk, of those that don't pinch. It has a triangle for each
corner of its loops, and two for each seam.

A hole is stitched in the same way, and its fork faces into the hole. Holes go on through a fork
into any of its limbs.

**Look at each branch's `is_stitched`,** since it's still only flagged if:
- Its trunk or one of its limbs is in a pair that you named between those two levels.
- One of its limbs is itself flagged as branching towards the trunk's level.
- Other loops or earlier seams are in the way, so that the limbs can't all be tied. Where a pipe's
  wall and bore both split between the same two levels, no seam can tie the bores. The wall is
  stitched and the bore isn't. To cure that, add a level where only the bore has split.
- Every wall pinches. That's when the limbs whose seams all end at one corner outnumber the trunk's
  corners, so more corners along the trunk's sides cure it.

### Tangled bands and forks
A band or a fork is tangled just if a cut through it, at some height strictly between its levels, is
an outline that crosses or touches itself. One point at one height is enough. Sides that follow each
other and share only their corner don't count, and nor do triangles that meet only at a given
corner. It's judged exactly for the floats that you gave, and a hole is judged as a solid is.

One that's tangled is returned all the same, with `is_tangled` set. One that isn't faces out.

## Limits
### Outlines that may be refused
- **A last point that repeats the first but for rounding may be refused,** since the loop can then
  cross itself. That often happens to a circle that's computed for a whole turn. Leave that point
  out, as a loop closes by itself.
- **Loops on one level may not touch.** Outlines that follow the edges of pixels, and meet at a
  corner, have to be moved apart first.

### Loops that may be joined wrongly, with no flag
- **A ring is joined to a loop that lies wholly over its hole,** since a loop's overlap takes in all
  the area inside it. The band starts from the ring's outside, and the hole is capped.
- **A tip under about 1e-12 of its neighbor's width isn't joined unless you name the two.** A single
  point isn't a loop, so to end in a tip, give a small loop that's well above that size.
- **A post that's likeliest to the outside of a pipe is joined to it,** since outlines alone can't
  tell a pipe that shrinks from a telescope. It happens near the ends of a ball that fits its shell
  closely. To cure it, name the pipe's outer loops on the two levels as a pair.
- **A hole that moves clear of itself is capped.** To cure it, name it and the next one as a pair.
- **A hole that opens to the outside is capped.** A slice through a window in a pipe's side is one
  loop, shaped like a C, so the bore is plugged above and below the window. That can more than
  double the volume. To cure it, cut a hairline slit in each of the pipe's rings, in line with the
  window, so that every slice is one loop.

### Walls that may have the wrong shape
- **Where neighboring outlines are very different, the wall of least area can be tangled.** It can
  even turn the solid inside out, though the volume is usually still positive. Another level there
  usually helps.
- **Parts that pass through each other aren't detected,** since each band and fork is judged alone.
  A hole's band can come out through the solid's, and a band that you name can cross another band or
  a cap. Where a bore splits on the last level of its solid, its fork can meet a cap along the seam.
- **Between loops that don't overlap, a band can be much thinner in the middle, or tangled.**
  Nothing flags a thin one, so add levels between loops that move far.
- **The wall of least area needn't be the straight one.** A round rod that leans by half its radius
  comes out 2% short of its volume. Add levels to such a rod.
- **A long taper can twist if its loops are over about 10^15 times as wide as they're thick.** Where
  the [extra areas](#the-least-area) of two walls are equal but for rounding, either may be
  returned, though their shapes and volumes may differ. Rounding is about 1 part in 10^15, or more
  with many corners, so any part of a wall with as small a share of the extra area can twist.
- **Some branches can't be stitched,** such as a bore that splits together with its pipe.
  [Stitching branches](#stitching-branches) lists them, with the cures.

## Speed
A band between loops of m and n corners takes about m × n × log(min(m, n)) steps and m × n bytes, so
thin out very dense outlines first. A loop and its copy straight above need no such search. A fork
of smooth loops costs about as much as a band of its size. These times are for one core, in a
program that was made by `stet build`:

| Smooth loops | Time |
|-|-|
| Two levels of 200 corners | 2 ms |
| Two levels of 1,000 corners | 60 ms |
| Two levels of 5,000 corners | 1.9 s |
| 300 levels of 800 corners | 12 s |
| 800 corners, stitched to two limbs of 400 | 40 ms |
| 5,000 corners, stitched to two limbs of 2,500 | 2 s |

Only pairs that are too close to call are measured exactly. That adds about 1 ms to a symmetric
branch of 200 corners, and doubles the time for a lattice in which every loop ties four ways.

Naming pairs adds little, even for 100,000 of them. Two holes can only be judged once the solids are
joined, so a refusal takes as long as a mesh if it's of such a pair, or of one that comes after it.

Three kinds of stack are much slower than their size suggests.

**Spiky loops.** Looking for tangles adds next to nothing for smooth loops of hundreds of corners,
and about a fifth for loops of a dozen. It needs 160 bytes for each triangle of the band that's
being judged. But its time grows with the square of the number of long, thin teeth or spikes that
lie close together and aslant of the axes:

| Two levels | Time |
|-|-|
| Combs of 1,000 slanted teeth | 0.3 to 1.1 s |
| A sunburst of 10,000 corners, and 8 corners | 0.2 s |
| A sunburst of 150,000 corners, and 8 corners | 53 s |

**Columns of loops.** Two levels of 90,000 small loops take under half a second in a grid, or in a
row along x. But the time grows with the square of how many loops share an x, so a column along y
takes half a second for 10,000 and 50 s for 90,000. Swap x and y for such a stack.

**Branches that are hard to stitch.** If another loop hides the limbs from each other, every pair of
their corners is tried. And with thousands of limbs there are as many seams to find, and the wall
takes as long as a band to all their corners.

| Two levels | Without stitching | With it |
|-|-|-|
| 9 corners to two limbs of 400, with a loop that hides one from the other | under 1 ms | 0.1 s |
| The same with limbs of 2,000 | 2 ms | 3.5 s |
| The same with limbs of 10,000 | 11 ms | 170 s |
| 8 corners to a grid of 90,000 squares, where every wall pinches | 0.3 s | 3 s |
| 10,000 corners to a grid of 10,000 squares | 0.2 s | 56 s |

## The code
NOTES.md has the rules that must always hold, and a few finer ones that aren't given here.

| Where | What it has |
|-|-|
| skinning.stet | The public types, and `skin` with its claims |
| layers.stet, pairs.stet | The checks on the levels, and on the pairs that were named |
| joins.stet, branches.stet | The choice of what joins two levels, and the search for branches |
| bands.stet, caps.stet, forks.stet | The making of each kind of part |
| terms.stet, lemmas.stet | The terms that the claims use, and those that only their proofs need |
| geometry/ | The algorithms, such as nesting, pairing and the least wall, with their own tests |
| tests/ | Tests of whole meshes, with their shared helpers/ and their slow models/ |
| test/ | Scripts that run large stacks and this page's examples, for `stet test --scripts` |
| slow/ | Scripts that take too long for that, each of which says how to run it |
