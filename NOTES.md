# Notes

## Open questions about the spec
None.

## Rules that must always hold
1. The list has every point that the window covers, once, and no other. A point on the border is
   covered, and so is each of several points at one spot.
2. The total is exactly the sum of the listed points' weights. A required point's weight counts like
   any other, even if it's negative.
3. My window covers every required point and obeys every limit that I set, and no placement that
   does both has a greater total.
4. Apart from the one limit on size, I'm refused only if there is no such placement. The reason is
   true, and if points are to blame, I'm told which.
5. No answer depends on rounding or overflow, however large my numbers are.
6. Centering never changes a total or a refusal, and never leaves my window farther from the aim
   than it would have been without it.
7. Two positions are equal just when they're at the same place.

## Other rules
- Where several disks tie for best, which one I get may change between versions.
- If several sets of required points could be blamed, a refusal names the same one each time. It has
  no needless point, but a smaller set may exist.
- With either limit or both, 100,000 points scattered over a 4,000 by 3,000 picture take seconds at
  most, for a rectangle or a disk 1,000 across. Centering adds no more than a second or so for
  100,000 points.
- README.md has to list the slow inputs with their times, and say where a centered window ends up.
  Wherever a blocked disk can stop short, it has to say by how much, for few points as well as many.
