# Notes

## Open questions about the spec
None.

## Rules that must always hold
1. The total is exactly the sum of the listed points' weights.
2. The list has every point that the window covers, once, and no other. A point on the border is
   covered.
3. No placement that obeys my limits and covers my required points has a greater total.
4. A placement covers every required point.
5. Apart from the one limit on size, I'm refused only if no placement obeys my limits and covers my
   required points. The reason is true, and if points are to blame, I'm told which.
6. No answer depends on rounding or overflow, however large my numbers are.
7. The window that I get obeys every limit that I set, exactly.
8. Calls that don't ask for centering keep their form, their answers and their speed.
9. Centering never leaves my window farther from the aim than it would have been without it.
10. Two positions are equal just when they're at the same place.

## Other rules
- Each of several points at one spot counts, and is listed.
- A required point's weight counts like any other, even if it's negative.
- A disk always gets the exact best, with no limit on work. README.md has to list the slow inputs,
  with their times. Evenly spaced rows, and crowds about a diameter apart, take seconds.
- Where several disks tie for best, which one I get may change between versions, but not between
  calls.
- With either limit or both, 100,000 points scattered over a 4,000 by 3,000 picture take seconds at
  most, for a rectangle or a disk 1,000 across.
- If several sets of required points could be blamed, a refusal names one, and the same one each
  time. It has no needless point, but a smaller set may exist.
- Centering never changes a total or a refusal. README.md defines the subjects and the aim, and has
  to say where the window ends up.
- A centered window stands at the aim whenever that covers the required points and has the best
  total, even if it gives up a subject or takes in a penalty there. Otherwise it moves toward the
  aim, keeps its subjects and takes in no new penalty.
- Wherever a blocked disk can stop short of the nearest such center, README.md has to say by how
  much, for few points as well as many.
- Centering adds no more than a second or so for 100,000 points.
