# Notes

## Open questions about the spec
- **Which placements are allowed?** The spec gives integer points, but doesn't say that the window
  has to stand on whole numbers or inside a picture. We allow every real position in the plane that
  keeps the required points inside. So a rectangle's corner may fall on a half, where that dodges a
  penalty, and a crop may hang over its picture's edge.
- **Is a disk's size its radius or its diameter?** We take the diameter, which allows every whole
  radius and the halves between them.
- **May the window cover nothing?** We say yes. If no point is required and nothing is worth
  covering, the best total is 0.
- **How fast does a disk have to be?** The spec gives no sizes. We always find the exact best, even
  on the inputs for which README.md says that takes hours. The alternatives are a second search for
  very wide disks, or a limit on work that fails the call.

## Rules that must always hold
1. The total is exactly the sum of the listed points' weights.
2. The list has every point that the window covers, once, and no other. A point on the border is
   covered.
3. No allowed placement has a greater total.
4. A placement covers every required point.
5. I'm refused only if my required points can't all fit, and I'm told which ones are to blame.
6. No answer depends on rounding or overflow, however large my numbers are.

## Other rules
- Each of several points at one spot counts, and is listed.
- A required point's weight counts like any other, even if it's negative.
