# Reviews

## 2027-01-09, at bb741de (after centering)

I found no wrong total, wrong refusal or panic, and one minor bug in speed. A weight below is 1
unless another is given.

### What I tried
- About a million random inputs of up to 9 points, centered and not, through a built caller, with
  both shapes and every mix of limits. They had ties, repeated spots, sizes of 0, and numbers at the
  ends of an Int. A separate model in exact fractions checked the lists, totals, limits, aims,
  printing and floats.
- On the half of those with small numbers, a brute-force search agreed with every best total, and on
  which calls to refuse.
- About 10,000 centered disks beside blocks of penalties or in narrow gaps between them, with up to
  about 100,000 points. Where I timed centering, it added about 0.3 s at most.
- Times for about 60 large inputs: scattered and bunched crowds, rows, rings, lattices, pixel masks,
  heavy weights and required points, often changing just the diameter or a limit.

### Bugs
1. **An evenly spaced row can take a disk minutes, and README.md doesn't list it as slow.**
   - Input: the 100,000 points (10i, 0), for i from 0, with a diameter of 99,999 and no limits.
   - Right: a total of 10,000, in seconds. A diameter of 100,000 takes 6 s, and 99,999 on whole
     numbers finds the same 10,000 in 5 s. NOTES.md allows slow inputs, but README.md has to list
     them. This row has no penalty, ring or bounds, and the table there says 22 s for a lattice of
     about this size.
   - Seen: the right total, after 200 s. On the first 20,000 points, 99,999 and 99,998 take 31 s,
     while 99,995 takes 0.2 s. Likewise, the 20,000 pixels (i, i) take 25 s at a diameter of 10,001,
     and 0.4 s at 10,000.

### Known gaps, for the owner to decide
1. **Centering can drop a subject** (the open question in NOTES.md). Take a disk of diameter 22, on
   whole numbers in bounds from (4, -11) to (34, 23), with (7, 11), (4, 3), a required (6, 7), and
   (11, 3) of weight -3. It covers [1, 2, 3], but centered it covers [0, 2, 3], both for -1.
2. **Centering can take in a penalty that the window had dodged,** for either shape and with no
   limits, if a new gain makes up for it. An 8 by 4 rectangle, with (7, 2) of weight 2, (7, 3) of
   weight -1 and (3, 3), covers [0], but centered it covers [0, 1, 2], both for 2.
3. **A blocked disk may not move at all, with far fewer than 100,000 penalties.** Take a diameter of
   4,000, every pixel from (0, 0) to (99, 99), and a penalty of -1 on every pixel from (56, -77) to
   (85, -48). It stays where it was, 1,930 from the aim, though (-5083/64, 997099/512) covers the same
   points from 1,902. With many repeated points, I saw one end 6% farther off than it could.
4. **The slow inputs that README.md lists are slow, and a caller can't set a limit on the work.** The
   likeliest is a checkerboard of weights 1 and -1, spaced 11 apart over a picture of 4,000 by 3,000.
   In those bounds, a disk 1,000 across took 7 minutes, where scattered points take 1 s. On whole
   numbers, a diameter of 1,000,000 took 70 s for 5,000 gains and penalties in a square of 1,000.

## 2027-01-09, at f6eeb70 (a second look)

I found no wrong total, wrong refusal or panic, and one more minor bug in speed. The code is the
same as in the review above, so its bug and gaps still stand.

### What I tried
- The disk's best total on huge numbers, which the brute force above left out. On about 180,000
  inputs of 3 to 14 points, centered and not, a separate sweep with 1,300 bits of precision agreed
  with every total, and on which calls to refuse (about 4 in 10). They had points on or just off a
  shared circle, clusters a diameter apart, diameters up to 2^63 - 1 and bounds with little room.
- How near a blocked disk comes to its aim, in about 63,000 small cases with diameters from 10 to
  10^9, against the true nearest center. Many had a penalty right beside a subject. None changed its
  total or ended farther off. On whole numbers, with diameters up to 20,000, all came within 0.2% of
  a diameter of the nearest center.
- Times for over 100 large inputs, such as two crowds, a crowd in a corner of its bounds, smooth and
  striped pixel maps, forbidden points, and a million points on two spots. Eight mixes of weights on
  the 4,000 by 3,000 picture each took under 2 s, centered, under every mix of limits.
- A separate project that adds the package as README.md says. The three examples print what they
  say, and it can match refusals, compare placements and score windows of its own.

### Bugs
1. **Two crowds about a diameter apart can take a wide disk minutes, and README.md doesn't list them
   as slow.** It says that a wide disk is slow when some weight is negative, but here all are 1.
   - Input: the 20,000 pixels (i, j) and (100,000 + i, j), for i and j from 0 to 99, with a diameter
     of 100,000 and no limits.
   - Right: a total of 10,000, in seconds, or else a line in README.md, as NOTES.md requires. On
     whole numbers it takes 0.2 s, and diameters of 99,800 and 100,200 take a millisecond.
   - Seen: that total, after 41 s. With blocks of 220 by 220, I stopped it after 500 s, where whole
     numbers take 1.4 s. It needs no lattice: 50,000 points scattered in each of two squares of
     1,000, a million apart, took 576 s at a diameter of a million, and 4 s on whole numbers.
   - The disk has to be far wider than a crowd. At 100 times, those scattered points take 12 s.

### Known gaps, for the owner to decide
1. **Three points are enough for a wide disk to stop well short,** though README.md's example of
   that has 100,000 penalties and ends 1% off. Take a diameter of 1,000,000, with (333834, 1243436),
   (694261, 1466223) of weight 2, and (694261, 1466221) of weight -1. Centered, it ends 364,330 from
   the aim. On whole numbers it ends at (194261, 1466223), which covers the same points from
   338,632, so the free disk is 7.6% farther off. At diameters up to 20,000, the worst miss was
   about 1%.
