# Reviews

## 2027-01-09, after "Subtotal the zones by phase"

### Bug: a phase can be a whole unit from its true amount
This happens when the phase's true amount is a whole number, as it often is on a drawing with round dimensions.

**Input.** The meshes are in meters, with no topsoil and the default settings apart from `phases`. The ground is one plane, with vertices (0, 0, 10), (40, 0, 14), (40, 10, 14) and (0, 10, 10). Each zone is a level rectangle, divided from its southwest corner to its northeast corner.

| Zone | From | To | Level in A | True cut in A | Level in B | True cut in B |
|-|-|-|-|-|-|-|
| 1 | (0, 0) | (5, 10) | 9 | 62.5 | 9 | 62.5 |
| 2 | (5, 0) | (10, 10) | 9 | 87.5 | 9 | 87.5 |
| 3 | (10, 0) | (12, 1) | 10.9 | 0.4 | 10.8 | 0.6 |
| 4 | (12, 0) | (14, 1) | 11.1 | 0.4 | 11 | 0.6 |

In both, zones 1 and 2 are in phase 1. In A, zones 3 and 4 are in phase 2. In B, zone 3 is in phase 2 and zone 4 is in phase 3.

**The right answer.** Phase 1 has 150 of cut, since it's 10 by 10 and 1.5 deep on average. Rule 4 in NOTES.md says that rounding moves no phase's figure by a whole unit, and README.md that "no figure is a whole unit from its true amount". By rule 1, the ground's diagonal shouldn't matter. NOTES.md lets a half round either way, which covers zones 1 and 2, but not their sum.

**What `measure_with` gave,** as each phase's cut:

| The ground's triangles | A | B |
|-|-|-|
| {0, 1, 2}, {0, 2, 3} | **151**, 0 | 150, 1, 0 |
| {0, 1, 3}, {1, 2, 3} | 150, 1 | **149**, 1, 1 |

The site's total was 151 each time, which is right. `balance` with a limit of 0 gave A's 151 too. With the same plane drawn at 48 sizes and divided both ways, A gave 151 in 25 of the 96.

### For the owner to decide
README.md or NOTES.md allows each of these, so they aren't counted as bugs.
- **Should a fine survey that's given twice be refused at a wide seam?** Two scans of the same 10 by 10 m, on a 0.1 m grid at levels 11 and 11.05, were put in one mesh under a pad at 10. At a seam width of 0.1 it was accepted, with 205 of cut where either scan has 100 or 105. The measured area was 100, so nothing in the report shows it. Every triangle there is narrower than the seam.
- **Should two cracks side by side count as one seam?** At a seam width of 0.02, the ground had a crack from x = 9.98 to 9.99, and the design one from 9.99 to 10.01, with cut to the west and fill to the east. Each is within the width, but the 100 m wall got no boundary, and no warning. One crack that's too wide loses it too, as README.md says.
- **Is time that grows with the square acceptable for long diagonal strips?** Level strips 1,000 m long, with a wall between each two, took 1 s for 1,000 of them and 17 s for 4,000, which is only 16,000 triangles.

A zone that grazes the survey by 0.001 went to its limit of 100, as the owner has settled. The rare tripled stretch of a meshed wall wasn't looked for.

### What else was tried, through the C++ interface, and found right
- 100,000 generated sites against a separately written reference, for volumes, the best raise, and that phases change no total, raise or length of boundary. They had patches that don't share vertices, walls, many ties, map coordinates, four kinds of rounding and mixed settings. A fifth of them could have holes.
- Six million straight walks over those sites. With no holes, the boundaries crossed always led from the work at one end to the work at the other. Only the first fifth were also checked for extra crossings. Of the 41 walks flagged there, those that were followed up passed the tip of a hole, or ground within a few millionths of the tolerance.
- A seam in each mesh along one wall, at each offset and width in hundredths.
- Times for scans of two million triangles, roads, fans, tiles and 500,000 phases, which were all under 10 s.
- The largest design at the largest depth, the extreme zone and phase numbers, and 120,000 calls from four threads, some of which ran out of memory.

## 2027-01-09, a second review of the same code

It looked where the first didn't, mostly at narrow strips beside seams. The bug above is still open.

In both bugs here the meshes are in meters, with one zone and no topsoil. The ground is level at 10, from (0, 0) to (20, 100). The design is made of rectangles that run from y = 0 to 100, each with its own four vertices. Every rectangle, the ground's too, is divided from southwest to northeast unless it says otherwise. The quantities were right in each case.

### Bug 1: a wall with a narrow face has its boundary given twice
**Input.** The settings are the defaults. A wall's sloping face overlaps the pad on each side by 0.001, which is half the seam width.

| Rectangle | From x | To x | Level |
|-|-|-|-|
| Low pad | 0 | 10.001 | 9 |
| Face | 10 | 10.003 | 9 in the west, rising to 11 in the east |
| High pad | 10.002 | 20 | 11 |

**The right answer** is one line of 100, with cut to its west and fill to its east. The work changes once, and by rule 5 in NOTES.md a walker crosses one boundary for it. NOTES.md also says that "along a seam, a boundary is given once".

**What `measure` gave** was 200, with no warning. There are two whole lines, at x = 10.0015 and x = 10.003, and both have cut to the west and fill to the east. `balance` with a limit of 0 gave the same. With the ground divided along its other diagonal it's 150, which breaks rule 8 too. This isn't the rare tripled stretch in NOTES.md, since nothing runs back to cancel the second line.

**Ordinary rounding is enough to cause it.** Straight walls of 100 m were drawn with no gaps, turned to any angle, rounded, and measured at the seam width that README.md gives for that rounding. There were 30,000 of each kind below. The three roundings in README.md's table failed about equally often.

| The wall's face | The survey | Doubled for over 1 m | Wrong for over 10 m |
|-|-|-|-|
| Its own patch, 0.3 to 2 seam widths wide | One patch | 7,195 | 3,842 |
| The same width, sharing the pads' vertices | Has a seam along the wall | 911 | 201 |
| The same width, sharing the pads' vertices | One patch | 32 | 6 |
| Upright, sharing the pads' vertices | Has a seam along the wall | 640 | 110 |
| Upright, sharing the pads' vertices | One patch | 0 | 0 |

### Bug 2: two narrow strips side by side can lose a boundary, or leave a false one
**Input.** The seam width is 0.1. Four level rectangles lie from west to east, as a pavement, gutter, curb and lawn might. No crack or overlap is wider than 0.01, a tenth of what's allowed.

| Case | Each rectangle's x, and its level | Boundary given | With the ground's other diagonal |
|-|-|-|-|
| A | 0 to 10 at 9; 10.01 to 10.11, 10.12 to 10.21 and 10.22 to 20, all at 11 | **49.45** | 100 |
| B | 0 to 10 at 9; 9.99 to 10.05 at 11; 10.05 to 10.11 at 9; 10.1 to 20 at 11 | **0.05** | 100 |
| C | 0 to 10 at 9; 9.99 to 10.05 at 9; 10.05 to 10.11 at 11; 10.1 to 20 at 9 | **99.95** | 0 |

**The right answer.** A and B have 10 m of cut to the west and nearly 10 m of fill to the east, so rule 5 needs a line all along the 100 m between them. NOTES.md lets a sliver beside a seam go without a boundary of its own, but not the work on the seam's two sides. A's cracks come to only 0.03, so this isn't the first review's case of two that add up to more than the width. C has cut on both sides, so it should have two lines or none. By rule 8, the ground's diagonal shouldn't matter in any of them.

**What `measure_with` gave.** A has no boundary south of y = 50.55, though at a seam width of 0.02 it has all 100. B has almost none. C has a single line from cut to fill, at x = 10.05, which says that all the ground east of it is fill.

### For the owner to decide
- **Should a seam's overlap be able to hide ground that wasn't surveyed?** A 100 by 100 pad at 10 lay under a survey at 11, which lacked a 2 by 2 corner at (100, 0). Two of its tiles overlapped from x = 50 to 50.1, at a seam width of 0.1. The report had 10,000 measured and 0 unmeasured. With the same pad drawn as two rectangles that meet at x = 60, it had 9,996 and 4. NOTES.md allows this for cracks, but rule 3 makes no exception for a real hole.
- **Should a phase's spare unit go by the phase's own fraction?** Phase 1 had 49 zones with 0.02 of cut and one with 1, and phase 2 had one zone with 0.03. So they have 1.98 and 0.03, and the report gave 1 and 1, where 2 and 0 would add up as well. NOTES.md allows it.
- **Is time that grows with the square acceptable along one long seam?** One straight edge on a diagonal, joined to 20,000 short ones and rounded, took 3 s. With 80,000 it took 46 s. That's a 20 km edge with a vertex every 0.25, so few sites will have one.

### What else was tried, through the C++ interface, and found right
- 9,000 straight and curved walls between separately meshed strips, rounded as in README.md's table. With level strips at least 1.5 seam widths wide, none lost or doubled a stretch longer than the seam width.
- 3,200 sites of square tiles in mixed sizes, some with holes or with no shared vertices, and 290,000 walks over them. No stretch of boundary three seam widths long was found missing or doubled.
- Times for scans as fine as 0.01 with holes, at each seam width, a fan in each mesh, noisy ground, a stray vertex at the origin of a map, and zone numbers that differ only in their high bits. All took under 2 s.
- A caller with other floating-point rounding modes or with traps on, a call from a fiber, a bad `Units`, and 9,000 short-lived threads, which leaked no memory. A thread with 128 KB of stack was enough, and one with 64 KB or less got an exception.
