# Reviews

## 2027-01-09, after "Subtotal the zones by phase"

### Bug: a phase can be a whole unit from its true amount
This happens when the phase's true amount is a whole number, as it often is on a drawing with round dimensions.

**Input.** The meshes are in meters, with no topsoil and the default settings apart from `phases`. The ground is one plane, with vertices (0, 0, 10), (40, 0, 14), (40, 10, 14) and (0, 10, 10). Each zone is a level rectangle, divided from its southwest corner to its northeast corner.

| Zone | From | To | Level in A | True cut in A | Level in B | True cut in B |
|-|-|-|-|-|-|-|
| 1 | (0, 0) | (5, 10) | 9 | 62.5 | 9 | 62.5 |
| 2 | (5, 0) | (10, 10) | 9 | 87.5 | 9 | 87.5 |
| 3 | (10, 0) | (12, 1) | 10.9 | 0.4 | 10.8 | 0.6 |
| 4 | (12, 0) | (14, 1) | 11.1 | 0.4 | 11 | 0.6 |

In both, zones 1 and 2 are in phase 1. In A, zones 3 and 4 are in phase 2. In B, zone 3 is in phase 2 and zone 4 is in phase 3.

**The right answer.** Phase 1 has 150 of cut, since it's 10 by 10 and 1.5 deep on average. Rule 4 in NOTES.md says that rounding moves no phase's figure by a whole unit, and README.md that "no figure is a whole unit from its true amount". By rule 1, the ground's diagonal shouldn't matter. NOTES.md lets a half round either way, which covers zones 1 and 2, but not their sum.

**What `measure_with` gave,** as each phase's cut:

| The ground's triangles | A | B |
|-|-|-|
| {0, 1, 2}, {0, 2, 3} | **151**, 0 | 150, 1, 0 |
| {0, 1, 3}, {1, 2, 3} | 150, 1 | **149**, 1, 1 |

The site's total was 151 each time, which is right. `balance` with a limit of 0 gave A's 151 too. With the same plane drawn at 48 sizes and divided both ways, A gave 151 in 25 of the 96.

### For the owner to decide
README.md or NOTES.md allows each of these, so they aren't counted as bugs.
- **Should a fine survey that's given twice be refused at a wide seam?** Two scans of the same 10 by 10 m, on a 0.1 m grid at levels 11 and 11.05, were put in one mesh under a pad at 10. At a seam width of 0.1 it was accepted, with 205 of cut where either scan has 100 or 105. The measured area was 100, so nothing in the report shows it. Every triangle there is narrower than the seam.
- **Should two cracks side by side count as one seam?** At a seam width of 0.02, the ground had a crack from x = 9.98 to 9.99, and the design one from 9.99 to 10.01, with cut to the west and fill to the east. Each is within the width, but the 100 m wall got no boundary, and no warning. One crack that's too wide loses it too, as README.md says.
- **Is time that grows with the square acceptable for long diagonal strips?** Level strips 1,000 m long, with a wall between each two, took 1 s for 1,000 of them and 17 s for 4,000, which is only 16,000 triangles.

A zone that grazes the survey by 0.001 went to its limit of 100, as the owner has settled. The rare tripled stretch of a meshed wall wasn't looked for.

### What else was tried, through the C++ interface, and found right
- 100,000 generated sites against a separately written reference, for volumes, the best raise, and that phases change no total, raise or length of boundary. They had patches that don't share vertices, walls, many ties, map coordinates, four kinds of rounding and mixed settings. A fifth of them could have holes.
- Six million straight walks over those sites. With no holes, the boundaries crossed always led from the work at one end to the work at the other. Only the first fifth were also checked for extra crossings. Of the 41 walks flagged there, those that were followed up passed the tip of a hole, or ground within a few millionths of the tolerance.
- A seam in each mesh along one wall, at each offset and width in hundredths.
- Times for scans of two million triangles, roads, fans, tiles and 500,000 phases, which were all under 10 s.
- The largest design at the largest depth, the extreme zone and phase numbers, and 120,000 calls from four threads, some of which ran out of memory.
