# Notes

## Open questions about the spec
- **Is topsoil stripped or spread?** The spec only gives a depth for each design triangle. Here it's stripped from the existing ground and reported as its own volume, and cut and fill run from the stripped ground to the design. Nothing is allowed for spreading it again.
- **Which lines are "boundary segments"?** Here they're the lines between cut and fill, and between either of those and ground that's already on grade. The outlines of zones and of unmeasured ground aren't included.
- **What's a whole unit?** Here it's a cubic meter for meshes in meters, and a cubic yard for meshes in feet.
- **Should a sliver have boundaries?** Away from seams it does, however thin it is. In files with three decimal places, a design wall on top of an existing one can get two lines under 0.002 apart, with the same work on both sides. Merging all lines that close would remove them, but would also leave small gaps in ordinary boundaries.
- **How near is "on grade"?** Here it's 0.000005, which is finer than a survey. So a design that follows the existing slope, in a file with three decimal places, is covered in boundaries between specks of cut and fill. Unrounded slopes of 5 to 1 and steeper get some too. A tolerance of 0.001 would hide most of them, but could drop up to 10 cubic meters a hectare.
- **Should a seam's volume be corrected?** Here an overlap is counted twice, which falls short of rule 1. One that's 0.002 wide and 1,000 long, in a cut 10 deep, adds 20. A triangle under 0.002 wide can even be repeated, and counts each time. The alternatives are to refuse every overlap, or to stitch the patches together first.
- **Do files have fewer than three decimal places?** With two, patches that share no vertices often overlap by more than 0.002, and are refused. The caller could be allowed to set that width.

## Rules that must always hold
1. The quantities are those of the two surfaces, however they were triangulated. No ground is missed, and none is counted twice.
2. Cut and fill never cancel each other, even inside one triangle.
3. Ground that only one mesh covers is reported as unmeasured, and adds no cut, fill or topsoil.
4. Every column of the zone table adds up exactly to its site total, and rounding moves no figure by a whole unit.
5. Wherever digging turns into filling there's one boundary segment, and it says which side is which.
6. A bad mesh is refused with the place of the fault. It never gives a quantity or crashes the estimator's program.

## Other rules that a user would notice
- Coordinates, depths and the points where edges cross are rounded to a millionth of a unit. So a quantity that should end in exactly a half may round either way.
- A zone's measured and unmeasured areas make up its whole area before they're rounded. Each is rounded in its own column, so the two figures may add up to a unit or so more or less.
- A corner of the overlay is on grade if the stripped ground is within 0.000005 of the design there.
- A total that ends in a half rounds up. The spare units go to the zones with the largest fractions, and on a tie to the lower zone number.
- Two triangles of one mesh may overlap by up to 0.002, as rounded files do, and that strip's volume is counted twice. So is its area if it's in the design, but a design triangle's measured area is never more than its own. A crack is unmeasured, less any overlap in the same triangle, but a boundary is still found across one of up to 0.002.
- Along such a seam, a boundary is given once, for the work on the seam's two sides. A sliver within 0.002 of a seam or of the measured ground's outline may have no boundary of its own, and a line of segments may jump by that much there.
- A triangle with no area in plan is ignored, but its zone still has a row. A vertex that no triangle uses isn't checked.
- A wall, or a change in topsoil depth, is a boundary wherever the work differs on its two sides. A line where the surfaces only touch, with the same work on both sides, isn't one.
- Boundary segments are in no order and aren't joined into lines. Cut is always on a segment's left, and fill on its right.
- An empty mesh isn't an error. All of the other mesh is then unmeasured.
- Only the first fault that's found is reported.
