# Notes

## Open questions about the spec
- **What if rounding makes two slivers the same?** At a seam width of 0.02 no mesh should be refused just for being rounded to two places, but a repeated triangle is refused however thin it is. Two slivers that were under 0.015 wide can round to the same three corners, and nothing in the file tells that from a repeat. Here they're refused.
- **May the default's boundaries change?** A call with no settings has to get the answer that it always did, but that falls short of rules 5 and 8. At a seam width of 0.002, a crack that widens past that gets a boundary along its narrow end only if its sides are finely divided there, which can be the difference between half a wall and none. A sliver within 0.002 of the outline, or of a change in topsoil, can also be lost. Both are mended at any wider width, and left as they were at 0.002. Mending them there means removing the `single` pass in seams.stet.
- **Is a wall's tilted face a wall or a slope?** If a face is meshed, rounding can give it a width of up to 0.014. Here that's a real sliver, so with a grade tolerance it has two lines unless it's beside a seam.

## Rules that must always hold
1. The quantities are those of the two surfaces, however they were triangulated. No ground is missed, and none is counted twice, with one exception: a seam's overlap counts twice.
2. Cut and fill never cancel each other, even inside one triangle.
3. Ground that only one mesh covers is reported as unmeasured, and adds no cut, fill or topsoil.
4. Every column of the zone table adds up exactly to its site total, and rounding moves no figure by a whole unit.
5. At any settings, someone who walks over measured ground crosses one boundary each time the work changes, and it says which side is which.
6. A bad mesh is refused with the place of the fault, and a bad setting with its name. Neither gives a quantity or crashes the estimator's program.
7. Neither setting changes any figure in the table of a site that's accepted.
8. At any settings, the boundaries are those of the two surfaces, however they were triangulated, give or take a seam.

## Other rules that a user would notice
- Topsoil is stripped from the existing ground and reported apart. Cut and fill run from the stripped ground to the design, and nothing is allowed for spreading it again.
- Boundaries are the lines between cut, fill and ground on grade. The outlines of zones and of unmeasured ground aren't included.
- A whole unit is a cubic meter for meshes in meters, and a cubic yard for meshes in feet.
- Coordinates, depths, settings and the points where edges cross are rounded to a millionth of a unit. So a quantity that should end in exactly a half may round either way.
- A zone's measured and unmeasured areas make up its whole area before they're rounded. Each is rounded in its own column, so the two figures may add up to a unit or so more or less.
- For the table, a corner of the overlay is on grade if the stripped ground is within 0.000005 of the design there. All other earth counts, however shallow.
- For boundaries, ground is on grade wherever the stripped ground is within the grade tolerance of the design, give or take 0.000005. Exactly that much is on grade. Cut and fill begin where the depth passes the tolerance, inside a triangle too, so a slope that crosses the design gives two lines, and a wall from cut to fill gives one.
- A total that ends in a half rounds up. The spare units go to the zones with the largest fractions, and on a tie to the lower zone number.
- Two triangles of one mesh may overlap by up to the seam width, in any direction, and that strip's volume is counted twice. So is its area if it's in the design, but a design triangle's measured area is never more than its own.
- Two triangles of one mesh with the same three corners, elevations included, are refused as an overlap however thin they are. Their winding, vertex numbers, zones and topsoil make no difference. Slivers that differ by a millionth or more fall under the rule for seams.
- A crack is unmeasured, less any overlap in the same triangle. A boundary is still found across one of up to the seam width, and a wider one has none across it.
- Along a seam, a boundary is given once, for the work on the seam's two sides. A sliver within the seam width of a seam may have no boundary of its own, and a line of segments may jump by that much there. Measured ground that's narrower than the seam width, such as the tip of a very sharp corner, counts as a seam too.
- At a width over 0.002, a stretch of a meshed wall face can very rarely be given three times, twice forward and once back, within 0.00002. That happened in about one in a million drawn walls, and falls short of rule 5.
- A real sliver away from seams keeps its boundaries, however thin it is.
- A triangle with no area in plan is ignored, even if it's repeated, but its zone still has a row. A vertex that no triangle uses isn't checked.
- A wall, or a change in topsoil depth, is a boundary wherever the work differs on its two sides. A line where the surfaces only touch, with the same work on both sides, isn't one.
- Boundary segments are in no order and aren't joined into lines. Cut is always on a segment's left, and fill on its right.
- An empty mesh isn't an error. All of the other mesh is then unmeasured.
- Only the first fault that's found is reported. The settings are checked before the meshes.
