# Notes

## Rules that must always hold
1. The quantities are those of the two surfaces, however they were triangulated. No ground is missed, and none is counted twice, with one exception: a seam's overlap counts twice in the volumes, and in its own mesh's area.
2. Cut and fill never cancel each other, even inside one triangle.
3. Ground that only one mesh covers is reported in full as unmeasured, however the meshes are divided and wherever their seams overlap. It adds to no volume.
4. Every column of the zone table adds up exactly to its site total, and rounding moves no figure by a whole unit from the real ground's amount, be it a zone's, a phase's or the site's. So one whose amount is whole shows just that. The limit on this rule is the grid, which stays at a millionth: a zone of a square kilometer or more can be a unit off.
5. At any settings, someone who walks over measured ground crosses one boundary each time the work changes, and it says which side is which. Across any run of seams and narrow strips, each boundary that they cross starts from the work where the last one ended.
6. A bad mesh is refused with the place of the fault, a bad setting or limit with its name, and a zone that's unknown or in two phases with its number. None gives a quantity or crashes the estimator's program.
7. The seam width and the grade tolerance change no figure in the table of a site that's accepted, and the fill factor changes no column but fill needed.
8. At any settings, the boundaries are those of the two surfaces, however they were triangulated, give or take a seam.
9. No allowed raise balances the site better than the one that's returned, and its report is what measuring the raised design gives.
10. Cut plus import equals fill needed plus export, exactly. Topsoil plus its import equals respread plus its export. Topsoil never serves as fill, nor cut as topsoil.
11. In every column, a phase's zones add up exactly to its row, and the phases add up exactly to the site's total.
12. Phases change no site total, import, export, boundary or raise.

## Other rules that a user would notice
- Topsoil is stripped from the existing ground and reported apart. Cut, fill, boundaries and the grade tolerance run from the stripped ground to the subgrade, which is the design less its paving and respread depths.
- Fill needed is a zone's unrounded fill times the fill factor, which is taken to twelve decimal places. Imports and exports come from the whole-unit totals, and at least one of each pair is 0.
- A raise is the whole number of hundredths, within the limit, that brings the site's cut and fill needed closest before they're rounded. On a tie it's the one nearest 0. The limit isn't rounded, so one that's a hair under 0.2 allows 0.19.
- Two raises tie if the site would balance within half a millionth of midway between them. The one that's returned can then leave up to 0.02% more to haul than the other.
- A sliver of measured ground may decide a raise, unless it's a hairline a millionth or two wide, which counts as none.
- Only the named zones move, even where they share vertices with others, and the step between is a wall. A zone that's named twice moves once. Meshes are checked as given, so a raise may take a design past the largest elevation.
- Boundaries are the lines between cut, fill and ground on grade. The outlines of zones and of unmeasured ground aren't included.
- A whole unit is a cubic meter for meshes in meters, and a cubic yard for meshes in feet.
- Coordinates, depths, the seam width, the grade tolerance and the points where edges cross are rounded to a millionth of a unit. So a quantity that should end in exactly a half may round either way.
- A zone's measured and unmeasured areas make up its whole area before they're rounded. Each is rounded in its own column, so the two figures may add up to a unit or so more or less.
- For the table, a corner of the overlay is on grade if the stripped ground is within 0.000005 of the subgrade there. All other earth counts, however shallow.
- For boundaries, ground is on grade wherever the stripped ground is within the grade tolerance of the subgrade, give or take 0.000005. Exactly that much is on grade. Cut and fill begin where the depth passes the tolerance, inside a triangle too, so a slope that crosses the subgrade gives two lines, and a wall from cut to fill gives one.
- A total that ends in a half rounds up. The spare units go to the zones with the largest fractions, and on a tie to the lower zone number. With phases, the site's total is shared among the phases in that way, and then each phase's figure among its zones. So listing phases may move a zone's figure by one.
- If any zone is listed in a phase, there's a row for each phase that has a zone, and zones that aren't listed are in phase 0. A zone that's listed twice in one phase counts once. The list's order makes no difference, so if several of its zones are at fault, the lowest number is refused.
- Two triangles of one mesh may overlap by up to the seam width, in any direction, and that strip's volume is counted twice. So is its area, in a zone if it's in the design, or in the area that only the existing mesh covers. A design triangle's measured area is its own less what's unmeasured.
- Two triangles of one mesh with the same three corners, elevations included, are refused as an overlap however thin they are. Their winding, vertex numbers, zones and depths make no difference, and nor does it matter that two slivers only became the same when their file was rounded. Slivers that differ by a millionth or more fall under the rule for seams.
- A crack is unmeasured, like a hole. A boundary is still found across one of up to the seam width, and a wider one has none across it. One that's within a few millionths of that width may count as wider for a short stretch.
- Along a seam, a boundary is given once, for the work on the seam's two sides. A sliver within the seam width of a seam may have no boundary of its own, and a line of segments may jump by that much there. A strip isn't a seam just because it's narrow, so one that stands alone keeps its boundaries.
- For boundaries, only one of the patches that overlap counts there, and which one isn't promised. So a line runs along an edge of the overlap, and may turn across it where that patch ends. A line that crosses an overlap is given once.
- A stretch of a meshed wall face can very rarely be given three times, twice forward and once back, within 0.00002. That happened in about one in a million drawn walls, and falls short of rule 5.
- A real sliver away from seams keeps its boundaries, however thin it is. A wall's meshed face that rounding has tilted is a real sliver, so with a grade tolerance it has two lines unless it's beside a seam.
- A triangle with no area in plan is ignored, even if it's repeated, but its zone still has a row, and may be named to move or listed in a phase. A vertex that no triangle uses isn't checked.
- A wall, or a change in the depth of topsoil, paving or respread, is a boundary wherever the work differs on its two sides. A line where the surfaces only touch, with the same work on both sides, isn't one.
- Boundary segments are in no order and aren't joined into lines. Cut is always on a segment's left, and fill on its right.
- An empty mesh isn't an error. All of the other mesh is then unmeasured.
- Only the first fault that's found is reported. The settings, the limit and the zones to move are checked before the meshes.
