# Notes

## Rules that must always hold
1. The quantities are those of the two surfaces, however they were triangulated. No ground is missed, and none is counted twice, with one exception: a seam's overlap counts twice in the volumes, and in its own mesh's area.
2. Cut and fill never cancel each other, even inside one triangle.
3. Ground that only one mesh covers is reported in full as unmeasured, however the meshes are divided and wherever their seams overlap. It adds to no volume.
4. In every column, the zones add up exactly to their phases and to the site's total, and so do the phases to that total. Rounding moves no figure by a whole unit from the real ground's amount, be it a zone's, a phase's or the site's. So one whose amount is whole shows just that. The limit on this rule is the grid, which stays at a millionth: a zone of a square kilometer or more can be a unit off.
5. At any settings, someone who walks over measured ground crosses one boundary each time the work changes, and it says which side is which. Across any run of seams and narrow strips, each boundary that they cross starts from the work where the last one ended. README.md's limits on boundaries say where this falls short.
6. A bad mesh is refused with the place of the fault, a bad setting or limit with its name, and a zone that's unknown or in two phases with its number. None gives a quantity or crashes the estimator's program.
7. The seam width and the grade tolerance change no figure in the table of a site that's accepted. The fill factor changes no column but fill needed. Phases change no site total, import, export, boundary or raise.
8. At any settings, the boundaries are those of the two surfaces, however they were triangulated, give or take a seam.
9. No allowed raise balances the site better than the one that's returned, and its report is what measuring the raised design gives.
10. Cut plus import equals fill needed plus export, exactly. Topsoil plus its import equals respread plus its export. Topsoil never serves as fill, nor cut as topsoil.

## Other rules that a user would notice
- A total that ends in a half rounds up. Fill needed comes from a zone's unrounded fill, with the fill factor taken to twelve decimal places.
- For the table, a corner of a piece is on grade if the stripped ground is within 0.000005 of the subgrade there, and all other earth counts, however shallow. For boundaries, the same 0.000005 is allowed beyond the grade tolerance, so a depth of exactly the tolerance is on grade. Cut and fill begin where the depth passes the tolerance, inside a triangle too.
- A wall, or a change in the depth of topsoil, paving or respread, is a boundary wherever the work differs on its two sides. A line where the surfaces only touch, with the same work on both sides, isn't one.
- A boundary along a seam or across one is given once, and along it that's for the work on the seam's two sides. In an overlap only one patch counts, and which one isn't promised, so a line runs along an edge of the overlap and may turn across it where that patch ends.
- A sliver away from seams keeps its boundaries, however thin it is, even if it stands alone. A wall's meshed face that rounding has tilted is such a sliver, so with a grade tolerance it has two lines.
- The limit on a raise isn't rounded, so one that's a hair under 0.2 allows 0.19. Two raises tie if the site would balance within half a millionth of midway between them.
- Meshes are checked as given, so a raise may take a design past the largest elevation.
- A zone counts once if it's named twice to move, or listed twice in one phase.
- A repeated triangle is refused as an overlap whatever its winding, vertex numbers, zone and depths, and even if two slivers only became the same when their file was rounded.
- A triangle with no area in plan is ignored, even if it's repeated, but its zone still has a row, and may be named to move or listed in a phase. A vertex that no triangle uses isn't checked.
- An empty mesh isn't an error. All of the other mesh is then unmeasured.
- Only the first fault that's found is reported. The settings, the limit and the zones to move are checked before the meshes. If several zones in the list of phases are at fault, the lowest number is named.
