# cutfill
This library measures the earth that has to be dug out (the *cut*) and brought in (the *fill*) to turn the existing ground into a design. It's written in Stet, for an estimator's C++ program to call. You give it each surface as a mesh of triangles. It returns a table of quantities for each work zone, the site's totals, and the lines where digging turns into filling. It can also find how far to raise or lower the design so that the site balances.

## Measure a site
Save this as pad.cpp, at the top of the project.
```cpp
#include "cutfill.hpp"
#include <iostream>

int main() {
  // A slope that falls from 12 to 8, and a level pad at 9.5 in zone 1, with 0.5 of topsoil.
  cutfill::Ground existing{{{0, 0, 12}, {40, 0, 8}, {40, 30, 8}, {0, 30, 12}},
                           {{0, 1, 2}, {0, 2, 3}}};
  cutfill::Design design{{{0, 0, 9.5}, {40, 0, 9.5}, {40, 30, 9.5}, {0, 30, 9.5}},
                         {{0, 1, 3, 1, 0.5}, {1, 2, 3, 1, 0.5}}};

  cutfill::Report report = cutfill::measure(existing, design, cutfill::Units::meters);
  std::cout << report.total.cut << " cut, " << report.total.fill << " fill\n";
}
```
Then build the library and the program, and run it.
```sh
stet release cutfill.stet --lib c -o dist
cc -O2 -c dist/cutfill_rt.c -o dist/cutfill_rt.o
c++ -std=c++17 -O2 -Idist -Ihosts/cpp pad.cpp dist/cutfill_rt.o dist/libcutfill.a -pthread -o dist/pad
dist/pad
```
```text
600 cut, 600 fill
```
[hosts/cpp/cutfill.hpp](hosts/cpp/cutfill.hpp) is the whole interface. [hosts/cpp/estimate.cpp](hosts/cpp/estimate.cpp) is a longer demo, which prices a site and balances it. It's built in the same way.

### The meshes
A vertex is an easting, a northing and an elevation, and a triangle is the positions of three vertices. The two meshes needn't share any vertices or have the same outline. They may have holes, walls, separate patches and either winding.

A design triangle also has the number of its zone, and the depth of topsoil that's stripped there first. After that it may give a `paving_depth`, for pavement, slab and base, and a `respread_depth`, for topsoil that's put back. Both are 0 unless given. The *subgrade* is the design less both, and cut, fill and boundaries are all measured between the stripped ground and the subgrade.

### The report
Meshes in `Units::meters` give whole cubic meters and square meters, and meshes in `Units::feet` give whole cubic yards and square feet.

| In the report | What it is |
|-|-|
| `zones`, `total` | There's a row for each zone, in order of their numbers, and one for the site. Each has the next eight figures. |
| `topsoil` | This is stripped from the existing ground first. |
| `cut`, `fill` | These lie above and below the subgrade after that. They never cancel each other. |
| `fill_needed` | This is the cut that it takes to make that fill. |
| `paving`, `respread` | These go between the subgrade and the design. |
| `measured_area` | Both meshes cover this plan area, and only it has any volume. |
| `unmeasured_area` | Only the design covers this plan area. |
| `phases` | Each phase has a row of the same eight figures, if the settings list any. |
| `existing_only_area` | Only the existing mesh covers this plan area, which is in no zone. |
| `earth_haul` | This is `imported` or `exported` to make up the difference between the rounded totals of cut and fill needed. |
| `topsoil_haul` | This is the same for topsoil and respread. Topsoil never serves as fill, nor cut as topsoil. |
| `boundaries` | Cut, fill and ground that's on grade meet each other along these segments. |

Every column adds up exactly to its total. Each zone is rounded down, and the total's spare units go to the zones with the largest fractions, or on a tie to the lower number.

Each boundary segment gives the work on its two sides, with cut always on the left and fill on the right. The segments are in no order and aren't joined into lines. They don't include the outlines of zones or of unmeasured ground.

### Refusals
A call throws `BadMesh`, naming the vertex or triangles at fault, for a missing vertex, a number that's out of range, a negative depth, or two triangles of one mesh that overlap by more than a seam or have the same three corners. It throws `BadSetting`, naming the setting or the zone, for a setting or a limit that's out of range or not a number, a zone that no design triangle has, or a zone that's listed in two phases.

## Balance a site
`measure_with` and `balance` take settings. One is `fill_factor`, which is how much cut makes one unit of fill. It's from 0.5 to 2, and is 1 unless given.

`balance` also takes the zones that may move, and a limit from 0 to 100 in the meshes' unit. Add this to the end of `main` above.
```cpp
for (cutfill::DesignTriangle &triangle : design.triangles) triangle.paving_depth = 0.5;
cutfill::Settings settings;
settings.fill_factor = 1.44;

// Zone 1 may go up or down by 2.
cutfill::Balanced found = cutfill::balance(existing, design, cutfill::Units::meters, settings, {1}, 2);
std::cout << "raise by " << found.raise << ", import " << found.report.earth_haul.imported << "\n";
// raise by 0.32, import 2
```
The raise is the whole number of hundredths, within the limit, that brings cut and fill needed closest before they're rounded. On a tie it's the one nearest 0, and a negative one lowers. The named zones move straight up with their depths. No other zone moves, even if it shares their vertices, so the step to it is a wall. The report is what measuring the design would give once they had moved.

## Subtotal by phase
The setting `phases` lists zones, each with the number of its phase. Use this as the body of `main`, where four pads lie side by side on level ground.
```cpp
cutfill::Ground level{{{0, 0, 10}, {40, 0, 10}, {40, 10, 10}, {0, 10, 10}}, {{0, 1, 2}, {0, 2, 3}}};
cutfill::Design pads;
int64_t zone = 1;
for (double z : {9.0, 12.0, 7.0, 10.5}) {
  const double x = 10.0 * (zone - 1);
  const uint32_t at = pads.vertices.size();
  pads.vertices.insert(pads.vertices.end(), {{x, 0, z}, {x + 10, 0, z}, {x + 10, 10, z}, {x, 10, z}});
  pads.triangles.push_back({at, at + 1, at + 2, zone, 0});
  pads.triangles.push_back({at, at + 2, at + 3, zone++, 0});
}

// Zones 1 and 2 are in phase 1, and zones 3 and 4 are in phase 2.
cutfill::Settings settings;
settings.phases = {{1, 1}, {2, 1}, {3, 2}, {4, 2}};

cutfill::Report report = cutfill::measure_with(level, pads, cutfill::Units::meters, settings);
for (const cutfill::PhaseRow &row : report.phases) {
  std::cout << "phase " << row.phase << ": " << row.quantities.cut << " cut, "
            << row.quantities.fill << " fill\n";
}
// phase 1: 100 cut, 200 fill
// phase 2: 300 cut, 50 fill
```
There's a row for each phase that has a zone, in order of their numbers, and zones that aren't listed are in phase 0. With an empty list, which is the default, there are no phase rows. A phase has no import or export of its own. `balance` takes the setting too, and gives the phases of the raised design.

In every column, a phase's zones add up exactly to its row, and the phases add up exactly to the site's total. The total is shared among the phases as it would be among zones, and then each phase's figure is shared among its zones. So **a zone's figure may differ by one from what it is with no phases.** Phases change no site total, import, export, boundary or raise.

## Measure rounded files
Where two patches of one mesh meet without sharing their vertices, rounding leaves a *crack* between them, or an *overlap* where one lies on the other. A narrow one of either is a *seam*, and counts as a join. Two settings allow for rounding. Both are in the meshes' unit, and neither changes any figure in the table.
```cpp
cutfill::Settings settings;
settings.seam_width = 0.02;
settings.grade_tolerance = 0.02;
cutfill::Report report = cutfill::measure_with(existing, design, cutfill::Units::feet, settings);
```
- **The seam width** is the widest that a seam may be. It's from 0.002 to 0.1, and is 0.002 unless given. A crack is unmeasured, like a hole, but a boundary is still found across one of up to this width. A wider overlap is refused. Don't give a wider seam than the files need.
- **The grade tolerance** is from 0 to 1, and is 0 unless given. For boundaries, ground that's within this much of the subgrade is on grade. So a slope that crosses the subgrade gives two lines, and a wall from cut to fill gives one.

| The coarser file is rounded to | Seam width | Grade tolerance that hides rounding, on slopes of up to 70% |
|-|-|-|
| Three places or more | 0.002 | 0.002 |
| Two places | 0.02 | 0.02 |
| The nearest 0.05 | 0.1 | 0.1 |

## Limits
### Size and precision
- Eastings and northings may reach ±100,000,000, elevations ±100,000, each depth 100,000 and the design's area 10¹³.
- Coordinates, depths, the seam width, the grade tolerance and the points where edges cross are rounded to a millionth of a unit. So a quantity that should end in exactly a half may round either way.
- Rounding moves no figure by a whole unit from its true amount, except that **a zone of a square kilometer or more can be a unit off.** A volume can be off by about a millionth of depth over its whole area, which on that much ground is a cubic meter.

### Seams
- A file that's rounded to one decimal place can have seams of 0.14, which no seam width covers.
- An overlap counts twice in the volumes. It also counts twice in its own mesh's area, which is a zone's area for the design and `existing_only_area` for the existing ground. It hides no unmeasured ground.
- Only an exact repeat of a triangle, elevations included, is refused however thin it is. Slivers that are narrower than the seam width and differ at all, even by a millionth, can lie on top of each other, and each one counts. So a survey whose triangles are narrower than the seam width can be given twice and count twice. Keep the width well under the survey's spacing.

### Boundaries
- A crack that's wider than the seam width has no boundary across it, and there's no warning. A crack in each mesh, side by side, makes one crack.
- A crack of exactly the seam width, or within a few millionths of it, may count as wider for short stretches and lose its boundary there.
- A strip of other work that's within the seam width of a seam may have no boundary of its own, and a line of segments may jump by that much there. However many strips lie side by side, the lines across them still lead from the work on one side to the work on the other.
- A stretch of a wall's meshed face can be given three times, twice forward and once back, within 0.00002. That happened in about one in a million generated walls.

### Balancing
- **A moving zone that only grazes the survey can go all the way to the limit.** Its sliver of measured ground helps a little at every hundredth, unless it's a hairline a millionth or two wide. So look at a zone's `measured_area` before you let it move.

### Speed
Measuring two million existing triangles under half a million design triangles takes about 7 seconds and 460 MB, on one core, and the settings add little to that. Balancing takes about twice as long as measuring, or under four times as long on the roughest ground that was tried. It needs no more memory than measuring the raised design.

Some shapes are slower.
- A site that's full of holes, or is all overlapping tiles, can take over twice as long.
- Time can grow with the square of the number of long thin triangles, if they lie on a diagonal or fan out from one point. A fan of a few thousand takes a few seconds, even with cracks between them, and 200,000 diagonal ones that are 1,000 times as long as they're wide take about 17.
- Time can also grow with the square along one long seam with many short edges.
- It grows faster still where hundreds of slivers cross each other within one seam. A fan whose slivers each have their own tip, scattered over 0.01, takes about 35 seconds for 400 of them.

## What's proved
These hold for every report from `measure`, `measure_with` or `balance`, with lengths taken to the nearest millionth. For `balance`, they're about the design at the raise that it returns.

An *amount* here is what the library adds up before it rounds to whole units. A *piece* is the ground that one design triangle shares with one existing triangle. **That the amounts are those of the real surfaces is only tested.**

These are proved of the table.
- There's one row for each zone that the design names, in order, and each column adds up exactly to the site's total.
- If any zone is listed in a phase, there's one row for each phase that has a zone, in order, and otherwise there are none. In every column, a phase's zones add up exactly to its row, and the phases to the site's total.
- Each total, and `existing_only_area`, is its amount to the nearest whole unit. Each figure of a zone or a phase is its amount rounded up or down, so a zone with no cut is never given any.
- Cut plus import equals fill needed plus export, and topsoil plus its import equals respread plus its export. Neither is both imported and exported.
- At any one raise, no setting changes an amount or a total, except that the fill factor changes fill needed.

These are proved of the amounts.
- A zone's volumes are added up from its pieces. None is missed, and none is counted twice. Two triangles have a piece just when they share some ground, but its corners and their depths are only tested.
- The topsoil, paving, respread and raise are applied at every corner of a piece. It's split in two just when it then has both cut and fill of more than 0.000005.
- The split is where the piece's edges pass through grade, and the two parts add up to its area, give or take slivers under a millionth wide.
- Cut and fill never cancel. No part holds both, and no part takes anything from either. Fill needed is the fill times the factor.
- A zone that the existing mesh doesn't cover has no volume in any column and no measured area, and all of it is unmeasured.
- A zone's measured and unmeasured areas make up its whole area, apart from the rounding of each. The unmeasured area is what its pieces leave bare, unless that's less than a strip a millionth wide around a partly covered triangle. It's only tested that ground under an overlap of the existing mesh counts as covered once, and the same goes for the design and `existing_only_area`.

These are proved of the raise.
- It's a whole number of hundredths within the limit. It's 0 if no zone is named, or if the named zones share only hairlines with the ground. The test for a hairline isn't proved.
- Otherwise no raise within the limit leaves the amounts of cut and fill needed closer, give or take a tie of 0.02%, and any that's nearer 0 leaves them farther apart. That supposes that each hundredth up leaves less cut to spare, which is only tested.

These are proved of refusals.
- No report is given for a missing vertex, a number, a setting or a limit that's out of range, or too large a design. Nor is one given if a zone to move or in a phase isn't there, or if a zone is in two phases.
- No report is given if a triangle with any area is listed twice, or if two triangles of one mesh overlap and fail the test for a seam. That this test allows just the caller's width is only tested.
- A refusal names one of those faults, and it's really there.

Of the boundaries, only one step is proved: a piece counts as having cut just when a corner's cut passes the tolerance by more than 0.000005, and the same for fill. Where the lines go, and that they use the caller's tolerance and subgrade, are only tested.

## What's only tested
The *plain version* is a slow, separate measurement in floats, in model.tests.
- The quantities are those of the two surfaces, which depends on where a piece's corners are and how deep. They're compared with the plain version on generated sites, which have holes, seams, map coordinates and two or three decimal places, and with known volumes on large ones.
- The boundary segments are in the right places. Walks over generated sites check them against the plain version, between holes, across seams and across runs of narrow strips, at several settings. A straight one has to have its true length however the meshes are joined along it, and dividing the triangles may change no length.
- No other raise is better by the plain version, and a balanced report is the same, to the last segment, as that of a design that was raised by hand. Balancing's speed is timed on two sites of a million triangles.
- The test for a seam allows just the caller's width, in every direction, and so 0.02 suits two decimal places.
- The report's spare units go to the largest fractions. That's proved only of the function that rounds one column. Sites with round dimensions test it against their exact amounts, and test that a whole amount shows just that.
- Phases change no boundary or raise, and their list's order changes nothing, not even which bad zone is named.
- A call always returns. That's tried on meshes of specks, needles and giants.
- The C++ interface works, even when it's called from several threads or runs out of memory.

## What's checked at run time
Indexes and overflow are checked on every call, and so is that a piece's corners in cut have no fill between them. A failed check reaches C++ as an exception.

## Work on the library
Run `stet prove --thorough` and then `stet test --thorough --scripts` to check a change. [AGENTS.md](AGENTS.md) says where things are in the code, and [NOTES.md](NOTES.md) has the rules that must always hold.
