# cutfill
Measures the earth that has to be dug out and brought in to turn one triangle mesh, the existing ground, into another, the design. It's a library for an estimator's C++ program, written in Stet. One call returns a table of whole-unit quantities for each work zone and phase, the site's totals, and what's hauled in or out, and the lines where digging turns into filling. Another finds how far to raise or lower the design so that the site balances.

## Build it and run the demo
```sh
stet release cutfill.stet --lib c -o dist
cc -O2 -c dist/cutfill_rt.c -o dist/cutfill_rt.o
c++ -std=c++17 -O2 -Idist -Ihosts/cpp hosts/cpp/estimate.cpp dist/cutfill_rt.o dist/libcutfill.a -pthread -o dist/estimate
dist/estimate
```
```text
zone           cut        fill     topsoil    measured  unmeasured       price
1              304        1010         397       14300           0       18464
2              341         393         275       14850        1650        9671
site           645        1403         672       29150        1650       28135
Surveyed outside the design: 30850 square feet
Boundary: 288 feet, in 35 segments

                         cut        fill fill needed      import      export
as drawn                 645        1403        1403         758           0
at subgrade             1176         854         982           0         194
balanced                1075         937        1077           2           0
Raise both zones by 0.17 feet
```

## Call it
Include [hosts/cpp/cutfill.hpp](hosts/cpp/cutfill.hpp), and build your program as the demo is built.
```cpp
#include "cutfill.hpp"
#include <iostream>

int main() {
  // A slope that falls from 12 to 8, and a level pad at 9.5 in zone 1, with 0.5 of topsoil.
  cutfill::Ground existing{{{0, 0, 12}, {40, 0, 8}, {40, 30, 8}, {0, 30, 12}},
                           {{0, 1, 2}, {0, 2, 3}}};
  cutfill::Design design{{{0, 0, 9.5}, {40, 0, 9.5}, {40, 30, 9.5}, {0, 30, 9.5}},
                         {{0, 1, 3, 1, 0.5}, {1, 2, 3, 1, 0.5}}};

  cutfill::Report report = cutfill::measure(existing, design, cutfill::Units::meters);
  std::cout << report.total.cut << " cut, " << report.total.fill << " fill\n";  // 600 cut, 600 fill
}
```
Meshes in `Units::meters` give cubic and square meters, and meshes in `Units::feet` give cubic yards and square feet.

| In the report | What it is |
|-|-|
| `zones`, `total` | A row for each zone, in order of their numbers, and the site's totals. Each has the next eight figures |
| `topsoil` | What's stripped from the existing ground first |
| `cut`, `fill` | What lies above and below the subgrade after that |
| `fill_needed` | The cut that it takes to make that fill |
| `paving`, `respread` | What goes between the subgrade and the design |
| `measured_area` | The plan area that both meshes cover. Only this has any volume |
| `unmeasured_area` | The plan area that only the design covers |
| `phases` | A row of the same eight figures for each phase, if the settings list any |
| `existing_only_area` | The unmeasured area that only the existing mesh covers, which is in no zone |
| `earth_haul` | What's `imported` or `exported` to make up the difference between the totals of cut and fill needed |
| `topsoil_haul` | The same for topsoil and respread. Topsoil never serves as fill, nor cut as topsoil |
| `boundaries` | Segments where cut, fill and ground that's on grade meet each other, with the work on each side |

The meshes may have holes, walls, separate patches and either winding. `measure` throws `BadMesh`, naming the vertex or triangles at fault, for a missing vertex, a number that's out of range, a negative depth, or two triangles of one mesh that overlap by more than a seam or have the same three corners. Eastings and northings may reach ±100,000,000, elevations ±100,000, each depth 100,000 and the design's area 10¹³.

## Balance a site
After its topsoil depth, a design triangle may give a `paving_depth`, for pavement, slab and base, and a `respread_depth`, for topsoil that's put back. Both are 0 unless given, and the subgrade is the design less both. The setting `fill_factor` is how much cut makes one unit of fill. It's from 0.5 to 2, and 1 unless given.

`balance` takes the zones that may move, and a limit from 0 to 100 in the meshes' unit. This goes on from the example above.
```cpp
for (cutfill::DesignTriangle &triangle : design.triangles) triangle.paving_depth = 0.5;
cutfill::Settings settings;
settings.fill_factor = 1.44;

// Zone 1 may go up or down by 2.
cutfill::Balanced found = cutfill::balance(existing, design, cutfill::Units::meters, settings, {1}, 2);
std::cout << "raise by " << found.raise << ", import " << found.report.earth_haul.imported << "\n";
// raise by 0.32, import 2
```
The raise is the whole number of hundredths that brings cut and fill needed closest, or on a tie the one nearest 0. A negative one lowers. The named zones move straight up with their depths, and the step to any other zone is a wall. The report is what measuring the design would give once they had moved. A bad limit or factor, or a zone that no design triangle has, throws `BadSetting`.

**A moving zone that only grazes the survey can go all the way to the limit.** Its sliver of measured ground helps a little at every hundredth, unless it's a hairline a millionth or two wide. So look at a zone's `measured_area` before you let it move.

## Subtotal by phase
The setting `phases` lists zones, each with the number of its phase, and the report then has a line for each phase. Here four pads lie side by side on level ground.
```cpp
cutfill::Ground level{{{0, 0, 10}, {40, 0, 10}, {40, 10, 10}, {0, 10, 10}}, {{0, 1, 2}, {0, 2, 3}}};
cutfill::Design pads;
int64_t zone = 1;
for (double z : {9.0, 12.0, 7.0, 10.5}) {
  const double x = 10.0 * (zone - 1);
  const uint32_t at = pads.vertices.size();
  pads.vertices.insert(pads.vertices.end(), {{x, 0, z}, {x + 10, 0, z}, {x + 10, 10, z}, {x, 10, z}});
  pads.triangles.push_back({at, at + 1, at + 2, zone, 0});
  pads.triangles.push_back({at, at + 2, at + 3, zone++, 0});
}

// Zones 1 and 2 are in phase 1, and zones 3 and 4 are in phase 2.
cutfill::Settings settings;
settings.phases = {{1, 1}, {2, 1}, {3, 2}, {4, 2}};

cutfill::Report report = cutfill::measure_with(level, pads, cutfill::Units::meters, settings);
for (const cutfill::PhaseRow &row : report.phases) {
  std::cout << "phase " << row.phase << ": " << row.quantities.cut << " cut, "
            << row.quantities.fill << " fill\n";
}
// phase 1: 100 cut, 200 fill
// phase 2: 300 cut, 50 fill
```
There's a row for each phase that has a zone, in order of their numbers, and zones that aren't listed are in phase 0. With an empty list, which is the default, there are no phase rows. A phase has no import or export of its own. `balance` takes the setting too, and gives the phases of the raised design. A zone that's listed in two phases, or that no design triangle has, throws `BadSetting` with its number.

In every column, a phase's zones add up exactly to its row, the phases add up exactly to the site's total, and no figure is a whole unit from its true amount. Each phase is rounded down, and the site's spare units go to those with the largest fractions, or on a tie to the lower number. A phase's figure is shared among its zones in the same way, so **a zone's figure may differ by one from what it is with no phases.** Phases change no site total, import, export, boundary or raise.

## Rounded files
`measure_with` and `balance` take two settings for these, both in the meshes' unit. Neither changes any figure in the table. One that's out of range or not a number throws `BadSetting`, which names it.
```cpp
cutfill::Settings settings;
settings.seam_width = 0.02;
settings.grade_tolerance = 0.02;
cutfill::Report report = cutfill::measure_with(existing, design, cutfill::Units::feet, settings);
```
- **The seam width** is from 0.002 to 0.1, and is 0.002 unless given. Where patches meet without sharing their vertices, rounding leaves cracks and overlaps, and those of up to this width count as joins. A wider overlap is refused, and a wider crack has no boundary across it, with no warning.
- **The grade tolerance** is from 0 to 1, and is 0 unless given. For boundaries, ground that's within this much of the subgrade is on grade. So a slope that crosses the subgrade gives two lines, and a wall from cut to fill gives one.

| The coarser file is rounded to | Seam width | Grade tolerance that hides rounding, on slopes of up to 70% |
|-|-|-|
| Three places or more | 0.002 | 0.002 |
| Two places | 0.02 | 0.02 |
| The nearest 0.05 | 0.1 | 0.1 |

One decimal place can leave seams of 0.14, which no width covers. Don't give a wider seam than the files need. Seams have these limits:
- A seam's overlap counts twice in the volumes, though it hides no unmeasured ground. Only an exact repeat of a triangle, elevations included, is refused however thin it is. Slivers that are narrower than the seam width and differ at all, even by a millionth, can lie on top of each other, and each one counts. So a survey whose triangles are narrower than the seam width can be given twice and count twice. Keep the width well under the survey's spacing.
- A crack in each mesh, side by side, makes one crack, which has no boundary across it if it's wider than the seam width.
- A strip of other work that's within that width of a seam may have no boundary of its own. However many strips lie side by side, the lines across them still lead from the work on one side to the work on the other.

## Speed
Two million existing triangles under half a million design triangles take about 7 seconds and 460 MB, on one core. Long thin triangles are slower if they lie on a diagonal or fan out from one point, and time can grow with the square of their number. A fan of 5,000 usually takes a few seconds at most, and 200,000 diagonal ones that are 1,000 times as long as they're wide take about 17. The settings add little to that. A site that's full of holes can take over twice as long, and so can one that's all overlapping tiles. A fan of 2,500 slivers with cracks between them takes about 5 seconds, at any seam width.

Time can grow with the square along one long seam with many short edges. It grows faster still where hundreds of slivers all cross each other within one seam. A fan whose slivers each have their own tip, scattered over 0.01, takes about 5 seconds for 200 of them and 35 for 400.

Balancing a million triangles takes about twice as long as measuring them, and needs no more memory than measuring the raised design. The roughest ground that was tried took under four times as long.

## What's proved
These hold for every report from `measure`, `measure_with` or `balance`, with lengths taken to the nearest millionth. For `balance`, they're about the design at the raise that it returns.

An *amount* here is what the library adds up before it rounds to whole units. **That the amounts are those of the real surfaces is only tested,** and they can be off by about a millionth of depth over the whole area. That's a hair on most sites, but can pass a cubic meter on a square kilometer.

The table:
- There's one row for each zone that the design names, in order, and each column adds up exactly to the site's total.
- If any zone is listed in a phase, there's one row for each phase that has a zone, in order, and otherwise there are none. In every column, a phase's zones add up exactly to its row, and the phases to the site's total.
- Each total, and `existing_only_area`, is its amount to the nearest whole unit. Each figure of a zone or a phase is its amount rounded up or down, so a zone with no cut is never given any.
- Cut plus import equals fill needed plus export, and topsoil plus its import equals respread plus its export. Neither is both imported and exported.
- At any one raise, no setting changes an amount or a total, except that the fill factor changes fill needed.

The amounts:
- A zone's volumes are added up from the *overlaps* of its triangles with the existing ones. None is missed, and none is counted twice. Two triangles have an overlap just when they share some ground, but its corners and their depths are only tested.
- The topsoil, paving, respread and raise are applied at every corner of an overlap. It's split in two just when it then has both cut and fill of more than 0.000005.
- The split is where the overlap's edges pass through grade, and the two parts add up to its area, give or take slivers under a millionth wide.
- Cut and fill never cancel. No part holds both, and no part takes anything from either. Fill needed is the fill times the factor.
- A zone that the existing mesh doesn't cover has no volume in any column and no measured area, and all of it is unmeasured.
- A zone's measured and unmeasured areas make up its whole area, apart from the rounding of each. The unmeasured area is what its overlaps leave bare, unless that's less than a strip a millionth wide around a partly covered triangle. Where the existing mesh overlaps itself, that this ground is only taken off once is only tested, and the same goes for the design and `existing_only_area`.

The raise:
- It's a whole number of hundredths within the limit. It's 0 if no zone is named, or if the named zones share only hairlines with the ground. The test for a hairline isn't proved.
- Otherwise no raise within the limit leaves the amounts of cut and fill needed closer, give or take a tie of 0.02%, and any that's nearer 0 leaves them farther apart. That supposes that each hundredth up leaves less cut to spare, which is only tested.

Refusals:
- No report is given for a missing vertex, a number, a setting or a limit that's out of range, or too large a design. Nor is one given if a zone to move or in a phase isn't there, or if a zone is in two phases.
- No report is given if a triangle with any area is listed twice, or if two triangles of one mesh overlap and fail the test for a seam. That this test allows just the caller's width is only tested.
- A refusal names one of those faults, and it's really there.

Of the boundaries, only one step is proved: an overlap counts as having cut just when a corner's cut passes the tolerance by more than 0.000005, and the same for fill. Where the lines go, and that they use the caller's tolerance and subgrade, are only tested.

## What's only tested
- Where an overlap's corners are and how deep, and so that the quantities are those of the two surfaces. They're compared with a plain version on generated sites, which have holes, seams, map coordinates and two or three decimal places, and with known volumes on large ones.
- The boundary segments. Walks over generated sites check them against the plain version, between holes, across seams and across runs of narrow strips, at several settings. A straight one has to have its true length however the meshes are joined along it, and dividing the triangles may change no length.
- That no other raise is better by the plain version, and that a balanced report is the same, to the last segment, as that of a design that was raised by hand. Balancing's speed is timed on two sites of a million triangles.
- That the test for a seam allows just the caller's width, in every direction, and so that 0.02 suits two decimal places.
- That the report's spare units go to the largest fractions, which is proved only of the function that rounds one column. Sites with round dimensions test that against their exact amounts, and that a whole amount shows just that.
- That phases change no boundary or raise, and that their list's order changes nothing, not even which bad zone is named.
- That a call returns at all, which is tried on meshes of specks, needles and giants.
- The C++ interface, including calls from several threads and running out of memory.

## What's checked at run time
Indexes and overflow are checked on every call, and so is that an overlap's corners in cut have no fill between them. A failed check reaches C++ as an exception.

[NOTES.md](NOTES.md) has the rules and the tolerances.
