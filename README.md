# cutfill
Measures the earth that has to be dug out and brought in to turn one triangle mesh, the existing ground, into another, the design. It's a library for an estimator's C++ program, written in Stet. One call returns a table of whole-unit quantities for each work zone, the site's totals, and the lines where digging turns into filling.

## Build it and run the demo
```sh
stet release cutfill.stet --lib c -o dist
cc -O2 -c dist/cutfill_rt.c -o dist/cutfill_rt.o
c++ -std=c++17 -O2 -Idist -Ihosts/cpp hosts/cpp/estimate.cpp dist/cutfill_rt.o dist/libcutfill.a -pthread -o dist/estimate
dist/estimate
```
```text
zone           cut        fill     topsoil    measured  unmeasured       price
1              304        1010         397       14300           0       18464
2              341         393         275       14850        1650        9671
site           645        1403         672       29150        1650       28135
Surveyed outside the design: 30850 square feet
Boundary: 288 feet, in 35 segments
```

## Call it
Include [hosts/cpp/cutfill.hpp](hosts/cpp/cutfill.hpp), and build your program as the demo is built.
```cpp
#include "cutfill.hpp"
#include <iostream>

int main() {
  // A slope that falls from 12 to 8, and a level pad at 9.5 in zone 1, with 0.5 of topsoil.
  cutfill::Ground existing{{{0, 0, 12}, {40, 0, 8}, {40, 30, 8}, {0, 30, 12}},
                           {{0, 1, 2}, {0, 2, 3}}};
  cutfill::Design design{{{0, 0, 9.5}, {40, 0, 9.5}, {40, 30, 9.5}, {0, 30, 9.5}},
                         {{0, 1, 3, 1, 0.5}, {1, 2, 3, 1, 0.5}}};

  cutfill::Report report = cutfill::measure(existing, design, cutfill::Units::meters);
  std::cout << report.total.cut << " cut, " << report.total.fill << " fill\n";  // 600 cut, 600 fill
}
```
Meshes in `Units::meters` give cubic and square meters, and meshes in `Units::feet` give cubic yards and square feet.

| In the report | What it is |
|-|-|
| `zones`, `total` | A row for each zone, in order of their numbers, and the site's totals. Each has the next five figures |
| `topsoil` | What's stripped from the existing ground first |
| `cut`, `fill` | What lies above and below the design after that |
| `measured_area` | The plan area that both meshes cover. Only this has any volume |
| `unmeasured_area` | The plan area that only the design covers |
| `existing_only_area` | The unmeasured area that only the existing mesh covers, which is in no zone |
| `boundaries` | Segments where cut, fill and ground that's on grade meet each other, with the work on each side |

The meshes may have holes, walls, separate patches and either winding. `measure` throws `BadMesh`, naming the vertex or triangles at fault, for a missing vertex, a number that's out of range, a negative topsoil depth, or two triangles of one mesh that overlap. Eastings and northings may reach ±100,000,000, elevations ±100,000, topsoil 100,000 and the design's area 10¹³.

Two million existing triangles under half a million design triangles take about 7 seconds and 430 MB, on one core. Time grows with the square of the number of slivers that fan out from one point, and 5,000 of them take about a second.

## What's proved
These hold for every call that returns a report.
- Each column of the zone table adds up exactly to the site's total.
- Each of those totals is the nearest whole number to what was measured, and each zone's figure is its own measurement rounded up or down. So a zone with no cut is never given any.
- Once the overlay is split, no part holds both cut and fill. A part adds only to its own column of the two, and nothing takes away from either.
- Recording unmeasured ground changes no volume.

## What's only tested
- Finding the overlaps and the unmeasured ground, working out each part's volume, and converting units. They're compared with a plain version on generated sites, and with known volumes on large ones.
- The boundary segments, the refusal of bad meshes, and which zones get the spare units in rounding.
- The C++ interface, including calls from several threads and running out of memory.

Indexes and overflow are checked at run time, and a failed check reaches C++ as an exception. [NOTES.md](NOTES.md) has the open questions and the tolerances.
