// The table of quantities, the hauls, the settings and the refusals, through the library's exports.

import random
import ./columns { Quantities }
import ./figures { earthwork, exporting, importing, nothing_measured }
import ./jobs { Job }
import ./parts { Work }
import ./problem { Place, TrianglePair }
import ./samples {
  Design, Ground, lone_triangle, lot_and_lawn, one_zone, patchwork, phased, random_placing,
  rectangle, rough_design, scribble, square, the_slope, zoned,
}
import ./segments { is_one_line_at }

test "a level pad on a slope has equal cut and fill, however the meshes are divided or placed" {
  (x, y) = each((0.0, 0.0), (32_612_345.678, -5_432_109.876))
  slope = square(x, y, 100.0, each(1, 2, 7), (east, _) => 200.0 + (east - x) / 10.0)
  pad = square(x + 20.0, y + 10.0, 60.0, each(1, 2, 5), (_, _) => 205.0)
  report = Job(slope, one_zone(pad)).report()
  expect report.total == Quantities {
    ..nothing_measured,
    cut: 2700,
    fill: 2700,
    fill_needed: 2700,
    measured_area: 3600,
  }

  expect report.existing_only_area == 6400
}

test "topsoil is stripped first, and feet give cubic yards" {
  ground = square(0.0, 0.0, 90.0, 2, (_, _) => 100.0)
  design = one_zone(square(0.0, 0.0, 90.0, 3, (_, _) => 102.0), topsoil_depth: 0.5)
  expect Job(ground, design, units: :feet).report().total == Quantities {
    ..nothing_measured,
    fill: 750,
    fill_needed: 750,
    topsoil: 150,
    measured_area: 8100,
  }
}

test "ground that only one mesh covers is unmeasured, and has no volume" {
  ground = square(0.0, 0.0, 10.0, 3, (_, _) => 5.0)
  report =
    Job(ground, one_zone(square(6.0, 5.0, 20.0, 2, (_, _) => 1.0), topsoil_depth: 1.0)).report()
  expect report.total == Quantities {
    ..nothing_measured,
    cut: 60,
    topsoil: 20,
    measured_area: 20,
    unmeasured_area: 380,
  }

  expect report.existing_only_area == 80
}

test "meshes that are apart, only touch or are empty have nothing measured" {
  ground = square(0.0, 0.0, 10.0, 2, (_, _) => 5.0)
  design = one_zone(square(each(10.0, 50.0), 0.0, 4.0, 1, (_, _) => 1.0), topsoil_depth: 1.0)
  expect Job(ground, design).report().total
    == Quantities { ..nothing_measured, unmeasured_area: 16 }
  expect Job(Ground {}, design).report().total
    == Quantities { ..nothing_measured, unmeasured_area: 16 }

  report = Job(ground, Design {}).report()
  expect report.zones == []
    and report.total == nothing_measured
    and report.existing_only_area == 100
}

test "the area that only the existing mesh covers is rounded to the nearest, with a half going up" {
  // The ground is half of a square.
  (width, area) = each((2.9, 4), (3.0, 5), (3.1, 5))
  var ground = square(0.0, 0.0, width, 1, (_, _) => 0.0)
  ground.triangles.truncate(1)
  expect Job(ground, Design {}).report().existing_only_area == area
}

test "zones are listed in order, and add up where rounding each alone would lose a unit" {
  var design = Design {}
  for at, zone in [30, -2, 7] {
    design = design.and_zone(zone, square(F64(at), 0.0, 1.0, 1, (_, _) => -1.4))
  }

  design = design.and_zone(9, square(0.0, 0.0, 0.0, 1, (_, _) => 0.0))
  report = Job(square(0.0, 0.0, 3.0, 1, (_, _) => 0.0), design).report()
  expect report.zones.map(row => (row.zone, row.quantities.cut))
    == [(-2, 2), (7, 1), (9, 0), (30, 1)]
  expect report.total.cut == 4
}

test "cut and fill run to the subgrade, under the paving and the respread" {
  report = Job(the_slope(each(1, 5)), lot_and_lawn(), Settings { fill_factor: 1.2 }).report()
  zone = Quantities { ..nothing_measured, topsoil: 300, measured_area: 600 }
  expect report.zones.map(row => row.quantities) == [
    Quantities { ..zone, cut: 900, paving: 300 },
    Quantities { ..zone, cut: 6, fill: 486, fill_needed: 583, respread: 120 },
  ]
  expect is_one_line_at(report.boundaries, 22.0, 30.0, :cut, :fill)
  expect report.earth_haul == exporting(323) and report.topsoil_haul == exporting(480)
}

test "a change in paving or respread is a boundary, and neither counts on unmeasured ground" {
  // The ground covers all of the design, or half.
  (north, halves) = each((90.0, 2), (45.0, 1))
  ground = rectangle((0.0, 180.0), (0.0, north), 1, _ => 100.0)
  design = one_zone(rectangle((0.0, 90.0), (0.0, 90.0), 1, _ => 100.5))
    .and_zone(2, rectangle((90.0, 180.0), (0.0, 90.0), 1, _ => 100.5))
    .layered(1, paving: 1.4)
    .layered(2, respread: 0.3)

  (grade_tolerance, east) = each((0.0, Work.fill), (0.2, Work.on_grade))
  report = Job(ground, design, Settings { grade_tolerance }, :feet).report()
  zone = Quantities {
    ..nothing_measured,
    measured_area: 4050 * halves,
    unmeasured_area: 8100 - 4050 * halves,
  }

  expect report.zones.map(row => row.quantities) == [
    Quantities { ..zone, cut: 135 * halves, paving: 210 * halves },
    Quantities { ..zone, fill: 30 * halves, fill_needed: 30 * halves, respread: 45 * halves },
  ]
  expect is_one_line_at(report.boundaries, 90.0, north, :cut, east)
  expect report.earth_haul == exporting(105 * halves)
  expect report.topsoil_haul == importing(45 * halves)
}

test "topsoil that's put back as it was leaves no earthwork, and more of it has to be dug for" {
  (respread, cut, put_back) = each((0.15, 0, 180), (0.2, 60, 240))
  design = one_zone(the_slope(each(1, 7)), topsoil_depth: 0.15).layered(1, respread: respread)
  report = Job(the_slope(), design).report()
  expect report.total
    == Quantities { ..nothing_measured, cut, topsoil: 180, respread: put_back, measured_area: 1200 }
  expect report.earth_haul == exporting(cut) and report.topsoil_haul == importing(put_back - 180)
  expect report.boundaries == []
}

test "fill needed is rounded as a column, from the unrounded fill" {
  var design = Design {}
  for zone in 1..=3 {
    west = 10.0 * F64(zone - 1)
    design = design.and_zone(zone, rectangle((west, west + 10.0), (0.0, 1.0), 1, _ => 1.0))
  }

  ground = rectangle((0.0, 30.0), (0.0, 1.0), 1, _ => 0.0)
  report = Job(ground, design, Settings { fill_factor: 1.04 }).report()
  expect report.zones.map(row => (row.quantities.fill, row.quantities.fill_needed))
    == [(10, 11), (10, 10), (10, 10)]
  expect report.total.fill_needed == 31 and report.earth_haul == importing(31)

  // This fill is 0.3, which rounds to none.
  shallow = one_zone(rectangle((0.0, 30.0), (0.0, 1.0), 1, _ => 0.01))
  total = Job(ground, shallow, Settings { fill_factor: 2.0 }).report().total
  expect total.fill == 0 and total.fill_needed == 1
}

test "the haul comes from the whole-unit totals" {
  // The cut is 1.4 and the fill is 1.6.
  design = one_zone(square(0.0, 0.0, 1.0, 1, (_, _) => -1.4))
    .and_zone(2, square(1.0, 0.0, 1.0, 1, (_, _) => 1.6))
  expect Job(square(0.0, 0.0, 2.0, 1, (_, _) => 0.0), design).report().earth_haul == importing(1)
}

test "a factor with endless decimals is right to the unit on a large fill" {
  ground = square(0.0, 0.0, 10_000.0, 1, (_, _) => 0.0)
  design = one_zone(square(0.0, 0.0, 10_000.0, 1, (_, _) => 8.5))
  expect Job(ground, design, Settings { fill_factor: 1.0 / 0.85 }).report().total.fill_needed
    == 1_000_000_000
}

fn Report.columns_but_fill_needed(self) -> List<Quantities> {
  (@zones.map(row => row.quantities) + [@total]).map(q => Quantities { ..q, fill_needed: 0 })
}

test "the fill factor changes no other column, and no boundary" (seed: u32) {
  var rng = random.new(seed)
  ground = patchwork(edit rng)
  var design = rough_design(edit rng, :scattered, hole_odds: 6)
  design.add_layers(edit rng)

  plain = Job(ground, design).report()
  shrunk = Job(ground, design, Settings { fill_factor: 0.5 + 1.5 * rng.float() }).report()
  expect shrunk.columns_but_fill_needed() == plain.columns_but_fill_needed()
  expect shrunk.boundaries == plain.boundaries
  expect plain.zones.all(row => row.quantities.fill_needed == row.quantities.fill)
}

test "neither the seam width nor the tolerance changes any figure in the table" (seed: u32) {
  var rng = random.new(seed)
  var ground = patchwork(edit rng), proposed = patchwork(edit rng)
  placing = random_placing(edit rng)
  placing.survey(edit ground.vertices)
  placing.survey(edit proposed.vertices)
  design = zoned(edit rng, proposed)

  settings = Settings { seam_width: 0.1 - 0.09 * rng.float(), grade_tolerance: rng.float() }
  expect Report { ..Job(ground, design, settings).report(), boundaries: [] }
    == Report { ..Job(ground, design).report(), boundaries: [] }
}

test "a setting that's out of range or not a number is refused by name" {
  ground = square(0.0, 0.0, 100.0, 1, (_, _) => 100.0)
  design = one_zone(square(0.0, 0.0, 100.0, 1, (x, _) => 99.99 + x / 5000.0))
  expect Job(ground, design, Settings { seam_width: each(0.002, 0.1) }).report() succeeds
  expect Job(ground, design, Settings { grade_tolerance: each(0.0, 1.0) }).report() succeeds
  expect Job(ground, design, Settings { fill_factor: each(0.5, 2.0) }).report() succeeds

  (seam_width, grade_tolerance, fill_factor) =
    each((0.0019, -0.01, 0.49), (0.11, 1.01, 2.01), (F64.nan(), F64.nan(), F64.nan()))
  expect Job(ground, design, Settings { seam_width }).report() fails :bad_seam_width
  expect Job(ground, design, Settings { grade_tolerance }).report() fails :bad_grade_tolerance
  expect Job(ground, design, Settings { fill_factor }).report() fails :bad_fill_factor
}

test "a problem names the mesh that has it" {
  good = square(0.0, 0.0, 1.0, 1, (_, _) => 0.0)
  bad = square(0.0, 0.0, 1.0, 1, (x, y) => if x + y == 2.0 { F64.nan() } else { 0.0 })
  expect Job(bad, one_zone(good)).report() fails :bad_vertex(Place { surface: :existing, index: 3 })
  expect Job(good, one_zone(bad)).report() fails :bad_vertex(Place { surface: :design, index: 3 })
}

test "a bad setting, phase, limit or zone to move is named before a bad mesh" {
  var ground = square(0.0, 0.0, 10.0, 1, (_, _) => 10.0)
  ground.triangles.push(Triangle { a: 0, b: 1, c: 4 })
  job = Job(ground, one_zone(square(0.0, 0.0, 10.0, 1, (_, _) => 9.0)))
  place = Place { surface: :existing, index: 2 }
  expect job.report() fails :missing_vertex(place)
  expect job.balanced([1]) fails :missing_vertex(place)

  expect Job { ..job, settings: Settings { seam_width: 0.2 } }.report() fails :bad_seam_width
  expect Job {
    ..job,
    settings: Settings { phases: phased([(9, 1)]) },
  }.report() fails :unknown_zone(9)

  expect job.balanced([1], limit: 101.0) fails :bad_limit
  expect job.balanced([9]) fails :unknown_zone(9)
}

test "a sliver is measured once, and refused if it's listed twice" {
  ground = rectangle((0.0, 1000.0), (0.0, 10.0), 1, _ => 1.0)
  sliver = lone_triangle([(0.0, 5.0, 0.0), (1000.0, 5.0, 0.0), (1000.0, 5.0019, 0.0)])
  expect Job(ground, one_zone(sliver)).report().total
    == Quantities { ..nothing_measured, cut: 1, measured_area: 1 }

  // The second is the same, runs the other way round, or names its own copies of the vertices.
  var twice = sliver.and_patch(sliver)
  twice.triangles[1] = each(sliver.triangles[0], Triangle { a: 2, b: 1, c: 0 }, twice.triangles[1])
  expect Job(ground, one_zone(twice)).report() fails :overlap(TrianglePair {
    surface: :design,
    first: 0,
    second: 1,
  })
}

test "the largest design can be filled from the lowest ground, and a larger one is refused" {
  ground = square(-100_000_000.0, -100_000_000.0, 200_000_000.0, 1, (_, _) => -100_000.0)
  design = Design {}
    .and_zone(1, square(0.0, 0.0, 3_000_000.0, 1, (_, _) => 100_000.0), 100_000.0)
    .and_zone(1, square(-1_000_000.0, 0.0, 1_000_000.0, 1, (_, _) => 100_000.0), 100_000.0)

  report = Job(ground, design, Settings { fill_factor: 2.0 }).report()
  expect report.total.fill == 3_000_000_000_000_000_000
  expect report.total.fill_needed == 6_000_000_000_000_000_000
  expect report.total.topsoil == 1_000_000_000_000_000_000
  expect report.existing_only_area == 39_990_000_000_000_000

  larger = design.and_zone(2, square(-1.0, -1.0, 1.0, 1, (_, _) => 0.0))
  expect Job(ground, larger).report() fails :design_too_large
}

test "the largest design can be dug from the highest ground, under the deepest layers" {
  ground = square(-100_000_000.0, -100_000_000.0, 200_000_000.0, 1, (_, _) => 100_000.0)
  design = one_zone(rectangle((0.0, 10_000_000.0), (0.0, 1_000_000.0), 1, _ => -100_000.0))
  total = Job(ground, design.layered(1, paving: 100_000.0, respread: 100_000.0)).report().total
  expect total.cut == 4_000_000_000_000_000_000
  expect total.paving == 1_000_000_000_000_000_000 and total.respread == total.paving
}

test "a scribbled site is measured or refused, and never stops the call" (seed: u32) {
  var rng = random.new(seed), measured = 0
  is_default = each(true, false)
  for _ in 0..100 {
    ground = scribble(edit rng, [1000.0, 100_000_000.0][rng.below(2)])
    design = one_zone(
      scribble(edit rng, [1000.0, 1_500_000.0][rng.below(2)]),
      [0.0, 100_000.0][rng.below(2)],
    )
    settings = Settings {
      seam_width: [0.002, 0.1][rng.below(2)],
      grade_tolerance: [0.0, 0.000_001, 0.000_003, 0.001, 1.0][rng.below(5)],
    }

    job = Job(ground, design, if is_default { Settings {} } else { settings })
    _ = job.boundaries() catch problem {
      expect problem is :overlap(_)
      continue
    }

    measured += 1
  }

  expect measured > 30
}
