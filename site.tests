import random
import ./columns { volume_unit }
import ./jobs { Job, draw_job }
import ./model { plain_measures }
import ./samples {
  Design, Filing, Ground, Placing, lone_triangle, loose_tiles, odd_vertices, one_zone, patchwork,
  random_placing, rotate, rough_ground, square, zoned,
}

// Half a step of the grid, over a drawn site's 144 square units, is 0.000072. On a site that's
// `scale` times as wide, a volume's error grows with the area, and an area's with the edges.
fn expect_plain_quantities(job: Job, scale: F64 = 1.0) {
  takeoff = job.takeoff()
  (zones, existing_only_area) = plain_measures(job.ground, job.design)
  (area_error, volume_error) = (0.000_3 * scale, 0.000_3 * scale * scale)

  expect takeoff.tallies.map(tally => tally.zone) == zones.keys().sorted()
  expect error(takeoff.existing_only_area, area_unit, existing_only_area) < area_error
  for tally in takeoff.tallies {
    expected = zones.get(tally.zone) else panic("the zones are the same")
    expect error(tally.cut, volume_unit(:meters), expected.cut) < volume_error
    expect error(tally.fill, volume_unit(:meters), expected.fill) < volume_error
    expect error(tally.topsoil, volume_unit(:meters), expected.topsoil) < area_error
    expect error(tally.paving, volume_unit(:meters), expected.paving) < area_error
    expect error(tally.respread, volume_unit(:meters), expected.respread) < area_error
    expect error(tally.measured_area, area_unit, expected.measured_area) < area_error
    expect error(tally.unmeasured_area, area_unit, expected.unmeasured_area) < area_error
  }
}

fn error(amount: i128, unit: i128, expected: F64) -> F64 {
  (F64(amount) / F64(unit) - expected).abs()
}

test "rough sites with holes have the quantities that the plain version finds" (seed: u32) {
  var rng = random.new(seed)
  var job = draw_job(edit rng)
  angle = each(0.0, 6.3) * rng.float()
  rotate(edit job.ground.vertices, angle)
  rotate(edit job.design.vertices, angle)
  if each(false, true) { job.design.add_layers(edit rng) }
  expect_plain_quantities(job)
}

test "sites on a map, with three decimal places, have the plain version's quantities" (seed: u32) {
  var rng = random.new(seed)
  var job = draw_job(edit rng)
  placing = random_placing(edit rng)
  placing.survey(edit job.ground.vertices)
  placing.survey(edit job.design.vertices)
  expect_plain_quantities(job, placing.scale)
}

test "patches that rounding has cracked and overlapped have the plain version's quantities" (
  seed: u32,
) {
  var rng = random.new(seed)
  var ground = patchwork(edit rng), proposed = patchwork(edit rng)
  (placing, filing) = (random_placing(edit rng), each(Filing.all))
  placing.survey(edit ground.vertices, filing)
  placing.survey(edit proposed.vertices, filing)
  settings = Settings { seam_width: filing.seam_width }
  expect_plain_quantities(Job(ground, zoned(edit rng, proposed), settings), placing.scale)
}

test "tiles with holes, cracks and overlaps leave bare what the plain version does" (seed: u32) {
  var rng = random.new(seed)
  var ground = loose_tiles(edit rng), proposed = loose_tiles(edit rng)
  angle = each(0.0, 6.3) * rng.float()
  rotate(edit ground.vertices, angle)
  rotate(edit proposed.vertices, angle + [0.0, 0.01, 0.3][rng.below(3)])
  expect_plain_quantities(Job(ground, zoned(edit rng, proposed), Settings { seam_width: 0.1 }))
}

fn moved_to_origin(vertices: [Vertex], placing: Placing) -> List<Vertex> {
  vertices.map(v => Vertex {
    x: v.x - placing.east,
    y: v.y - placing.north,
    z: v.z - placing.elevation,
  })
}

test "a site on a map measures exactly what it does at the origin" (seed: u32) {
  var rng = random.new(seed)
  var job = draw_job(edit rng)
  placing = random_placing(edit rng)
  placing.survey(edit job.ground.vertices)
  placing.survey(edit job.design.vertices)
  on_map = job.takeoff()

  job.ground.vertices = moved_to_origin(job.ground.vertices, placing)
  job.design.vertices = moved_to_origin(job.design.vertices, placing)
  at_origin = job.takeoff()
  expect on_map.tallies == at_origin.tallies
  expect on_map.existing_only_area == at_origin.existing_only_area
}

test "two meshes of one slope have no cut, fill or unmeasured ground at all" (seed: u32) {
  var rng = random.new(seed)
  var ground = rough_ground(edit rng, :scattered, hole_odds: 0)
  for edit vertex in ground.vertices { vertex.z = 100.0 + vertex.x / 3.0 - vertex.y / 1.1 }
  design = one_zone(square(3.0, 3.0, 8.0, 7, (x, y) => 100.0 + x / 3.0 - y / 1.1))

  tally = Job(ground, design).takeoff().tallies[0]
  expect tally.cut == 0 and tally.fill == 0 and tally.unmeasured_area == 0
}

// The piece has a corner that's on grade between two that are barely in cut.
test "a piece that's barely off grade is counted once" {
  var ground = lone_triangle([(529.0, 123.0, 35e-6), (473.0, 489.0, 5e-6), (237.0, 383.0, 38e-6)])
  design = lone_triangle([(561.0, 124.0, 29e-6), (531.0, 551.0, 22e-6), (217.0, 173.0, 34e-6)])
  for edit vertex in ground.vertices { vertex.z += 1.0 }
  tally = Job(ground, one_zone(design, topsoil_depth: 1.0)).takeoff().tallies[0]
  expect error(tally.measured_area, area_unit, 31_524.917) < 0.001
  expect error(tally.topsoil, volume_unit(:meters), 31_524.917) < 0.001
}

// Topsoil is added up from the parts, so it shows any ground that they miss or count twice.
test "the parts of ground that's all barely off grade cover it once" (seed: u32) {
  var rng = random.new(seed)
  var ground = rough_ground(edit rng, :scattered, hole_odds: 0)
  var design = rough_ground(edit rng, :scattered, hole_odds: 0)
  for edit vertex in ground.vertices { vertex.z = 1.0 + 20e-6 * rng.float() }
  for edit vertex in design.vertices { vertex.z = 20e-6 * rng.float() }
  tally = Job(ground, one_zone(design, topsoil_depth: 1.0)).takeoff().tallies[0]
  expected = plain_measures(ground, one_zone(design)).0.values()[0].measured_area
  expect error(tally.topsoil, volume_unit(:meters), expected) < 0.000_3
}

test "a seam leaves a crack unmeasured, and an overlap doesn't make the zone larger" {
  (gap, unmeasured) = each((0.001, 1), (0.0, 0), (-0.001, 0))
  ground = square(-500.0, 0.0, 1000.0, 1, (_, _) => 1.0)
    .and_patch(square(500.0 + gap, 0.0, 1000.0, 1, (_, _) => 1.0))
  tally = Job(ground, one_zone(square(0.0, 0.0, 1000.0, 1, (_, _) => 0.0))).takeoff().tallies[0]
  expect tally.unmeasured_area == unmeasured * area_unit
  expect tally.measured_area == (1_000_000 - unmeasured) * area_unit
}

test "a hairline that only one mesh covers is unmeasured" {
  needle = lone_triangle([(0.0, 0.0, 0.0), (1_000_000.0, 0.0, 0.0), (0.0, 0.000_002, 0.0)])
  expect Job(Ground {}, one_zone(needle)).takeoff().tallies[0].unmeasured_area == area_unit
  expect Job(needle, Design {}).takeoff().existing_only_area == area_unit
}

test "specks, needles and giants lose no more ground than a hairline" (seed: u32) {
  var rng = random.new(seed)
  triangles: List<Triangle> = [Triangle { a: 0, b: 1, c: 2 }]
  for _ in 0..50 {
    ground = Ground { vertices: odd_vertices(edit rng, 3, 100_000_000.0), triangles }
    design = Ground { vertices: odd_vertices(edit rng, 3, 1_000_000.0), triangles }
    tally = Job(ground, one_zone(design)).takeoff().tallies[0]

    [a, b, c] = design.vertices else panic("it's a triangle")
    area = ((b.x - a.x) * (c.y - a.y) - (b.y - a.y) * (c.x - a.x)).abs() / 2.0
    sides = [(a, b), (b, c), (c, a)].map(((p, q)) => (p.x - q.x).hypot(p.y - q.y))
    hairline = 0.000_002 * (sides[0] + sides[1] + sides[2])
    expect error(tally.measured_area + tally.unmeasured_area, area_unit, area) <= hairline

    // With one step of topsoil, that column counts the parts' areas three times.
    stripped = Job(ground, one_zone(design, topsoil_depth: 0.000_001)).takeoff().tallies[0]
    expect error(stripped.topsoil / 3 + stripped.unmeasured_area, area_unit, area) <= hairline
  }
}
