import random
import ./model { plain_measures }
import ./samples { Design, Ground, Layout, one_zone, rotate, rough_design, rough_ground, square }
import ./tally { volume_unit }

fn takeoff_of(ground: Ground, design: Design) -> Takeoff {
  take_off(ground.vertices, ground.triangles, design.vertices, design.triangles)
}

// Half a step of the grid, over these sites' 144 square units, is 0.000072.
fn agrees(amount: i128, unit: i128, expected: F64) -> Bool {
  (F64(amount) / F64(unit) - expected).abs() < 0.000_3
}

test "rough sites with holes have the quantities that the plain version finds" (seed: u32) {
  var rng = random.new(seed)
  var ground = rough_ground(edit rng, each(Layout.all), hole_odds: 6)
  var design = rough_design(edit rng, each(Layout.all), hole_odds: 6)
  angle = each(0.0, 6.3) * rng.float()
  rotate(edit ground.vertices, angle)
  rotate(edit design.vertices, angle)
  takeoff = takeoff_of(ground, design)
  (zones, existing_only_area) = plain_measures(ground, design)

  expect takeoff.tallies.map(tally => tally.zone) == zones.keys().sorted()
  expect agrees(takeoff.existing_only_area, area_unit, existing_only_area)
  for tally in takeoff.tallies {
    expected = zones.get(tally.zone) else panic("the zones are the same")
    expect agrees(tally.cut, volume_unit(:meters), expected.cut)
    expect agrees(tally.fill, volume_unit(:meters), expected.fill)
    expect agrees(tally.topsoil, volume_unit(:meters), expected.topsoil)
    expect agrees(tally.measured_area, area_unit, expected.measured_area)
    expect agrees(tally.unmeasured_area, area_unit, expected.unmeasured_area)
  }
}

test "two meshes of one slope have no cut, fill or unmeasured ground at all" (seed: u32) {
  var rng = random.new(seed)
  var ground = rough_ground(edit rng, :scattered, hole_odds: 0)
  for edit vertex in ground.vertices { vertex.z = 100.0 + vertex.x / 3.0 - vertex.y / 1.1 }
  design = one_zone(square(3.0, 3.0, 8.0, 7, (x, y) => 100.0 + x / 3.0 - y / 1.1))

  tally = takeoff_of(ground, design).tallies[0]
  expect tally.cut == 0 and tally.fill == 0 and tally.unmeasured_area == 0
}

fn odd_triangle(edit rng: random.Rng, far: F64) -> Ground {
  lengths = [0.0, 0.000_001, 0.000_003, -0.000_007, 0.001, 1.0, -2.5, far, -far]
  heights = [0.0, 0.000_006, -0.000_006, 1.0, 100_000.0, -100_000.0]
  vertices = List.filled_by(3, _ => Vertex {
    x: lengths[rng.below(lengths.size)],
    y: lengths[rng.below(lengths.size)],
    z: heights[rng.below(heights.size)],
  })

  Ground { vertices, triangles: [Triangle { a: 0, b: 1, c: 2 }] }
}

test "specks, needles and giants lose no more ground than a hairline" (seed: u32) {
  var rng = random.new(seed)
  for _ in 0..50 {
    ground = odd_triangle(edit rng, 100_000_000.0)
    design = odd_triangle(edit rng, 1_000_000.0)
    tally = takeoff_of(ground, one_zone(design)).tallies[0]

    [a, b, c] = design.vertices else panic("it's a triangle")
    area = ((b.x - a.x) * (c.y - a.y) - (b.y - a.y) * (c.x - a.x)).abs() / 2.0
    sides = [(a, b), (b, c), (c, a)].map(((p, q)) => (p.x - q.x).hypot(p.y - q.y))
    found = F64(tally.measured_area + tally.unmeasured_area) / F64(area_unit)
    expect (found - area).abs() <= 0.000_002 * (sides[0] + sides[1] + sides[2])
  }
}
